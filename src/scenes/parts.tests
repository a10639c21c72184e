// Ordering and fitting parts, and what they then cost.
import ../main { with_server }
import ./prices { Listing, battery, listing, with_return_fee }
import ./shop { Shop, expect_conflict, full_estimate, short_estimate }

with shop

// ## Listing, ordering and fitting

// A fourth repair, which is out of stock. Alone, it costs 10000.
fn lid(return_fee_cents: Int) -> Listing { listing("Lid", 6000).out_of_stock(return_fee_cents) }

test "a part's return fee is from 0, which is the default, up to its price" {
  with_server(() => {
    shop = full_estimate(with_return_fee)
    expect shop.job().int_at("repairs.0.part.return_fee_cents") == 0
    expect shop.job().int_at("repairs.1.part.return_fee_cents") == 1200
    for fee in [-1, 6001] { expect shop.list(lid(return_fee_cents: fee)).status() == 400 }
    expect shop.list(lid(return_fee_cents: 6000)).int_at("repairs.3.part.return_fee_cents") == 6000
    expect shop.list(lid(return_fee_cents: 0)).int_at("repairs.4.part.return_fee_cents") == 0
  })
}

// The battery and the board are approved, and the board's part is on order.
fn ordered_shop() -> Shop {
  shop = full_estimate(with_return_fee)
  expect shop.decide(`{"approve": [1, 2], "decline": [3], "total_cents": 47500}`).status() == 200
  expect shop.counter.post("{shop.path}/repairs/2/part-ordered", "").status() == 200
  shop
}

test "a part is ordered once while it's missing, and fitted once when it's here" {
  with_server(() => {
    shop = ordered_shop()
    expect shop.job().json_at("repairs.1.part")
      == `{"name":"Board","cents":30000,"return_fee_cents":1200,"is_missing":true,"is_ordered":true,"is_fitted":false}`
    expect_conflict(shop.bench("/repairs/2/part-ordered"), "already_recorded")
    expect_conflict(shop.bench("/repairs/1/part-ordered"), "already_recorded")
    expect_conflict(shop.bench("/repairs/2/part-fitted"), "part_missing")

    shop.work("repairs/2/part-arrived")
    expect shop.counter.post("{shop.path}/repairs/2/part-fitted", "").status() == 403
    job = shop.bench("/repairs/2/part-fitted")
    expect job.json_at("repairs.1.part.is_fitted") == "true"
    expect job.json_at("repairs.0.part.is_fitted") == "false"
    expect job.int_at("bill.total_cents") == 47_500
    expect_conflict(shop.bench("/repairs/2/part-fitted"), "already_recorded")
  })
}

test "a part may arrive before any decision, and more than once, but only if the repair has one" {
  with_server(() => {
    shop = short_estimate([battery.out_of_stock()])
    expect shop.bench("/repairs", `{"title": "Dust", "steps": [1]}`).status() == 201
    shop.work("repairs/1/part-arrived repairs/1/part-arrived")
    expect_conflict(shop.bench("/repairs/2/part-arrived"), "no_part")

    job = shop.job()
    expect job.json_at("repairs.0.part.is_missing") == "false"
    expect job.json_at("awaiting") == `["consent"]`
  })
}

test "both records need a job that isn't invoiced, then a part, then a repair that may start" {
  record = each("part-ordered", "part-fitted")
  with_server(() => {
    shop = full_estimate(with_return_fee)
    expect shop.bench("/repairs", `{"title": "Dust", "steps": [1]}`).status() == 201
    expect shop.decide(`{"approve": [1, 3], "total_cents": 19000}`).status() == 200
    expect shop.customer.client.post("{shop.path}/repairs/1/{record}", "").status() == 403
    expect shop.bench("/repairs/5/{record}").status() == 404
    expect_conflict(shop.bench("/repairs/4/{record}"), "no_part")

    // These are finished, undecided, and waiting for the one that's undecided.
    shop.work("steps/1/done steps/2/done repairs/1/finished steps/1/closed steps/5/done")
    for number in 1..=3 {
      expect_conflict(shop.bench("/repairs/{number}/{record}"), "not_approved")
    }

    expect shop.decide(`{"decline": [2, 3, 4], "total_cents": 14500}`).status() == 200
    expect shop.invoice().status() == 201
    expect_conflict(shop.bench("/repairs/4/{record}"), "invoiced")
  })
}

// ## What they cost

test "an ordered part can't be declined for free, and costs its return fee even once it's here" {
  with_server(() => {
    shop = ordered_shop()
    expect_conflict(shop.decide(`{"decline": [2], "total_cents": 14500}`), "work_started")
    expect_conflict(shop.quote("decline=2"), "work_started")
    expect shop.quote("stop=2").int_at("total_cents") == 15_700

    shop.work("repairs/2/part-arrived")
    expect shop.decide(`{"stop": [2], "total_cents": 15700}`).status() == 200
    expect_conflict(shop.bench("/repairs/2/part-fitted"), "not_approved")
    shop.work("steps/1/done steps/2/done repairs/1/finished steps/1/closed steps/5/done")

    job = shop.invoice()
    expect job.int_at("invoice.total_cents") == 15_700
    expect job.json_at("bill.parts.0")
      == `{"repair":1,"name":"Battery","cents":8000,"is_return_fee":false}`
    expect job.json_at("bill.parts.1")
      == `{"repair":2,"name":"Board","cents":1200,"is_return_fee":true}`
    expect job.json_at("bill.labor.2")
      == `{"step":5,"name":"Final test","repairs":[1,2],"times":1,"cents":1000}`
  })
}

test "the shop bears an ordered part's return if it withdraws the repair" {
  with_server(() => {
    expect ordered_shop().bench("/repairs/2/withdrawn").int_at("bill.total_cents") == 14_500
  })
}

test "repairs that are stopped together pay for their opening once, and await no part" {
  with_server(() => {
    shop = ordered_shop()
    shop.work("steps/1/done")
    expect shop.decide(`{"stop": [1, 2], "total_cents": 5200}`).json_at("awaiting") == `["work"]`
    shop.work("steps/1/closed")
    expect shop.invoice().int_at("invoice.total_cents") == 5200
  })
}

test "a finished repair pays no return fee" {
  with_server(() => {
    shop = ordered_shop()
    shop.work("repairs/1/withdrawn repairs/2/part-arrived steps/1/done steps/3/done")
    shop.work("repairs/2/finished steps/1/closed steps/5/done")
    expect shop.invoice().json_at("bill.parts")
      == `[{"repair":2,"name":"Board","cents":30000,"is_return_fee":false}]`
  })
}

test "a part holds its repair only once stopping would charge for it" {
  with_server(() => {
    shop = full_estimate(with_return_fee)
    expect shop.list(lid(return_fee_cents: 0)).status() == 201
    approval = `{"approve": [4], "total_cents": 10000}`
    expect shop.decide(approval).status() == 200
    shop.work("repairs/4/part-ordered")
    expect shop.quote("stop=4").json_at("parts") == "[]"
    expect shop.decide(`{"decline": [4], "total_cents": 0}`).status() == 200

    expect shop.decide(approval).json_at("repairs.3.part.is_ordered") == "true"
    shop.work("repairs/4/part-arrived repairs/4/part-fitted")
    expect_conflict(shop.quote("decline=4"), "work_started")
    expect shop.quote("stop=4").int_at("total_cents") == 6000
  })
}
