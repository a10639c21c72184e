// Stopping a repair, and paying for what was done.
import ../main { with_server }
import ./prices { step_named, with_return_fee }
import ./shop { Shop, expect_conflict, full_estimate, is_refused, shop_with_battery_finished }

with shop

// The case has been opened for the battery, and the board is declined.
fn opened_shop() -> Shop {
  shop = full_estimate(with_return_fee)
  expect shop.decide(`{"approve": [1], "decline": [2], "total_cents": 14500}`).status() == 200
  shop.work("steps/1/done")
  shop
}

const stop_battery: Str = `{"stop": [1], "total_cents": 4000}`

test "a customer stops a repair, and pays for the opening" {
  with_server(() => {
    shop = opened_shop()
    expect_conflict(shop.decide(`{"decline": [1], "total_cents": 0}`), "work_started")
    quote = shop.quote("stop=1")
    expect quote.int_at("total_cents") == 4000 and quote.json_at("parts") == "[]"
    expect quote.json_at("labor")
      == `[{"step":1,"name":"Open the case","repairs":[1],"times":1,"cents":4000}]`

    expect shop.counter.post("{shop.path}/decisions", stop_battery).status() == 403
    job = shop.decide(stop_battery)
    expect job.text_at("repairs.0.status") == "stopped" and job.json_at("bill") == quote.body
    expect shop.counter.get("{shop.path}/decisions").json_at("items.1.stop") == "[1]"

    expect job.json_at("awaiting") == `["work"]` and shop.lists() == "work"
    expect_conflict(shop.invoice(), "awaiting_work")
    expect_conflict(shop.bench("/steps/5/done"), "not_due")
    shop.work("steps/1/closed")
    expect shop.invoice().int_at("invoice.total_cents") == 4000
    expect_conflict(shop.decide(stop_battery), "invoiced")
  })
}

test "a stopped repair's part costs its full price once it's fitted, and the stop is for good" {
  with_server(() => {
    shop = opened_shop()
    shop.work("steps/2/done")
    expect_conflict(shop.decide(stop_battery), "total_differs")
    expect shop.quote("stop=1").int_at("total_cents") == 5500

    shop.work("repairs/1/part-fitted")
    expect shop.decide(`{"stop": [1], "total_cents": 13500}`).json_at("bill.parts")
      == `[{"repair":1,"name":"Battery","cents":8000,"is_return_fee":false}]`
    for reply in [
      shop.decide(`{"approve": [1], "total_cents": 14500}`),
      shop.decide(`{"decline": [1], "total_cents": 0}`),
      shop.bench("/repairs/1/finished"),
      shop.bench("/repairs/1/withdrawn"),
    ] {
      expect_conflict(reply, "repair_closed")
    }
  })
}

test "a stopped repair's opening is shared while the case is open, and holds no other" {
  with_server(() => {
    shop = opened_shop()
    expect shop.decide(stop_battery).status() == 200
    expect shop.decide(`{"approve": [2], "total_cents": 38000}`).status() == 200
    expect shop.decide(`{"decline": [2], "total_cents": 4000}`).status() == 200
  })
}

test "a repeat after a stop is billed only once the case has been opened again" {
  with_server(() => {
    shop = opened_shop()
    expect shop.decide(stop_battery).status() == 200
    shop.work("steps/1/closed")
    expect shop.decide(`{"approve": [2], "total_cents": 42000}`).int_at("bill.labor.0.times") == 2
    expect shop.quote("stop=2").int_at("total_cents") == 4000
    shop.work("steps/1/done")
    expect shop.quote("stop=2").int_at("total_cents") == 8000
  })
}

test "a repair that's approved as another is stopped shares its closed opening" {
  with_server(() => {
    shop = opened_shop()
    shop.work("steps/1/closed")
    job = shop.decide(`{"stop": [1], "approve": [2], "total_cents": 38000}`)
    expect job.int_at("bill.labor.0.times") == 1 and job.json_at("bill.labor.0.repairs") == "[1,2]"
    shop.work("steps/1/done")
    expect shop.quote("stop=2").int_at("total_cents") == 4000
  })
}

test "a stopped repair counts as declined for those that depend on it" {
  with_server(() => {
    shop = full_estimate(with_return_fee)
    expect shop.decide(`{"approve": [2, 3], "decline": [1], "total_cents": 42500}`).status() == 200
    expect_conflict(shop.decide(`{"stop": [2], "total_cents": 9500}`), "prerequisite_declined")
    expect shop.bench("/repairs", `{"title": "Solder", "steps": [1], "depends_on": [2]}`).status()
      == 201

    job = shop.decide(`{"stop": [2], "decline": [3], "total_cents": 0}`)
    expect job.int_at("repairs.2.blocked_by") == 2 and job.json_at("awaiting") == `["invoice"]`
    expect_conflict(shop.decide(`{"approve": [3], "total_cents": 9500}`), "prerequisite_declined")

    // The database's copy of the board's rule has to know that an undecided one is blocked too.
    expect job.int_at("estimate_cents") == 0 and shop.lists() == "invoice"
    expect is_refused("update job set awaiting = array['consent']")
  })
}

test "a repair that can't start is stopped for nothing" {
  with_server(() => {
    shop = full_estimate(with_return_fee)
    expect shop.decide(`{"approve": [1, 3], "total_cents": 19000}`).status() == 200
    shop.work("steps/1/done")
    expect_conflict(shop.bench("/repairs/3/part-fitted"), "not_approved")

    // So it doesn't pay for the battery's opening, though the battery may pay for both.
    expect_conflict(shop.quote("decline=1&stop=3"), "work_started")
    expect shop.quote("stop=1&decline=3").int_at("total_cents") == 4000

    expect shop.bench("/repairs/1/withdrawn").int_at("bill.total_cents") == 9500
    expect shop.decide(`{"stop": [3], "total_cents": 0}`).status() == 200
  })
}

test "only an approved repair is stopped, and only if no other list names it" {
  with_server(() => {
    shop = full_estimate(with_return_fee)
    expect_conflict(shop.decide(`{"stop": [1], "total_cents": 0}`), "not_approved")
    expect shop.decide(`{"approve": [1], "decline": [2], "total_cents": 14500}`).status() == 200
    expect_conflict(shop.quote("stop=2"), "not_approved")
    expect shop.quote("stop=4").text_at("code") == "no_such_repair"
    for reply in [
      shop.decide(`{"stop": [1], "decline": [1], "total_cents": 0}`),
      shop.quote("stop=1&approve=1"),
    ] {
      expect reply.status() == 400 and reply.text_at("code") == "contradiction"
    }

    expect_conflict(shop.bench("/repairs/1/part-ordered"), "already_recorded")
    expect_conflict(shop.bench("/repairs/2/part-ordered"), "not_approved")
    expect shop.decide(`{"stop": [1], "total_cents": 0}`).status() == 200
  })
}

test "a finished, withdrawn or stopped repair can't be stopped" {
  with_server(() => {
    shop = shop_with_battery_finished(`{"approve": [1, 3], "total_cents": 19000}`)
    shop.work("repairs/2/withdrawn")
    expect shop.decide(`{"stop": [3], "total_cents": 14500}`).status() == 200
    for number in 1..=3 {
      expect_conflict(shop.quote("stop={number}"), "repair_closed")
    }
  })
}

test "a step that a stop billed can't be corrected, and one that it didn't can" {
  with_server(() => {
    shop = opened_shop()
    shop.work("steps/1/closed")
    expect shop.decide(stop_battery).status() == 200
    expect_conflict(shop.technician.put("{shop.path}/steps/1", step_named("Lid", 1)), "step_in_use")
    job = shop.technician.put("{shop.path}/steps/2", step_named("Lid", 1))
    expect job.int_at("bill.total_cents") == 4000
  })
}
