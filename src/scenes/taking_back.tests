// When work that has been done keeps a customer from taking back an approval.
import server/scenarios { kill, start }
import ../main { with_server }
import ./prices { battery, board, board_only, fan }
import ./shop { Shop, expect_conflict, full_estimate, shelved_shop, short_estimate }

with shop

test "an approval can be taken back until it would leave work unpaid" {
  with_server(() => {
    shop = full_estimate()
    _ = shop.decide(`{"approve": [1, 3], "total_cents": 19000}`)
    shop.work("steps/1/done")
    expect shop.decide(`{"decline": [1, 3], "total_cents": 0}`).text_at("code") == "work_started"
    expect shop.decide(`{"decline": [3], "total_cents": 14500}`).status() == 200

    shop.work("steps/2/done repairs/1/part-arrived repairs/1/finished")
    expect shop.decide(`{"decline": [1], "total_cents": 0}`).text_at("code") == "repair_closed"
  })
}

// ## Shelved laptops

// The board was approved after the battery was finished and the case was closed.
fn shop_with_late_board() -> Shop {
  shop = full_estimate([battery, board.out_of_stock()])
  expect shop.decide(`{"approve": [1], "decline": [2], "total_cents": 14500}`).status() == 200
  shop.work("steps/1/done steps/2/done repairs/1/finished steps/1/closed")
  expect shop.decide(`{"approve": [2], "total_cents": 51500}`).status() == 200
  shop
}

test "closing the case doesn't let the customer walk away from its opening" {
  with_server(() => {
    shop = shelved_shop()
    for is_restarted in [false, true] {
      if is_restarted {
        kill()
        start([])
      }

      expect_conflict(shop.decide(`{"decline": [2], "total_cents": 0}`), "work_started")
      expect_conflict(shop.quote("decline=2"), "work_started")

      job = shop.job()
      expect job.text_at("repairs.1.status") == "approved"
      expect job.int_at("bill.total_cents") == 38_000 and job.json_at("awaiting") == `["parts"]`
      expect shop.counter.get("{shop.path}/decisions").int_at("items.size") == 1
    }
  })
}

test "another repair can take over a closed opening, and is then held by it" {
  with_server(() => {
    shop = shelved_shop()
    job = shop.decide(`{"approve": [1], "decline": [2], "total_cents": 14500}`)
    expect job.status() == 200 and job.int_at("bill.labor.0.times") == 1
    expect_conflict(shop.decide(`{"decline": [1], "total_cents": 0}`), "work_started")
  })
}

test "a repair that can't start doesn't take over an opening" {
  is_closed = each(false, true)
  with_server(() => {
    shop = full_estimate([battery, board.out_of_stock(), fan.needing(1)])
    expect shop.decide(`{"approve": [2], "total_cents": 38000}`).status() == 200
    shop.work(if is_closed { "steps/1/done steps/1/closed" } else { "steps/1/done" })

    // The battery is undecided, so the shop could never finish the fan and bill it.
    expect_conflict(
      shop.decide(`{"approve": [3], "decline": [2], "total_cents": 9500}`),
      "work_started",
    )
    expect_conflict(shop.quote("approve=3&decline=2"), "work_started")

    // It's no different in two decisions, until the battery is approved too.
    expect shop.decide(`{"approve": [3], "total_cents": 42500}`).status() == 200
    expect_conflict(shop.decide(`{"decline": [2], "total_cents": 9500}`), "work_started")
    expect shop.decide(`{"approve": [1], "decline": [2], "total_cents": 19000}`).status() == 200
  })
}

test "a shelved laptop is charged for one opening" {
  with_server(() => {
    shop = shelved_shop()
    shop.work("repairs/2/part-arrived steps/1/done steps/3/done repairs/2/finished steps/1/closed")
    shop.work("steps/5/done")
    job = shop.invoice()
    expect job.int_at("invoice.total_cents") == 38_000 and job.int_at("bill.labor.0.times") == 1
  })
}

test "a late approval's repeat can be taken back before the case is opened again" {
  with_server(() => {
    shop = shop_with_late_board()
    expect shop.decide(`{"decline": [2], "total_cents": 14500}`).status() == 200
  })
}

test "a late approval's repeat stays once the case has been opened and closed again" {
  with_server(() => {
    shop = shop_with_late_board()
    shop.work("steps/1/done steps/1/closed")
    expect_conflict(shop.decide(`{"decline": [2], "total_cents": 14500}`), "work_started")
    expect shop.job().int_at("bill.total_cents") == 51_500
  })
}

test "an opening that a finished repair pays for holds no other" {
  with_server(() => {
    shop = full_estimate([battery, board.out_of_stock()])
    expect shop.decide(`{"approve": [1, 2], "total_cents": 47500}`).status() == 200
    shop.work("steps/1/done steps/2/done repairs/1/finished")
    shop.work("steps/1/closed steps/1/done steps/1/closed")
    expect shop.decide(`{"decline": [2], "total_cents": 14500}`).status() == 200
  })
}

test "an opening that was closed and written off holds no later approval" {
  with_server(() => {
    shop = shelved_shop()
    expect shop.bench("/repairs/2/withdrawn").int_at("bill.total_cents") == 0
    expect shop.decide(`{"approve": [1], "total_cents": 14500}`).status() == 200
    expect shop.decide(`{"decline": [1], "total_cents": 0}`).status() == 200
  })
}

test "an approval that finds the case open is held by that, even after it's closed" {
  with_server(() => {
    shop = full_estimate([battery, board.out_of_stock()])
    expect shop.decide(board_only).status() == 200
    shop.work("steps/1/done repairs/2/withdrawn")
    expect shop.decide(`{"approve": [1], "total_cents": 14500}`).status() == 200
    expect_conflict(shop.quote("decline=1"), "work_started")
    shop.work("steps/1/closed")
    expect_conflict(shop.quote("decline=1"), "work_started")
  })
}

// ## Work that's written off

// The case was opened for the battery. The fan is approved too, and the board is undecided.
fn shop_with_waiting_fan() -> Shop {
  shop = short_estimate([battery, board, fan.needing(2)])
  expect shop.decide(`{"approve": [1, 3], "total_cents": 14500}`).status() == 200
  shop.work("steps/1/done")
  shop
}

fn written_off_shop() -> Shop {
  shop = shop_with_waiting_fan()
  expect shop.bench("/repairs/1/withdrawn").int_at("bill.total_cents") == 6500
  shop
}

test "written-off work doesn't stop the customer from declining an undecided repair" {
  with_server(() => {
    shop = written_off_shop()
    quote = shop.quote("decline=2&decline=3")
    expect quote.status() == 200 and quote.int_at("total_cents") == 0
    expect shop.decide(`{"decline": [2, 3], "total_cents": 0}`).json_at("awaiting") == `["work"]`
    shop.work("steps/1/closed")
    expect shop.invoice().int_at("invoice.total_cents") == 0
  })
}

test "a written-off opening that's closed holds neither a waiting repair nor a later approval" {
  with_server(() => {
    shop = written_off_shop()
    shop.work("steps/1/closed")
    expect shop.decide(`{"decline": [3], "total_cents": 0}`).status() == 200
    expect shop.decide(`{"approve": [2], "total_cents": 34000}`).status() == 200
    expect shop.decide(`{"decline": [2], "total_cents": 0}`).status() == 200
  })
}

test "written-off work holds a waiting repair once that may start" {
  is_closed = each(false, true)
  with_server(() => {
    shop = written_off_shop()
    if is_closed { shop.work("steps/1/closed") }
    expect shop.decide(`{"approve": [2], "total_cents": 36500}`).status() == 200
    expect_conflict(shop.decide(`{"decline": [2, 3], "total_cents": 0}`), "work_started")
  })
}

test "work that isn't written off holds its own repair, and not the one that's waiting" {
  with_server(() => {
    shop = shop_with_waiting_fan()
    expect_conflict(shop.decide(`{"decline": [1], "total_cents": 6500}`), "work_started")
    expect shop.decide(`{"decline": [2, 3], "total_cents": 12000}`).status() == 200
  })
}

test "the shop bears an opening that the customer left with a repair that it then withdraws" {
  with_server(() => {
    shop = short_estimate([battery, board])
    expect shop.decide(`{"approve": [1], "decline": [2], "total_cents": 12000}`).status() == 200
    shop.work("steps/1/done")
    expect shop.decide(`{"approve": [2], "decline": [1], "total_cents": 34000}`).status() == 200
    shop.work("repairs/2/withdrawn steps/1/closed")
    expect shop.invoice().int_at("invoice.total_cents") == 0
  })
}
