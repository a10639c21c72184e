// The shop takes a repair off the estimate.
import ../main { with_server }
import ./prices { approve_battery, battery, board, fan, final_test, listing, opening, reflow }
import ./shop { add_person, expect_conflict, full_estimate, shop_with_both_started, short_estimate }

with shop

test "the shop bears the work on a repair that it withdraws" {
  with_server(() => {
    shop = full_estimate()
    _ = shop.bench("/repairs", `{"title": "Heat pipe", "steps": [1], "depends_on": [3]}`)
    _ = shop.decide(`{"approve": [3, 4], "total_cents": 9500}`)
    shop.work("steps/1/done steps/4/done")

    expect shop.bench("/repairs/3/withdrawn").text_at("code") == "prerequisite_declined"
    shop.work("repairs/4/withdrawn repairs/3/withdrawn")
    expect shop.job().int_at("bill.total_cents") == 0
    expect shop.decide(`{"approve": [3], "total_cents": 9500}`).text_at("code") == "repair_closed"
  })
}

test "a repair isn't withdrawn from under an undecided one, and none is listed on a withdrawn one" {
  with_server(() => {
    shop = short_estimate([battery, board, fan.needing(1)])
    expect_conflict(shop.bench("/repairs/1/withdrawn"), "prerequisite_declined")
    shop.work("repairs/3/withdrawn repairs/1/withdrawn")
    expect_conflict(shop.list(listing("Cable", 900).needing(1)), "repair_closed")
    expect shop.job().int_at("repairs.size") == 3
  })
}

test "a blocked repair keeps its prerequisite from being withdrawn until it's declined too" {
  with_server(() => {
    shop = short_estimate([battery, board, fan.needing(1)])
    job = shop.decide(`{"decline": [1], "total_cents": 0}`)
    expect job.int_at("repairs.2.blocked_by") == 1 and job.int_at("repairs.2.adds_cents") == 6500
    expect_conflict(shop.bench("/repairs/1/withdrawn"), "prerequisite_declined")

    expect shop.decide(`{"decline": [3], "total_cents": 0}`).status() == 200
    withdrawn = shop.bench("/repairs/1/withdrawn")
    expect withdrawn.status() == 200 and withdrawn.json_at("repairs.2.adds_cents") == "null"
  })
}

test "a refused withdrawal names an approved repair that depends on it before an undecided one" {
  with_server(() => {
    shop = short_estimate([battery, board.needing(1), fan.needing(1)])
    expect shop.bench("/repairs/1/withdrawn").text_at("error")
      == "repair 2 could never be approved without repair 1"
    expect shop.decide(`{"approve": [3], "total_cents": 6500}`).status() == 200
    expect shop.bench("/repairs/1/withdrawn").text_at("error")
      == "repair 3 can't stand approved without repair 1"
  })
}

// ## Repairs that are finished by mistake

test "only a manager withdraws a finished repair, and its opening then holds the approved one" {
  with_server(() => {
    shop = shop_with_both_started()
    shop.work("repairs/2/finished")
    path = "{shop.path}/repairs/2/withdrawn"
    for staff in [shop.technician, shop.counter] {
      expect_conflict(staff.post(path, ""), "repair_closed")
    }

    job = add_person("mia", :manager).client.post(path, "")
    expect job.status() == 200 and job.text_at("repairs.1.status") == "withdrawn"
    expect job.int_at("bill.total_cents") == 12_000 and job.int_at("approved_cents") == 42_000
    expect_conflict(shop.withdraw_as_manager(2), "repair_closed")
    expect_conflict(shop.decide(`{"decline": [1], "total_cents": 0}`), "work_started")

    shop.work("repairs/1/finished steps/1/closed")
    expect shop.invoice().int_at("invoice.total_cents") == 12_000
    expect_conflict(shop.withdraw_as_manager(1), "invoiced")
  })
}

test "an opening stays on the bill of a finished repair that shared it with a withdrawn one" {
  with_server(() => {
    shop = shop_with_both_started()
    shop.work("repairs/2/finished repairs/1/finished")
    expect shop.withdraw_as_manager(2).status() == 200
    shop.work("steps/1/closed")
    expect shop.invoice().int_at("invoice.total_cents") == 12_000
  })
}

test "a withdrawn repair takes its repeat, its own steps and its final test with it" {
  with_server(() => {
    shop = short_estimate([battery, board.with_steps([1, 2, 3])], [opening, reflow, final_test])
    expect shop.decide(approve_battery).status() == 200
    shop.work("steps/1/done repairs/1/finished steps/1/closed")
    expect shop.decide(`{"approve": [2], "total_cents": 52000}`).status() == 200
    shop.work("steps/1/done steps/2/done repairs/2/finished")

    job = shop.withdraw_as_manager(2)
    expect job.int_at("bill.total_cents") == 12_000 and job.int_at("bill.labor.0.times") == 1
    expect job.text_at("steps.2.stage") == "idle"
    shop.work("steps/1/closed")
    expect shop.invoice().int_at("invoice.total_cents") == 12_000
  })
}

test "a repair that's withdrawn and listed again pays for its own step, which stays done" {
  with_server(() => {
    reflowed = board.with_steps([1, 2])
    shop = short_estimate([battery, reflowed], [opening, reflow])
    expect shop.decide(`{"approve": [1, 2], "total_cents": 47000}`).status() == 200
    shop.work("steps/1/done steps/2/done repairs/2/finished")
    job = shop.withdraw_as_manager(2)
    expect job.int_at("bill.total_cents") == 12_000 and job.text_at("steps.1.stage") == "done"

    again = shop.list(reflowed)
    expect again.json_at("repairs.2.is_supplement") == "true"
    expect again.int_at("repairs.2.adds_cents") == 35_000
    expect shop.decide(`{"approve": [3], "total_cents": 47000}`).status() == 200
    expect_conflict(shop.bench("/steps/2/done"), "already_recorded")
    shop.work("repairs/1/finished repairs/3/finished steps/1/closed")
    expect shop.invoice().int_at("invoice.total_cents") == 47_000
  })
}

test "a final test stays due, for nothing, while a repair that it was already done for has it" {
  with_server(() => {
    shop =
      short_estimate([battery.with_steps([1, 2]), board.with_steps([1, 2])], [opening, final_test])
    expect shop.decide(`{"approve": [1], "total_cents": 13000}`).status() == 200
    shop.work("steps/1/done repairs/1/finished steps/2/done")
    expect shop.decide(`{"approve": [2], "total_cents": 44000}`).status() == 200
    shop.work("repairs/2/finished")
    expect shop.withdraw_as_manager(2).status() == 200
    shop.work("steps/1/closed")

    job = shop.job()
    expect job.int_at("bill.total_cents") == 13_000 and job.text_at("steps.1.stage") == "due"
    expect_conflict(shop.invoice(), "awaiting_work")
    shop.work("steps/2/done")
    expect shop.invoice().int_at("invoice.total_cents") == 13_000
  })
}

test "a finished repair is withdrawn only after one that depends on it" {
  with_server(() => {
    shop = short_estimate([battery, board, fan.needing(1)])
    expect shop.decide(`{"approve": [1, 3], "decline": [2], "total_cents": 14500}`).status() == 200
    shop.work("steps/1/done repairs/1/finished repairs/3/finished")
    expect_conflict(shop.withdraw_as_manager(1), "prerequisite_declined")
    expect shop.withdraw_as_manager(3).int_at("bill.total_cents") == 12_000
    expect shop.withdraw_as_manager(1).int_at("bill.total_cents") == 0
  })
}

test "a stopped repair goes on paying for an opening just if that was done before the stop" {
  (earlier, later, left) = each(
    ("steps/1/done", "repairs/2/finished", 4000),
    ("steps/1/done repairs/2/finished", "", 4000),
    ("", "steps/1/done repairs/2/finished", 0),
  )

  with_server(() => {
    shop = short_estimate([battery, board])
    expect shop.decide(`{"approve": [1, 2], "total_cents": 42000}`).status() == 200
    shop.work(earlier)
    expect shop.decide(`{"stop": [1], "total_cents": 34000}`).status() == 200
    shop.work(later)
    expect shop.withdraw_as_manager(2).int_at("bill.total_cents") == left
    expect_conflict(shop.withdraw_as_manager(1), "repair_closed")
  })
}

test "each of two openings goes with the last repair that it was for" {
  (first, left) = each((1, 40_500), (3, 42_000))
  with_server(() => {
    shop = shop_with_both_started()
    shop.work("repairs/1/finished repairs/2/finished steps/1/closed")
    expect shop.list(fan).status() == 201
    expect shop.decide(`{"approve": [3], "total_cents": 48500}`).status() == 200
    shop.work("steps/1/done repairs/3/finished")
    expect shop.withdraw_as_manager(first).int_at("bill.total_cents") == left
    expect shop.withdraw_as_manager(4 - first).int_at("bill.total_cents") == 34_000
  })
}
