// Approving and declining repairs, and what that costs.
import ../main { with_server }
import ./prices { approve_battery, battery }
import ./shop {
  add_person, admin, expect_conflict, full_estimate, shop_with_battery_finished, short_estimate,
}

with shop

// ## Quotes and decisions

test "shared labor is repriced as the customer approves and declines" {
  with_server(() => {
    shop = full_estimate()
    expect shop.quote("approve=1").int_at("total_cents") == 14_500
    expect shop.quote("approve=1&approve=3").int_at("total_cents") == 19_000
    expect shop.job().json_at("approved_cents") == "null"

    job = shop.decide(`{"approve": [1, 3], "decline": [2], "total_cents": 19000}`)
    expect job.int_at("approved_cents") == 19_000 and job.int_at("estimate_cents") == 19_000
    expect job.json_at("bill.labor.0")
      == `{"step":1,"name":"Open the case","repairs":[1,3],"times":1,"cents":4000}`

    // The fan now bears the shared steps alone.
    expect shop.decide(`{"decline": [1], "total_cents": 9500}`).status() == 200
    expect shop.job().int_at("bill.total_cents") == 9500
  })
}

test "only the job's customer decides, and only at the right total" {
  with_server(() => {
    (shop, body) = (full_estimate(), `{"approve": [1], "total_cents": 14500}`)
    for staff in [shop.technician, shop.counter, admin()] {
      expect staff.post("{shop.path}/decisions", body).status() == 403
    }

    expect add_person("bo", :customer).client.post("{shop.path}/decisions", body).status() == 404
    expect shop.decide(`{"approve": [1], "total_cents": 9500}`).text_at("code") == "total_differs"
    expect shop.quote("approve=4").text_at("code") == "no_such_repair"
    expect shop.quote("approve=1&decline=1").text_at("code") == "contradiction"
    expect shop.job().text_at("repairs.0.status") == "proposed"
  })
}

test "a decision whose body has two faults is refused for the first" {
  with_server(() => {
    reply = short_estimate([battery]).decide(`{"approve": true, "total_cents": "all"}`)
    expect reply.status() == 400 and reply.text_at("error") == "approve: must be a list"
  })
}

test "the ceiling stands until the customer moves it" {
  with_server(() => {
    shop = full_estimate()
    expect shop.decide(`{"approve": [1], "total_cents": 14500, "ceiling_cents": 18999}`).status()
      == 200
    expect shop.decide(`{"approve": [3], "total_cents": 19000}`).text_at("code") == "over_ceiling"
    expect shop.decide(`{"total_cents": 14500, "ceiling_cents": 14499}`).text_at("code")
      == "over_ceiling"
    expect shop.decide(`{"approve": [3], "total_cents": 19000, "ceiling_cents": 19000}`).status()
      == 200
  })
}

test "a supplement isn't approved while a repair that it depends on is declined" {
  with_server(() => {
    shop = full_estimate()
    _ = shop.decide(`{"decline": [3], "total_cents": 0}`)
    job = shop.bench("/repairs", `{"title": "Heat pipe", "steps": [1], "depends_on": [3]}`)
    expect job.json_at("repairs.3.is_supplement") == "true"
      and job.int_at("repairs.3.blocked_by") == 3
    expect job.json_at("repairs.2.is_supplement") == "false"
    expect job.json_at("repairs.2.blocked_by") == "null"

    expect shop.decide(`{"approve": [4], "total_cents": 4000}`).text_at("code")
      == "prerequisite_declined"
    expect shop.decide(`{"approve": [3, 4], "total_cents": 9500}`).status() == 200
    expect shop.decide(`{"decline": [3], "total_cents": 4000}`).text_at("code")
      == "prerequisite_declined"
    expect shop.decide(`{"decline": [3, 4], "total_cents": 0}`).status() == 200
  })
}

test "each decision is kept on record, and a refused one isn't" {
  with_server(() => {
    shop = full_estimate()
    _ = shop.decide(`{"approve": [1], "total_cents": 14500, "ceiling_cents": 15000}`)
    _ = shop.decide(`{"approve": [3], "total_cents": 19000}`)
    _ = shop.decide(`{"decline": [2], "total_cents": 14500}`)

    record = shop.counter.get("{shop.path}/decisions")
    expect record.int_at("items.size") == 2 and record.json_at("items.0.approve") == "[1]"
    expect record.json_at("items.1.decline") == "[2]"
      and record.int_at("items.1.ceiling_cents") == 15_000
    expect add_person("bo", :customer).client.get("{shop.path}/decisions").status() == 404
  })
}

test "after 1,000 decisions a stop is still quoted, but only the shop can take a repair off" {
  set_time_limit(5m)
  with_server(() => {
    shop = short_estimate([battery])
    expect shop.decide(approve_battery).status() == 200
    for _ in 0..999 { expect shop.decide(`{"total_cents": 12000}`).status() == 200 }

    expect shop.quote("stop=1").int_at("total_cents") == 0
    expect_conflict(shop.decide(`{"stop": [1], "total_cents": 0}`), "job_full")
    job = shop.job()
    expect job.text_at("repairs.0.status") == "approved" and job.int_at("approved_cents") == 12_000
    expect shop.bench("/repairs/1/withdrawn").int_at("bill.total_cents") == 0
  })
}

// ## Late approvals

test "a late approval repeats only the steps that are no longer in effect" {
  with_server(() => {
    shop = shop_with_battery_finished()
    expect shop.job().int_at("repairs.2.adds_cents") == 4500
    shop.work("steps/1/closed")
    expect shop.job().int_at("repairs.2.adds_cents") == 4500 + 4000
    shop.work("steps/5/done")
    expect shop.job().int_at("repairs.2.adds_cents") == 4500 + 4000 + 1000

    // The price from before the case was closed is no longer on offer.
    expect shop.decide(`{"approve": [3], "total_cents": 19000}`).text_at("code") == "total_differs"
    job = shop.decide(`{"approve": [3], "total_cents": 24000}`)
    expect job.int_at("bill.labor.0.times") == 2 and job.int_at("bill.labor.0.cents") == 8000

    // A second late approval shares the repeat.
    expect job.int_at("repairs.1.adds_cents") == 33_000
  })
}

test "a step isn't charged again if the shop has to repeat it anyway" {
  with_server(() => {
    shop = shop_with_battery_finished(`{"approve": [1, 3], "total_cents": 19000}`)
    shop.work("steps/1/closed steps/5/done")  // It's shelved until the fan arrives.
    expect shop.decide(`{"approve": [2], "total_cents": 52000}`).status() == 200

    shop.work("steps/1/done steps/4/done repairs/3/part-arrived repairs/3/finished")
    expect shop.job().int_at("bill.total_cents") == 52_000
  })
}

test "a step that lasts is never charged again" {
  with_server(() => {
    shop = shop_with_battery_finished()
    shop.work("steps/1/closed steps/5/done")
    job = shop.bench("/repairs", `{"title": "Calibrate the battery", "steps": [2]}`)
    expect job.int_at("repairs.3.adds_cents") == 0
    expect shop.decide(`{"approve": [4], "total_cents": 14500}`).status() == 200
  })
}
