// Listing steps and repairs, and correcting them.
import json
import ../main { with_server }
import ./prices { battery, board, fan, listing, opening, step_named }
import ./shop { expect_conflict, full_estimate, short_estimate }

with shop

// ## Listing

test "an estimate counts the steps that its repairs share once" {
  with_server(() => {
    job = full_estimate().job()
    expect job.int_at("repairs.size") == 3 and job.text_at("repairs.2.part.name") == "Fan"
    expect job.int_at("estimate_cents") == 4000 + 1000 + 9500 + 33_000 + 4500
  })
}

test "only technicians write an estimate, and it has to make sense" {
  with_server(() => {
    shop = full_estimate()
    for client in [shop.customer.client, shop.counter] {
      expect client.post("{shop.path}/steps", opening).status() == 403
      expect client.post("{shop.path}/repairs", json.encode(battery)).status() == 403
    }

    twin = `{"name": " OPEN the case", "kind": "once", "cents": 1}`
    expect shop.bench("/steps", twin).text_at("code") == "step_exists"
    expect shop.bench("/steps", `{"name": "Pay us", "kind": "once", "cents": -1}`).status() == 400
    expect shop.bench("/steps", `{"name": " ", "kind": "once", "cents": 1}`).status() == 400
    expect shop.bench("/repairs", `{"title": "Hinge", "steps": []}`).status() == 400
    expect shop.bench("/repairs", `{"title": "Hinge", "steps": [6]}`).text_at("code")
      == "no_such_step"

    on_itself = `{"title": "Hinge", "steps": [1], "depends_on": [4]}`
    expect shop.bench("/repairs", on_itself).text_at("code") == "no_such_repair"
  })
}

test "a repair depends on whatever its prerequisites depend on" {
  with_server(() => {
    shop = full_estimate()
    _ = shop.bench("/repairs", `{"title": "Heat pipe", "steps": [1], "depends_on": [3]}`)
    job = shop.bench("/repairs", `{"title": "Paste", "steps": [1, 1], "depends_on": [4]}`)
    expect job.json_at("repairs.4.depends_on") == "[3,4]"
      and job.json_at("repairs.4.steps") == "[1]"
  })
}

test "a repair that can never be approved has no price, and none is listed on it" {
  with_server(() => {
    shop = short_estimate([battery, board, fan.needing(1)])
    expect shop.decide(`{"approve": [1], "decline": [2], "total_cents": 12000}`).status() == 200
    job = shop.decide(`{"stop": [1], "total_cents": 0}`)
    expect job.json_at("repairs.2.adds_cents") == "null"
    expect_conflict(shop.list(listing("Cable", 900).needing(3)), "repair_closed")

    expect job.int_at("repairs.1.adds_cents") == 34_000
    invoiced = shop.invoice()
    expect invoiced.int_at("invoice.total_cents") == 0
    expect invoiced.json_at("repairs.1.adds_cents") == "null"
  })
}

// ## Correcting a step

test "a step can be corrected until it's approved" {
  with_server(() => {
    (shop, dearer) = (full_estimate(), `{"name": "Open the case", "kind": "access", "cents": 5000}`)
    expect shop.technician.put("{shop.path}/steps/2", dearer).text_at("code") == "step_exists"
    expect shop.technician.put("{shop.path}/steps/1", dearer).status() == 200
    expect shop.decide(`{"approve": [1], "total_cents": 14500}`).text_at("code") == "total_differs"
    expect shop.decide(`{"approve": [1], "total_cents": 15500}`).status() == 200
    expect shop.technician.put("{shop.path}/steps/1", dearer).text_at("code") == "step_in_use"
  })
}

test "renaming a step after a quote doesn't stop the decision" {
  with_server(() => {
    shop = short_estimate([battery])
    expect shop.quote("approve=1").int_at("total_cents") == 12_000
    expect shop.technician.put("{shop.path}/steps/1", step_named("Lift the lid")).status() == 200
    job = shop.decide(`{"approve": [1], "total_cents": 12000}`)
    expect job.text_at("bill.labor.0.name") == "Lift the lid"
  })
}

test "a stray space doesn't make a second step" {
  with_server(() => {
    shop = short_estimate([battery])
    for gap in ["  ", "\t", "\u{a0}", "\u{200b} "] {
      reply = shop.bench("/steps", step_named("Open{gap}the case"))
      expect_conflict(reply, "step_exists")
    }

    expect shop.bench("/steps", step_named("Open the cases")).int_at("steps.1.number") == 2
    path = "{shop.path}/steps/2"
    twin = shop.technician.put(path, step_named("OPEN  THE CASE"))
    expect_conflict(twin, "step_exists")
    expect shop.technician.put(path, step_named("Open  the cases")).status() == 200
    expect shop.job().text_at("steps.1.name") == "Open  the cases"
  })
}
