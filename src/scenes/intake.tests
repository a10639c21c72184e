// Opening a job, and correcting what the counter wrote down.
import json
import server/scenarios { wait }
import ../main { with_server }
import ./prices { approve_battery }
import ./shop { add_person, admin, ann_and_bob, expect_conflict, intake, open_shop }

with shop

test "the counter opens a job for a customer, and no other customer sees it" {
  with_server(() => {
    (shop, bo) = (open_shop(), add_person("bo", :customer))
    expect shop.customer.client.get(shop.path).text_at("device") == "ann's laptop"
    expect shop.technician.get(shop.path).status() == 200
    expect bo.client.get(shop.path).status() == 404

    expect bo.client.post("/jobs", intake(bo.id)).status() == 403
    expect shop.technician.post("/jobs", intake(bo.id)).status() == 403
    expect shop.counter.post("/jobs", intake(999)).text_at("code") == "no_such_customer"

    // That's the admin's id.
    expect admin().post("/jobs", intake(1)).text_at("code") == "no_such_customer"
  })
}

test "the counter corrects a device and a complaint, and the job keeps its place on the board" {
  with_server(() => {
    (ann, bob) = ann_and_bob()
    opened = ann.job()
    wait(1m)
    expect ann.counter.post("/jobs", intake(bob.customer.id, "A later laptop")).status() == 201

    job = ann.correct(ann.customer)
    expect job.status() == 200 and job.text_at("device") == "ThinkPad T480"
    expect job.text_at("complaint") == "Hot, and dies fast"
    for field in ["id", "opened_at"] { expect job.json_at(field) == opened.json_at(field) }
    expect job.int_at("estimate_cents") == 12_000 and job.json_at("awaiting") == `["consent"]`
    expect ann.counter.get("/jobs").text_at("items.0.device") == "ThinkPad T480"

    again = ann.correct(ann.customer)
    expect again.status() == 200 and again.body == job.body and ann.job().body == job.body
  })
}

test "a job that's moved is the new customer's, and no longer the earlier one's" {
  with_server(() => {
    (ann, bob) = ann_and_bob()
    moved = ann.correct(bob.customer)
    expect moved.status() == 200 and moved.int_at("customer_id") == bob.customer.id
    ann.expect_out_of_reach()

    expect bob.customer.client.get("/jobs").int_at("items.0.id") == moved.int_at("id")
    expect bob.decide(approve_battery).status() == 200
    bob.work("steps/1/done repairs/1/finished steps/1/closed")
    expect bob.invoice().int_at("invoice.total_cents") == 12_000
  })
}

test "a job can be moved back" {
  with_server(() => {
    (ann, bob) = ann_and_bob()
    for shop in [bob, ann] { expect shop.correct(shop.customer).status() == 200 }
    bob.expect_out_of_reach()
    expect ann.decide(approve_battery).status() == 200
  })
}

test "a correction leaves the customer's decision and the work as they were" {
  with_server(() => {
    (ann, _) = ann_and_bob()
    expect ann.decide(`{"approve": [1], "total_cents": 12000, "ceiling_cents": 15000}`).status()
      == 200
    ann.work("steps/1/done")

    job = ann.correct(ann.customer)
    expect job.status() == 200 and job.text_at("device") == "ThinkPad T480"
    expect job.int_at("approved_cents") == 12_000 and job.int_at("ceiling_cents") == 15_000
    expect job.text_at("steps.0.stage") == "open" and job.json_at("awaiting") == `["work"]`
    expect ann.counter.get("{ann.path}/decisions").int_at("items.size") == 1
  })
}

test "only the counter or a manager corrects a job, with fields that would open one" {
  with_server(() => {
    (ann, _) = ann_and_bob()
    (id, before) = (ann.customer.id, ann.job())
    for client in [ann.technician, ann.customer.client] {
      expect client.put(ann.path, intake(id)).status() == 403
    }

    // A manager can see staff's accounts, and the counter can't.
    for client in [ann.counter, admin()] {
      for other in [add_person("tim", :technician).id, 999] {
        reply = client.put(ann.path, intake(other))
        expect reply.status() == 400 and reply.text_at("code") == "no_such_customer"
      }
    }

    for body in [
      intake(id, device: ""),
      intake(id, device: "x".repeat(201)),
      intake(id, device: "T\u{0}480"),
      intake(id, complaint: ""),
      intake(id, complaint: "x".repeat(2001)),
      json.object().put("customer_id", id).put("device", "ThinkPad T480").finish(),
    ] {
      reply = ann.counter.put(ann.path, body)
      expect reply.status() == 400 and reply.body == ann.counter.post("/jobs", body).body
    }

    expect ann.job().body == before.body and before.text_at("device") == "ann's laptop"
    expect ann.counter.put("/jobs/999", intake(id)).status() == 404
    expect add_person("mia", :manager).client.put(ann.path, intake(id)).status() == 200
  })
}

test "an invoiced job can't be corrected" {
  with_server(() => {
    (ann, bob) = ann_and_bob()
    ann.work("repairs/1/withdrawn")
    expect ann.invoice().int_at("invoice.total_cents") == 0
    for shop in [ann, bob] { expect_conflict(shop.correct(shop.customer), "invoiced") }
    unchanged = intake(ann.customer.id, "ann's laptop", "Hot")
    expect_conflict(ann.counter.put(ann.path, unchanged), "invoiced")
    expect ann.job().text_at("device") == "ann's laptop"
  })
}

test "a job isn't moved once its customer has decided, so nobody is held to another's choice" {
  (decision, work) = each(
    (approve_battery, ""),
    (approve_battery, "steps/1/done repairs/1/finished steps/1/closed"),
    (approve_battery, "repairs/1/withdrawn"),
    (`{"decline": [1], "total_cents": 0}`, ""),
    (`{"total_cents": 0, "ceiling_cents": 100}`, ""),
  )

  with_server(() => {
    (ann, bob) = ann_and_bob()
    expect ann.decide(decision).status() == 200
    ann.work(work)

    before = ann.job()
    expect_conflict(ann.correct(bob.customer), "already_decided")
    expect ann.job().body == before.body
    bob.expect_out_of_reach()
    expect ann.correct(ann.customer).status() == 200
  })
}

test "a decision that was refused doesn't keep a job, and its key doesn't reach it afterward" {
  with_server(() => {
    (ann, bob) = ann_and_bob()
    (keyed, path) =
      (ann.customer.client.with_header("idempotency-key", "k"), "{ann.path}/decisions")
    too_low = `{"approve": [1], "total_cents": 1}`
    expect_conflict(keyed.post(path, too_low), "total_differs")
    expect ann.correct(bob.customer).status() == 200
    expect keyed.post(path, too_low).status() == 404
  })
}
