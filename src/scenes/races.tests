// Callers who act at once, and changes that meet a fault. payments.tests has the races between
// tills.
import json
import tasks
import server/scenarios { Reply, wait }
import ../main { with_server }
import ./prices { approve_battery, battery, battery_only, board, board_only, fan, with_return_fee }
import ./shop {
  Shop, add_person, admin, ann_and_bob, expect_conflict, full_estimate, intake, is_signed_in,
  paid_shop, shop_with_battery_finished, shop_with_both_started, short_estimate, with_token,
}

with shop

// ## Races

// How many milliseconds the first caller is ahead. Each lead is tried in several orders of the
// tasks.
const leads: List<Int> = [-1000, -8, -4, -2, -1, 0, 1, 2, 4, 8, 1000]

fn race(lead: Int, first: fn() -> Reply, second: fn() -> Reply) -> List<Reply> {
  simulate(only: [], () => {
    tasks.map_index(2, turn => {
      delay = if turn == 0 { -lead } else { lead }
      if delay > 0 { wait(1ms * delay) }
      if turn == 0 { first() } else { second() }
    })
  })
}

// Returns the statuses of a technician's post to `path`, and of the customer's decision.
fn Shop.race(self, path: Str, decision: Str, lead: Int) -> List<Int> {
  race(lead, () => @bench(path), () => @decide(decision)).map(reply => reply.status())
}

test "when a decline races a step's recording, the step is either paid for or refused" {
  set_time_limit(5m)
  lead = each(leads)
  with_server(() => {
    shop = full_estimate([battery, board.out_of_stock()])
    expect shop.decide(board_only).status() == 200
    statuses = shop.race("/steps/1/done", `{"decline": [2], "total_cents": 0}`, lead)

    (job, was_done) = (shop.job(), statuses[0] == 200)
    expect statuses.sorted() == [200, 409]
    expect job.text_at("steps.0.stage") == if was_done { "open" } else { "idle" }
    expect job.text_at("repairs.1.status") == if was_done { "approved" } else { "declined" }
    expect job.int_at("bill.total_cents") == if was_done { 38_000 } else { 0 }

    // The report names an expect that's never reached, so these show that each side wins some.
    decisions = shop.counter.get("{shop.path}/decisions").int_at("items.size")
    if was_done {
      expect decisions == 1 and job.int_at("approved_cents") == 38_000
    } else {
      expect decisions == 2 and job.int_at("approved_cents") == 0
    }
  })
}

test "an approval that races the closing of the case is never charged more than it accepted" {
  set_time_limit(5m)
  lead = each(leads)
  with_server(() => {
    shop = shop_with_battery_finished()
    statuses = shop.race("/steps/1/closed", `{"approve": [3], "total_cents": 19000}`, lead)
    expect statuses[0] == 200 and statuses[1] is 200 | 409
    expect shop.job().int_at("bill.total_cents") == if statuses[1] == 200 { 19_000 } else { 14_500 }
  })
}

test "a decline that races the closing of the case is refused in either order" {
  set_time_limit(5m)
  lead = each(leads)
  with_server(() => {
    shop = full_estimate([battery, board.out_of_stock()])
    expect shop.decide(board_only).status() == 200
    shop.work("steps/1/done")
    statuses = shop.race("/steps/1/closed", `{"decline": [2], "total_cents": 0}`, lead)
    expect statuses == [200, 409] and shop.job().int_at("bill.total_cents") == 38_000
  })
}

test "when a stop races the recording of a step or a part, that's either paid for or refused" {
  set_time_limit(5m)
  lead = each(leads)
  (path, cents) = each(("/steps/1/done", 4000), ("/repairs/2/part-ordered", 1200))
  with_server(() => {
    shop = full_estimate(with_return_fee)
    expect shop.decide(`{"approve": [2], "total_cents": 38000}`).status() == 200
    statuses = shop.race(path, `{"stop": [2], "total_cents": 0}`, lead)
    expect statuses.sorted() == [200, 409]
    if statuses[0] == 200 {
      expect shop.quote("stop=2").int_at("total_cents") == cents
    } else {
      job = shop.job()
      expect job.text_at("repairs.1.status") == "stopped" and job.int_at("bill.total_cents") == 0
    }
  })
}

test "when a finished repair's withdrawal races a decline, the opening is paid for or written off" {
  set_time_limit(5m)
  lead = each(leads)
  with_server(() => {
    shop = shop_with_both_started()
    shop.work("repairs/2/finished")
    decline = `{"decline": [1], "total_cents": 34000}`
    replies = race(lead, () => shop.withdraw_as_manager(2), () => shop.decide(decline))
    expect replies[0].status() == 200
    if replies[1].status() == 200 {
      expect shop.job().int_at("bill.total_cents") == 0
    } else {
      expect_conflict(replies[1], "work_started")
      expect shop.job().int_at("bill.total_cents") == 12_000
    }
  })
}

test "when a withdrawal races the listing of a repair that depends on it, just one of them is saved" {
  set_time_limit(5m)
  lead = each(leads)
  with_server(() => {
    shop = short_estimate([battery, board])
    replies = race(lead, () => shop.withdraw_as_manager(1), () => shop.list(fan.needing(1)))
    if replies[0].status() == 200 {
      expect_conflict(replies[1], "repair_closed")
    } else {
      expect_conflict(replies[0], "prerequisite_declined")
      expect replies[1].status() == 201
    }
  })
}

test "when a move races the earlier customer's decision, just one of them is saved" {
  set_time_limit(5m)
  lead = each(leads)
  with_server(() => {
    (ann, bob) = ann_and_bob()
    replies = race(lead, () => ann.correct(bob.customer), () => ann.decide(approve_battery))
    if replies[0].status() == 200 {
      expect replies[1].status() == 404 and bob.job().text_at("repairs.0.status") == "proposed"
      ann.expect_out_of_reach()
    } else {
      expect_conflict(replies[0], "already_decided")
      expect replies[1].status() == 200 and ann.job().body == replies[1].body
      bob.expect_out_of_reach()
    }
  })
}

test "when a move races the invoice, the job stays as the invoice showed it" {
  set_time_limit(5m)
  lead = each(leads)
  with_server(() => {
    (ann, bob) = ann_and_bob()
    ann.work("repairs/1/withdrawn")
    replies = race(lead, () => admin().put(ann.path, intake(bob.customer.id)), () => ann.invoice())
    expect replies[1].status() == 201 and admin().get(ann.path).body == replies[1].body
    if replies[0].status() == 200 {
      expect replies[1].int_at("customer_id") == bob.customer.id
    } else {
      expect_conflict(replies[0], "invoiced")
      expect replies[1].int_at("customer_id") == ann.customer.id
    }
  })
}

test "two clerks and a technician who change a job at once leave one whole correction, and the work" {
  set_time_limit(5m)
  with_server(() => {
    (ann, bob) = ann_and_bob()
    bodies = [intake(bob.customer.id, "ThinkPad T48", "Loud"), intake(ann.customer.id, "X1", "Hot")]
    clerks = [ann.counter, admin()]
    replies = simulate(only: [], () => tasks.map_index(3, at => {
      if at < 2 { clerks[at].put(ann.path, bodies[at]) } else { ann.bench("/repairs/1/withdrawn") }
    }))

    job = admin().get(ann.path)
    expect replies.all(reply => reply.status() == 200)
    expect bodies.has(
      intake(job.int_at("customer_id"), job.text_at("device"), job.text_at("complaint"))
    )
    expect job.text_at("repairs.0.status") == "withdrawn"
  })
}

test "a repair isn't approved while its prerequisite is being declined" {
  with_server(() => {
    shop = full_estimate()
    _ = shop.bench("/repairs", `{"title": "Heat pipe", "steps": [1], "depends_on": [3]}`)
    bodies = [`{"approve": [4], "total_cents": 4000}`, `{"decline": [3], "total_cents": 0}`]
    expect tasks.map_index(2, at => shop.decide(bodies[at]).status()).sorted() == [200, 409]
  })
}

test "technicians who list supplements at once all get their own numbers" {
  with_server(() => {
    shop = full_estimate()
    technicians = List.filled_by(4, at => add_person("tom {at}", :technician).client)
    added = tasks.map_index(4, at => {
      technicians[at].post("{shop.path}/repairs", json.encode(battery)).int_at("repairs.size")
    })

    expect added.sorted() == [4, 5, 6, 7]
  })
}

test "a manager who races the replacement of their token never ends up with the account" {
  set_time_limit(5m)
  lead = each(leads)
  with_server(() => {
    mal = add_person("mal", :manager)
    path = "/accounts/{mal.id}/token"
    replies = race(lead, () => mal.client.post(path, ""), () => admin().post(path, ""))
    expect replies[0].status() is 201 | 401
    expect is_signed_in(with_token("heir", replies[1].text_at("token")))
  })
}

// ## Faults

test "whatever fails, a move is saved whole or not at all" {
  set_time_limit(5m)
  with_server(() => {
    (ann, bob) = ann_and_bob()
    before = ann.job()
    reply = simulate(() => ann.correct(bob.customer))
    wait(1s)  // A write goes on after its connection is reset, and mustn't end between two reads.

    if bob.job().status() == 200 {
      expect bob.job().text_at("device") == "ThinkPad T480"
      ann.expect_out_of_reach()
    } else {
      expect reply.end is not :status(200) and ann.job().body == before.body
    }
  })
}

test "whatever fails, a decision is saved whole or not at all" {
  set_time_limit(5m)
  with_server(() => {
    shop = full_estimate()
    reply = simulate(() => shop.decide(battery_only))
    wait(1s)  // A write goes on after its connection is reset, and mustn't end between two reads.

    job = shop.job()
    is_saved = job.text_at("repairs.0.status") == "approved"
    expect is_saved or reply.end is not :status(200)
    expect job.text_at("repairs.1.status") == if is_saved { "declined" } else { "proposed" }
    expect job.json_at("approved_cents") == if is_saved { "14500" } else { "null" }
    expect shop.counter.get("{shop.path}/decisions").int_at("items.size")
      == if is_saved { 1 } else { 0 }
  })
}

test "whatever fails, a payment is voided whole or not at all" {
  set_time_limit(5m)
  with_server(() => {
    shop = paid_shop()
    reply = simulate(() => shop.void(admin(), 1))
    wait(1s)  // A write goes on after its connection is reset, and mustn't end between two reads.

    is_saved = shop.counter.get("{shop.path}/payments").json_at("items.0.is_voided") == "true"
    expect is_saved or reply.end is not :status(200)
    expect shop.job().int_at("invoice.due_cents") == if is_saved { 12_000 } else { 0 }
  })
}
