// These tests run the real server beside an empty database, on a simulated network and clock.
import json
import random
import sql
import tasks
import server/access_test { Customer }
import server/db { Schema }
import server/request_search
import server/scenarios { Reply, TestClient, anonymous, wait }
import server/test_db
import server/two_worlds
import ./lines { Repair, Step }
import ./pricing
import ./view
import ./scenes/prices {
  all_out_of_stock, approve_battery, battery, battery_only, board, board_only, fan, full_steps,
  with_full_steps, with_return_fee,
}
import ./scenes/shop {
  Shop, add_person, admin, ann_and_bob, expect_conflict, full_estimate, intake, invoiced_shop,
  is_refused, is_signed_in, open_shop, paid_shop, shelved_shop, shop_with_battery_finished,
  shop_with_both_started, short_estimate, with_token,
}

with shop

pub fn with_server(scene: fn()) { test_db.run(main, database.Migrations.steps, scene) }

// The server starts on a database that has had just these migrations, and has these rows.
pub fn with_database(migrations: [db.Step], rows: Sql, scene: fn()) {
  test_db.run(main, migrations, inserts: [rows], scene)
}

// ## What other customers can tell

test "Bo can't tell that Ann has a job, or what became of it" {
  set_time_limit(5m)
  two_worlds.run(with_server, worlds => {
    (shop, ann) = (open_shop("bo"), add_person("ann", :customer))
    _ = worlds.secretly(owner: ann.client, outsiders: [shop.customer.client, anonymous()], () => {
      path = "/jobs/{shop.counter.post("/jobs", intake(ann.id)).int_at("id")}"
      hers = Shop { ..copy shop, customer: ann, path }
      hers.approve_small_job("ann", "once", repairs: 1)
      hers.work("steps/1/done repairs/1/finished")
      expect hers.invoice().status() == 201
      hers.pay(10, "ann")
    })

    _ = shop.customer.client.post("/jobs/2/decisions", `{"decline": [1], "total_cents": 0}`)
    worlds.also_get([
      "/jobs?limit=1",
      "/jobs?awaiting=payment",
      "/jobs?customer_id={ann.id}",
      "/jobs/2/quote?decline=1",
    ])
  })
}

test "a customer who repeats another's idempotency key doesn't get their reply" {
  with_server(() => {
    (shop, bo) = (full_estimate(), add_person("bo", :customer))
    path = "{shop.path}/decisions"
    expect shop.customer.client.with_header("idempotency-key", "k")
        .post(path, battery_only)
        .status()
      == 200
    expect bo.client.with_header("idempotency-key", "k").post(path, battery_only).status() == 404
  })
}

// ## Callers who act at once

// How many milliseconds the first caller is ahead. Each lead is tried in several orders of the
// tasks.
const leads: List<Int> = [-1000, -8, -4, -2, -1, 0, 1, 2, 4, 8, 1000]

fn race(lead: Int, first: fn() -> Reply, second: fn() -> Reply) -> List<Reply> {
  simulate(only: [], () => {
    tasks.map_index(2, turn => {
      delay = if turn == 0 { -lead } else { lead }
      if delay > 0 { wait(1ms * delay) }
      if turn == 0 { first() } else { second() }
    })
  })
}

// Returns the statuses of a technician's post to `path`, and of the customer's decision.
fn Shop.race(self, path: Str, decision: Str, lead: Int) -> List<Int> {
  race(lead, () => @bench(path), () => @decide(decision)).map(reply => reply.status())
}

test "when a decline races a step's recording, the step is either paid for or refused" {
  set_time_limit(5m)
  lead = each(leads)
  with_server(() => {
    shop = full_estimate([battery, board.out_of_stock()])
    expect shop.decide(board_only).status() == 200
    statuses = shop.race("/steps/1/done", `{"decline": [2], "total_cents": 0}`, lead)

    (job, was_done) = (shop.job(), statuses[0] == 200)
    expect statuses.sorted() == [200, 409]
    expect job.text_at("steps.0.stage") == if was_done { "open" } else { "idle" }
    expect job.text_at("repairs.1.status") == if was_done { "approved" } else { "declined" }
    expect job.int_at("bill.total_cents") == if was_done { 38_000 } else { 0 }

    // The report names an expect that's never reached, so these show that each side wins some.
    decisions = shop.counter.get("{shop.path}/decisions").int_at("items.size")
    if was_done {
      expect decisions == 1 and job.int_at("approved_cents") == 38_000
    } else {
      expect decisions == 2 and job.int_at("approved_cents") == 0
    }
  })
}

test "an approval that races the closing of the case is never charged more than it accepted" {
  set_time_limit(5m)
  lead = each(leads)
  with_server(() => {
    shop = shop_with_battery_finished()
    statuses = shop.race("/steps/1/closed", `{"approve": [3], "total_cents": 19000}`, lead)
    expect statuses[0] == 200 and statuses[1] is 200 | 409
    expect shop.job().int_at("bill.total_cents") == if statuses[1] == 200 { 19_000 } else { 14_500 }
  })
}

test "a decline that races the closing of the case is refused in either order" {
  set_time_limit(5m)
  lead = each(leads)
  with_server(() => {
    shop = full_estimate([battery, board.out_of_stock()])
    expect shop.decide(board_only).status() == 200
    shop.work("steps/1/done")
    statuses = shop.race("/steps/1/closed", `{"decline": [2], "total_cents": 0}`, lead)
    expect statuses == [200, 409] and shop.job().int_at("bill.total_cents") == 38_000
  })
}

test "when a stop races the recording of a step or a part, that's either paid for or refused" {
  set_time_limit(5m)
  lead = each(leads)
  (path, cents) = each(("/steps/1/done", 4000), ("/repairs/2/part-ordered", 1200))
  with_server(() => {
    shop = full_estimate(with_return_fee)
    expect shop.decide(`{"approve": [2], "total_cents": 38000}`).status() == 200
    statuses = shop.race(path, `{"stop": [2], "total_cents": 0}`, lead)
    expect statuses.sorted() == [200, 409]
    if statuses[0] == 200 {
      expect shop.quote("stop=2").int_at("total_cents") == cents
    } else {
      job = shop.job()
      expect job.text_at("repairs.1.status") == "stopped" and job.int_at("bill.total_cents") == 0
    }
  })
}

test "when a finished repair's withdrawal races a decline, the opening is paid for or written off" {
  set_time_limit(5m)
  lead = each(leads)
  with_server(() => {
    shop = shop_with_both_started()
    shop.work("repairs/2/finished")
    decline = `{"decline": [1], "total_cents": 34000}`
    replies = race(lead, () => shop.withdraw_as_manager(2), () => shop.decide(decline))
    expect replies[0].status() == 200
    if replies[1].status() == 200 {
      expect shop.job().int_at("bill.total_cents") == 0
    } else {
      expect_conflict(replies[1], "work_started")
      expect shop.job().int_at("bill.total_cents") == 12_000
    }
  })
}

test "when a withdrawal races the listing of a repair that depends on it, just one of them is saved" {
  set_time_limit(5m)
  lead = each(leads)
  with_server(() => {
    shop = short_estimate([battery, board])
    replies = race(lead, () => shop.withdraw_as_manager(1), () => shop.list(fan.needing(1)))
    if replies[0].status() == 200 {
      expect_conflict(replies[1], "repair_closed")
    } else {
      expect_conflict(replies[0], "prerequisite_declined")
      expect replies[1].status() == 201
    }
  })
}

test "when a move races the earlier customer's decision, just one of them is saved" {
  set_time_limit(5m)
  lead = each(leads)
  with_server(() => {
    (ann, bob) = ann_and_bob()
    replies = race(lead, () => ann.correct(bob.customer), () => ann.decide(approve_battery))
    if replies[0].status() == 200 {
      expect replies[1].status() == 404 and bob.job().text_at("repairs.0.status") == "proposed"
      ann.expect_out_of_reach()
    } else {
      expect_conflict(replies[0], "already_decided")
      expect replies[1].status() == 200 and ann.job().body == replies[1].body
      bob.expect_out_of_reach()
    }
  })
}

test "when a move races the invoice, the job stays as the invoice showed it" {
  set_time_limit(5m)
  lead = each(leads)
  with_server(() => {
    (ann, bob) = ann_and_bob()
    ann.work("repairs/1/withdrawn")
    replies = race(lead, () => admin().put(ann.path, intake(bob.customer.id)), () => ann.invoice())
    expect replies[1].status() == 201 and admin().get(ann.path).body == replies[1].body
    if replies[0].status() == 200 {
      expect replies[1].int_at("customer_id") == bob.customer.id
    } else {
      expect_conflict(replies[0], "invoiced")
      expect replies[1].int_at("customer_id") == ann.customer.id
    }
  })
}

test "two clerks and a technician who change a job at once leave one whole correction, and the work" {
  set_time_limit(5m)
  with_server(() => {
    (ann, bob) = ann_and_bob()
    bodies = [intake(bob.customer.id, "ThinkPad T48", "Loud"), intake(ann.customer.id, "X1", "Hot")]
    clerks = [ann.counter, admin()]
    replies = simulate(only: [], () => tasks.map_index(3, at => {
      if at < 2 { clerks[at].put(ann.path, bodies[at]) } else { ann.bench("/repairs/1/withdrawn") }
    }))

    job = admin().get(ann.path)
    expect replies.all(reply => reply.status() == 200)
    expect bodies.has(
      intake(job.int_at("customer_id"), job.text_at("device"), job.text_at("complaint"))
    )
    expect job.text_at("repairs.0.status") == "withdrawn"
  })
}

test "whatever fails, a move is saved whole or not at all" {
  set_time_limit(5m)
  with_server(() => {
    (ann, bob) = ann_and_bob()
    before = ann.job()
    reply = simulate(() => ann.correct(bob.customer))
    wait(1s)  // A write goes on after its connection is reset, and mustn't end between two reads.

    if bob.job().status() == 200 {
      expect bob.job().text_at("device") == "ThinkPad T480"
      ann.expect_out_of_reach()
    } else {
      expect reply.end is not :status(200) and ann.job().body == before.body
    }
  })
}

test "a repair isn't approved while its prerequisite is being declined" {
  with_server(() => {
    shop = full_estimate()
    _ = shop.bench("/repairs", `{"title": "Heat pipe", "steps": [1], "depends_on": [3]}`)
    bodies = [`{"approve": [4], "total_cents": 4000}`, `{"decline": [3], "total_cents": 0}`]
    expect tasks.map_index(2, at => shop.decide(bodies[at]).status()).sorted() == [200, 409]
  })
}

test "technicians who list supplements at once all get their own numbers" {
  with_server(() => {
    shop = full_estimate()
    technicians = List.filled_by(4, at => add_person("tom {at}", :technician).client)
    added = tasks.map_index(4, at => {
      technicians[at].post("{shop.path}/repairs", json.encode(battery)).int_at("repairs.size")
    })

    expect added.sorted() == [4, 5, 6, 7]
  })
}

test "a manager who races the replacement of their token never ends up with the account" {
  set_time_limit(5m)
  lead = each(leads)
  with_server(() => {
    mal = add_person("mal", :manager)
    path = "/accounts/{mal.id}/token"
    replies = race(lead, () => mal.client.post(path, ""), () => admin().post(path, ""))
    expect replies[0].status() is 201 | 401
    expect is_signed_in(with_token("heir", replies[1].text_at("token")))
  })
}

test "whatever fails, a decision is saved whole or not at all" {
  set_time_limit(5m)
  with_server(() => {
    shop = full_estimate()
    reply = simulate(() => shop.decide(battery_only))
    wait(1s)  // A write goes on after its connection is reset, and mustn't end between two reads.

    job = shop.job()
    is_saved = job.text_at("repairs.0.status") == "approved"
    expect is_saved or reply.end is not :status(200)
    expect job.text_at("repairs.1.status") == if is_saved { "declined" } else { "proposed" }
    expect job.json_at("approved_cents") == if is_saved { "14500" } else { "null" }
    expect shop.counter.get("{shop.path}/decisions").int_at("items.size")
      == if is_saved { 1 } else { 0 }
  })
}

test "whatever fails, a payment is voided whole or not at all" {
  set_time_limit(5m)
  with_server(() => {
    shop = paid_shop()
    reply = simulate(() => shop.void(admin(), 1))
    wait(1s)  // A write goes on after its connection is reset, and mustn't end between two reads.

    is_saved = shop.counter.get("{shop.path}/payments").json_at("items.0.is_voided") == "true"
    expect is_saved or reply.end is not :status(200)
    expect shop.job().int_at("invoice.due_cents") == if is_saved { 12_000 } else { 0 }
  })
}

// ## Saving and loading

type Action =
  | approve
  | decline
  | stop
  | do_step
  | close_step
  | order_part
  | receive_part
  | fit_part
  | finish
  | withdraw

// Makes a change to a job in memory, and returns the path and the body that ask the server for it.
fn act(edit kept: job.Job, action: Action, number: Int) -> (Text, Text) {
  match action {
    :approve | :decline | :stop => {
      approve: List<Int> = if action == :approve { [number] } else { [] }
      decline: List<Int> = if action == :decline { [number] } else { [] }
      stop: List<Int> = if action == :stop { [number] } else { [] }
      quote = kept.quote(approve, decline, stop)
      decision = job.Decision {
        approve,
        decline,
        stop,
        total_cents: pricing.total(quote.steps, quote.repairs),
      }

      kept.decide(decision)
      ("/decisions", json.encode(decision))
    }
    :do_step => {
      kept.do_step(number)
      ("/steps/{number}/done", "")
    }
    :close_step => {
      kept.close_step(number)
      ("/steps/{number}/closed", "")
    }
    :order_part => {
      kept.order_part(number)
      ("/repairs/{number}/part-ordered", "")
    }
    :fit_part => {
      kept.fit_part(number)
      ("/repairs/{number}/part-fitted", "")
    }
    :receive_part => {
      kept.receive_part(number)
      ("/repairs/{number}/part-arrived", "")
    }
    :finish => {
      kept.finish_repair(number)
      ("/repairs/{number}/finished", "")
    }
    :withdraw => {
      kept.withdraw_repair(number, is_manager: true)
      ("/repairs/{number}/withdrawn", "")
    }
  }
}

fn expect_rows(kept: job.Job) {
  with db.Pool = db.new_pool(), db.Db = test_db.of_scene() {
    expect db.all<Step>("select * from step order by number") == kept.steps
    expect db.all<Repair>("select * from repair order by number") == kept.repairs
    expect db.one<job.Money>("select * from job") == some(kept.money)
  }
}

// A repair has a price just if the customer could approve it, along with all that it still needs.
fn expect_prices_for_approvals(reply: Reply, kept: job.Job) {
  for at, repair in kept.repairs {
    needed = repair.depends_on.filter(number => kept.repairs[number - 1].status != :finished)
    is_quoted = (kept.quote(needed + [repair.number], [], []).repairs[at] != repair) catch _ {
      false
    }

    expect (reply.json_at("repairs.{at}.adds_cents") != "null") == is_quoted
  }
}

test "a job that's saved and loaded at each change stays equal to one in memory" (seed: u8) {
  set_time_limit(5m)
  with_server(() => {
    shop = full_estimate()
    var kept = job.Job(), rng = random.new(seed)
    for step in full_steps { kept.add_step(json.decode<job.NewStep>(step)) }
    for repair in with_full_steps(all_out_of_stock) {
      kept.add_repair(json.decode<job.NewRepair>(json.encode(repair)))
    }

    // The database checks the board at each change, so these try its rule on prerequisites too.
    for repair in [
      `{"title": "Heat pipe", "steps": [1], "depends_on": [3]}`,
      `{"title": "Paste", "steps": [1], "depends_on": [1, 4], "part": {"name": "P", "cents": 900, "return_fee_cents": 200}}`,
    ] {
      expect shop.bench("/repairs", repair).status() == 201
      kept.add_repair(json.decode<job.NewRepair>(repair))
    }

    for turn in 0..400 {
      action = Action.all[rng.below(Action.all.size)]

      // Early ones would leave nothing to do.
      if (action == :withdraw and turn < 320) or (action == :stop and turn < 200) { continue }

      was = copy kept
      (path, body) = act(edit kept, action, rng.below(5) + 1) catch _ { continue }
      if kept == was { continue }

      reply = if path == "/decisions" {
        shop.decide(body)
      } else {
        admin().post(shop.path + path, "")
      }

      expect reply.json_at("bill") == json.encode(view.bill(kept.steps, kept.repairs))
      expect_prices_for_approvals(reply, kept)
      expect_rows(kept)

      // Whatever state the job is in, a correction leaves it so.
      if turn % 3 == 0 {
        corrected = shop.counter.put(shop.path, intake(shop.customer.id, "laptop {turn}"))
        expect corrected.text_at("device") == "laptop {turn}"
        expect_rows(kept)
      }
    }
  })
}

// ## Writes that go around the server

test "the database itself refuses totals that are out of order or off the record" {
  with_server(() => {
    _ = invoiced_shop()
    _ = full_estimate()
    expect not is_refused("update job set device = 'Another' where id = 1")
    expect is_refused("update job set invoiced_cents = 1 where id = 2")
    expect is_refused("update job set invoiced_cents = 1 where id = 1")
    expect is_refused("update job set ceiling_cents = 1 where id = 1")
    expect is_refused("update job set approved_cents = 99999 where id = 1")
    expect is_refused("update job set paid_cents = 1 where id = 1")
    expect is_refused("update decision set decline = approve")
  })
}

test "the database itself refuses a write that leaves a job on the wrong lists" {
  with_server(() => {
    shop = shelved_shop()
    expect is_refused("update job set awaiting = array['work']")
    expect is_refused("update job set awaiting = array[]::text[]")
    expect is_refused("update repair set is_part_missing = false")
    expect is_refused("update repair set status = 'proposed' where number = 1")
    expect is_refused("update step set stage = 'due' where number = 2")
    expect not is_refused("update repair set is_part_missing = true")
    expect shop.lists() == "parts"
  })
}

test "the database itself refuses to list work that waits for a prerequisite's part" {
  with_server(() => {
    shop = short_estimate([battery, board.out_of_stock(), fan.needing(2)])
    expect shop.decide(`{"approve": [2, 3], "decline": [1], "total_cents": 36500}`).status() == 200
    expect is_refused("update job set awaiting = array['parts', 'work']")
  })
}

test "the database itself refuses to move a job that has a decision or an invoice" {
  is_invoiced = each(false, true)
  with_server(() => {
    (ann, bob) = ann_and_bob()
    expect not is_refused("update job set customer_id = {bob.customer.id}")
    if is_invoiced {
      bob.work("repairs/1/withdrawn")
      expect bob.invoice().status() == 201
    } else {
      expect bob.decide(approve_battery).status() == 200
    }

    expect is_refused("update job set customer_id = {ann.customer.id}")
  })
}

test "the database itself refuses two payments on a job under one key" {
  with_server(() => {
    shop = invoiced_shop()
    for key in ["a", "b"] { expect shop.pay(1, key).status() == 201 }
    expect not is_refused("update payment set key_hash = sha256('c') where id = 1")
    expect is_refused("update payment set key_hash = sha256('c') where id = 2")
  })
}

test "the database itself refuses to count a voided payment, or to leave out one that isn't" {
  with_server(() => {
    shop = invoiced_shop()
    for key in ["a", "b"] { expect shop.pay(1, key).status() == 201 }
    expect shop.void(admin(), 1).status() == 200
    expect is_refused("update payment set is_voided = false")
    expect is_refused("update payment set is_voided = true")
    expect is_refused("update job set paid_cents = 2")
  })
}

// Each of these breaks a different rule of a job that's ready for its invoice.
type Tampering =
  | dearer_steps
  | unbilled_step
  | wrong_stage
  | nameless_part
  | fee_over_price
  | missing_part
  | fitted_but_missing
  | declined_sharer
  | lost_prerequisite

fn tamper(how: Tampering) {
  expect not match how {
    :dearer_steps => is_refused("update step set cents = cents + 1")
    :unbilled_step => is_refused("update step set billed_for = default, is_covered = false")
    :wrong_stage => is_refused("update step set stage = 'done' where kind = 'finishing'")
    :nameless_part => is_refused("update repair set part = null")
    :fee_over_price => is_refused("update repair set return_fee_cents = part_cents + 1")
    :missing_part => is_refused("update repair set is_part_missing = true")
    :fitted_but_missing => is_refused("update repair set is_part_fitted = true")
    :declined_sharer => is_refused("update step set used_by = array[1, 2] where number = 1")
    :lost_prerequisite =>
      is_refused("update repair set depends_on = array[number - 1] where number > 1")
  }
}

test "a job whose rows were tampered with is never billed" {
  how = each(Tampering.all)
  with_server(() => {
    shop = shop_with_battery_finished(battery_only)
    shop.work("steps/1/closed steps/5/done")
    tamper(how)
    expect shop.invoice().status() == 500
  })
}

test "a job whose rows hide that it was decided on isn't moved" {
  with_server(() => {
    (ann, bob) = ann_and_bob()
    expect not is_refused("""
      with declined as (update repair set status = 'declined')
      update job set awaiting = array['invoice']
      """)
    expect ann.correct(bob.customer).status() == 500
  })
}

// ## Every route

// Each repair is just the one step, so any choice has the same total, and a generated decision
// works.
fn Shop.approve_small_job(self, name: Str, kind: Str, repairs: Int, is_in_stock: Bool = true) {
  step = json.object().put("name", "{name}'s step").put("kind", kind).put("cents", 40)
  expect @bench("/steps", step.finish()).status() == 201
  for _ in 0..repairs {
    part =
      json.object().put("name", "{name}'s part").put("cents", 0).put("is_in_stock", is_in_stock)
    steps: List<Int> = [1]
    repair = json.object().put("title", "{name}'s repair").put("steps", steps).object("part", part)
    expect @bench("/repairs", repair.finish()).status() == 201
  }

  expect @decide(`{"approve": [1], "total_cents": 40, "ceiling_cents": 90}`).status() == 200
}

// The set-up leaves one job that's partly paid, with a voided payment, and one with work under way.
// It's sent again for each run, so keep it short.
fn set_up_customer(name: Str) -> Customer {
  (shop, manager) = (open_shop(name), add_person("mia", :manager).client)
  shop.approve_small_job(name, "once", repairs: 1)
  shop.work("steps/1/done repairs/1/part-fitted repairs/1/finished")
  expect shop.invoice().status() == 201 and shop.pay(10, name).status() == 201
  expect shop.pay(10, "{name} again").status() == 201
  payment = shop.counter.get("{shop.path}/payments").int_at("items.0.id")
  expect shop.void(admin(), payment).status() == 200

  id = shop.counter.post("/jobs", intake(shop.customer.id, "{name}'s other laptop")).int_at("id")
  other = Shop { ..copy shop, path: "/jobs/{id}" }
  other.approve_small_job(name, "access", repairs: 2, is_in_stock: false)
  other.work("steps/1/done repairs/1/part-ordered")
  expect other.quote("approve=1&decline=2").status() == 200
  expect other.decide(`{"approve": [1], "total_cents": 40, "ceiling_cents": 90}`).status() == 200

  staff: List<TestClient> = [admin(), manager, shop.technician, shop.counter]
  Customer {
    people: [shop.customer.client],
    refused: staff.map(client => (copy client, "POST /jobs/:id/decisions")),
    staff,
    staff_only: [
      "/accounts/*",
      "POST /jobs",
      "PUT /jobs/:id",
      "/jobs/:id/steps/*",
      "/jobs/:id/repairs/*",
      "/jobs/:id/invoice",
      "POST /jobs/:id/payments",
      "POST /jobs/:id/payments/:payment/voided",
    ],
  }
}

// These tests tell ids by their values, so no account, job or step may have the same number.
const distinct_ids: Sql = """
  select setval('account_id_seq', 1000), setval('job_id_seq', 2000),
    setval('decision_id_seq', 3000), setval('payment_id_seq', 4000)
  """

fn with_distinct_ids(scene: fn()) {
  with_database(database.Migrations.steps, distinct_ids, scene)
}

// This finds each route by itself, including any that are added later.
test "each route keeps customers apart" {
  set_time_limit(5m)
  access_test.run(with_distinct_ids, set_up_customer, [
    // Every job numbers its repairs from 1, so these don't name another customer's rows.
    :shared_input("GET /jobs/:id/quote", "approve"),
    :shared_input("GET /jobs/:id/quote", "decline"),
    :shared_input("GET /jobs/:id/quote", "stop"),
    :shared_input("POST /jobs/:id/decisions", "approve"),
    :shared_input("POST /jobs/:id/decisions", "decline"),
    :shared_input("POST /jobs/:id/decisions", "stop"),
  ])
}

// Each seed has a long set-up, so a thorough run tries only these.
type SearchSeed = request_search.Seed where it < 16

test "no generated request gets a 500" (seed: SearchSeed) {
  set_time_limit(5m)
  request_search.run(with_distinct_ids, seed, set_up_customer, requests: 300)
}
