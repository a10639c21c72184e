// Generated requests to every route, and what one customer can learn of another.
import json
import sql
import server/access_test { Customer }
import server/db { Schema }
import server/request_search
import server/scenarios { TestClient, anonymous }
import server/two_worlds
import ../database
import ../main { with_database, with_server }
import ./prices { battery_only }
import ./shop { Shop, add_person, admin, full_estimate, intake, open_shop }

with shop

// ## Every route

// Each repair is just the one step, so any choice has the same total, and a generated decision
// works.
fn Shop.approve_small_job(self, name: Str, kind: Str, repairs: Int, is_in_stock: Bool = true) {
  step = json.object().put("name", "{name}'s step").put("kind", kind).put("cents", 40)
  expect @bench("/steps", step.finish()).status() == 201
  for _ in 0..repairs {
    part =
      json.object().put("name", "{name}'s part").put("cents", 0).put("is_in_stock", is_in_stock)
    steps: List<Int> = [1]
    repair = json.object().put("title", "{name}'s repair").put("steps", steps).object("part", part)
    expect @bench("/repairs", repair.finish()).status() == 201
  }

  expect @decide(`{"approve": [1], "total_cents": 40, "ceiling_cents": 90}`).status() == 200
}

// The set-up leaves one job that's partly paid, with a voided payment, and one with work under way.
// It's sent again for each run, so keep it short.
fn set_up_customer(name: Str) -> Customer {
  (shop, manager) = (open_shop(name), add_person("mia", :manager).client)
  shop.approve_small_job(name, "once", repairs: 1)
  shop.work("steps/1/done repairs/1/part-fitted repairs/1/finished")
  expect shop.invoice().status() == 201 and shop.pay(10, name).status() == 201
  expect shop.pay(10, "{name} again").status() == 201
  payment = shop.counter.get("{shop.path}/payments").int_at("items.0.id")
  expect shop.void(admin(), payment).status() == 200

  id = shop.counter.post("/jobs", intake(shop.customer.id, "{name}'s other laptop")).int_at("id")
  other = Shop { ..copy shop, path: "/jobs/{id}" }
  other.approve_small_job(name, "access", repairs: 2, is_in_stock: false)
  other.work("steps/1/done repairs/1/part-ordered")
  expect other.quote("approve=1&decline=2").status() == 200
  expect other.decide(`{"approve": [1], "total_cents": 40, "ceiling_cents": 90}`).status() == 200

  staff: List<TestClient> = [admin(), manager, shop.technician, shop.counter]
  Customer {
    people: [shop.customer.client],
    refused: staff.map(client => (copy client, "POST /jobs/:id/decisions")),
    staff,
    staff_only: [
      "/accounts/*",
      "POST /jobs",
      "PUT /jobs/:id",
      "/jobs/:id/steps/*",
      "/jobs/:id/repairs/*",
      "/jobs/:id/invoice",
      "POST /jobs/:id/payments",
      "POST /jobs/:id/payments/:payment/voided",
    ],
  }
}

// These tests tell ids by their values, so no account, job or step may have the same number.
const distinct_ids: Sql = """
  select setval('account_id_seq', 1000), setval('job_id_seq', 2000),
    setval('decision_id_seq', 3000), setval('payment_id_seq', 4000)
  """

fn with_distinct_ids(scene: fn()) {
  with_database(database.Migrations.steps, distinct_ids, scene)
}

// This finds each route by itself, including any that are added later.
test "each route keeps customers apart" {
  set_time_limit(5m)
  access_test.run(with_distinct_ids, set_up_customer, [
    // Every job numbers its repairs from 1, so these don't name another customer's rows.
    :shared_input("GET /jobs/:id/quote", "approve"),
    :shared_input("GET /jobs/:id/quote", "decline"),
    :shared_input("GET /jobs/:id/quote", "stop"),
    :shared_input("POST /jobs/:id/decisions", "approve"),
    :shared_input("POST /jobs/:id/decisions", "decline"),
    :shared_input("POST /jobs/:id/decisions", "stop"),
  ])
}

// Each seed has a long set-up, so a thorough run tries only these.
type SearchSeed = request_search.Seed where it < 16

test "no generated request gets a 500" (seed: SearchSeed) {
  set_time_limit(5m)
  request_search.run(with_distinct_ids, seed, set_up_customer, requests: 300)
}

// ## What other customers can tell

test "Bo can't tell that Ann has a job, or what became of it" {
  set_time_limit(5m)
  two_worlds.run(with_server, worlds => {
    (shop, ann) = (open_shop("bo"), add_person("ann", :customer))
    _ = worlds.secretly(owner: ann.client, outsiders: [shop.customer.client, anonymous()], () => {
      path = "/jobs/{shop.counter.post("/jobs", intake(ann.id)).int_at("id")}"
      hers = Shop { ..copy shop, customer: ann, path }
      hers.approve_small_job("ann", "once", repairs: 1)
      hers.work("steps/1/done repairs/1/finished")
      expect hers.invoice().status() == 201
      hers.pay(10, "ann")
    })

    _ = shop.customer.client.post("/jobs/2/decisions", `{"decline": [1], "total_cents": 0}`)
    worlds.also_get([
      "/jobs?limit=1",
      "/jobs?awaiting=payment",
      "/jobs?customer_id={ann.id}",
      "/jobs/2/quote?decline=1",
    ])
  })
}

test "a customer who repeats another's idempotency key doesn't get their reply" {
  with_server(() => {
    (shop, bo) = (full_estimate(), add_person("bo", :customer))
    path = "{shop.path}/decisions"
    expect shop.customer.client.with_header("idempotency-key", "k")
        .post(path, battery_only)
        .status()
      == 200
    expect bo.client.with_header("idempotency-key", "k").post(path, battery_only).status() == 404
  })
}
