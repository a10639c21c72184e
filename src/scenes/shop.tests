// What the scenes in this folder share: the shop's people, their requests, and a few jobs that are
// under way. prices.tests has the prices.
import json
import sql
import server/db
import server/scenarios { Reply, TestClient, as_user }
import server/test_db
import ../access { Role }
import ./prices {
  Listing, all_out_of_stock, approve_battery, battery, board, board_only, fan, full_steps, opening,
  with_full_steps,
}

// ## People

pub data Person { id: Int, client: TestClient }

pub fn with_token(name: Str, token: Str) -> TestClient {
  as_user(name).with_header("authorization", "Bearer {token}")
}

pub fn admin() -> TestClient { with_token("admin", admin_token) }

pub fn post_account(client: TestClient, name: Str, role: Role) -> Reply {
  client.post("/accounts", json.object().put("name", name).put("role", role).finish())
}

pub fn add_person(name: Str, role: Role) -> Person {
  added = post_account(admin(), name, role)
  Person { id: added.int_at("id"), client: with_token(name, added.text_at("token")) }
}

pub fn is_signed_in(client: TestClient) -> Bool { client.get("/jobs").status() == 200 }

// ## Requests

// One job, its customer and the people who work on it.
pub data Shop { customer: Person, technician: TestClient, counter: TestClient, path: Text }

pub fn intake(
  customer_id: Int,
  device: Str = "ThinkPad T480",
  complaint: Str = "Hot, and dies fast",
) -> Text {
  body = json.object().put("customer_id", customer_id).put("device", device)
  body.put("complaint", complaint).finish()
}

pub fn Shop.correct(self, customer: Person) -> Reply { @counter.put(@path, intake(customer.id)) }

pub fn Shop.job(self) -> Reply { @customer.client.get(@path) }

pub fn Shop.bench(self, path: Str, body: Str = "") -> Reply { @technician.post(@path + path, body) }

pub fn Shop.list(self, repair: Listing) -> Reply { @bench("/repairs", json.encode(repair)) }

pub fn Shop.write_estimate(self, steps: [Text], repairs: [Listing]) {
  for step in steps { expect @bench("/steps", step).status() == 201 }
  for repair in repairs { expect @list(repair).status() == 201 }
}

pub fn Shop.quote(self, query: Str) -> Reply { @customer.client.get("{@path}/quote?{query}") }

pub fn Shop.decide(self, body: Str) -> Reply { @customer.client.post("{@path}/decisions", body) }

// Posts to each of these paths, which are separated by spaces.
pub fn Shop.work(self, paths: Str) {
  for path in paths.words() { expect @bench("/{path}").status() == 200 }
}

pub fn Shop.withdraw_as_manager(self, number: Int) -> Reply {
  admin().post("{@path}/repairs/{number}/withdrawn", "")
}

pub fn Shop.invoice(self) -> Reply { @counter.post("{@path}/invoice", "") }

pub fn Shop.pay(self, cents: Int, key: Str) -> Reply {
  body = json.object().put("cents", cents).finish()
  @counter.with_header("idempotency-key", key).post("{@path}/payments", body)
}

pub fn Shop.void(self, client: TestClient, payment: Int) -> Reply {
  client.post("{@path}/payments/{payment}/voided", "")
}

// The lists that the only job is on, such as "consent parts".
pub fn Shop.lists(self) -> Text {
  names: List<Text> = ["estimate", "consent", "parts", "work", "invoice", "payment"]
  names.filter(name => @counter.get("/jobs?awaiting={name}").int_at("items.size") == 1).join(" ")
}

// ## Checks

pub fn expect_conflict(reply: Reply, code: Str) {
  expect reply.status() == 409 and reply.text_at("code") == code
}

// The job is like anyone else's to this customer, who has no other.
pub fn Shop.expect_out_of_reach(self) {
  for read in ["", "/quote", "/decisions", "/payments"] {
    expect @customer.client.get(@path + read).status() == 404
  }

  expect @decide(approve_battery).status() == 404
  expect @customer.client.get("/jobs").int_at("items.size") == 0
  expect @counter.get("/jobs?customer_id={@customer.id}").int_at("items.size") == 0
}

// Whether the database refuses a statement that goes around the server.
pub fn is_refused(statement: sql.Statement) -> Bool {
  with db.Pool = db.new_pool(), db.Db = test_db.of_scene() {
    _ = db.execute(statement) catch _ { return true }
  }

  false
}

// ## Jobs to start from

pub fn open_shop(name: Str = "ann") -> Shop {
  (customer, counter) = (add_person(name, :customer), add_person("cleo", :counter).client)
  opened = counter.post("/jobs", intake(customer.id, "{name}'s laptop", "Hot"))
  Shop {
    path: "/jobs/{opened.int_at("id")}",
    technician: add_person("tom", :technician).client,
    customer,
    counter,
  }
}

pub fn short_estimate(repairs: [Listing], steps: [Text] = [opening]) -> Shop {
  shop = open_shop()
  shop.write_estimate(steps, repairs)
  shop
}

pub fn full_estimate(repairs: [Listing] = all_out_of_stock) -> Shop {
  short_estimate(with_full_steps(repairs), full_steps)
}

// Ann's job has just the battery. This returns it as she and Bob would reach it.
pub fn ann_and_bob() -> (Shop, Shop) {
  shop = short_estimate([battery])
  (copy shop, Shop { ..shop, customer: add_person("bob", :customer) })
}

// In a short estimate, the battery and the board are approved at 42000, and the case is open.
pub fn shop_with_both_started() -> Shop {
  shop = short_estimate([battery, board])
  expect shop.decide(`{"approve": [1, 2], "total_cents": 42000}`).status() == 200
  shop.work("steps/1/done")
  shop
}

// In a full estimate, the board is approved at 38000. The case was opened for it, and closed again
// until its part comes.
pub fn shelved_shop() -> Shop {
  shop = full_estimate([battery, board.out_of_stock()])
  expect shop.decide(board_only).status() == 200
  shop.work("steps/1/done steps/1/closed")
  shop
}

// In a full estimate, the battery is finished, the case is still open and the final test is due.
pub fn shop_with_battery_finished(
  decision: Str = `{"approve": [1], "total_cents": 14500}`,
) -> Shop {
  shop = full_estimate()
  expect shop.decide(decision).status() == 200
  shop.work("steps/1/done steps/2/done repairs/1/part-arrived repairs/1/finished")
  shop
}

// Just the battery was done, and the job is invoiced at 12000.
pub fn invoiced_shop() -> Shop {
  shop = short_estimate([battery, board, fan.needing(2)])
  expect shop.decide(`{"approve": [1], "decline": [2], "total_cents": 12000}`).status() == 200
  shop.work("steps/1/done repairs/1/finished steps/1/closed")
  expect shop.invoice().int_at("invoice.total_cents") == 12_000
  shop
}

// Its 12000 is put down as paid in full, under the key till-7. That payment's id is 1.
pub fn paid_shop() -> Shop {
  shop = invoiced_shop()
  expect shop.pay(12_000, "till-7").json_at("awaiting") == "[]"
  shop
}
