// These tests run the real server beside an empty database, on a simulated network and clock.
import json
import keys { FakeKeys }
import server/db { Schema }
import server/scenarios { Reply, TestClient, anonymous, as_user }
import server/test_db

with scenarios

const admin_token: Str = "the admin's token for tests"

// The test database accepts any client, so its password is empty.
with Keys, KeyChecks =
  FakeKeys.with_keys([("DATABASE_URL", "".bytes), ("ADMIN_TOKEN", admin_token.bytes)])

fn with_server(scene: fn()) { test_db.run(main, database.Migrations.steps, scene) }

fn with_token(name: Str, token: Str) -> TestClient {
  as_user(name).with_header("authorization", "Bearer {token}")
}

fn admin() -> TestClient { with_token("admin", admin_token) }

// ## Accounts

data Person { id: Int, client: TestClient }

fn post_account(client: TestClient, name: Str, role: Role) -> Reply {
  client.post("/accounts", json.object().put("name", name).put("role", role).finish())
}

fn add_person(name: Str, role: Role) -> Person {
  added = post_account(admin(), name, role)
  Person { id: added.int_at("id"), client: with_token(name, added.text_at("token")) }
}

test "the counter adds customers, and only a manager adds staff" {
  with_server(() => {
    expect post_account(anonymous(), "new", :customer).status() == 401
    for role in Role.all {
      caller = add_person(role.name, role).client
      for added in Role.all {
        is_allowed = role == :manager or (role == :counter and added == :customer)
        expect post_account(caller, "new", added).status() == if is_allowed { 201 } else { 403 }
      }
    }
  })
}

test "the counter finds a customer and replaces their token, but can't do that to staff" {
  with_server(() => {
    (cleo, tom) = (add_person("cleo", :counter), add_person("tom", :technician))
    (ann, _) = (add_person("Ann Thomas", :customer), add_person("bo", :customer))
    expect cleo.client.get("/accounts").int_at("items.size") == 2
    found = cleo.client.get("/accounts?name=THO")
    expect found.int_at("items.size") == 1 and found.int_at("items.0.id") == ann.id

    expect ann.client.get("/accounts").status() == 403
    expect cleo.client.post("/accounts/{ann.id}/token", "").status() == 201
    expect ann.client.get("/accounts").status() == 401

    expect cleo.client.post("/accounts/{tom.id}/token", "").status() == 404
    expect admin().post("/accounts/{tom.id}/token", "").status() == 201
  })
}

// ## Jobs

// Ann's job, and the people who work on it.
data Shop { ann: Person, technician: TestClient, counter: TestClient, path: Text }

fn post_job(client: TestClient, customer_id: Int, device: Str = "ThinkPad T480") -> Reply {
  body = json.object().put("customer_id", customer_id).put("device", device)
  client.post("/jobs", body.put("complaint", "It's hot, and dies in an hour").finish())
}

fn open_shop(name: Str = "ann") -> Shop {
  (ann, counter) = (add_person(name, :customer), add_person("cleo", :counter).client)
  Shop {
    path: "/jobs/{post_job(counter, ann.id, "{name}'s laptop").int_at("id")}",
    technician: add_person("tom", :technician).client,
    ann,
    counter,
  }
}

test "the counter opens a job for a customer, and no other customer sees it" {
  with_server(() => {
    (shop, bo) = (open_shop(), add_person("bo", :customer))
    expect shop.ann.client.get(shop.path).text_at("device") == "ann's laptop"
    expect shop.technician.get(shop.path).status() == 200
    expect bo.client.get(shop.path).status() == 404

    expect post_job(bo.client, bo.id).status() == 403
    expect post_job(shop.technician, bo.id).status() == 403
    expect post_job(shop.counter, 999).text_at("code") == "no_such_customer"
    expect post_job(admin(), 1).text_at("code") == "no_such_customer"  // That's the admin's id.
  })
}
