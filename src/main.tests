// These tests run the real server beside an empty database, on a simulated network and clock.
import json
import keys { FakeKeys }
import server/db { Schema }
import server/scenarios { Reply, TestClient, anonymous, as_user }
import server/test_db

with scenarios

const admin_token: Str = "the admin's token for tests"

// The test database accepts any client, so its password is empty.
with Keys, KeyChecks =
  FakeKeys.with_keys([("DATABASE_URL", "".bytes), ("ADMIN_TOKEN", admin_token.bytes)])

fn with_server(scene: fn()) { test_db.run(main, database.Migrations.steps, scene) }

fn with_token(name: Str, token: Str) -> TestClient {
  as_user(name).with_header("authorization", "Bearer {token}")
}

fn admin() -> TestClient { with_token("admin", admin_token) }

// ## Accounts

data Person { id: Int, client: TestClient }

fn post_account(client: TestClient, name: Str, role: Role) -> Reply {
  client.post("/accounts", json.object().put("name", name).put("role", role).finish())
}

fn add_person(name: Str, role: Role) -> Person {
  added = post_account(admin(), name, role)
  Person { id: added.int_at("id"), client: with_token(name, added.text_at("token")) }
}

test "the counter adds customers, and only a manager adds staff" {
  with_server(() => {
    expect post_account(anonymous(), "new", :customer).status() == 401
    for role in Role.all {
      caller = add_person(role.name, role).client
      for added in Role.all {
        is_allowed = role == :manager or (role == :counter and added == :customer)
        expect post_account(caller, "new", added).status() == if is_allowed { 201 } else { 403 }
      }
    }
  })
}
