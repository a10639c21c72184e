// Accounts and their tokens.
import tasks
import server/scenarios { Reply, TestClient, anonymous, wait }
import ../access { Role }
import ../main { with_server }
import ./shop {
  Person, add_person, admin, expect_conflict, full_estimate, is_signed_in, post_account, with_token,
}

with shop

test "the counter adds customers, and only a manager adds staff" {
  with_server(() => {
    expect post_account(anonymous(), "new", :customer).status() == 401
    for role in Role.all {
      caller = add_person(role.name, role).client
      for added in Role.all {
        is_allowed = role == :manager or (role == :counter and added == :customer)
        expect post_account(caller, "new", added).status() == if is_allowed { 201 } else { 403 }
      }
    }
  })
}

test "the counter finds a customer and replaces their token, but can't do that to staff" {
  with_server(() => {
    (cleo, tom) = (add_person("cleo", :counter), add_person("tom", :technician))
    (ann, _) = (add_person("Ann Thomas", :customer), add_person("bo", :customer))
    expect cleo.client.get("/accounts").int_at("items.size") == 2
    found = cleo.client.get("/accounts?name=THO")
    expect found.int_at("items.size") == 1 and found.int_at("items.0.id") == ann.id

    expect ann.client.get("/accounts").status() == 403
    expect cleo.client.post("/accounts/{ann.id}/token", "").status() == 201
    expect ann.client.get("/accounts").status() == 401

    expect cleo.client.post("/accounts/{tom.id}/token", "").status() == 404
    expect admin().post("/accounts/{tom.id}/token", "").status() == 201
  })
}

test "a search for a name has no wildcards" {
  with_server(() => {
    counter = add_person("cleo", :counter).client
    for name in ["100% Repairs", "100 Repairs"] { _ = add_person(name, :customer) }

    found = counter.get("/accounts?name=100%25")
    expect found.int_at("items.size") == 1 and found.text_at("items.0.name") == "100% Repairs"
    expect counter.get("/accounts?name=100").int_at("items.size") == 2
    expect counter.get("/accounts?name=1_0").int_at("items.size") == 0
  })
}

test "the admin's token is a setting, so no route replaces it" {
  with_server(() => {
    for manager in [admin(), add_person("mia", :manager).client] {
      reply = manager.post("/accounts/1/token", "")
      expect_conflict(reply, "token_is_a_setting")
    }

    expect admin().get("/accounts").status() == 200
  })
}

test "an account's old token stops working just when it's given a new one" {
  with_server(() => {
    everyone = Role.all.map(role => add_person(role.name, role))
    for person in everyone + [Person { id: 1, client: admin() }] {
      reply = admin().post("/accounts/{person.id}/token", "")
      is_replaced = reply.status() == 201
      expect is_signed_in(person.client) == not is_replaced
      if is_replaced {
        expect is_signed_in(with_token("new", reply.text_at("token")))
      }
    }
  })
}

// The admin replaces the person's token while their request's body is still on its way. Returns
// the reply to that request, and a client with the new token.
fn send_across_replacement(person: Person, method: Str, path: Str) -> (Reply, TestClient) {
  replies = tasks.map_index(2, turn => {
    if turn == 0 {
      return person.client.with_slow_body(1s).call(method, path, "\{    \}")
    }

    wait(500ms)
    admin().post("/accounts/{person.id}/token", "")
  })

  (replies[0], with_token("new", replies[1].text_at("token")))
}

test "a manager whose token is replaced can't take the account back with a slow request" {
  with_server(() => {
    mal = add_person("mal", :manager)
    (reply, heir) = send_across_replacement(mal, "POST", "/accounts/{mal.id}/token")
    expect reply.status() == 401 and is_signed_in(heir)
  })
}

// Each route that saves, and a role that may use it.
const changes: List<(Role, Text, Text)> = [
  (:counter, "POST", "/accounts"),
  (:counter, "POST", "/accounts/2/token"),
  (:counter, "POST", "/jobs"),
  (:counter, "PUT", "/jobs/1"),
  (:counter, "POST", "/jobs/1/invoice"),
  (:counter, "POST", "/jobs/1/payments"),
  (:counter, "POST", "/jobs/1/repairs/1/part-ordered"),
  (:counter, "POST", "/jobs/1/repairs/1/part-arrived"),
  (:counter, "POST", "/jobs/1/repairs/1/withdrawn"),
  (:technician, "POST", "/jobs/1/steps"),
  (:technician, "PUT", "/jobs/1/steps/1"),
  (:technician, "POST", "/jobs/1/steps/1/done"),
  (:technician, "POST", "/jobs/1/steps/1/closed"),
  (:technician, "POST", "/jobs/1/repairs"),
  (:technician, "POST", "/jobs/1/repairs/1/part-fitted"),
  (:technician, "POST", "/jobs/1/repairs/1/finished"),
  (:manager, "POST", "/jobs/1/payments/1/voided"),
  (:customer, "POST", "/jobs/1/decisions"),
]

test "no change is let in once its caller's token has been replaced" {
  with_server(() => {
    _ = full_estimate()
    for (role, method, path) in changes {
      person = add_person(role.name, role)
      keyed = Person { id: person.id, client: person.client.with_header("idempotency-key", "k") }
      expect send_across_replacement(keyed, method, path).0.status() == 401
    }
  })
}
