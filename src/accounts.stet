// The counter signs customers up, and a manager adds staff.
import error
import json { Json }
import sql { Row }
import server/auth
import server/db { Page, Tx }
import server/http
import server/owned
import server/row
import server/verbs { Verbs }
import ./access { Counter, CounterReader, Role }

pub fn add_routes(edit router: http.Router<access.Login>) {
  router.change("POST /accounts", add_account)
  router.read("GET /accounts", list_accounts)

  // A token is never stored, so a retry can't be sent the same one. It gets a new one.
  router.change("POST /accounts/:id/token", replace_token, key: :ignored)
}

type Name = Text where 1 <= it.char_count() <= 100
data NewAccount is Json { name: Name, role: Role }

// Only the token's hash is stored, so this is the one time that it's shown.
fn add_account(counter: Counter, edit tx: Tx, new: NewAccount) -> http.Response {
  token = auth.new_token()
  id = row.required(tx.execute_one<Int>("""
    insert into {access.managed_accounts(counter)} (name, role, token_hash)
    values ({new.name}, {new.role}, {token.hash}) returning id
    """))
  http.json(201, json.object().put("id", id).finish()).with_token("token", token)
}

data Account is Json, Row { id: Int, name: Text, role: Role }
data Search is http.Query { name: Name? = none }

// The counter finds a returning customer by part of their name.
fn list_accounts(by: CounterReader, search: Search, paging: owned.Wanted<100>) -> Page<Account> {
  var accounts = access.managed_accounts(by.counter).read_only()
  if search.name is some(part) {
    accounts = accounts.where("name ilike '%' || {db.escape_like(part)} || '%'")
  }

  db.page<Account>(accounts, "id", paging.page())
}

// The account's last token stops working.
fn replace_token(counter: Counter, edit tx: Tx, id: Int) -> http.Response {
  if id == access.admin_id {
    fail error.conflict(
      "that account's token is the setting ADMIN_TOKEN, so change it there",
      code: "token_is_a_setting",
    )
  }

  token = auth.new_token()
  tx.must_change(
    "update {access.managed_accounts(counter)} set token_hash = {token.hash} where id = {id}"
  )
  http.json_with_token(201, "token", token)
}
