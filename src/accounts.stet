// The counter signs customers up, and a manager adds staff.
import json { Json }
import server/auth
import server/db { Tx }
import server/http
import server/row
import server/verbs { Verbs }
import ./access { Counter, Role }

pub fn add_routes(edit router: http.Router<Text>) { router.change("POST /accounts", add_account) }

type Name = Text where 1 <= it.char_count() <= 100
data NewAccount is Json { name: Name, role: Role }

// Only the token's hash is stored, so this is the one time that it's shown.
fn add_account(counter: Counter, edit tx: Tx, new: NewAccount) -> http.Response {
  token = auth.new_token()
  id = row.required(tx.execute_one<Int>("""
    insert into {access.managed_accounts(counter)} (name, role, token_hash)
    values ({new.name}, {new.role}, {token.hash}) returning id
    """))
  http.json(201, json.object().put("id", id).finish()).with_token("token", token)
}
