// The routes for taking a laptop in, and seeing how its job stands.
import error
import json { Json }
import sql { Row }
import server/db { Tx }
import server/http { Created }
import server/row
import server/row_ids { Id }
import server/verbs { Verbs }
import ./access { Counter, Jobs, Role, User }

pub fn add_routes(edit router: http.Router<Text>) {
  router.change("POST /jobs", open_job)
  router.query("GET /jobs/:id", show_job)
}

type Device = Text where 1 <= it.char_count() <= 200
type Complaint = Text where 1 <= it.char_count() <= 2_000
data NewJob is Json { customer_id: Int, device: Device, complaint: Complaint }

data Intake is Json, Row {
  id: Id<Jobs>,
  customer_id: Int,
  device: Text,
  complaint: Text,
  opened_at: Moment,
}

fn open_job(counter: Counter, edit tx: Tx, new: NewJob) -> Created<Intake> {
  role =
    tx.one<Role>("select role from {access.managed_accounts(counter)} where id = {new.customer_id}")
  if role != some(:customer) {
    fail error.bad_request("no customer has that id", code: "no_such_customer")
  }

  Created(row.required(tx.execute_one<Intake>("""
    insert into {access.jobs(counter.user)} (customer_id, device, complaint)
    values ({new.customer_id}, {new.device}, {new.complaint}) returning *
    """)))
}

fn show_job(user: User, edit tx: Tx, id: Int) -> Intake {
  error.found(tx.find<Intake>(access.jobs(user), id))
}
