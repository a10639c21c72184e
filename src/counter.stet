// The routes for taking a laptop in, seeing how its job stands, and settling up.
import error
import json { Json }
import server/db { Tx }
import server/http { Created }
import server/verbs { Verbs }
import ./access { Counter, Role, User }
import ./store
import ./view { JobView }

pub fn add_routes(edit router: http.Router<Text>) {
  router.change("POST /jobs", open_job)
  router.query("GET /jobs/:id", show_job)
  router.change("POST /jobs/:id/invoice", issue_invoice)
}

type Device = Text where 1 <= it.char_count() <= 200
type Complaint = Text where 1 <= it.char_count() <= 2_000
data NewJob is Json { customer_id: Int, device: Device, complaint: Complaint }

fn open_job(counter: Counter, edit tx: Tx, new: NewJob) -> Created<JobView> {
  role =
    tx.one<Role>("select role from {access.managed_accounts(counter)} where id = {new.customer_id}")
  if role != some(:customer) {
    fail error.bad_request("no customer has that id", code: "no_such_customer")
  }

  Created(view.show(store.add(edit tx, counter.user, new.customer_id, new.device, new.complaint)))
}

fn show_job(user: User, edit tx: Tx, id: Int) -> JobView {
  view.show(store.read(edit tx, user, id))
}

fn issue_invoice(counter: Counter, edit tx: Tx, id: Int) -> Created<JobView> {
  Created(view.show(store.change(edit tx, counter.user, id, job => job.issue_invoice())))
}
