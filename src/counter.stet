// The routes for taking a laptop in, seeing how its job stands, and settling up.
import error
import json { Json }
import sha256
import sql { Row }
import server/db { Page, Tx }
import server/http { Created }
import server/owned
import server/verbs { Verbs }
import ./access { Counter, Manager, Role, User }
import ./board { Awaited }
import ./job { Payment }
import ./store
import ./view { JobView }

pub fn add_routes(edit router: http.Router<access.Login>) {
  router.change("POST /jobs", open_job)
  router.read("GET /jobs", list_jobs)
  router.query("GET /jobs/:id", show_job)
  router.change("PUT /jobs/:id", correct_job)
  router.change("POST /jobs/:id/invoice", issue_invoice)
  router.query("GET /jobs/:id/payments", list_payments)
  router.change("POST /jobs/:id/payments/:payment/voided", void_payment)

  // Without a key, a retry would look just like a second payment of the same amount.
  router.change("POST /jobs/:id/payments", take_payment, key: :required)
}

type Device = Text where 1 <= it.char_count() <= 200
type Complaint = Text where 1 <= it.char_count() <= 2_000

// What the counter sends to open a job, or to correct one.
data IntakeFields is Json { customer_id: Int, device: Device, complaint: Complaint }

fn open_job(counter: Counter, edit tx: Tx, sent: IntakeFields) -> Created<JobView> {
  check_is_customer(counter, edit tx, sent.customer_id)
  Created(
    view.show(store.add(edit tx, counter.user, sent.customer_id, sent.device, sent.complaint))
  )
}

fn correct_job(counter: Counter, edit tx: Tx, id: Int, sent: IntakeFields) -> JobView {
  check_is_customer(counter, edit tx, sent.customer_id)
  view.show(store.correct(edit tx, counter.user, id, sent.customer_id, sent.device, sent.complaint))
}

fn check_is_customer(counter: Counter, edit tx: Tx, id: Int) {
  role = tx.one<Role>("select role from {access.managed_accounts(counter)} where id = {id}")
  if role != some(:customer) {
    fail error.bad_request("no customer has that id", code: "no_such_customer")
  }
}

data Filter is http.Query { awaiting: Awaited? = none, customer_id: Int? = none }

data JobSummary is Row {
  id: Int,
  customer_id: Int,
  device: Text,
  opened_at: Moment,
  awaiting: List<Awaited>,
  approved_cents: Int?,
  invoiced_cents: Int?,
  paid_cents: Int,
}

JobSummary is Json { writes_null = true }

// This is the counter's board, with the oldest job first. A customer gets just their own jobs.
fn list_jobs(user: User, filter: Filter, paging: owned.Wanted<100>) -> Page<JobSummary> {
  claim if succeeds and not user.is_staff {
    every summary in result.items { summary.customer_id == user.id }
  }

  var jobs = access.jobs(user).read_only()
  if filter.customer_id is some(id) { jobs = jobs.where("customer_id = {id}") }
  if filter.awaiting is some(awaited) {
    // The first test lets Postgres use the index of unsettled jobs.
    jobs = jobs.where("cardinality(awaiting) > 0 and {awaited} = any(awaiting)")
  }

  page = db.page<JobSummary>(jobs, "id", paging.page())
  for summary in page.items { user.check_may_see(summary.customer_id) }
  page
}

fn show_job(user: User, edit tx: Tx, id: Int) -> JobView {
  view.show(store.read(edit tx, user, id))
}

// This is for a laptop that's taken away unexamined.
data Waiver is http.Query { without_estimate: Bool = false }

fn issue_invoice(counter: Counter, edit tx: Tx, id: Int, waiver: Waiver) -> Created<JobView> {
  stored =
    store.change(edit tx, counter.user, id, job => job.issue_invoice(waiver.without_estimate))
  Created(view.show(stored))
}

data NewPayment is Json { cents: Payment }
data PaymentHeaders is http.Header { idempotency_key: Text }

// The library only answers a repeat from the same account, and for a day. So each payment keeps its
// key too, as a hash, since a key may be too long for an index.
fn take_payment(
  counter: Counter,
  edit tx: Tx,
  id: Int,
  headers: PaymentHeaders,
  new: NewPayment,
) -> Created<JobView> {
  key_hash = sha256.sha256(headers.idempotency_key)
  payments = access.payments(counter.user).where("job_id = {id}")
  store.hold(edit tx, counter.user, id)
  if tx.one<Int>("select id from {payments} where key_hash = {key_hash}") is not none {
    fail error.conflict("that key has already recorded a payment", code: "payment_exists")
  }

  stored = store.change(edit tx, counter.user, id, job => job.take_payment(new.cents))
  tx.execute("""
    insert into {access.own_payments(counter, id)} (cents, key_hash)
    values ({new.cents}, {key_hash})
    """)
  Created(view.show(stored))
}

data PastPayment is Json, Row {
  id: Int,
  cents: Int,
  taken_by: Int,
  taken_at: Moment,
  is_voided: Bool,
}

// The payment's row stays, so its key stays used.
fn void_payment(manager: Manager, edit tx: Tx, id: Int, payment: Int) -> JobView {
  store.hold(edit tx, manager.user, id)
  payments = access.payments(manager.user).where("job_id = {id}")
  taken = error.found(tx.find<PastPayment>(payments, payment))
  if taken.is_voided {
    fail error.conflict("that payment has already been voided", code: "already_recorded")
  }

  stored = store.change(edit tx, manager.user, id, job => job.void_payment(taken.cents))
  tx.must_change(
    "update {access.payments_to_void(manager)} set is_voided = true where id = {payment}"
  )
  view.show(stored)
}

fn list_payments(user: User, edit tx: Tx, id: Int, paging: owned.Wanted<100>) -> Page<PastPayment> {
  _ = store.find_intake(edit tx, user, id)
  tx.page<PastPayment>(access.payments(user).where("job_id = {id}"), "id", paging.page())
}
