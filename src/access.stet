// Who is calling, and which rows they may reach. A statement takes each table from one of these
// functions, so a handler can't forget whose the rows are.

import error
import json { Json }
import keys
import sql { Row }
import server/auth
import server/http { SignedIn, Staff }
import server/row_ids
import server/tables
import server/verbs

// ## Callers

// The library knows a role by its number, and counts those from technician on as staff.
pub type Role = customer | technician | counter | manager
pub Role is Json
pub Role is Row

// The first migration adds this account, which is a manager's.
pub const admin_id = 1

data TokenOwner is Row { id: Int, role: Role }

// The admin's token is a setting. Every other is stored, as its hash.
pub fn sign_in(request: http.SignInRequest, admin_token: keys.Key) -> auth.SignIn<Text> {
  proof = auth.verify_key("ADMIN_TOKEN", request.bearer(), admin_token) catch e {
    return auth.key_unavailable(e)
  }

  if proof is not none {
    return auth.by_proof_lookup(proof, _ => :found("{admin_id}", Int(Role.manager)))
  }

  auth.by_hash(request.bearer(), hash => {
    owner = Accounts.whole().find_by_token<TokenOwner>("token_hash", hash) else return :unknown
    :found("{owner.id}", Int(owner.role))
  })
}

// Anyone with an account.
pub check User { pub readonly id: Int, pub readonly is_staff: Bool }

// `jobs` has left out other customers' rows already, but a proof can't see into SQL. So each job
// that's found is tested again.
pub fn User.check_may_see(self, customer_id: Int) {
  if not @is_staff and @id != customer_id { fail error.not_found() }
}

fn account_id(id: Str) -> Int {
  id.to_int() else panic("sign_in names an account by its number")
}

fn User.of_staff(staff: Staff<Text>) -> User { User { id: account_id(staff.id), is_staff: true } }

pub User is verbs.Caller<Text> {
  checks = []

  fn admit(take by: SignedIn<Text>, _given: (), edit _tx: verbs.NoDatabase) -> User {
    claim succeeds
      and result.is_staff == (by.role != Int(Role.customer))
      and by.id.to_int() == some(result.id)

    User { id: account_id(by.id), is_staff: by.role != Int(Role.customer) }
  }
}

// No member of staff passes for one, so none can decide on a customer's behalf.
pub check Customer { pub readonly user: User } where not user.is_staff

pub Customer is verbs.Caller<Text> {
  checks = ["not technician", "not counter", "not manager"]

  fn admit(take by: SignedIn<Text>, _given: (), edit _tx: verbs.NoDatabase) -> Customer {
    claim succeeds == (by.role == Int(Role.customer))
    claim if succeeds { by.id.to_int() == some(result.user.id) }

    if by.role != Int(Role.customer) { fail error.forbidden() }
    Customer { user: User { id: account_id(by.id), is_staff: false } }
  }
}

// Anyone who works for the shop.
pub check Employee { pub user: User }

pub Employee is verbs.Caller<Text> {
  checks = ["not customer"]

  fn admit(take by: Staff<Text>, _given: (), edit _tx: verbs.NoDatabase) -> Employee {
    Employee { user: User.of_staff(by) }
  }
}

// A technician, or a manager.
pub check Technician { pub user: User }

pub Technician is verbs.Caller<Text> {
  checks = ["not customer", "not counter"]

  fn admit(take by: Staff<Text>, _given: (), edit _tx: verbs.NoDatabase) -> Technician {
    if by.role != Int(Role.technician) and by.role != Int(Role.manager) { fail error.forbidden() }
    Technician { user: User.of_staff(by) }
  }
}

// Someone who works at the counter, or a manager.
pub check Counter { staff: Staff<Text>, pub user: User, is_manager: Bool }

pub Counter is verbs.Caller<Text> {
  checks = ["not customer", "not technician"]

  fn admit(take by: Staff<Text>, _given: (), edit _tx: verbs.NoDatabase) -> Counter {
    is_manager = by.role == Int(Role.manager)
    if not is_manager and by.role != Int(Role.counter) { fail error.forbidden() }
    Counter { user: User.of_staff(by), staff: by, is_manager }
  }
}

// ## Accounts

pub type Accounts {}

Accounts is tables.OfMember {
  name = "account"
  member_column = "id"
}

// A manager looks after every account, and the counter only after customers'.
pub fn managed_accounts(counter: Counter) -> sql.Writable<Accounts, sql.Everyone> {
  Accounts.whole()
    .for_staff(counter.staff)
    .restrict_to("{counter.is_manager} or role = {Role.customer}")
}

// ## Jobs

pub type Jobs {}

Jobs is tables.Shared {
  name = "job"
  fixed = ["customer_id"]
}

pub Jobs is row_ids.Table {
  Key = Int
  fn column() -> row_ids.Column { Jobs.whole().ids_in("id") }
}

// Staff reach every job, and a customer only their own.
pub fn jobs(user: User) -> sql.Writable<Jobs, sql.Everyone> {
  if user.is_staff { Jobs.rows() } else { Jobs.rows().restrict_to("customer_id = {user.id}") }
}

// A job's other rows are reached by whoever reaches the job.

pub type Steps {}

Steps is tables.OfParent {
  Parent = Jobs
  name = "step"
  parent_column = "job_id"
}

pub fn steps(user: User, job_id: Int) -> sql.Writable<Steps> {
  Steps.under(jobs(user).as_parents()).writable().under_parent(job_id)
}

pub type Repairs {}

Repairs is tables.OfParent {
  Parent = Jobs
  name = "repair"
  parent_column = "job_id"
}

pub fn repairs(user: User, job_id: Int) -> sql.Writable<Repairs> {
  Repairs.under(jobs(user).as_parents()).writable().under_parent(job_id)
}

pub type Decisions {}

Decisions is tables.OfParent {
  Parent = Jobs
  name = "decision"
  parent_column = "job_id"
}

pub fn decisions(user: User, job_id: Int) -> sql.Writable<Decisions> {
  Decisions.under(jobs(user).as_parents()).writable().under_parent(job_id)
}

pub type Payments {}

Payments is tables.OfParent {
  Parent = Jobs
  name = "payment"
  parent_column = "job_id"
  author_column = "taken_by"
}

pub fn payments(user: User) -> sql.Rows<Payments> {
  Payments.under(jobs(user).as_parents()).readable()
}

// A payment that's added to these is put down as taken by this caller.
pub fn own_payments(counter: Counter, job_id: Int) -> sql.Writable<Payments> {
  me = http.caller_of_staff(counter.staff).owner()
  Payments.under(jobs(counter.user).as_parents()).mine(me).under_parent(job_id)
}
