// Who is calling, and which rows they may reach. A statement takes each table from one of these
// functions, so a handler can't forget whose the rows are.

import error
import json { Json }
import keys
import sql { Row }
import server/auth
import server/db { Tx }
import server/http { SignedIn, Staff }
import server/row_ids
import server/tables
import server/verbs

// ## Callers

// The library knows a role by its number, and counts those from technician on as staff.
pub type Role = customer | technician | counter | manager
pub Role is Json
pub Role is Row

// The first migration adds this account, which is a manager's.
pub const admin_id = 1

// The account that a request signed in as, and the hash of its token, unless that's the admin's.
pub type Login { account_id: Int, token_hash: [u8; 32]? }

data TokenOwner is Row { id: Int, role: Role }

// The admin's token is a setting. Every other is stored, as its hash.
pub fn sign_in(request: http.SignInRequest, admin_token: keys.Key) -> auth.SignIn<Login> {
  proof = auth.verify_key("ADMIN_TOKEN", request.bearer(), admin_token) catch e {
    return auth.key_unavailable(e)
  }

  if proof is not none {
    admin = Login { account_id: admin_id, token_hash: none }
    return auth.by_proof_lookup_with_id(proof, _ => :found(admin, Int(Role.manager)), account_name)
  }

  auth.by_hash_with_id(request.bearer(), find_login, account_name)
}

fn find_login(take hash: [u8; 32]) -> auth.LookupResult<Login> {
  owner = Accounts.whole().find_by_token<TokenOwner>("token_hash", hash) else return :unknown
  :found(Login { account_id: owner.id, token_hash: hash }, Int(owner.role))
}

fn account_name(login: Login) -> Text { "{login.account_id}" }

// A token may be replaced after its request has signed in. So a change looks for it again, and
// locks its account, which makes a replacement wait for the commit.
pub fn hold_token(edit tx: Tx, by: SignedIn<Login>) {
  hash = by.id.token_hash else return
  account = Accounts.writable(by.owner())
  if tx.one<Int>("select id from {account} where token_hash = {hash} for no key update") is none {
    fail error.new(401, "the token has been replaced", code: "token_replaced")
  }
}

// Anyone with an account. As a route's caller it may only read, since its token isn't held.
pub check User { pub readonly id: Int, pub readonly is_staff: Bool }

// `jobs` has left out other customers' rows already, but a proof can't see into SQL. So each job
// that's found is tested again.
pub fn User.check_may_see(self, customer_id: Int) {
  if not @is_staff and @id != customer_id { fail error.not_found() }
}

fn User.of_staff(staff: Staff<Login>) -> User { User { id: staff.id.account_id, is_staff: true } }

pub User is verbs.Caller<Login> {
  checks = []
  may_write = false

  fn admit(take by: SignedIn<Login>, _given: (), edit _tx: verbs.NoDatabase) -> User {
    claim succeeds
      and result.is_staff == (by.role != Int(Role.customer))
      and by.id.account_id == result.id

    User { id: by.id.account_id, is_staff: by.role != Int(Role.customer) }
  }
}

// No member of staff passes for one, so none can decide on a customer's behalf.
pub check Customer { pub readonly user: User } where not user.is_staff

pub Customer is verbs.Caller<Login> {
  checks = ["not technician", "not counter", "not manager"]

  fn admit(take by: SignedIn<Login>, _given: (), edit tx: Tx) -> Customer {
    claim succeeds == (by.role == Int(Role.customer) and hold_token returned _)
    claim if succeeds { by.id.account_id == result.user.id }

    if by.role != Int(Role.customer) { fail error.forbidden() }
    hold_token(edit tx, by)
    Customer { user: User { id: by.id.account_id, is_staff: false } }
  }
}

// Anyone who works for the shop.
pub check Employee { pub user: User, pub readonly is_manager: Bool }

pub Employee is verbs.Caller<Login> {
  checks = ["not customer"]

  fn admit(take by: Staff<Login>, _given: (), edit tx: Tx) -> Employee {
    hold_token(edit tx, http.caller_of_staff(by))
    Employee { user: User.of_staff(by), is_manager: by.role == Int(Role.manager) }
  }
}

// A technician, or a manager.
pub check Technician { pub user: User }

pub Technician is verbs.Caller<Login> {
  checks = ["not customer", "not counter"]

  fn admit(take by: Staff<Login>, _given: (), edit tx: Tx) -> Technician {
    if by.role != Int(Role.technician) and by.role != Int(Role.manager) { fail error.forbidden() }
    hold_token(edit tx, http.caller_of_staff(by))
    Technician { user: User.of_staff(by) }
  }
}

// Someone who works at the counter, or a manager.
pub check Counter { staff: Staff<Login>, pub user: User, is_manager: Bool }

fn Counter.of_staff(take by: Staff<Login>) -> Counter {
  is_manager = by.role == Int(Role.manager)
  if not is_manager and by.role != Int(Role.counter) { fail error.forbidden() }
  Counter { user: User.of_staff(by), staff: by, is_manager }
}

pub Counter is verbs.Caller<Login> {
  checks = ["not customer", "not technician"]

  fn admit(take by: Staff<Login>, _given: (), edit tx: Tx) -> Counter {
    counter = Counter.of_staff(by)
    hold_token(edit tx, http.caller_of_staff(counter.staff))
    counter
  }
}

// The same people, on a route that only reads, where nothing can be locked.
pub check CounterReader { pub counter: Counter }

pub CounterReader is verbs.Caller<Login> {
  checks = ["not customer", "not technician"]
  may_write = false

  fn admit(take by: Staff<Login>, _given: (), edit _tx: verbs.NoDatabase) -> CounterReader {
    CounterReader { counter: Counter.of_staff(by) }
  }
}

// A manager, and nobody else.
pub check Manager { pub user: User }

pub Manager is verbs.Caller<Login> {
  checks = ["not customer", "not technician", "not counter"]

  fn admit(take by: Staff<Login>, _given: (), edit tx: Tx) -> Manager {
    if by.role != Int(Role.manager) { fail error.forbidden() }
    hold_token(edit tx, http.caller_of_staff(by))
    Manager { user: User.of_staff(by) }
  }
}

// ## Accounts

pub type Accounts {}

Accounts is tables.OfMember {
  name = "account"
  member_column = "id"
}

// A manager looks after every account, and the counter only after customers'.
pub fn managed_accounts(counter: Counter) -> sql.Writable<Accounts, sql.Everyone> {
  Accounts.whole()
    .for_staff(counter.staff)
    .restrict_to("{counter.is_manager} or role = {Role.customer}")
}

// ## Jobs

pub type Jobs {}

Jobs is tables.Shared {
  name = "job"
  fixed = ["opened_at"]
}

pub Jobs is row_ids.Table {
  Key = Int
  fn column() -> row_ids.Column { Jobs.whole().ids_in("id") }
}

// Staff reach every job, and a customer only their own.
pub fn jobs(user: User) -> sql.Writable<Jobs, sql.Everyone> {
  if user.is_staff { Jobs.rows() } else { Jobs.rows().restrict_to("customer_id = {user.id}") }
}

// A job's other rows are reached by whoever reaches the job.

pub type Steps {}

Steps is tables.OfParent {
  Parent = Jobs
  name = "step"
  parent_column = "job_id"
}

pub fn steps(user: User, job_id: Int) -> sql.Writable<Steps> {
  Steps.under(jobs(user).as_parents()).writable().under_parent(job_id)
}

pub type Repairs {}

Repairs is tables.OfParent {
  Parent = Jobs
  name = "repair"
  parent_column = "job_id"
}

pub fn repairs(user: User, job_id: Int) -> sql.Writable<Repairs> {
  Repairs.under(jobs(user).as_parents()).writable().under_parent(job_id)
}

pub type Decisions {}

Decisions is tables.OfParent {
  Parent = Jobs
  name = "decision"
  parent_column = "job_id"
}

pub fn decisions(user: User, job_id: Int) -> sql.Writable<Decisions> {
  Decisions.under(jobs(user).as_parents()).writable().under_parent(job_id)
}

pub type Payments {}

Payments is tables.OfParent {
  Parent = Jobs
  name = "payment"
  parent_column = "job_id"
  author_column = "taken_by"
}

pub fn payments(user: User) -> sql.Rows<Payments> {
  Payments.under(jobs(user).as_parents()).readable()
}

// A payment that's added to these is put down as taken by this caller.
pub fn own_payments(counter: Counter, job_id: Int) -> sql.Writable<Payments> {
  me = http.caller_of_staff(counter.staff).owner()
  Payments.under(jobs(counter.user).as_parents()).mine(me).under_parent(job_id)
}

// Only a manager changes a payment, whoever took it.
pub fn payments_to_void(manager: Manager) -> tables.ByAnyone<Payments> {
  Payments.under(jobs(manager.user).as_parents()).by_anyone()
}
