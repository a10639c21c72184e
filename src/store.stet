// Loads a job from its rows, and saves what a change did to it.
import error
import sql { Row }
import server/db { Tx }
import server/row
import server/row_ids { Id }
import ./access { Jobs, User }
import ./board { Awaited }
import ./job { Job, Money }
import ./lines { Repair, Step }
import ./rules

// What the counter wrote down when the laptop came in.
pub data Intake { id: Id<Jobs>, customer_id: Int, device: Text, complaint: Text, opened_at: Moment }
pub Intake is Row

data JobRow is Row { intake: Intake, money: Money, awaiting: List<Awaited> }

pub data Stored { intake: Intake, job: Job }

pub fn add(edit tx: Tx, user: User, customer_id: Int, device: Str, complaint: Str) -> Stored {
  intake = row.required(tx.execute_one<Intake>("""
    insert into {access.jobs(user)} (customer_id, device, complaint)
    values ({customer_id}, {device}, {complaint}) returning *
    """))
  Stored { intake, job: Job() }
}

// Fails with 404 unless the user may see the job.
pub fn find_intake(edit tx: Tx, user: User, id: Int) -> Intake {
  claim if succeeds { user.is_staff or result.customer_id == user.id }

  intake = error.found(tx.find<Intake>(access.jobs(user), id))
  user.check_may_see(intake.customer_id)
  intake
}

// The transaction has to be a snapshot, or the rows could come from different moments.
pub fn read(edit tx: Tx, user: User, id: Int) -> Stored {
  claim if succeeds { user.is_staff or result.intake.customer_id == user.id }

  found = error.found(tx.find<JobRow>(access.jobs(user), id))
  user.check_may_see(found.intake.customer_id)
  Stored { job: load(edit tx, user, id, found.money), intake: found.intake }
}

// Replaces what the counter wrote down. It takes the same lock as `change`, so a decision either
// comes first and keeps the job where it is, or finds that the job has moved.
pub fn correct(
  edit tx: Tx,
  user: User,
  id: Int,
  customer_id: Int,
  device: Str,
  complaint: Str,
) -> Stored {
  // It's judged by the row that it has locked, and replaces three fields of that.
  claim if succeeds {
    last lock(_, _, locked) returned held
      and locked == id
      and result.intake == Intake { ..held.intake, customer_id, device, complaint }
      and result.job.money == held.money
      and held.money.invoiced_cents is none
      and (customer_id == held.intake.customer_id or rules.has_no_answers(result.job.repairs))
  }

  // It writes nothing but that, and nothing if it's refused.
  claim never uses db.Db.write except [db.Tx.save, lock]
  claim if fails { db.Tx.save never called }
  claim db.Tx.save.calls.size <= 1
  claim if succeeds { db.Tx.save<Jobs, sql.Everyone, Intake> called }
  claim before db.Tx.save<Jobs, sql.Everyone, Intake>(_, _, was, now) {
    any lock(_, _, _) returned held {
      was == held.intake and now == Intake { ..held.intake, customer_id, device, complaint }
    }
  }

  found = lock(edit tx, user, id)
  job = load(edit tx, user, id, found.money)
  job.check_correction(is_move: customer_id != found.intake.customer_id)

  intake = Intake { ..found.intake, customer_id, device, complaint }
  tx.save(access.jobs(user), found.intake, intake)
  Stored { intake, job }
}

// Every other change to a job goes through here. It locks the job's row before it reads the others,
// so that changes take turns.
pub fn change(
  edit tx: Tx,
  user: User,
  id: Int,
  apply: pure fn(edit Job) fails error.Error,
) -> Stored {
  claim if succeeds { user.is_staff or result.intake.customer_id == user.id }

  claim before db.Tx.save<Jobs, sql.Everyone, JobRow>(_, _, was, now) { now.intake == was.intake }

  found = lock(edit tx, user, id)
  before = load(edit tx, user, id, found.money)
  var after = copy before
  keep_rules(edit after, apply)

  save_rows(edit tx, access.steps(user, id), before.steps, after.steps)
  save_rows(edit tx, access.repairs(user, id), before.repairs, after.repairs)
  changed = JobRow { intake: found.intake, money: after.money, awaiting: board.awaited_by(after) }
  tx.save(access.jobs(user), found, changed)
  Stored { intake: found.intake, job: after }
}

// Job's claims are about its methods. These also stop a route from swapping the whole job for
// another.
fn keep_rules(edit job: Job, apply: pure fn(edit Job) fails error.Error) {
  claim if succeeds {
    rules.keeps_terms((old job).repairs, job.repairs)
      and rules.keeps_step_terms((old job).steps, (old job).repairs, job.steps)
  }

  apply(edit job)
}

// Takes the job's lock ahead of `change`, so that what's read in between is still true by then.
pub fn hold(edit tx: Tx, user: User, id: Int) { _ = lock(edit tx, user, id) }

fn lock(edit tx: Tx, user: User, id: Int) -> JobRow {
  claim if succeeds { user.is_staff or result.intake.customer_id == user.id }

  found = error.found(tx.find_for_update<JobRow>(access.jobs(user), id))
  user.check_may_see(found.intake.customer_id)
  found
}

fn load(edit tx: Tx, user: User, id: Int, money: Money) -> Job {
  steps = tx.all<Step>("select * from {access.steps(user, id)} order by number")
  repairs = tx.all<Repair>("select * from {access.repairs(user, id)} order by number")
  Job.restore(steps, repairs, money) else fail error.other("the rows of job {id} break its rules")
}

// Steps and repairs are only edited or added at the end.
inline fn save_rows<T: sql.Named, R: Row>(
  edit tx: Tx,
  rows: sql.Writable<T>,
  before: [R],
  after: [R],
) {
  for at, item in after {
    if at < before.size { tx.save(rows, before[at], item) } else { tx.insert(rows, item) }
  }
}
