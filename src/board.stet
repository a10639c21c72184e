// What each job is waiting for. It can be several things at once, and a settled job has none.
import json { Json }
import sql { Row }
import ./charges
import ./job { Job }
import ./lines { Repair }
import ./rules

pub type Awaited = estimate | consent | parts | work | invoice | payment
pub Awaited is Json
pub Awaited is Row

// The store keeps this in the job's row, and the database's rule board_matches_job_4 checks it. A
// change to these rules needs a migration that drops that, refills the column and adds a new rule.
pub fn awaited_by(job: Job) -> List<Awaited> {
  spec is_open = job.money.invoiced_cents is none
  claim result.has(:estimate) == (is_open and job.repairs.is_empty())
  claim result.has(:consent)
    == (is_open and any repair in job.repairs { rules.awaits_consent(repair, job.repairs) })
  claim result.has(:parts) == any repair in job.repairs {
    rules.may_start(repair, job.repairs) and repair.is_part_missing
  }

  claim result.has(:payment) == (job.money.paid_cents < (job.money.invoiced_cents else 0))
  claim result.has(:work)
    == ((not job.repairs.is_empty() and rules.has_step_to_wrap_up(job.steps, job.repairs))
      or any repair in job.repairs { rules.counts_as_work(repair, job.repairs) })

  // A technician who fetches the laptop can get something done, with no delivery and no decision.
  claim if result.has(:work) {
    rules.has_step_to_wrap_up(job.steps, job.repairs)
      or any repair in job.repairs { rules.only_lacks_steps(repair, job.repairs) }
  }

  // A job awaits its invoice just when `Job.issue_invoice` would accept it with nothing waived.
  claim result.has(:invoice)
    == (is_open and rules.is_ready_to_invoice(job.steps, job.repairs, false))

  // A job leaves the board only once it's paid in full.
  claim result.is_empty() == (job.money.invoiced_cents == some(job.money.paid_cents))

  if job.money.invoiced_cents is some(invoiced) {
    return if job.money.paid_cents < invoiced { [:payment] } else { [] }
  }

  if job.repairs.is_empty() { return [:estimate] }

  var awaited = List<Awaited>()
  if job.repairs.any(repair => repair.awaits_consent(job.repairs)) { awaited.push(:consent) }
  if job.repairs.any(repair => repair.is_part_missing and repair.may_start(job.repairs)) {
    awaited.push(:parts)
  }

  // The first repair that counts as work has no unfinished prerequisite, since that would count
  // too.
  prove if job.repairs.find_where(repair => rules.counts_as_work(repair, job.repairs))
      is some(first) {
    rules.only_lacks_steps(job.repairs[first], job.repairs)
  }

  if awaits_work(job) { awaited.push(:work) }
  if awaited.is_empty() { awaited.push(:invoice) }
  awaited
}

// Whether there's a repair to get on with, a finishing step to do, or something to close up.
fn awaits_work(job: Job) -> Bool {
  job.repairs.any(repair => counts_as_work(repair, job.repairs))
    or job.steps.any(step => step.stage == :due)
    or job.steps.any(step => step.stage == :open and not charges.is_waited_for(step, job.repairs))
}

fn counts_as_work(repair: Repair, repairs: [Repair]) -> Bool {
  repair.may_start(repairs)
    and not repair.is_part_missing
    and repair.depends_on.all(number => not repairs[number - 1].is_part_missing)
}
