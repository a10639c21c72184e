// What each job is waiting for. It can be several things at once, and a settled job has none.
import json { Json }
import sql { Row }
import ./job { Job }
import ./pricing

pub type Awaited = estimate | consent | parts | work | invoice | payment
pub Awaited is Json
pub Awaited is Row

// The store keeps this in the job's row. So a change to these rules needs a migration too.
pub fn awaited_by(job: Job) -> List<Awaited> {
  if job.money.invoiced_cents is some(invoiced) {
    return if job.money.paid_cents < invoiced { [:payment] } else { [] }
  }

  if job.repairs.is_empty() { return [:estimate] }

  var awaited = List<Awaited>()
  if job.repairs.any(repair => repair.awaits_consent(job.repairs)) { awaited.push(:consent) }
  if job.repairs.any(repair => repair.status == :approved and repair.is_part_missing) {
    awaited.push(:parts)
  }

  if has_work(job) { awaited.push(:work) }
  if awaited.is_empty() { awaited.push(:invoice) }
  awaited
}

// Whether there's a repair to get on with, a finishing step to do, or something to close up.
fn has_work(job: Job) -> Bool {
  job.repairs.any(repair => repair.may_start(job.repairs) and not repair.is_part_missing)
    or job.steps.any(step => step.stage == :due)
    or job.steps.any(step => step.stage == :open and not pricing.is_wanted(step, job.repairs))
}
