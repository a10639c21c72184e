// What a job's repairs cost. Labor is priced by the step and not by the repair, so a step that
// several repairs share is counted once.
import ./lines { Repair, Step }

// Whether an approved repair is waiting for this step.
pub fn is_wanted(step: Step, repairs: [Repair]) -> Bool {
  repairs.any(repair => repair.status == :approved and repair.steps.has(step.number))
}

pub fn times_charged(step: Step, repairs: [Repair]) -> Int {
  step.billed_for.size + if not step.is_covered and is_wanted(step, repairs) { 1 } else { 0 }
}

// The price of all the approved repairs, whether or not they're finished.
pub fn total(steps: [Step], repairs: [Repair]) -> Int {
  steps.sum(step => step.cents * times_charged(step, repairs))
    + repairs.sum(repair => if repair.status.has_consent { Int(repair.part_cents) } else { 0 })
}
