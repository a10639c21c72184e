// What a job's repairs cost. Labor is priced by the step and not by the repair, so a step that
// several repairs share is counted once.
import ./lines { Repair, Step }

pub fn times_charged(step: Step, repairs: [Repair]) -> Int {
  if repairs.any(repair => repair.steps.has(step.number)) { 1 } else { 0 }
}

pub fn total(steps: [Step], repairs: [Repair]) -> Int {
  steps.sum(step => step.cents * times_charged(step, repairs))
    + repairs.sum(repair => Int(repair.part_cents))
}
