// What a job's repairs cost. Labor is priced by the step and not by the repair, so a step that
// several repairs share is counted once. charges.stet says how often each step is charged.
import ./charges
import ./choice { Choice }
import ./lines { Price, Repair, Step }
import ./rules

// What this repair's part costs if the repair is stopped.
pub fn part_price_if_stopped(repair: Repair) -> Price {
  claim result == rules.part_price_if_stopped(repair)

  if repair.is_part_fitted { return repair.part_cents }
  if repair.is_part_ordered { repair.return_fee_cents } else { 0 }
}

pub fn part_price(repair: Repair) -> Price {
  claim result == rules.part_price(repair)

  if repair.status == :stopped { return part_price_if_stopped(repair) }
  if repair.status.has_consent { repair.part_cents } else { 0 }
}

// What approving this repair would add to the total, apart from any that it depends on.
pub fn added_by(repair: Repair, steps: [Step], repairs: [Repair]) -> Int {
  proved require rules.is_numbered(steps, repairs)
  proved require every step in steps { rules.is_covered_soundly(step) }
  proved require repairs.has(repair) and repair.status is :proposed | :declined

  spec approval = Choice { approve: [repair.number] }
  claim rules.price(steps, repairs) + result == rules.price_after(steps, repairs, approval)

  prove every step in steps {
    rules.labor_price_after(step, repairs, approval)
      == rules.labor_price(step, repairs) + labor_added_by(repair, step, repairs)
  }

  proof sum_differs_at(
    repairs,
    repair.number - 1,
    other => rules.part_price_after(other, approval),
    other => rules.part_price(other),
  )

  repair.part_cents + steps.sum(step => labor_added_by(repair, step, repairs))
}

fn labor_added_by(repair: Repair, step: Step, repairs: [Repair]) -> Int {
  if not repair.steps.has(step.number) { return 0 }
  is_shared =
    charges.is_waited_for(step, repairs) or charges.before_approval(step, repairs).is_covered
  if is_shared { 0 } else { step.cents }
}

// The price of all the approved repairs, whether or not they're finished, and of the stopped ones.
pub fn total(steps: [Step], repairs: [Repair]) -> Int {
  claim result == rules.price(steps, repairs)

  steps.sum(step => step.cents * charges.times_charged(step, repairs))
    + repairs.sum(repair => Int(part_price(repair)))
}

// The price of the finished and stopped repairs alone.
pub fn billed_total(steps: [Step], repairs: [Repair]) -> Int {
  claim if repairs.all(repair => repair.status != :approved) {
    result == rules.price(steps, repairs)
  }

  steps.sum(step => step.cents * step.billed_for.size)
    + repairs.sum(repair => if repair.status is :finished | :stopped {
      Int(part_price(repair))
    } else {
      0
    })
}
