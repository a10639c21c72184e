// What a job's repairs cost. Labor is priced by the step and not by the repair, so a step that
// several repairs share is counted once.
import ./lines { Price, Repair, Step }
import ./rules

// Whether an approved repair is waiting for this step.
pub fn is_waited_for(step: Step, repairs: [Repair]) -> Bool {
  claim result == rules.is_waited_for(step, repairs)

  repairs.any(repair => repair.status == :approved and repair.steps.has(step.number))
}

pub fn times_charged(step: Step, repairs: [Repair]) -> Int {
  claim result == rules.times_charged(step, repairs)

  step.billed_for.size + if not step.is_covered and is_waited_for(step, repairs) { 1 } else { 0 }
}

// Returns the step as a new approval finds it. While an approved repair is waiting for it, the shop
// has to do it anyway, and the newcomer shares that. Otherwise an earlier charge only counts if the
// step is still in effect, and an opening that was closed has been billed or written off.
pub fn before_approval(step: Step, repairs: [Repair]) -> Step {
  if is_waited_for(step, repairs) { return step }
  Step {
    ..step,
    is_covered: step.stage != :idle and not step.billed_for.is_empty(),
    was_closed: false,
  }
}

// Returns the step once these repairs are stopped. If it was done for any that may start, it's
// billed just as if the first of them had been finished, but never falls due.
pub fn after_stopping(step: Step, repairs: [Repair], stop: [Int]) -> Step {
  claim if rules.is_billed_by_stopping(step, repairs, stop) {
    result.billed_for.size == step.billed_for.size + 1 and result.is_covered
  } else {
    result == Step { ..step, used_by: result.used_by }
  }

  claim every number in result.billed_for + result.used_by {
    step.billed_for.has(number)
      or step.used_by.has(number)
      or (step.was_done() and any repair in repairs {
        repair.number == number and stop.has(number) and repair.steps.has(step.number)
      })
  }

  if not step.was_done() { return step }
  users = repairs
    .filter(repair => {
      stop.has(repair.number) and repair.steps.has(step.number) and repair.may_start(repairs)
    })
    .map(repair => repair.number)
  payer = users.first() else return step

  billed_for = if step.is_covered { step.billed_for } else { step.billed_for + [payer] }
  Step { ..step, billed_for, is_covered: true, used_by: step.used_by + users }
}

// Returns the step once this repair is withdrawn. A charge that was billed for it passes to a
// finished or stopped repair that shares it. Otherwise it's no longer billed, and is left to any
// approved repairs that it covered.
pub fn after_withdrawing(step: Step, repairs: [Repair], number: Int) -> Step {
  claim rules.times_charged(result, repairs)
    == rules.times_charged(step, repairs) - rules.charges_only_for(number, step, repairs)

  claim not result.billed_for.has(number) and not result.used_by.has(number)
  claim if rules.is_used_soundly(step, repairs)
      and every at, repair in repairs { repair.number == at + 1 } {
    rules.is_used_soundly(result, repairs)
  }

  used_by = step.used_by.filter(other => other != number)
  if not step.billed_for.has(number) { return Step { ..step, used_by } }

  if heir(step, repairs, number) is some(next) {
    billed_for = step.billed_for.map(payer => if payer == number { next } else { payer })
    return Step { ..step, billed_for, used_by }
  }

  billed_for = step.billed_for.filter(payer => payer != number)
  Step {
    ..step,
    billed_for,
    used_by,
    is_covered: step.is_covered and step.billed_for.last() != some(number),
    stage: if step.stage == :due and billed_for.is_empty() { :idle } else { step.stage },
  }
}

// Returns a finished or stopped repair that's known to share the charge that's billed for this one.
fn heir(step: Step, repairs: [Repair], number: Int) -> Int? {
  claim (result is not none) == rules.is_shared_for_good(number, step, repairs)

  if step.used_by.find(number) is some(at)
      and step.used_by.get(at + 1) is some(next)
      and not step.billed_for.has(next) {
    return next
  }

  // Even where `used_by` lacks it, a finished repair has to share the step's only charge.
  if step.billed_for.any(payer => payer != number) { return none }
  sharer = repairs.first_where(repair => {
    repair.number != number and repair.status == :finished and repair.steps.has(step.number)
  })

  sharer?.number
}

// What this repair's part costs if the repair is stopped.
pub fn part_price_if_stopped(repair: Repair) -> Price {
  claim result == rules.part_price_if_stopped(repair)

  if repair.is_part_fitted { return repair.part_cents }
  if repair.is_part_ordered { repair.return_fee_cents } else { 0 }
}

pub fn part_price(repair: Repair) -> Price {
  claim result == rules.part_price(repair)

  if repair.status == :stopped { return part_price_if_stopped(repair) }
  if repair.status.has_consent { repair.part_cents } else { 0 }
}

// What approving this repair would add to the total, apart from any that it depends on.
pub fn added_by(repair: Repair, steps: [Step], repairs: [Repair]) -> Int {
  proved require rules.is_numbered(steps, repairs)
  proved require every step in steps { rules.is_covered_soundly(step) }
  proved require repairs.has(repair) and repair.status is :proposed | :declined

  claim rules.price(steps, repairs) + result
    == rules.price_after(steps, repairs, [repair.number], [], [])

  prove every step in steps {
    rules.labor_price_after(step, repairs, [repair.number], [], [])
      == rules.labor_price(step, repairs) + labor_added_by(repair, step, repairs)
  }

  proof sum_differs_at(
    repairs,
    repair.number - 1,
    other => rules.part_price_after(other, [repair.number], [], []),
    other => rules.part_price(other),
  )

  repair.part_cents + steps.sum(step => labor_added_by(repair, step, repairs))
}

fn labor_added_by(repair: Repair, step: Step, repairs: [Repair]) -> Int {
  if not repair.steps.has(step.number) { return 0 }
  is_shared = is_waited_for(step, repairs) or before_approval(step, repairs).is_covered
  if is_shared { 0 } else { step.cents }
}

// The price of all the approved repairs, whether or not they're finished, and of the stopped ones.
pub fn total(steps: [Step], repairs: [Repair]) -> Int {
  claim result == rules.price(steps, repairs)

  steps.sum(step => step.cents * times_charged(step, repairs))
    + repairs.sum(repair => Int(part_price(repair)))
}

// The price of the finished and stopped repairs alone.
pub fn billed_total(steps: [Step], repairs: [Repair]) -> Int {
  claim if repairs.all(repair => repair.status != :approved) {
    result == rules.price(steps, repairs)
  }

  steps.sum(step => step.cents * step.billed_for.size)
    + repairs.sum(repair => if repair.status is :finished | :stopped {
      Int(part_price(repair))
    } else {
      0
    })
}
