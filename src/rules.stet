// The rules of NOTES.md, as the terms that Job's claims are written in. They call none of the code
// that they judge. Those that aren't specs also run, on each job that's read from the database.
//
// A spec that has the same name as a function in the code is a second, independent statement of it.
// Keep the two apart, so that one slip can't change both.
import ./choice { Choice }
import ./lines { Repair, Status, Step }

// ## The shape of a job

pub fn is_numbered(steps: [Step], repairs: [Repair]) -> Bool {
  (every at, step in steps { step.number == at + 1 })
    and (every at, repair in repairs { repair.number == at + 1 })
    and repairs.all(repair => repair.steps.all(number => 1 <= number <= steps.size))
    and repairs.all(repair => repair.depends_on.all(number => number < repair.number))
}

// Only a part has a price of its own, so the bill has a line for every cent.
pub fn names_priced_parts(repairs: [Repair]) -> Bool {
  repairs.all(
    repair => repair.part is not none or (repair.part_cents == 0 and repair.return_fee_cents == 0)
  )
}

pub fn keeps_fees_within_prices(repairs: [Repair]) -> Bool {
  repairs.all(repair => repair.return_fee_cents <= repair.part_cents)
}

// No repair is approved or finished while one that it depends on is declined, withdrawn or stopped.
pub fn keeps_prerequisites(repairs: [Repair]) -> Bool {
  repairs.all(repair => repair.depends_on.all(number => {
    1 <= number <= repairs.size
      and (repair.status is not :approved | :finished
        or repairs[number - 1].status is not :declined | :withdrawn | :stopped)
  }))
}

// A repair is only finished after those that it depends on.
pub fn finishes_in_order(repairs: [Repair]) -> Bool {
  repairs.all(
    repair => repair.status != :finished or repair.depends_on.all(number => {
      1 <= number <= repairs.size and repairs[number - 1].status == :finished
    })
  )
}

pub fn finishes_with_parts(repairs: [Repair]) -> Bool {
  repairs.all(repair => repair.status != :finished or not repair.is_part_missing)
}

// A part is ordered or fitted only once its repair may start, so neither that nor any repair that
// it depends on is still undecided. One that's fitted is here.
pub fn records_parts_soundly(repairs: [Repair]) -> Bool {
  repairs.all(repair => not (repair.is_part_fitted and repair.is_part_missing))
    and repairs.all(repair => {
      not (repair.is_part_ordered or repair.is_part_fitted)
        or (repair.status != :proposed and repair.depends_on.all(number => {
          1 <= number <= repairs.size and repairs[number - 1].status != :proposed
        }))
    })
}

// A repair lists all that it depends on, however indirectly.
pub fn lists_indirect_prerequisites(repairs: [Repair]) -> Bool {
  repairs.all(repair => repair.depends_on.all(number => {
    1 <= number <= repairs.size
      and repairs[number - 1].depends_on.all(other => repair.depends_on.has(other))
  }))
}

// Each repair that a step is billed for, or could pass its charge to, has used it.
pub fn records_uses_soundly(steps: [Step], repairs: [Repair]) -> Bool {
  steps.all(step => is_used_soundly(step, repairs))
}

pub fn is_used_soundly(step: Step, repairs: [Repair]) -> Bool {
  step.billed_for.all(number => has_used(number, step, repairs))
    and step.used_by.all(number => has_used(number, step, repairs))
}

// This repair needed the step, and is finished or stopped. A stopped one uses no finishing step.
fn has_used(number: Int, step: Step, repairs: [Repair]) -> Bool {
  1 <= number <= repairs.size
    and repairs[number - 1].steps.has(step.number)
    and (repairs[number - 1].status == :finished
      or (repairs[number - 1].status == :stopped and step.kind != :finishing))
}

// Each step of a finished repair is billed.
pub fn bills_all_finished_work(steps: [Step], repairs: [Repair]) -> Bool {
  repairs.all(
    repair => repair.status != :finished or repair.steps.all(number => {
      1 <= number <= steps.size and not steps[number - 1].billed_for.is_empty()
    })
  )
}

// A step is covered only by a real charge, and one that lasts stays covered by its first.
pub fn is_covered_soundly(step: Step) -> Bool {
  if step.billed_for.is_empty() { return not step.is_covered }
  step.kind != :once or (step.billed_for.size == 1 and step.stage == :done and step.is_covered)
}

// Each kind of step has its own stages, and one is only due once it's been billed.
pub fn is_staged_soundly(step: Step) -> Bool {
  match step.kind {
    :once => step.stage is :idle | :done and not step.was_closed
    :access => step.stage is :idle | :open
    :finishing => (step.stage == :idle or (step.stage == :due and not step.billed_for.is_empty()))
      and not step.was_closed
  }
}

// No repair stands as a customer chose. Each is undecided, or the shop has withdrawn it.
pub fn has_no_answers(repairs: [Repair]) -> Bool {
  repairs.all(repair => repair.status is :proposed | :withdrawn)
}

// ## Prices

pub spec fn is_waited_for(step: Step, repairs: [Repair]) -> Bool {
  any repair in repairs { repair.status == :approved and repair.steps.has(step.number) }
}

pub spec fn has_finished_repair(step: Step, repairs: [Repair]) -> Bool {
  any repair in repairs { repair.status == :finished and repair.steps.has(step.number) }
}

pub spec fn times_charged(step: Step, repairs: [Repair]) -> Int {
  if is_waited_for(step, repairs) and not step.is_covered {
    step.billed_for.size + 1
  } else {
    step.billed_for.size
  }
}

// The charges that the shop has earned: those that are billed, and one whose work is on record.
pub spec fn earned_charges(step: Step, repairs: [Repair]) -> Int {
  if step.stage is :done | :open or step.was_closed {
    times_charged(step, repairs)
  } else {
    step.billed_for.size
  }
}

// The earned charges that the shop can get onto an invoice without another word from the customer.
pub spec fn collectable_charges(step: Step, repairs: [Repair]) -> Int {
  if may_work_on(step, repairs) { earned_charges(step, repairs) } else { step.billed_for.size }
}

pub spec fn has_unbilled_work(step: Step) -> Bool {
  not step.is_covered and (step.stage is :done | :open or step.was_closed)
}

// How often the step has to have been done to deserve its earned charges. A finishing step is
// billed with its repair, so a charge that covers it is only a promise while it's due.
pub spec fn times_vouched_for(step: Step) -> Int {
  if step.stage == :due and step.is_covered { return step.billed_for.size - 1 }
  step.billed_for.size + if has_unbilled_work(step) { 1 } else { 0 }
}

pub spec fn labor_price(step: Step, repairs: [Repair]) -> Int {
  step.cents * times_charged(step, repairs)
}

// What stopping a repair charges for its part.
pub spec fn part_price_if_stopped(repair: Repair) -> Int {
  if repair.is_part_fitted {
    repair.part_cents
  } else if repair.is_part_ordered {
    repair.return_fee_cents
  } else {
    0
  }
}

pub spec fn part_price_as(status: Status, repair: Repair) -> Int {
  match status {
    :approved | :finished => repair.part_cents
    :stopped => part_price_if_stopped(repair)
    :proposed | :declined | :withdrawn => 0
  }
}

pub spec fn part_price(repair: Repair) -> Int { part_price_as(repair.status, repair) }

pub spec fn price(steps: [Step], repairs: [Repair]) -> Int {
  steps.sum(step => labor_price(step, repairs)) + repairs.sum(repair => part_price(repair))
}

// ## Changes

// It's been charged, it's no longer in effect, and the shop wasn't going to do it again anyway.
pub spec fn has_to_be_repeated(step: Step, repairs: [Repair]) -> Bool {
  not step.billed_for.is_empty() and step.stage == :idle and not is_waited_for(step, repairs)
}

// The record shows that a finished or stopped repair shares the charge that's billed for this one.
// It was the next to use the step, and has no charge of its own. Or it's finished, and the step has
// no other charge.
pub spec fn is_shared_for_good(number: Int, step: Step, repairs: [Repair]) -> Bool {
  (step.used_by.find(number) is some(at)
      and at + 1 < step.used_by.size
      and not step.billed_for.has(step.used_by[at + 1]))
    or ((every payer in step.billed_for { payer == number }) and any other in repairs {
      other.number != number and other.status == :finished and other.steps.has(step.number)
    })
}

// How many of the charges that are billed for this repair no approved, finished or stopped one
// shares.
pub spec fn charges_only_for(number: Int, step: Step, repairs: [Repair]) -> Int {
  if is_shared_for_good(number, step, repairs) { return 0 }

  covers_another =
    step.billed_for.last() == some(number) and step.is_covered and is_waited_for(step, repairs)
  step.billed_for.count(payer => payer == number) - if covers_another { 1 } else { 0 }
}

// Each repair that's approved or finished afterward was so before.
pub spec fn adds_no_consent(before: [Repair], after: [Repair]) -> Bool {
  every at, repair in after {
    if repair.status is :approved | :finished {
      at < before.size and before[at].status is :approved | :finished
    }
  }
}

// No repair is removed or rewritten, so what the customer approved is what gets billed.
pub spec fn keeps_terms(before: [Repair], after: [Repair]) -> Bool {
  before.size <= after.size and every at, was in before {
    after[at] == Repair {
      ..was,
      status: after[at].status,
      is_part_missing: after[at].is_part_missing,
      is_part_ordered: after[at].is_part_ordered,
      is_part_fitted: after[at].is_part_fitted,
    }
  }
}

pub spec fn has_same_terms(step: Step, was: Step) -> Bool {
  step.name == was.name and step.kind == was.kind and step.cents == was.cents
}

// It's one of the steps of a repair that's approved or finished.
pub spec fn is_agreed(step: Step, repairs: [Repair]) -> Bool {
  any repair in repairs {
    repair.status is :approved | :finished and repair.steps.has(step.number)
  }
}

// No step is removed, and none is rewritten while it's agreed to, in effect or billed.
pub spec fn keeps_step_terms(before: [Step], repairs: [Repair], after: [Step]) -> Bool {
  before.size <= after.size and every at, was in before {
    if is_agreed(was, repairs) or was.stage != :idle or not was.billed_for.is_empty() {
      has_same_terms(after[at], was)
    }
  }
}

// The same repairs have this status before and after.
pub spec fn keeps_status(status: Status, before: [Repair], after: [Repair]) -> Bool {
  before.size <= after.size and every at, repair in after {
    (repair.status == status) == (at < before.size and before[at].status == status)
  }
}

// This repair gets this status, and the others keep theirs.
pub spec fn sets_status(number: Int, status: Status, before: [Repair], after: [Repair]) -> Bool {
  before.size == after.size and every at, was in before {
    after[at].status == if at + 1 == number { status } else { was.status }
  }
}

// Each step stays at its stage, but for the one with this number.
pub spec fn keeps_stages(before: [Step], after: [Step], except: Int?) -> Bool {
  before.size <= after.size
    and every at, was in before { after[at].stage == was.stage or except == some(at + 1) }
}

// Each part stays here or missing, but for that of the repair with this number.
pub spec fn keeps_arrivals(before: [Repair], after: [Repair], except: Int?) -> Bool {
  before.size <= after.size and every at, was in before {
    after[at].is_part_missing == was.is_part_missing or except == some(at + 1)
  }
}

// The same parts are ordered, but for that of the repair with this number.
pub spec fn keeps_orders(before: [Repair], after: [Repair], except: Int?) -> Bool {
  every at, repair in after {
    repair.is_part_ordered == (at < before.size and before[at].is_part_ordered)
      or except == some(at + 1)
  }
}

// The same parts are fitted, but for that of the repair with this number.
pub spec fn keeps_fittings(before: [Repair], after: [Repair], except: Int?) -> Bool {
  every at, repair in after {
    repair.is_part_fitted == (at < before.size and before[at].is_part_fitted)
      or except == some(at + 1)
  }
}

// No step vouches for more work than it did, but for one more doing of the step with this number.
pub spec fn adds_no_work(before: [Step], after: [Step], except: Int?) -> Bool {
  every at, step in after {
    times_vouched_for(step)
      <= (if at < before.size { times_vouched_for(before[at]) } else { 0 })
        + (if except is some(number) and number == at + 1 { 1 } else { 0 })
  }
}

pub spec fn adds_no_charge(
  steps: [Step],
  repairs: [Repair],
  new_steps: [Step],
  new_repairs: [Repair],
) -> Bool {
  every at, step in new_steps {
    times_charged(step, new_repairs)
      <= if at < steps.size { times_charged(steps[at], repairs) } else { 0 }
  }
}

// ## What has to be accepted

pub spec fn status_after(repair: Repair, choice: Choice) -> Status {
  if choice.approve.has(repair.number) { return :approved }
  if choice.decline.has(repair.number) { return :declined }
  if choice.stop.has(repair.number) { return :stopped }
  repair.status
}

pub spec fn is_waited_for_after(step: Step, repairs: [Repair], choice: Choice) -> Bool {
  any repair in repairs {
    status_after(repair, choice) == :approved and repair.steps.has(step.number)
  }
}

pub spec fn status_of(number: Int, repairs: [Repair]) -> Status? {
  if 1 <= number <= repairs.size { repairs[number - 1].status } else { none }
}

pub spec fn is_open_to_choice(number: Int, repairs: [Repair]) -> Bool {
  status_of(number, repairs) is some(:proposed | :approved | :declined)
}

pub spec fn keeps_prerequisites_after(repairs: [Repair], choice: Choice) -> Bool {
  every repair in repairs {
    if status_after(repair, choice) is :approved | :finished {
      every number in repair.depends_on {
        1 <= number <= repairs.size
          and status_after(repairs[number - 1], choice) is not :declined | :withdrawn | :stopped
      }
    }
  }
}

// The step has been done for an approved repair, and no finished or stopped one pays for that.
pub spec fn is_owed(step: Step, repairs: [Repair]) -> Bool {
  earned_charges(step, repairs) > step.billed_for.size
}

// It's owed, and one of these repairs needs it and may start.
pub spec fn is_billed_by_stopping(step: Step, repairs: [Repair], choice: Choice) -> Bool {
  is_owed(step, repairs) and any repair in repairs {
    choice.stop.has(repair.number) and repair.steps.has(step.number) and may_start(repair, repairs)
  }
}

pub spec fn may_work_on_after(step: Step, repairs: [Repair], choice: Choice) -> Bool {
  any repair in repairs {
    repair.steps.has(step.number)
      and status_after(repair, choice) == :approved
      and every number in repair.depends_on {
        1 <= number <= repairs.size
          and status_after(repairs[number - 1], choice) is :approved | :finished
      }
  }
}

// Each repair is in one list at most, and can still be decided on. Only an approved one is stopped.
pub spec fn names_fairly(repairs: [Repair], choice: Choice) -> Bool {
  (every number in choice.approve {
    is_open_to_choice(number, repairs)
      and not choice.decline.has(number)
      and not choice.stop.has(number)
  })
    and (every number in choice.decline {
      is_open_to_choice(number, repairs) and not choice.stop.has(number)
    })
    and (every number in choice.stop { status_of(number, repairs) is some(:approved) })
}

pub spec fn strands_no_part(repairs: [Repair], choice: Choice) -> Bool {
  every repair in repairs {
    if choice.decline.has(repair.number) and repair.status == :approved {
      part_price_if_stopped(repair) == 0
    }
  }
}

// A choice names repairs that can still be decided, and strands no repair, part or work.
pub spec fn is_fair_choice(steps: [Step], repairs: [Repair], choice: Choice) -> Bool {
  names_fairly(repairs, choice)
    and keeps_prerequisites_after(repairs, choice)
    and strands_no_part(repairs, choice)
    and every step in steps {
      if is_owed(step, repairs) and may_work_on(step, repairs) {
        is_billed_by_stopping(step, repairs, choice) or may_work_on_after(step, repairs, choice)
      }
    }
}

// How often a choice has to charge a step: as often as it's billed, and once more if a stop bills
// it, or if an approved repair then needs it and can't share the last of those.
pub spec fn times_charged_after(step: Step, repairs: [Repair], choice: Choice) -> Int {
  if is_billed_by_stopping(step, repairs, choice) { return step.billed_for.size + 1 }

  needs_own_charge = step.billed_for.is_empty()
    or has_to_be_repeated(step, repairs)
    or times_charged(step, repairs) > step.billed_for.size
  is_needed = is_waited_for_after(step, repairs, choice)
  step.billed_for.size + if is_needed and needs_own_charge { 1 } else { 0 }
}

pub spec fn labor_price_after(step: Step, repairs: [Repair], choice: Choice) -> Int {
  step.cents * times_charged_after(step, repairs, choice)
}

pub spec fn part_price_after(repair: Repair, choice: Choice) -> Int {
  part_price_as(status_after(repair, choice), repair)
}

pub spec fn price_after(steps: [Step], repairs: [Repair], choice: Choice) -> Int {
  steps.sum(step => labor_price_after(step, repairs, choice))
    + repairs.sum(repair => part_price_after(repair, choice))
}

// It's approved, and every repair that it depends on is approved or finished.
pub spec fn may_start(repair: Repair, repairs: [Repair]) -> Bool {
  repair.status == :approved and every number in repair.depends_on {
    status_of(number, repairs) is some(:approved | :finished)
  }
}

// A repair that may start needs this step.
pub spec fn may_work_on(step: Step, repairs: [Repair]) -> Bool {
  any repair in repairs { repair.steps.has(step.number) and may_start(repair, repairs) }
}

pub spec fn can_be_done(step: Step, repairs: [Repair]) -> Bool {
  if step.kind == :finishing { return step.stage == :due }
  step.stage == :idle and may_work_on(step, repairs)
}

pub spec fn can_be_ordered(repair: Repair, repairs: [Repair]) -> Bool {
  repair.part is not none
    and may_start(repair, repairs)
    and repair.is_part_missing
    and not repair.is_part_ordered
}

pub spec fn can_be_fitted(repair: Repair, repairs: [Repair]) -> Bool {
  repair.part is not none
    and may_start(repair, repairs)
    and not repair.is_part_missing
    and not repair.is_part_fitted
}

pub spec fn can_be_finished(repair: Repair, steps: [Step], repairs: [Repair]) -> Bool {
  repair.status == :approved
    and not repair.is_part_missing
    and (every number in repair.depends_on { status_of(number, repairs) is some(:finished) })
    and every step in steps {
      not repair.steps.has(step.number) or step.kind == :finishing or step.stage is :done | :open
    }
}

pub spec fn is_relied_on(number: Int, repairs: [Repair]) -> Bool {
  any repair in repairs {
    repair.status is :proposed | :approved | :finished and repair.depends_on.has(number)
  }
}

// It can never be approved, since it depends on a repair that's withdrawn or stopped.
pub spec fn is_blocked_for_good(repair: Repair, repairs: [Repair]) -> Bool {
  any number in repair.depends_on { status_of(number, repairs) is some(:withdrawn | :stopped) }
}

// The customer hasn't decided on it, and could still approve it.
pub spec fn awaits_consent(repair: Repair, repairs: [Repair]) -> Bool {
  repair.status == :proposed and every number in repair.depends_on {
    status_of(number, repairs) is not some(:declined | :withdrawn | :stopped)
  }
}

pub spec fn awaiting_consent(repairs: [Repair]) -> [Int] {
  repairs.filter(repair => awaits_consent(repair, repairs)).map(repair => repair.number)
}

// The job awaits no consent or work, and no estimate unless the counter has waived that.
pub spec fn is_ready_to_invoice(steps: [Step], repairs: [Repair], without_estimate: Bool) -> Bool {
  (without_estimate or not repairs.is_empty())
    and (every repair in repairs {
      repair.status != :approved and not awaits_consent(repair, repairs)
    })
    and every step in steps { step.stage is :idle | :done }
}

// ## The three ways out in rule 8

pub spec fn takes_back_approvals(choice: Choice, steps: [Step], repairs: [Repair]) -> Bool {
  choice.approve.is_empty()
    and choice.stop.is_empty()
    and not choice.decline.is_empty()
    and can_be_taken_back(choice.decline, steps, repairs)
}

pub spec fn declines_undecided(choice: Choice, repairs: [Repair]) -> Bool {
  choice.approve.is_empty()
    and choice.stop.is_empty()
    and is_undecided_with_dependents(choice.decline, repairs)
}

pub spec fn stops_all(choice: Choice, repairs: [Repair]) -> Bool {
  choice.approve.is_empty() and choice.decline.is_empty() and are_all_approved(choice.stop, repairs)
}

// These repairs are approved, and no other approval depends on them. Each either can't
// start yet, or has no part that stopping would charge for, and no step that's been done, unless a
// finished or stopped repair pays for it.
spec fn can_be_taken_back(numbers: [Int], steps: [Step], repairs: [Repair]) -> Bool {
  (every number in numbers { status_of(number, repairs) is some(:approved) })
    and every repair in repairs {
      if numbers.has(repair.number) {
        not may_start(repair, repairs)
          or (part_price_if_stopped(repair) == 0 and every step in steps {
            not (repair.steps.has(step.number) and has_unbilled_work(step))
          })
      } else if repair.status is :approved | :finished {
        every number in repair.depends_on { not numbers.has(number) }
      }
    }
}

// These are just an undecided repair and the approved ones that depend on it.
pub spec fn is_undecided_with_dependents(numbers: [Int], repairs: [Repair]) -> Bool {
  (every number in numbers { 1 <= number <= repairs.size }) and any undecided in repairs {
    undecided.status == :proposed and every repair in repairs {
      numbers.has(repair.number)
        == (repair.number == undecided.number
          or (repair.status == :approved and repair.depends_on.has(undecided.number)))
    }
  }
}

// These are just the approved repairs.
spec fn are_all_approved(numbers: [Int], repairs: [Repair]) -> Bool {
  (every number in numbers { 1 <= number <= repairs.size })
    and every repair in repairs { numbers.has(repair.number) == (repair.status == :approved) }
}

// ## The work list

// It may start, its part is here, and so is the part of every repair that it depends on.
pub spec fn counts_as_work(repair: Repair, repairs: [Repair]) -> Bool {
  may_start(repair, repairs) and not repair.is_part_missing and every other in repairs {
    if repair.depends_on.has(other.number) { not other.is_part_missing }
  }
}

// Only its own steps stand between it and being finished.
pub spec fn only_lacks_steps(repair: Repair, repairs: [Repair]) -> Bool {
  repair.status == :approved
    and not repair.is_part_missing
    and every number in repair.depends_on { status_of(number, repairs) is some(:finished) }
}

pub spec fn has_step_to_wrap_up(steps: [Step], repairs: [Repair]) -> Bool {
  any step in steps {
    step.stage == :due or (step.stage == :open and not is_waited_for(step, repairs))
  }
}
