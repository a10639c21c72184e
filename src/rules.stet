// The rules of NOTES.md, as the terms that Job's claims are written in. They call none of the code
// that they judge. Those that aren't specs also run, on each job that's read from the database.
import ./lines { Repair, Status, Step }

// ## The shape of a job

pub fn is_numbered(steps: [Step], repairs: [Repair]) -> Bool {
  (every at, step in steps { step.number == at + 1 })
    and (every at, repair in repairs { repair.number == at + 1 })
    and repairs.all(repair => repair.steps.all(number => 1 <= number <= steps.size))
}

// No repair is approved or finished while one that it depends on is declined or withdrawn.
pub fn keeps_prerequisites(repairs: [Repair]) -> Bool {
  repairs.all(repair => repair.depends_on.all(number => {
    1 <= number <= repairs.size
      and (repair.status is not :approved | :finished
        or repairs[number - 1].status is not :declined | :withdrawn)
  }))
}

// Each billed step was needed by a finished repair.
pub fn bills_finished_work(steps: [Step], repairs: [Repair]) -> Bool {
  steps.all(step => step.billed_for.all(number => {
    1 <= number <= repairs.size
      and repairs[number - 1].status == :finished
      and repairs[number - 1].steps.has(step.number)
  }))
}

// Each step of a finished repair is billed.
pub fn bills_all_finished_work(steps: [Step], repairs: [Repair]) -> Bool {
  repairs.all(
    repair => repair.status != :finished or repair.steps.all(number => {
      1 <= number <= steps.size and not steps[number - 1].billed_for.is_empty()
    })
  )
}

// A step is covered only by a real charge, and one that lasts stays covered by its first.
pub fn is_covered_soundly(step: Step) -> Bool {
  if step.billed_for.is_empty() { return not step.is_covered }
  step.kind != :once or (step.billed_for.size == 1 and step.stage == :done and step.is_covered)
}

// Each kind of step has its own stages, and one is only due once it's been billed.
pub fn is_staged_soundly(step: Step) -> Bool {
  match step.kind {
    :once => step.stage is :idle | :done and not step.was_closed
    :access => step.stage is :idle | :open
    :finishing =>
      (step.stage == :idle or (step.stage == :due and step.is_covered)) and not step.was_closed
  }
}

// ## Prices

pub spec fn is_waited_for(step: Step, repairs: [Repair]) -> Bool {
  any repair in repairs { repair.status == :approved and repair.steps.has(step.number) }
}

pub spec fn charges(step: Step, repairs: [Repair]) -> Int {
  if is_waited_for(step, repairs) and not step.is_covered {
    step.billed_for.size + 1
  } else {
    step.billed_for.size
  }
}

// The charges that the shop has earned: those that are billed, and one whose work is on record.
pub spec fn earned_charges(step: Step, repairs: [Repair]) -> Int {
  if step.stage is :done | :open or step.was_closed {
    charges(step, repairs)
  } else {
    step.billed_for.size
  }
}

// How often the step has to have been done to deserve its earned charges. A finishing step is
// billed with its repair, so its last charge is only a promise while it's due.
pub spec fn times_vouched_for(step: Step) -> Int {
  if step.stage == :due { return step.billed_for.size - 1 }
  has_unbilled_work = not step.is_covered and (step.stage != :idle or step.was_closed)
  step.billed_for.size + if has_unbilled_work { 1 } else { 0 }
}

pub spec fn labor_price(step: Step, repairs: [Repair]) -> Int {
  step.cents * charges(step, repairs)
}

pub spec fn part_price(repair: Repair) -> Int {
  if repair.status is :approved | :finished { repair.part_cents } else { 0 }
}

pub spec fn price(steps: [Step], repairs: [Repair]) -> Int {
  steps.sum(step => labor_price(step, repairs)) + repairs.sum(repair => part_price(repair))
}

// ## Changes

// It's been charged, it's no longer in effect, and the shop wasn't going to do it again anyway.
pub spec fn has_to_be_repeated(step: Step, repairs: [Repair]) -> Bool {
  not step.billed_for.is_empty() and step.stage == :idle and not is_waited_for(step, repairs)
}

// Each repair that's approved or finished afterward was so before.
pub spec fn adds_no_consent(before: [Repair], after: [Repair]) -> Bool {
  every at, repair in after {
    if repair.status is :approved | :finished {
      at < before.size and before[at].status is :approved | :finished
    }
  }
}

// No repair is removed or rewritten, so what the customer approved is what gets billed.
pub spec fn keeps_terms(before: [Repair], after: [Repair]) -> Bool {
  before.size <= after.size and every at, was in before {
    after[at]
      == Repair { ..was, status: after[at].status, is_part_missing: after[at].is_part_missing }
  }
}

pub spec fn has_same_terms(step: Step, was: Step) -> Bool {
  step.name == was.name and step.kind == was.kind and step.cents == was.cents
}

// It's one of the steps of a repair that's approved or finished.
pub spec fn is_agreed(step: Step, repairs: [Repair]) -> Bool {
  any repair in repairs {
    repair.status is :approved | :finished and repair.steps.has(step.number)
  }
}

// No step is removed, and none is rewritten while it's agreed to or in effect.
pub spec fn keeps_step_terms(before: [Step], repairs: [Repair], after: [Step]) -> Bool {
  before.size <= after.size and every at, was in before {
    if is_agreed(was, repairs) or was.stage != :idle { has_same_terms(after[at], was) }
  }
}

// The same repairs have this status before and after.
pub spec fn keeps_status(status: Status, before: [Repair], after: [Repair]) -> Bool {
  before.size <= after.size and every at, repair in after {
    (repair.status == status) == (at < before.size and before[at].status == status)
  }
}

// This repair gets this status, and the others keep theirs.
pub spec fn sets_status(number: Int, status: Status, before: [Repair], after: [Repair]) -> Bool {
  before.size == after.size and every at, was in before {
    after[at].status == if at + 1 == number { status } else { was.status }
  }
}

// No step vouches for more work than it did, but for one more doing of the step with this number.
pub spec fn adds_no_work(before: [Step], after: [Step], except: Int?) -> Bool {
  every at, step in after {
    times_vouched_for(step)
      <= (if at < before.size { times_vouched_for(before[at]) } else { 0 })
        + (if except is some(number) and number == at + 1 { 1 } else { 0 })
  }
}

pub spec fn adds_no_charge(
  steps: [Step],
  repairs: [Repair],
  new_steps: [Step],
  new_repairs: [Repair],
) -> Bool {
  every at, step in new_steps {
    charges(step, new_repairs) <= if at < steps.size { charges(steps[at], repairs) } else { 0 }
  }
}
