// How a step is charged. Four of Step's fields keep that record, and only this file changes them.
//
// Two are about the past, which is the repairs that are finished or stopped:
// - `billed_for` has an entry for each charge that's billed. It names the first repair that was
//   finished or stopped with that charge, or one that took it over from a withdrawn repair.
// - `used_by` lists all that the step was done for, in order. So each repair in `billed_for` is
//   followed here by those that share its charge. Only a withdrawal needs to know that.
//
// Two are about the approved repairs that are waiting for the step. They all share one charge:
// - `is_covered` says that it's the last of the billed charges. Otherwise it's a further one, which
//   is in the total, and is billed when the first of them is finished or stopped with it.
// - `was_closed` says that the step was done for them and closed again, which `stage` can't show.
// When none is waiting, these two are left over, and the next decision sets them afresh.
//
// Here is the opening of one case. charges.tests runs this story.
//
//     After this                      billed_for  used_by    is_covered  was_closed  times charged
//     1 and 2 are approved            []          []         false       false       1
//     It's opened and closed          []          []         false       true        1
//     It's opened, and 1 is finished  [1]         [1]        true        true        1
//     2 is finished                   [1]         [1, 2]     true        true        1
//     It's closed, and 3 is approved  [1]         [1, 2]     false       false       2
//     It's opened, and 3 is finished  [1, 3]      [1, 2, 3]  true        false       2
//     1 is withdrawn                  [2, 3]      [2, 3]     true        false       2
//
// Only the last function, `heir_on_older_job`, is for jobs that older builds saved.
import ./choice { Choice }
import ./lines { Repair, Step }
import ./rules

// ## Reading the record

// Whether an approved repair is waiting for this step.
pub fn is_waited_for(step: Step, repairs: [Repair]) -> Bool {
  claim result == rules.is_waited_for(step, repairs)

  repairs.any(repair => repair.status == :approved and repair.steps.has(step.number))
}

pub fn times_charged(step: Step, repairs: [Repair]) -> Int {
  claim result == rules.times_charged(step, repairs)

  step.billed_for.size + if not step.is_covered and is_waited_for(step, repairs) { 1 } else { 0 }
}

// It's been done for the repairs that are waiting for it, even if it was closed again.
fn was_done(step: Step) -> Bool { step.stage is :done | :open or step.was_closed }

// It's been done, and no finished or stopped repair pays for that.
pub fn has_unbilled_work(step: Step) -> Bool { was_done(step) and not step.is_covered }

// ## Changing it

// Returns the step as a new approval finds it. While an approved repair is waiting for it, the shop
// has to do it anyway, and the newcomer shares that. Otherwise an earlier charge only counts if the
// step is still in effect, and an opening that was closed has been billed or written off.
pub fn before_approval(step: Step, repairs: [Repair]) -> Step {
  if is_waited_for(step, repairs) { return step }
  Step {
    ..step,
    is_covered: step.stage != :idle and not step.billed_for.is_empty(),
    was_closed: false,
  }
}

pub fn after_closing(take step: Step) -> Step { Step { ..step, stage: :idle, was_closed: true } }

// Returns the step once this repair is finished. It's billed for the repair unless it's covered,
// and falls due if it's a `finishing` one.
pub fn after_finishing(step: Step, repair: Repair) -> Step {
  if not repair.steps.has(step.number) { return step }

  var used = copy step
  if step.kind == :finishing { used.stage = :due }
  if not step.is_covered { used.billed_for.push(repair.number) }
  used.is_covered = true
  used.used_by.push(repair.number)
  used
}

// Returns the step once this choice's repairs are stopped. If it was done for any that may start,
// it's billed just as if the first of them had been finished, but never falls due.
pub fn after_stopping(step: Step, repairs: [Repair], choice: Choice) -> Step {
  claim if rules.is_billed_by_stopping(step, repairs, choice) {
    result.billed_for.size == step.billed_for.size + 1 and result.is_covered
  } else {
    result == Step { ..step, used_by: result.used_by }
  }

  claim every number in result.billed_for + result.used_by {
    step.billed_for.has(number)
      or step.used_by.has(number)
      or (was_done(step) and any repair in repairs {
        repair.number == number and choice.stop.has(number) and repair.steps.has(step.number)
      })
  }

  if not was_done(step) { return step }
  users = repairs
    .filter(repair => {
      choice.stop.has(repair.number) and repair.steps.has(step.number) and repair.may_start(repairs)
    })
    .map(repair => repair.number)
  payer = users.first() else return step

  billed_for = if step.is_covered { step.billed_for } else { step.billed_for + [payer] }
  Step { ..step, billed_for, is_covered: true, used_by: step.used_by + users }
}

// Returns the step once this repair is withdrawn. A charge that was billed for it passes to a
// finished or stopped repair that shares it. Otherwise it's no longer billed, and is left to any
// approved repairs that it covered.
pub fn after_withdrawing(step: Step, repairs: [Repair], number: Int) -> Step {
  claim rules.times_charged(result, repairs)
    == rules.times_charged(step, repairs) - rules.charges_only_for(number, step, repairs)

  claim not result.billed_for.has(number) and not result.used_by.has(number)
  claim if rules.is_used_soundly(step, repairs)
      and every at, repair in repairs { repair.number == at + 1 } {
    rules.is_used_soundly(result, repairs)
  }

  used_by = step.used_by.filter(other => other != number)
  if not step.billed_for.has(number) { return Step { ..step, used_by } }

  if heir(step, repairs, number) is some(next) {
    billed_for = step.billed_for.map(payer => if payer == number { next } else { payer })
    return Step { ..step, billed_for, used_by }
  }

  billed_for = step.billed_for.filter(payer => payer != number)
  Step {
    ..step,
    billed_for,
    used_by,
    is_covered: step.is_covered and step.billed_for.last() != some(number),
    stage: if step.stage == :due and billed_for.is_empty() { :idle } else { step.stage },
  }
}

// Returns a finished or stopped repair that's known to share the charge that's billed for this one.
fn heir(step: Step, repairs: [Repair], number: Int) -> Int? {
  claim (result is not none) == rules.is_shared_for_good(number, step, repairs)

  if step.used_by.find(number) is some(at)
      and step.used_by.get(at + 1) is some(next)
      and not step.billed_for.has(next) {
    return next
  }

  heir_on_older_job(step, repairs, number)
}

// The migration add_step_used_by could only fill `used_by` from `billed_for`, so an older job's may
// lack those that shared a charge. But if the step has no other charge, any finished repair that
// needed it has to share this one. On a newer job, `heir` has already found that repair.
fn heir_on_older_job(step: Step, repairs: [Repair], number: Int) -> Int? {
  if step.billed_for.any(payer => payer != number) { return none }
  sharer = repairs.first_where(repair => {
    repair.number != number and repair.status == :finished and repair.steps.has(step.number)
  })

  sharer?.number
}
