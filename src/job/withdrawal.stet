// Withdrawing a repair.
part of job

// The shop takes a repair off the estimate for good, and bears any work that was done only for it.
// Only a manager may do that to a finished one.
pub fn Job.withdraw_repair(edit self, number: Int, is_manager: Bool) {
  spec was_finished = rules.status_of(number, old @repairs) is some(:finished)
  claim succeeds
    == (@money.invoiced_cents is none
      and (rules.is_open_to_choice(number, old @repairs) or (is_manager and was_finished))
      and not rules.is_relied_on(number, old @repairs))
  claim if succeeds {
    rules.sets_status(number, :withdrawn, old @repairs, @repairs)
  }

  // The total falls by at least the repair's part, and no step is left on the bill for it alone.
  claim if succeeds {
    rules.price(@steps, @repairs)
      <= rules.price(old @steps, old @repairs) - rules.part_price((old @repairs)[number - 1])
  }

  claim every step in @steps {
    rules.times_charged(step, @repairs) == 0 or any other in @repairs {
      other.status is :approved | :finished | :stopped and other.steps.has(step.number)
    }
  }

  // A finishing step stops being due once no finished repair has it. No other stage changes.
  claim every at, was in old @steps {
    @steps[at].stage
      == if was.stage == :due and not rules.has_finished_repair(was, @repairs) {
        :idle
      } else {
        was.stage
      }
  }

  // It removes just the charges that were only for that repair, and bills no step more often.
  claim every at, was in old @steps {
    rules.times_charged(@steps[at], @repairs)
      == rules.times_charged(was, @repairs)
        - if succeeds { rules.charges_only_for(number, was, old @repairs) } else { 0 }
  }

  claim every at, was in old @steps {
    @steps[at].billed_for.size <= was.billed_for.size
      and every payer in was.billed_for { payer == number or @steps[at].billed_for.has(payer) }
  }

  claim if not was_finished { @steps == old @steps }

  // Work is written off only with its charge. A charge that passes to an approved repair is earned
  // only if the step has been done for that one too, which a finishing step hasn't.
  claim every at, was in old @steps {
    if not was_finished or was.stage is :done | :open or was.was_closed {
      rules.earned_charges(@steps[at], @repairs)
        == min(rules.earned_charges(was, old @repairs), rules.times_charged(@steps[at], @repairs))
    }
  }

  // None is written off while another repair that may start needs it, unless it was billed for this
  // one.
  claim every at, was in old @steps {
    every other in old @repairs {
      if other.number != number
          and other.steps.has(was.number)
          and rules.may_start(other, old @repairs)
          and not was.billed_for.has(number) {
        rules.collectable_charges(@steps[at], @repairs) == rules.earned_charges(was, old @repairs)
      }
    }
  }

  @check_not_invoiced()
  at = position(number, @repairs.size)
  if not (is_manager and @repairs[at].status == :finished) { check_is_open(@repairs[at]) }
  @check_is_not_relied_on(number)

  repairs = with_status(@repairs, at, :withdrawn)
  steps = @steps.map(step => charges.after_withdrawing(step, @repairs, number))

  // No step names the withdrawn repair any more, so its new status takes nothing from them.
  prove every step in steps { rules.is_used_soundly(step, @repairs) }
  prove every step in steps {
    not step.billed_for.has(number) and not step.used_by.has(number)
  }

  prove every step in steps { rules.is_used_soundly(step, repairs) }

  // No step was waiting for a finished repair.
  prove if @repairs[at].status == :finished {
    every step in @steps {
      rules.is_waited_for(step, repairs) == rules.is_waited_for(step, @repairs)
    }
  }

  self = Job { steps, repairs, money: @money }
}

// No approved, finished or undecided repair may depend on it. One that has consent is named first.
fn Job.check_is_not_relied_on(self, number: Int) {
  claim succeeds == not rules.is_relied_on(number, @repairs)

  dependent = @repairs.first_where(
    other => other.status.has_consent and other.depends_on.has(number)
  ) else @repairs.first_where(other => other.status == :proposed and other.depends_on.has(number))
  if dependent is some(other) { fail lost_prerequisite(other, number) }
}
