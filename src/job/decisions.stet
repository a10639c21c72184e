// Quoting a customer's choice, and agreeing to it.
part of job

// A job's lines as a decision would leave them.
pub type Quote { pub readonly steps: List<Step>, pub readonly repairs: List<Repair> }
  claim rules.names_priced_parts(@repairs)

pub fn Job.quote(self, choice: Choice) -> Quote {
  claim if succeeds { rules.keeps_prerequisites(result.repairs) }
  claim if succeeds { rules.records_uses_soundly(result.steps, result.repairs) }

  // Every fair choice is quoted, at the price that `decide` takes.
  claim succeeds
    == (@money.invoiced_cents is none and rules.is_fair_choice(@steps, @repairs, choice))
  claim if succeeds {
    rules.price(result.steps, result.repairs) == rules.price_after(@steps, @repairs, choice)
  }

  // Each way out in rule 8 is quoted, so the customer can learn the total that they have to name.
  // `decide` can't promise that, since it's given the total. It claims the other half of the rule.
  claim if rules.takes_back_approvals(choice, @steps, @repairs) { succeeds }
  claim if @money.invoiced_cents is none and rules.declines_undecided(choice, @repairs) { succeeds }
  claim if @money.invoiced_cents is none and rules.stops_all(choice, @repairs) { succeeds }

  // Declining or stopping never costs the customer more.
  claim if succeeds and choice.approve.is_empty() {
    0 <= rules.price(result.steps, result.repairs) <= rules.price(@steps, @repairs)
  }

  // Whatever depends on one of these depends on the undecided repair too, so it can't be finished.
  prove if rules.is_undecided_with_dependents(choice.decline, @repairs) {
    every repair in @repairs {
      every number in repair.depends_on {
        if choice.decline.has(number) and repair.status is :approved | :finished {
          repair.status == :approved and choice.decline.has(repair.number)
        }
      }
    }
  }

  // No part has been ordered or fitted for a repair that can't start.
  prove every repair in @repairs {
    if repair.status == :approved and not rules.may_start(repair, @repairs) {
      rules.part_price_if_stopped(repair) == 0
    }
  }

  @check_not_invoiced()
  @check_names(choice)

  prove if choice.approve.is_empty() {
    every step in @steps {
      rules.labor_price_after(step, @repairs, choice) <= rules.labor_price(step, @repairs)
    }
  }

  prove if choice.approve.is_empty() {
    every repair in @repairs {
      rules.part_price_after(repair, choice) <= rules.part_price(repair)
    }
  }

  quote = @apply_choice(choice)
  check_prerequisites(quote.repairs)
  @check_work_is_paid_for(quote.repairs, choice)
  @check_parts_are_paid_for(choice)
  quote
}

fn Job.check_names(self, choice: Choice) {
  claim succeeds == rules.names_fairly(@repairs, choice)

  @check_repairs_exist(choice.approve)
  @check_repairs_exist(choice.decline)
  @check_repairs_exist(choice.stop)
  if choice.approve.first_where(number => choice.decline.has(number)) is some(number) {
    fail error.bad_request("repair {number} is both approved and declined", code: "contradiction")
  }

  if choice.stop.first_where(number => choice.approve.has(number) or choice.decline.has(number))
      is some(number) {
    fail error.bad_request("repair {number} is both stopped and decided on", code: "contradiction")
  }

  for repair in @repairs {
    if choice.approve.has(repair.number) or choice.decline.has(repair.number) {
      check_is_open(repair)
    }

    if choice.stop.has(repair.number) { check_is_approved(repair) }
  }
}

fn Job.apply_choice(self, choice: Choice) -> Quote {
  claim result.steps.size == @steps.size and result.repairs.size == @repairs.size
  claim every at, was in @repairs {
    result.repairs[at] == Repair { ..was, status: rules.status_after(was, choice) }
  }

  claim every at, was in @steps {
    rules.times_charged(result.steps[at], result.repairs)
      == rules.times_charged_after(was, @repairs, choice)
  }

  claim every at, was in @steps {
    if rules.is_billed_by_stopping(was, @repairs, choice) {
      result.steps[at].billed_for.size == was.billed_for.size + 1
    } else {
      result.steps[at].billed_for == was.billed_for
    }
  }

  claim if rules.names_fairly(@repairs, choice) {
    rules.records_uses_soundly(result.steps, result.repairs)
  }

  claim every was in @steps {
    rules.may_work_on(was, result.repairs) == rules.may_work_on_after(was, @repairs, choice)
  }

  // The two totals are equal line by line.
  claim every at, was in @steps {
    rules.labor_price(result.steps[at], result.repairs)
      == rules.labor_price_after(was, @repairs, choice)
  }

  claim every at, was in @repairs {
    rules.part_price(result.repairs[at]) == rules.part_price_after(was, choice)
  }

  claim rules.price(result.steps, result.repairs) == rules.price_after(@steps, @repairs, choice)

  steps = @steps.map(step => {
    charges.after_stopping(charges.before_approval(step, @repairs), @repairs, choice)
  })

  repairs = @repairs.map(repair => chosen(repair, choice))

  // A fair choice leaves alone the repairs that have used a step, and stops those that it adds.
  prove if rules.names_fairly(@repairs, choice) {
    every step in @steps { rules.is_used_soundly(step, repairs) }
  }

  Quote { steps, repairs }
}

fn chosen(repair: Repair, choice: Choice) -> Repair {
  if choice.approve.has(repair.number) { return Repair { ..repair, status: :approved } }
  if choice.decline.has(repair.number) { return Repair { ..repair, status: :declined } }
  if choice.stop.has(repair.number) { return Repair { ..repair, status: :stopped } }
  repair
}

// Work that's been done holds only a repair that may start, and has to keep one behind it unless a
// stop bills it. One that can't start won't do in its place, since it might never be finished and
// billed.
fn Job.check_work_is_paid_for(self, chosen_repairs: [Repair], choice: Choice) {
  claim succeeds == every step in @steps {
    rules.is_billed_by_stopping(step, @repairs, choice)
      or rules.collectable_charges(step, @repairs)
        <= rules.collectable_charges(step, chosen_repairs)
  }

  for step in @steps {
    is_unbilled = charges.has_unbilled_work(charges.after_stopping(step, @repairs, choice))
    is_held = is_unbilled and may_work_on(step, @repairs)
    if is_held and not charges.is_waited_for(step, chosen_repairs) {
      fail error.conflict("step {step.number} has already been done", code: "work_started")
    }

    if is_held and not may_work_on(step, chosen_repairs) {
      fail error.conflict(
        "step {step.number} has already been done, and no repair that may start would pay for it",
        code: "work_started",
      )
    }
  }
}

fn Job.check_parts_are_paid_for(self, choice: Choice) {
  claim succeeds == rules.strands_no_part(@repairs, choice)

  for repair in @repairs {
    is_held = repair.status == :approved and pricing.part_price_if_stopped(repair) > 0
    if is_held and choice.decline.has(repair.number) {
      fail error.conflict(
        "the part for repair {repair.number} has already been ordered or fitted",
        code: "work_started",
      )
    }
  }
}

fn check_prerequisites(repairs: [Repair]) {
  require every repair in repairs {
    every number in repair.depends_on { 1 <= number <= repairs.size }
  }

  claim succeeds == rules.keeps_prerequisites(repairs)

  for repair in repairs {
    if repair.status.has_consent and repair.blocker(repairs) is some(number) {
      fail lost_prerequisite(repair, number)
    }
  }
}

// The price if the customer approved everything that awaits their consent.
pub fn Job.estimate(self) -> Int {
  claim result
    == rules.price_after(@steps, @repairs, Choice { approve: rules.awaiting_consent(@repairs) })

  open = @repairs.filter(repair => repair.awaits_consent(@repairs)).map(repair => repair.number)
  quote = @apply_choice(Choice { approve: open })
  pricing.total(quote.steps, quote.repairs)
}

// The customer names the total, so a price that moved after they saw it is never agreed to. Without
// a new ceiling, the last one stands.
pub fn Job.decide(edit self, choice: Choice, total_cents: Amount, new_ceiling: Amount? = none) {
  spec was_open = (old @money).invoiced_cents is none
  spec is_as_quoted = total_cents == rules.price_after(old @steps, old @repairs, choice)

  // Every fair choice is accepted at its price, unless that's over the ceiling.
  claim succeeds
    == (was_open
      and rules.is_fair_choice(old @steps, old @repairs, choice)
      and is_as_quoted
      and total_cents <= (new_ceiling else (old @money).ceiling_cents else Int.max_value()))

  // Each way out in rule 8 is accepted at its quote. `quote` can't promise that, since it doesn't
  // look at the ceiling. These add that the ceiling is never in the way.
  claim if is_as_quoted and new_ceiling is none {
    if rules.takes_back_approvals(choice, old @steps, old @repairs) { succeeds }
  }

  claim if is_as_quoted and new_ceiling is none {
    if was_open and rules.declines_undecided(choice, old @repairs) { succeeds }
  }

  claim if is_as_quoted and new_ceiling is none {
    if was_open and rules.stops_all(choice, old @repairs) {
      succeeds and total_cents <= rules.price(old @steps, old @repairs)
    }
  }

  claim if succeeds {
    @money.approved_cents == some(total_cents)
      and rules.price(@steps, @repairs) == total_cents
      and @money.ceiling_cents == (new_ceiling else (old @money).ceiling_cents)
  }

  // It changes the repairs that it names, and no others.
  claim @repairs.size == (old @repairs).size and @steps.size == (old @steps).size
  claim if succeeds {
    every at, was in old @repairs {
      if choice.approve.has(at + 1) {
        @repairs[at].status == :approved
      } else if choice.decline.has(at + 1) {
        @repairs[at].status == :declined
      } else if choice.stop.has(at + 1) {
        @repairs[at].status == :stopped and was.status == :approved
      } else {
        @repairs[at].status == was.status
      }
    }
  }

  // It bills just the steps that were done for the repairs that it stops, and each of those once.
  claim every at, was in old @steps {
    if succeeds and rules.is_billed_by_stopping(was, old @repairs, choice) {
      @steps[at].billed_for.size == was.billed_for.size + 1
        and rules.times_charged(@steps[at], @repairs) == rules.times_charged(was, old @repairs)
    } else {
      @steps[at].billed_for == was.billed_for
    }
  }

  // A repair that can't start yet is stopped for nothing.
  claim every at, was in old @repairs {
    if succeeds and choice.stop.has(at + 1) and not rules.may_start(was, old @repairs) {
      rules.part_price(@repairs[at]) == 0
    }
  }

  // It adds at most one charge for a step, and a second only if the step really has to be repeated.
  claim every at, was in old @steps {
    rules.times_charged(@steps[at], @repairs)
      <= if rules.has_to_be_repeated(was, old @repairs) {
        rules.times_charged(was, old @repairs) + 1
      } else {
        max(rules.times_charged(was, old @repairs), 1)
      }
  }

  // A late approval is charged for each step that has to be repeated for it.
  claim if succeeds {
    every at, was in old @steps {
      if rules.has_to_be_repeated(was, old @repairs) and rules.is_waited_for(was, @repairs) {
        rules.times_charged(@steps[at], @repairs) == rules.times_charged(was, old @repairs) + 1
      }
    }
  }

  quote = @quote(choice)
  total = pricing.total(quote.steps, quote.repairs)
  if total != total_cents {
    fail error.conflict("the total for that choice is {total} cents", code: "total_differs")
  }

  ceiling = new_ceiling else @money.ceiling_cents
  if ceiling is some(most) and total > most {
    fail error.conflict("{total} cents is over the ceiling of {most}", code: "over_ceiling")
  }

  self = Job {
    steps: quote.steps,
    repairs: quote.repairs,
    money: Money { ..@money, approved_cents: total_cents, ceiling_cents: ceiling },
  }
}
