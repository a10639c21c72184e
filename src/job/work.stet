// Recording parts, steps and finished repairs.
part of job

pub fn Job.receive_part(edit self, number: Int) {
  claim succeeds
    == (@money.invoiced_cents is none
      and 1 <= number <= @repairs.size
      and @repairs[number - 1].part is not none)
  claim if succeeds { not @repairs[number - 1].is_part_missing }
  claim rules.keeps_arrivals(old @repairs, @repairs, number)

  @check_not_invoiced()
  edit repair = @repairs[position(number, @repairs.size)]
  check_has_part(repair)
  repair.is_part_missing = false
}

fn check_has_part(repair: Repair) {
  if repair.part is none {
    fail error.conflict("repair {repair.number} has no part", code: "no_part")
  }
}

pub fn Job.order_part(edit self, number: Int) {
  claim succeeds
    == (1 <= number <= @repairs.size
      and rules.can_be_ordered((old @repairs)[number - 1], old @repairs))
  claim if succeeds { @repairs[number - 1].is_part_ordered }
  claim rules.keeps_orders(old @repairs, @repairs, number)

  at = @position_of_part_to_record(number)
  if not @repairs[at].is_part_missing or @repairs[at].is_part_ordered {
    fail error.conflict(
      "the part for repair {number} is already here or on order",
      code: "already_recorded",
    )
  }

  @repairs[at].is_part_ordered = true
}

pub fn Job.fit_part(edit self, number: Int) {
  claim succeeds
    == (1 <= number <= @repairs.size
      and rules.can_be_fitted((old @repairs)[number - 1], old @repairs))
  claim if succeeds { @repairs[number - 1].is_part_fitted }
  claim rules.keeps_fittings(old @repairs, @repairs, number)

  at = @position_of_part_to_record(number)
  check_part_is_here(@repairs[at])
  if @repairs[at].is_part_fitted {
    fail error.conflict("the part for repair {number} is already fitted", code: "already_recorded")
  }

  @repairs[at].is_part_fitted = true
}

// A part is ordered or fitted only for a repair that may start.
fn Job.position_of_part_to_record(self, number: Int) -> Int {
  @check_not_invoiced()
  at = position(number, @repairs.size)
  check_has_part(@repairs[at])
  if not @repairs[at].may_start(@repairs) {
    fail error.conflict("repair {number} isn't one that may start", code: "not_approved")
  }

  at
}

fn check_part_is_here(repair: Repair) {
  if repair.is_part_missing {
    fail error.conflict("the part for repair {repair.number} hasn't arrived", code: "part_missing")
  }
}

pub fn Job.do_step(edit self, number: Int) {
  claim succeeds
    == (1 <= number <= @steps.size and rules.can_be_done((old @steps)[number - 1], old @repairs))
  claim if succeeds { not rules.can_be_done(@steps[number - 1], @repairs) }
  claim rules.adds_no_work(old @steps, @steps, number)
  claim rules.keeps_stages(old @steps, @steps, number)

  // Doing a step earns its charge. A finishing step's is already billed, with its repair.
  claim if succeeds and @steps[number - 1].kind != :finishing {
    rules.earned_charges(@steps[number - 1], @repairs)
      == rules.times_charged(@steps[number - 1], @repairs)
  }

  claim if succeeds {
    rules.collectable_charges(@steps[number - 1], @repairs)
      == rules.earned_charges(@steps[number - 1], @repairs)
  }

  @check_not_invoiced()
  at = position(number, @steps.size)
  step = @steps[at]
  if step.kind == :finishing {
    if step.stage != :due {
      fail error.conflict("no finished repair is waiting for step {number}", code: "not_due")
    }

    @steps[at].stage = :idle
    return
  }

  if step.stage != :idle {
    fail error.conflict("step {number} is already {step.stage}", code: "already_recorded")
  }

  if not may_work_on(step, @repairs) {
    fail error.conflict("no repair that may start needs step {number}", code: "not_approved")
  }

  @steps[at].stage = if step.kind == :access { :open } else { :done }
}

// This is always allowed, as when a laptop is shelved to wait for a part.
pub fn Job.close_step(edit self, number: Int) {
  claim succeeds == (1 <= number <= @steps.size and (old @steps)[number - 1].stage == :open)
  claim if succeeds { @steps[number - 1].stage == :idle }
  claim rules.keeps_stages(old @steps, @steps, number)

  @check_not_invoiced()
  edit step = @steps[position(number, @steps.size)]
  if step.stage != :open {
    fail error.conflict("step {number} isn't open", code: "not_open")
  }

  step = charges.after_closing(step)
}

pub fn Job.finish_repair(edit self, number: Int) {
  claim succeeds
    == (1 <= number <= @repairs.size
      and rules.can_be_finished((old @repairs)[number - 1], old @steps, old @repairs))

  // It finishes the repair that it names, and no other.
  claim if succeeds { rules.sets_status(number, :finished, old @repairs, @repairs) }

  // Its finishing steps fall due, and every other step stays as it is.
  claim if succeeds {
    every at, was in old @steps {
      @steps[at].stage
        == if was.kind == :finishing and (old @repairs)[number - 1].steps.has(at + 1) {
          :due
        } else {
          was.stage
        }
    }
  }

  @check_not_invoiced()
  at = position(number, @repairs.size)
  @check_can_finish(@repairs[at])
  steps = @steps.map(step => charges.after_finishing(step, @repairs[at]))
  repairs = with_status(@repairs, at, :finished)

  // A finished repair counts just as an approved one does for those that depend on it.
  prove every other in 0..repairs.size {
    repairs[other].depends_on == @repairs[other].depends_on
      and repairs[other].status.has_consent == @repairs[other].status.has_consent
      and repairs[other].status.is_refused == @repairs[other].status.is_refused
  }

  self = Job { steps, repairs, money: @money }
}

fn Job.check_can_finish(self, repair: Repair) {
  check_is_approved(repair)
  if repair.depends_on.first_where(number => @repairs[number - 1].status != :finished)
      is some(number) {
    fail error.conflict("repair {number} has to be finished first", code: "prerequisite_unfinished")
  }

  check_part_is_here(repair)
  for step in @steps {
    if repair.steps.has(step.number) and step.kind != :finishing and step.stage == :idle {
      fail error.conflict("step {step.number} has to be done first", code: "step_missing")
    }
  }
}
