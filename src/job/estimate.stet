// Listing steps and repairs, and correcting a step.
part of job

pub fn Job.add_step(edit self, new: NewStep) {
  @check_not_invoiced()
  if @steps.size >= max_steps {
    fail error.conflict("a job has at most {max_steps} steps", code: "job_full")
  }

  @steps.push(@listed_step(@steps.size + 1, new))
}

// Mends a mistake in a step, as long as nothing has been agreed or done on the strength of it.
pub fn Job.correct_step(edit self, number: Int, new: NewStep) {
  @check_not_invoiced()
  at = position(number, @steps.size)
  if @steps[at].stage != :idle or charges.times_charged(@steps[at], @repairs) > 0 {
    fail error.conflict("step {number} has been approved or done", code: "step_in_use")
  }

  @steps[at] = @listed_step(number, new)
}

fn Job.listed_step(self, number: Int, new: NewStep) -> Step {
  claim if succeeds {
    result == Step { number, name: new.name, kind: new.kind, cents: new.cents }
  }

  // A saved job may already have two names that match, and each step can keep its own.
  keeps_name = @steps.get(number - 1) is some(step) and step.name == new.name
  if not keeps_name { @check_name_is_free(number, new.name) }
  Step { number, name: new.name, kind: new.kind, cents: new.cents }
}

// A step that was listed twice would be charged twice.
fn Job.check_name_is_free(self, number: Int, name: Str) {
  key = step_names.key(name)
  for other in @steps {
    if other.number != number and step_names.key(other.name) == key {
      fail error.conflict("step {other.number} already has that name", code: "step_exists")
    }
  }
}

pub fn Job.add_repair(edit self, new: NewRepair) {
  // It depends on the repairs that were named, and on all that they depend on.
  claim if succeeds {
    @repairs.last() is some(added) and every number in new.depends_on {
      added.depends_on.has(number)
        and every other in @repairs[number - 1].depends_on { added.depends_on.has(other) }
    }
  }

  @check_not_invoiced()
  if @repairs.size >= max_repairs {
    fail error.conflict("a job has at most {max_repairs} repairs", code: "job_full")
  }

  if new.steps.first_where(number => not (1 <= number <= @steps.size)) is some(number) {
    fail error.bad_request("there's no step {number}", code: "no_such_step")
  }

  @check_repairs_exist(new.depends_on)
  depends_on = @with_prerequisites(new.depends_on)
  if lines.blocker_for_good(depends_on, @repairs) is some(number) {
    fail error.conflict("repair {number} is {@repairs[number - 1].status}", code: "repair_closed")
  }

  @repairs.push(Repair {
    number: @repairs.size + 1,
    title: new.title,
    finding: new.finding,
    steps: Set.of(new.steps).keys(),
    depends_on,
    part: new.part?.name,
    part_cents: new.part?.cents else 0,
    return_fee_cents: new.part?.return_fee_cents else 0,
    is_part_missing: new.part is some(part) and not part.is_in_stock,
    is_supplement: @money.approved_cents is not none,
  })
}

// One level is enough, since each repair's own list is already complete.
fn Job.with_prerequisites(self, numbers: [Int]) -> List<Int> {
  require every number in numbers { 1 <= number <= @repairs.size }

  claim every number in numbers { result.has(number) }
  claim every number in numbers {
    every other in @repairs[number - 1].depends_on { result.has(other) }
  }

  claim every number in result { 1 <= number <= @repairs.size }
  claim every other in result {
    numbers.has(other) or any number in numbers { @repairs[number - 1].depends_on.has(other) }
  }

  var all = Set.of(numbers)
  for at, number in numbers {
    invariant every each in numbers { all.has(each) }
    invariant every done in numbers[..at] {
      every other in @repairs[done - 1].depends_on { all.has(other) }
    }

    invariant every each in all { 1 <= each <= @repairs.size }
    invariant every other in all {
      numbers.has(other) or any named in numbers { @repairs[named - 1].depends_on.has(other) }
    }

    all.extend(@repairs[number - 1].depends_on)
  }

  all.keys().sorted()
}
