// One laptop's job, and every change that can be made to it. Nothing here reads or writes.
import error
import json { Json }
import unicode
import ./lines { Price, Repair, Step, StepKind, max_repairs, max_steps }

pub type Job { pub readonly steps: List<Step> = [], pub readonly repairs: List<Repair> = [] }

pub fn Job.new() -> Job { Job {} }

pub fn Job.restore(take steps: List<Step>, take repairs: List<Repair>) -> Job {
  Job { steps, repairs }
}

// ## Writing the estimate

type Name = Text
  where it.char_count() <= 200 and not unicode.trim(it).is_empty(), "needs 1 to 200 characters"

type Finding = Text where it.char_count() <= 2_000
type StepNumbers = List<Int> where 1 <= it.size <= 30
type RepairNumbers = List<Int> where it.size <= max_repairs

pub data NewStep { name: Name, kind: StepKind, cents: Price }
pub NewStep is Json

pub data NewPart { name: Name, cents: Price }

pub data NewRepair {
  title: Name,
  finding: Finding? = none,
  steps: StepNumbers,
  depends_on: RepairNumbers = [],
  part: NewPart? = none,
}

pub NewRepair is Json

pub fn Job.add_step(edit self, new: NewStep) {
  if @steps.size >= max_steps {
    fail error.conflict("a job has at most {max_steps} steps", code: "job_full")
  }

  @check_name_is_free(new.name)
  @steps.push(Step { number: @steps.size + 1, name: new.name, kind: new.kind, cents: new.cents })
}

// A step that was listed twice would be charged twice.
fn Job.check_name_is_free(self, name: Str) {
  key = unicode.name_key(name)
  if @steps.first_where(step => unicode.name_key(step.name) == key) is some(twin) {
    fail error.conflict("step {twin.number} already has that name", code: "step_exists")
  }
}

pub fn Job.add_repair(edit self, new: NewRepair) {
  if @repairs.size >= max_repairs {
    fail error.conflict("a job has at most {max_repairs} repairs", code: "job_full")
  }

  if new.steps.first_where(number => not (1 <= number <= @steps.size)) is some(number) {
    fail error.bad_request("there's no step {number}", code: "no_such_step")
  }

  @check_repairs_exist(new.depends_on)
  @repairs.push(Repair {
    number: @repairs.size + 1,
    title: new.title,
    finding: new.finding,
    steps: Set.of(new.steps).keys(),
    depends_on: @with_prerequisites(new.depends_on),
    part: new.part?.name,
    part_cents: new.part?.cents else 0,
  })
}

fn Job.check_repairs_exist(self, numbers: [Int]) {
  if numbers.first_where(number => not (1 <= number <= @repairs.size)) is some(number) {
    fail error.bad_request("there's no repair {number}", code: "no_such_repair")
  }
}

// One level is enough, since each repair's own list is already complete.
fn Job.with_prerequisites(self, numbers: [Int]) -> List<Int> {
  var all = Set.of(numbers)
  for number in numbers { all.extend(@repairs[number - 1].depends_on) }
  all.keys().sorted()
}
