import ./job { Job }
import ./requests { NewRepair, NewStep }

// One line of the table in charges.stet.
fn record(job: Job) -> Text {
  step = job.steps[0]
  "{step.billed_for} {step.used_by} {step.is_covered} {step.was_closed} {times_charged(step, job.repairs)}"
}

test "an opening's record goes as the top of charges.stet tells it" {
  var job = Job()
  job.add_step(NewStep { name: "Open the case", kind: :access, cents: 4000 })
  for title in ["Battery", "Board", "Fan"] { job.add_repair(NewRepair { title, steps: [1] }) }

  job.decide(Choice { approve: [1, 2] }, total_cents: 4000)
  expect record(job) == "[] [] false false 1"

  job.do_step(1)
  job.close_step(1)
  expect record(job) == "[] [] false true 1"

  job.do_step(1)
  job.finish_repair(1)
  expect record(job) == "[1] [1] true true 1"

  job.finish_repair(2)
  expect record(job) == "[1] [1, 2] true true 1"

  job.close_step(1)
  job.decide(Choice { approve: [3] }, total_cents: 8000)
  expect record(job) == "[1] [1, 2] false false 2"

  job.do_step(1)
  job.finish_repair(3)
  expect record(job) == "[1, 3] [1, 2, 3] true false 2"

  job.withdraw_repair(1, is_manager: true)
  expect record(job) == "[2, 3] [2, 3] true false 2"
}
