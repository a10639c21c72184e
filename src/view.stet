// A job as the API shows it.
import json { Json }
import server/row_ids { Id }
import ./access { Jobs }
import ./lines { Repair, Step, StepKind }
import ./pricing
import ./store { Stored }

pub data JobView {
  id: Id<Jobs>,
  customer_id: Int,
  device: Text,
  complaint: Text,
  opened_at: Moment,
  repairs: List<RepairView>,
  steps: List<StepView>,
  estimate_cents: Int,
}

pub JobView is Json { writes_null = true }

// These are part of the job, and last as long as its row does.
pub JobView is row_ids.Searchable {
  skip repairs
  skip steps
}

pub data RepairView {
  number: Int,
  title: Text,
  finding: Text?,
  steps: List<Int>,
  depends_on: List<Int>,
  part: PartView?,
}

pub data PartView { name: Text, cents: Int }
pub data StepView { number: Int, name: Text, kind: StepKind, cents: Int }

pub fn show(stored: Stored) -> JobView {
  Stored { intake, job } = stored
  JobView {
    id: intake.id,
    customer_id: intake.customer_id,
    device: intake.device,
    complaint: intake.complaint,
    opened_at: intake.opened_at,
    repairs: job.repairs.map(repair => show_repair(repair)),
    steps: job.steps.map(step => show_step(step)),
    estimate_cents: pricing.total(job.steps, job.repairs),
  }
}

fn show_repair(repair: Repair) -> RepairView {
  RepairView {
    number: repair.number,
    title: repair.title,
    finding: repair.finding,
    steps: repair.steps,
    depends_on: repair.depends_on,
    part: repair.part.map(name => PartView { name, cents: repair.part_cents }),
  }
}

fn show_step(step: Step) -> StepView {
  StepView { number: step.number, name: step.name, kind: step.kind, cents: step.cents }
}
