// A job as the API shows it.
import json { Json }
import server/row_ids { Id }
import ./access { Jobs }
import ./board { Awaited }
import ./charges
import ./choice { Choice }
import ./job { Job, Money }
import ./lines { Repair, Stage, Status, Step, StepKind }
import ./pricing
import ./rules
import ./store { Stored }

pub data JobView {
  id: Id<Jobs>,
  customer_id: Int,
  device: Text,
  complaint: Text,
  opened_at: Moment,
  awaiting: List<Awaited>,
  repairs: List<RepairView>,
  steps: List<StepView>,
  estimate_cents: Int,
  approved_cents: Int?,
  ceiling_cents: Int?,
  bill: Bill,  // Once the job is invoiced, these are the invoice's items.
  invoice: InvoiceView?,
}

pub JobView is Json { writes_null = true }

// These are part of the job, and last as long as its row does.
pub JobView is row_ids.Searchable {
  skip repairs
  skip steps
  skip bill
}

pub data InvoiceView { total_cents: Int, paid_cents: Int, due_cents: Int }

pub data RepairView {
  number: Int,
  title: Text,
  finding: Text?,
  steps: List<Int>,
  depends_on: List<Int>,
  part: PartView?,
  is_supplement: Bool,
  status: Status,
  blocked_by: Int?,
  adds_cents: Int?,  // What approving it would add to the total, if it may yet be approved.
}

pub RepairView is Json { writes_null = true }

pub data PartView {
  name: Text,
  cents: Int,
  return_fee_cents: Int,
  is_missing: Bool,
  is_ordered: Bool,
  is_fitted: Bool,
}

pub data StepView { number: Int, name: Text, kind: StepKind, cents: Int, stage: Stage }

pub fn show(stored: Stored) -> JobView {
  claim adds_up(result.bill)
  claim result.bill.total_cents == rules.price(stored.job.steps, stored.job.repairs)
  claim result.bill.total_cents <= (result.approved_cents else 0)
  claim (result.invoice is none) == (stored.job.money.invoiced_cents is none)
  claim if result.invoice is some(invoice) {
    invoice.total_cents == result.bill.total_cents
      and invoice.paid_cents == stored.job.money.paid_cents
      and invoice.paid_cents + invoice.due_cents == invoice.total_cents
  }

  // The estimate and each `adds_cents` are in terms of the price that `Job.decide` takes.
  spec steps = stored.job.steps
  spec repairs = stored.job.repairs
  claim result.estimate_cents
    == rules.price_after(steps, repairs, Choice { approve: rules.awaiting_consent(repairs) })
  claim every shown in result.repairs {
    if shown.adds_cents is some(added) {
      result.bill.total_cents + added
        == rules.price_after(steps, repairs, Choice { approve: [shown.number] })
    }
  }

  // A repair has that price just if it may yet be approved.
  claim result.repairs.size == repairs.size and every at, repair in repairs {
    (result.repairs[at].adds_cents is not none)
      == (stored.job.money.invoiced_cents is none
        and repair.status is :proposed | :declined
        and not rules.is_blocked_for_good(repair, repairs))
  }

  Stored { intake, job } = stored
  JobView {
    id: intake.id,
    customer_id: intake.customer_id,
    device: intake.device,
    complaint: intake.complaint,
    opened_at: intake.opened_at,
    awaiting: board.awaited_by(job),
    repairs: job.repairs.map(repair => show_repair(repair, job)),
    steps: job.steps.map(step => show_step(step)),
    estimate_cents: job.estimate(),
    approved_cents: job.money.approved_cents,
    ceiling_cents: job.money.ceiling_cents,
    bill: bill(job.steps, job.repairs),
    invoice: show_invoice(job.money),
  }
}

fn show_invoice(money: Money) -> InvoiceView? {
  total_cents = try money.invoiced_cents
  InvoiceView {
    total_cents,
    paid_cents: money.paid_cents,
    due_cents: total_cents - money.paid_cents,
  }
}

fn show_repair(repair: Repair, job: Job) -> RepairView {
  proved require job.repairs.has(repair)

  may_approve = job.money.invoiced_cents is none
    and repair.status is :proposed | :declined
    and lines.blocker_for_good(repair.depends_on, job.repairs) is none
  RepairView {
    number: repair.number,
    title: repair.title,
    finding: repair.finding,
    steps: repair.steps,
    depends_on: repair.depends_on,
    part: repair.part.map(name => PartView {
      name,
      cents: repair.part_cents,
      return_fee_cents: repair.return_fee_cents,
      is_missing: repair.is_part_missing,
      is_ordered: repair.is_part_ordered,
      is_fitted: repair.is_part_fitted,
    }),
    is_supplement: repair.is_supplement,
    status: repair.status,
    blocked_by: repair.blocker(job.repairs),
    adds_cents: if may_approve { pricing.added_by(repair, job.steps, job.repairs) } else { none },
  }
}

fn show_step(step: Step) -> StepView {
  StepView {
    number: step.number,
    name: step.name,
    kind: step.kind,
    cents: step.cents,
    stage: step.stage,
  }
}

// The price of the approved, finished and stopped repairs, item by item.
pub data Bill { labor: List<LaborCharge>, parts: List<PartCharge>, total_cents: Int }
pub Bill is Json

pub data LaborCharge { step: Int, name: Text, repairs: List<Int>, times: Int, cents: Int }
pub data PartCharge { repair: Int, name: Text, cents: Int, is_return_fee: Bool }

pub spec fn adds_up(shown: Bill) -> Bool {
  shown.labor.sum(line => line.cents) + shown.parts.sum(line => line.cents) == shown.total_cents
}

pub fn bill(steps: [Step], repairs: [Repair]) -> Bill {
  proved require rules.names_priced_parts(repairs)

  claim result.total_cents == rules.price(steps, repairs)
  claim adds_up(result)

  // Each line is a step at its listed price, the part of a repair that has consent, or what a
  // stopped repair's part costs if that's anything.
  claim every line in result.labor {
    any step in steps {
      line.step == step.number
        and line.times == rules.times_charged(step, repairs)
        and line.cents == step.cents * line.times
    }
  }

  claim every line in result.parts {
    any repair in repairs {
      line.repair == repair.number
        and line.cents
          == if line.is_return_fee { repair.return_fee_cents } else { repair.part_cents }
        and if repair.status == :stopped {
          line.cents > 0
            and if line.is_return_fee {
              repair.is_part_ordered and not repair.is_part_fitted
            } else {
              repair.is_part_fitted
            }
        } else {
          repair.status is :approved | :finished and not line.is_return_fee
        }
    }
  }

  Bill {
    labor: labor_charges(steps, repairs),
    parts: part_charges(repairs),
    total_cents: pricing.total(steps, repairs),
  }
}

fn labor_charges(steps: [Step], repairs: [Repair]) -> List<LaborCharge> {
  claim result.sum(line => line.cents) == steps.sum(step => rules.labor_price(step, repairs))

  steps.filter_map(step => labor_charge(step, repairs))
}

fn labor_charge(step: Step, repairs: [Repair]) -> LaborCharge? {
  times = charges.times_charged(step, repairs)
  if times == 0 { return none }

  sharers = repairs.filter_map(repair => {
    if repair.status is :approved | :finished | :stopped and repair.steps.has(step.number) {
      some(repair.number)
    } else {
      none
    }
  })

  LaborCharge {
    step: step.number,
    name: step.name,
    repairs: sharers,
    times,
    cents: step.cents * times,
  }
}

fn part_charges(repairs: [Repair]) -> List<PartCharge> {
  proved require rules.names_priced_parts(repairs)

  claim result.sum(line => line.cents) == repairs.sum(repair => rules.part_price(repair))

  repairs.filter_map(repair => part_charge(repair))
}

fn part_charge(repair: Repair) -> PartCharge? {
  cents = pricing.part_price(repair)
  if cents == 0 and not repair.status.has_consent { return none }
  PartCharge {
    repair: repair.number,
    name: try repair.part,
    cents,
    is_return_fee: repair.status == :stopped and not repair.is_part_fitted,
  }
}
