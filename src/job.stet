// One laptop's job, and the rules that it keeps through every change. The changes themselves are in
// its parts, in job/. Nothing in this module reads or writes.
import error
import sql { Row }
import ./charges
import ./choice { Choice }
import ./lines { Repair, Status, Step, max_repairs, max_steps }
import ./pricing
import ./requests { NewRepair, NewStep }
import ./rules
import ./step_names

part job/estimate, job/decisions, job/work, job/withdrawal, job/invoice

pub type Amount = Int where it >= 0

pub data Money {
  approved_cents: Amount? = none,  // The total that the customer accepted in their latest decision.
  ceiling_cents: Amount? = none,
  invoiced_cents: Amount? = none,
  paid_cents: Amount = 0,
}

pub Money is Row

// What's paid, what's invoiced, what's approved and the ceiling are each at most the next.
fn Money.is_in_order(self) -> Bool {
  @paid_cents <= (@invoiced_cents else 0) <= (@approved_cents else 0)
    and (@approved_cents else 0) <= (@ceiling_cents else Int.max_value())
}

pub type Job {
  pub readonly steps: List<Step> = [],
  pub readonly repairs: List<Repair> = [],
  pub readonly money: Money = Money {},
}
  claim rules.is_numbered(@steps, @repairs)
  claim rules.names_priced_parts(@repairs)
  claim rules.keeps_fees_within_prices(@repairs)
  claim rules.keeps_prerequisites(@repairs)
  claim rules.finishes_in_order(@repairs)
  claim rules.finishes_with_parts(@repairs)
  claim rules.records_parts_soundly(@repairs)
  claim rules.lists_indirect_prerequisites(@repairs)
  claim rules.records_uses_soundly(@steps, @repairs)
  claim rules.bills_all_finished_work(@steps, @repairs)
  claim every step in @steps { rules.is_covered_soundly(step) }
  claim every step in @steps { rules.is_staged_soundly(step) }
  claim @money.is_in_order()
  claim if @money.approved_cents is none {
    @money.ceiling_cents is none and rules.has_no_answers(@repairs)
  }
  claim rules.price(@steps, @repairs) <= (@money.approved_cents else 0)
  claim if @money.invoiced_cents is some(invoiced) {
    invoiced == rules.price(@steps, @repairs)
      and @repairs.all(repair => repair.status != :approved)
      and @steps.all(step => step.stage is :idle | :done)
  }
  // The invoice bills a step no more often than `do_step` recorded it. That takes three claims:
  // these two, and the one on `do_step`.
  claim if @money.invoiced_cents is not none {
    every step in @steps { step.billed_for.size <= rules.times_vouched_for(step) }
  }
  claim every method except [do_step] { rules.adds_no_work(old @steps, @steps, none) }
  // Nothing that the shop does gives consent, moves a limit or charges a step once more.
  claim every method except [decide] {
    @money.approved_cents == (old @money).approved_cents
      and @money.ceiling_cents == (old @money).ceiling_cents
      and rules.adds_no_consent(old @repairs, @repairs)
      and rules.adds_no_charge(old @steps, old @repairs, @steps, @repairs)
  }
  // Nor does it list a repair that can never be approved, or leave an undecided one so.
  claim every method except [decide] {
    every at, repair in @repairs {
      if repair.status == :proposed and rules.is_blocked_for_good(repair, @repairs) {
        at < (old @repairs).size and rules.is_blocked_for_good((old @repairs)[at], old @repairs)
      }
    }
  }
  // Work that's been done stays on the bill, unless a repair is withdrawn or declined.
  claim every method except [withdraw_repair, decide] {
    every at, was in old @steps {
      at < @steps.size
        and rules.earned_charges(@steps[at], @repairs) >= rules.earned_charges(was, old @repairs)
    }
  }
  // While a repair that may start is behind it, only the shop can drop it, or leave it to hang on
  // an answer that the customer needn't give.
  claim every method except [withdraw_repair] {
    every at, was in old @steps {
      at < @steps.size
        and rules.collectable_charges(@steps[at], @repairs)
          >= rules.collectable_charges(was, old @repairs)
    }
  }
  // Likewise, only the shop can drop what stopping would charge for a part.
  claim every method except [withdraw_repair] {
    every at, was in old @repairs {
      if was.status is :approved | :finished | :stopped {
        at < @repairs.size and rules.part_price(@repairs[at]) >= rules.part_price_if_stopped(was)
      }
    }
  }
  // A charge for a step that isn't in effect is earned only by new work.
  claim every method except [do_step, finish_repair] {
    every at, was in old @steps {
      if was.stage == :idle {
        at < @steps.size
          and rules.earned_charges(@steps[at], @repairs) <= rules.earned_charges(was, old @repairs)
      }
    }
  }
  // A repeat is charged by the step's stage, so nothing else may take a step out of effect.
  claim every method except [do_step, close_step, finish_repair, withdraw_repair] {
    rules.keeps_stages(old @steps, @steps, none)
  }
  claim every method except [receive_part] { rules.keeps_arrivals(old @repairs, @repairs, none) }
  claim every method except [order_part] { rules.keeps_orders(old @repairs, @repairs, none) }
  claim every method except [fit_part] { rules.keeps_fittings(old @repairs, @repairs, none) }
  claim every method { rules.keeps_terms(old @repairs, @repairs) }
  claim every method { rules.keeps_step_terms(old @steps, old @repairs, @steps) }
  // Only finishing a repair marks one as finished, and only a decision stops one. Nothing else
  // bills a step, and only withdrawing a finished repair undoes any of that.
  claim every method except [finish_repair, withdraw_repair] {
    rules.keeps_status(:finished, old @repairs, @repairs)
  }
  claim every method except [decide] { rules.keeps_status(:stopped, old @repairs, @repairs) }
  claim every method except [finish_repair, decide, withdraw_repair] {
    every at, was in old @steps { at < @steps.size and @steps[at].billed_for == was.billed_for }
  }
  // A repair stays stopped, and its part's charge stays as it was then.
  claim every method {
    every at, was in old @repairs {
      if was.status == :stopped {
        at < @repairs.size
          and @repairs[at].status == :stopped
          and rules.part_price(@repairs[at]) == rules.part_price(was)
      }
    }
  }
  claim every method except [withdraw_repair] {
    rules.keeps_status(:withdrawn, old @repairs, @repairs)
  }
  claim every method {
    if fails { identical(self, old self) }
  }
  claim every method except [issue_invoice] { @money.invoiced_cents == (old @money).invoiced_cents }
  claim every method except [take_payment, void_payment] {
    @money.paid_cents == (old @money).paid_cents
  }
  // An invoice is final, and so are its items.
  claim every method {
    if (old @money).invoiced_cents is not none {
      @money.invoiced_cents == (old @money).invoiced_cents
        and @steps == old @steps
        and @repairs == old @repairs
    }
  }

pub fn Job.new() -> Job { Job {} }

// Returns none if these break a rule, which means that something else has changed the rows.
pub fn Job.restore(take steps: List<Step>, take repairs: List<Repair>, money: Money) -> Job? {
  claim if result is some(job) {
    job.steps == old steps and job.repairs == old repairs and job.money == money
  }

  is_sound = rules.is_numbered(steps, repairs)
    and rules.names_priced_parts(repairs)
    and rules.keeps_fees_within_prices(repairs)
    and rules.keeps_prerequisites(repairs)
    and rules.finishes_in_order(repairs)
    and rules.finishes_with_parts(repairs)
    and rules.records_parts_soundly(repairs)
    and rules.lists_indirect_prerequisites(repairs)
    and rules.records_uses_soundly(steps, repairs)
    and rules.bills_all_finished_work(steps, repairs)
    and steps.all(step => rules.is_covered_soundly(step) and rules.is_staged_soundly(step))
    and money.is_in_order()
    and (money.approved_cents is not none
      or (money.ceiling_cents is none and rules.has_no_answers(repairs)))
  if not is_sound { return none }

  total = pricing.total(steps, repairs)
  if total > (money.approved_cents else 0) { return none }
  if money.invoiced_cents is some(invoiced) {
    if invoiced != total or repairs.any(repair => repair.status == :approved) { return none }
    if steps.any(step => step.stage is :open | :due) { return none }
  }

  Job { steps, repairs, money }
}

// Whatever a change leaves is restored just as it was, so the checks above never lock a sound job
// away.
pub proof fn is_restored_unchanged(job: Job) {
  claim Job.restore(job.steps, job.repairs, job.money) == some(job)
}

// ## Correcting the intake

// A decision stands as the word of whoever is the job's customer. So once there is one, moving the
// job would hold someone to a choice that they never made.
pub fn Job.check_correction(self, is_move: Bool) {
  claim succeeds
    == (@money.invoiced_cents is none and (not is_move or @money.approved_cents is none))

  // Whoever gets the job owes nothing, and nothing has been chosen for them.
  claim if succeeds and is_move {
    rules.price(@steps, @repairs) == 0
      and rules.has_no_answers(@repairs)
      and @money.ceiling_cents is none
  }

  @check_not_invoiced()
  if is_move and @money.approved_cents is not none {
    fail error.conflict("the job's customer has already decided on it", code: "already_decided")
  }
}

// ## What the files in job/ share

fn Job.check_not_invoiced(self) {
  if @money.invoiced_cents is not none {
    fail error.conflict("the job has been invoiced", code: "invoiced")
  }
}

// Returns where a step or a repair is in its list of `count`.
fn position(number: Int, count: Int) -> Int {
  if not (1 <= number <= count) { fail error.not_found() }
  number - 1
}

fn Job.check_repairs_exist(self, numbers: [Int]) {
  if numbers.first_where(number => not (1 <= number <= @repairs.size)) is some(number) {
    fail error.bad_request("there's no repair {number}", code: "no_such_repair")
  }
}

fn check_is_open(repair: Repair) {
  if repair.status is :finished | :withdrawn | :stopped {
    fail error.conflict("repair {repair.number} is {repair.status}", code: "repair_closed")
  }
}

fn check_is_approved(repair: Repair) {
  check_is_open(repair)
  if repair.status != :approved {
    fail error.conflict("repair {repair.number} is {repair.status}", code: "not_approved")
  }
}

// The refusal of a change that would leave this repair without one that it depends on.
fn lost_prerequisite(repair: Repair, number: Int) -> error.Error {
  if repair.status.has_consent {
    error.conflict(
      "repair {repair.number} can't stand approved without repair {number}",
      code: "prerequisite_declined",
    )
  } else {
    error.conflict(
      "repair {repair.number} could never be approved without repair {number}",
      code: "prerequisite_declined",
    )
  }
}

fn may_work_on(step: Step, repairs: [Repair]) -> Bool {
  claim result == rules.may_work_on(step, repairs)

  repairs.any(repair => repair.steps.has(step.number) and repair.may_start(repairs))
}

fn with_status(repairs: [Repair], at: Int, status: Status) -> List<Repair> {
  var changed = copy repairs
  changed[at].status = status
  changed
}
