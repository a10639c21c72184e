// Issuing the invoice, and taking payments.
part of job

// This closes the job to any more work, so nothing may be left hanging.
pub fn Job.issue_invoice(edit self, without_estimate: Bool = false) {
  claim succeeds
    == ((old @money).invoiced_cents is none
      and rules.is_ready_to_invoice(old @steps, old @repairs, without_estimate))
  claim if succeeds { @money.invoiced_cents is not none }

  @check_not_invoiced()
  if @repairs.is_empty() and not without_estimate {
    fail error.conflict("the job awaits its estimate", code: "awaiting_estimate")
  }

  if @repairs.first_where(repair => repair.awaits_consent(@repairs)) is some(repair) {
    fail error.conflict("repair {repair.number} awaits consent", code: "awaiting_consent")
  }

  if @repairs.first_where(repair => repair.status == :approved) is some(repair) {
    fail error.conflict("repair {repair.number} isn't finished", code: "awaiting_work")
  }

  if @steps.first_where(step => step.stage is :open | :due) is some(step) {
    fail error.conflict("step {step.number} is still {step.stage}", code: "awaiting_work")
  }

  @money.invoiced_cents = pricing.billed_total(@steps, @repairs)
}

pub type Payment = Int where it >= 1

pub fn Job.take_payment(edit self, cents: Payment) {
  claim succeeds == ((old @money).paid_cents + cents <= (@money.invoiced_cents else 0))
  claim @money.paid_cents == (old @money).paid_cents + if succeeds { cents } else { 0 }

  invoiced = @money.invoiced_cents
    else fail error.conflict("the job hasn't been invoiced", code: "not_invoiced")
  due = invoiced - @money.paid_cents
  if cents > due {
    fail error.conflict("only {due} cents are due", code: "overpayment")
  }

  @money.paid_cents += cents
}

// Takes back one of the job's payments. The database checks that the others add up to what's left.
pub fn Job.void_payment(edit self, cents: Payment) {
  require cents <= @money.paid_cents

  claim @money.paid_cents == (old @money).paid_cents - cents

  @money.paid_cents -= cents
}
