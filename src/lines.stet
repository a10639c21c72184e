// The lines of an estimate: the repairs, and the steps of labor behind them. Each is numbered from
// 1 within its job.
import json { Json }
import sql { Row }
import ./rules

pub const max_steps = 200
pub const max_repairs = 100

pub type RepairNumbers = List<Int> where it.size <= max_repairs

// The price of one step or part, up to a million dollars.
pub type Price = Int where 0 <= it <= 100_000_000

// A step's kind says how long it stays in effect, and so whether it may ever have to be repeated.
pub type StepKind =
  | once       // It's done for good, like swapping the battery or backing up the disk.
  | access     // It lasts until it's closed again, like opening the case.
  | finishing  // It comes after the repairs that need it, like a final test.

pub StepKind is Json
pub StepKind is Row

pub type Stage =
  | idle  // It hasn't been done, or it's no longer in effect.
  | done  // A `once` step has been done.
  | open  // An `access` step has been done, and not yet closed.
  | due   // A finished repair is waiting for this `finishing` step.

pub Stage is Json
pub Stage is Row

pub data Step {
  number: Int,
  name: Text,
  kind: StepKind,
  cents: Price,
  stage: Stage = :idle,
  // These four record how it's charged. charges.stet explains them, and makes every change to them.
  billed_for: List<Int> = [],
  is_covered: Bool = false,
  was_closed: Bool = false,
  used_by: List<Int> = [],
}

pub Step is Row { keyed_by = ["number"] }

pub table Status | has_consent: Bool | is_refused: Bool {
  proposed       | false             | false
  approved       | true              | false
  declined       | false             | true
  withdrawn      | false             | true  // The shop has taken it off the estimate.
  finished       | true              | false
  stopped        | false             | true  // The customer has ended it, and pays for what was done.
}

pub Status is Json
pub Status is Row

pub data Repair {
  number: Int,
  title: Text,
  finding: Text?,  // Why it's needed, in words for the customer.
  steps: List<Int>,
  // The earlier repairs that it can't be done without, including those that they depend on.
  depends_on: List<Int>,
  part: Text?,
  part_cents: Price,
  return_fee_cents: Price,  // What it costs to send the part back, once it's been ordered.
  is_part_missing: Bool,
  is_part_ordered: Bool = false,
  is_part_fitted: Bool = false,
  is_supplement: Bool,  // It was listed after the customer first decided.
  status: Status = :proposed,
}

pub Repair is Row { keyed_by = ["number"] }

// Returns a repair that this one depends on, and that isn't going to be done.
pub fn Repair.blocker(self, repairs: [Repair]) -> Int? {
  @depends_on.first_where(number => repairs[number - 1].status.is_refused)
}

// Returns one of these repairs that will never be done, so that none that needs it can be approved.
pub fn blocker_for_good(numbers: [Int], repairs: [Repair]) -> Int? {
  numbers.first_where(number => repairs[number - 1].status is :withdrawn | :stopped)
}

// A blocked repair can't be approved, so the shop isn't waiting for an answer about it.
pub fn Repair.awaits_consent(self, repairs: [Repair]) -> Bool {
  claim result == rules.awaits_consent(self, repairs)

  @status == :proposed and @blocker(repairs) is none
}

pub fn Repair.may_start(self, repairs: [Repair]) -> Bool {
  @status == :approved and @depends_on.all(number => repairs[number - 1].status.has_consent)
}
