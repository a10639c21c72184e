// What a technician sends to list a step or a repair, and the limits on its fields.
import json { Json }
import unicode
import ./lines { Price, RepairNumbers, StepKind }

type Name = Text
  where it.char_count() <= 200 and not unicode.trim(it).is_empty(), "needs 1 to 200 characters"

type Finding = Text where it.char_count() <= 2_000
type StepNumbers = List<Int> where 1 <= it.size <= 30

pub data NewStep { name: Name, kind: StepKind, cents: Price }
pub NewStep is Json

pub data NewPart {
  name: Name,
  cents: Price,
  return_fee_cents: Price = 0,
  is_in_stock: Bool = false,
} where return_fee_cents <= cents, "can't have a return fee that's over its price"

pub data NewRepair {
  title: Name,
  finding: Finding? = none,
  steps: StepNumbers,
  depends_on: RepairNumbers = [],
  part: NewPart? = none,
}

pub NewRepair is Json
