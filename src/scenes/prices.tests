// Every scene takes its prices from here. Repair 1 is always the battery, 2 the board and 3 the
// fan, and step 1 is always the opening of the case.
//
//     Repair      Its part   Alone, in a short estimate   Alone, in a full one
//     1 battery       8000                        12000                  14500
//     2 board        30000                        34000                  38000
//     3 fan           2500                         6500                   9500
//
// In a short estimate, the repairs share just the opening, for 4000. In a full one they share the
// final test too, for 1000, and each has a step of its own.
import json { Json }

pub const opening: Text = `{"name": "Open the case", "kind": "access", "cents": 4000}`
pub const final_test: Text = `{"name": "Final test", "kind": "finishing", "cents": 1000}`
pub const reflow: Text = `{"name": "Reflow", "kind": "once", "cents": 5000}`

pub const full_steps: List<Text> = [
  opening,
  `{"name": "Swap the battery", "kind": "once", "cents": 1500}`,
  `{"name": "Swap the board", "kind": "once", "cents": 3000}`,
  `{"name": "Swap the fan", "kind": "once", "cents": 2000}`,
  final_test,
]

// A repair as a technician sends it. A field that's none is left out, and gets the server's
// default.
pub data Listing is Json {
  title: Text,
  steps: List<Int>,
  depends_on: List<Int>? = none,
  part: Part,
}

pub data Part { name: Text, cents: Int, is_in_stock: Bool? = none, return_fee_cents: Int? = none }

// Its part is in stock, and it needs just the opening.
pub fn listing(title: Str, cents: Int) -> Listing {
  Listing { title, steps: [1], part: Part { name: title, cents, is_in_stock: true } }
}

pub const battery = listing("Battery", 8000)
pub const board = listing("Board", 30_000)
pub const fan = listing("Fan", 2500)

pub fn Listing.needing(self, repair: Int) -> Listing {
  Listing { ..self, depends_on: some([repair]) }
}

pub fn Listing.with_steps(self, steps: [Int]) -> Listing { Listing { ..self, steps } }

pub fn Listing.out_of_stock(self, return_fee_cents: Int? = none) -> Listing {
  Listing { ..self, part: Part { name: @part.name, cents: @part.cents, return_fee_cents } }
}

pub const all_out_of_stock: List<Listing> = [
  battery.out_of_stock(),
  board.out_of_stock(),
  fan.out_of_stock(),
]

// Gives each repair its own one of `full_steps`, and the final test.
pub fn with_full_steps(repairs: [Listing]) -> List<Listing> {
  List.filled_by(repairs.size, at => repairs[at].with_steps([1, at + 2, 5]))
}

// The board is out of stock and has a return fee, and the fan depends on it.
pub const with_return_fee: List<Listing> = [
  battery,
  board.out_of_stock(return_fee_cents: 1200),
  fan.needing(2),
]

// A decision on a short estimate.
pub const approve_battery: Str = `{"approve": [1], "total_cents": 12000}`

// Decisions on a full one.
pub const battery_only: Str = `{"approve": [1], "decline": [2, 3], "total_cents": 14500}`
pub const board_only: Str = `{"approve": [2], "decline": [1], "total_cents": 38000}`

pub fn step_named(name: Str, cents: Int = 4000) -> Text {
  json.object().put("name", name).put("kind", "access").put("cents", cents).finish()
}
