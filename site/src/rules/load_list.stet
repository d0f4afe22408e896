// Tonight's flights, and the units that are being built for them.
import ./shed { Kind }
import ./shift { at }

pub const max_flights = 6
pub const max_turns = 8
pub const last_loading = at(2, 15)

// A flight keeps its code, and a unit its number, from one revision of the list to the next.
pub type Code = Text
pub type Number = Text

// `place` counts from 1 down the list, and `loads_at` is when a flight that's on time calls for its
// first unit.
pub data Flight { key code: Code, city: Text, place: Int, loads_at: Int }
  where 1 <= place <= max_flights and 0 < loads_at <= last_loading

// `turn` is a unit's place in its flight's loading order, and `built_at` is when it's ready to
// park. The night begins with no move made, which the clock relies on to step back to there.
pub data Unit {
  key number: Number,
  kind: Kind,
  flight: Flight,
  turn: Int,
  built_at: Int,
  is_chilled: Bool,
  goods: Text,
}
  where number.starts_with(kind.code) and 1 <= turn <= max_turns and 0 < built_at < flight.loads_at

// The units are in the order that they're built, with no ties. That's also their order in a lane,
// from its closed end to its mouth.
pub data LoadList { flights: List<Flight>, units: List<Unit> }
  where not flights.is_empty()
    and (every j in 0..flights.size { every i in 0..j { flights[i].code != flights[j].code } })
    and (every unit in units { flights.has(unit.flight) })
    and (every j in 0..units.size { every i in 0..j { units[i].built_at < units[j].built_at } })
    and every first in units { every second in units { first == second or are_distinct(first, second) } }

// A number names just one unit, and so does a label.
fn are_distinct(first: Unit, second: Unit) -> Bool {
  first.number != second.number
    and (first.flight.code != second.flight.code or first.turn != second.turn)
}

pub fn Unit.label(self) -> Text { "{@flight.code} {@turn}" }

pub fn labels(units: [Unit]) -> Text { units.map(unit => unit.label()).join(", ") }

pub fn LoadList.loading_order(self, flight: Flight) -> List<Unit> {
  claim every unit: Unit { result.has(unit) == (@units.has(unit) and unit.flight == flight) }
  claim every i in 1..result.size { result[i - 1].turn < result[i].turn }

  @units.filter(unit => unit.flight == flight).sorted_by(unit => unit.turn)
}
