// Tonight's flights, and the units that are being built for them.
import ./list_text
import ./shed { Kind }
import ./shift { at }

pub const max_flights = 6
pub const max_turns = 8
pub const last_loading = at(2, 15)

// A flight keeps its code, and a unit its number, from one revision of the list to the next.
pub type Code = Text
pub type Number = Text

// `place` counts from 1 down the list, and `loads_at` is when a flight that's on time calls for its
// first unit. Another flight on the list may go to the same city.
pub data Flight { key code: Code, city: Text, place: Int, loads_at: Int, shares_city: Bool = false }
  where 1 <= place <= max_flights and 0 < loads_at <= last_loading

// `turn` is a unit's place in its flight's loading order, and `built_at` is when it's ready to
// park. The night begins with no move made, which the clock relies on to step back to there.
pub data Unit {
  key number: Number,
  kind: Kind,
  flight: Flight,
  turn: Int,
  built_at: Int,
  is_chilled: Bool,
  goods: Text,
} where number.starts_with(kind.code) and 1 <= turn <= max_turns and 0 < built_at < flight.loads_at

// The units are in the order that they're built, with no ties. That's also their order in a lane,
// from its closed end to its mouth.
pub data LoadList { flights: List<Flight>, units: List<Unit> }
  where 1 <= flights.size <= max_flights
    and 1 <= units.size <= max_flights * max_turns
    and (every j in 0..flights.size {
      every i in 0..j { flights[i].code != flights[j].code }
    })
    and (every unit in units { flights.has(unit.flight) })
    and (every j in 0..units.size {
      every i in 0..j { units[i].built_at < units[j].built_at }
    })
    and every first in units {
      every second in units { first == second or are_distinct(first, second) }
    }

// A list is saved as its text, and is checked again as it's read.
pub LoadList is Shown, FromText {
  fn text(self) -> Text { list_text.write(self) }

  fn read(text: Str) -> LoadList? { list_text.read_saved(text) }
}

// A number names just one unit, and so does a label.
fn are_distinct(first: Unit, second: Unit) -> Bool {
  first.number != second.number
    and (first.flight.code != second.flight.code or first.turn != second.turn)
}

// No unit is in such a list twice.
pub spec fn is_in_order_built(units: [Unit]) -> Bool {
  every j in 0..units.size {
    every i in 0..j { units[i].built_at < units[j].built_at }
  }
}

pub fn LoadList.units_where(self, is_picked: pure fn(Unit) -> Bool) -> List<Unit> {
  claim every unit: Unit { result.has(unit) == (@units.has(unit) and is_picked(unit)) }
  claim is_in_order_built(result)
  claim identical(result, @units.filter(is_picked)) and result.size == @units.count(is_picked)

  proof filter_keeps_order(@units, is_picked)
  @units.filter(is_picked)
}

proof fn filter_keeps_order(units: [Unit], is_picked: fn(Unit) -> Bool) {
  require is_in_order_built(units)
  claim is_in_order_built(units.filter(is_picked))
}

pub fn LoadList.has_flight(self, code: Str) -> Bool { @flights.any(flight => flight.code == code) }

// When this flight starts loading if it's on time, or none if it isn't listed.
pub fn LoadList.due_at(self, code: Str) -> Int? {
  @flights.first_where(flight => flight.code == code)?.loads_at
}

pub fn LoadList.has_unit(self, number: Str) -> Bool { @units.any(unit => unit.number == number) }

pub fn LoadList.keeps_to(self, minutes: Int) -> Bool {
  @units.all(unit => unit.built_at % minutes == 0 and unit.flight.loads_at % minutes == 0)
}

pub fn LoadList.first_loading(self) -> Int {
  @flights.map(flight => flight.loads_at).min() else panic("a list has a flight")
}

// A driver has to be able to tell one flight from another.
pub fn Flight.title(self) -> Text {
  if @shares_city { "{@city} ({@code})" } else { @city }
}

pub fn Unit.label(self) -> Text { "{@flight.code} {@turn}" }

// A label for running text, with a space at which a line can't break. A control's name has the
// plain one, which is what she would type or say.
pub fn Unit.tied_label(self) -> Text { "{@flight.code}\u{a0}{@turn}" }

pub fn labels(units: [Unit]) -> Text { units.map(unit => unit.tied_label()).join(", ") }

pub fn LoadList.loading_order(self, flight: Flight) -> List<Unit> {
  claim every unit: Unit {
    result.has(unit) == (@units.has(unit) and unit.flight == flight)
  }

  claim every i in 1..result.size { result[i - 1].turn < result[i].turn }

  @units_where(unit => unit.flight == flight).sorted_by(unit => unit.turn)
}
