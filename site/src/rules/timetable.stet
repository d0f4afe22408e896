// Tonight's flights, and the units that are being built for them.
import json { Json }
import ./shed { Kind }
import ./shift { at }

// `loads_at` is when a flight that's on time calls for its first unit.
pub table Flight | code: Str | city: Str  | loads_at: Int {
  osl            | "OSL"     | "Oslo"     | at(21, 30)
  cai            | "CAI"     | "Cairo"    | at(22, 30)
  del            | "DEL"     | "Delhi"    | at(23, 30)
  lim            | "LIM"     | "Lima"     | at(0, 30)
  znz            | "ZNZ"     | "Zanzibar" | at(1, 30)
  han            | "HAN"     | "Hanoi"    | at(2, 15)
}

// `turn` is a unit's place in its flight's loading order, and `built_at` is when it's ready to
// park.
pub table Unit | flight: Flight | turn: Int | kind: Kind | built_at: Int | is_chilled: Bool
    | goods: Str {
  osl_2 | :osl | 2 | :pmc | at(18, 10) | false | "Ship's spares"
  cai_4 | :cai | 4 | :pag | at(18, 20) | false | "Loom parts"
  del_5 | :del | 5 | :pmc | at(18, 30) | false | "Printing presses"
  osl_5 | :osl | 5 | :ake | at(18, 40) | true  | "Strawberries"
  cai_5 | :cai | 5 | :ake | at(18, 50) | false | "Mail"
  lim_4 | :lim | 4 | :pag | at(19, 0)  | true  | "Vaccines"
  osl_4 | :osl | 4 | :ake | at(19, 10) | false | "Coffee"
  del_3 | :del | 3 | :ake | at(19, 20) | false | "Mail"
  znz_5 | :znz | 5 | :pmc | at(19, 30) | false | "Outboard motors"
  cai_2 | :cai | 2 | :pmc | at(19, 40) | false | "Water pumps"
  osl_1 | :osl | 1 | :pag | at(19, 50) | true  | "Cut roses"
  lim_5 | :lim | 5 | :pra | at(20, 0)  | false | "Drill shafts"
  cai_3 | :cai | 3 | :ake | at(20, 10) | true  | "Insulin"
  osl_3 | :osl | 3 | :pag | at(20, 20) | false | "Woollens"
  del_2 | :del | 2 | :pag | at(20, 35) | false | "Clockwork"
  cai_1 | :cai | 1 | :ake | at(20, 45) | false | "Newspapers"
  lim_2 | :lim | 2 | :ake | at(21, 0)  | false | "Spectacles"
  han_5 | :han | 5 | :pmc | at(21, 45) | false | "Bicycles"
  del_4 | :del | 4 | :pag | at(21, 55) | true  | "Salmon"
  znz_3 | :znz | 3 | :ake | at(22, 5)  | false | "Schoolbooks"
  del_1 | :del | 1 | :pmc | at(22, 15) | false | "Surveying gear"
  han_4 | :han | 4 | :pra | at(22, 45) | false | "Turbine blades"
  lim_1 | :lim | 1 | :pmc | at(22, 55) | false | "A grand piano"
  znz_4 | :znz | 4 | :ake | at(23, 5)  | false | "Sailcloth"
  lim_3 | :lim | 3 | :pag | at(23, 20) | true  | "Cheeses"
  han_2 | :han | 2 | :ake | at(23, 50) | true  | "Oysters"
  znz_1 | :znz | 1 | :pmc | at(0, 5)   | true  | "Butter"
  han_3 | :han | 3 | :ake | at(0, 20)  | false | "Mail"
  znz_2 | :znz | 2 | :pag | at(0, 45)  | false | "Solar panels"
  han_1 | :han | 1 | :pag | at(1, 10)  | false | "Whisky"
}

pub Flight is Json
pub Unit is Json

// The rows are in the order that they're built, with no ties. That's also their order in a lane,
// from its closed end to its mouth.
claim every first: Unit {
  every second: Unit {
    (Int(first) < Int(second)) == (first.built_at < second.built_at)
  }
}

// The night begins with no move made, which the clock relies on to step back to there.
claim every unit: Unit { unit.built_at > 0 }

// No unit is in such a list twice.
pub spec fn is_in_order_built(units: [Unit]) -> Bool {
  every j in 0..units.size {
    every i in 0..j { units[i].built_at < units[j].built_at }
  }
}

pub fn units_where(is_picked: pure fn(Unit) -> Bool) -> List<Unit> {
  claim every unit: Unit { result.has(unit) == is_picked(unit) }
  claim is_in_order_built(result)
  claim identical(result, Unit.all.filter(is_picked)) and result.size == Unit.all.count(is_picked)

  prove every i, unit in Unit.all { Int(unit) == i }
  prove every unit: Unit { Unit.all[Int(unit)] == unit }
  proof filter_keeps_order(Unit.all, is_picked)
  proof filter_is(Unit.all, is_picked)
  Unit.all.filter(is_picked)
}

proof fn filter_keeps_order(units: [Unit], is_picked: fn(Unit) -> Bool) {
  require is_in_order_built(units)
  claim is_in_order_built(units.filter(is_picked))
}

// No two units share a turn, so a label names just one.
claim every first: Unit {
  every second: Unit {
    first == second or first.flight != second.flight or first.turn != second.turn
  }
}

pub fn Unit.label(self) -> Text { "{@flight.code} {@turn}" }

pub fn labels(units: [Unit]) -> Text { units.map(unit => unit.label()).join(", ") }

pub fn Flight.loading_order(self) -> List<Unit> {
  claim every unit: Unit { result.has(unit) == (unit.flight == self) }
  claim every i in 1..result.size { result[i - 1].turn < result[i].turn }

  units_where(unit => unit.flight == self).sorted_by(unit => unit.turn)
}

expect labels(Flight.osl.loading_order()) == "OSL 1, OSL 2, OSL 3, OSL 4, OSL 5"
expect Unit.all.all(unit => unit.name == "{unit.flight.name}_{unit.turn}")
