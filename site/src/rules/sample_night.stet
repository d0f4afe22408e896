// The sample night. Work that was saved before there were load lists names these rows.
import json { Json }
import ./load_list { Flight, LoadList, Number, Unit }
import ./shed { Kind }
import ./shift { at }

pub table SampleFlight | code: Str | city: Str  | loads_at: Int {
  osl                  | "OSL"     | "Oslo"     | at(21, 30)
  cai                  | "CAI"     | "Cairo"    | at(22, 30)
  del                  | "DEL"     | "Delhi"    | at(23, 30)
  lim                  | "LIM"     | "Lima"     | at(0, 30)
  znz                  | "ZNZ"     | "Zanzibar" | at(1, 30)
  han                  | "HAN"     | "Hanoi"    | at(2, 15)
}

// The rows are in the order that they're built.
pub table SampleUnit | flight: SampleFlight | turn: Int | kind: Kind | built_at: Int
    | is_chilled: Bool | goods: Str {
  osl_2 | :osl | 2 | :pmc | at(18, 10) | false | "Ship's spares"
  cai_4 | :cai | 4 | :pag | at(18, 20) | false | "Loom parts"
  del_5 | :del | 5 | :pmc | at(18, 30) | false | "Printing presses"
  osl_5 | :osl | 5 | :ake | at(18, 40) | true  | "Strawberries"
  cai_5 | :cai | 5 | :ake | at(18, 50) | false | "Mail"
  lim_4 | :lim | 4 | :pag | at(19, 0)  | true  | "Vaccines"
  osl_4 | :osl | 4 | :ake | at(19, 10) | false | "Coffee"
  del_3 | :del | 3 | :ake | at(19, 20) | false | "Mail"
  znz_5 | :znz | 5 | :pmc | at(19, 30) | false | "Outboard motors"
  cai_2 | :cai | 2 | :pmc | at(19, 40) | false | "Water pumps"
  osl_1 | :osl | 1 | :pag | at(19, 50) | true  | "Cut roses"
  lim_5 | :lim | 5 | :pra | at(20, 0)  | false | "Drill shafts"
  cai_3 | :cai | 3 | :ake | at(20, 10) | true  | "Insulin"
  osl_3 | :osl | 3 | :pag | at(20, 20) | false | "Woollens"
  del_2 | :del | 2 | :pag | at(20, 35) | false | "Clockwork"
  cai_1 | :cai | 1 | :ake | at(20, 45) | false | "Newspapers"
  lim_2 | :lim | 2 | :ake | at(21, 0)  | false | "Spectacles"
  han_5 | :han | 5 | :pmc | at(21, 45) | false | "Bicycles"
  del_4 | :del | 4 | :pag | at(21, 55) | true  | "Salmon"
  znz_3 | :znz | 3 | :ake | at(22, 5)  | false | "Schoolbooks"
  del_1 | :del | 1 | :pmc | at(22, 15) | false | "Surveying gear"
  han_4 | :han | 4 | :pra | at(22, 45) | false | "Turbine blades"
  lim_1 | :lim | 1 | :pmc | at(22, 55) | false | "A grand piano"
  znz_4 | :znz | 4 | :ake | at(23, 5)  | false | "Sailcloth"
  lim_3 | :lim | 3 | :pag | at(23, 20) | true  | "Cheeses"
  han_2 | :han | 2 | :ake | at(23, 50) | true  | "Oysters"
  znz_1 | :znz | 1 | :pmc | at(0, 5)   | true  | "Butter"
  han_3 | :han | 3 | :ake | at(0, 20)  | false | "Mail"
  znz_2 | :znz | 2 | :pag | at(0, 45)  | false | "Solar panels"
  han_1 | :han | 1 | :pag | at(1, 10)  | false | "Whisky"
}

pub SampleFlight is Json
pub SampleUnit is Json

pub const sample_list = LoadList {
  flights: SampleFlight.all.map(row => row.listed()),
  units: SampleUnit.all.map(row => row.listed()),
}

pub fn SampleFlight.listed(self) -> Flight {
  Flight { code: @code, city: @city, place: Int(self) + 1, loads_at: @loads_at }
}

pub fn SampleUnit.number(self) -> Number { "{@kind.code}10{Int(@flight) + 1}{@turn}" }

pub fn SampleUnit.listed(self) -> Unit {
  Unit {
    number: @number(),
    kind: @kind,
    flight: @flight.listed(),
    turn: @turn,
    built_at: @built_at,
    is_chilled: @is_chilled,
    goods: @goods,
  }
}

expect SampleUnit.han_5.number() == "PMC1065"

expect load_list.labels(sample_list.loading_order(SampleFlight.osl.listed()))
  == "OSL~1, OSL~2, OSL~3, OSL~4, OSL~5".replace("~", "\u{a0}")

expect SampleUnit.all.all(unit => unit.name == "{unit.flight.name}_{unit.turn}")
