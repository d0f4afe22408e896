// The load list as it stands tonight, once flights are delayed and lanes are closed.
import json { Json }
import ./shed { Lane }
import ./shift { Minute, Span }
import ./load_list { Code, Flight, LoadList, Unit }

// The longest delay after which the last flight still leaves within the shift.
pub const max_delay = 180
const minutes_a_turn = 5
const minutes_to_take_off = 45

pub type Delay = Int where 0 <= it <= max_delay

pub data Night {
  list: LoadList,
  delays: Map<Code, Delay> = Map(),
  closures: Map<Lane, Span> = Map(),
}

pub Night is Json

pub fn Night.delay(self, flight: Flight) -> Delay { @delays.get(flight.code) else 0 }

pub fn Night.loads_at(self, flight: Flight) -> Minute { flight.loads_at + @delay(flight) }

pub fn Night.takes_off_at(self, flight: Flight) -> Minute {
  @loads_at(flight) + minutes_to_take_off
}

pub fn Night.last_take_off(self) -> Minute {
  @list.flights.map(flight => @takes_off_at(flight)).max() else panic("there are no flights")
}

pub fn Night.leaves_at(self, unit: Unit) -> Minute {
  claim result > unit.built_at

  @loads_at(unit.flight) + (unit.turn - 1) * minutes_a_turn
}

// The time that a unit spends waiting in the shed.
pub fn Night.stay(self, unit: Unit) -> Span {
  Span { from: unit.built_at, until: @leaves_at(unit) }
}

// A unit leaves later by just its own flight's delay, whatever else is delayed or closed.
pub proof fn only_its_own_delay_counts(night: Night, unit: Unit) {
  claim night.leaves_at(unit)
    == Night { list: night.list }.leaves_at(unit) + (night.delays.get(unit.flight.code) else 0)
}

pub proof fn flights_load_in_order(night: Night, first: Unit, second: Unit) {
  require first.flight == second.flight and first.turn < second.turn
  claim night.leaves_at(first) < night.leaves_at(second) < night.takes_off_at(second.flight)
}
