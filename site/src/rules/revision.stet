// Revising tonight's list: what it keeps of her work, and what she's told beforehand. `Desk.revise`
// makes the change, and claims the rules that are stated here.
import ./desk { Desk, Draft }
import ./fit
import ./night { Night }
import ./plan { Plan }
import ./shed { Lane }
import ./load_list { Code, Flight, LoadList, Number, Unit }

// A listed number keeps its lane, unless it's chilled and that's warm. No other number has one.
pub spec fn keeps_lanes(
  before: Map<Number, Lane>,
  after: Map<Number, Lane>,
  list: LoadList,
) -> Bool {
  (every number, _ in after {
    any unit in list.units { unit.number == number }
  })
    and every unit in list.units {
      is_in_the_warm =
        unit.is_chilled and before.get(unit.number) is some(lane) and not lane.is_cool
      after.get(unit.number) == (if is_in_the_warm { none } else { before.get(unit.number) })
    }
}

// Both lists have this flight, at the same time.
pub spec fn keeps_time(code: Code, earlier: LoadList, list: LoadList) -> Bool {
  any was in earlier.flights {
    any flight in list.flights {
      was.code == code and flight.code == code and was.loads_at == flight.loads_at
    }
  }
}

// A flight that keeps its time keeps its delay. No other has one.
pub spec fn keeps_delays(before: Night, after: Night) -> Bool {
  every code: Code {
    after.delays.get(code)
      == (if keeps_time(code, before.list, after.list) { before.delays.get(code) } else { none })
  }
}

// A flight loads at any new time that she gives it, and otherwise when it would have.
pub spec fn honours_new_times(before: Night, after: Night) -> Bool {
  every flight in after.list.flights {
    was = before.list.flights.first_where(
      it => it.code == flight.code and it.loads_at == flight.loads_at
    )
    after.loads_at(flight)
      == (if was is some(same) { before.loads_at(same) } else { flight.loads_at })
  }
}

// As much of this plan as applies to the list.
pub fn carried_over(take plan: Plan, list: LoadList) -> Plan {
  delays = plan.night.delays.filter((code, _) => {
    list.due_at(code) is some(time) and plan.night.list.due_at(code) == time
  })

  Plan { night: Night { ..plan.night, list, delays }, lanes: still_suited(plan.lanes, list) }
}

pub fn still_suited(lanes: Map<Number, Lane>, list: LoadList) -> Map<Number, Lane> {
  lanes.filter((number, lane) => {
    list.units.any(unit => unit.number == number and fit.why_unsuited(lane, unit) is none)
  })
}

// The units on one list whose numbers aren't on the other.
pub fn only_on(list: LoadList, other: LoadList) -> List<Unit> {
  claim every unit: Unit {
    result.has(unit)
      == (list.units.has(unit) and every listed in other.units { listed.number != unit.number })
  }

  list.units_where(unit => not other.has_unit(unit.number))
}

// The units that would still be listed, but lose the lane that they have in this draft.
pub fn taken_out(work: Desk, draft: Draft, list: LoadList) -> List<Unit> {
  spec lanes = work.plan_for(draft).lanes
  claim every unit: Unit {
    result.has(unit)
      == (list.units.has(unit)
        and unit.is_chilled
        and lanes.get(unit.number) is some(lane)
        and not lane.is_cool)
  }

  var revised = copy work
  revised.revise(list)
  (before, after) = (work.plan_for(draft), revised.plan_for(draft))
  list.units_where(unit => before.lanes.has(unit.number) and not after.lanes.has(unit.number))
}

// The flights that would still be listed, but lose the delay that they have.
pub fn losing_delays(work: Desk, list: LoadList) -> List<Flight> {
  spec tonight = work.plan.night
  claim every flight: Flight {
    result.has(flight)
      == (list.flights.has(flight)
        and tonight.delay(flight) > 0
        and not keeps_time(flight.code, tonight.list, list))
  }

  var revised = copy work
  revised.revise(list)
  list.flights.filter(flight => revised.plan.night.delay(flight) != work.plan.night.delay(flight))
}
