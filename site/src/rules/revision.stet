// What revising would do to her work, so that she can be told beforehand.
import ./desk { Desk, Draft }
import ./load_list { Flight, LoadList, Unit }

// The units on one list whose numbers aren't on the other.
pub fn only_on(list: LoadList, other: LoadList) -> List<Unit> {
  claim every unit: Unit {
    result.has(unit)
      == (list.units.has(unit) and every listed in other.units { listed.number != unit.number })
  }

  list.units_where(unit => not other.has_unit(unit.number))
}

// The units that would still be listed, but lose the lane that they have in this draft.
pub fn taken_out(work: Desk, draft: Draft, list: LoadList) -> List<Unit> {
  spec lanes = work.plan_for(draft).lanes
  claim every unit: Unit {
    result.has(unit)
      == (list.units.has(unit)
        and unit.is_chilled
        and lanes.get(unit.number) is some(lane)
        and not lane.is_cool)
  }

  var revised = copy work
  revised.revise(list)
  (before, after) = (work.plan_for(draft), revised.plan_for(draft))
  list.units_where(unit => before.lanes.has(unit.number) and not after.lanes.has(unit.number))
}

// The flights that would still be listed, but lose the delay that they have.
pub fn losing_delays(work: Desk, list: LoadList) -> List<Flight> {
  spec tonight = work.plan.night
  claim every flight: Flight {
    result.has(flight)
      == (list.flights.has(flight)
        and tonight.delay(flight) > 0
        and not desk.keeps_time(flight.code, tonight.list, list))
  }

  var revised = copy work
  revised.revise(list)
  list.flights.filter(flight => revised.plan.night.delay(flight) != work.plan.night.delay(flight))
}
