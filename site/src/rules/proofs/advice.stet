part of advice

proof fn fewer_are_unsettled(before: Plan, after: Plan, units: [Unit]) {
  require every unit in units {
    if is_unsettled(after, unit) { is_unsettled(before, unit) }
  }

  spec drop =
    units.count(unit => is_unsettled(before, unit)) - units.count(unit => is_unsettled(after, unit))
  claim drop >= 0
  claim if any unit in units { is_unsettled(before, unit) and not is_unsettled(after, unit) } {
    drop > 0
  }
}

proof fn fewer_are_at_risk(before: Plan, after: Plan, units: [Unit]) {
  require every unit in units {
    if is_unsettled(after, unit) { is_unsettled(before, unit) }
  }

  spec drop =
    units.count(unit => is_at_risk(before, unit)) - units.count(unit => is_at_risk(after, unit))
  claim drop >= 0
  claim if any unit in units { is_at_risk(before, unit) and not is_at_risk(after, unit) } {
    drop > 0
  }
}

// A move to a warm lane leaves the cool room with as much room as it had.
proof fn warm_lanes_take_no_spot(before: Plan, after: Plan, unit: Unit, lane: Lane) {
  require not lane.is_cool and not unit.is_chilled
  require identical(after.night, before.night) and after.lanes.get(unit.number) == lane
  require every other: Number {
    other == unit.number or after.lanes.get(other) == before.lanes.get(other)
  }

  claim every chilled in before.units() {
    every spot: Lane {
      if chilled.is_chilled and fit.fits(before, chilled, spot) { fit.fits(after, chilled, spot) }
    }
  } by {
    prove every minute: Int {
      if spot.is_cool and fit.has_room(before, chilled, spot, minute) {
        fit.has_room(after, chilled, spot, minute)
      }
    } by {
      if chilled.number == unit.number {
        fit.one_unit_differs(before, after, chilled, spot, minute)
      } else {
        fit.fewer_units_take_less(after, before, spot, minute, minute)
      }
    }
  }
}
