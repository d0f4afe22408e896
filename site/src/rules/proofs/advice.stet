part of advice

proof fn unsettled_add_up(plan: Plan, units: [Unit]) {
  claim units.count(unit => is_unsettled(plan, unit))
    == units.count(unit => not plan.lanes.has(unit))
      + units.count(unit => fit.conflict(plan, unit) is not none)
}

proof fn fewer_are_unsettled(before: Plan, after: Plan, units: [Unit]) {
  require every unit: Unit {
    if is_unsettled(after, unit) { is_unsettled(before, unit) }
  }

  spec drop =
    units.count(unit => is_unsettled(before, unit)) - units.count(unit => is_unsettled(after, unit))
  claim drop >= 0
  claim if any unit in units { is_unsettled(before, unit) and not is_unsettled(after, unit) } {
    drop > 0
  }
}
