part of digs

proof fn rows_add_up(plan: Plan, units: [Unit], buried: [Unit], rows: [Dig]) {
  require is_permutation(buried, units.filter(unit => not blockers(plan, unit).is_empty()))
  require every unit in units { blockers(plan, unit) returns _ }
  require rows.size == buried.size
  require every i, row in rows { row.blockers.size == count_in_the_way(plan, buried[i]) }
  claim rows.sum(dig => dig.extra_moves()) == 2 * units.sum(unit => count_in_the_way(plan, unit))

  permutation_sum(
    buried,
    units.filter(unit => not blockers(plan, unit).is_empty()),
    unit => count_in_the_way(plan, unit),
  )
}
