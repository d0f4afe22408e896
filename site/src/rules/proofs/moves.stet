part of moves

spec fn has_ties_in_order(moves: [Move]) -> Bool {
  every j in 0..moves.size {
    every i in 0..j { wins_tie(moves[i], moves[j]) }
  }
}

// These are all the moves that serve these units, and no others.
spec fn are_for(plan: Plan, units: [Unit], moves: [Move]) -> Bool {
  has_ties_in_order(moves)
    and (every move in moves { is_called_for(plan, move) and units.has(move.serves()) })
    and every move: Move {
      if is_called_for(plan, move) and units.has(move.serves()) { moves.has(move) }
    }
}

proof fn joining_makes_a_stay(
  plan: Plan,
  unit: Unit,
  lane: Lane,
  blockers: [Unit],
  park: Move,
  pull_outs: [Move],
  load: Move,
  put_backs: [Move],
) {
  require plan.units().has(unit)
    and plan.lanes.get(unit.number) == lane
    and digs.is_from_the_mouth(blockers)
  require every other: Unit { blockers.has(other) == digs.is_in_the_way(plan, other, unit) }
  require is_called_for(plan, park) and park.unit == unit and park.purpose == :park
  require is_called_for(plan, load) and load.unit == unit and load.purpose == :load
  require pull_outs.size == blockers.size and put_backs.size == blockers.size
  require every i, move in pull_outs {
    is_called_for(plan, move) and move.unit == blockers[i] and move.purpose == :pull_out(unit)
  }

  require every i, move in put_backs {
    is_called_for(plan, move)
      and move.unit == blockers[blockers.size - 1 - i]
      and move.purpose == :put_back(unit)
  }

  spec all = [park] + pull_outs + [load] + put_backs
  claim every move in all { is_called_for(plan, move) and move.serves() == unit }
  claim every move: Move {
    if is_called_for(plan, move) and move.serves() == unit { all.has(move) }
  } by {
    // This is where each kind of move is in the list.
    if move.purpose == :park { prove all[0] == move }
    if move.purpose == :load { prove all[1 + blockers.size] == move }
    if blockers.find(move.unit) is some(i) {
      if move.purpose is :pull_out(_) { prove all[1 + i] == move }
      if move.purpose is :put_back(_) { prove all[all.size - 1 - i] == move }
    }
  }

  claim has_ties_in_order(all)
  claim all.count(move => move.is_extra()) == 2 * blockers.size
}
