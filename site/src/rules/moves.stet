// The drivers' moves, in the order that they're to be made.
import ./digs
import ./plan { Place, Plan }
import ./shed { Lane }
import ./shift { Minute }
import ./load_list { Unit, is_in_order_built }

part proofs/moves

pub type Purpose = park | pull_out(buried: Unit) | load | put_back(buried: Unit)

pub data Move { minute: Minute, unit: Unit, from: Place, to: Place, purpose: Purpose }

pub fn Move.is_extra(self) -> Bool { @purpose is :pull_out(_) | :put_back(_) }

// A unit is parked when it's built and loaded when its turn comes. In between, it's pulled out and
// put back for each unit that it's in the way of. One with no lane is only loaded.
pub spec fn is_called_for(plan: Plan, move: Move) -> Bool {
  unit = move.unit
  (route, leaves_at) = ((move.from, move.to), plan.night.leaves_at(move.serves()))
  if not (plan.units().has(unit) and plan.units().has(move.serves())) { return false }
  lane = plan.lanes.get(unit.number)
    else return move.purpose == :load
      and move.minute == leaves_at
      and route == (:floor, :aboard(unit.flight))

  match move.purpose {
    :park => move.minute == unit.built_at and route == (:floor, :lane(lane))
    :load => move.minute == leaves_at and route == (:lane(lane), :aboard(unit.flight))
    :pull_out(buried) => digs.is_in_the_way(plan, unit, buried)
      and move.minute == leaves_at
      and route == (:lane(lane), :aisle(lane))
    :put_back(buried) => digs.is_in_the_way(plan, unit, buried)
      and move.minute == leaves_at
      and route == (:aisle(lane), :lane(lane))
  }
}

// The unit for whose sake a move is made.
pub spec fn Move.serves(self) -> Unit {
  if @purpose is :pull_out(buried) | :put_back(buried) { buried } else { @unit }
}

// Within a minute, units leave before others are parked.
pub spec fn comes_before(first: Move, second: Move) -> Bool {
  if first.minute != second.minute { return first.minute < second.minute }
  if (first.purpose == :park) != (second.purpose == :park) { return second.purpose == :park }
  wins_tie(first, second)
}

// The unit nearer its lane's mouth is served first. Its blockers come out from the mouth inward,
// and go back the other way.
spec fn wins_tie(first: Move, second: Move) -> Bool {
  if first.serves() != second.serves() { return first.serves().built_at > second.serves().built_at }
  match (first.purpose, second.purpose) {
    (:pull_out(_), :pull_out(_)) => first.unit.built_at > second.unit.built_at
    (:put_back(_), :put_back(_)) => first.unit.built_at < second.unit.built_at
    else => stage(first.purpose) < stage(second.purpose)
  }
}

spec fn stage(purpose: Purpose) -> Int {
  match purpose {
    :park => 0
    :pull_out(_) => 1
    :load => 2
    :put_back(_) => 3
  }
}

// The list has each move that the plan calls for, once and in order, and no other.
pub spec fn carries_out(plan: Plan, moves: [Move]) -> Bool {
  (every move in moves { is_called_for(plan, move) })
    and (every move: Move {
      if is_called_for(plan, move) { moves.has(move) }
    })
    and every j in 0..moves.size {
      every i in 0..j { comes_before(moves[i], moves[j]) }
    }
}

pub fn in_order(plan: Plan) -> List<Move> {
  claim every i in 1..result.size { result[i - 1].minute <= result[i].minute }
  claim carries_out(plan, result)
  claim result.count(move => move.is_extra()) == digs.extra_moves(plan)

  by_unit = moves_by_unit(plan, plan.units())
  sorted_by_time(by_unit)
}

fn moves_by_unit(plan: Plan, units: [Unit]) -> List<Move> {
  proved require identical(units, plan.units())
  claim are_for(plan, units, result)
  claim result.count(move => move.is_extra())
    == 2 * units.sum(unit => digs.count_in_the_way(plan, unit))

  var moves = List<Move>()
  for at, unit in reverse units {
    invariant are_for(plan, units[at..], moves)
    invariant moves.count(move => move.is_extra())
      == 2 * units[at..].sum(each => digs.count_in_the_way(plan, each))

    moves += moves_for(plan, unit)
  }

  moves
}

// The sort is stable, so the moves of a dig stay together and in order.
fn sorted_by_time(moves: [Move]) -> List<Move> {
  proved require has_ties_in_order(moves)
  claim is_permutation(result, moves)
  claim every j in 0..result.size {
    every i in 0..j { comes_before(result[i], result[j]) }
  }

  moves.sorted_by(move => (move.minute, move.purpose == :park))
}

fn moves_for(plan: Plan, unit: Unit) -> List<Move> {
  proved require plan.units().has(unit)
  claim every move in result { is_called_for(plan, move) and move.serves() == unit }
  claim every move: Move {
    if is_called_for(plan, move) and move.serves() == unit { result.has(move) }
  }

  claim has_ties_in_order(result)
  claim result.count(move => move.is_extra()) == 2 * digs.count_in_the_way(plan, unit)

  minute = plan.night.leaves_at(unit)
  aboard = Place.aboard(unit.flight)
  lane = plan.lanes.get(unit.number)
    else return [Move { minute, unit, from: :floor, to: aboard, purpose: :load }]

  (inside, outside) = (Place.lane(lane), Place.aisle(lane))
  blockers = digs.blockers(plan, unit)
  park = Move { minute: unit.built_at, unit, from: :floor, to: inside, purpose: :park }
  pull_outs = blockers.map(blocker => Move {
    minute,
    unit: blocker,
    from: inside,
    to: outside,
    purpose: :pull_out(unit),
  })

  load = Move { minute, unit, from: inside, to: aboard, purpose: :load }
  put_backs = blockers.reversed().map(blocker => Move {
    minute,
    unit: blocker,
    from: outside,
    to: inside,
    purpose: :put_back(unit),
  })

  proof joining_makes_a_stay(plan, unit, lane, blockers, park, pull_outs, load, put_backs)
  [park] + pull_outs + [load] + put_backs
}
