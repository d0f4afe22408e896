part of drivers

spec fn loading_of(plan: Plan, unit: Unit) -> Move {
  from: Place = if plan.lanes.get(unit.number) is some(lane) { :lane(lane) } else { :floor }
  Move { minute: plan.night.leaves_at(unit), unit, from, to: :aboard(unit.flight), purpose: :load }
}

spec fn parking_of(unit: Unit, lane: Lane) -> Move {
  Move { minute: unit.built_at, unit, from: :floor, to: :lane(lane), purpose: :park }
}

spec fn pulling_out(plan: Plan, unit: Unit, lane: Lane, buried: Unit) -> Move {
  minute = plan.night.leaves_at(buried)
  Move { minute, unit, from: :lane(lane), to: :aisle(lane), purpose: :pull_out(buried) }
}

spec fn putting_back(plan: Plan, unit: Unit, lane: Lane, buried: Unit) -> Move {
  minute = plan.night.leaves_at(buried)
  Move { minute, unit, from: :aisle(lane), to: :lane(lane), purpose: :put_back(buried) }
}

// Where a unit is just before a move, worked out without the list.
spec fn place_before(plan: Plan, next: Move, unit: Unit) -> Place {
  if comes_before(loading_of(plan, unit), next) { return :aboard(unit.flight) }
  lane = plan.lanes.get(unit.number) else return :floor
  if not comes_before(parking_of(unit, lane), next) { return :floor }
  is_out = digs.is_in_the_way(plan, unit, next.serves())
    and comes_before(pulling_out(plan, unit, lane, next.serves()), next)
    and not comes_before(putting_back(plan, unit, lane, next.serves()), next)
  if is_out { :aisle(lane) } else { :lane(lane) }
}

proof fn loads_in_turn(plan: Plan, move: Move, other: Unit) {
  require is_called_for(plan, move) and plan.units().has(other) and move.to == :aboard(other.flight)
  claim (place_before(plan, move, other) is :aboard(_)) == (other.turn < move.unit.turn)
}

proof fn place_before_a_move(plan: Plan, all: [Move], at: Int, unit: Unit) {
  require carries_out(plan, all) and 0 <= at < all.size and plan.units().has(unit)
  claim place_after(all[..at], unit) == place_before(plan, all[at], unit)

  latest_move_decides(plan, all[at], unit, latest_move(all[..at], unit))
}

proof fn latest_move_decides(plan: Plan, next: Move, unit: Unit, latest: Move?) {
  require is_called_for(plan, next) and plan.units().has(unit)
  require if latest is some(made) {
    is_called_for(plan, made) and made.unit == unit and comes_before(made, next)
  }

  require every move: Move {
    if is_called_for(plan, move)
        and move.unit == unit
        and (if latest is some(made) { comes_before(made, move) }) {
      not comes_before(move, next)
    }
  }

  claim (latest?.to else :floor) == place_before(plan, next, unit)

  // Were the unit anywhere else, one of these moves would lie between its latest and the next.
  prove is_called_for(plan, loading_of(plan, unit))

  // A unit with no lane has no other moves.
  if plan.lanes.get(unit.number) is some(lane) {
    prove is_called_for(plan, parking_of(unit, lane))
    if digs.is_in_the_way(plan, unit, next.serves()) {
      prove is_called_for(plan, pulling_out(plan, unit, lane, next.serves()))
    }

    if latest is some(made) and made.purpose is :pull_out(buried) {
      prove is_called_for(plan, putting_back(plan, unit, lane, buried))
    }
  }
}

// Once a unit's moves up to some minute have been made, and no others, it's where the plan has it.
pub proof fn place_once_a_minute_is_done(
  plan: Plan,
  all: [Move],
  count: Int,
  unit: Unit,
  minute: Int,
) {
  require carries_out(plan, all) and 0 <= count <= all.size and unit.built_at <= minute
  require plan.units().has(unit)
  require every i, move in all {
    if move.unit == unit { (i < count) == (move.minute <= minute) }
  }

  claim place_after(all[..count], unit) == plan.place_of(unit, minute)

  latest = latest_move(all[..count], unit)
  prove if latest is some(made) {
    is_called_for(plan, made) and made.unit == unit and made.minute <= minute
  }

  prove every move: Move {
    if is_called_for(plan, move)
        and move.unit == unit
        and (if latest is some(made) { comes_before(made, move) }) {
      move.minute > minute
    }
  }

  prove is_called_for(plan, loading_of(plan, unit))
  if plan.lanes.get(unit.number) is some(lane) {
    prove is_called_for(plan, parking_of(unit, lane))
    if latest is some(made) and made.purpose is :pull_out(buried) {
      prove is_called_for(plan, putting_back(plan, unit, lane, buried))
    }
  }
}

pub proof fn stays_put(all: [Move], unit: Unit, from: Int, until: Int) {
  require 0 <= from <= until <= all.size and every i in from..until { all[i].unit != unit }
  claim place_after(all[..from], unit) == place_after(all[..until], unit)
}
