// What happens to drivers who just do as the list says. These claims go by where the earlier moves
// really left each unit, and not by where the plan has it. They cover the list that the page
// prints, since `moves.in_order` is proved to carry out its plan.
import ./digs
import ./fit
import ./moves { Move, carries_out, comes_before, is_called_for }
import ./plan { Place, Plan }
import ./shed { Lane }
import ./load_list { Unit }

part proofs/drivers

// A unit starts on the build-up floor, and stays wherever it was last put.
pub spec fn place_after(made: [Move], unit: Unit) -> Place {
  latest_move(made, unit)?.to else :floor
}

spec fn latest_move(made: [Move], unit: Unit) -> Move? {
  made.last_where(move => move.unit == unit)
}

pub proof fn each_unit_is_found_where_the_list_says(plan: Plan, all: [Move], at: Int) {
  require carries_out(plan, all) and 0 <= at < all.size
  claim all[at].from == place_after(all[..at], all[at].unit)

  place_before_a_move(plan, all, at, all[at].unit)
}

// Whatever else is in the lane was built earlier, and so went in earlier and is deeper.
pub proof fn lanes_are_only_worked_from_the_mouth(
  plan: Plan,
  all: [Move],
  at: Int,
  lane: Lane,
  other: Unit,
) {
  require carries_out(plan, all) and 0 <= at < all.size
  require all[at].from == :lane(lane) or all[at].to == :lane(lane)
  require other != all[at].unit and place_after(all[..at], other) == :lane(lane)
  claim other.built_at < all[at].unit.built_at

  place_before_a_move(plan, all, at, other)
}

pub proof fn each_unit_is_loaded_once(plan: Plan, all: [Move], unit: Unit) {
  require carries_out(plan, all) and plan.units().has(unit)
  claim all.count(move => move.unit == unit and move.to is :aboard(_)) == 1
  claim place_after(all, unit) == :aboard(unit.flight)

  loading = loading_of(plan, unit)
  prove is_called_for(plan, loading) and all.has(loading)
  prove every move in all {
    (move.unit == unit and move.to is :aboard(_)) == (move == loading)
  }
}

pub proof fn each_unit_is_loaded_in_its_turn(plan: Plan, all: [Move], at: Int, other: Unit) {
  require carries_out(plan, all) and 0 <= at < all.size and all[at].to == :aboard(other.flight)
  require plan.units().has(other)
  claim all[at].minute == plan.night.leaves_at(all[at].unit)
  claim (place_after(all[..at], other) is :aboard(_)) == (other.turn < all[at].unit.turn)

  // The list leaves the other unit at its `place_before`, which is what the next lemma is about.
  place_before_a_move(plan, all, at, other)
  loads_in_turn(plan, all[at], other)
}

// Unless the unit is listed as a conflict, a driver who parks it finds room beside what's there.
pub proof fn each_unit_finds_room(plan: Plan, all: [Move], at: Int, lane: Lane) {
  require carries_out(plan, all) and 0 <= at < all.size
  require all[at].purpose == :park and all[at].to == :lane(lane)
  require fit.conflict(plan, all[at].unit) is none
  claim plan.units().sum(unit => feet_after(all[..at + 1], unit, lane)) <= lane.feet

  minute = all[at].minute
  prove every unit in plan.units() {
    feet_after(all[..at + 1], unit, lane) <= plan.feet_taken_by(unit, lane, minute)
  } by {
    place_before_a_move(plan, all, at, unit)
    if unit != all[at].unit { stays_put(all, unit, at, at + 1) }
  }

  sum_le(
    plan.units(),
    unit => feet_after(all[..at + 1], unit, lane),
    unit => plan.feet_taken_by(unit, lane, minute),
  )
}

spec fn feet_after(made: [Move], unit: Unit, lane: Lane) -> Int {
  if place_after(made, unit) == :lane(lane) { unit.kind.feet } else { 0 }
}

// Nor is a driver sent to a closed lane, except to take a unit out in the minute that it closes.
pub proof fn closed_lanes_are_left_alone(plan: Plan, move: Move, lane: Lane) {
  require is_called_for(plan, move) and (move.from == :lane(lane) or move.to == :lane(lane))
  require fit.conflict(plan, move.unit) is none
  claim if plan.night.closures.get(lane) is some(closure)
      and closure.from <= move.minute < closure.until {
    move.purpose == :load and move.minute == closure.from
  }
}
