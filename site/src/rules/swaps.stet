// Two units trading lanes: which swaps a unit is offered, and what each would do.
import ./digs
import ./fit { Misfit }
import ./plan { Plan }
import ./shed { Lane }
import ./load_list { Number, Unit }

// A unit that wouldn't fit the lane that a swap would give it.
pub data Obstacle { unit: Unit, lane: Lane, reason: Misfit }

// `extra_moves` is what the swap would add to the plan's.
pub type Prospect = allowed(extra_moves: Int) | refused(Obstacle)

// The lanes are those that the units have before the swap.
pub data Offer { unit: Unit, lane: Lane, other: Unit, other_lane: Lane, prospect: Prospect }

pub spec fn is_a_pair(plan: Plan, unit: Unit, other: Unit) -> Bool {
  plan.units().has(unit)
    and plan.units().has(other)
    and plan.lanes.has(unit.number)
    and plan.lanes.has(other.number)
    and plan.lanes.get(unit.number) != plan.lanes.get(other.number)
}

// Each unit has the other's lane, and nothing else differs.
pub spec fn is_swap(before: Plan, after: Plan, unit: Unit, other: Unit) -> Bool {
  identical(after.night, before.night)
    and after.lanes.get(unit.number) == before.lanes.get(other.number)
    and after.lanes.get(other.number) == before.lanes.get(unit.number)
    and every number: Number {
      number == unit.number
        or number == other.number
        or after.lanes.get(number) == before.lanes.get(number)
    }
}

pub fn swapped(plan: Plan, unit: Unit, other: Unit) -> Plan {
  claim is_swap(plan, result, unit, other)

  lane = plan.lanes.get(unit.number) else panic("only a unit in a lane can be swapped")
  other_lane = plan.lanes.get(other.number) else panic("only a unit in a lane can be swapped")
  plan.with_lane(unit, other_lane).with_lane(other, lane)
}

// A swap is allowed if, and only if, both units then fit. Its cost or its reason is true.
pub spec fn is_true(found: Offer, plan: Plan) -> Bool {
  Offer { unit, lane, other, other_lane, prospect } = found
  after = swapped(plan, unit, other)
  plan.lanes.get(unit.number) == lane
    and plan.lanes.get(other.number) == other_lane
    and match prospect {
      :allowed(cost) => fit.fits(after, unit, other_lane)
        and fit.fits(after, other, lane)
        and digs.extra_moves(after) == digs.extra_moves(plan) + cost
      :refused(obstacle) => (obstacle.unit == unit or obstacle.unit == other)
        and after.lanes.get(obstacle.unit.number) == obstacle.lane
        and not fit.fits(after, obstacle.unit, obstacle.lane)
        and fit.is_true(obstacle.reason, after, obstacle.unit, obstacle.lane)
    }
}

pub fn offer(plan: Plan, unit: Unit, other: Unit) -> Offer? {
  claim (result is not none) == is_a_pair(plan, unit, other)
  claim if result is some(found) {
    found.unit == unit and found.other == other and is_true(found, plan)
  }

  (lane, other_lane) = (try plan.lanes.get(unit.number), try plan.lanes.get(other.number))
  if lane == other_lane or not plan.units().has(unit) or not plan.units().has(other) { return none }

  // Each may need the room that the other leaves, so both are moved before either is tried.
  after = swapped(plan, unit, other)
  prospect: Prospect = if fit.refusal(after, unit, other_lane) is some(reason) {
    :refused(Obstacle { unit, lane: other_lane, reason })
  } else if fit.refusal(after, other, lane) is some(reason) {
    :refused(Obstacle { unit: other, lane, reason })
  } else {
    :allowed(digs.extra_moves(after) - digs.extra_moves(plan))
  }

  Offer { unit, lane, other, other_lane, prospect }
}

// In the margin's order, which is by flight and then by turn.
pub fn offers(plan: Plan, unit: Unit) -> List<Offer> {
  claim every found in result { offer(plan, unit, found.other) == found }
  claim every other in plan.units() {
    if is_a_pair(plan, unit, other) {
      any found in result { found.other == other }
    }
  }

  list = plan.night.list
  others = list.flights.flat_map(flight => list.loading_order(flight))
  prove every other in plan.units() { others.has(other) }

  others.filter_map(other => offer(plan, unit, other))
}

// Either unit's card allows the swap at the same cost, or else both refuse it.
pub proof fn is_the_same_from_either_card(plan: Plan, unit: Unit, other: Unit) {
  claim (offer(plan, unit, other) is none) == (offer(plan, other, unit) is none)
  claim if offer(plan, unit, other) is some(ours) and offer(plan, other, unit) is some(theirs) {
    ours.prospect == theirs.prospect
      or (ours.prospect is :refused(_) and theirs.prospect is :refused(_))
  }

  if is_a_pair(plan, unit, other) {
    same_lanes_same_answers(swapped(plan, unit, other), swapped(plan, other, unit))
  }
}

proof fn same_lanes_same_answers(first: Plan, second: Plan) {
  require identical(first.night, second.night)
  require every number: Number { first.lanes.get(number) == second.lanes.get(number) }
  claim digs.extra_moves(first) == digs.extra_moves(second)
  claim every lane: Lane {
    every minute: Int {
      first.feet_used(lane, minute) == second.feet_used(lane, minute)
    }
  }

  prove every unit in first.units() {
    digs.count_in_the_way(first, unit) == digs.count_in_the_way(second, unit)
  } by {
    unfold digs.count_in_the_way(first, unit)
    unfold digs.count_in_the_way(second, unit)
  }
}
