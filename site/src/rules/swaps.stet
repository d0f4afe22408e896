// Two units trading lanes: which swaps a unit is offered, and what each would do.
import ./digs
import ./fit { Misfit }
import ./plan { Plan }
import ./shed { Lane }
import ./load_list { Unit }

// A unit that wouldn't fit the lane that a swap would give it.
pub data Obstacle { unit: Unit, lane: Lane, reason: Misfit }

// `extra_moves` is what the swap would add to the plan's.
pub type Prospect = allowed(extra_moves: Int) | refused(Obstacle)

// The lanes are those that the units have before the swap.
pub data Offer { unit: Unit, lane: Lane, other: Unit, other_lane: Lane, prospect: Prospect }

pub fn swapped(plan: Plan, unit: Unit, other: Unit) -> Plan {
  lane = plan.lanes.get(unit.number) else panic("only a unit in a lane can be swapped")
  other_lane = plan.lanes.get(other.number) else panic("only a unit in a lane can be swapped")
  plan.with_lane(unit, other_lane).with_lane(other, lane)
}

// Returns none unless both units are listed, and have different lanes.
pub fn offer(plan: Plan, unit: Unit, other: Unit) -> Offer? {
  (lane, other_lane) = (try plan.lanes.get(unit.number), try plan.lanes.get(other.number))
  if lane == other_lane or not plan.units().has(unit) or not plan.units().has(other) { return none }

  // Each may need the room that the other leaves, so both are moved before either is tried.
  after = swapped(plan, unit, other)
  prospect: Prospect = if fit.refusal(after, unit, other_lane) is some(reason) {
    :refused(Obstacle { unit, lane: other_lane, reason })
  } else if fit.refusal(after, other, lane) is some(reason) {
    :refused(Obstacle { unit: other, lane, reason })
  } else {
    :allowed(digs.extra_moves(after) - digs.extra_moves(plan))
  }

  Offer { unit, lane, other, other_lane, prospect }
}

// In the margin's order, which is by flight and then by turn.
pub fn offers(plan: Plan, unit: Unit) -> List<Offer> {
  list = plan.night.list
  list.flights
    .flat_map(flight => list.loading_order(flight))
    .filter_map(other => offer(plan, unit, other))
}
