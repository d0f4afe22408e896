// Whether a unit fits a lane for its whole stay, and why not.
import ./plan { Plan, feet_in, feet_there }
import ./shed { Lane }
import ./shift { Minute, Span }
import ./load_list { Unit, is_in_order_built }

pub type Misfit = needs_cold | too_wide | closed(Span) | no_room(minute: Int)

// Chilled freight needs the cool room, and a pallet is too wide for a narrow lane.
pub spec fn suits(lane: Lane, unit: Unit) -> Bool {
  (lane.is_cool or not unit.is_chilled) and not (lane.is_narrow and unit.kind.is_pallet)
}

// This is the rule as SPEC.md gives it, minute by minute.
pub spec fn fits(plan: Plan, unit: Unit, lane: Lane) -> Bool {
  suits(lane, unit) and every minute in unit.built_at..plan.night.leaves_at(unit) {
    is_open(plan, lane, minute) and has_room(plan, unit, lane, minute)
  }
}

pub spec fn is_open(plan: Plan, lane: Lane, minute: Int) -> Bool {
  closure = plan.night.closures.get(lane) else return true
  minute < closure.from or minute >= closure.until
}

pub spec fn has_room(plan: Plan, unit: Unit, lane: Lane, minute: Int) -> Bool {
  others = plan.feet_used(lane, minute) - plan.feet_taken_by(unit, lane, minute)
  others + unit.kind.feet <= lane.feet
}

// What has to be so for a reason to be true.
pub spec fn is_true(reason: Misfit, plan: Plan, unit: Unit, lane: Lane) -> Bool {
  leaves_at = plan.night.leaves_at(unit)
  match reason {
    :needs_cold => unit.is_chilled and not lane.is_cool
    :too_wide => unit.kind.is_pallet and lane.is_narrow
    :closed(closure) => plan.night.closures.get(lane) == closure
      and any minute in unit.built_at..leaves_at { not is_open(plan, lane, minute) }
    :no_room(minute) => unit.built_at <= minute < leaves_at
      and not has_room(plan, unit, lane, minute)
      and every earlier in unit.built_at..minute { has_room(plan, unit, lane, earlier) }
  }
}

// Returns why the unit can't be parked in this lane, or none if it can.
pub fn refusal(plan: Plan, unit: Unit, lane: Lane) -> Misfit? {
  claim (result is none) == fits(plan, unit, lane)
  claim if result is some(reason) { is_true(reason, plan, unit, lane) }

  if mismatch(plan, unit, lane) is some(misfit) { return misfit }
  limit = if plan.lanes.get(unit.number) == lane { lane.feet } else { lane.feet - unit.kind.feet }
  :no_room(try first_minute_over(plan, lane, plan.night.stay(unit), limit))
}

// The reasons that would hold even if the lane were empty.
fn mismatch(plan: Plan, unit: Unit, lane: Lane) -> Misfit? {
  if why_unsuited(lane, unit) is some(misfit) { return misfit }
  closure = try plan.night.closures.get(lane)
  if closure.overlaps(plan.night.stay(unit)) { :closed(closure) } else { none }
}

// The reasons that would hold on any night.
pub fn why_unsuited(lane: Lane, unit: Unit) -> Misfit? {
  claim (result is none) == suits(lane, unit)

  if unit.is_chilled and not lane.is_cool { return :needs_cold }
  if unit.kind.is_pallet and lane.is_narrow { :too_wide } else { none }
}

// The first minute of a span at which a lane holds more than `limit` feet. A lane only gets fuller
// when something arrives, so after the span's start, those are the only minutes to look at.
fn first_minute_over(plan: Plan, lane: Lane, span: Span, limit: Int) -> Int? {
  claim if result is some(minute) { span.has(minute) and plan.feet_used(lane, minute) > limit }
  claim every minute in span.from..(result else span.until) {
    plan.feet_used(lane, minute) <= limit
  }

  if plan.feet_used(lane, span.from) > limit { return span.from }
  found =
    plan.units().first_where(unit => span.has(unit.built_at) and tips_over(plan, unit, lane, limit))

  spec end = found?.built_at else span.until
  prove every minute in span.from..end { plan.feet_used(lane, minute) <= limit } by {
    only_arrivals_fill(plan, lane, limit, span.from, minute)
  }

  found?.built_at
}

fn tips_over(plan: Plan, unit: Unit, lane: Lane, limit: Int) -> Bool {
  plan.lanes.get(unit.number) == lane and plan.feet_used(lane, unit.built_at) > limit
}

proof fn only_arrivals_fill(plan: Plan, lane: Lane, limit: Int, from: Minute, minute: Minute) {
  require from <= minute and plan.feet_used(lane, from) <= limit
  require every unit in plan.units() {
    not (from < unit.built_at <= minute and tips_over(plan, unit, lane, limit))
  }

  claim plan.feet_used(lane, minute) <= limit

  has_arrival = any unit in plan.units() {
    unit.built_at == minute and plan.lanes.get(unit.number) == lane
  }

  // If nothing arrives, the lane holds no more than it did a minute before.
  if minute > from and not has_arrival {
    only_arrivals_fill(plan, lane, limit, from, minute - 1)
    fewer_units_take_less(plan, plan, lane, minute, minute - 1)
  }
}

pub proof fn fewer_units_take_less(
  fewer: Plan,
  more: Plan,
  lane: Lane,
  fewer_at: Int,
  more_at: Int,
) {
  require identical(fewer.night, more.night)
  require every unit in fewer.units() {
    if fewer.is_in_lane(unit, lane, fewer_at) { more.is_in_lane(unit, lane, more_at) }
  }

  claim fewer.feet_used(lane, fewer_at) <= more.feet_used(lane, more_at)
}

// Returns why a unit no longer fits the lane that it was given, as can happen after a delay or a
// closure. When a lane is too full, the conflict is with the unit that arrives and finds no room.
pub fn conflict(plan: Plan, unit: Unit) -> Misfit? {
  // There are no false alarms.
  claim if result is some(reason) {
    plan.lanes.get(unit.number) is some(lane)
      and not fits(plan, unit, lane)
      and is_true(reason, plan, unit, lane)
  }

  // A unit that isn't in conflict suits its lane, misses any closure, and has room when it arrives.
  claim if result is none and plan.lanes.get(unit.number) is some(lane) {
    suits(lane, unit)
      and has_room(plan, unit, lane, unit.built_at)
      and every minute in unit.built_at..plan.night.leaves_at(unit) { is_open(plan, lane, minute) }
  }

  claim if result is some(:no_room(minute)) { minute == unit.built_at }

  lane = try plan.lanes.get(unit.number)
  if mismatch(plan, unit, lane) is some(misfit) { return misfit }
  if tips_over(plan, unit, lane, lane.feet) { :no_room(unit.built_at) } else { none }
}

pub fn in_conflict(plan: Plan) -> List<Unit> {
  claim every unit: Unit {
    result.has(unit) == (plan.units().has(unit) and conflict(plan, unit) is not none)
  }

  claim is_in_order_built(result)
  claim result.size == plan.units().count(unit => conflict(plan, unit) is not none)

  plan.night.list.units_where(unit => conflict(plan, unit) is not none)
}

// If no conflict is listed in a lane, then every unit in it fits for its whole stay, whatever is
// listed in other lanes.
pub proof fn no_conflict_is_hidden(plan: Plan, unit: Unit, lane: Lane) {
  require every listed in in_conflict(plan) { plan.lanes.get(listed.number) != lane }
  require plan.units().has(unit) and plan.lanes.get(unit.number) == lane
  claim fits(plan, unit, lane)

  prove every minute in unit.built_at..plan.night.leaves_at(unit) {
    plan.feet_used(lane, minute) <= lane.feet
  } by {
    only_arrivals_fill(plan, lane, lane.feet, unit.built_at, minute)
  }
}

// Nor does one conflict hide another in the same lane. If she takes out just the units that are
// listed, then all the rest fit.
pub proof fn the_rest_fit(plan: Plan, rest: Plan, unit: Unit, lane: Lane) {
  require identical(rest.night, plan.night)
    and plan.units().has(unit)
    and rest.lanes.get(unit.number) == lane
  require every other in plan.units() {
    rest.lanes.get(other.number)
      == (if in_conflict(plan).has(other) { none } else { plan.lanes.get(other.number) })
  }

  claim fits(rest, unit, lane)

  prove every other in plan.units() { conflict(rest, other) is none } by {
    if rest.lanes.get(other.number) is some(given) {
      fewer_units_take_less(rest, plan, given, other.built_at, other.built_at)
    }
  }

  no_conflict_is_hidden(rest, unit, lane)
}

// The change overfills no lane, and adds nothing to one that a delay has overfilled.
pub spec fn overfills_no_lane(before: Plan, after: Plan) -> Bool {
  every lane: Lane {
    every minute: Int {
      after.feet_used(lane, minute) <= max(lane.feet, before.feet_used(lane, minute))
    }
  }
}

// The change leaves the units that it moved out of conflict, and puts no other into one.
pub spec fn starts_no_conflict(before: Plan, after: Plan, moved: [Unit]) -> Bool {
  every unit in after.units() {
    if conflict(after, unit) is not none {
      not moved.has(unit) and conflict(before, unit) is not none
    }
  }
}

// Moving a unit to a lane that it fits ends any conflict of its own, and starts none for another.
pub proof fn fitting_starts_no_conflict(before: Plan, after: Plan, unit: Unit, lane: Lane) {
  require before.units().has(unit) and fits(before, unit, lane)
  require identical(after.night, before.night) and after.lanes.get(unit.number) == lane
  require every other in before.units() {
    other == unit or after.lanes.get(other.number) == before.lanes.get(other.number)
  }

  claim every other in before.units() {
    if conflict(after, other) is not none { other != unit and conflict(before, other) is not none }
  } by {
    if after.lanes.get(other.number) is some(given) {
      one_unit_differs(before, after, unit, given, other.built_at)
    }
  }
}

pub proof fn one_unit_differs(before: Plan, after: Plan, unit: Unit, lane: Lane, minute: Int) {
  require identical(after.night, before.night) and before.units().has(unit)
  require every other in before.units() {
    other == unit or after.lanes.get(other.number) == before.lanes.get(other.number)
  }

  claim after.feet_used(lane, minute) - after.feet_taken_by(unit, lane, minute)
    == before.feet_used(lane, minute) - before.feet_taken_by(unit, lane, minute)

  unfold feet_in(before, lane, minute)
  unfold feet_in(after, lane, minute)

  sum_differs_at(
    before.units(),
    before.units().find(unit) else 0,
    each => feet_there(before, each, lane, minute),
    each => feet_there(after, each, lane, minute),
  )
}
