// Whether a unit fits a lane for its whole stay, and why not.
import ./plan { Plan }
import ./shed { Lane }
import ./shift { Minute, Span }
import ./timetable { Unit }

pub type Misfit = needs_cold | too_wide | closed(Span) | no_room(minute: Int)

// This is the rule as the brief gives it, minute by minute.
pub spec fn fits(plan: Plan, unit: Unit, lane: Lane) -> Bool {
  (lane.is_cool or not unit.is_chilled)
    and not (lane.is_narrow and unit.kind.is_pallet)
    and every minute in unit.built_at..plan.night.leaves_at(unit) {
      is_open(plan, lane, minute) and has_room(plan, unit, lane, minute)
    }
}

pub spec fn is_open(plan: Plan, lane: Lane, minute: Int) -> Bool {
  closure = plan.night.closures.get(lane) else return true
  minute < closure.from or minute >= closure.until
}

pub spec fn has_room(plan: Plan, unit: Unit, lane: Lane, minute: Int) -> Bool {
  others = plan.feet_used(lane, minute) - plan.feet_taken_by(unit, lane, minute)
  others + unit.kind.feet <= lane.feet
}

// Returns why the unit can't be parked in this lane, or none if it can.
pub fn refusal(plan: Plan, unit: Unit, lane: Lane) -> Misfit? {
  claim (result is none) == fits(plan, unit, lane)

  if mismatch(plan, unit, lane) is some(misfit) { return misfit }
  limit = if plan.lanes.get(unit) == lane { lane.feet } else { lane.feet - unit.kind.feet }
  :no_room(try first_minute_over(plan, lane, plan.night.stay(unit), limit))
}

// The reasons that would hold even if the lane were empty.
fn mismatch(plan: Plan, unit: Unit, lane: Lane) -> Misfit? {
  if unit.is_chilled and not lane.is_cool { return :needs_cold }
  if unit.kind.is_pallet and lane.is_narrow { return :too_wide }
  closure = try plan.night.closures.get(lane)
  if closure.overlaps(plan.night.stay(unit)) { :closed(closure) } else { none }
}

// The first minute of a span at which a lane holds more than `limit` feet. A lane only gets fuller
// when something arrives, so after the span's start, those are the only minutes to look at.
fn first_minute_over(plan: Plan, lane: Lane, span: Span, limit: Int) -> Int? {
  claim if result is some(minute) { span.has(minute) and plan.feet_used(lane, minute) > limit }
  claim if result is none {
    every minute in span.from..span.until { plan.feet_used(lane, minute) <= limit }
  }

  if plan.feet_used(lane, span.from) > limit { return span.from }
  found =
    Unit.all.first_where(unit => span.has(unit.built_at) and tips_over(plan, unit, lane, limit))
  if found is some(unit) { return unit.built_at }

  prove every minute in span.from..span.until { plan.feet_used(lane, minute) <= limit } by {
    only_arrivals_fill(plan, lane, limit, span.from, minute)
  }

  none
}

fn tips_over(plan: Plan, unit: Unit, lane: Lane, limit: Int) -> Bool {
  plan.lanes.get(unit) == lane and plan.feet_used(lane, unit.built_at) > limit
}

proof fn only_arrivals_fill(plan: Plan, lane: Lane, limit: Int, from: Minute, minute: Minute) {
  require from <= minute and plan.feet_used(lane, from) <= limit
  require every unit: Unit {
    not (from < unit.built_at <= minute and tips_over(plan, unit, lane, limit))
  }

  claim plan.feet_used(lane, minute) <= limit

  has_arrival = any unit: Unit { unit.built_at == minute and plan.lanes.get(unit) == lane }
  if minute > from and not has_arrival {
    only_arrivals_fill(plan, lane, limit, from, minute - 1)
    fewer_units_take_less(plan, plan, lane, minute, minute - 1)
  }
}

pub proof fn fewer_units_take_less(
  fewer: Plan,
  more: Plan,
  lane: Lane,
  fewer_at: Int,
  more_at: Int,
) {
  require every unit: Unit {
    if fewer.is_in_lane(unit, lane, fewer_at) { more.is_in_lane(unit, lane, more_at) }
  }

  claim fewer.feet_used(lane, fewer_at) <= more.feet_used(lane, more_at)

  sum_le(
    Unit.all,
    unit => fewer.feet_taken_by(unit, lane, fewer_at),
    unit => more.feet_taken_by(unit, lane, more_at),
  )
}

// Returns why a unit no longer fits the lane that it was given, as can happen after a delay or a
// closure. When a lane is too full, the conflict is with the unit that arrives and finds no room.
pub fn conflict(plan: Plan, unit: Unit) -> Misfit? {
  // There are no false alarms.
  claim if result is not none {
    plan.lanes.get(unit) is some(lane) and not fits(plan, unit, lane)
  }

  lane = try plan.lanes.get(unit)
  if mismatch(plan, unit, lane) is some(misfit) { return misfit }
  if tips_over(plan, unit, lane, lane.feet) { :no_room(unit.built_at) } else { none }
}

pub fn in_conflict(plan: Plan) -> List<Unit> {
  Unit.all.filter(unit => conflict(plan, unit) is not none)
}

// If no conflict is listed, then every parked unit fits for its whole stay.
pub proof fn no_conflict_is_hidden(plan: Plan, unit: Unit, lane: Lane) {
  require in_conflict(plan).is_empty() and plan.lanes.get(unit) == lane
  claim fits(plan, unit, lane)

  prove every other: Unit { conflict(plan, other) is none }
  prove every minute in unit.built_at..plan.night.leaves_at(unit) {
    plan.feet_used(lane, minute) <= lane.feet
  } by {
    only_arrivals_fill(plan, lane, lane.feet, unit.built_at, minute)
  }
}
