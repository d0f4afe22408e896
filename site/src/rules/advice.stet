// How good a plan is, and what would make it better. Advice only proposes, and the desk decides.
import ./digs
import ./fit { Misfit }
import ./plan { Plan }
import ./shed { Lane }
import ./load_list { Number, Unit, is_in_order_built }

part proofs/advice

// Lower is better. A unit is unsettled if it has no lane or is in conflict, and that counts before
// moves, or else an empty shed would be the best plan of all. The chilled ones count first.
pub data Score { chilled_at_risk: Int, unsettled: Int, extra_moves: Int }
pub Score is Ordered

pub spec fn is_better(first: Score, second: Score) -> Bool {
  if first.chilled_at_risk != second.chilled_at_risk {
    first.chilled_at_risk < second.chilled_at_risk
  } else if first.unsettled != second.unsettled {
    first.unsettled < second.unsettled
  } else {
    first.extra_moves < second.extra_moves
  }
}

// The comparison of two plans goes by this too.
pub proof fn lower_is_better(first: Score, second: Score) {
  claim (first < second) == is_better(first, second)
}

pub fn score(plan: Plan) -> Score {
  claim result.chilled_at_risk == count_at_risk(plan)
  claim result.unsettled == plan.units().count(unit => is_unsettled(plan, unit))
  claim result.extra_moves == digs.extra_moves(plan)

  Score {
    chilled_at_risk: plan.units().count(unit => would_spoil(plan, unit)),
    unsettled: plan.units().count(unit => not is_settled(plan, unit)),
    extra_moves: digs.extra_moves(plan),
  }
}

pub spec fn is_unsettled(plan: Plan, unit: Unit) -> Bool {
  not plan.lanes.has(unit.number) or fit.conflict(plan, unit) is not none
}

pub fn is_settled(plan: Plan, unit: Unit) -> Bool {
  claim result == not is_unsettled(plan, unit)

  plan.lanes.has(unit.number) and fit.conflict(plan, unit) is none
}

// Chilled freight spoils if it's left unsettled.
pub spec fn is_at_risk(plan: Plan, unit: Unit) -> Bool {
  unit.is_chilled and is_unsettled(plan, unit)
}

pub spec fn count_at_risk(plan: Plan) -> Int { plan.units().count(unit => is_at_risk(plan, unit)) }

fn would_spoil(plan: Plan, unit: Unit) -> Bool {
  claim result == is_at_risk(plan, unit)

  unit.is_chilled and not is_settled(plan, unit)
}

// Whatever else is wrong with it, the plan with less chilled freight at risk is the better one.
pub proof fn chilled_comes_first(first: Plan, second: Plan) {
  claim if count_at_risk(first) < count_at_risk(second) { score(first) < score(second) }
}

// A move that she could make: to another lane, which the unit fits.
pub spec fn can_move(plan: Plan, unit: Unit, lane: Lane) -> Bool {
  plan.lanes.get(unit.number) != lane and fit.fits(plan, unit, lane)
}

pub spec fn fits_somewhere(plan: Plan, unit: Unit) -> Bool {
  any lane: Lane { fit.fits(plan, unit, lane) }
}

pub fn has_a_spot(plan: Plan, unit: Unit) -> Bool {
  claim result == fits_somewhere(plan, unit)

  Lane.all.any(lane => fit.refusal(plan, unit, lane) is none)
}

pub spec fn loses_last_spot(chilled: Unit, before: Plan, after: Plan) -> Bool {
  before.units().has(chilled)
    and is_at_risk(before, chilled)
    and fits_somewhere(before, chilled)
    and is_at_risk(after, chilled)
    and not fits_somewhere(after, chilled)
}

// The move gives other freight a chilled unit's last spot.
pub spec fn takes_last_spot(plan: Plan, unit: Unit, lane: Lane) -> Bool {
  not unit.is_chilled
    and any chilled in plan.units() { loses_last_spot(chilled, plan, plan.with_lane(unit, lane)) }
}

// The chilled units whose last spot this move would give to other freight.
fn shut_out_by(plan: Plan, unit: Unit, lane: Lane) -> List<Unit> {
  claim every other: Unit {
    result.has(other)
      == (not unit.is_chilled and loses_last_spot(other, plan, plan.with_lane(unit, lane)))
  }

  claim result.is_empty() == not takes_last_spot(plan, unit, lane)
  claim is_in_order_built(result) and (lane.is_cool or result.is_empty())

  if unit.is_chilled { return [] }
  moved = plan.with_lane(unit, lane)
  found = plan.night.list.units_where(other => {
    would_spoil(plan, other)
      and would_spoil(moved, other)
      and has_a_spot(plan, other)
      and not has_a_spot(moved, other)
  })

  proof if not lane.is_cool { warm_lanes_take_no_spot(plan, moved, unit, lane) }
  found
}

// What a move would add to the plan's score.
fn effect(plan: Plan, unit: Unit, lane: Lane) -> Score {
  spec moved = plan.with_lane(unit, lane)
  claim count_at_risk(plan) + result.chilled_at_risk == count_at_risk(moved)
  claim score(plan).unsettled + result.unsettled == score(moved).unsettled
  claim digs.extra_moves(plan) + result.extra_moves == digs.extra_moves(moved)

  (before, after) = (score(plan), score(plan.with_lane(unit, lane)))
  Score {
    chilled_at_risk: after.chilled_at_risk - before.chilled_at_risk,
    unsettled: after.unsettled - before.unsettled,
    extra_moves: after.extra_moves - before.extra_moves,
  }
}

// What parking a unit in a lane would do. `change` is what that would add to the plan's score.
pub type Outcome = already_there | refused(Misfit) | allowed(change: Score)

pub fn outcome(plan: Plan, unit: Unit, lane: Lane) -> Outcome {
  claim match result {
    :already_there => plan.lanes.get(unit.number) == lane
    :refused(reason) => plan.lanes.get(unit.number) != lane
      and not fit.fits(plan, unit, lane)
      and fit.is_true(reason, plan, unit, lane)
    :allowed(change) => can_move(plan, unit, lane) and change == effect(plan, unit, lane)
  }

  if plan.lanes.get(unit.number) == lane { return :already_there }
  if fit.refusal(plan, unit, lane) is some(misfit) { return :refused(misfit) }
  :allowed(effect(plan, unit, lane))
}

pub data Suggestion { unit: Unit, lane: Lane, change: Score }

const no_change = Score { chilled_at_risk: 0, unsettled: 0, extra_moves: 0 }

// The lanes that are searched. Advice only looks at every lane to say which one it has withheld.
type Search = sparing_chilled | every_lane

spec fn is_candidate(plan: Plan, unit: Unit, lane: Lane, search: Search) -> Bool {
  can_move(plan, unit, lane) and (search == :every_lane or not takes_last_spot(plan, unit, lane))
}

// The move is a candidate, does just what it says, and makes the plan better.
spec fn is_sound(plan: Plan, advice: Suggestion, search: Search) -> Bool {
  is_candidate(plan, advice.unit, advice.lane, search)
    and advice.change == effect(plan, advice.unit, advice.lane)
    and is_better(advice.change, no_change)
}

// No candidate for this unit is better than the advice, or than doing nothing if there's no advice.
spec fn is_unbeaten(plan: Plan, unit: Unit, advice: Suggestion?, search: Search) -> Bool {
  every lane: Lane {
    if is_candidate(plan, unit, lane, search) {
      not is_better(effect(plan, unit, lane), advice?.change else no_change)
    }
  }
}

// The lane that would improve the plan most without taking a chilled unit's last spot, or none if
// no such move of just this unit can improve it.
pub fn better_spot(plan: Plan, unit: Unit) -> Suggestion? {
  claim if result is some(found) {
    found.unit == unit and is_sound(plan, found, :sparing_chilled)
  }

  claim is_unbeaten(plan, unit, result, :sparing_chilled)

  // The cool room is only advised if it's better than every lane outside it.
  claim if result is some(found) and found.lane.is_cool {
    every lane: Lane {
      if can_move(plan, unit, lane) and not lane.is_cool {
        is_better(found.change, effect(plan, unit, lane))
      }
    }
  }

  best_spot(plan, unit, :sparing_chilled)
}

fn best_spot(plan: Plan, unit: Unit, search: Search) -> Suggestion? {
  claim if result is some(found) { found.unit == unit and is_sound(plan, found, search) }
  claim is_unbeaten(plan, unit, result, search)
  claim if result is some(found) and found.lane.is_cool {
    every lane: Lane {
      if can_move(plan, unit, lane) and not lane.is_cool {
        is_better(found.change, effect(plan, unit, lane))
      }
    }
  }

  var best: Suggestion? = none
  for at, lane in lanes_by_scarcity {
    invariant every i in 0..at {
      if is_candidate(plan, unit, lanes_by_scarcity[i], search) {
        not is_better(effect(plan, unit, lanes_by_scarcity[i]), best?.change else no_change)
      }
    }

    invariant every i in 0..at {
      if can_move(plan, unit, lanes_by_scarcity[i]) and not lanes_by_scarcity[i].is_cool {
        not is_better(effect(plan, unit, lanes_by_scarcity[i]), best?.change else no_change)
      }
    }

    if outcome(plan, unit, lane) is :allowed(change)
        and change < (best?.change else no_change)
        and (search == :every_lane or shut_out_by(plan, unit, lane).is_empty()) {
      best = Suggestion { unit, lane, change }
    }
  }

  prove every lane: Lane {
    any i in 0..lanes_by_scarcity.size { lanes_by_scarcity[i] == lane }
  }

  best
}

pub data Withheld { lane: Lane, needed_by: List<Unit> }

// If only chilled freight's need leaves a unit without advice, the lane that would have been
// advised.
pub fn withheld_spot(plan: Plan, unit: Unit) -> Withheld? {
  spec would_help = any lane: Lane {
    can_move(plan, unit, lane) and is_better(effect(plan, unit, lane), no_change)
  }

  claim (result is not none) == (would_help and better_spot(plan, unit) is none)
  claim if result is some(kept) {
    best = Suggestion { unit, lane: kept.lane, change: effect(plan, unit, kept.lane) }
    is_sound(plan, best, :every_lane) and is_unbeaten(plan, unit, best, :every_lane)
  }

  claim if result is some(kept) {
    not kept.needed_by.is_empty() and is_in_order_built(kept.needed_by) and every other: Unit {
      kept.needed_by.has(other) == loses_last_spot(other, plan, plan.with_lane(unit, kept.lane))
    }
  }

  if better_spot(plan, unit) is not none { return none }
  lane = (try best_spot(plan, unit, :every_lane)).lane
  Withheld { lane, needed_by: shut_out_by(plan, unit, lane) }
}

// The page tells her that no lane can take a unit, if it's unsettled and no spot is advised or
// withheld.
pub proof fn any_spot_is_found(plan: Plan, unit: Unit, lane: Lane) {
  require plan.units().has(unit) and is_unsettled(plan, unit) and fit.fits(plan, unit, lane)
  claim if effect(plan, unit, lane) returns _ {
    better_spot(plan, unit) is not none
      or (takes_last_spot(plan, unit, lane) and withheld_spot(plan, unit) is not none)
  }

  moved = plan.with_lane(unit, lane)
  fit.fitting_starts_no_conflict(plan, moved, unit, lane)
  fewer_are_unsettled(plan, moved, plan.units())
  fewer_are_at_risk(plan, moved, plan.units())
  prove if effect(plan, unit, lane) returns change { is_better(change, no_change) }
}

// Between lanes that cost the same, it's best to leave free those that other units can't do
// without.
fn scarcity(lane: Lane) -> Int {
  if lane.is_cool { 2 } else if lane.is_narrow { 0 } else { 1 }
}

const lanes_by_scarcity: List<Lane> = Lane.all.sorted_by(scarcity)

pub fn best_move(plan: Plan) -> Suggestion? {
  claim if result is some(found) {
    plan.units().has(found.unit)
      and is_sound(plan, found, :sparing_chilled)
      and better_spot(plan, found.unit) == found
  }

  claim every unit in plan.units() { is_unbeaten(plan, unit, result, :sparing_chilled) }

  spots = plan.units().filter_map(unit => better_spot(plan, unit))
  best = spots.min_by(found => found.change)
  prove every spot in spots { is_sound(plan, spot, :sparing_chilled) }
  prove every spot in spots { better_spot(plan, spot.unit) == spot }
  prove if best is some(found) { is_sound(plan, found, :sparing_chilled) }
  prove if best is some(found) { better_spot(plan, found.unit) == found }
  prove every spot in spots { not is_better(spot.change, best?.change else no_change) }
  prove every unit in plan.units() {
    not is_better(better_spot(plan, unit)?.change else no_change, best?.change else no_change)
  }

  prove every unit in plan.units() {
    is_unbeaten(plan, unit, better_spot(plan, unit), :sparing_chilled)
  }

  best
}

// While any chilled unit that's at risk fits a lane, the suggested move leaves fewer at risk.
pub proof fn chilled_is_saved_first(plan: Plan, unit: Unit, lane: Lane) {
  require plan.units().has(unit) and is_at_risk(plan, unit) and fit.fits(plan, unit, lane)
  claim if effect(plan, unit, lane) returns _ and best_move(plan) returns best {
    best is some(found)
      and if effect(plan, found.unit, found.lane) returns _ {
        count_at_risk(plan.with_lane(found.unit, found.lane)) < count_at_risk(plan)
      }
  }

  moved = plan.with_lane(unit, lane)
  fit.fitting_starts_no_conflict(plan, moved, unit, lane)
  fewer_are_at_risk(plan, moved, plan.units())
  prove is_candidate(plan, unit, lane, :sparing_chilled)
  prove if effect(plan, unit, lane) returns change { change.chilled_at_risk < 0 }
  prove if effect(plan, unit, lane) returns _ and best_move(plan) returns best {
    best is some(found) and found.change.chilled_at_risk < 0
  }
}
