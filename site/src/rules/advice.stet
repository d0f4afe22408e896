// How good a plan is, and what would make it better. Advice only proposes, and the desk decides.
import ./digs
import ./fit { Misfit }
import ./plan { Plan }
import ./shed { Lane }
import ./timetable { Unit }

// Lower is better. A unit is unsettled if it has no lane or is in conflict, and that counts first,
// or else an empty shed would be the best plan of all.
pub data Score { unsettled: Int, extra_moves: Int }
pub Score is Ordered

pub fn score(plan: Plan) -> Score {
  Score {
    unsettled: plan.unparked().size + fit.in_conflict(plan).size,
    extra_moves: digs.extra_moves(plan),
  }
}

// What parking a unit in a lane would do. `change` is what that would add to the plan's score.
pub type Outcome = already_there | refused(Misfit) | allowed(change: Score)

pub fn outcome(plan: Plan, unit: Unit, lane: Lane) -> Outcome {
  if plan.lanes.get(unit) == lane { return :already_there }
  if fit.refusal(plan, unit, lane) is some(misfit) { return :refused(misfit) }
  (before, after) = (score(plan), score(plan.with_lane(unit, lane)))
  :allowed(Score {
    unsettled: after.unsettled - before.unsettled,
    extra_moves: after.extra_moves - before.extra_moves,
  })
}

pub data Suggestion { unit: Unit, lane: Lane, change: Score }

const no_change = Score { unsettled: 0, extra_moves: 0 }

// The lane that would improve the plan most, or none if moving just this unit can't improve it.
pub fn better_spot(plan: Plan, unit: Unit) -> Suggestion? {
  claim if result is some(found) { found.unit == unit and fit.fits(plan, unit, found.lane) }

  var best: Suggestion? = none
  for lane in Lane.all.sorted_by(scarcity) {
    if outcome(plan, unit, lane) is :allowed(change) and change < (best?.change else no_change) {
      best = Suggestion { unit, lane, change }
    }
  }

  best
}

// Between lanes that cost the same, it's best to leave free those that other units can't do
// without.
fn scarcity(lane: Lane) -> Int {
  if lane.is_cool { 2 } else if lane.is_narrow { 0 } else { 1 }
}

pub fn best_move(plan: Plan) -> Suggestion? {
  Unit.all.filter_map(unit => better_spot(plan, unit)).min_by(found => found.change)
}
