import ./sample_night { SampleUnit, sample_list }
import ./desk { Desk }
import ./test_plans { any_crowded_plan, any_plan, any_plans, listed, plan_of }

test "a better spot stops a dig, and leaves the cool room free" {
  plan = plan_of([(:osl_2, :c), (:znz_5, :c), (:cai_4, :d)])
  saving = Score { chilled_at_risk: 0, unsettled: 0, extra_moves: -2 }
  expect better_spot(plan, listed(:znz_5))
    == Suggestion { unit: listed(:znz_5), lane: :e, change: saving }
  expect better_spot(plan, listed(:cai_4)) is none
}

// A slow model of "Advice" in README.md.
fn unsettled_in(plan: Plan) -> List<Unit> { plan.unparked() + fit.in_conflict(plan) }

fn rank(plan: Plan) -> (Int, Int, Int) {
  unsettled = unsettled_in(plan)
  (unsettled.count(unit => unit.is_chilled), unsettled.size, digs.extra_moves(plan))
}

fn lanes_for(plan: Plan, unit: Unit) -> List<Lane> {
  [Lane.g, :h, :c, :d, :e, :f, :a, :b].filter(lane => fit.refusal(plan, unit, lane) is none)
}

fn losers(plan: Plan, unit: Unit, lane: Lane) -> List<Unit> {
  after = plan.with_lane(unit, lane)
  hopeful = unsettled_in(plan).filter(it => it.is_chilled and not lanes_for(plan, it).is_empty())
  stranded = unsettled_in(after).filter(it => lanes_for(after, it).is_empty())
  plan.units().filter(it => not unit.is_chilled and hopeful.has(it) and stranded.has(it))
}

fn best_of(plan: Plan, unit: Unit, lanes: [Lane]) -> Lane? {
  lanes
    .filter(lane => rank(plan.with_lane(unit, lane)) < rank(plan))
    .min_by(lane => rank(plan.with_lane(unit, lane)))
}

fn expect_as_modelled(plan: Plan, unit: Unit) {
  lanes = lanes_for(plan, unit)
  advised = best_of(plan, unit, lanes.filter(lane => losers(plan, unit, lane).is_empty()))
  withheld = if advised is none { best_of(plan, unit, lanes) } else { none }
  expect better_spot(plan, unit)?.lane == advised
  expect withheld_spot(plan, unit)
    == withheld.map(lane => Withheld { lane, needed_by: losers(plan, unit, lane) })
}

test "no lane that spares chilled freight beats the advice" (seed: u32, unit: SampleUnit) {
  expect_as_modelled(any_plan(seed), unit.listed())
}

test "nor does any on a list that's made up" (seed: u32, turn: u8) {
  plan = any_plans(seed)[1]
  expect_as_modelled(plan, plan.units()[Int(turn) % plan.units().size])
}

const crowded_plans = 12

test "where freight competes for the cool room, each unit's advice is the model's" {
  plan = any_crowded_plan(u32(each(0..crowded_plans)))
  for unit in plan.units() { expect_as_modelled(plan, unit) }
}

test "those plans have a spot withheld from a settled unit, and one that two chilled units need" {
  plans = List.filled_by(crowded_plans, seed => any_crowded_plan(u32(seed)))
  expect plans.any(plan => plan.units().any(unit => {
    withheld_spot(plan, unit) is not none and not unsettled_in(plan).has(unit)
  }))

  expect plans.any(plan => plan.units().any(unit => {
    withheld_spot(plan, unit) is some(kept) and kept.needed_by.size > 1
  }))
}

test "a night that runs to time can be planned with no digging at all" {
  answer: List<(Lane, List<SampleUnit>)> = [
    (:a, [:lim_4, :cai_3, :lim_3]),
    (:b, [:osl_5, :osl_1, :del_4, :han_2, :znz_1]),
    (:c, [:osl_2, :han_5, :znz_3, :del_1, :znz_2]),
    (:d, [:del_5, :del_3, :del_2, :cai_1, :han_3, :han_1]),
    (:e, [:cai_4, :cai_2, :osl_3, :han_4, :lim_1]),
    (:f, [:znz_5, :lim_5]),
    (:g, [:cai_5, :osl_4, :znz_4]),
    (:h, [:lim_2]),
  ]
  var work = Desk(sample_list)
  for (lane, units) in answer {
    for unit in units { work.park(listed(unit), lane) }
  }

  expect score(work.plan) == Score { chilled_at_risk: 0, unsettled: 0, extra_moves: 0 }
}
