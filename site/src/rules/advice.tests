import ./desk { Desk }
import ./samples { any_plan, plan_of }

test "a better spot stops a dig, and leaves the cool room free" {
  plan = plan_of([(:osl_2, :c), (:znz_5, :c), (:cai_4, :d)])
  saving = Score { chilled_at_risk: 0, unsettled: 0, extra_moves: -2 }
  expect better_spot(plan, :znz_5) == Suggestion { unit: :znz_5, lane: :e, change: saving }
  expect better_spot(plan, :cai_4) is none
}

test "no lane that a unit fits beats the advice" (seed: u32, unit: Unit) {
  plan = any_plan(seed)
  advised = if better_spot(plan, unit) is some(found) {
    plan.with_lane(unit, found.lane)
  } else {
    plan
  }

  expect advised == plan or score(advised) < score(plan)
  for lane in Lane.all {
    if fit.refusal(plan, unit, lane) is none {
      expect score(advised) <= score(plan.with_lane(unit, lane))
    }
  }
}

test "a night that runs to time can be planned with no digging at all" {
  answer: List<(Lane, List<Unit>)> = [
    (:a, [:lim_4, :cai_3, :lim_3]),
    (:b, [:osl_5, :osl_1, :del_4, :han_2, :znz_1]),
    (:c, [:osl_2, :han_5, :znz_3, :del_1, :znz_2]),
    (:d, [:del_5, :del_3, :del_2, :cai_1, :han_3, :han_1]),
    (:e, [:cai_4, :cai_2, :osl_3, :han_4, :lim_1]),
    (:f, [:znz_5, :lim_5]),
    (:g, [:cai_5, :osl_4, :znz_4]),
    (:h, [:lim_2]),
  ]
  var work = Desk()
  for (lane, units) in answer {
    for unit in units { work.park(unit, lane) }
  }

  expect score(work.plan) == Score { chilled_at_risk: 0, unsettled: 0, extra_moves: 0 }
}
