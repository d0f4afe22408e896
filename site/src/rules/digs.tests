import ./test_plans { all_listed, listed, plan_of }
import ./shift { at }

test "a unit is buried by those that come later and fly later" {
  plan = plan_of([(:osl_2, :c), (:znz_5, :c), (:del_2, :c), (:cai_2, :d)])
  expect ledger(plan) == [
    Dig {
      unit: listed(:osl_2),
      lane: :c,
      minute: at(21, 35),
      blockers: all_listed([:del_2, :znz_5]),
    },
  ]
  expect extra_moves(plan) == 4
}

test "a flight's own units block each other if they're out of loading order" {
  expect extra_moves(plan_of([(:osl_2, :c), (:osl_3, :c)])) == 2
  expect extra_moves(plan_of([(:osl_4, :c), (:osl_3, :c)])) == 0
}

test "a unit that arrives in the minute another leaves doesn't block it" {
  var plan = plan_of([(:cai_4, :e), (:han_4, :e)])
  expect ledger(plan).is_empty()
  plan.night.delays["CAI"] = 1
  expect blockers(plan, listed(:cai_4)) == all_listed([:han_4])
}

test "two that leave in the same minute need no dig" {
  var plan = plan_of([(:cai_4, :c), (:osl_4, :c)])
  plan.night.delays["OSL"] = 60
  expect ledger(plan).is_empty()
  plan.night.delays["OSL"] = 61
  expect blockers(plan, listed(:cai_4)) == all_listed([:osl_4])
}
