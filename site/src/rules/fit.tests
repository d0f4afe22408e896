import ./test_plans { all_listed, listed, plan_of }
import ./shift { at }

test "chilled freight needs the cool room, where other freight may go too" {
  plan = plan_of([])
  expect refusal(plan, listed(:osl_5), :g) == :needs_cold
  expect refusal(plan, listed(:osl_5), :a) is none
  expect refusal(plan, listed(:osl_2), :a) is none
}

test "a narrow lane takes containers and no pallets" {
  expect refusal(plan_of([]), listed(:cai_4), :g) == :too_wide
  expect refusal(plan_of([]), listed(:cai_5), :g) is none
}

test "a unit that has room when it arrives is refused if a later one would have none" {
  plan = plan_of([(:lim_5, :e), (:han_5, :e)])
  expect refusal(plan, listed(:del_5), :e) == :no_room(at(21, 45))
}

test "a lane may be filled to its last foot" {
  expect refusal(plan_of([(:lim_5, :e)]), listed(:han_5), :e) is none
}

test "a unit may take the room of one that leaves in the same minute, until that's delayed" {
  var plan = plan_of([(:cai_4, :e), (:han_5, :e)])
  expect refusal(plan, listed(:han_4), :e) is none
  plan = plan.with_lane(listed(:han_4), :e)
  expect in_conflict(plan).is_empty()

  plan.night.delays["CAI"] = 1
  expect in_conflict(plan) == all_listed([:han_4])
  expect conflict(plan, listed(:han_4)) == :no_room(at(22, 45))
}

test "a closure only bars the units whose stay it touches" {
  closure = Span { from: at(21, 35), until: at(22, 15) }
  var plan = plan_of([(:osl_2, :c), (:osl_3, :c)])
  plan.night.closures[:c] = closure
  expect refusal(plan, listed(:del_1), :c) is none
  expect refusal(plan, listed(:znz_3), :c) == :closed(closure)
  expect in_conflict(plan) == all_listed([:osl_3])
}
