import ./sample_night { SampleFlight }
import ./test_plans { all_listed, any_plans, listed, plan_of }
import ./shift { Minute, at }

test "a unit is built, waits in its lane, and leaves at its turn" {
  plan = plan_of([(:osl_2, :c)])
  expect plan.place_of(listed(:osl_2), at(18, 9)) == :unbuilt
  expect plan.place_of(listed(:osl_2), at(18, 10)) == :lane(:c)
  expect plan.place_of(listed(:osl_2), at(21, 34)) == :lane(:c)
  expect plan.place_of(listed(:osl_2), at(21, 35)) == :aboard(SampleFlight.osl.listed())
  expect plan.place_of(listed(:osl_3), at(21, 35)) == :floor
}

test "a delay keeps only that flight's units waiting" {
  var plan = plan_of([(:cai_2, :c), (:osl_2, :c)])
  plan.night.delays["OSL"] = 90
  expect plan.units_in(:c, at(22, 30)) == all_listed([:osl_2, :cai_2])
  expect plan.feet_used(:c, at(22, 30)) == 20
  expect plan.units_in(:c, at(23, 4)) == all_listed([:osl_2])
  expect plan.units_in(:c, at(23, 5)).is_empty()
}

test "the places between them hold every unit once" (seed: u32, minute: Minute) {
  plan = any_plans(seed)[each(0, 1)]
  in_lanes = Lane.all.flat_map(lane => plan.units_in(lane, minute))
  elsewhere = plan.units().filter(unit => plan.place_of(unit, minute) is not :lane(_))
  expect (in_lanes + elsewhere).sorted_by(unit => unit.built_at) == plan.units()
}
