import ./samples { any_plan, plan_of }
import ./shift { Minute, at }

test "a unit is built, waits in its lane, and leaves at its turn" {
  plan = plan_of([(:osl_2, :c)])
  expect plan.place_of(:osl_2, at(18, 9)) == :unbuilt
  expect plan.place_of(:osl_2, at(18, 10)) == :lane(:c)
  expect plan.place_of(:osl_2, at(21, 34)) == :lane(:c)
  expect plan.place_of(:osl_2, at(21, 35)) == :aboard(:osl)
  expect plan.place_of(:osl_3, at(21, 35)) == :floor
}

test "a delay keeps only that flight's units waiting" {
  var plan = plan_of([(:cai_2, :c), (:osl_2, :c)])
  plan.night.delays[:osl] = 90
  expect plan.units_in(:c, at(22, 30)) == [Unit.osl_2, Unit.cai_2]
  expect plan.feet_used(:c, at(22, 30)) == 20
  expect plan.units_in(:c, at(23, 4)) == [Unit.osl_2]
  expect plan.units_in(:c, at(23, 5)).is_empty()
}

test "the places between them hold every unit once" (seed: u32, minute: Minute) {
  plan = any_plan(seed)
  in_lanes = Lane.all.flat_map(lane => plan.units_in(lane, minute))
  elsewhere = Unit.all.filter(unit => plan.place_of(unit, minute) is not :lane(_))
  expect (in_lanes + elsewhere).sorted_by(unit => Int(unit)) == Unit.all
}
