import ./test_plans { any_plans }

test "each step shows its unit going just where the move says" (seed: u32) {
  plan = any_plans(seed)[each(0, 1)]
  all = moves.in_order(plan)
  var reached = Map<Unit, Place>()
  for i, move in all {
    cue = cue_after(all, i + 1)
    reached[move.unit] = move.to
    expect cue.moves_made(all) == i + 1
    for unit, place in reached { expect cue.place_of(unit, plan, all) == place }
  }
}
