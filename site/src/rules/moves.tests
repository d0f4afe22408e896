import ./sample_night { SampleFlight }
import ./fit
import ./test_plans { all_listed, any_plans, plan_of }
import ./shed { Lane }
import ./shift { at }

test "a dig pulls out the blockers, loads the unit, and puts them back as they were" {
  moves = in_order(plan_of([(:osl_2, :c), (:znz_5, :c), (:del_2, :c)]))
  dig = moves.filter(move => move.minute == at(21, 35))
  expect dig.map(move => move.unit) == all_listed([:del_2, :znz_5, :osl_2, :znz_5, :del_2])
  expect dig.map(move => move.to)
    == [Place.aisle(:c), :aisle(:c), :aboard(SampleFlight.osl.listed()), :lane(:c), :lane(:c)]
}

// A shed that knows nothing of timetables. Its lanes are stacks, and it does as it's told.
type Shed { places: Map<Unit, Place> = Map(), stacks: Map<Lane, List<Unit>> = Map() }

fn Shed.make(edit self, move: Move) {
  expect (@places.get(move.unit) else :floor) == move.from
  if move.from is :lane(lane) { expect @stacks.get_or_insert(lane, []).pop() == move.unit }
  if move.to is :lane(lane) { @stacks.get_or_insert(lane, []).push(move.unit) }
  @places[move.unit] = move.to
}

test "drivers who follow the moves only take from a lane's mouth, and match the plan" (seed: u32) {
  plan = any_plans(seed)[each(0, 1)]
  moves = in_order(plan)
  var shed = Shed {}
  for i, move in moves {
    shed.make(move)
    if moves.get(i + 1)?.minute == move.minute { continue }
    for lane, stack in shed.stacks { expect stack == plan.units_in(lane, move.minute) }
  }

  for unit in plan.units() { expect shed.places.get(unit) == :aboard(unit.flight) }
}

test "a unit that the drivers would find no room for is listed as a conflict" (seed: u32) {
  plan = any_plans(seed)[each(0, 1)]
  var shed = Shed {}
  for move in in_order(plan) {
    shed.make(move)
    if move.purpose == :park and move.to is :lane(lane) and shed.stacks.get(lane) is some(stack) {
      if stack.sum(unit => unit.kind.feet) > lane.feet {
        expect fit.conflict(plan, move.unit) is not none
      }
    }
  }
}

test "the ledger accounts for every extra move, in order" (seed: u32) {
  plan = any_plans(seed)[each(0, 1)]
  (moves, ledger) = (in_order(plan), digs.ledger(plan))
  expect moves.count(move => move.is_extra()) == digs.extra_moves(plan)
  expect ledger.sum(dig => dig.extra_moves()) == digs.extra_moves(plan)
  pulled_out = moves.filter(move => move.purpose is :pull_out(_)).map(move => move.unit)
  expect ledger.flat_map(dig => dig.blockers) == pulled_out
}
