import ./sample { SampleFlight }
import ./samples { all_listed, listed }
import ./digs
import ./handover { first_desk }
import ./shift { at }

test "the opening plan has five units to park, and costs 14 extra moves" {
  work = first_desk()
  expect work.plan.unparked() == all_listed([:osl_3, :cai_1, :znz_3, :lim_1, :znz_1])
  expect digs.extra_moves(work.plan) == 14
}

test "a refused move leaves the unit in its old lane" {
  var work = first_desk()
  expect work.park(listed(:znz_5), :f) fails fit.Misfit.no_room(_)
  expect work == first_desk()
}

test "the drafts share their delays, and not their lanes" {
  var work = first_desk()
  work.open(:second)
  work.unpark(listed(:han_4))
  work.delay(SampleFlight.cai.listed(), 30)
  expect fit.conflict(work.plan_for(:first), listed(:han_4)) == :no_room(at(22, 45))
  expect fit.in_conflict(work.plan_for(:second)).is_empty()
}
