import ./sample_night { SampleFlight, sample_list }
import ./test_plans { all_listed, listed }
import ./digs
import ./handover { first_desk }
import ./test_lists { any_text, list_of }
import ./shift { at }

test "the opening plan has five units to park, and costs 14 extra moves" {
  work = first_desk()
  expect work.plan.unparked() == all_listed([:osl_3, :cai_1, :znz_3, :lim_1, :znz_1])
  expect digs.extra_moves(work.plan) == 14
}

test "a refused move leaves the unit in its old lane" {
  var work = first_desk()
  expect work.park(listed(:znz_5), :f) fails fit.Misfit.no_room(_)
  expect work == first_desk()
}

test "the drafts share their delays, and not their lanes" {
  var work = first_desk()
  work.open(:second)
  work.unpark(listed(:han_4))
  work.delay(SampleFlight.cai.listed(), 30)
  expect fit.conflict(work.plan_for(:first), listed(:han_4)) == :no_room(at(22, 45))
  expect fit.in_conflict(work.plan_for(:second)).is_empty()
}

fn revised(take work: Desk, line: Str, by: Str) -> Desk {
  work.revise(list_of("{work.plan.night.list}".replace(line, by)))
  work
}

test "a unit that becomes chilled loses a warm lane, and keeps a cool one" {
  var work = first_desk()
  work.open(:second)
  work.park(listed(:osl_4), :b)
  work.open(each(Draft.first, Draft.second))
  work = revised(work, "19:10 Coffee", "19:10 chilled Coffee")
  expect Draft.all.map(draft => work.plan_for(draft).lanes.get("AKE1014")) == [none, some(:b)]
}

test "a number or a flight that's dropped comes back without its lane or its delay" {
  var work = first_desk()
  work.delay(SampleFlight.han.listed(), 30)
  work = revised(revised(work, "HAN 02:15", "SGN 02:15"), "AKE1033", "AKE9999")
  work.revise(sample_list)
  expect work.plan.night.delays.is_empty()
  expect Draft.all.all(draft => not work.plan_for(draft).lanes.has("AKE1033"))
}

test "a unit or a flight that another tab has just revised away can't be parked or delayed" {
  before = revised(revised(first_desk(), "HAN 02:15", "SGN 02:15"), "19:10 Coffee", "19:10 chilled")
  var work = copy before
  expect work.park(listed(:osl_4), :g) fails Unlisted {}
  work.delay(SampleFlight.han.listed(), 30)
  expect work == before
}

test "revised work is saved and read back whole, and its own list changes nothing" (
  seed: u32,
  next: u32,
) {
  var work = Desk(list_of(any_text(seed)))
  for i, unit in copy work.plan.night.list.units {
    work.open(Draft.all[i % 3 / 2])
    work.park(unit, Lane.all[i % 8]) catch _ {}
    work.delay(unit.flight, i)
  }

  work.revise(list_of(any_text(next)))
  expect json.decode<Desk>(json.encode(work)) == work
  expect revised(work, "\n", "\n\n") == work
}
