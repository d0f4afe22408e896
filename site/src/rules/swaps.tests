import ./desk { Outdated }
import ./handover { first_desk }
import ./moves
import ./sample_night { SampleUnit }
import ./test_plans { all_listed, any_plans, listed, plan_of }
import ./shift { Span, at }

fn offer_of(plan: Plan, unit: SampleUnit, other: SampleUnit) -> Offer {
  offer(plan, listed(unit), listed(other)) else panic("that swap isn't offered")
}

fn refused(unit: SampleUnit, lane: Lane, reason: Misfit) -> Prospect {
  :refused(Obstacle { unit: listed(unit), lane, reason })
}

test "a unit is offered those in other lanes, in the margin's order" {
  plan = plan_of([(:han_1, :c), (:osl_2, :c), (:osl_4, :g), (:osl_3, :d), (:cai_5, :g)])
  others = offers(plan, listed(:cai_5)).map(found => found.other)
  expect others == all_listed([:osl_2, :osl_3, :han_1])
  expect offers(plan, listed(:del_3)).is_empty()
}

test "two units can swap though neither fits the other's lane until it has left" {
  var work = first_desk()
  expect fit.refusal(work.plan, listed(:osl_2), :e) is not none
  expect fit.refusal(work.plan, listed(:cai_2), :c) is not none
  work.swap(offer_of(work.plan, :osl_2, :cai_2))
  expect work.plan == first_desk().plan.with_lane(listed(:osl_2), :e).with_lane(listed(:cai_2), :c)
}

test "a swap is refused if either unit wouldn't fit, whichever one asks" {
  var work = first_desk()
  closure = Span { from: at(2, 0), until: at(3, 0) }
  work.close(:g, closure)
  (unit, other, refusal) = each(
    (SampleUnit.cai_3, SampleUnit.osl_4, refused(:cai_3, :g, :needs_cold)),
    (SampleUnit.osl_2, SampleUnit.del_3, refused(:osl_2, :g, :too_wide)),
    (SampleUnit.han_3, SampleUnit.del_3, refused(:han_3, :g, :closed(closure))),
    (SampleUnit.lim_5, SampleUnit.cai_4, refused(:lim_5, :e, :no_room(at(22, 45)))),
  )
  before = copy work
  found = each(offer_of(before.plan, unit, other), offer_of(before.plan, other, unit))
  expect found.prospect == refusal
  expect work.swap(found) fails Obstacle { .. }
  expect work == before
}

test "if neither would fit, the reason is that of the unit that asks" {
  plan = first_desk().plan
  expect offer_of(plan, :cai_3, :del_3).prospect == refused(:cai_3, :g, :needs_cold)
  expect offer_of(plan, :del_3, :cai_3).prospect == refused(:del_3, :a, :no_room(at(23, 20)))
}

test "an offer is refused once another tab has changed a unit, its lane or the cost" {
  var work = first_desk()
  shown = offer_of(work.plan, :del_3, :han_3)
  match each(0..5) {
    0 => work.unpark(listed(:han_3))
    1 => work.park(listed(:han_3), :g)
    2 => work.park(listed(:han_3), :d)
    3 => work.unpark(listed(:cai_5))
    else => work.take_list("{work.plan.night.list}".replace("00:20 Mail", "00:25 Mail"), :revision)
  }

  before = copy work
  expect work.swap(shown) fails Outdated {}
  expect work == before
}

// A slow model of "Swapping" in README.md. It has the cost, or none for a refusal.
fn modelled_cost(plan: Plan, unit: Unit, other: Unit) -> Int? {
  var after = plan
  for (moved, displaced) in [(unit, other), (other, unit)] {
    after.lanes[moved.number] = plan.lanes.get(displaced.number) else panic("it has a lane")
  }

  for moved in [unit, other] {
    lane = after.lanes.get(moved.number) else panic("it has a lane")
    if (moved.is_chilled and not lane.is_cool) or (moved.kind.is_pallet and lane.is_narrow) {
      return none
    }

    for minute in moved.built_at..after.night.leaves_at(moved) {
      is_closed = after.night.closures.get(lane) is some(span) and span.has(minute)
      if is_closed or after.units_in(lane, minute).sum(it => it.kind.feet) > lane.feet {
        return none
      }
    }
  }

  moves.in_order(after).size - moves.in_order(plan).size
}

fn cost_of(found: Offer) -> Int? {
  if found.prospect is :allowed(cost) { cost } else { none }
}

test "a unit's offers are the model's, on any list" (seed: u32, turn: u8) {
  set_time_limit(120s)
  for plan in any_plans(seed) {
    unit = plan.units()[Int(turn) % plan.units().size]
    own = plan.lanes.get(unit.number)
    others = plan.units()
      .filter(it => own is not none and plan.lanes.get(it.number) is some(lane) and lane != own)
      .sorted_by(it => (it.flight.place, it.turn))
    expect offers(plan, unit).map(found => (found.other, cost_of(found)))
      == others.map(other => (other, modelled_cost(plan, unit, other)))
  }
}
