// Ways for tests to write a plan by hand, or to have one generated.
import random
import ./handover { first_desk }
import ./load_list { LoadList, Unit }
import ./test_lists { any_text, list_of }
import ./night { Night }
import ./plan { Plan }
import ./sample_night { SampleUnit, sample_list }
import ./shed { Lane }
import ./shift { Span, shift_minutes }

pub fn listed(unit: SampleUnit) -> Unit { unit.listed() }

pub fn all_listed(units: [SampleUnit]) -> List<Unit> { units.map(listed) }

pub fn plan_of(lanes: [(SampleUnit, Lane)]) -> Plan {
  Plan {
    night: Night { list: sample_list },
    lanes: Map.of(lanes, ((unit, lane)) => (unit.number(), lane)),
  }
}

// A busy plan that pays no heed to the rules, on a night with delays and closed lanes. Its times
// are multiples of five minutes, as the sample's are, so that ties are common.
pub fn any_plan(seed: u32, list: LoadList = sample_list) -> Plan {
  var dice = random.new(seed), plan = Plan { night: Night { list } }
  for unit in list.units {
    if dice.below(4) > 0 {
      plan.lanes[unit.number] = Lane.all[dice.below(Lane.all.size)]
    }
  }

  for flight in list.flights {
    if dice.below(2) == 0 { plan.night.delays[flight.code] = dice.below(37) * 5 }
  }

  for lane in Lane.all {
    from = dice.below(120) * 5
    if dice.below(4) == 0 { plan.night.closures[lane] = Span { from, until: from + 60 } }
  }

  plan
}

// Such a plan for the sample night, and one for a list that's made up.
pub fn any_plans(seed: u32) -> List<Plan> {
  [any_plan(seed), any_plan(seed, list: list_of(any_text(seed)))]
}

// The opening plan with some chilled freight taken out, and many warm lanes closed, so that other
// freight competes for the cool room.
pub fn any_crowded_plan(seed: u32) -> Plan {
  var dice = random.new(seed), plan = first_desk().plan
  for unit in sample_list.units {
    if unit.is_chilled and dice.below(4) == 0 { _ = plan.lanes.swap_remove(unit.number) }
  }

  for flight in sample_list.flights {
    if dice.below(4) == 0 { plan.night.delays[flight.code] = dice.below(5) * 15 }
  }

  for lane in Lane.all {
    if dice.below(if lane.is_cool { 6 } else { 2 }) == 0 {
      plan.night.closures[lane] = Span { from: dice.below(8) * 60, until: shift_minutes }
    }
  }

  plan
}

// The same as `any_plan`, but one that the page would take. Its delays are in quarters of an hour,
// chilled freight is moved to the cool room, and pallets out of the narrow lanes.
pub fn any_suited_plan(seed: Int, list: LoadList = sample_list) -> Plan {
  var plan = any_plan(u32(seed), list: list)
  for code, minutes in copy plan.night.delays { plan.night.delays[code] = minutes / 15 * 15 }
  for unit in list.units {
    lane = plan.lanes.get(unit.number) else continue
    if unit.is_chilled {
      plan.lanes[unit.number] = [Lane.a, :b][Int(lane) % 2]
    } else if unit.kind.is_pallet and lane.is_narrow {
      plan.lanes[unit.number] = :c
    }
  }

  plan
}
