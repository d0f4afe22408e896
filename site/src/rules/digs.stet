// The ledger: which units have to be dug out, what blocks them, and what that costs.
import fields
import ./plan { Plan }
import ./shed { Lane }
import ./shift { Minute }
import ./load_list { Unit }

part proofs/digs

// A blocker is pulled out into the aisle, and then put back.
const moves_a_blocker = 2

// The blockers are in the order that they come out, starting at the lane's mouth.
pub data Dig { key unit: Unit, lane: Lane, minute: Minute, blockers: List<Unit> }
pub Dig is fields.Fields

pub fn Dig.extra_moves(self) -> Int {
  claim result == 2 * @blockers.size

  @blockers.size * moves_a_blocker
}

// When the unit's turn comes, the other is still in its lane, and went in after it.
pub spec fn is_in_the_way(plan: Plan, other: Unit, unit: Unit) -> Bool {
  plan.lanes.get(unit.number) is some(lane)
    and plan.units().has(other)
    and plan.place_of(other, plan.night.leaves_at(unit)) == :lane(lane)
    and other.built_at > unit.built_at
    and other.built_at != plan.night.leaves_at(unit)
}

pub spec fn count_in_the_way(plan: Plan, unit: Unit) -> Int {
  opaque
  plan.units().count(other => is_in_the_way(plan, other, unit))
}

// The last one in comes first, and none is listed twice.
pub spec fn is_from_the_mouth(units: [Unit]) -> Bool {
  every j in 0..units.size {
    every i in 0..j { units[i].built_at > units[j].built_at }
  }
}

pub fn blockers(plan: Plan, unit: Unit) -> List<Unit> {
  claim every other: Unit { result.has(other) == is_in_the_way(plan, other, unit) }
  claim is_from_the_mouth(result)
  claim result.size == count_in_the_way(plan, unit)

  proof count_range(plan.units(), other => is_in_the_way(plan, other, unit))
  lane = plan.lanes.get(unit.number) else return []
  due = plan.night.leaves_at(unit)
  proof count_same(
    plan.units(),
    other => is_in_the_way(plan, other, unit),
    other => unit.built_at < other.built_at < due and plan.is_in_lane(other, lane, due),
  )
  found = plan.night.list.units_where(other => {
    unit.built_at < other.built_at < due and plan.is_in_lane(other, lane, due)
  })

  found.reversed()
}

// Within a minute, a unit nearer the mouth goes first.
pub spec fn leaves_before(plan: Plan, first: Unit, second: Unit) -> Bool {
  (sooner, later) = (plan.night.leaves_at(first), plan.night.leaves_at(second))
  sooner < later or (sooner == later and first.built_at > second.built_at)
}

pub fn ledger(plan: Plan) -> List<Dig> {
  // No buried unit is left out, and no other is named.
  claim every unit in plan.units() {
    blockers(plan, unit).is_empty() or any dig in result { dig.unit == unit }
  }

  claim every dig in result {
    dig.blockers == blockers(plan, dig.unit) and not dig.blockers.is_empty()
  }

  claim every dig in result {
    plan.units().has(dig.unit)
      and plan.lanes.get(dig.unit.number) == dig.lane
      and dig.minute == plan.night.leaves_at(dig.unit)
  }

  // The digs are in the order that they happen, so none is listed twice.
  claim every j in 0..result.size {
    every i in 0..j { leaves_before(plan, result[i].unit, result[j].unit) }
  }

  // The rows add up to the total.
  claim result.sum(dig => dig.extra_moves()) == extra_moves(plan)

  var buried = plan.night.list.units_where(unit => not blockers(plan, unit).is_empty())
  spec unsorted = buried
  buried.sort_by(unit => (plan.night.leaves_at(unit), -unit.built_at))

  // The sort leaves these keys in order, and no two are the same.
  prove every j in 0..buried.size {
    every i in 0..j {
      not ((plan.night.leaves_at(buried[j]), -buried[j].built_at)
        < (plan.night.leaves_at(buried[i]), -buried[i].built_at))
    }
  }

  proof permutation_has_same_items(unsorted, buried)
  proof permutation_distinct(unsorted, buried, unit => unit.built_at)
  prove unsorted.all_distinct(unit => unit.built_at)
  prove every j in 0..buried.size {
    every i in 0..j { leaves_before(plan, buried[i], buried[j]) }
  }

  found = buried.map(unit => dig_for(plan, unit))
  prove every i in 0..found.size { found[i].unit == buried[i] }
  proof rows_add_up(plan, plan.units(), buried, found)
  prove every unit in buried {
    any dig in found { dig.unit == unit }
  }

  found
}

fn dig_for(plan: Plan, unit: Unit) -> Dig {
  lane = plan.lanes.get(unit.number) else panic("only a unit in a lane can be buried")
  Dig { unit, lane, minute: plan.night.leaves_at(unit), blockers: blockers(plan, unit) }
}

pub fn extra_moves(plan: Plan) -> Int {
  claim result == 2 * plan.units().sum(unit => count_in_the_way(plan, unit))

  plan.units().sum(unit => blockers(plan, unit).size) * moves_a_blocker
}
