// The ledger: which units have to be dug out, what blocks them, and what that costs.
import fields
import ./plan { Plan }
import ./shed { Lane }
import ./shift { Minute }
import ./timetable { Unit }

// A blocker is pulled out into the aisle, and then put back.
const moves_a_blocker = 2

// The blockers are in the order that they come out, starting at the lane's mouth.
pub data Dig { key unit: Unit, lane: Lane, minute: Minute, blockers: List<Unit> }
pub Dig is fields.Fields

pub fn Dig.extra_moves(self) -> Int { @blockers.size * moves_a_blocker }

// When the unit's turn comes, the other is still in its lane, and went in after it.
pub spec fn is_in_the_way(plan: Plan, other: Unit, unit: Unit) -> Bool {
  plan.lanes.get(unit) is some(lane)
    and plan.place_of(other, plan.night.leaves_at(unit)) == :lane(lane)
    and other.built_at > unit.built_at
    and other.built_at != plan.night.leaves_at(unit)
}

pub fn blockers(plan: Plan, unit: Unit) -> List<Unit> {
  claim every other: Unit { result.has(other) == is_in_the_way(plan, other, unit) }

  lane = plan.lanes.get(unit) else return []
  due = plan.night.leaves_at(unit)
  Unit.all.reversed().filter(other => {
    unit.built_at < other.built_at < due and plan.is_in_lane(other, lane, due)
  })
}

// The digs in the order that they happen. Within a minute, a unit nearer the mouth goes first.
pub fn ledger(plan: Plan) -> List<Dig> {
  // No buried unit is left out, and no other is named.
  claim every unit: Unit {
    blockers(plan, unit).is_empty() or any dig in result { dig.unit == unit }
  }

  claim every dig in result {
    dig.blockers == blockers(plan, dig.unit) and not dig.blockers.is_empty()
  }

  var buried = Unit.all.filter(unit => not blockers(plan, unit).is_empty())
  spec unsorted = buried
  prove every unit: Unit { Unit.all[Int(unit)] == unit }

  buried.sort_by(unit => (plan.night.leaves_at(unit), -unit.built_at))
  proof permutation_has_same_items(unsorted, buried)

  found = buried.map(unit => dig_for(plan, unit))
  prove every unit in buried {
    any dig in found { dig.unit == unit }
  }

  found
}

fn dig_for(plan: Plan, unit: Unit) -> Dig {
  lane = plan.lanes.get(unit) else panic("only a unit in a lane can be buried")
  Dig { unit, lane, minute: plan.night.leaves_at(unit), blockers: blockers(plan, unit) }
}

pub fn extra_moves(plan: Plan) -> Int {
  Unit.all.sum(unit => blockers(plan, unit).size) * moves_a_blocker
}
