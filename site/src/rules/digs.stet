// The ledger: which units have to be dug out, what blocks them, and what that costs.
import fields
import ./plan { Plan }
import ./shed { Lane }
import ./shift { Minute }
import ./timetable { Unit }

// A blocker is pulled out into the aisle, and then put back.
const moves_a_blocker = 2

// The blockers are in the order that they come out, starting at the lane's mouth.
pub data Dig { key unit: Unit, lane: Lane, minute: Minute, blockers: List<Unit> }
pub Dig is fields.Fields

pub fn Dig.extra_moves(self) -> Int { @blockers.size * moves_a_blocker }

// When the unit's turn comes, the other is still in its lane, and went in after it.
pub spec fn is_in_the_way(plan: Plan, other: Unit, unit: Unit) -> Bool {
  plan.lanes.get(unit) is some(lane)
    and plan.place_of(other, plan.night.leaves_at(unit)) == :lane(lane)
    and other.built_at > unit.built_at
    and other.built_at != plan.night.leaves_at(unit)
}

pub fn blockers(plan: Plan, unit: Unit) -> List<Unit> {
  claim every other: Unit { result.has(other) == is_in_the_way(plan, other, unit) }

  lane = plan.lanes.get(unit) else return []
  due = plan.night.leaves_at(unit)
  Unit.all.reversed().filter(other => {
    unit.built_at < other.built_at < due and plan.is_in_lane(other, lane, due)
  })
}

// The digs in the order that they happen. Within a minute, a unit nearer the mouth goes first.
pub fn ledger(plan: Plan) -> List<Dig> {
  Unit.all.reversed().filter_map(unit => dig_for(plan, unit)).sorted_by(dig => dig.minute)
}

fn dig_for(plan: Plan, unit: Unit) -> Dig? {
  in_the_way = blockers(plan, unit)
  if in_the_way.is_empty() { return none }
  Dig {
    unit,
    lane: try plan.lanes.get(unit),
    minute: plan.night.leaves_at(unit),
    blockers: in_the_way,
  }
}

pub fn extra_moves(plan: Plan) -> Int {
  Unit.all.sum(unit => blockers(plan, unit).size) * moves_a_blocker
}
