// The drivers' moves, in the order that they're to be made.
import ./digs
import ./plan { Place, Plan }
import ./shift { Minute }
import ./timetable { Unit }

pub type Purpose = park | pull_out(buried: Unit) | load | put_back

pub data Move { minute: Minute, unit: Unit, from: Place, to: Place, purpose: Purpose }

pub fn Move.is_extra(self) -> Bool { @purpose is :pull_out(_) | :put_back }

// Within a minute, units leave before others are parked, and one nearer its lane's mouth leaves
// first. The sort is stable, so the moves of a dig stay together and in order.
pub fn in_order(plan: Plan) -> List<Move> {
  claim every i in 1..result.size { result[i - 1].minute <= result[i].minute }

  Unit.all.reversed()
    .flat_map(unit => moves_for(plan, unit))
    .sorted_by(move => (move.minute, move.purpose == :park))
}

fn moves_for(plan: Plan, unit: Unit) -> List<Move> {
  minute = plan.night.leaves_at(unit)
  aboard = Place.aboard(unit.flight)
  lane = plan.lanes.get(unit)
    else return [Move { minute, unit, from: :floor, to: aboard, purpose: :load }]

  (inside, outside) = (Place.lane(lane), Place.aisle(lane))
  blockers = digs.blockers(plan, unit)
  var moves: List<Move> = [
    Move { minute: unit.built_at, unit, from: :floor, to: inside, purpose: :park },
  ]
  for blocker in blockers {
    moves.push(Move { minute, unit: blocker, from: inside, to: outside, purpose: :pull_out(unit) })
  }

  moves.push(Move { minute, unit, from: inside, to: aboard, purpose: :load })
  for blocker in reverse blockers {
    moves.push(Move { minute, unit: blocker, from: outside, to: inside, purpose: :put_back })
  }

  moves
}
