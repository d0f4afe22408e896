// Where things are drawn on the floor plan, in the units of its viewBox.
import ../rules/plan { Place }
import ../rules/shed { Lane }
import ../rules/load_list { Flight, Unit }

pub const foot = 10
pub const mouth_y = 366
pub const wall_y = 456
pub const stand_y = 540
const east_wall_x = 890

// A rectangle, by its middle.
pub data Spot { x: Int, y: Int, width: Int, height: Int }

pub table lane_x(lane: Lane) -> Int {
  :a => 286
  :b => 364
  :c => 456
  :d => 536
  :e => 616
  :f => 696
  :g => 772
  :h => 846
}

pub fn lane_width(lane: Lane) -> Int {
  if lane.is_narrow { 58 } else { 70 }
}

pub fn lane_top(lane: Lane) -> Int { mouth_y - lane.feet * foot }

pub fn stand_x(flight: Flight) -> Int { 100 + (flight.place - 1) * 144 }

pub data Piece { key unit: Unit, place: Place }

// `pieces` has every unit, in the order that they're built.
pub fn spot_for(piece: Piece, pieces: [Piece]) -> Spot {
  unit = piece.unit
  together = pieces.filter(other => other.place == piece.place).map(other => other.unit)
  match piece.place {
    :unbuilt | :floor =>
      on_floor(pieces.count(other => other.unit.built_at < unit.built_at), pieces.size)
    :lane(lane) => in_lane(unit, lane, together)
    :aisle(lane) => in_aisle(unit, lane, together)
    :aboard(flight) => aboard(unit, flight, pieces.count(other => other.unit.flight == flight))
  }
}

// Each unit has a bay of its own, and those that are built first are nearest the aisle. A long list
// has shallower bays.
fn on_floor(bay: Int, bays: Int) -> Spot {
  pitch = min(36, 360 / bays.ceil_div(3))
  Spot {
    x: 70 + bay % 3 * 62,
    y: 444 - pitch / 2 - bay / 3 * pitch,
    width: 56,
    height: min(29, pitch - 3),
  }
}

// A full load is packed closer, and further into the nose.
fn aboard(unit: Unit, flight: Flight, load: Int) -> Spot {
  (nose, pitch) = if load > 6 { (60, 12) } else { (48, 14) }
  Spot { x: stand_x(flight), y: stand_y - nose + unit.turn * pitch, width: 14, height: 12 }
}

// An overfull lane spills into the aisle. Its units are only squeezed if they'd go through the
// wall.
fn in_lane(unit: Unit, lane: Lane, together: [Unit]) -> Spot {
  total = together.sum(other => other.kind.feet)
  behind = together.filter(other => other.built_at < unit.built_at).sum(other => other.kind.feet)
  length = min(total * foot, wall_y - 4 - lane_top(lane))
  height = unit.kind.feet * length / total
  Spot {
    x: lane_x(lane),
    y: lane_top(lane) + behind * length / total + height / 2,
    width: if unit.kind.is_pallet { 64 } else { 52 },
    height: height - min(4, height / 4),
  }
}

// Blockers line up along the aisle, on the side that has more room, and leave the mouth clear.
fn in_aisle(unit: Unit, lane: Lane, together: [Unit]) -> Spot {
  position = 1 + together.count(other => other.built_at > unit.built_at)
  (west, east) = (lane_x(lane) - lane_x(:a), east_wall_x - 32 - lane_x(lane))
  offset = position * min(62, max(west, east) / together.size)
  Spot {
    x: lane_x(lane) + (if east > west { offset } else { -offset }),
    y: 426,
    width: 56,
    height: 34,
  }
}
