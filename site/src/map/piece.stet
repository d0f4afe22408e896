// A unit on the floor plan.
import ../rules/shift { time_text }
import ../rules/words
import ../state/drag
import ../state/hand
import ../state/work
import ./layout { Piece, Spot }

// A piece that's any shorter has no room for a second line.
const two_lines = 40

// On one that's any shorter, a snowflake of full size would hide the turn.
const room_for_a_flake = 28

pub view UnitPiece(piece: Piece, spot: Spot) {
  unit = piece.unit
  (left, top) = (-spot.width / 2, -spot.height / 2)
  is_tall = spot.height >= two_lines

  <g
    id="piece-{unit.number}"
    class="piece tint-{unit.flight.place}"
    class.unbuilt={piece.place == :unbuilt}
    class.buried={work.buried.has(unit)}
    class.conflict={work.in_conflict.has(unit)}
    class.held={hand.held == unit}
    style.transform="translate({spot.x}px, {spot.y}px)"
    role="button"
    tabindex="-1"
    aria-label="{unit.label()}: {words.place_name(piece.place)}"
    on.pointerdown={drag.begin(unit, event, is_on_floor: piece.place is :unbuilt | :floor)}
    on.keydown.enter={hand.toggle(unit, event.handle)}
    on.click={hand.toggle(unit, event.handle)}
  >
    <rect
      class="body"
      x={left}
      y={top}
      width={spot.width}
      height={spot.height}
      rx={if unit.kind.is_pallet { 0 } else { spot.width / 7 }}
    />
    if unit.kind.is_pallet {
      <rect class="net" x={left} y={top} width={spot.width} height={spot.height}/>
    }
    if piece.place is :aboard(_) {
      <text class="turn" y="3.5">"{unit.turn}"</text>
    } else {
      <text class="name" y={if is_tall { -2 } else { 5 }}>
        {unit.label()}
      </text>
      if is_tall {
        <text class="due" y="14">
          if work.buried.has(unit) { "† " }
          {time_text(work.plan.night.leaves_at(unit))}
        </text>
      }
      if unit.is_chilled {
        <Snowflake x={-left} y={top} is_small={spot.height < room_for_a_flake}/>
      }
    }
  </g>
}

// `x` and `y` are the piece's upper right corner.
view Snowflake(x: Int, y: Int, is_small: Bool) {
  (east, scale) = if is_small { (1, 0.75) } else { (-3, 1.0) }

  <g class="snowflake" transform="translate({x + east} {y + 3}) scale({scale})">
    <circle r="7"/>
    <path d="M0-5V5M-4.3-2.5L4.3 2.5M-4.3 2.5L4.3-2.5"/>
  </g>
}
