// The shed and its apron, as they are at the time on the clock.
import ../rules/shed { Lane }
import ../rules/shift { Span, time_text }
import ../rules/load_list { Flight, Unit }
import ../state/clock
import ../state/hand
import ../state/work
import ./berths { Berths }
import ./layout { Piece, foot, mouth_y }
import ./piece { UnitPiece }
import ./scenery { Scenery }

pub view FloorPlan() {
  live pieces = work.list.units.map(unit => Piece {
    unit,
    place: clock.cue.place_of(unit, work.plan, work.all_moves),
  })

  <svg
    id="floor-plan"
    viewBox="0 0 920 670"
    role="group"
    aria-label="The shed at {time_text(clock.minute)}"
  >
    <Scenery/>
    for lane in Lane.all { <RollerLane lane={lane} pieces={@pieces}/> }
    for flight in work.list.flights { <Stand flight={flight}/> }
    if hand.held is some(unit) { <Berths unit={unit}/> }

    // One loop draws all the units, so each is drawn once, and glides when its place changes.
    for piece in @pieces {
      <UnitPiece piece={piece} spot={layout.spot_for(piece, @pieces)}/>
    }
  </svg>
}

view RollerLane(lane: Lane, pieces: [Piece]) {
  (top, half) = (layout.lane_top(lane), layout.lane_width(lane) / 2)
  used = pieces.filter(piece => piece.place == :lane(lane)).sum(piece => piece.unit.kind.feet)

  <g id="lane-{lane.name}" class="lane" transform="translate({layout.lane_x(lane)} 0)">
    <text class="letter" x={9 - half} y={top - 8}>{lane.letter}</text>
    <text class="used" class.over={used > lane.feet} x={half} y={top - 8}>
      "{used}/{lane.feet}′"
    </text>
    <rect class="bed" x={-half} y={top} width={2 * half} height={lane.feet * foot}/>
    <path class="rails" d="M{-half} {mouth_y}V{top}H{half}V{mouth_y}"/>
    if work.plan.night.closures.get(lane) is some(span) { <Barrier lane={lane} span={span}/> }
  </g>
}

view Barrier(lane: Lane, span: Span) {
  width = layout.lane_width(lane)

  if span.has(clock.minute) {
    <rect
      class="shut"
      x={-width / 2}
      y={layout.lane_top(lane)}
      width={width}
      height={lane.feet * foot}
    />
  }
  <text class="closed" y={mouth_y + 26}>"closed"</text>
  <text class="closed" y={mouth_y + 41}>"{time_text(span.from)}–{time_text(span.until)}"</text>
}

const half_aircraft = "M0-64C7-62 11-52 11-42V-20L62 12V20L11 6V30L7 46L26 60V65L3 60L0 66"

view Stand(flight: Flight) {
  night = work.plan.night
  has_flown = clock.minute >= night.takes_off_at(flight)
  letters = flight.title().char_count()

  <g
    class="stand tint-{flight.place}"
    class.flown={has_flown}
    transform="translate({layout.stand_x(flight)} {layout.stand_y})"
  >
    for side in [1, -1] {
      <g class="aircraft" transform="scale({side} 1)">
        <rect x="24" y="-19" width="7" height="16" rx="2"/>
        <rect x="41" y="-8" width="7" height="16" rx="2"/>
        <path d={half_aircraft}/>
        <path class="wing" d="M11-20L62 12V20L11 6Z"/>
      </g>
    }
    // A long name is fitted to the stand, so that it can't run into the next.
    <text
      class="city"
      class.long={letters > 9}
      y="88"
      textLength={if letters > 9 { min(128, letters * 9) } else { none }}
      lengthAdjust="spacingAndGlyphs"
    >
      {flight.title()}
    </text>
    <text class="stage" y="106">
      if has_flown {
        "flew at {time_text(night.takes_off_at(flight))}"
      } else if clock.minute >= night.loads_at(flight) {
        "flies at {time_text(night.takes_off_at(flight))}"
      } else {
        "loads at {time_text(night.loads_at(flight))}"
      }
    </text>
  </g>
}
