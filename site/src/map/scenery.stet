// The parts of the floor plan that never change.
import ./layout { foot, mouth_y, wall_y }

pub view Scenery() {
  <g aria-hidden="true">
    <Patterns/>
    <rect class="sea" x="8" y="8" width="904" height="654"/>
    for ring in 1..=4 {
      gap = ring * ring + ring
      <rect
        class="waterline"
        x={29 - gap}
        y={29 - gap}
        width={862 + 2 * gap}
        height={wall_y - 28 + 2 * gap}
        rx={gap}
        opacity={1.0 - F64(ring) * 0.19}
      />
    }
    <rect class="border" x="5" y="5" width="910" height="660"/>
    <rect class="border-ticks" x="5" y="5" width="910" height="660"/>
    <rect class="land" x="30" y="30" width="860" height={wall_y - 30}/>

    <path class="frontier" d="M234 32V{wall_y}"/>
    <text class="region" x="132" y="53">"BUILD-UP FLOOR"</text>
    <text class="note" x="132" y="70">"units without a lane wait here"</text>

    <path class="cool-room" d="M243 {mouth_y}V30H408V{mouth_y}"/>
    <text class="region" x="326" y="53">"COOL ROOM"</text>
    <Peaks/>

    <text class="region strait" x="570" y="431">"THE GREAT AISLE"</text>
    <CompassRose/>
    <ScaleOfFeet/>
  </g>
}

view Patterns() {
  <defs>
    <pattern id="rollers" width="10" height="10" y="1" patternUnits="userSpaceOnUse">
      <path class="engraving" d="M0 4H10M0 6H10"/>
    </pattern>
    <pattern id="net" width="9" height="9" patternUnits="userSpaceOnUse">
      <path class="engraving" d="M0 0L9 9M9 0L0 9"/>
    </pattern>
    <pattern id="hatching" width="7" height="7" patternUnits="userSpaceOnUse">
      <path d="M0 7L7 0" stroke="#9c2a17"/>
    </pattern>
    <pattern id="waves" width="72" height="38" patternUnits="userSpaceOnUse">
      <rect width="72" height="38" fill="#ebe1c3"/>
      <path class="engraving" d="M4 10q4-4 8 0t8 0t8 0M40 29q4-4 8 0t8 0t8 0"/>
    </pattern>
  </defs>
}

view Peaks() {
  for (x, y) in [(300, 94), (345, 92), (274, 106), (323, 108), (374, 105)] key x {
    <g transform="translate({x} {y})">
      <path class="outline" d="M-22 0L-9-15L-5-13L1-26L10-12L13-13L23 0"/>
      <path class="hachure" d="M1-26L-1-13L3-3M4-19L2-11M7-14L4-6M10-11L7-2M14-9L11-2M17-6L15-1"/>
    </g>
  }
}

view CompassRose() {
  <g transform="translate(832 94)">
    <circle class="outline" r="31"/>
    <circle class="hachure" r="27" stroke-dasharray="1 3.7"/>
    for angle in [45, 135, 225, 315, 0, 90, 180, 270] {
      length = if angle % 90 == 0 { 42 } else { 27 }
      <g transform="rotate({angle})">
        <path class="outline" d="M0 0L-6-6L0-{length}Z"/>
        <path class="solid" d="M0 0L6-6L0-{length}Z"/>
      </g>
    }
    <text class="note" y="-46">"N"</text>
  </g>
}

view ScaleOfFeet() {
  <g transform="translate(630 44)">
    <rect class="outline" width={10 * foot} height="4"/>
    for feet in 0..10 by 2 {
      <rect class="solid" x={feet * foot} width={foot} height="4"/>
    }
    <text class="note" x={5 * foot} y="19">"Scale of ten feet"</text>
  </g>
}
