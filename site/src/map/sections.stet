// Every lane through the whole night, on one plate.
import ../rules/digs
import ../rules/fit
import ../rules/plan { Plan }
import ../rules/shed { Lane }
import ../rules/shift { time_text }
import ../state/clock
import ../state/hand
import ./strata { Stratum }

const left = 30.0
const top = 30.0
const bottom = 655.0
const lane_gap = 10.0
const foot = 2.9
const label_width = 42.0

// The minutes up to `end` are spread over `width`.
data Axis { width: F64, end: Int }

fn Axis.x(self, minute: Int) -> F64 { left + F64(min(minute, @end)) * @width / F64(@end) }

pub view Sections(plan: Plan, label: Str, width: F64 = 920.0, shows_clock: Bool = true) {
  live axis = Axis { width: width - left - 14.0, end: plan.night.last_take_off() }

  <svg class="sections" viewBox="0 0 {width} 670" role="group" aria-label={label}>
    <rect class="sheet" x="1" y="1" width={width - 2.0} height="668"/>
    for minute in 0..=@axis.end by 60 {
      <path class="meridian" d="M{@axis.x(minute)} {top}V{bottom}"/>
      <text class="hour" x={@axis.x(minute)} y="22">{time_text(minute).first_bytes(2)}</text>
    }
    for lane in Lane.all { <Section plan={plan} lane={lane} axis={@axis}/> }
    if shows_clock and clock.minute <= @axis.end {
      <path class="now" d="M{@axis.x(clock.minute)} {top}V{bottom}"/>
    }
  </svg>
}

view Section(plan: Plan, lane: Lane, axis: Axis) {
  live beds = strata.of_lane(plan, lane)

  // An overfull lane is drawn at a smaller scale, so that its overflow stays clear of the next.
  most_feet = max(lane.feet, @beds.map(bed => bed.top()).max() else 0)
  scale = foot * F64(lane.feet) / F64(most_feet)
  height = scale * F64(lane.feet)
  base = top + Lane.all[..Int(lane) + 1].sum(other => F64(other.feet) * foot + lane_gap)

  <g class="section-{lane.name}" transform="translate(0 {base})">
    <text class="letter" x="16" y={6.0 - height / 2.0}>{lane.letter}</text>
    <rect
      class="room"
      class.cool={lane.is_cool}
      x={left}
      y={-height}
      width={axis.width}
      height={height}
    />
    if plan.night.closures.get(lane) is some(span) {
      <rect
        class="shut"
        x={axis.x(span.from)}
        y={-height}
        width={axis.x(span.until) - axis.x(span.from)}
        height={height}
      />
    }
    <path class="closed-end" d="M{left} 0h{axis.width}"/>
    for bed in @beds {
      <Bed plan={plan} bed={bed} beds={@beds} axis={axis} scale={scale}/>
    }
  </g>
}

view Bed(plan: Plan, bed: Stratum, beds: [Stratum], axis: Axis, scale: F64) {
  unit = bed.unit
  is_buried = not digs.blockers(plan, unit).is_empty()
  longest = bed.longest()
  middle = F64(longest.depth) + F64(unit.kind.feet) / 2.0

  // A short stay's label runs on past its bed. With no room for that, the tint gives the flight.
  is_cramped = axis.x(bed.label_ends_at(beds) else axis.end) - axis.x(longest.from) < label_width

  <g
    class="bed tint-{unit.flight.place}"
    class.buried={is_buried}
    class.conflict={fit.conflict(plan, unit) is not none}
    class.cramped={is_cramped}
    data-tip={if is_cramped { unit.label() } else { none }}
    class.held={hand.held == unit}
    role="button"
    tabindex="-1"
    on.keydown.enter={hand.toggle(unit, event.handle)}
    on.click={hand.toggle(unit, event.handle)}
  >
    <polygon
      points={bed.corners()
        .map(((minute, feet)) => "{axis.x(minute)},{-scale * F64(feet)}")
        .join(" ")}
    />
    <text x={axis.x(longest.from) + (if is_cramped { 1.0 } else { 3.0 })} y={4.5 - scale * middle}>
      <tspan class="code">"{unit.flight.code} "</tspan>"{unit.turn}"
      if is_buried { " †" }
    </text>
  </g>
}
