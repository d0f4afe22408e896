// The places where a held unit can be put down. Each lane says beforehand what that would do.
import ../rules/advice
import ../rules/shed { Lane }
import ../rules/load_list { Unit }
import ../rules/words
import ../state/drag
import ../state/placing
import ../state/work
import ../views/tone { tone }
import ./layout { mouth_y, wall_y }

pub view Berths(unit: Unit) {
  <g aria-hidden="true">
    <rect
      id="build-up-floor"
      class="area"
      class.aimed={drag.target == :floor}
      x="34"
      y="34"
      width="196"
      height={wall_y - 38}
    />
    for lane in Lane.all { <Berth unit={unit} lane={lane}/> }
  </g>
}

view Berth(unit: Unit, lane: Lane) {
  live outcome = advice.outcome(work.plan, unit, lane)
  top = layout.lane_top(lane) - 30

  <g
    class="berth {tone(@outcome)}"
    transform="translate({layout.lane_x(lane)} 0)"
    role="presentation"
    on.click={placing.park(unit, lane)}
  >
    <rect
      id="berth-{lane.name}"
      class="area"
      class.aimed={drag.target == :lane(lane)}
      x="-38"
      y={top}
      width="76"
      height={mouth_y + 34 - top}
    />
    <rect class="tag" x="-35" y={mouth_y + 6} width="70" height="22"/>
    <text y={mouth_y + 22}>{words.tag(@outcome)}</text>
  </g>
}
