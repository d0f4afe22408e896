// A lane through the whole night, seen like beds of rock in a cliff. Time runs across, and each
// unit lies on those that went in before it.
import ../rules/plan { Plan }
import ../rules/shed { Lane }
import ../rules/load_list { Unit }

// For a while, a unit has `depth` feet of others between it and the lane's closed end.
pub data Ledge { from: Int, until: Int, depth: Int }

// There's always a ledge, and a new one each time that a unit is dug out from underneath.
pub data Stratum { key unit: Unit, ledges: List<Ledge> }

pub fn of_lane(plan: Plan, lane: Lane) -> List<Stratum> {
  units = plan.units().filter(unit => plan.lanes.get(unit.number) == lane)
  List.filled_by(units.size, i => stratum(plan, units[i], units[..i]))
}

fn stratum(plan: Plan, unit: Unit, earlier: [Unit]) -> Stratum {
  end = plan.night.leaves_at(unit)
  var ledges = List<Ledge>(), from = unit.built_at
  while from < end {
    beneath = earlier.filter(other => plan.night.leaves_at(other) > from)
    until = min(end, beneath.map(other => plan.night.leaves_at(other)).min() else end)
    ledges.push(Ledge { from, until, depth: beneath.sum(other => other.kind.feet) })
    from = until
  }

  Stratum { unit, ledges }
}

// The highest that the stratum reaches, in feet, which is where it begins.
pub fn Stratum.top(self) -> Int { @ledges[0].depth + @unit.kind.feet }

// The ledge that it lies on for longest, which is where its label goes.
pub fn Stratum.longest(self) -> Ledge {
  @ledges.max_by(ledge => ledge.until - ledge.from) else panic("a stratum has a ledge")
}

// The minute at which another stratum first comes level with its label, and would hide the rest.
pub fn Stratum.label_ends_at(self, lane: [Stratum]) -> Int? {
  (own, feet) = (@longest(), @unit.kind.feet)
  lane
    .filter(other => other.unit != @unit)
    .flat_map(other => other.ledges.filter(ledge => {
      ledge.from >= own.until
        and ledge.depth < own.depth + feet / 2 + 2
        and own.depth + feet / 2 - 2 < ledge.depth + other.unit.kind.feet
    }))
    .map(ledge => ledge.from)
    .min()
}

// The corners of its outline, as minutes and feet.
pub fn Stratum.corners(self) -> List<(Int, Int)> {
  underside = @ledges.flat_map(ledge => [(ledge.from, ledge.depth), (ledge.until, ledge.depth)])
  underside + underside.reversed().map(((minute, depth)) => (minute, depth + @unit.kind.feet))
}
