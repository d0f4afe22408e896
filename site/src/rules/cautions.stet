// The moves before which a driver has to ask.
import ./fit
import ./moves { Move }
import ./plan { Plan }

pub table Caution | remark: Str {
  conflict        | "Conflict: ask first"
  closed_lane     | "Lane closed: ask first"
}

pub fn caution(plan: Plan, move: Move) -> Caution? {
  claim (result == :conflict)
    == (move.purpose == :park and fit.conflict(plan, move.unit) is not none)

  // No driver is sent to a closed lane without asking, except to load in the minute that it closes.
  claim every lane, closure in plan.night.closures {
    if (move.from == :lane(lane) or move.to == :lane(lane))
        and closure.from <= move.minute < closure.until {
      result is not none or (move.purpose == :load and move.minute == closure.from)
    }
  }

  // There are no false alarms.
  claim if result == :closed_lane {
    any lane, closure in plan.night.closures {
      (move.from == :lane(lane) or move.to == :lane(lane))
        and closure.from <= move.minute < closure.until
        and (move.purpose != :load or move.minute > closure.from)
    }
  }

  if move.purpose == :park and fit.conflict(plan, move.unit) is not none { return :conflict }
  for place in [move.from, move.to] {
    :lane(lane) = place else continue
    closure = plan.night.closures.get(lane) else continue
    is_last_out = move.purpose == :load and move.minute == closure.from
    if closure.has(move.minute) and not is_last_out { return :closed_lane }
  }

  none
}
