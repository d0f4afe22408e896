// The sentences in which the page explains the rules' answers.
import ./fit { Misfit }
import ./plan { Place, Plan }
import ./shed { Lane }
import ./shift { time_text }
import ./timetable { Unit, labels }

pub fn place_name(place: Place) -> Text {
  match place {
    :unbuilt => "not yet built"
    :floor => "build-up floor"
    :lane(lane) => "lane {lane.letter}"
    :aisle(_) => "aisle"
    :aboard(flight) => "{flight.city} flight"
  }
}

// Why a unit doesn't fit a lane, in words that follow its label. It serves for a refusal and for a
// conflict.
pub fn misfit(plan: Plan, unit: Unit, lane: Lane, reason: Misfit) -> Text {
  letter = lane.letter
  match reason {
    :needs_cold => "is chilled, and lane {letter} is outside the cool room."
    :too_wide => "is a pallet, and lane {letter} is only wide enough for containers."
    :closed(closure) => "waits from {plan.night.stay(unit).text()}, and lane {letter} is closed from {closure.text()}."
    :no_room(minute) => "needs {unit.kind.feet} ft, but at {time_text(minute)} lane {letter} has {room_left(plan, unit, lane, minute)}."
  }
}

fn room_left(plan: Plan, unit: Unit, lane: Lane, minute: Int) -> Text {
  others = plan.units_in(lane, minute).filter(other => other != unit)
  feet = lane.feet - others.sum(other => other.kind.feet)
  room = if feet > 0 { "only {feet} ft" } else { "none" }
  "{room} left by {labels(others)}"
}
