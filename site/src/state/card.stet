// The unit whose card is open. hand.stet puts the card away, since that ends a drag too.
import ../rules/advice
import ../rules/load_list { Unit }
import ./bookmark
import ./notice
import ./work

pub var chosen: Unit? = none
pub var wants_advice = false

pub fn open(unit: Unit, cause: EventHandle) {
  bookmark.place_at(cause)
  @chosen = unit
  @wants_advice = false

  // The card is dozens of presses of Tab away from the margin.
  Window.focus("unit-card")
}

pub fn close() { @chosen = none }

pub fn ask_about(unit: Unit) {
  @chosen = unit
  @wants_advice = true
}

pub fn suggest_a_move(cause: EventHandle) {
  if advice.best_move(work.plan) is some(found) {
    bookmark.place_at(cause)
    ask_about(found.unit)
  } else {
    notice.show("No single move would improve this plan.")
  }
}
