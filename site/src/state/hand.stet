// The unit that the supervisor has in hand, by its card or by a drag. Putting it away ends both.
import ../rules/advice { Suggestion }
import ../rules/load_list { Unit }
import ./bookmark
import ./card
import ./drag
import ./placing
import ./work

pub live held = if drag.unit is not none { drag.unit } else { card.chosen }

pub fn toggle(unit: Unit, cause: EventHandle) {
  if card.chosen == unit { put_away() } else { card.open(unit, cause) }
}

pub fn put_away(returns_focus: Bool = true) {
  if returns_focus and card.chosen is some(unit) { bookmark.go_back(unit) }
  card.close()
  drag.call_off()
}

// She's busy with something else, so the focus only moves if it was in the card.
pub fn put_away_unasked() { put_away(returns_focus: bookmark.is_in_card()) }

// On another list, the unit may have another label or be gone. Undo and other tabs change it too.
task put_away_with_the_list {
  restart on work.list

  put_away_unasked()
}

pub fn take_advice(suggestion: Suggestion) {
  placing.park(suggestion.unit, suggestion.lane)
  put_away()
}
