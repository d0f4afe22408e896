// Where she was when she opened a unit's card, so that the focus can go back there.
import browser
import ../rules/load_list { Unit }

const open_card = "#unit-card.open"

var opener: Element? = none

pub fn place_at(handle: EventHandle) {
  source = browser.event_of(handle)?.target?.as<Element>()

  // A key that's pressed in one unit's card can open another's, and she hasn't moved.
  if source?.closest(open_card) is not none { return }
  @opener = source?.closest("button, input, select, [tabindex]")
}

pub fn is_in_card() -> Bool { document.active_element?.closest(open_card) is not none }

pub action go_back(unit: Unit) {
  restart if running

  await next_draw()

  // The opener may have been drawn afresh, as "Suggest a move" always is.
  if @opener is some(place) and take_focus(document.get_element_by_id(place.id) else place) {
    return
  }

  // A unit that has just left the list has no ticket.
  _ = take_focus(document.get_element_by_id("ticket-{unit.number}") else return)
}

// Returns false if the element is gone or disabled.
fn take_focus(element: Element) -> Bool {
  element.focus(prevent_scroll: true)

  // The page only scrolls for someone who is using the keys.
  if element.matches(":focus-visible") {
    element.scroll_into_view(block: :nearest, inline: :nearest)
  }

  element.matches(":focus")
}
