import test_tabs { open_tab }
import ../steps { lane_of, text_of, ticket }

with test_tabs

test "a unit can be parked, and that undone, by the keys alone" {
  tab = open_tab("/")
  tab.press_in(ticket(:znz_1), "enter")
  for _ in 0..3 { tab.press("tab") }
  expect tab.is_focused("Park in lane B")
  tab.press("enter")
  tab.press("escape")
  expect lane_of(tab, :znz_1) == "in B" and tab.is_visible("Directions")
  tab.press("ctrl+z")
  expect lane_of(tab, :znz_1) == "no lane"
  tab.press("ctrl+shift+z")
  expect lane_of(tab, :znz_1) == "in B"
}

test "the other keys do what the help says" {
  tab = open_tab("/")
  tab.press("n")
  expect text_of(tab, "#time") == "21:30"
  tab.press("b")
  expect text_of(tab, "#time") == "21:00"
  tab.press("p")
  expect tab.is_visible("Pause")
  tab.press("s")
  expect text_of(tab, "#advice") == "Lane B is the best spot. It adds no moves."
  tab.press("?")
  expect tab.is_visible("Show these keys")
}

test "putting a card away returns the focus to the ticket that opened it" {
  tab = open_tab("/")
  tab.press_in(ticket(:han_5), "enter")
  if each(true, false) { tab.press("escape") } else { tab.click("Put the card away") }
  expect tab.is_visible("Directions") and tab.is_focused(ticket(:han_5))
}
