import test_tabs { css, open_blank_tab, open_tab, wait }
import ./steps { lane_of, text_of, ticket }

with test_tabs

test "every plate fits a phone" {
  tab = open_tab("/")
  tab.resize(390, 800)
  for plate in Plate.all {
    tab.click(plate.title)
    expect not tab.overflows_horizontally(css("html"))
  }

  tab.click(ticket(:osl_3))
  card = tab.bounding_box(css("#unit-card"))
  expect card.x >= 0.0 and card.y >= 0.0 and card.y + card.height <= 800.0
}

test "the floor plan says that it scrolls on a phone, and not on a desk's screen" {
  tab = open_tab("/")
  tab.resize(390, 800)
  expect text_of(tab, "#scroll-hint") == "The floor plan scrolls sideways."
  tab.resize(1440, 900)
  expect text_of(tab, "#scroll-hint") == ""
}

test "at any width, a drawing says that it scrolls just when some of it is hidden" {
  set_time_limit(120s)
  tab = open_tab("/")
  tab.click(each("Floor plan", "Whole night"))
  for width in [320, 390, 600, 601, 640, 800, 1099, 1100, 1440] {
    tab.resize(width, 800)
    expect tab.is_visible(css("#scroll-hint")) == tab.overflows_horizontally(css(".plate"))
  }
}

test "a finger can drag a piece, and one that's interrupted moves nothing" {
  tab = open_blank_tab()
  tab.add_touch_screen()
  tab.visit("/")
  is_interrupted = each(true, false)
  tab.finger_down(css("#floor-plan"), 132.0, 282.0)
  wait(1s)
  tab.finger_move(css("#floor-plan"), 536.0, 300.0)
  if is_interrupted { tab.cancel_touch() } else { tab.finger_up() }
  expect lane_of(tab, :osl_3) == (if is_interrupted { "no lane" } else { "in D" })
  expect tab.count(css("#dragged")) == 0
}

test "whatever is pressed, the page keeps working" {
  set_time_limit(120s)
  tab = open_tab("/")
  tab.run_random_steps(150)
}

test "on a phone, opening and closing a card doesn't scroll the page" {
  tab = open_tab("/")
  tab.resize(390, 800)

  // Hovering scrolls the ticket into view, as she would have.
  tab.hover(ticket(:osl_3))
  top = tab.bounding_box(css("h1")).y
  tab.click(ticket(:osl_3))
  expect tab.bounding_box(css("h1")).y == top
  tab.click("Put the card away")
  expect tab.bounding_box(css("h1")).y == top
}
