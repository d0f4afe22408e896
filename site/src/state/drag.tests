import test_tabs { BrowserTab, css, open_blank_tab, open_tab, wait }
import ../rules/sample_night { SampleUnit }
import ../steps {
  drag_to, hold_over, lane_of, newest_toast, pick, place_of, set_clock, text_of, ticket,
}

with test_tabs

test "a unit that's dragged to a lane waits there, and the clock turns to show it" {
  tab = open_tab("/")
  drag_to(tab, :lim_1, :e)
  expect lane_of(tab, :lim_1) == "in E" and place_of(tab, :lim_1) == "lane E"
  expect tab.name_of(css("#floor-plan")) == "The shed at 22:55"
  expect newest_toast(tab) == "LIM 1 waits in lane E, which adds no moves."
}

test "each lane says beforehand what a drop would do, and is right" {
  tab = open_tab("/")
  hold_over(tab, :znz_3, :d)
  expect text_of(tab, ".berth")
    == "no room / +4 moves / +2 moves / +4 moves / +6 moves / no room / +6 moves / +4 moves"

  // In lane D it buries DEL 5, and is itself buried by HAN 1.
  tab.pointer_up()
  expect text_of(tab, "#total") == "18 extra moves"
  expect newest_toast(tab) == "ZNZ 3 waits in lane D, which adds 4 moves."
}

test "a refusal says why, and disturbs nothing" {
  tab = open_tab("/")
  before = text_of(tab, ".where")
  drag_to(tab, :han_2, :h)
  expect newest_toast(tab)
    == "HAN 2 is chilled, and lane H is outside the cool room. Nothing was moved."
  drag_to(tab, :osl_3, :h)
  expect newest_toast(tab).starts_with("OSL 3 is a pallet, and lane H is only wide enough")
  drag_to(tab, :del_5, :f)
  expect newest_toast(tab)
    .starts_with("DEL 5 needs 10 ft, but at 21:45 lane F has none left by LIM 5, HAN 5.")
  expect text_of(tab, ".where") == before
  expect tab.name_of(css("#floor-plan")) == "The shed at 21:15"
}

test "a piece can be dragged out of its lane, to the build-up floor" {
  tab = open_tab("/")
  tab.point_at(css("#floor-plan"), 456.0, 116.0)
  tab.pointer_down()
  tab.point_at(css("#floor-plan"), 300.0, 400.0)
  tab.point_at(css("#floor-plan"), 130.0, 400.0)
  tab.pointer_up()
  expect place_of(tab, :osl_2) == "build-up floor"
  expect text_of(tab, "#total") == "10 extra moves"
}

test "a drag that's called off, or that ends on the apron, moves nothing" {
  tab = open_tab("/")
  hold_over(tab, :osl_3, :d)
  expect tab.is_visible(css("#dragged"))
  if each(true, false) {
    tab.press("escape")
  } else {
    tab.point_at(css("#floor-plan"), 536.0, 600.0)
  }

  tab.pointer_up()
  expect lane_of(tab, :osl_3) == "no lane"
  expect not tab.is_visible(css("#dragged")) and tab.count(css(".berth")) == 0
}

test "a unit can be clicked, and then its lane" {
  tab = open_tab("/")
  tab.click(ticket(:osl_3))
  tab.click(css("#berth-d"))
  expect lane_of(tab, :osl_3) == "in D"
}

test "a drag that begins on another plate turns to the floor plan, and can be dropped there" {
  tab = open_tab("/")
  drag_to(tab, :osl_3, :d)
  tab.click("Compare")
  tab.point_at(css("#differences .unit-name"), 10.0, 8.0)
  tab.pointer_down()
  tab.point_at(css("#total"), 5.0, 5.0)
  tab.point_at(css("#floor-plan"), 616.0, 350.0)
  tab.pointer_up()
  expect lane_of(tab, :osl_3) == "in E"
}

// DEL 4 isn't built yet, so it's drawn on the build-up floor although it has a lane.
test "a click that slips on a dotted piece doesn't take its lane away" {
  tab = open_tab("/")
  tab.point_at(css("#floor-plan"), 70.0, 210.0)
  tab.pointer_down()
  tab.point_at(css("#floor-plan"), 80.0, 210.0)
  tab.pointer_up()
  expect lane_of(tab, :del_4) == "in B"
}

// Presses the middle of a target, and moves to each of these distances east of there.
fn carry(tab: BrowserTab, source: Str, stops: [F64]) {
  tab.hover(source)
  (box, whole) = (tab.bounding_box(source), tab.bounding_box(css(".atlas")))
  (x, y) = (box.x - whole.x + box.width / 2.0, box.y - whole.y + box.height / 2.0)
  tab.pointer_down()
  for east in stops { tab.point_at(css(".atlas"), x + east, y) }
  expect tab.is_visible(css("#dragged"))
}

test "any piece that's put back where it was picked up keeps its lane" {
  set_time_limit(120s)
  tab = open_tab("/")
  set_clock(tab, 22, 0)
  wait(1s)
  before = text_of(tab, ".where")
  stops: List<F64> = if each(true, false) { [7.0] } else { [150.0, 300.0, 0.0] }
  for unit in SampleUnit.all {
    carry(tab, steps.piece(unit), stops)
    tab.pointer_up()
    expect text_of(tab, ".where") == before
  }
}

test "a slip on any name in the comparison moves nothing, whatever the map brings beneath it" {
  set_time_limit(120s)
  tab = open_tab("/")
  pick(tab, "Empty Plan I")
  tab.click("Plan II")
  before = text_of(tab, ".where")
  for row in 1..=25 {
    tab.click("Compare")
    tab.scroll_by(css("#verdict"), 0.0, 2000.0)
    carry(tab, css("#differences tbody tr:nth-child({row}) .unit-name"), [7.0])
    tab.pointer_up()
    expect text_of(tab, ".where") == before
  }
}

test "a finger that only rests on a piece moves nothing" {
  tab = open_blank_tab()
  tab.add_touch_screen()
  tab.visit("/")
  tab.finger_down(css("#floor-plan"), 70.0, 210.0)
  wait(1s)
  expect tab.is_visible(css("#dragged"))
  tab.finger_up()
  expect lane_of(tab, :del_4) == "in B"
}

test "a drop on the card doesn't reach a lane that the card hides" {
  tab = open_tab("/")
  tab.resize(1000, 600)
  tab.click(steps.piece(:cai_1))
  expect tab.bounding_box(css("#unit-card")).overlaps(tab.bounding_box(css("#berth-h")))
  carry(tab, steps.piece(:cai_1), [150.0])
  tab.point_at(css("#floor-plan"), 846.0, 350.0)
  tab.pointer_up()
  expect lane_of(tab, :cai_1) == "no lane"
}

// Moves the pointer to a point of the window.
fn point_to(tab: BrowserTab, x: F64, y: F64) {
  whole = tab.bounding_box(css(".atlas"))
  tab.point_at(css(".atlas"), x - whole.x, y - whole.y)
}

// Presses near the left end of OSL 2 in the comparison, and returns that point of the window.
fn press_in_comparison(tab: BrowserTab) -> (F64, F64) {
  tab.resize(1366, 768)
  tab.click("Plan II")
  pick(tab, "Empty Plan II")
  tab.click("Plan I")
  tab.click("Compare")
  label = css("#differences .unit-name", text: "OSL 2")
  tab.scroll_by(css("#verdict"), 0.0, tab.bounding_box(label).y - 384.0)
  box = tab.bounding_box(label)
  tab.point_at(label, 4.0, 8.0)
  tab.pointer_down()
  (box.x + 4.0, box.y + 8.0)
}

test "a name that's picked up in the comparison and put back keeps its lane" {
  tab = open_tab("/")
  (x, y) = press_in_comparison(tab)
  if each(false, true) { point_to(tab, x + 400.0, y - 100.0) }
  point_to(tab, x + 24.0, y)
  expect tab.is_visible(css("#dragged"))
  tab.pointer_up()
  expect lane_of(tab, :osl_2) == "in C †" and newest_toast(tab) == ""
}

test "it can still be carried from there to a lane, or to the rest of the build-up floor" {
  tab = open_tab("/")
  (x, y) = press_in_comparison(tab)
  point_to(tab, x + 24.0, y)
  is_to_lane = each(true, false)
  if is_to_lane {
    tab.point_at(css("#floor-plan"), 536.0, 350.0)
  } else {
    point_to(tab, x + 24.0, y - 30.0)
  }

  tab.pointer_up()
  expect newest_toast(tab)
    == (if is_to_lane {
      "OSL 2 waits in lane D, which saves 2 moves."
    } else {
      "OSL 2 now has no lane."
    })
}

test "whatever she picks a unit up by, putting it back anywhere on that moves nothing" {
  set_time_limit(240s)
  tab = open_tab("/")
  pick(tab, "Empty Plan I")
  tab.click("Plan II")
  before = text_of(tab, ".where")
  (width, height) = [(1366, 768), (1000, 600), (390, 800)][each(0..3)]
  tab.resize(width, height)
  sources: List<(Text, Text)> = [
    ("Compare", css("#differences .unit-name", text: "OSL 2")),
    ("Compare", css("#differences .unit-name", text: "LIM 2")),
    ("Compare", css("#differences .unit-name", text: "HAN 1")),
    ("Whole night", ticket(:osl_2)),
    ("Drivers' moves", ticket(:han_5)),
    ("Load list", css("#digs .unit-name", text: "LIM 5")),
    ("Floor plan", steps.piece(:osl_2)),
    ("Floor plan", steps.piece(:del_4)),
  ]
  for (plate, source) in sources {
    for (from, to) in [(0.1, 0.97), (0.9, 0.03)] {
      tab.click(plate)
      tab.hover(source)
      tab.scroll_by(source, 0.0, tab.bounding_box(source).y - F64(height / 2))
      size = tab.bounding_box(source)
      tab.point_at(source, from * size.width, 0.5 * size.height)
      box = tab.bounding_box(source)
      tab.pointer_down()
      point_to(tab, box.x + 0.5 * box.width, box.y - 100.0)
      point_to(tab, box.x + to * box.width, box.y + to * box.height)
      expect tab.is_visible(css("#dragged"))
      tab.pointer_up()
      expect text_of(tab, ".where") == before

      // Letting go on a button that's still there is a click, which opens the unit's card.
      tab.press("escape")
    }
  }
}
