// Wherever a card is opened from, and however it's put away, she's left where she was.
import test_tabs { BrowserTab, css, open_tab }
import ./rules/sample_night { SampleUnit }
import ./steps { choose, close_lanes, ticket }

with test_tabs

type Way = button | escape | advice

fn put_away(tab: BrowserTab, way: Way) {
  match way {
    :button => tab.click("Put the card away")
    :escape => tab.press("escape")
    :advice => {
      if tab.is_visible("Find a better spot") { tab.click("Find a better spot") }
      tab.click(css("#unit-card .primary"))
    }
  }

  expect tab.is_visible("Directions")
}

// Each kind of thing that opens a card, and whether it's still there once the advice is taken.
table Opener | plate: Str    | selector: Str                       | unit: SampleUnit | outlasts_advice: Bool {
  ticket     | "Floor plan"  | "#ticket-AKE1033"                   | :del_3           | true
  piece      | "Floor plan"  | "#piece-AKE1033"                    | :del_3           | true
  suggestion | "Floor plan"  | "#unit-card .primary"               | :znz_1           | true
  unparked   | "Floor plan"  | "#unparked .tint-2"                 | :cai_1           | false
  conflict   | "Floor plan"  | "#conflicts .tint-6"                | :han_5           | false
  buried     | "Floor plan"  | "#digs td:nth-child(2) .tint-3"     | :del_3           | false
  blocker    | "Floor plan"  | "#digs tr:nth-child(3) .tint-3"     | :del_3           | false
  bed        | "Whole night" | ".section-g .tint-3"                | :del_3           | false
  compared   | "Compare"     | "#summary-first .section-g .tint-3" | :del_3           | false
  difference | "Compare"     | "#differences .tint-1"              | :osl_3           | true
}

test "the focus returns to whatever opened the card, or to the unit's ticket if that's gone" {
  set_time_limit(240s)
  (opener, way) = (Opener.all[each(0..Opener.all.size)], Way.all[each(0..Way.all.size)])
  tab = open_tab("/")
  if opener == :conflict { close_lanes(tab, [:f]) }
  if opener == :difference {
    tab.click("Plan II")
    steps.park(tab, :osl_3, :e)
    tab.click("Plan I")
  }

  tab.click(opener.plate)
  tab.click(css(opener.selector))
  expect tab.texts(css("#unit-card h3 b")) == [opener.unit.listed().label()]
  put_away(tab, way)
  is_gone = way == :advice and not opener.outlasts_advice
  expect tab.is_focused(if is_gone { ticket(opener.unit) } else { css(opener.selector) })
}

test "after a suggestion by its key, the focus returns to where the key was pressed" {
  tab = open_tab("/")
  tab.press_in("Plan II", "s")
  put_away(tab, Way.all[each(0..Way.all.size)])
  expect tab.is_focused("Plan II")
}

test "if nothing had the focus, or what had it can't take it now, the unit's ticket gets it" {
  tab = open_tab("/")
  if each(true, false) {
    tab.type("Delay Hanoi", "+15 min")
    tab.press_in("Undo", "s")
    tab.press("ctrl+z")
    expect tab.is_disabled("Undo")
  } else {
    tab.press("s")
  }

  tab.press("escape")
  expect tab.is_focused(ticket(:znz_1))
}

test "opening another unit's card moves her place, unless it's opened from within the card" {
  tab = open_tab("/")
  choose(tab, :han_5)
  choose(tab, :del_3)
  if each(true, false) { tab.press_in("Take it out", "s") }
  tab.press("escape")
  expect tab.is_focused(ticket(:del_3))
}

test "Escape with no card open leaves the focus alone" {
  tab = open_tab("/")
  if each(true, false) {
    choose(tab, :han_5)
    tab.press("escape")
  }

  tab.press_in("Plan II", "escape")
  expect tab.is_focused("Plan II")
}

test "on a phone, the page scrolls back to her place for the keys, but not under a pointer" {
  tab = open_tab("/")
  tab.resize(390, 800)
  uses_keys = each(true, false)
  tab.click(ticket(:han_5))
  tab.click("Whole night")
  top = tab.bounding_box(css("h1")).y
  put_away(tab, if uses_keys { :escape } else { :button })
  expect tab.is_focused(ticket(:han_5))
  expect (tab.bounding_box(ticket(:han_5)).y < 800.0) == uses_keys
  expect (tab.bounding_box(css("h1")).y == top) == not uses_keys
}
