// Swapping two units' lanes from a card.
import json
import test_tabs { BrowserTab, css, open_blank_tab, open_tab }
import ./rules/handover { first_desk }
import ./rules/sample_night { SampleUnit }
import ./rules/test_plans { listed }
import ./steps { choose, lane_of, newest_toast, open_card, rows, swap_with, swaps_listed, text_of }

with test_tabs

fn open_at_card(unit: SampleUnit) -> BrowserTab {
  tab = open_tab("/")
  choose(tab, unit)
  tab
}

test "swapping DEL 3 with HAN 3 saves 4 moves in the open plan, and is one step to undo" {
  tab = open_at_card(:del_3)
  swap_with(tab, "HAN 3 in H · saves 4 moves")
  expect newest_toast(tab) == "DEL 3 waits in lane H and HAN 3 in lane G, which saves 4 moves."
  expect lane_of(tab, :del_3) == "in H †" and lane_of(tab, :han_3) == "in G"
  expect text_of(tab, "#total") == "10 extra moves" and text_of(tab, "#unit-card h3 b") == "DEL 3"
  expect rows(tab, "digs").has("23:40 | DEL 3 in H | LIM 2 | +2")
  expect rows(tab, "digs").has("01:45 | ZNZ 4 in G | HAN 3 | +2")
  tab.click("Plan II")
  expect text_of(tab, "#total") == "14 extra moves"
  tab.click("Undo")
  expect lane_of(tab, :del_3) == "in G †" and lane_of(tab, :han_3) == "in H"
  expect tab.is_disabled("Undo")
  tab.click("Redo")
  expect lane_of(tab, :del_3) == "in H †" and lane_of(tab, :han_3) == "in G"
}

test "OSL 2 and CAI 2 can swap, though neither has room to move alone, and a reload keeps it" {
  tab = open_at_card(:osl_2)
  expect text_of(tab, "#outcome-e") == "no room"
  choose(tab, :cai_2)
  expect text_of(tab, "#outcome-c") == "no room"
  swap_with(tab, "OSL 2 in C · adds no moves")
  if each(false, true) { tab.reload() }
  expect text_of(tab, "#total") == "14 extra moves"
  expect rows(tab, "digs").has("22:35 | CAI 2 in C | DEL 2 | +2")
  tab.click("Drivers' moves")
  expect rows(tab, "moves")[0] == "1 | 18:10 | OSL 2 · PMC1012 | build-up floor | lane E |  | "
}

test "a swap that adds moves is then listed as saving them, and swapping again takes it back" {
  tab = open_at_card(:han_5)
  opening = text_of(tab, ".where")
  swap_with(tab, "CAI 2 in E · adds 2 moves")
  expect newest_toast(tab) == "HAN 5 waits in lane E and CAI 2 in lane F, which adds 2 moves."
  expect text_of(tab, "#total") == "16 extra moves"
  expect swaps_listed(tab).has("CAI 2 in F · saves 2 moves")
  tab.click("Swap")
  expect text_of(tab, ".where") == opening and text_of(tab, "#total") == "14 extra moves"
}

test "with Oslo an hour late, swapping the roses with the insulin makes room for the salmon" {
  tab = open_at_card(:osl_1)
  tab.type("Delay Oslo", "+1 h")
  expect lane_of(tab, :del_4) == "in B !" and text_of(tab, "#total") == "18 extra moves"
  swap_with(tab, "CAI 3 in A · adds no moves")
  expect lane_of(tab, :osl_1) == "in A" and lane_of(tab, :del_4) == "in B"
  expect lane_of(tab, :cai_3) == "in B †"
  expect text_of(tab, "#conflicts") == "" and text_of(tab, "#total") == "18 extra moves"
}

test "a unit with no lane has no swap, and a card lists only those in other lanes" {
  tab = open_at_card(:osl_3)
  expect tab.count(css("#swap")) == 0
  for unit in first_desk().plan.units().filter(it => it != listed(:osl_3)) {
    open_card(tab, unit.number)
    expect not swaps_listed(tab).any(line => line.starts_with("OSL 3"))
  }

  choose(tab, :del_3)
  expect swaps_listed(tab).map(line => "{line.cut_text(" · ").0}") == [
    "OSL 1 in B", "OSL 2 in C", "OSL 5 in B", "CAI 2 in E", "CAI 3 in A", "CAI 4 in E",
    "DEL 1 in D", "DEL 2 in C", "DEL 4 in B", "DEL 5 in D", "LIM 2 in H", "LIM 3 in A",
    "LIM 4 in A", "LIM 5 in F", "ZNZ 2 in C", "ZNZ 5 in C", "HAN 1 in D", "HAN 2 in B",
    "HAN 3 in H", "HAN 4 in E", "HAN 5 in F",
  ]
}

test "on a new night there's no swap until two lanes are in use" {
  tab = open_tab("/")
  steps.start_night(tab, """
    JFK 23:00 New York
    PMC40001 20:00 Machine parts
    PRA40002 21:00 Pipes
    NBO 01:00 Nairobi
    PMC40003 20:30 Tyres
    """)
  for number in ["PMC40001", "PMC40003"] {
    open_card(tab, number)
    tab.click("Park in lane C")
  }

  for number in ["PMC40001", "PMC40003"] {
    open_card(tab, number)
    expect tab.is_visible("Take it out") and tab.count(css("#swap")) == 0
  }

  open_card(tab, "PRA40002")
  tab.click("Park in lane D")
  expect text_of(tab, "#total") == "2 extra moves"
  open_card(tab, "PMC40001")
  expect swaps_listed(tab) == ["JFK 2 in D · saves 2 moves"]
  swap_with(tab, "JFK 2")
  expect text_of(tab, ".clear").starts_with("A clear passage.")
}

test "a swap that wouldn't fit says why, beforehand and in full, and disturbs nothing" {
  (unit, line, reason) = each(
    (
      SampleUnit.osl_4,
      "CAI 3 in A · G is too warm",
      "CAI 3 is chilled, and lane G is outside the cool room.",
    ),
    (
      SampleUnit.osl_2,
      "DEL 3 in G · G is too narrow",
      "OSL 2 is a pallet, and lane G is only wide enough for containers.",
    ),
    (
      SampleUnit.del_3,
      "HAN 3 in H · H is closed",
      "DEL 3 waits from 19:20 to 23:40, and lane H is closed from 21:15 to 06:00.",
    ),
    (
      SampleUnit.cai_4,
      "LIM 5 in F · no room in E",
      "LIM 5 needs 16 ft, but at 22:45 lane E has only 10 ft left by HAN 4.",
    ),
    (
      SampleUnit.lim_5,
      "DEL 2 in C · no room in C",
      "LIM 5 needs 16 ft, but at 20:00 lane C has only 10 ft left by OSL 2, ZNZ 5.",
    ),
    (
      SampleUnit.han_4,
      "ZNZ 5 in C · no room in E",
      "ZNZ 5 needs 10 ft, but at 19:40 lane E has only 8 ft left by CAI 4, CAI 2.",
    ),
  )
  tab = open_at_card(unit)
  steps.close_lanes(tab, [:h])
  saved = tab.stored(:unsent, "desk")
  swap_with(tab, line)
  expect newest_toast(tab) == "{reason} Nothing was moved."
  expect tab.count(css(".toast[data-kind=error]")) == 1 and tab.stored(:unsent, "desk") == saved
  tab.click("Undo")
  expect tab.is_disabled("Undo")
}

test "if neither unit would fit the other's lane, each card gives its own unit's reason" {
  tab = open_at_card(:del_3)
  swap_with(tab, "CAI 3 in A · no room in A")
  expect newest_toast(tab)
    == "DEL 3 needs 5 ft, but at 23:20 lane A has only 4 ft left by LIM 4, LIM 3. Nothing was moved."
  choose(tab, :cai_3)
  swap_with(tab, "DEL 3 in G · G is too warm")
  expect newest_toast(tab)
    == "CAI 3 is chilled, and lane G is outside the cool room. Nothing was moved."
}

test "her pick follows the plan, and no other unit ever takes its place" {
  (tab, other_tab) = (open_at_card(:del_3), open_at_card(:cai_5))
  expect tab.is_disabled("Swap")
  tab.type("Swap with", "HAN 3 in H · saves 4 moves")
  other_tab.click("Take it out")
  expect text_of(tab, "#swap option:checked") == "HAN 3 in H · saves 2 moves"
  choose(other_tab, :han_3)
  other_tab.click("Park in lane G")
  expect tab.value("Swap with") == "" and tab.is_disabled("Swap")
}

test "the next unit's card starts with nothing picked" {
  tab = open_at_card(:del_3)
  tab.type("Swap with", "HAN 3 in H · saves 4 moves")
  choose(tab, :cai_5)
  expect tab.value("Swap with") == "" and tab.is_disabled("Swap")
}

test "a swap isn't made at another cost, because of work that this tab hasn't heard of yet" {
  tab = open_at_card(:del_3)
  var theirs = first_desk()
  theirs.unpark(listed(:cai_5))
  tab.store(:unsent, "desk", json.encode(theirs), is_heard: false)
  swap_with(tab, "HAN 3 in H · saves 4 moves")
  expect newest_toast(tab) == "The plan has just changed in another tab. Nothing was moved."
  expect lane_of(tab, :del_3) == "in G †" and lane_of(tab, :cai_5) == "no lane"
  swap_with(tab, "HAN 3 in H · saves 2 moves")
  expect lane_of(tab, :del_3) == "in H †" and lane_of(tab, :cai_5) == "no lane"
}

test "a swap can be made and undone by the keys alone, and a letter in the list is no shortcut" {
  tab = open_at_card(:del_3)

  // Asking about the layout moves the test to Chromium, whose list has the real keys.
  expect tab.bounding_box(css("#swap")).width > 0.0
  for _ in 0..12 { tab.press("tab") }
  expect tab.is_focused("Swap with")
  for key in ["s", "n", "end", "up", "up", "tab", "enter"] { tab.press(key) }
  expect lane_of(tab, :del_3) == "in H †" and text_of(tab, "#time") == "21:15"
  expect tab.is_focused("Swap")
  tab.press("ctrl+z")
  expect lane_of(tab, :del_3) == "in G †"
}

test "a swap can be made on a phone, either way up, with the whole card on the screen" {
  (width, height) = each((320, 568), (568, 320))
  tab = open_blank_tab()
  tab.add_touch_screen()
  tab.resize(width, height)
  tab.visit("/")
  steps.close_lanes(tab, [:g])
  tab.tap(steps.ticket(:del_3))
  tab.tap("Find a better spot")
  card = tab.bounding_box(css("#unit-card"))
  expect card.y >= 0.0 and card.y + card.height <= F64(height)
  expect not tab.overflows_horizontally(css("#unit-card"))
  tab.press("ctrl+z")
  tab.type("Swap with", "HAN 3 in H · saves 4 moves")
  tab.tap("Swap")
  expect lane_of(tab, :del_3) == "in H †"
}
