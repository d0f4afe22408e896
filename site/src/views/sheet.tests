import test_tabs { BrowserTab, css, open_tab }
import ../rules/shed { Lane }
import ../steps { close_lane, expect_sheet_to_fit, print_on_a4, rows, text_of }

with test_tabs

test "the sheet has every move, in order" {
  tab = open_tab("/")
  tab.click("Drivers' moves")
  lines = rows(tab, "moves")
  expect text_of(tab, "#sheet-summary")
    == "69 moves, of which 14 are for digging. Every flight is on time."
  expect lines.size == 69
  expect lines[0] == "1 | 18:10 | OSL 2 · PMC1012 | build-up floor | lane C |  | "
  expect lines[15..22] == [
    "16 | 21:30 | OSL 1 · PAG1011 | lane B | Oslo flight | Chilled | ",
    "17 | 21:35 | DEL 2 · PAG1032 | lane C | aisle | To free OSL 2 | ",
    "18 | 21:35 | ZNZ 5 · PMC1055 | lane C | aisle | To free OSL 2 | ",
    "19 | 21:35 | OSL 2 · PMC1012 | lane C | Oslo flight |  | ",
    "20 | 21:35 | ZNZ 5 · PMC1055 | aisle | lane C | Put back | ",
    "21 | 21:35 | DEL 2 · PAG1032 | aisle | lane C | Put back | ",
    "22 | 21:40 | OSL 3 · PAG1013 | build-up floor | Oslo flight | No lane | ",
  ]
}

test "the sheet warns the drivers of whatever is unsettled" {
  tab = open_tab("/")
  tab.click("Drivers' moves")
  tab.type("Delay Cairo", "+15 min")
  expect text_of(tab, "#sheet-summary")
    == "73 moves, of which 18 are for digging. Cairo is 15 min late."
  expect tab.texts(css(".caution")) == [
    "In conflict: HAN 4.",
    "Still without a lane: OSL 3, CAI 1, ZNZ 3, LIM 1, ZNZ 1.",
    "Chilled, and left in the warm: ZNZ 1.",
  ]
  lines = rows(tab, "moves")
  expect lines.size == 73
  expect lines.any(
    line => line.contains("22:45 | HAN 4 · PRA1064 | build-up floor | lane E | Conflict")
  )
}

test "a printout is the whole sheet, without the controls" {
  tab = open_tab("/")
  tab.click("Drivers' moves")
  controls: List<Text> = ["Print", "Undo", "Delay Oslo", "Floor plan", "Suggest a move"]
  expect controls.all(control => tab.is_visible(control))
  tab.set_printing(true)
  expect not controls.any(control => tab.is_visible(control))
  last_row = tab.bounding_boxes(css("#moves tbody tr")).last() else panic("there are no rows")
  expect tab.bounding_box(css(".plate")).overlaps(last_row)
}

test "a driver who's told to hold the vaccines back is also told that they're chilled" {
  tab = open_tab("/")
  close_lane(tab, :a)
  tab.click("Drivers' moves")
  expect rows(tab, "moves")[5]
    == "6 | 19:00 | LIM 4 · PAG1044 | build-up floor | lane A | Chilled. Conflict: ask first | "
}

test "the longest remarks leave room for the last column, on the screen and on paper" {
  tab = open_tab("/")
  close_lane(tab, :a)
  tab.click("Drivers' moves")
  if each(false, true) { print_on_a4(tab) }
  expect_sheet_to_fit(tab)
}

test "two flights to one city are told apart by their codes" {
  tab = open_tab("/")
  steps.start_night(
    tab,
    "LHR 22:00 London\nAKE0001 20:00\nLGW 22:00 LONDON\nAKE0002 20:05\nOSL 23:00 Oslo\nAKE0003 20:10",
  )
  tab.type("Delay LONDON (LGW)", "+15 min")
  tab.click("Drivers' moves")
  expect text_of(tab, "#sheet-summary").ends_with(" LONDON (LGW) is 15 min late.")
  expect text_of(tab, "#moves td:nth-child(5)")
    == "London (LHR) flight / LONDON (LGW) flight / Oslo flight"
}

fn sheet_with_closed(lane: Lane, from: Str, until: Str) -> BrowserTab {
  tab = open_tab("/")
  close_lane(tab, lane, from: from, until: until)
  tab.click("Drivers' moves")
  tab
}

fn asking(tab: BrowserTab) -> List<Text> {
  rows(tab, "moves").filter(line => line.contains("ask first"))
}

test "a driver who's sent to fetch a unit from a closed lane is told to ask first" {
  tab = sheet_with_closed(:d, "23:00", "06:00")
  expect asking(tab) == [
    "3 | 18:30 | DEL 5 · PMC1035 | build-up floor | lane D | Conflict: ask first | ",
    "29 | 22:15 | DEL 1 · PMC1031 | build-up floor | lane D | Conflict: ask first | ",
    "40 | 23:30 | DEL 1 · PMC1031 | lane D | Delhi flight | Lane closed: ask first | ",
    "46 | 23:50 | DEL 5 · PMC1035 | lane D | Delhi flight | Lane closed: ask first | ",
    "59 | 01:10 | HAN 1 · PAG1061 | build-up floor | lane D | Conflict: ask first | ",
    "65 | 02:15 | HAN 1 · PAG1061 | lane D | Hanoi flight | Lane closed: ask first | ",
  ]
  expect tab.count(css("#moves td .trouble", text: "Lane closed: ask first")) == 3
}

test "loading in the minute that a lane closes isn't marked, nor is a move as it reopens" {
  (from, until) = [("23:30", "23:45"), ("23:00", "23:30")][each(0, 1)]
  tab = sheet_with_closed(:d, from, until)
  expect rows(tab, "moves")[39] == "40 | 23:30 | DEL 1 · PMC1031 | lane D | Delhi flight |  | "
  expect not asking(tab).any(line => line.contains("Lane closed"))
}

test "a dig in a closed lane is marked, and keeps its other remarks" {
  tab = sheet_with_closed(:g, "23:30", "23:45")
  expect asking(tab).filter(line => line.contains("Lane closed")) == [
    "42 | 23:40 | ZNZ 4 · AKE1054 | lane G | aisle | Lane closed: ask first. To free DEL 3 | ",
    "43 | 23:40 | DEL 3 · AKE1033 | lane G | Delhi flight | Lane closed: ask first | ",
    "44 | 23:40 | ZNZ 4 · AKE1054 | aisle | lane G | Lane closed: ask first. Put back | ",
  ]
}

test "in the minute that its lane closes, all of a dig is marked but the loading" {
  tab = sheet_with_closed(:g, "21:45", "22:00")
  dig = rows(tab, "moves").filter(line => line.contains("| 21:45 |") and line.contains("lane G"))
  expect dig.map(line => line.contains("Lane closed")) == [true, false, true]
}

test "chilled freight that's dug out of a closed lane has all three remarks, and they fit on paper" {
  tab = sheet_with_closed(:b, "22:00", "23:00")
  tab.type("Delay Oslo", "+30 min")
  expect asking(tab).any(
    line => line.ends_with(
      "| 22:00 | DEL 4 · PAG1034 | lane B | aisle | Chilled. Lane closed: ask first. To free OSL 1 | "
    )
  )

  print_on_a4(tab)
  expect_sheet_to_fit(tab)
}

test "a delay that runs into a closure starts a conflict, and marks just that unit's two lines" {
  tab = sheet_with_closed(:h, "02:30", "03:00")
  expect text_of(tab, "#conflicts") == "" and asking(tab).is_empty()
  tab.type("Delay Hanoi", "+15 min")
  expect text_of(tab, "#conflicts p")
    == "HAN 3 waits from 00:20 to 02:40, and lane H is closed from 02:30 to 03:00."
  expect asking(tab) == [
    "48 | 00:20 | HAN 3 · AKE1063 | build-up floor | lane H | Conflict: ask first | ",
    "67 | 02:40 | HAN 3 · AKE1063 | lane H | Hanoi flight | Lane closed: ask first | ",
  ]
}
