import json
import test_tabs { BrowserTab, css, open_tab }
import ../rules/handover { first_desk }
import ../steps {
  choose, close_lanes, lane_of, list_field, newest_toast, open_card, park, pick, rows, start_night,
  text_of, use_card, write_list,
}

with test_tabs

fn list_on(tab: BrowserTab) -> Text {
  tab.click("Load list")
  tab.value(list_field)
}

fn rewrite(tab: BrowserTab, part: Str, by: Str) {
  expect list_on(tab).contains(part)
  write_list(tab, list_on(tab).replace(part, by))
}

fn revise(tab: BrowserTab) { tab.click("Revise tonight's list") }

fn findings(tab: BrowserTab) -> List<Text> { tab.texts(css("#findings p")) }

fn card_of(tab: BrowserTab, label: Str) -> Text {
  tab.press_in(css(`.ticket[aria-label="` + label + `"]`), "enter")
  text_of(tab, "#unit-card h3, #number, .choice.present b")
}

test "the sample's list is shown, and revising with it changes nothing" {
  tab = open_tab("/")
  lines = list_on(tab).lines().filter(line => not line.is_blank()).map(line => "{line}")
  expect lines.size == 36 and lines[35] == "PMC1065 21:45 Bicycles"
  expect lines[..3]
    == ["OSL 21:30 Oslo", "PAG1011 19:50 chilled Cut roses", "PMC1012 18:10 Ship's spares"]
  expect findings(tab) == ["This is tonight's list, so revising changes nothing."]
  revise(tab)
  expect text_of(tab, "#total") == "14 extra moves" and tab.count(css("#unparked .unit-name")) == 5
  expect tab.is_disabled("Undo")
  tab.click("Drivers' moves")
  expect rows(tab, "moves")[0] == "1 | 18:10 | OSL 2 · PMC1012 | build-up floor | lane C |  | "
}

test "two units that swap turns keep their own lanes, in both plans" {
  tab = open_tab("/")
  (roses, spares) = ("PAG1011 19:50 chilled Cut roses", "PMC1012 18:10 Ship's spares")
  rewrite(tab, "{roses}\n{spares}", "{spares}\n{roses}")
  expect findings(tab) == ["Revising adds no number, drops none, and takes none out of a lane."]
  revise(tab)
  tab.click(each("Plan I", "Plan II"))
  expect card_of(tab, "OSL 1") == "OSL 1 Ship's spares / PMC1012 / C"
  expect card_of(tab, "OSL 2") == "OSL 2 Cut roses / PAG1011 / B"
  expect rows(tab, "digs")[0] == "21:30 | OSL 1 in C | DEL 2 ZNZ 5 | +4"
  expect text_of(tab, "#total") == "14 extra moves"
}

test "a unit that's built at another time keeps its lane, at another depth or in conflict" {
  tab = open_tab("/")
  rewrite(tab, "PMC1055 19:30", "PMC1055 21:41")
  revise(tab)
  expect lane_of(tab, :znz_5) == "in C" and text_of(tab, "#total") == "14 extra moves"
  expect rows(tab, "digs").filter(row => row.contains("in C"))
    == ["21:35 | OSL 2 in C | DEL 2 | +2", "23:35 | DEL 2 in C | ZNZ 5 | +2"]

  tab.click("Undo")
  rewrite(tab, "PAG1034 21:55", "PAG1034 21:22")
  revise(tab)
  expect lane_of(tab, :del_4) == "in B !" and text_of(tab, "#total") == "18 extra moves"
  expect text_of(tab, "#conflicts p")
    == "DEL 4 needs 8 ft, but at 21:22 lane B has only 7 ft left by OSL 5, OSL 1."
}

test "a new number has no lane, a dropped one is gone, and a reload keeps that" {
  tab = open_tab("/")
  rewrite(tab, "AKE1033 19:20 Mail\n", "")
  rewrite(tab, "Printing presses", "Printing presses\nake77123lh\t22:00\tMail")
  expect findings(tab) == ["Revising adds AKE77123LH.", "Revising drops AKE1033."]
  revise(tab)
  expect newest_toast(tab) == "Tonight's list now has 6 flights and 30 units."
  if each(false, true) { tab.reload() }
  expect card_of(tab, "DEL 3") == "DEL 3 Salmon / PAG1034 / B"
  expect text_of(tab, "#particulars").contains("from 21:55 to 23:40.")
  expect card_of(tab, "DEL 4") == "DEL 4 Printing presses / PMC1035 / D"
  expect card_of(tab, "DEL 5") == "DEL 5 Mail / AKE77123LH"
  expect text_of(tab, "#lane-of-AKE77123LH") == "no lane"
  expect text_of(tab, "#total") == "8 extra moves"
  expect list_on(tab).contains("\nAKE77123LH 22:00 Mail\n") and not list_on(tab).contains("AKE1033")
}

test "a unit that becomes chilled loses only a warm lane, and one Undo brings both back" {
  tab = open_tab("/")
  tab.click("Plan II")
  park(tab, :osl_4, :b)
  tab.click("Plan I")
  rewrite(tab, "AKE1014 19:10 Coffee", "AKE1014 19:10 chilled Coffee")
  expect findings(tab) == ["AKE1014 would lose lane G in Plan I, since it's now chilled."]
  revise(tab)
  expect lane_of(tab, :osl_4) == "no lane" and text_of(tab, "#total") == "12 extra moves"
  expect text_of(tab, "#warming") == "Chilled, and left in the warm: OSL 4, ZNZ 1."
  tab.click("Plan II")
  expect lane_of(tab, :osl_4).starts_with("in B")
  tab.click("Undo")
  tab.click("Plan I")
  expect lane_of(tab, :osl_4) == "in G †" and list_on(tab).contains("AKE1014 19:10 Coffee")
}

test "a unit that changes flights keeps its lane, and a delay and a closure stay" {
  tab = open_tab("/")
  tab.type("Delay Delhi", "+30 min")
  steps.set_clock(tab, 5, 0)
  close_lanes(tab, [:h])
  rewrite(tab, "\nAKE1025 18:50 Mail", "")
  rewrite(tab, "Printing presses", "Printing presses\nAKE1025 18:50 Mail")
  revise(tab)
  expect tab.count(css("#flight-CAI .ticket")) == 4 and tab.value("Delay Delhi") == "30"
  expect rows(tab, "digs").has("00:25 | DEL 6 in G | ZNZ 4 | +2")
  expect text_of(tab, "#total") == "16 extra moves"
  expect text_of(tab, ".closure i") == "Lane H is closed from 05:00 to 06:00."
}

const two_flights: Str = """
  JFK 23:00 New York
  PMC40001 20:00 Machine parts
  AKE40002 20:01 Chilled Tulips
  PRA40003 21:00 Pipes
  NBO 01:00 Nairobi
  PMC40004 20:30 Tyres
  """

test "a new night starts with nothing parked, delayed or closed, and is planned like any other" {
  tab = open_tab("/")
  tab.type("Delay Oslo", "+15 min")
  close_lanes(tab, [:c])
  start_night(tab, two_flights)
  expect newest_toast(tab) == "The new night has 2 flights and 4 units."
  expect text_of(tab, ".when") == "JFK 23:00 / NBO 01:00" and text_of(tab, ".closure") == ""
  expect text_of(tab, "#unparked") == "Still without a lane: JFK 1 JFK 2 NBO 1 JFK 3"

  use_card(tab, "PMC40001", "Park in lane C")
  use_card(tab, "PMC40004", "Park in lane C")
  expect rows(tab, "digs") == ["23:00 | JFK 1 in C | NBO 1 | +2"]
  expect text_of(tab, "#total") == "2 extra moves"
  open_card(tab, "PRA40003")
  tab.click("Park in lane C")
  expect newest_toast(tab).starts_with("JFK 3 needs 16 ft, but at 21:00 lane C has only 10 ft left")
  tab.click("Put the card away")
  tab.click("Suggest a move")
  expect text_of(tab, "#unit-card h3") == "JFK 2 Tulips"
  expect text_of(tab, "#advice") == "Lane A is the best spot. It adds no moves."
}

test "a new night empties both plans and drops a delay, even if its list is the same" {
  tab = open_tab("/")
  tab.type("Delay Oslo", "+15 min")
  start_night(tab, list_on(tab))
  tab.click(each("Plan I", "Plan II"))
  expect tab.count(css("#unparked .unit-name")) == 30 and tab.value("Delay Oslo") == "0"
  tab.click("Undo")
  expect tab.count(css("#unparked .unit-name")) == 5 and tab.value("Delay Oslo") == "15"
}

test "a new night turns the clock to just before its first flight, and so does a reload" {
  tab = open_tab("/")
  start_night(tab, "NBO 01:00 Nairobi\nPMC40004 20:30\nJFK 23:00 New York\nPMC40001 20:00")
  if each(false, true) { tab.reload() }
  tab.click("Floor plan")
  expect text_of(tab, "#time") == "22:45"
}

const five_faults: Str = """
  JFK 23:00 New York
  PMC40001 20:00 Machine parts
  AKE40002 20:00 chilled Tulips

  PMC40001 21:00 Pipes
  PLA40005 21:10 Paper
  PAG40006 23:00 Books
  NBO 02:20 Nairobi
  PMC40004 20:30 Tyres
  """

fn expect_refused(tab: BrowserTab, written: Str, button: Str, faults: [Text]) {
  choose(tab, :han_5)
  before = text_of(tab, ".where, .when, #total, #number")
  write_list(tab, written)
  tab.click(button)
  expect newest_toast(tab).starts_with("The list is refused") and findings(tab) == faults
  expect text_of(tab, ".where, .when, #total, #number") == before
  expect tab.is_disabled("Undo") and tab.stored(:unsent, "desk") is none
  tab.click("Whole night")
  expect list_on(tab) == written and findings(tab) == faults
}

test "both buttons refuse a faulty list whole, with each line's reason, and her text stays" {
  expect_refused(open_tab("/"), five_faults, each("Revise tonight's list", "Start a new night"), [
    "Line 3: It's built in the same minute as line 2.",
    "Line 5: It has the same number as line 2.",
    "Line 6: There's no such kind. A number begins with AKE, PAG, PMC or PRA.",
    "Line 7: It isn't built before loading starts, at 23:00.",
    "Line 8: Loading has to start after 18:00, and by 02:15.",
  ])
}

const eight_faults: Str = """
  AKE1000 19:00 Mail
  JF 23:00 New York
  AKE1001 19:01
  NBO 1:00 Nairobi
  AKE12 19:02
  NBO 01:00 Nairobi
  AKE1003 17:30
  GRU 23:00 São Paulo Guarulhos
  AKE1004 19:04 Thirty-one characters of crêpes
  """

test "a word that's mistyped, too long or out of place has a reason of its own" {
  expect_refused(open_tab("/"), eight_faults, "Revise tonight's list", [
    "Line 1: There's no flight above this unit.",
    "Line 2: A flight's code is three letters.",
    "Line 4: Its second word has to be a time, as HH:MM.",
    "Line 5: A number has four to seven digits or letters after its kind.",
    "Line 6: It has the same code as line 4.",
    "Line 7: It has to be built in the night, after 18:00.",
    "Line 8: A city is 1 to 14 characters.",
    "Line 9: Goods are at most 30 characters.",
  ])
}

test "a seventh flight is the only fault, and she's told that her edits haven't been taken" {
  tab = open_tab("/")
  write_list(tab, "{list_on(tab)}\nJFK 23:00 New York\nAKE2000 20:01")
  expect findings(tab) == ["Line 42: There are already six flights."]
  expect text_of(tab, "#untaken") == "Your edits haven't been taken yet. Discard them"
}

test "the faulty lines are marked in her text" {
  tab = open_tab("/")
  write_list(tab, "\nJFK 23:00 São Tomé de Príncipe\nPMC40001 20:00\nPLA40005 21:10 Paper")
  expect tab.texts(css(".field .is-marked"))
    == ["JFK 23:00 São Tomé de Príncipe", "PLA40005 21:10 Paper"]
}

test "both refuse an empty list too, and a flight with no unit or with nine" {
  nine = List.filled_by(9, i => "AKE100{i} 20:0{i}").join("\n")
  (written, fault) = [
    ("", "The list is empty. It needs a flight, and a unit."),
    ("JFK 23:00 New York", "Line 1: This flight has no unit."),
    ("JFK 23:00 New York\n{nine}", "Line 10: Its flight already has eight units."),
  ][each(0..3)]
  expect_refused(open_tab("/"), written, each("Revise tonight's list", "Start a new night"), [
    fault,
  ])
}

test "only the sample is promised a plan with no extra moves, and opening it brings back its list" {
  tab = open_tab("/")
  (sample, promise) = (list_on(tab), "A night that runs to time can be planned with none.")
  rewrite(tab, "PMC1055 19:30", "PMC1055 21:41")
  revise(tab)
  expect not text_of(tab, "#unit-card").contains(promise)
  pick(tab, "Open the sample night")
  expect text_of(tab, "#unit-card").contains(promise) and list_on(tab) == sample
}

test "taking a list puts a card away in every tab, and leaves the focus where she is" {
  (first, second) = (open_tab("/"), open_tab("/"))
  choose(first, :han_5)
  choose(second, :han_5)
  second.click("Load list")
  second.focus(list_field)
  button = each("Revise tonight's list", "Start a new night")
  write_list(first, two_flights)
  first.click(button)
  expect first.is_visible("Directions") and first.is_focused(button)
  expect second.is_visible("Directions") and second.is_focused(list_field)
  expect text_of(second, ".when") == "JFK 23:00 / NBO 01:00" and list_on(second) == list_on(first)
}

test "revising with the same list puts a card away too, without a jump to its ticket" {
  tab = open_tab("/")
  choose(tab, :han_5)
  tab.click("Load list")
  revise(tab)
  expect tab.is_visible("Directions") and tab.is_focused("Revise tonight's list")
}

test "an Undo that changes the list puts a card away, whether or not its unit is still listed" {
  tab = open_tab("/")
  rewrite(tab, "AKE1033", "AKE9999")
  revise(tab)
  is_still_listed = each(true, false)
  open_card(tab, if is_still_listed { "PMC1065" } else { "AKE9999" })
  tab.press("ctrl+z")
  expect tab.is_visible("Directions") and lane_of(tab, :del_3) == "in G †"
  expect tab.is_focused(steps.ticket(:han_5)) == is_still_listed
}

test "her edits outlast another tab's list, until she discards them" {
  (first, second) = (open_tab("/"), open_tab("/"))
  rewrite(second, "Coffee", "Cocoa")
  start_night(first, two_flights)
  expect list_on(second).contains("Cocoa")
  expect findings(second)[1] == "Revising drops PMC40001, AKE40002, PMC40004, PRA40003."
  second.click("Discard them")
  expect list_on(second) == list_on(first) and text_of(second, "#untaken") == ""
}

test "a unit that another tab has just made chilled isn't parked in the warm" {
  tab = open_tab("/")
  var theirs = first_desk()
  theirs.take_list(list_on(tab).replace("Woollens", "chilled Woollens"), :revision)
  choose(tab, :osl_3)
  tab.store(:unsent, "desk", json.encode(theirs), is_heard: false)
  tab.click("Park in lane D")
  expect newest_toast(tab) == "The load list has just changed in another tab. Nothing was moved."
  expect lane_of(tab, :osl_3) == "no lane" and tab.is_visible("Directions")
}

test "the page's keys are only letters while she writes the list" {
  tab = open_tab("/")
  tab.type("Delay Oslo", "+15 min")
  tab.click("Load list")
  tab.press_in(list_field, each("s", "ctrl+z"))
  expect tab.is_visible("Directions") and tab.value("Delay Oslo") == "15"
}

const chilled_in_goods: Str = """
  JFK 23:00 New York
  PAG1000 20:00 chilled, salmon
  AKE1001 20:01 Salmon, CHILLED
  AKE1002 20:02 Not chilled
  AKE1003 20:03 Chilled chilled tulips
  AKE1004 20:04 Frozen peas
  """

fn unmarked_fault(line: Int) -> Text {
  "Line {line}: It isn't marked chilled, but its goods have that word. Put “chilled” by itself after the time, or reword the goods."
}

test "both buttons refuse a unit that isn't marked chilled, if its goods have that word" {
  button = each("Revise tonight's list", "Start a new night")
  expect_refused(open_tab("/"), chilled_in_goods, button, [2, 3, 4].map(unmarked_fault))
}

test "a chilled unit's goods may have that word, and “frozen” doesn't make a unit chilled" {
  tab = open_tab("/")
  lines = chilled_in_goods.lines()
  start_night(tab, "{lines[0]}\n{lines[4]}\n{lines[5]}")
  expect text_of(tab, "#unparked") == "Still without a lane: JFK 1 JFK 2"
  expect text_of(tab, "#warming") == "Chilled, and left in the warm: JFK 1."
}

// This is just what the page saved, back when it took such a line.
const saved_salmon: Str = `{"stet_version":2,"draft":"first","plan":{"night":{"list":"JFK 23:00 New York\nPAG1000 20:00 chilled, salmon","delays":{},"closures":[]},"lanes":{"PAG1000":"c"}},"other_lanes":{}}`

test "saved work with such a line opens with its lanes, and has that fault until she mends it" {
  tab = open_tab("/")
  tab.store(:unsent, "desk", saved_salmon)
  tab.reload()
  if each(false, true) {
    tab.type("Delay New York", "+15 min")
    tab.reload()
  }

  tab.click("Load list")
  expect text_of(tab, "#lane-of-PAG1000") == "in C" and findings(tab) == [unmarked_fault(2)]
  rewrite(tab, ",", "")
  expect findings(tab) == ["PAG1000 would lose lane C in Plan I, since it's now chilled."]
  revise(tab)
  expect text_of(tab, "#lane-of-PAG1000") == "no lane"
  expect text_of(tab, "#warming") == "Chilled, and left in the warm: JFK 1."
  tab.click("Undo")
  expect text_of(tab, "#lane-of-PAG1000") == "in C" and findings(tab) == [unmarked_fault(2)]
}

fn leaves_at(tab: BrowserTab, number: Str, time: Str) -> Bool {
  open_card(tab, number)
  text_of(tab, "#particulars").contains(" to {time}.")
}

test "a flight that's revised to its delayed time loads then, and one Undo brings its delay back" {
  tab = open_tab("/")
  tab.type("Delay Oslo", "+1 h")
  tab.type("Delay Cairo", "+30 min")
  expect text_of(tab, "#total") == "24 extra moves"
  rewrite(tab, "OSL 21:30", "OSL 22:30")
  expect findings(tab) == ["OSL would lose its delay of 1 h, since it now loads at 22:30."]
  revise(tab)
  expect tab.value("Delay Oslo") == "0" and tab.value("Delay Cairo") == "30"
  expect leaves_at(tab, "PAG1011", "22:30") and leaves_at(tab, "AKE1021", "23:00")
  expect text_of(tab, "#total") == "24 extra moves"
  tab.click("Undo")
  expect tab.value("Delay Oslo") == "60" and list_on(tab).starts_with("OSL 21:30 Oslo")
}

test "a flight that's revised to any other time loses its delay too" {
  tab = open_tab("/")
  tab.type("Delay Oslo", "+1 h")
  rewrite(tab, "OSL 21:30", "OSL 22:00")
  revise(tab)
  expect leaves_at(tab, "PAG1011", "22:00") and text_of(tab, "#total") == "18 extra moves"
}

test "a flight that's still listed at the same time keeps its delay, whatever else changes" {
  tab = open_tab("/")
  tab.type("Delay Oslo", "+1 h")
  (part, by) = [("Salmon", "Trout"), ("Oslo", "Gardermoen"), ("CAI 22:30", "CAI 22:45")][each(0..3)]
  rewrite(tab, part, by)
  expect findings(tab) == ["Revising adds no number, drops none, and takes none out of a lane."]
  revise(tab)
  expect leaves_at(tab, "PAG1011", "22:30")
}

test "each delay that a new time would drop is named, whichever way the time moves" {
  tab = open_tab("/")
  tab.type("Delay Oslo", "+15 min")
  tab.type("Delay Cairo", "+30 min")
  tab.type("Delay Cairo", "On time")
  tab.type("Delay Hanoi", "+1 h 30")
  rewrite(tab, "OSL 21:30", "OSL 21:31")
  rewrite(tab, "CAI 22:30", "CAI 23:00")
  rewrite(tab, "HAN 02:15", "HAN 02:00")
  expect findings(tab) == [
    "OSL would lose its delay of 15 min, since it now loads at 21:31.",
    "HAN would lose its delay of 1 h 30, since it now loads at 02:00.",
  ]
  revise(tab)
  expect text_of(tab, ".when")
    == "OSL 21:31 / CAI 23:00 / DEL 23:30 / LIM 00:30 / ZNZ 01:30 / HAN 02:00"
}

test "a revision of several kinds is told in order, and is one step to undo" {
  tab = open_tab("/")
  tab.type("Delay Cairo", "+30 min")
  tab.type("Delay Hanoi", "+15 min")
  expect text_of(tab, "#total") == "20 extra moves"
  rewrite(tab, "AKE1033", "AKE9999")
  rewrite(tab, "Coffee", "chilled Coffee")
  rewrite(tab, "CAI 22:30", "CAI 22:45")
  expect findings(tab) == [
    "Revising adds AKE9999.",
    "Revising drops AKE1033.",
    "AKE1014 would lose lane G in Plan I, since it's now chilled.",
    "AKE1014 would lose lane G in Plan II, since it's now chilled.",
    "CAI would lose its delay of 30 min, since it now loads at 22:45.",
  ]
  revise(tab)
  expect text_of(tab, "#total") == "12 extra moves"
  expect text_of(tab, "#conflicts .unit-name") == "HAN 4"
  expect text_of(tab, "#flight-CAI .when, #flight-HAN .when") == "CAI 22:45 / HAN 02:30"
  tab.click("Undo")
  expect text_of(tab, "#total") == "20 extra moves"
  expect text_of(tab, "#flight-CAI .when") == "CAI 23:00"
}
