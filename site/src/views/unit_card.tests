import test_tabs { BrowserTab, open_tab }
import ../rules/sample_night { SampleUnit }
import ../steps { choose, close_lane, close_lanes, lane_of, newest_toast, park, text_of, ticket }

with test_tabs

test "a unit's card gives its number, its stay, what buries it and what it blocks" {
  tab = open_tab("/")
  tab.click(ticket(:del_3))
  expect text_of(tab, "#number") == "AKE1033"
  expect text_of(tab, "#particulars")
    == "This AKE container takes 5 ft, from 19:20 to 23:40. It's buried by ZNZ 4. It blocks CAI 5, OSL 4."
  tab.click("Take it out")
  expect lane_of(tab, :del_3) == "no lane" and text_of(tab, "#total") == "8 extra moves"
}

test "a unit's card says that it's in conflict, and why, for as long as it is" {
  tab = open_tab("/")
  close_lanes(tab, [:d, :f])
  choose(tab, :han_5)
  expect text_of(tab, "#conflict")
    == "HAN 5 is in conflict. It waits from 21:45 to 02:35, and lane F is closed from 21:15 to 06:00."
  tab.click("Reopen lane F")
  expect text_of(tab, "#unit-card h3 b") == "HAN 5" and text_of(tab, "#conflict") == ""
}

test "a better spot is only proposed, until she accepts it" {
  tab = open_tab("/")
  tab.click(ticket(:del_3))
  tab.click("Find a better spot")
  expect text_of(tab, "#advice") == "Lane D is the best spot. It saves 6 moves."
  expect lane_of(tab, :del_3) == "in G †"
  tab.click("Move it to lane D")
  expect lane_of(tab, :del_3) == "in D" and text_of(tab, "#total") == "8 extra moves"
}

test "advice that's on show keeps up with a delay" {
  tab = open_tab("/")
  tab.click(ticket(:han_4))
  tab.click("Find a better spot")
  expect text_of(tab, "#advice") == "No other lane is better, unless other units move too."
  tab.type("Delay Cairo", "+15 min")
  expect text_of(tab, "#advice").starts_with("No lane can take it for its whole stay.")
  tab.click("Take it out")
  expect lane_of(tab, :han_4) == "no lane"
}

// Returns the moves that were suggested, each as "ZNZ 1 to B".
fn take_each_suggestion(tab: BrowserTab) -> List<Text> {
  var taken = List<Text>()
  for _ in 0..20 {
    tab.click("Suggest a move")
    if text_of(tab, "#advice") == "" { break }
    offer = text_of(tab, "#unit-card .primary")
    taken.push(offer.replace("Move it to lane", "{text_of(tab, "#unit-card h3 b")} to"))
    tab.click(offer)
  }

  expect newest_toast(tab) == "No single move would improve this plan."
  taken
}

test "the first suggestion is for the butter" {
  tab = open_tab("/")
  tab.click("Suggest a move")
  expect text_of(tab, "#unit-card h3") == "ZNZ 1 Butter"
  expect text_of(tab, "#advice") == "Lane B is the best spot. It adds no moves."
}

test "taking each suggestion in turn parks every unit, and comes to an end" {
  tab = open_tab("/")
  _ = take_each_suggestion(tab)
  expect text_of(tab, "#unparked") == "" and text_of(tab, "#conflicts") == ""
  expect text_of(tab, "#total") == "6 extra moves"
}

test "with two lanes closed, the suggestions park the butter and leave the bicycles in conflict" {
  tab = open_tab("/")
  close_lanes(tab, [:d, :f])
  expect take_each_suggestion(tab) == [
    "ZNZ 1 to B", "OSL 3 to E", "CAI 1 to A", "DEL 1 to C", "LIM 1 to E", "HAN 1 to E",
    "ZNZ 3 to H", "OSL 4 to B", "HAN 3 to G",
  ]
  expect text_of(tab, "#unparked") == "" and text_of(tab, "#total") == "14 extra moves"
  expect text_of(tab, "#conflicts .unit-name") == "DEL 5 / LIM 5 / HAN 5"
}

fn advice_on(tab: BrowserTab, unit: SampleUnit) -> Text {
  choose(tab, unit)
  tab.click("Find a better spot")
  text_of(tab, "#advice")
}

test "the bicycles aren't advised into the butter's only lane, though she may park them there" {
  tab = open_tab("/")
  close_lanes(tab, [:d, :f])
  expect advice_on(tab, :han_5)
    == "Lane C is the best spot. It clears a conflict, and adds 2 moves."
  expect text_of(tab, "#outcome-b") == "fits"
  tab.click("Park in lane B")
  expect lane_of(tab, :han_5) == "in B"
}

test "if only the butter's lane would take a unit, she's told to park the butter first" {
  tab = open_tab("/")
  close_lanes(tab, [:c, :d, :f])
  expect advice_on(tab, :han_5) == "Lane B is needed for chilled freight. Park ZNZ 1 first."
  expect text_of(tab, "#unit-card .buttons button") == "Take it out"

  // DEL 1 leaves before the butter is built.
  expect advice_on(tab, :del_1)
    == "Lane B is the best spot. It clears a conflict, and adds no moves."
  park(tab, :znz_1, :b)
  expect advice_on(tab, :han_5)
    == "No lane can take it for its whole stay. Make room by moving another unit."
}

test "parking a unit where it already is changes nothing" {
  tab = open_tab("/")
  park(tab, :lim_5, :f)
  expect newest_toast(tab) == "" and lane_of(tab, :lim_5) == "in F †"
}

test "a piece that's clicked on the map can be advised out of a closed lane" {
  tab = open_tab("/")
  close_lane(tab, :h, until: "22:00")
  tab.click(steps.piece(:lim_2))
  tab.click("Find a better spot")

  // It would bury DEL 5 there, but it's no longer behind HAN 3.
  expect text_of(tab, "#advice")
    == "Lane D is the best spot. It clears a conflict, and adds no moves."
  tab.click("Move it to lane D")
  expect text_of(tab, "#conflicts") == "" and text_of(tab, "#total") == "14 extra moves"
}

test "parking a unit that's already in the shed leaves the clock alone" {
  tab = open_tab("/")
  park(tab, :osl_3, :d)
  expect lane_of(tab, :osl_3) == "in D" and text_of(tab, "#time") == "21:15"
}

test "the next unit's card starts without advice, and a second click puts it away" {
  tab = open_tab("/")
  tab.click(ticket(:del_3))
  tab.click("Find a better spot")
  tab.click(ticket(:han_4))
  expect text_of(tab, "#unit-card h3") == "HAN 4 Turbine blades" and text_of(tab, "#advice") == ""
  tab.click(ticket(:han_4))
  expect tab.is_visible("Directions")
}
