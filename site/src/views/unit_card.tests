import test_tabs { open_tab }
import ../steps { lane_of, newest_toast, park, text_of, ticket }

with test_tabs

test "a unit's card gives its stay, what buries it and what it blocks" {
  tab = open_tab("/")
  tab.click(ticket(:del_3))
  expect text_of(tab, "#particulars")
    == "This AKE container takes 5 ft, from 19:20 to 23:40. It's buried by ZNZ 4. It blocks CAI 5, OSL 4."
  tab.click("Take it out")
  expect lane_of(tab, :del_3) == "no lane" and text_of(tab, "#total") == "8 extra moves"
}

test "a better spot is only proposed, until she accepts it" {
  tab = open_tab("/")
  tab.click(ticket(:del_3))
  tab.click("Find a better spot")
  expect text_of(tab, "#advice") == "Lane D is the best spot. It saves 6 moves."
  expect lane_of(tab, :del_3) == "in G †"
  tab.click("Move it to lane D")
  expect lane_of(tab, :del_3) == "in D" and text_of(tab, "#total") == "8 extra moves"
}

test "advice that's on show keeps up with a delay" {
  tab = open_tab("/")
  tab.click(ticket(:han_4))
  tab.click("Find a better spot")
  expect text_of(tab, "#advice") == "No other lane is better, unless other units move too."
  tab.type("Delay Cairo", "+15 min")
  expect text_of(tab, "#advice").starts_with("No lane can take it for its whole stay.")
  tab.click("Take it out")
  expect lane_of(tab, :han_4) == "no lane"
}

test "taking each suggestion in turn parks every unit, and comes to an end" {
  tab = open_tab("/")
  for _ in 0..20 {
    tab.click("Suggest a move")
    if text_of(tab, "#advice") == "" { break }
    tab.click(text_of(tab, "#unit-card .primary"))
  }

  expect newest_toast(tab) == "No single move would improve this plan."
  expect text_of(tab, "#unparked") == "" and text_of(tab, "#conflicts") == ""
}

test "parking a unit where it already is changes nothing" {
  tab = open_tab("/")
  park(tab, :lim_5, :f)
  expect newest_toast(tab) == "" and lane_of(tab, :lim_5) == "in F †"
}

test "a piece that's clicked on the map can be advised out of a closed lane" {
  tab = open_tab("/")
  tab.click("Close a lane")
  tab.type("Lane", "H")
  tab.type("Until", "22:00")
  tab.click("Close lane H")
  tab.click(steps.piece(:lim_2))
  tab.click("Find a better spot")

  // It would bury DEL 5 there, but it's no longer behind HAN 3.
  expect text_of(tab, "#advice")
    == "Lane D is the best spot. It clears a conflict, and adds no moves."
  tab.click("Move it to lane D")
  expect text_of(tab, "#conflicts") == "" and text_of(tab, "#total") == "14 extra moves"
}

test "parking a unit that's already in the shed leaves the clock alone" {
  tab = open_tab("/")
  park(tab, :osl_3, :d)
  expect lane_of(tab, :osl_3) == "in D" and text_of(tab, "#time") == "21:15"
}

test "the next unit's card starts without advice, and a second click puts it away" {
  tab = open_tab("/")
  tab.click(ticket(:del_3))
  tab.click("Find a better spot")
  tab.click(ticket(:han_4))
  expect text_of(tab, "#unit-card h3") == "HAN 4 Turbine blades" and text_of(tab, "#advice") == ""
  tab.click(ticket(:han_4))
  expect tab.is_visible("Directions")
}
