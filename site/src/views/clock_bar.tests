import test_tabs { css, open_tab, wait }
import ../rules/sample_night { SampleFlight }
import ../steps { place_of, set_clock, text_of }

with test_tabs

test "she can step through a dig, and back" {
  tab = open_tab("/")
  set_clock(tab, 21, 30)
  tab.click("Next move")

  // Fifteen units have been parked, and one loaded. The night has 25 to park, 30 to load and 14
  // more.
  expect text_of(tab, "#latest")
    == "Move 17 of 69, at 21:35: Pull DEL 2 out of lane C, to free OSL 2."
  tab.click("Next move")
  expect place_of(tab, :znz_5) == "aisle" and place_of(tab, :osl_2) == "lane C"
  tab.click("Previous move")
  expect place_of(tab, :znz_5) == "lane C" and place_of(tab, :del_2) == "aisle"
}

test "a time in the ledger plays its dig, and then stops" {
  tab = open_tab("/")
  tab.click("Watch LIM 2 dug out at 00:35")
  expect place_of(tab, :lim_2) == "lane H" and place_of(tab, :han_3) == "lane H"
  wait(1s)
  expect place_of(tab, :han_3) == "aisle"
  wait(10s)
  expect place_of(tab, :lim_2) == "Lima flight" and place_of(tab, :han_3) == "lane H"
  expect text_of(tab, "#time") == "00:35" and tab.is_visible("Play the night")
}

test "a delay in the middle of a dig leaves nothing in the aisle" {
  tab = open_tab("/")
  tab.click("Watch LIM 2 dug out at 00:35")
  wait(1s)
  tab.type("Delay Lima", "+2 h 30")
  expect place_of(tab, :lim_2) == "lane H" and place_of(tab, :han_3) == "lane H"
  expect (tab.attribute(css(".flight.tint-4"), "style") else "").contains("75%")
  wait(10s)
  expect text_of(tab, "#time") == "00:35"
}

test "the night plays until the last flight has gone, and sliding the clock stops it" {
  tab = open_tab("/")
  set_clock(tab, 2, 0)
  tab.click("Play the night")
  wait(1m)
  expect text_of(tab, "#time") == "03:00" and tab.is_disabled("Next move")
  tab.click("Play the night")
  expect text_of(tab, "#time") == "18:00" and tab.is_disabled("Previous move")
  set_clock(tab, 20, 0)
  wait(5s)
  expect text_of(tab, "#time") == "20:00"
}

test "flights that load at the same time don't hide each other on the scale" {
  tab = open_tab("/")
  expect tab.count(css(".flights")) == 1 and tab.count(css(".dagger")) == 6
  tab.type("Delay Cairo", "+1 h")
  expect text_of(tab, ".flights:first-child .flight") == "DEL"
  expect text_of(tab, ".flights + .flights .flight") == "OSL / CAI / LIM / ZNZ / HAN"
}

test "the clock calls out the latest move, and marks each dig at its time" {
  tab = open_tab("/")
  expect text_of(tab, "#latest") == "Move 15 of 69, at 21:00: Park LIM 2 in lane H."
  set_clock(tab, 21, 30)
  expect text_of(tab, "#latest").ends_with("Take OSL 1 from lane B to the Oslo flight.")
  set_clock(tab, 21, 35)
  expect text_of(tab, "#latest").ends_with("Put DEL 2 back in lane C.")

  // The second dig is at 21:45, which is 225 minutes of the shift's 720.
  expect (tab.attribute(css(".dagger:nth-child(2)"), "style") else "").contains("31.25%")
}

test "Pause stops the night where it is" {
  tab = open_tab("/")
  tab.click("Play the night")
  wait(300ms)
  tab.click("Pause")
  wait(5s)
  expect text_of(tab, "#time") == "21:20"
}

test "she can step back to before the first move" {
  tab = open_tab("/")
  set_clock(tab, 18, 10)
  tab.click("Previous move")
  expect text_of(tab, "#time") == "18:00" and place_of(tab, :osl_2) == "not yet built"
}

test "watching a dig from another plate turns to the floor plan" {
  tab = open_tab("/")
  tab.click("Compare")
  tab.click("Watch LIM 2 dug out at 00:35")
  expect tab.is_visible(css("#floor-plan"))
}

test "a flight that's delayed while the night is playing is still seen off" {
  tab = open_tab("/")
  set_clock(tab, 2, 0)
  tab.click("Play the night")
  tab.type("Delay Hanoi", "+2 h")
  wait(1m)
  expect text_of(tab, "#time") == "05:00"
}

test "however a delay comes or goes meanwhile, playing ends just as the last flight does" {
  set_time_limit(120s)
  tab = open_tab("/")
  flight = SampleFlight.all[each(0..6)]
  (before, after) = each(("On time", "+3 h"), ("+3 h", "On time"))
  tab.type("Delay {flight.city}", before)
  set_clock(tab, 2, 40)
  tab.click("Play the night")
  tab.type("Delay {flight.city}", after)
  wait(1m)
  expect tab.count(css(".flown")) == 6 and tab.is_disabled("Next move")
  expect tab.texts(css(".stage")).has("flew at {text_of(tab, "#time")}")
}

test "the clock slides by single minutes if the list needs that, and plays such a night to its end" {
  tab = open_tab("/")
  expect tab.attribute("Clock", "step") == "5"
  steps.start_night(tab, "JFK 21:44 New York\nAKE0001 21:41")
  tab.click("Floor plan")
  expect tab.attribute("Clock", "step") == "1" and text_of(tab, "#time") == "21:29"
  set_clock(tab, 21, 42)
  expect tab.name_of(css(".piece")) == "JFK 1: build-up floor"
  tab.click("Play the night")
  wait(1m)
  expect tab.name_of(css(".piece")) == "JFK 1: New York flight" and text_of(tab, "#time") == "22:29"
}

test "the latest flight that there can be is loaded and gone by the end of the shift" {
  tab = open_tab("/")
  units = List.filled_by(8, i => "AKE100{i + 1} 20:0{i + 1}").join("\n")
  steps.start_night(tab, "HAN 02:15 Hanoi\n{units}")
  tab.type("Delay Hanoi", "+3 h")
  tab.click("Drivers' moves")
  expect steps.rows(tab, "moves").last()
    == "8 | 05:50 | HAN 8 · AKE1008 | build-up floor | Hanoi flight | No lane | "
  tab.click("Floor plan")
  set_clock(tab, 18, 0)
  expect text_of(tab, "#latest") == "The lanes are empty, and the night is young."
  set_clock(tab, 5, 40)
  tab.click("Play the night")
  wait(1m)
  expect text_of(tab, "#time") == "06:00" and tab.is_visible("Play the night")
  expect text_of(tab, ".stage") == "flew at 06:00"
}
