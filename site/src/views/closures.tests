import test_tabs { css, open_tab }
import ../steps { close_lane, fill_in_closure, lane_of, newest_toast, park, set_clock, text_of }

with test_tabs

test "the dialog offers lane A, from the time on the clock until the end of the shift" {
  tab = open_tab("/")
  tab.click("Close a lane")
  tab.click("Close lane A")
  expect text_of(tab, ".closure i") == "Lane A is closed from 21:15 to 06:00."
}

test "closing a lane flags the units that it catches, and refuses others, until it reopens" {
  tab = open_tab("/")
  fill_in_closure(tab, :d, from: "21:00", until: "22:00")
  expect text_of(tab, "#closure-effect")
    == "DEL 5 would be in conflict. Nothing will be moved for you."
  tab.click("Close lane D")
  expect text_of(tab, "#conflicts p")
    == "DEL 5 waits from 18:30 to 23:50, and lane D is closed from 21:00 to 22:00."
  expect lane_of(tab, :del_5) == "in D !" and lane_of(tab, :del_1) == "in D"
  park(tab, :osl_3, :d)
  expect newest_toast(tab).starts_with("OSL 3 waits from 20:20 to 21:40, and lane D is closed")

  tab.click("Reopen lane D")
  park(tab, :osl_3, :d)
  expect lane_of(tab, :del_5) == "in D" and lane_of(tab, :osl_3) == "in D"
}

test "the map hatches a lane only while it's closed" {
  tab = open_tab("/")
  close_lane(tab, :h, from: "23:00", until: "01:00")
  expect text_of(tab, "#lane-h .closed") == "closed / 23:00–01:00"
  set_clock(tab, 0, 55)
  expect tab.count(css("#lane-h .shut")) == 1
  set_clock(tab, 1, 0)
  expect tab.count(css(".shut")) == 0
}

test "a closure that ends before it starts can't be made, and Cancel closes nothing" {
  tab = open_tab("/")
  fill_in_closure(tab, :c, from: "01:00", until: each("23:00", "01:00"))
  expect tab.is_disabled("Close lane C")
  tab.type("Until", "02:00")
  tab.click("Cancel")
  expect text_of(tab, ".closure") == ""
}

test "she's told that a second closure of a lane replaces the first" {
  tab = open_tab("/")
  close_lane(tab, :c, from: "03:00", until: "04:00")
  fill_in_closure(tab, :c, from: "05:00", until: "06:00")
  expect text_of(tab, "#closure-effect").ends_with("This replaces the closure from 03:00 to 04:00.")
  tab.click("Close lane C")
  expect text_of(tab, ".closure i") == "Lane C is closed from 05:00 to 06:00."
}
