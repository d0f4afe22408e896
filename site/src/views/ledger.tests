import test_tabs { css, open_tab }
import ../rules/sample_night { SampleUnit }
import ../rules/shed { Lane }
import ../steps { close_lane, close_lanes, lane_of, park, rows, text_of }

with test_tabs

test "the ledger names each buried unit, what blocks it and what that costs" {
  tab = open_tab("/")
  expect rows(tab, "digs") == [
    "21:35 | OSL 2 in C | DEL 2 ZNZ 5 | +4",
    "21:45 | OSL 4 in G | DEL 3 | +2",
    "22:50 | CAI 5 in G | DEL 3 | +2",
    "23:40 | DEL 3 in G | ZNZ 4 | +2",
    "00:35 | LIM 2 in H | HAN 3 | +2",
    "00:50 | LIM 5 in F | HAN 5 | +2",
  ]
  expect text_of(tab, "#total") == "14 extra moves"
  expect text_of(tab, "#unparked") == "Still without a lane: OSL 3 CAI 1 ZNZ 3 LIM 1 ZNZ 1"
  expect text_of(tab, "#flight-OSL .where") == "in B / in C † / no lane / in G † / in B"
}

test "a delay reveals a conflict and moves nothing, and taking it back clears that" {
  tab = open_tab("/")
  tab.type("Delay Cairo", "+15 min")
  expect text_of(tab, "#flight-CAI .when") == "CAI 22:45"
  expect text_of(tab, "#conflicts p")
    == "HAN 4 needs 16 ft, but at 22:45 lane E has only 8 ft left by CAI 4, CAI 2."
  expect lane_of(tab, :han_4) == "in E !"

  // HAN 4 now goes in ahead of both of Cairo's pallets.
  expect text_of(tab, "#total") == "18 extra moves"

  tab.type("Delay Cairo", "On time")
  expect text_of(tab, "#conflicts p") == "" and lane_of(tab, :han_4) == "in E"
}

test "chilled freight with no lane is called out until it has one" {
  tab = open_tab("/")
  expect text_of(tab, "#warming") == "Chilled, and left in the warm: ZNZ 1."
  park(tab, :znz_1, :b)
  expect text_of(tab, "#warming") == ""
}

test "the warning of chilled freight stays in sight, above any number of conflicts" {
  tab = open_tab("/")
  tab.resize(1280, 720)
  close_lanes(tab, Lane.all)
  (warning, column) = (tab.bounding_box(css("#warming")), tab.bounding_box(css(".accounts")))
  expect warning.y + warning.height < tab.bounding_box(css("#conflicts")).y
  expect column.y < warning.y and warning.y + warning.height < column.y + column.height
}

test "the opening plan can be worked down to a clear passage" {
  tab = open_tab("/")
  changes: List<(Lane, List<SampleUnit>)> = [
    (:b, [:znz_1]),
    (:e, [:osl_3, :lim_1]),
    (:d, [:del_2, :han_3]),
    (:c, [:han_5]),
    (:f, [:znz_5]),
    (:c, [:del_1, :znz_3]),
    (:d, [:del_3]),
  ]
  for (lane, units) in changes {
    for unit in units { park(tab, unit, lane) }
  }

  expect text_of(tab, "#total") == "0 extra moves" and text_of(tab, ".clear") == ""
  park(tab, :cai_1, :d)
  expect text_of(tab, ".clear").starts_with("A clear passage.")

  // A conflict spoils it, even with nothing to dig out.
  close_lane(tab, :a)
  expect text_of(tab, "#total") == "0 extra moves" and text_of(tab, ".clear") == ""
}
