import test_tabs { css, open_tab }
import ../rules/test_plans { plan_of }
import ../rules/shift { at }
import ../steps { text_of }
import ./strata { Ledge }

test "a unit settles when one is dug out from under it" {
  beds = strata.of_lane(plan_of([(:osl_2, :c), (:znz_5, :c), (:del_2, :c)]), :c)
  expect beds[2].ledges == [
    Ledge { from: at(20, 35), until: at(21, 35), depth: 20 },
    Ledge { from: at(21, 35), until: at(23, 35), depth: 10 },
  ]
}

test "a section draws each stay against the hours, and an overflow above its lane" with test_tabs {
  tab = open_tab("/")
  tab.click("Whole night")
  expect text_of(tab, ".section-c .bed") == "OSL 2 † / ZNZ 5 / DEL 2 / ZNZ 2"

  // LIM 5 stays from 120 to 410 minutes into a night of 540, and takes 16 of lane F's 26 feet.
  room = tab.bounding_box(css(".section-f .room"))
  bed = tab.bounding_boxes(css(".section-f polygon"))[0]
  expect (bed.x - room.x - room.width * 120.0 / 540.0).abs() < 1.0
  expect (bed.width - room.width * 290.0 / 540.0).abs() < 1.0
  expect (bed.height - room.height * 16.0 / 26.0).abs() < 1.0

  tab.type("Delay Cairo", "+15 min")
  expect tab.bounding_box(css(".section-e .conflict polygon")).y
    < tab.bounding_box(css(".section-e .room")).y
}

test "a closure and the clock are drawn at their hours" with test_tabs {
  tab = open_tab("/")
  steps.close_lane(tab, :a, from: "19:00", until: "21:00")
  tab.click("Whole night")
  steps.set_clock(tab, 0, 0)

  // The chart is nine hours wide.
  room = tab.bounding_box(css(".section-a .room"))
  (shut, hour) = (tab.bounding_box(css(".section-a .shut")), room.width / 9.0)
  expect (shut.x - room.x - hour).abs() < 1.0 and (shut.width - 2.0 * hour).abs() < 1.0

  // In the drawing's own units, those hours run from 30 to 906.
  expect tab.count(css(`.now[d^="M614 "]`)) == 1
}
