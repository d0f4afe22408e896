// "A first night" in README.md, step by step. Change the two together.
import test_tabs { open_tab }
import ./steps { drag_to, lane_of, newest_toast, rows, swap_with, text_of, ticket }

test "the example in README.md runs as shown" with test_tabs {
  tab = open_tab("/")
  expect text_of(tab, "#total") == "14 extra moves"
  expect rows(tab, "digs")[0] == "21:35 | OSL 2 in C | DEL 2 ZNZ 5 | +4"
  expect text_of(tab, "#unparked") == "Still without a lane: OSL 3 CAI 1 ZNZ 3 LIM 1 ZNZ 1"
  tab.click("Watch OSL 2 dug out at 21:35")

  tab.click("Suggest a move")
  expect text_of(tab, "#unit-card h3") == "ZNZ 1 Butter"
  expect text_of(tab, "#advice") == "Lane B is the best spot. It adds no moves."
  tab.click("Move it to lane B")

  drag_to(tab, :osl_3, :h)
  expect newest_toast(tab)
    == "OSL 3 is a pallet, and lane H is only wide enough for containers. Nothing was moved."
  drag_to(tab, :osl_3, :e)
  expect newest_toast(tab) == "OSL 3 waits in lane E, which adds no moves."

  tab.click(ticket(:del_3))
  swap_with(tab, "HAN 3 in H · saves 4 moves")
  expect text_of(tab, "#total") == "10 extra moves"
  tab.click("Put the card away")

  for _ in 0..5 {
    tab.click("Suggest a move")
    tab.click(text_of(tab, "#unit-card .primary"))
  }

  expect text_of(tab, "#unparked") == "" and text_of(tab, "#total") == "6 extra moves"

  tab.type("Delay Cairo", "+15 min")
  expect text_of(tab, "#conflicts p")
    .starts_with("HAN 4 needs 16 ft, but at 22:45 lane E has only 8 ft left by CAI 4, CAI 2.")
  tab.click("Undo")
  expect text_of(tab, "#conflicts") == ""

  tab.click("Drivers' moves")
  expect text_of(tab, "#sheet-summary")
    == "66 moves, of which 6 are for digging. Every flight is on time."
  expect rows(tab, "moves")[0] == "1 | 18:10 | OSL 2 · PMC1012 | build-up floor | lane C |  | "
  expect tab.is_visible("Print")
  steps.print_on_a4(tab)
  steps.expect_sheet_to_fit(tab)
}
