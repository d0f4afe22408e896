import test_tabs { open_tab, wait }
import ../steps { newest_toast }

with test_tabs

test "dismissing a toast doesn't bring back one that gives the unit's old lane" {
  tab = open_tab("/")
  steps.park(tab, :osl_3, :d)
  steps.park(tab, :osl_3, :e)
  tab.click("Dismiss")
  expect newest_toast(tab) == ""
}

test "each move and refusal has its toast, for eight seconds, even straight after an Undo" {
  tab = open_tab("/")
  steps.park(tab, :osl_3, :d)
  tab.click("Undo")
  steps.park(tab, :osl_3, each(Lane.d, Lane.e, Lane.h))
  wait(6s)
  expect newest_toast(tab).starts_with("OSL 3")
  wait(3s)
  expect newest_toast(tab) == ""
}
