import test_tabs { BrowserTab, css, open_tab }
import ../steps { choose, lane_of, park, pick, rows, text_of }

with test_tabs

test "the comparison says which plan is better, by how much, and where they differ" {
  tab = open_tab("/")
  tab.click("Compare")
  expect text_of(tab, "#verdict").starts_with("The two plans are the same.")
  tab.click("Plan II")
  park(tab, :del_3, :d)
  expect text_of(tab, "#verdict") == "Plan II is better: it takes 6 fewer extra moves."
  expect text_of(tab, "#summary-first dd") == "14 / 6 / 5 / 0 / 1"
  expect text_of(tab, "#summary-second dd") == "8 / 3 / 5 / 0 / 1"
  expect text_of(tab, "#summary-first .section-d .bed") == "DEL 5 / DEL 1 / HAN 1"
  expect text_of(tab, "#summary-second .section-d .bed") == "DEL 5 / DEL 3 / DEL 1 / HAN 1"
  expect rows(tab, "differences") == [
    "CAI 5 | lane G, behind DEL 3 | lane G",
    "OSL 4 | lane G, behind DEL 3 | lane G",
    "DEL 3 | lane G, behind ZNZ 4 | lane D",
  ]
}

test "plans that differ at the same cost are a tie, and their differences are still listed" {
  tab = open_tab("/")
  tab.click("Plan II")
  choose(tab, :osl_2)
  steps.swap_with(tab, "CAI 2")
  tab.click("Compare")
  expect text_of(tab, "#verdict") == "The plans differ, but neither is better."
  expect rows(tab, "differences") == [
    "OSL 2 | lane C, behind DEL 2, ZNZ 5 | lane E, behind CAI 4",
    "CAI 2 | lane E | lane C, behind DEL 2",
  ]
}

test "an empty shed doesn't beat a plan that has digs and a conflict" {
  tab = open_tab("/")
  pick(tab, "Empty Plan I")
  tab.type("Delay Cairo", "+15 min")
  tab.click("Compare")
  expect text_of(tab, "#summary-first dd") == "0 / 0 / 30 / 0 / 8"
  expect text_of(tab, "#summary-second dd") == "18 / 8 / 5 / 1 / 1"
  expect text_of(tab, "#verdict") == "Plan II is better: it finds room for 7 more chilled units."
  expect tab.is_visible("Nothing has to be dug out so far.")
}

// One figure for Plan I, and then for Plan II.
fn figures(tab: BrowserTab, name: Str) -> List<Text> {
  tab.texts(css(".pair dl div", showing: name)).map(text => text.replace(name, "").trim())
}

test "a plan that parks the butter beats one that parks two other units" {
  tab = open_tab("/")
  park(tab, :znz_1, :b)
  tab.click("Plan II")
  park(tab, :osl_3, :d)
  park(tab, :cai_1, :e)
  tab.click("Compare")
  expect figures(tab, "Chilled at risk") == ["0", "1"] and figures(tab, "No lane") == ["4", "3"]
  expect text_of(tab, "#verdict") == "Plan I is better: it finds room for 1 more chilled unit."
  park(tab, :znz_1, :b)
  expect text_of(tab, "#verdict") == "Plan II is better: it finds room for 2 more units."
}

test "chilled freight is as much at risk in conflict as it is with no lane" {
  tab = open_tab("/")
  tab.type("Delay Oslo", "+30 min")
  tab.click("Compare")
  expect lane_of(tab, :del_4) == "in B !" and figures(tab, "Chilled at risk") == ["2", "2"]
  choose(tab, :del_4)
  tab.click("Take it out")
  expect lane_of(tab, :del_4) == "no lane" and figures(tab, "Chilled at risk") == ["2", "2"]
}

test "Undo opens the plan whose change it takes back" {
  tab = open_tab("/")
  park(tab, :osl_3, :d)
  tab.click("Plan II")
  pick(tab, "Copy Plan I into Plan II")
  expect lane_of(tab, :osl_3) == "in D"
  tab.click("Plan I")
  tab.click("Undo")
  expect tab.attribute("Plan II", "aria-pressed") == "true" and lane_of(tab, :osl_3) == "no lane"
  tab.click("Redo")
  expect tab.attribute("Plan II", "aria-pressed") == "true" and lane_of(tab, :osl_3) == "in D"
}

test "opening the sample night drops her changes and delays, and can be undone" {
  tab = open_tab("/")
  park(tab, :osl_3, :d)
  tab.type("Delay Oslo", "+3 h")
  pick(tab, "Open the sample night")
  expect lane_of(tab, :osl_3) == "no lane" and tab.value("Delay Oslo") == "0"
  tab.click("Undo")
  expect lane_of(tab, :osl_3) == "in D" and tab.value("Delay Oslo") == "180"
}
