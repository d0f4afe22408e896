import test_tabs { css, open_tab }
import ../steps { piece, place_of, set_clock, text_of }

with test_tabs

test "sliding the clock shows a unit arriving, waiting and leaving" {
  tab = open_tab("/")
  set_clock(tab, 18, 5)
  expect place_of(tab, :osl_2) == "not yet built"
  set_clock(tab, 21, 30)
  expect place_of(tab, :osl_2) == "lane C"
  expect place_of(tab, :osl_3) == "build-up floor"
  set_clock(tab, 21, 35)
  expect place_of(tab, :osl_2) == "Oslo flight"
  expect tab.count(css(".piece")) == 30
}

test "each lane says how full it is, and each stand how its flight is getting on" {
  tab = open_tab("/")
  set_clock(tab, 22, 35)
  expect tab.texts(css(".used")).join(" ") == "13/20′ 8/20′ 18/30′ 20/30′ 8/26′ 26/26′ 10/20′ 5/15′"
  expect tab.texts(css(".stage"))[..3] == ["flew at 22:15", "flies at 23:15", "loads at 23:30"]
}

test "a unit is drawn inside its lane, behind one that came later" {
  tab = open_tab("/")
  lane = tab.bounding_box(css("#lane-c .bed"))
  (deep, near) = (tab.bounding_box(piece(:osl_2)), tab.bounding_box(piece(:del_2)))
  expect lane.x < deep.x and deep.x + deep.width < lane.x + lane.width
  expect deep.y + deep.height < near.y and near.y + near.height < lane.y + lane.height
}

test "a piece shows when it leaves, and whether it's chilled, buried or in conflict" {
  tab = open_tab("/")
  expect text_of(tab, "#piece-PMC1022 .due") == "22:35"
  expect text_of(tab, ".piece.buried .name") == "OSL 2 / CAI 5 / OSL 4 / DEL 3 / LIM 5 / LIM 2"
  expect tab.count(css(".snowflake")) == 8 and tab.count(css("#piece-PAG1044 .snowflake")) == 1

  tab.type("Delay Cairo", "+15 min")
  set_clock(tab, 22, 45)
  expect text_of(tab, "#piece-PMC1022 .due") == "† 22:50"
  expect text_of(tab, ".piece.conflict .name") == "HAN 4" and text_of(tab, ".used.over") == "34/26′"
}
