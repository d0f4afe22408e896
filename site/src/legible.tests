// Every view has to stay legible with one unit, and with forty-eight.
import test_tabs { BrowserTab, css, open_tab, wait }
import ./rules/advice
import ./rules/desk { Desk }
import ./rules/test_lists { hurried, largest, list_of, smallest }
import ./rules/plan { Plan }
import ./rules/sample_night { sample_list }
import ./state/plates { Plate }
import ./steps { expect_sheet_to_fit, open_card, open_on, print_on_a4, set_clock, text_of }

with test_tabs

// A plan for this list, with every unit parked that can be.
fn filled_plan(text: Str) -> Plan {
  var work = Desk(list_of(text))
  for unit in list_of(text).units {
    if advice.better_spot(work.plan, unit) is some(found) { work.park(unit, found.lane) }
  }

  work.plan
}

fn expect_apart(tab: BrowserTab, selector: Str, count: Int) {
  boxes = tab.bounding_boxes(css(selector))
  expect boxes.size == count
  for i, box in boxes { expect not boxes[..i].any(other => other.overlaps(box)) }
}

test "every plate fits a phone and a desk's screen, and so do the margin and a card" {
  set_time_limit(120s)
  text = each("{smallest}", largest())
  tab = open_on(filled_plan(text))
  open_card(tab, list_of(text).units[0].number)
  for width in [390, 1280] {
    tab.resize(width, 800)
    for plate in Plate.all {
      tab.click(plate.title)
      for part in ["html", ".west", "#unit-card"] {
        expect not tab.overflows_horizontally(css(part))
      }
    }
  }
}

test "the ledger and the sheet keep their last columns, and the sheet does on paper too" {
  tab = open_on(filled_plan(largest()))
  tab.click("Drivers' moves")
  (moves, ledger) = (tab.bounding_box(css("#digs th:last-child")), tab.bounding_box(css(".ledger")))
  expect moves.x + moves.width <= ledger.x + ledger.width
  if each(false, true) { print_on_a4(tab) }
  expect_sheet_to_fit(tab)

  // A unit's number doesn't cost a move a second line.
  expect tab.bounding_box(css("#moves tbody tr:first-child")).height < 35.0
}

test "forty-eight units have a bay each, and six long names a stand each" {
  tab = open_on(filled_plan(largest()))
  set_clock(tab, 18, 0)
  wait(1s)
  expect_apart(tab, ".piece .body, .note:nth-of-type(2)", 49)
  expect_apart(tab, ".city", 6)
}

test "a short stay's label on the chart is cut to its turn, just where it would run into another" {
  tab = open_on(filled_plan(hurried()))
  tab.click("Whole night")
  expect tab.count(css(".bed")) == 48 and tab.count(css(".cramped")) == 0
  expect_apart(tab, ".section-c .bed text", 6)
  tab.click("Compare")
  expect tab.count(css(".cramped")) == 48
  expect_apart(tab, ".section-c .bed text", 6)
}

test "one unit with no lane makes one move" {
  tab = open_tab("/")
  steps.start_night(tab, smallest)
  tab.click("Drivers' moves")
  expect text_of(tab, "#sheet-summary").starts_with("1 move, ")
  expect steps.rows(tab, "moves")
    == ["1 | 18:02 | JFK 1 · AKE0001 | build-up floor | X flight | No lane | "]
}

// `texts` reads every kind of space as an ordinary one, and `name_of` doesn't.
test "no label or length has a space at which a line could break, in any running text" {
  tab = open_tab("/")
  tab.type("Delay Cairo", "+15 min")
  steps.choose(tab, :han_4)
  tab.click("Drivers' moves")
  for part in ["#warming", "#conflicts p", "#particulars", "#conflict", "#moves tbody"] {
    // A conflict begins with a button, whose style keeps it on one line.
    expect_tied(tab.name_of(css(part)).replace("HAN 4 needs", "It needs"))
  }

  for button in ["Park in lane A", "Take it out", "Park in lane D"] {
    tab.click(button)
    expect_tied(tab.name_of(css(".toast")))
  }
}

fn expect_tied(text: Str) {
  expect text.contains("\u{a0}") and not text.contains(" ft")
  expect not sample_list.flights.any(flight => text.contains("{flight.code} "))
}
