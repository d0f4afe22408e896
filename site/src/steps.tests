// Steps and questions that the page's tests share.
import json
import test_tabs { BrowserTab, css, open_tab }
import ./map/layout
import ./rules/load_list { Unit }
import ./rules/plan { Plan }
import ./rules/sample_night { SampleUnit }
import ./rules/shed { Lane }
import ./rules/shift { at }

// Opens the page on saved work. `open` is Plan II, so that a view which always showed Plan I would
// be caught.
pub fn open_on(open: Plan, other: Plan? = none) -> BrowserTab {
  tab = open_tab("/")
  fields = `"stet_version":2,"draft":"second","plan":`
    + json.encode(open)
    + `,"other_lanes":`
    + json.encode(other?.lanes else Map())
  tab.store(:unsent, "desk", "\{{fields}}")
  tab.reload()
  tab
}

pub fn set_clock(tab: BrowserTab, hour: Int, minute: Int) {
  tab.type("Clock", "{at(hour, minute)}")
}

pub fn piece(unit: SampleUnit) -> Text { css("#piece-{unit.number()}") }

// Where the floor plan says that a unit is.
pub fn place_on_map(tab: BrowserTab, unit: Unit) -> Text {
  tab.name_of(css("#piece-{unit.number}")).replace("{unit.label()}: ", "")
}

pub fn place_of(tab: BrowserTab, unit: SampleUnit) -> Text { place_on_map(tab, unit.listed()) }

// The rows of a table, with a bar between cells.
pub fn rows(tab: BrowserTab, id: Str) -> List<Text> {
  width = tab.count(css("#{id} thead th"))
  if width == 0 { return [] }
  tab.texts(css("#{id} tbody td")).chunks(width).map(cells => cells.join(" | "))
}

pub fn text_of(tab: BrowserTab, selector: Str) -> Text { tab.texts(css(selector)).join(" / ") }

// The lane that the margin gives for a unit, with its mark if it has one.
pub fn lane_of(tab: BrowserTab, unit: SampleUnit) -> Text {
  text_of(tab, "#lane-of-{unit.number()}")
}

// Picks a unit up from the margin, and holds it over a lane.
pub fn hold_over(tab: BrowserTab, unit: SampleUnit, lane: Lane) {
  tab.point_at(ticket(unit), 15.0, 20.0)
  tab.pointer_down()
  tab.point_at(css("#floor-plan"), 240.0, 440.0)
  tab.point_at(css("#floor-plan"), F64(layout.lane_x(lane)), 350.0)
}

pub fn drag_to(tab: BrowserTab, unit: SampleUnit, lane: Lane) {
  hold_over(tab, unit, lane)
  tab.pointer_up()
}

pub fn ticket(unit: SampleUnit) -> Text { css("#ticket-{unit.number()}") }

pub fn newest_toast(tab: BrowserTab) -> Text {
  (tab.texts(css(".toast")).first() else "").cut_text(" Dismiss").0
}

// Opens a unit's card by the keyboard, which doesn't need Chromium.
pub fn open_card(tab: BrowserTab, number: Str) { tab.press_in(css("#ticket-{number}"), "enter") }

pub fn choose(tab: BrowserTab, unit: SampleUnit) { open_card(tab, unit.number()) }

// Opens a unit's card, presses one of its buttons, and puts it away.
pub fn use_card(tab: BrowserTab, number: Str, button: Str, by_pointer: Bool = false) {
  if by_pointer { tab.click(css("#ticket-{number}")) } else { open_card(tab, number) }
  tab.click(button)
  tab.click("Put the card away")
}

pub fn park(tab: BrowserTab, unit: SampleUnit, lane: Lane) {
  use_card(tab, unit.number(), "Park in lane {lane.letter}", by_pointer: true)
}

// The lines of the open card's list of swaps, after the one that asks her to choose.
pub fn swaps_listed(tab: BrowserTab) -> List<Text> {
  tab.texts(css("#swap option:not(:first-child)"))
}

// Picks a line of that list by how it begins, and presses Swap.
pub fn swap_with(tab: BrowserTab, start: Str) {
  line = swaps_listed(tab).first_where(it => it.starts_with(start)) else panic("it isn't listed")
  tab.type("Swap with", line)
  tab.click("Swap")
}

pub const list_field: Str = "Tonight's load list"

pub fn write_list(tab: BrowserTab, text: Str) {
  tab.click("Load list")
  tab.type(list_field, "")
  tab.paste(list_field, text)
}

pub fn start_night(tab: BrowserTab, text: Str) {
  write_list(tab, text)
  tab.click("Start a new night")
}

pub fn pick(tab: BrowserTab, item: Str) {
  tab.click("More")
  tab.click(item)
}

// A time that isn't given stays as the dialog offers it. That's from the time on the clock, which
// starts at 21:15, until 06:00.
pub fn fill_in_closure(tab: BrowserTab, lane: Lane, from: Str = "", until: Str = "") {
  tab.click("Close a lane")
  tab.type("Lane", lane.letter)
  if from != "" { tab.type("From", from) }
  if until != "" { tab.type("Until", until) }
}

pub fn close_lane(tab: BrowserTab, lane: Lane, from: Str = "", until: Str = "") {
  fill_in_closure(tab, lane, from: from, until: until)
  tab.click("Close lane {lane.letter}")
}

pub fn close_lanes(tab: BrowserTab, lanes: [Lane]) {
  for lane in lanes { close_lane(tab, lane) }
}

pub fn print_on_a4(tab: BrowserTab) {
  // This leaves an inch on each side.
  tab.resize(602, 930)
  tab.set_printing(true)
}

pub fn expect_sheet_to_fit(tab: BrowserTab) {
  last_column = tab.bounding_box(css("#moves th:last-child"))
  head = tab.bounding_box(css(".leaf header"))
  expect last_column.x + last_column.width <= head.x + head.width
}
