// Steps and questions that the page's tests share.
import test_tabs { BrowserTab, css }
import ./rules/shift { at }
import ./rules/timetable { Unit }

pub fn set_clock(tab: BrowserTab, hour: Int, minute: Int) {
  tab.type("Clock", "{at(hour, minute)}")
}

pub fn piece(unit: Unit) -> Text { css("#piece-{unit.name}") }

// Where the floor plan says that a unit is.
pub fn place_of(tab: BrowserTab, unit: Unit) -> Text {
  tab.name_of(piece(unit)).replace("{unit.label()}: ", "")
}
