// The browser's own undo and redo, in the load list's text.
import test_tabs { BrowserTab, open_tab }
import ../steps { list_field }

with test_tabs

const new_york: Str = "JFK 23:00 New York\nPMC40001 20:00 Pipes\n"
const nairobi: Str = "NBO 01:00 Nairobi\nPMC40003 20:30 Tyres\n"

fn paste_over(tab: BrowserTab, text: Str) {
  tab.press_in(list_field, "ctrl+a")
  tab.paste(list_field, text)
}

test "undoing and redoing in the text never joins last night's list to tonight's" {
  tab = open_tab("/")
  tab.click("Load list")
  for text in [new_york, nairobi] {
    paste_over(tab, text)
    tab.click("Start a new night")
  }

  tab.click(list_field)
  for key in ["ctrl+z", "ctrl+shift+z"] {
    for _ in 0..4 {
      tab.press(key)
      expect not (tab.value(list_field).contains("Nairobi")
        and tab.value(list_field).contains("New York"))
    }
  }
}

test "she can undo her typing, in a list that has just been taken too" {
  tab = open_tab("/")
  tab.click("Load list")
  paste_over(tab, nairobi)
  tab.click("Start a new night")
  tab.press_in(list_field, "ctrl+end")
  tab.press("x")
  if each(false, true) { tab.click("Revise tonight's list") }
  tab.press_in(list_field, "ctrl+z")
  expect tab.value(list_field) == nairobi.trim_end()
  tab.press("ctrl+shift+z")
  expect tab.value(list_field) == "{nairobi.trim_end()}x"
}
