// The browser's own undo and redo, in the load list's text.
import random
import test_tabs { BrowserTab, css, open_tab }
import ../steps { list_field }

with test_tabs

const new_york: Str = "JFK 23:00 New York\nPMC40001 20:00 Pipes\n"
const nairobi: Str = "NBO 01:00 Nairobi\nPMC40003 20:30 Tyres\n"

fn paste_over(tab: BrowserTab, text: Str) {
  tab.press_in(list_field, "ctrl+a")
  tab.paste(list_field, text)
}

test "undoing and redoing in the text never joins last night's list to tonight's" {
  tab = open_tab("/")
  tab.click("Load list")
  for text in [new_york, nairobi] {
    paste_over(tab, text)
    tab.click("Start a new night")
  }

  tab.click(list_field)
  for key in ["ctrl+z", "ctrl+shift+z"] {
    for _ in 0..4 {
      tab.press(key)
      expect not (tab.value(list_field).contains("Nairobi")
        and tab.value(list_field).contains("New York"))
    }
  }
}

test "she can undo her typing, in a list that has just been taken too" {
  tab = open_tab("/")
  tab.click("Load list")
  paste_over(tab, nairobi)
  tab.click("Start a new night")
  tab.press_in(list_field, "ctrl+end")
  tab.press("x")
  if each(false, true) { tab.click("Revise tonight's list") }
  tab.press_in(list_field, "ctrl+z")
  expect tab.value(list_field) == nairobi.trim_end()
  tab.press("ctrl+shift+z")
  expect tab.value(list_field) == "{nairobi.trim_end()}x"
}

// She edits the text, or the page replaces it in one of the ways that it can.
fn take_any_step(edit dice: random.Rng, tab: BrowserTab, other: BrowserTab) {
  pasted = [new_york, nairobi, "osl  22:00 Oslo\n\nake1000\t20:00\n\n"][dice.below(3)]
  match dice.below(12) {
    0..=2 => paste_over(tab, pasted)
    3..=5 => tab.press_in(list_field, ["x", "enter", "tab", "backspace"][dice.below(4)])
    6 | 7 => tab.click(["Revise tonight's list", "Start a new night"][dice.below(2)])
    8 => if tab.count(css("#untaken")) > 0 { tab.click("Discard them") }
    9 => tab.press_in("Plan I", ["ctrl+z", "ctrl+shift+z"][dice.below(2)])
    10 => steps.pick(tab, "Open the sample night")
    else => steps.start_night(other, pasted)
  }
}

test "undoing and redoing only give texts that she has had, however the last was replaced" {
  set_time_limit(240s)
  (tab, other) = (open_tab("/"), open_tab("/"))
  tab.click("Load list")
  var dice = random.new(each(0..4)), had = Set.of([tab.value(list_field)])
  for _ in 0..12 {
    for _ in 0..3 {
      take_any_step(edit dice, tab, other)
      had.add(tab.value(list_field))
    }

    for key in ["ctrl+z", "ctrl+z", "ctrl+shift+z", "ctrl+shift+z"] {
      tab.press_in(list_field, key)
      expect had.has(tab.value(list_field))
    }
  }
}

test "she can undo and redo each of her edits, even after an undo that changed nothing" {
  tab = open_tab("/")
  tab.click("Load list")
  paste_over(tab, nairobi)
  tab.click("Start a new night")
  tab.press_in(list_field, "ctrl+z")
  var texts = List<Text>()
  for key in ["x", "enter", "tab", "backspace"] {
    texts.push(tab.value(list_field))
    for pressed in ["ctrl+home", "right", key] { tab.press(pressed) }
  }

  edited = tab.value(list_field)
  expect texts[0] == nairobi.trim_end() and edited == "\t\nxBO 01:00 Nairobi\nPMC40003 20:30 Tyres"
  for text in reverse texts {
    tab.press("ctrl+z")
    expect tab.value(list_field) == text
  }

  for _ in texts { tab.press("ctrl+shift+z") }
  expect tab.value(list_field) == edited
}
