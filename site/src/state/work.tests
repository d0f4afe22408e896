import json
import test_tabs { BrowserTab, css, open_blank_tab, open_tab }
import ../rules/sample_night { SampleFlight }
import ../rules/test_plans { listed }
import ../steps { lane_of, text_of }

with test_tabs

test "her work outlasts a reload, conflicts and all" {
  tab = open_tab("/")
  steps.park(tab, :osl_3, :d)
  tab.type("Delay Cairo", "+15 min")
  tab.reload()
  expect lane_of(tab, :osl_3) == "in D" and lane_of(tab, :han_4) == "in E !"
}

test "Undo and Redo go through her changes, and a refusal isn't one" {
  tab = open_tab("/")
  steps.park(tab, :osl_3, :h)
  expect tab.is_disabled("Undo")
  steps.park(tab, :osl_3, :d)
  tab.type("Delay Cairo", "+15 min")
  tab.click("Undo")
  expect tab.value("Delay Cairo") == "0" and lane_of(tab, :osl_3) == "in D"
  tab.click("Undo")
  expect lane_of(tab, :osl_3) == "no lane" and tab.is_disabled("Undo")
  steps.park(tab, :osl_3, :h)
  tab.click("Redo")
  expect lane_of(tab, :osl_3) == "in D"
}

test "two tabs can't both take a lane's last room, or undo each other's work" {
  (first, second) = (open_tab("/"), open_tab("/"))
  steps.park(second, :lim_1, :e)
  second.click(steps.ticket(:cai_1))
  steps.park(first, :osl_3, :e)
  second.click("Park in lane E")
  expect lane_of(second, :osl_3) == "in E" and lane_of(second, :cai_1) == "no lane"
  expect second.is_disabled("Undo")
}

test "saved work that has chilled freight in a warm lane isn't used" {
  tab = open_tab("/")
  tab.store(:unsent, "desk", `{"plan":{"lanes":[["osl_5","a"]]}}`)
  expect lane_of(tab, :osl_5) == "in A"
  tab.store(:unsent, "desk", `{"plan":{"lanes":[["osl_5","c"]]}}`)
  tab.reload()
  expect lane_of(tab, :osl_5) == "in B"
  expect text_of(tab, "main [role=alert]").starts_with("Your saved work couldn't be read")
}

test "nor is work whose list has a fault, or doesn't suit its lanes" {
  sound = json.encode(first_desk())
  damaged = sound.replace("19:10 Coffee", each("19:10 chilled Coffee", "19:20 Coffee"))
  tab = open_tab("/")
  tab.store(:unsent, "desk", each(damaged, sound.replace("AKE1014 19:10", "AKE9999 19:10")))
  tab.reload()
  expect text_of(tab, "main [role=alert]").starts_with("Your saved work couldn't be read")
}

test "she can go on planning when the browser won't save" {
  tab = open_tab("/")
  tab.set_storage_full(true)
  steps.park(tab, :osl_3, :d)
  steps.park(tab, :lim_1, :e)
  expect lane_of(tab, :osl_3) == "in D" and lane_of(tab, :lim_1) == "in E"
}

// Saves as another tab would that has just delayed Hanoi, before this one has had word of it.
fn delay_hanoi_unheard(tab: BrowserTab) {
  var theirs = json.decode<Desk>(tab.stored(:unsent, "desk") else panic("nothing is saved"))
  theirs.delay(SampleFlight.han.listed(), 30)
  tab.store(:unsent, "desk", json.encode(theirs), is_heard: false)
}

test "Undo and Redo don't erase another tab's work that this one hasn't heard of yet" {
  tab = open_tab("/")
  tab.type("Delay Cairo", "+15 min")
  tab.type("Delay Cairo", "+30 min")
  tab.click("Undo")
  delay_hanoi_unheard(tab)
  if each(true, false) { tab.click("Plan II") }
  tab.press_in("Plan I", each("ctrl+z", "ctrl+shift+z"))
  tab.reload()
  expect tab.value("Delay Hanoi") == "30" and tab.value("Delay Cairo") == "15"
}

test "a change that's made on top of such work is undone by itself" {
  tab = open_tab("/")
  tab.type("Delay Cairo", "+15 min")
  delay_hanoi_unheard(tab)
  tab.type("Delay Oslo", "+15 min")
  tab.click("Undo")
  expect tab.value("Delay Oslo") == "0" and tab.value("Delay Hanoi") == "30"
  expect tab.is_disabled("Undo")
}

test "once the browser stops saving, an older save doesn't take the place of her work" {
  tab = open_tab("/")
  tab.type("Delay Cairo", "+15 min")
  tab.set_storage_full(true)
  tab.type("Delay Oslo", "+15 min")
  tab.type("Delay Lima", "+15 min")
  tab.click("Undo")
  expect tab.value("Delay Oslo") == "15" and tab.value("Delay Lima") == "0"
}

test "Empty Plan I spares Plan II, even if another tab has just been working on that" {
  tab = open_tab("/")
  var theirs = first_desk()
  theirs.open(:second)
  theirs.park(listed(:osl_3), :d)
  tab.store(:unsent, "desk", json.encode(theirs), is_heard: false)
  steps.pick(tab, "Empty Plan I")
  tab.click("Plan II")
  expect lane_of(tab, :osl_3) == "in D"
}

test "a look at the other plan in another tab doesn't cost her Undo" {
  (first, second) = (open_tab("/"), open_tab("/"))
  steps.pick(first, "Empty Plan I")
  second.click("Plan II")
  first.press("ctrl+z")
  second.click("Plan I")
  expect lane_of(second, :osl_1) == "in B"
}

// A test can't kill the browser, so this looks in the one area whose saves outlast that.
test "her work is saved where a crash can't take it" {
  tab = open_tab("/")
  tab.type("Delay Cairo", "+15 min")
  kept = tab.stored(:unsent, "desk").map(text => json.decode<Desk>(text))
  expect kept.map(it => it.plan.night.delay(SampleFlight.cai.listed())) == 15
}

fn open_on_old_area(text: Str) -> BrowserTab {
  tab = open_blank_tab()
  tab.store(:local, "desk", text)
  tab.visit("/")
  tab
}

test "she goes on from what was saved in the old area of storage" {
  tab = open_on_old_area(`{"draft":"second","plan":{"lanes":[["osl_5","a"]]}}`)
  expect lane_of(tab, :osl_5) == "in A" and tab.attribute("Plan II", "aria-pressed") == "true"
  tab.type("Delay Cairo", "+15 min")
  tab.reload()
  expect lane_of(tab, :osl_5) == "in A" and tab.value("Delay Cairo") == "15"
}

test "work that was saved before there were load lists opens whole, with the sample's list" {
  night = `{"delays":[["cai",15]],"closures":[["d",{"from":180,"until":240}]]}`
  first = `{"night":` + night + `,"lanes":[["han_5","d"],["osl_1","a"]]}`
  tab = open_tab("/")
  tab.store(:unsent, "desk", `{"draft":"first","plan":` + first + `,"other_lanes":[["han_5","e"]]}`)
  tab.reload()
  expect lane_of(tab, :han_5) == "in D !" and lane_of(tab, :osl_1) == "in A"
  expect tab.texts(css(".where", text: "no lane")).size == 28 and tab.value("Delay Cairo") == "15"
  expect text_of(tab, ".closure i") == "Lane D is closed from 21:00 to 22:00."
  tab.click("Plan II")
  expect lane_of(tab, :han_5) == "in E" and lane_of(tab, :osl_1) == "no lane"
}

test "if what's in the old area can't be read, the page says so until there's a new save" {
  tab = open_on_old_area(`{"plan":{"lanes":[["osl_5","c"]]}}`)
  expect text_of(tab, "main [role=alert]").starts_with("Your saved work couldn't be read")
  tab.type("Delay Cairo", "+15 min")
  expect text_of(tab, "main [role=alert]") == "" and lane_of(tab, :osl_5) == "in B"
}
