// A model of the whole page. The desk's methods are proved, so this checks that each control calls
// the right one, and that Undo, Redo, a reload and a second tab keep in step. It takes the same
// steps on the page and in the model.
import json
import random
import test_tabs { BrowserTab, open_tab }
import ./rules/desk { Desk, Draft, Taking }
import ./rules/fit
import ./rules/handover { first_desk }
import ./rules/load_list { Flight, Unit }
import ./rules/sample_night { sample_list }
import ./rules/test_plans { listed }
import ./rules/shed { Lane }
import ./rules/shift { Span, time_text }
import ./rules/swaps { Offer }
import ./rules/words
import ./steps { newest_toast, open_card, pick, use_card }

with test_tabs

type Change =
  | park(Unit, Lane)
  | unpark(Unit)
  | swap(Offer)
  | delay(Flight, hours: Int)
  | close(Lane, Span)
  | reopen(Lane)
  | copy_other
  | clear
  | open_sample
  | take_list(Text, Taking)

type Step = change(Change) | open(Draft) | undo | redo | reload

// Only three lanes are closed and reopened, so that those steps often meet.
fn any_steps(seed: Int, count: Int) -> List<Step> {
  var dice = random.new(seed), drawn = List<Step>()
  for _ in 0..count {
    (unit, from) = (sample_list.units[dice.below(sample_list.units.size)], dice.below(10) * 60)
    drawn.push(match dice.below(24) {
      0..=3 => :change(:park(unit, Lane.all[dice.below(Lane.all.size)]))
      4 | 5 => :change(:unpark(unit))
      6 | 7 => :change(:delay(unit.flight, dice.below(4)))
      8 | 9 => :change(:close(Lane.all[dice.below(3)], Span { from, until: from + 75 }))
      10 | 11 => :change(:reopen(Lane.all[dice.below(3)]))
      12 | 13 => :change([Change.copy_other, :clear, :open_sample][dice.below(3)])
      14..=16 => :open(Draft.all[dice.below(2)])
      17..=20 => :undo
      21 | 22 => :redo
      else => :reload
    })
  }

  drawn
}

type Model { desk: Desk, past: List<Desk> = [], future: List<Desk> = [] }

fn Model.follow(edit self, step: Step) {
  before = copy @desk
  match step {
    :change(change) => {
      apply(edit @desk, change)
      if Draft.all.any(draft => @desk.plan_for(draft) != before.plan_for(draft)) {
        @past.push(before)
        @future.clear()
      }
    }
    :open(draft) => @desk.open(draft)
    :undo => if @past.pop() is some(earlier) {
      @future.push(before)
      @go_back_to(earlier)
    }
    :redo => if @future.pop() is some(later) {
      @past.push(before)
      @go_back_to(later)
    }
    :reload => self = Model { desk: before }
  }
}

fn apply(edit changed: Desk, change: Change) {
  match change {
    :park(unit, lane) => changed.park(unit, lane) catch _ {}
    :unpark(unit) => changed.unpark(unit)
    :swap(offer) => changed.swap(offer) catch _ {}
    // Choosing the option that's already chosen is no change.
    :delay(flight, hours) => if changed.plan.night.delay(flight) != hours * 60 {
      changed.delay(flight, hours * 60)
    }
    :close(lane, span) => changed.close(lane, span)
    :reopen(lane) => changed.reopen(lane)
    :copy_other => changed.copy_other()
    :clear => changed.clear()
    :open_sample => changed = first_desk()
    :take_list(text, taking) => changed.take_list(text, taking) catch _ {}
  }
}

// She stays on her plan, unless it's only the other one that changes.
fn Model.go_back_to(edit self, take restored: Desk) {
  restored.open(@desk.draft)
  if restored.plan == @desk.plan and restored != @desk { restored.open(@desk.draft.other()) }
  @desk = restored
}

fn take_step(tab: BrowserTab, step: Step, shown: Desk) {
  match step {
    :change(change) => use_controls(tab, change, shown)
    :open(draft) => tab.click(draft.title)
    :undo => tab.press_in("Plan I", "ctrl+z")
    :redo => tab.press_in("Plan I", "ctrl+shift+z")
    :reload => tab.reload()
  }
}

fn use_controls(tab: BrowserTab, change: Change, shown: Desk) {
  match change {
    :park(unit, lane) => use_card(tab, unit.number, "Park in lane {lane.letter}")
    :unpark(unit) => if shown.plan.lanes.has(unit.number) {
      use_card(tab, unit.number, "Take it out")
    }
    :swap(offer) => {
      open_card(tab, offer.unit.number)
      steps.swap_with(tab, offer.other.label())
      tab.click("Put the card away")
    }
    :delay(flight, hours) =>
      tab.type("Delay {flight.title()}", if hours == 0 { "On time" } else { "+{hours} h" })
    :close(lane, span) =>
      steps.close_lane(tab, lane, from: time_text(span.from), until: time_text(span.until))
    :reopen(lane) => if shown.plan.night.closures.has(lane) {
      tab.click("Reopen lane {lane.letter}")
    }
    :copy_other => pick(tab, "Copy {shown.draft.other().title} into {shown.draft.title}")
    :clear => pick(tab, "Empty {shown.draft.title}")
    :open_sample => pick(tab, "Open the sample night")
    :take_list(text, taking) => {
      steps.write_list(tab, text)
      tab.click(if taking == :revision { "Revise tonight's list" } else { "Start a new night" })
    }
  }
}

// What's saved, with the plan open that this tab shows as open.
fn desk_of(tab: BrowserTab) -> Desk {
  var saved = tab.stored(:unsent, "desk").map(text => json.decode<Desk>(text)) else first_desk()
  saved.open(if tab.attribute("Plan I", "aria-pressed") == "true" { :first } else { :second })
  saved
}

// A tab reads every kind of space as an ordinary one.
fn as_read(text: Str) -> Text { text.replace("\u{a0}", " ") }

fn is_true_of(toast: Str, shown: Desk) -> Bool {
  if toast.starts_with("The list is refused") { return true }
  if Taking.all.any(taking => toast == words.list_taken(shown.plan.night.list, taking)) {
    return true
  }

  unit =
    shown.plan.units().first_where(it => toast.starts_with(it.label())) else return toast.is_empty()
  if swaps.offers(shown.plan, unit).any(offer => tells_of(toast, shown, offer)) { return true }
  standing = if shown.plan.lanes.get(unit.number) is some(lane) {
    "waits in lane {lane.letter},"
  } else {
    "now has no lane."
  }

  toast.contains(standing) or Lane.all.any(lane => {
    fit.refusal(shown.plan, unit, lane) is some(reason)
      and toast == as_read(words.refusal(shown.plan, unit, lane, reason))
  })
}

// Whether the toast says that this pair has just been swapped, or why it can't be.
fn tells_of(toast: Str, shown: Desk, offer: Offer) -> Bool {
  (unit, other) = (offer.unit, offer.other)
  first = "{unit.label()} waits in lane {offer.lane.letter}"
  if toast.starts_with("{first} and {other.label()} in lane {offer.other_lane.letter},") {
    return true
  }

  after = swaps.swapped(shown.plan, unit, other)
  fit.refusal(after, unit, offer.other_lane) is some(reason)
    and toast == as_read(words.refusal(after, unit, offer.other_lane, reason))
}

fn expect_in_step(tab: BrowserTab, model: Model) {
  expect desk_of(tab) == model.desk
  expect is_true_of(newest_toast(tab), model.desk)
  expect tab.is_disabled("Undo") == model.past.is_empty()
  expect tab.is_disabled("Redo") == model.future.is_empty()
}

test "after any steps, what's saved is what a model of the desk has" {
  set_time_limit(240s)
  tab = open_tab("/")
  var model = Model { desk: first_desk() }
  for step in any_steps(each(0..4), 70) {
    take_step(tab, step, model.desk)
    model.follow(step)
    expect_in_step(tab, model)
  }
}

// A tab stays on its own plan, and keeps its Undo unless the work has changed.
fn Model.hear_of(edit self, take theirs: Desk) {
  theirs.open(@desk.draft)
  if theirs != @desk { self = Model { desk: theirs } }
}

// The first tab takes `first_tab_takes` steps of each `round`, and the second takes the rest.
// `choose` is given each step's position, the step that was drawn and the desk that's on show, and
// says which step to take, if any.
fn take_turns(seed: Int, first_tab_takes: Int, round: Int, choose: fn(Int, Step, Desk) -> Step?) {
  tabs = [open_tab("/"), open_tab("/")]
  var models = [Model { desk: first_desk() }, Model { desk: first_desk() }]
  for i, drawn in any_steps(seed, 60).filter(it => it != :reload) {
    (busy, idle) = if i % round < first_tab_takes { (0, 1) } else { (1, 0) }
    step = choose(i, drawn, models[busy].desk) else continue
    take_step(tabs[busy], step, models[busy].desk)
    models[busy].follow(step)
    models[idle].hear_of(copy models[busy].desk)
    for which in 0..2 { expect_in_step(tabs[which], models[which]) }
  }
}

test "two tabs that take turns share their work, and nothing else" {
  set_time_limit(120s)
  take_turns(each(4..6), 3, 5, (_, drawn, _) => drawn)
}

// Most swaps would be refused, so those that wouldn't are drawn more often.
fn any_swap(edit dice: random.Rng, shown: Desk) -> Step? {
  is_allowed = dice.below(4) > 0
  offers = shown.plan.units()
    .flat_map(unit => swaps.offers(shown.plan, unit))
    .filter(offer => (offer.prospect is :allowed(_)) == is_allowed)
  if offers.is_empty() { none } else { :change(:swap(offers[dice.below(offers.size)])) }
}

test "two tabs keep in step with the model as units are swapped, or refused that" {
  set_time_limit(240s)
  seed = each(8, 9)
  var dice = random.new(seed), swap_count = 0
  take_turns(seed, 7, 10, (i, drawn, shown) => {
    step = if i % 2 == 0 { any_swap(edit dice, shown) else drawn } else { drawn }
    if step is :change(:swap(_)) { swap_count += 1 }
    step
  })

  expect swap_count >= 15
}

// The sample's list with a line or two changed, which may give it a fault.
fn any_edit(edit dice: random.Rng) -> Text {
  var lines = "{sample_list}".lines().map(line => "{line}")
  for _ in 0..2 {
    (at, other) = (1 + dice.below(lines.size - 1), 1 + dice.below(lines.size - 1))
    match dice.below(3) {
      0 => lines.swap(at, other)
      1 => _ = lines.remove(at)
      else => if lines[at].size > 13 and lines[at][7] == ' ' {
        lines[at] = "{lines[at].first_bytes(13)} chilled"
      }
    }
  }

  lines.join("\n")
}

// A step for a unit or a flight that has been revised away is left out.
fn can_take(step: Step, shown: Desk) -> Bool {
  match step {
    :change(:park(unit, _) | :unpark(unit)) => shown.plan.units().has(unit)
    :change(:delay(flight, _)) => shown.plan.night.list.flights.has(flight)
    else => true
  }
}

test "two tabs keep in step with the model as lists are taken, refused and undone" {
  set_time_limit(240s)
  seed = each(6, 7)
  var dice = random.new(seed)
  take_turns(seed, 7, 10, (i, drawn, shown) => {
    taking: Taking = if dice.below(5) == 0 { :new_night } else { :revision }
    step: Step = if i % 3 == 1 { :change(:take_list(any_edit(edit dice), taking)) } else { drawn }
    if can_take(step, shown) { step } else { none }
  })
}

test "each change goes to the plan on show, whichever one was last saved as open" {
  tab = open_tab("/")
  var shown = first_desk(), theirs = first_desk()
  shown.open(each(Draft.first, Draft.second))
  tab.click(shown.draft.title)
  theirs.open(shown.draft.other())
  theirs.park(listed(:lim_1), :e)
  tab.store(:unsent, "desk", json.encode(theirs), is_heard: false)

  change = each(
    Change.park(listed(:osl_3), :d),
    Change.unpark(listed(:osl_2)),
    Change.copy_other,
    Change.clear,
  )
  use_controls(tab, change, shown)
  theirs.open(shown.draft)
  apply(edit theirs, change)
  expect desk_of(tab) == theirs
}
