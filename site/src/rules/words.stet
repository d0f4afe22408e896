// The sentences in which the page explains the rules' answers.
import ./advice { Outcome, Score, Suggestion }
import ./desk { Desk, Draft, Taking }
import ./digs
import ./fit { Misfit }
import ./moves { Move }
import ./night { Night }
import ./plan { Place, Plan }
import ./revision
import ./shed { Lane }
import ./shift { Span, duration_text, time_text }
import ./swaps { Obstacle, Offer }
import ./list_text { Fault, max_city, max_goods }
import ./load_list { LoadList, Unit, last_loading, labels }

pub fn place_name(place: Place) -> Text {
  match place {
    :unbuilt => "not yet built"
    :floor => "build-up floor"
    :lane(lane) => "lane {lane.letter}"
    :aisle(_) => "aisle"
    :aboard(flight) => "{flight.title()} flight"
  }
}

// Like a label, it's kept on one line.
fn length(feet: Int) -> Text { "{feet}\u{a0}ft" }

// Why a unit doesn't fit a lane, in words that follow its label. It serves for a refusal and for a
// conflict.
pub fn misfit(plan: Plan, unit: Unit, lane: Lane, reason: Misfit) -> Text {
  letter = lane.letter
  match reason {
    :needs_cold => "is chilled, and lane {letter} is outside the cool room."
    :too_wide => "is a pallet, and lane {letter} is only wide enough for containers."
    :closed(closure) => "waits from {plan.night.stay(unit).text()}, and lane {letter} is closed from {closure.text()}."
    :no_room(minute) => "needs {length(unit.kind.feet)}, but at {time_text(minute)} lane {letter} has {room_left(plan, unit, lane, minute)}."
  }
}

fn room_left(plan: Plan, unit: Unit, lane: Lane, minute: Int) -> Text {
  others = plan.units_in(lane, minute).filter(other => other != unit)
  feet = lane.feet - others.sum(other => other.kind.feet)
  room = if feet > 0 { "only {length(feet)}" } else { "none" }
  "{room} left by {labels(others)}"
}

pub fn refusal(plan: Plan, unit: Unit, lane: Lane, reason: Misfit) -> Text {
  "{unit.tied_label()} {misfit(plan, unit, lane, reason)} Nothing was moved."
}

// An outcome in a word or two, to fit across a lane's mouth.
pub fn tag(outcome: Outcome) -> Text {
  match outcome {
    :already_there => "here"
    :refused(:needs_cold) => "too warm"
    :refused(:too_wide) => "too narrow"
    :refused(:closed(_)) => "closed"
    :refused(:no_room(_)) => "no room"
    :allowed(change) if change.extra_moves > 0 => "+{change.extra_moves} moves"
    :allowed(change) if change.extra_moves < 0 => "saves {-change.extra_moves}"
    :allowed(_) => "fits"
  }
}

pub fn cost(extra_moves: Int) -> Text {
  if extra_moves < 0 { return "saves {-extra_moves} moves" }
  if extra_moves == 0 { "adds no moves" } else { "adds {extra_moves} moves" }
}

// A line of the list on a unit's card.
pub fn swap_offer(offer: Offer) -> Text {
  prospect = match offer.prospect {
    :allowed(extra_moves) => cost(extra_moves)
    :refused(Obstacle { lane, reason, .. }) => match reason {
      :needs_cold => "{lane.letter} is too warm"
      :too_wide => "{lane.letter} is too narrow"
      :closed(_) => "{lane.letter} is closed"
      :no_room(_) => "no room in {lane.letter}"
    }
  }

  "{offer.other.label()} in {offer.other_lane.letter} · {prospect}"
}

// The room that's left is what there would be once both units had moved.
pub fn swap_refusal(plan: Plan, offer: Offer, obstacle: Obstacle) -> Text {
  after = swaps.swapped(plan, offer.unit, offer.other)
  refusal(after, obstacle.unit, obstacle.lane, obstacle.reason)
}

pub fn swap_made(offer: Offer) -> Text {
  :allowed(extra_moves) = offer.prospect else panic("a swap that was made was allowed")
  first = "{offer.unit.tied_label()} waits in lane {offer.other_lane.letter}"
  "{first} and {offer.other.tied_label()} in lane {offer.lane.letter}, which {cost(extra_moves)}."
}

pub fn particulars(plan: Plan, unit: Unit) -> Text {
  cold = if unit.is_chilled { "chilled " } else { "" }
  shape = if unit.kind.is_pallet { "pallet" } else { "container" }
  var text = "This {cold}{unit.kind.code} {shape} takes {length(unit.kind.feet)}, from {plan.night.stay(unit).text()}."
  blockers = digs.blockers(plan, unit)
  blocked = plan.units().filter(other => digs.blockers(plan, other).has(unit))
  if not blockers.is_empty() { text.add(" It's buried by {labels(blockers)}.") }
  if not blocked.is_empty() { text.add(" It blocks {labels(blocked)}.") }
  text
}

pub fn conflict(plan: Plan, unit: Unit) -> Text? {
  (lane, reason) = (try plan.lanes.get(unit.number), try fit.conflict(plan, unit))
  "{unit.tied_label()} is in conflict. It {misfit(plan, unit, lane, reason)}"
}

pub fn suggestion(plan: Plan, unit: Unit, best: Suggestion?) -> Text {
  found = best else {
    if advice.withheld_spot(plan, unit) is some(kept) {
      return "Lane {kept.lane.letter} is needed for chilled freight. Park {labels(kept.needed_by)} first."
    }

    if advice.is_settled(plan, unit) {
      return "No other lane is better, unless other units move too."
    }

    if not advice.has_a_spot(Plan { night: plan.night }, unit) {
      return "Every lane that suits it is closed during its stay."
    }

    return "No lane can take it for its whole stay. Make room by moving another unit."
  }

  relief = if plan.lanes.has(unit.number) and found.change.unsettled < 0 {
    "clears a conflict, and "
  } else {
    ""
  }

  "Lane {found.lane.letter} is the best spot. It {relief}{cost(found.change.extra_moves)}."
}

pub fn closure_effect(plan: Plan, lane: Lane, span: Span) -> Text {
  caught = plan.units()
    .filter(unit => plan.lanes.get(unit.number) == lane and span.overlaps(plan.night.stay(unit)))
  var text = if caught.is_empty() {
    "No unit is due to wait in lane {lane.letter} then."
  } else {
    "{labels(caught)} would be in conflict. Nothing will be moved for you."
  }

  if plan.night.closures.get(lane) is some(earlier) {
    text.add(" This replaces the closure from {earlier.text()}.")
  }

  text
}

// A move, as it would be called out to a driver.
pub fn order(move: Move) -> Text {
  (name, from, to) = (move.unit.tied_label(), place_name(move.from), place_name(move.to))
  match move.purpose {
    :park => "Park {name} in {to}."
    :pull_out(buried) => "Pull {name} out of {from}, to free {buried.tied_label()}."
    :load if move.from == :floor => "Take {name}, which has no lane, to the {to}."
    :load => "Take {name} from {from} to the {to}."
    :put_back(_) => "Put {name} back in {to}."
  }
}

pub fn disruptions(night: Night) -> Text {
  late = night.list.flights.filter(flight => night.delay(flight) > 0)
  var sentences =
    late.map(flight => "{flight.title()} is {duration_text(night.delay(flight))} late.")
  if late.is_empty() { sentences.push("Every flight is on time.") }
  for lane in Lane.all {
    if night.closures.get(lane) is some(span) { sentences.push(closed_lane(lane, span)) }
  }

  sentences.join(" ")
}

pub fn closed_lane(lane: Lane, span: Span) -> Text {
  "Lane {lane.letter} is closed from {span.text()}."
}

pub fn warming(plan: Plan) -> Text? {
  units = plan.unparked().filter(unit => unit.is_chilled)
  if units.is_empty() { none } else { "Chilled, and left in the warm: {labels(units)}." }
}

// How a unit fares in a plan.
pub fn standing(plan: Plan, unit: Unit) -> Text {
  lane = plan.lanes.get(unit.number) else return "no lane"
  blockers = digs.blockers(plan, unit)
  var text = "lane {lane.letter}"
  if fit.conflict(plan, unit) is not none { text.add(", in conflict") }
  if not blockers.is_empty() { text.add(", behind {labels(blockers)}") }
  text
}

pub fn verdict(first: Score, second: Score) -> Text {
  if first == second { return "The plans differ, but neither is better." }
  (winner, better, worse) = if first < second {
    (Draft.first, first, second)
  } else {
    (Draft.second, second, first)
  }

  lead = if better.chilled_at_risk < worse.chilled_at_risk {
    saved = worse.chilled_at_risk - better.chilled_at_risk
    "it finds room for {saved.with_noun("more chilled unit", "more chilled units")}"
  } else if better.unsettled < worse.unsettled {
    "it finds room for {(worse.unsettled - better.unsettled).with_noun("more unit", "more units")}"
  } else {
    "it takes {worse.extra_moves - better.extra_moves} fewer extra moves"
  }

  "{winner.title} is better: {lead}."
}

pub fn fault(found: Fault) -> Text {
  reason: Text = match found.reason {
    :bad_code => "A flight's code is three letters."
    :same_code(line) => "It has the same code as line {line}."
    :extra_flight => "There are already six flights."
    :bad_time => "Its second word has to be a time, as HH:MM."
    :loads_out_of_hours => "Loading has to start after 18:00, and by {time_text(last_loading)}."
    :bad_city => "A city is 1 to {max_city} characters."
    :no_units => "This flight has no unit."
    :no_such_kind => "There's no such kind. A number begins with AKE, PAG, PMC or PRA."
    :bad_number => "A number has four to seven digits or letters after its kind."
    :same_number(line) => "It has the same number as line {line}."
    :no_flight => "There's no flight above this unit."
    :extra_unit => "Its flight already has eight units."
    :built_out_of_hours => "It has to be built in the night, after 18:00."
    :built_too_late(loads_at) => "It isn't built before loading starts, at {time_text(loads_at)}."
    :same_minute(line) => "It's built in the same minute as line {line}."
    :long_goods => "Goods are at most {max_goods} characters."
    :unmarked_chilled => "It isn't marked chilled, but its goods have that word. Put “chilled” by itself after the time, or reword the goods."
  }

  "Line {found.line}: {reason}"
}

fn numbers(units: [Unit]) -> Text { units.map(unit => unit.number).join(", ") }

// What revising would do, in a sentence or more.
pub fn revising(work: Desk, list: LoadList) -> List<Text> {
  tonight = work.plan.night.list
  if list == tonight {
    return ["This is tonight's list, so revising changes nothing."]
  }

  (added, dropped) = (revision.only_on(list, tonight), revision.only_on(tonight, list))
  var sentences = List<Text>()
  if not added.is_empty() { sentences.push("Revising adds {numbers(added)}.") }
  if not dropped.is_empty() { sentences.push("Revising drops {numbers(dropped)}.") }
  for draft in Draft.all {
    for unit in revision.taken_out(work, draft, list) {
      lane = work.plan_for(draft).lanes.get(unit.number) else panic("it has a lane to lose")
      sentences.push(
        "{unit.number} would lose lane {lane.letter} in {draft.title}, since it's now chilled."
      )
    }
  }

  for flight in revision.losing_delays(work, list) {
    (delay, time) = (duration_text(work.plan.night.delay(flight)), time_text(flight.loads_at))
    sentences.push("{flight.code} would lose its delay of {delay}, since it now loads at {time}.")
  }

  if sentences.is_empty() {
    return ["Revising adds no number, drops none, and takes none out of a lane."]
  }

  sentences
}

pub fn list_taken(list: LoadList, taking: Taking) -> Text {
  size = "{list.flights.size.with_noun("flight", "flights")} and {list.units.size.with_noun("unit", "units")}"
  match taking {
    :revision => "Tonight's list now has {size}."
    :new_night => "The new night has {size}."
  }
}
