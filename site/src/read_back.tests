// Opens the page on busy plans, and reads back all that it says about them. The answers come from
// the proved rules, and are put into words here, so that nothing is shared with words.stet.
import test_tabs { BrowserTab, css }
import ./rules/advice
import ./rules/desk { Draft }
import ./rules/digs
import ./rules/fit
import ./rules/load_list { Flight, LoadList, Unit }
import ./rules/test_lists { any_text, largest, list_of }
import ./rules/moves { Move }
import ./rules/plan { Place, Plan }
import ./rules/sample_night { sample_list }
import ./rules/test_plans { any_suited_plan }
import ./rules/shed { Lane }
import ./rules/shift { time_text }
import ./rules/swaps { Prospect }
import ./steps { open_card, open_on, rows, text_of }

with test_tabs

const plans_to_try = 8

// The last two plans are on the largest list, and on one that's made up.
fn list_to_try(which: Int) -> LoadList {
  match which {
    6 => list_of(largest())
    7 => list_of(any_text(4))
    else => sample_list
  }
}

fn plan_to_try(which: Int) -> Plan { any_suited_plan(which, list: list_to_try(which)) }

fn names(units: [Unit], between: Str) -> Text { units.map(unit => unit.label()).join(between) }

fn name_of(place: Place) -> Text {
  match place {
    :unbuilt => "not yet built"
    :floor => "build-up floor"
    :lane(lane) => "lane {lane.letter}"
    :aisle(_) => "aisle"
    :aboard(flight) => "{flight.title()} flight"
  }
}

fn is_buried(plan: Plan, unit: Unit) -> Bool { not digs.blockers(plan, unit).is_empty() }

test "the plans that are tried have long lists, and several of each kind of trouble" {
  plans = List.filled_by(plans_to_try, seed => plan_to_try(seed))
  expect plans.any(plan => digs.ledger(plan).size > 10 and moves.in_order(plan).size > 100)
  expect plans.any(plan => plan.night.closures.size > 1)
  expect plans.any(plan => plan.unparked().count(unit => unit.is_chilled) > 1)
  conflicts = plans.flat_map(plan => plan.units().filter_map(unit => fit.conflict(plan, unit)))
  expect conflicts.count(it => it is :closed(_)) > 1
    and conflicts.count(it => it is :no_room(_)) > 1
  barred = plans.flat_map(plan => moves.in_order(plan).filter(move => meets_closure(plan, move)))
  expect barred.any(move => move.purpose == :load) and barred.any(move => move.is_extra())
}

test "the ledger has every dig, every conflict, every closure and every unit with no lane" {
  plan = plan_to_try(each(0..plans_to_try))
  tab = open_on(plan)
  expect rows(tab, "digs") == digs.ledger(plan).map(dig => {
    buried = "{dig.unit.label()} in {dig.lane.letter}"
    "{time_text(dig.minute)} | {buried} | {names(dig.blockers, " ")} | +{2 * dig.blockers.size}"
  })

  expect text_of(tab, "#total") == "{digs.extra_moves(plan)} extra moves"

  in_conflict = fit.in_conflict(plan)
  expect text_of(tab, "#conflicts h3") == in_conflict.size.with_noun("conflict", "conflicts")
  expect text_of(tab, "#conflicts .unit-name") == names(in_conflict, " / ")
  expect text_of(tab, "#unparked .unit-name") == names(plan.unparked(), " / ")
  expect tab.texts(css(".closure i")) == Lane.all.filter_map(lane => {
    plan.night.closures.get(lane).map(span => "Lane {lane.letter} is closed from {span.text()}.")
  })
}

test "the cards that tell of a conflict are those of the ledger's units, with the ledger's reasons" {
  set_time_limit(120s)
  plan = plan_to_try(each(0..plans_to_try))
  tab = open_on(plan)
  var told = List<Text>()
  for unit in plan.units() {
    open_card(tab, unit.number)
    told.append(tab.texts(css("#conflict")))
  }

  expect told.map(it => it.replace(" is in conflict. It", "")) == tab.texts(css("#conflicts p"))
}

fn ticket_lane(plan: Plan, unit: Unit) -> Text {
  lane = plan.lanes.get(unit.number) else return "no lane"
  if fit.in_conflict(plan).has(unit) { return "in {lane.letter} !" }
  if is_buried(plan, unit) { "in {lane.letter} †" } else { "in {lane.letter}" }
}

test "the margin has each flight's time, and its units in loading order" {
  plan = plan_to_try(each(0..plans_to_try))
  tab = open_on(plan)
  units = plan.night.list.flights.flat_map(flight => plan.night.list.loading_order(flight))
  expect tab.texts(css(".when")) == plan.night.list.flights.map(
    flight => "{flight.code} {time_text(plan.night.loads_at(flight))}"
  )
  expect tab.texts(css(".ticket .turn")) == units.map(unit => "{unit.turn}{unit.kind.feet}′")
  expect tab.texts(css(".where")) == units.map(unit => ticket_lane(plan, unit))
  for unit in units {
    expect tab.count(css("#ticket-{unit.number} .cold")) == Int(unit.is_chilled)
  }
}

fn meets_closure(plan: Plan, move: Move) -> Bool {
  closure =
    plan.night.closures.get(plan.lanes.get(move.unit.number) else return false) else return false
  first_barred = if move.purpose == :load { closure.from + 1 } else { closure.from }
  first_barred <= move.minute < closure.until
}

// The sheet's remark, apart from whether the freight is chilled.
fn handling_of(plan: Plan, move: Move) -> Text {
  match (move.purpose, meets_closure(plan, move)) {
    (:park, _) if fit.in_conflict(plan).has(move.unit) => "Conflict: ask first"
    (:pull_out(buried), true) => "Lane closed: ask first. To free {buried.label()}"
    (:pull_out(buried), false) => "To free {buried.label()}"
    (:put_back(_), true) => "Lane closed: ask first. Put back"
    (:put_back(_), false) => "Put back"
    (:load, true) => "Lane closed: ask first"
    (:load, false) if move.from == :floor => "No lane"
    (:park | :load, _) => ""
  }
}

fn remark_on(plan: Plan, move: Move) -> Text {
  handling = handling_of(plan, move)
  if not move.unit.is_chilled { return handling }
  if handling.is_empty() { "Chilled" } else { "Chilled. {handling}" }
}

test "the sheet has every move, and those that need care stand out" {
  plan = plan_to_try(each(0..plans_to_try))
  (tab, all) = (open_on(plan), moves.in_order(plan))
  tab.click("Drivers' moves")
  var lines = List<Text>(), notable = List<Text>()
  for i, move in all {
    (unit, remark) = ("{move.unit.label()} · {move.unit.number}", remark_on(plan, move))
    route = "{name_of(move.from)} | {name_of(move.to)}"
    lines.push("{i + 1} | {time_text(move.minute)} | {unit} | {route} | {remark} | ")
    if move.is_extra() or remark.contains("ask first") { notable.push("{i + 1}") }
  }

  expect text_of(tab, ".leaf h2") == "Drivers' moves, Plan II"
  expect rows(tab, "moves") == lines
  expect tab.texts(css("#moves td:first-child .trouble")) == notable
  var cautions: List<Text> = [
    "In conflict: {names(fit.in_conflict(plan), ", ")}.",
    "Still without a lane: {names(plan.unparked(), ", ")}.",
  ]
  warm = plan.unparked().filter(unit => unit.is_chilled)
  if not warm.is_empty() {
    cautions.push("Chilled, and left in the warm: {names(warm, ", ")}.")
  }

  expect tab.texts(css(".caution")) == cautions
}

test "every line that moves chilled freight says so, and no other does" {
  plan = plan_to_try(each(0..plans_to_try))
  tab = open_on(plan)
  tab.click("Drivers' moves")
  for line in rows(tab, "moves") {
    expect line.lower_ascii().contains("chilled")
      == plan.units().any(unit => unit.is_chilled and line.contains("| {unit.label()} ·"))
  }
}

test "the head of the sheet names whatever chilled freight would wait in the warm" {
  plan = plan_to_try(each(0..plans_to_try))
  tab = open_on(plan)
  tab.click("Drivers' moves")
  warning = tab.texts(css(".caution", showing: "Chilled")).join(" ")
  for unit in plan.units() {
    is_kept_cool = plan.place_of(unit, unit.built_at) is :lane(:a | :b)
    expect warning.contains(unit.label()) == (unit.is_chilled and not is_kept_cool)
  }
}

fn stage_of(plan: Plan, flight: Flight, minute: Int) -> Text {
  loads_at = flight.loads_at + plan.night.delay(flight)
  if minute < loads_at { return "loads at {time_text(loads_at)}" }
  "{if minute < loads_at + 45 { "flies" } else { "flew" }} at {time_text(loads_at + 45)}"
}

test "stepping through a whole night, the floor plan shows what each move has done" {
  set_time_limit(120s)
  plan = plan_to_try(each(0, 7))
  (tab, all) = (open_on(plan), moves.in_order(plan))
  tab.type("Clock", "0")
  var places = Map<Unit, Place>()
  for i, move in all {
    tab.click("Next move")
    places[move.unit] = move.to
    expect text_of(tab, "#latest")
      .starts_with("Move {i + 1} of {all.size}, at {time_text(move.minute)}:")
    expect steps.place_on_map(tab, move.unit) == name_of(move.to)
    expect text_of(tab, ".piece.unbuilt .name")
      == names(plan.units().filter(unit => unit.built_at > move.minute), " / ")

    loads = Lane.all.map(lane => {
      (
        lane,
        plan.units().filter(unit => places.get(unit) == :lane(lane)).sum(unit => unit.kind.feet),
      )
    })

    expect tab.texts(css(".used")) == loads.map(((lane, feet)) => "{feet}/{lane.feet}′")
    expect tab.count(css(".used.over")) == loads.count(((lane, feet)) => feet > lane.feet)
  }
}

test "wherever the clock is slid, the floor plan has each unit and each flight as the plan does" {
  set_time_limit(120s)
  plan = plan_to_try(each(1, 6))
  tab = open_on(plan)
  for minute in plan.night.list.flights.flat_map(it => [
    plan.night.loads_at(it),
    plan.night.takes_off_at(it),
  ]) {
    tab.type("Clock", "{minute}")
    for unit in plan.units() {
      expect steps.place_on_map(tab, unit) == name_of(plan.place_of(unit, minute))
    }

    expect tab.texts(css(".stage"))
      == plan.night.list.flights.map(flight => stage_of(plan, flight, minute))
  }
}

test "a lane has the color of what it would do, on a unit's card and on the map" {
  set_time_limit(120s)
  plan = plan_to_try(each(0..plans_to_try))
  tab = open_on(plan)

  // On the sample night, these are CAI 3, CAI 1 and ZNZ 2.
  for unit in [12, 15, 28].map(i => plan.units()[i % plan.units().size]) {
    open_card(tab, unit.number)
    expect tab.texts(css(".berth")) == tab.texts(css(".choice span"))
    for lane in Lane.all {
      tone = match advice.outcome(plan, unit, lane) {
        :already_there => "present"
        :refused(_) => "barred"
        :allowed(change) if change.extra_moves <= 0 => "free"
        :allowed(_) => "costly"
      }

      expect tab.count(css(".{tone} #outcome-{lane.name}, .{tone} #berth-{lane.name}")) == 2
    }
  }
}

fn prospect_in_words(prospect: Prospect) -> Text {
  match prospect {
    :allowed(0) => "adds no moves"
    :allowed(cost) => "{if cost < 0 { "saves" } else { "adds" }} {cost.abs()} moves"
    :refused(obstacle) if obstacle.reason is :no_room(_) => "no room in {obstacle.lane.letter}"
    :refused(obstacle) if obstacle.reason is :closed(_) => "{obstacle.lane.letter} is closed"
    :refused(obstacle) =>
      "{obstacle.lane.letter} is too {if obstacle.reason == :too_wide { "narrow" } else { "warm" }}"
  }
}

test "every card lists its unit's swaps, and the ledger's total then changes by the cost shown" {
  set_time_limit(120s)
  var plan = plan_to_try(each(0, 1, 6, 7)), made = 0
  tab = open_on(plan)
  for unit in copy plan.night.list.units {
    open_card(tab, unit.number)
    offers = swaps.offers(plan, unit)
    expect steps.swaps_listed(tab) == offers.map(offer => {
      "{offer.other.label()} in {offer.other_lane.letter} · {prospect_in_words(offer.prospect)}"
    })

    offer = offers.last_where(it => it.prospect is :allowed(_)) else continue
    :allowed(cost) = offer.prospect else panic("it's allowed")
    steps.swap_with(tab, offer.other.label())
    expect text_of(tab, "#total") == "{digs.extra_moves(plan) + cost} extra moves"
    plan = plan.with_lane(unit, offer.other_lane).with_lane(offer.other, offer.lane)
    made += 1
  }

  expect made > 0
}

fn standing(plan: Plan, unit: Unit) -> Text {
  lane = plan.lanes.get(unit.number) else return "no lane"
  var parts: List<Text> = ["lane {lane.letter}"]
  if fit.in_conflict(plan).has(unit) { parts.push("in conflict") }
  if is_buried(plan, unit) {
    parts.push("behind {names(digs.blockers(plan, unit), ", ")}")
  }

  parts.join(", ")
}

fn read_summary(tab: BrowserTab, draft: Draft, plan: Plan) {
  figures = [
    digs.extra_moves(plan),
    digs.ledger(plan).size,
    plan.unparked().size,
    fit.in_conflict(plan).size,
    (plan.unparked() + fit.in_conflict(plan)).count(unit => unit.is_chilled),
  ]
  expect tab.texts(css("#summary-{draft.name} dd")) == figures.map(figure => "{figure}")
  for lane in Lane.all {
    section = "#summary-{draft.name} .section-{lane.name}"
    units = plan.units().filter(unit => plan.lanes.get(unit.number) == lane)
    expect tab.texts(css("{section} .bed"))
      == units.map(unit => unit.label() + (if is_buried(plan, unit) { " †" } else { "" }))
    expect tab.count(css("{section} .conflict"))
      == units.count(unit => fit.in_conflict(plan).has(unit))
    expect tab.count(css("{section} .shut")) == Int(plan.night.closures.has(lane))
  }
}

test "the comparison has each plan's own figures and chart, and every difference" {
  seed = each(0..plans_to_try)
  second = plan_to_try(seed)
  first = Plan { ..second, lanes: any_suited_plan(seed + 1, list: list_to_try(seed)).lanes }
  tab = open_on(second, other: first)
  tab.click("Compare")
  expect text_of(tab, ".pair h2") == "Plan I / Plan II (open)"
  read_summary(tab, :first, first)
  read_summary(tab, :second, second)
  differing = first.units().filter(unit => standing(first, unit) != standing(second, unit))
  expect rows(tab, "differences")
    == differing.map(unit => "{unit.label()} | {standing(first, unit)} | {standing(second, unit)}")
  winner = if advice.score(first) < advice.score(second) { "Plan I" } else { "Plan II" }
  expect text_of(tab, "#verdict").starts_with("{winner} is better")
}
