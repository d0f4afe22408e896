import random
import ./sample_night { SampleUnit, sample_list }
import ./test_plans { any_plan, listed, plan_of }
import ./shift { at }

// A tilde stands for a space at which a line can't break.
fn tied(text: Str) -> Text { text.replace("~", "\u{a0}") }

fn span_of(from: Int, until: Int) -> Span { Span { from: at(from, 0), until: at(until, 0) } }

fn score_of(unsettled: Int, extra_moves: Int, chilled: Int = 0) -> Score {
  Score { chilled_at_risk: chilled, unsettled, extra_moves }
}

fn why_not(plan: Plan, unit: Unit, lane: Lane) -> Text {
  misfit(plan, unit, lane, fit.refusal(plan, unit, lane) else panic("it fits"))
}

fn advice_on(plan: Plan, unit: Unit) -> Text {
  suggestion(plan, unit, advice.better_spot(plan, unit))
}

test tag {
  :already_there                     => "here"
  :refused(:needs_cold)              => "too warm"
  :refused(:too_wide)                => "too narrow"
  :refused(:closed(span_of(20, 21))) => "closed"
  :refused(:no_room(0))              => "no room"
  :allowed(score_of(-1, 4))          => "+4 moves"
  :allowed(score_of(-1, 0))          => "fits"
  :allowed(score_of(0, -6))          => "saves 6"
}

test verdict {
  score_of(2, 4), score_of(2, 4)  => "The plans differ, but neither is better."
  score_of(2, 4), score_of(2, 10) => "Plan I is better: it takes 6 fewer extra moves."
  score_of(2, 10), score_of(2, 4) => "Plan II is better: it takes 6 fewer extra moves."
  score_of(1, 10), score_of(2, 4) => "Plan I is better: it finds room for 1 more unit."
  score_of(5, 10), score_of(2, 4) => "Plan II is better: it finds room for 3 more units."
}

fn chilled_left_out(plan: Plan) -> Int {
  (plan.unparked() + fit.in_conflict(plan)).count(unit => unit.is_chilled)
}

test "chilled freight decides the verdict, unless the plans have as much at risk" {
  expect verdict(score_of(5, 10, chilled: 1), score_of(2, 4, chilled: 2))
    == "Plan I is better: it finds room for 1 more chilled unit."
  expect verdict(score_of(5, 4, chilled: 3), score_of(2, 4, chilled: 1))
    == "Plan II is better: it finds room for 2 more chilled units."
  expect verdict(score_of(5, 4, chilled: 2), score_of(2, 10, chilled: 2))
    == "Plan II is better: it finds room for 3 more units."
}

test "the verdict goes to the plan with less chilled freight unsettled" (seed: u32, other: u32) {
  first = any_plan(seed)
  second = Plan { ..first, lanes: any_plan(other).lanes }
  lead = chilled_left_out(second) - chilled_left_out(first)
  said = verdict(advice.score(first), advice.score(second))
  expect said.starts_with("Plan I is better: it finds room for {lead} more chilled") == (lead > 0)
  expect said.starts_with("Plan II is better: it finds room for {-lead} more chilled") == (lead < 0)
}

test "a lack of room gives the feet that the other units leave, and never fewer than none" {
  var plan = plan_of([(:cai_4, :e), (:cai_2, :e)])
  too_long = tied("needs 16~ft, but at 20:00 lane E has only 8~ft left by CAI~4, CAI~2.")
  expect why_not(plan, listed(:lim_5), :e) == too_long
  plan.lanes[listed(:lim_5).number] = :e
  expect why_not(plan, listed(:lim_5), :e) == too_long
  expect why_not(plan, listed(:cai_1), :e)
    == tied("needs 5~ft, but at 20:45 lane E has none left by CAI~4, CAI~2, LIM~5.")
}

test "a card tells chilled freight from other freight, and a pallet from a container" {
  plan = plan_of([])
  expect particulars(plan, listed(:lim_4))
    == tied("This chilled PAG pallet takes 8~ft, from 19:00 to 00:45.")
  expect particulars(plan, listed(:cai_5))
    == tied("This AKE container takes 5~ft, from 18:50 to 22:50.")
}

test "advice tells a unit that's well placed from one that has nowhere to go" {
  var plan = plan_of([(:lim_4, :a)])
  expect advice_on(plan, listed(:lim_4)) == "No other lane is better, unless other units move too."
  expect advice_on(plan, listed(:osl_1)) == "Lane A is the best spot. It adds no moves."

  plan.night.closures[:a] = span_of(20, 21)
  expect advice_on(plan, listed(:lim_4))
    == "Lane B is the best spot. It clears a conflict, and adds no moves."

  plan.lanes[listed(:lim_5).number] = :b
  expect advice_on(plan, each(listed(:lim_4), listed(:osl_1)))
    == "No lane can take it for its whole stay. Make room by moving another unit."
}

test "a closure's warning names those that leave or arrive during it, in that lane alone" {
  plan = plan_of([(:osl_2, :c), (:cai_2, :c), (:del_1, :c), (:znz_2, :c), (:del_5, :d)])
  expect closure_effect(plan, :c, span_of(22, 23))
    == tied("CAI~2, DEL~1 would be in conflict. Nothing will be moved for you.")
  expect closure_effect(plan, :c, span_of(2, 3)) == "No unit is due to wait in lane C then."
}

test "each kind of move is called out with its unit and its places" {
  all = moves.in_order(plan_of([(:osl_2, :c), (:znz_5, :c)]))
  expect all[..6].map(order)
    == [
      "Park OSL~2 in lane C.",
      "Park ZNZ~5 in lane C.",
      "Take OSL~1, which has no lane, to the Oslo flight.",
      "Pull ZNZ~5 out of lane C, to free OSL~2.",
      "Take OSL~2 from lane C to the Oslo flight.",
      "Put ZNZ~5 back in lane C.",
    ].map(tied)
}

test "the drivers are told of every delay and every closure" {
  var night = Night { list: sample_list }
  night.closures[:g] = span_of(23, 1)
  night.closures[:a] = span_of(19, 20)
  night.delays["DEL"] = 0
  closed = "Lane A is closed from 19:00 to 20:00. Lane G is closed from 23:00 to 01:00."
  expect disruptions(night) == "Every flight is on time. {closed}"
  night.delays["HAN"] = 135
  night.delays["OSL"] = 60
  expect disruptions(night) == "Oslo is 1 h late. Hanoi is 2 h 15 late. {closed}"
}

test "with the cool room closed, she isn't told to make room in it" {
  var plan = plan_of([])
  for lane in [Lane.a, :b] { plan.night.closures[lane] = span_of(20, 21) }
  expect advice_on(plan, listed(:lim_4)) == "Every lane that suits it is closed during its stay."
}

fn fits_a_lane(plan: Plan, unit: Unit) -> Bool {
  Lane.all.any(lane => fit.refusal(plan, unit, lane) is none)
}

test "she's told to make room just when that would find a unit a lane" (
  seed: u32,
  row: SampleUnit,
) {
  unit = listed(row)
  var plan = any_plan(seed), dice = random.new(seed)
  for lane in Lane.all {
    from = dice.below(9) * 60
    plan.night.closures[lane] = Span { from, until: from + 120 }
  }

  _ = plan.lanes.swap_remove(unit.number)
  emptied = Plan { night: plan.night }
  expect advice_on(plan, unit).contains("Make room")
    == (not fits_a_lane(plan, unit) and fits_a_lane(emptied, unit))
}

// With every other lane closed, any advice is for lane B.
fn only_b_open(lanes: [(SampleUnit, Lane)]) -> Plan {
  var plan = plan_of(lanes)
  for lane in Lane.all {
    if lane != :b { plan.night.closures[lane] = span_of(18, 5) }
  }

  plan
}

test "a withheld lane names each chilled unit that needs it, in the order built" {
  // The blades would leave 4 ft from 22:45, when OSL 5 and OSL 1 have gone and CAI 3 is loaded.
  expect advice_on(only_b_open([]), listed(:han_4))
    == tied("Lane B is needed for chilled freight. Park LIM~4, DEL~4, LIM~3, HAN~2, ZNZ~1 first.")
}

test "one chilled unit may be advised into another's last spot" {
  expect advice_on(only_b_open([(:lim_4, :b)]), listed(:lim_3))
    .starts_with("Lane B is the best spot.")
}

test "a lane that's full isn't called closed, though chilled freight would need it if it were empty" {
  expect advice_on(only_b_open([(:han_5, :b)]), listed(:han_4))
    == "No lane can take it for its whole stay. Make room by moving another unit."
}

test "no label or length can break across lines, in the ledger's warning or in a conflict" {
  plan = plan_of([(:lim_4, :a), (:osl_5, :a), (:osl_1, :a), (:cai_3, :b), (:del_4, :b)])
  expect warming(plan) == tied("Chilled, and left in the warm: LIM~3, HAN~2, ZNZ~1.")
  expect conflict(plan, listed(:osl_1)) == tied(
    "OSL~1 is in conflict. It needs 8~ft, but at 19:50 lane A has only 7~ft left by OSL~5, LIM~4."
  )
}

test "nor can a label break in a refusal, a card, a comparison or the news of a swap" {
  plan = plan_of([(:del_3, :g), (:znz_4, :g), (:osl_4, :g), (:han_3, :h)])
  expect refusal(plan, listed(:osl_2), :g, :too_wide).starts_with(tied("OSL~2 is a pallet"))
  expect particulars(plan, listed(:del_3)).ends_with(tied("buried by ZNZ~4. It blocks OSL~4."))
  expect standing(plan, listed(:del_3)) == tied("lane G, behind ZNZ~4")
  expect swaps.offer(plan, listed(:del_3), listed(:han_3)).map(offer => swap_made(offer))
    == tied("DEL~3 waits in lane H and HAN~3 in lane G, which saves 2 moves.")
}
