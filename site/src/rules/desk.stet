// The supervisor's work: two arrangements for the same night. Other files can only change it by the
// methods here, so what these claim holds whatever the page does.
import json { Json }
import ./digs
import ./fit
import ./list_text
import ./night { Delay, Night }
import ./before_lists { DeskBeforeLists, by_number }
import ./plan { Plan }
import ./revision
import ./shed { Lane }
import ./shift { Span }
import ./swaps { Offer }
import ./load_list { Flight, LoadList, Number, Unit }

pub table Draft | title: Str {
  first         | "Plan I"
  second        | "Plan II"
}

pub Draft is Json

pub fn Draft.other(self) -> Draft {
  if self == :first { :second } else { :first }
}

// `plan` is the draft that's open, and `other_lanes` is the arrangement of the one that isn't.
pub type Desk {
  pub readonly draft: Draft = :first,
  pub readonly plan: Plan,
  pub readonly other_lanes: Map<Number, Lane> = Map(),
}
  // allow(slow-guard): a list has at most 48 units.
  claim are_suited(@plan.lanes, @plan.night.list) and are_suited(@other_lanes, @plan.night.list)
  claim every code, _ in @plan.night.delays { @plan.night.list.has_flight(code) }

pub Desk is Json {
  is_saved = true
  version = 2

  fn upgrade(take old: DeskBeforeLists) -> Desk {
    plan = Plan { night: old.plan.night.on_sample_list(), lanes: by_number(old.plan.lanes) }
    Desk { draft: old.draft, plan, other_lanes: by_number(old.other_lanes) }
  }
}

// Another tab has changed the list, since this one drew the unit.
pub data Unlisted {}

// Another tab has changed what a swap would do, since this one offered it.
pub data Outdated {}

// Only a listed number has a lane, and that lane suits it.
pub spec fn are_suited(lanes: Map<Number, Lane>, list: LoadList) -> Bool {
  every number, lane in lanes {
    any unit in list.units { unit.number == number and fit.suits(lane, unit) }
  }
}

pub fn Desk.new(list: LoadList) -> Desk { Desk { plan: Plan { night: Night { list } } } }

pub fn Desk.plan_for(self, draft: Draft) -> Plan {
  claim identical(result.night, @plan.night)
  claim identical(result.lanes, if draft == @draft { @plan.lanes } else { @other_lanes })

  if draft == @draft { @plan } else { Plan { night: @plan.night, lanes: @other_lanes } }
}

pub fn Desk.park(edit self, unit: Unit, lane: Lane) {
  claim succeeds == (old @plan.units().has(unit) and fit.fits(old @plan, unit, lane))
  claim if fails { identical(self, old self) } else { @plan.lanes.get(unit.number) == lane }
  claim if fails fit.Misfit(reason) { fit.is_true(reason, old @plan, unit, lane) }
  claim changes_only(unit, old self, self)
  claim fit.overfills_no_lane(old @plan, @plan)
  claim if succeeds { fit.starts_no_conflict(old @plan, @plan, [unit]) }

  if not @plan.units().has(unit) { fail Unlisted {} }
  if fit.refusal(@plan, unit, lane) is some(misfit) { fail misfit }
  spec before = @plan
  @plan.lanes[unit.number] = lane
  proof fit.fitting_starts_no_conflict(before, @plan, unit, lane)
}

pub fn Desk.unpark(edit self, unit: Unit) {
  claim not @plan.lanes.has(unit.number) and changes_only(unit, old self, self)

  _ = @plan.lanes.swap_remove(unit.number)
}

// It takes the offer that she was shown, so that it never does anything else.
pub fn Desk.swap(edit self, offer: Offer) {
  spec is_current = swaps.offer(old @plan, offer.unit, offer.other) == offer
  claim succeeds == (is_current and offer.prospect is :allowed(_))
  claim if fails swaps.Obstacle(obstacle) { is_current and offer.prospect == :refused(obstacle) }
  claim if fails { identical(self, old self) }
  claim changes_only_open_draft(old self, self)
  claim if succeeds { swaps.is_swap(old @plan, @plan, offer.unit, offer.other) }
  claim if succeeds and offer.prospect is :allowed(cost) {
    digs.extra_moves(@plan) == digs.extra_moves(old @plan) + cost
  }

  claim if succeeds {
    fit.fits(@plan, offer.unit, offer.other_lane) and fit.fits(@plan, offer.other, offer.lane)
  }

  claim fit.overfills_no_lane(old @plan, @plan)
  claim if succeeds {
    fit.starts_no_conflict(old @plan, @plan, [offer.unit, offer.other])
  }

  if swaps.offer(@plan, offer.unit, offer.other) != offer { fail Outdated {} }
  if offer.prospect is :refused(obstacle) { fail obstacle }
  @plan.lanes[offer.unit.number] = offer.other_lane
  @plan.lanes[offer.other.number] = offer.lane
}

pub spec fn changes_only(unit: Unit, before: Desk, after: Desk) -> Bool {
  changes_only_open_draft(before, after) and every other: Number {
    other == unit.number or after.plan.lanes.get(other) == before.plan.lanes.get(other)
  }
}

pub spec fn changes_only_open_draft(before: Desk, after: Desk) -> Bool {
  identical(after.plan.night, before.plan.night)
    and identical(after.other_lanes, before.other_lanes)
    and after.draft == before.draft
}

pub fn Desk.delay(edit self, flight: Flight, minutes: Delay) {
  claim if @plan.night.list.has_flight(flight.code) { @plan.night.delay(flight) == minutes }
  claim keeps_arrangements(old self, self)
  claim identical(@plan.night.closures, old @plan.night.closures)
  claim every other: Flight {
    other.code == flight.code or @plan.night.delay(other) == old @plan.night.delay(other)
  }

  // Another tab may just have dropped the flight.
  if @plan.night.list.has_flight(flight.code) { @plan.night.delays[flight.code] = minutes }
}

// A lane has one closure at a time, so this takes the place of any other.
pub fn Desk.close(edit self, lane: Lane, span: Span) {
  claim @plan.night.closures.get(lane) == span and changes_only_closure(lane, old self, self)

  @plan.night.closures[lane] = span
}

pub fn Desk.reopen(edit self, lane: Lane) {
  claim not @plan.night.closures.has(lane) and changes_only_closure(lane, old self, self)

  _ = @plan.night.closures.swap_remove(lane)
}

pub spec fn changes_only_closure(lane: Lane, before: Desk, after: Desk) -> Bool {
  keeps_arrangements(before, after)
    and identical(after.plan.night.delays, before.plan.night.delays)
    and every other: Lane {
      other == lane or after.plan.night.closures.get(other) == before.plan.night.closures.get(other)
    }
}

pub spec fn keeps_arrangements(before: Desk, after: Desk) -> Bool {
  after.draft == before.draft
    and identical(after.plan.night.list, before.plan.night.list)
    and identical(after.plan.lanes, before.plan.lanes)
    and identical(after.other_lanes, before.other_lanes)
}

pub fn Desk.open(edit self, draft: Draft) {
  claim @draft == draft
  claim every either: Draft { identical(@plan_for(either), old @plan_for(either)) }

  if draft == @draft { return }
  self = Desk { draft, plan: @plan_for(draft), other_lanes: @plan.lanes }
}

pub fn Desk.copy_other(edit self) {
  claim identical(@plan.lanes, old @other_lanes) and changes_only_open_draft(old self, self)

  @plan.lanes = @other_lanes
}

pub fn Desk.clear(edit self) {
  claim every number: Number { not @plan.lanes.has(number) }
  claim changes_only_open_draft(old self, self)

  @plan.lanes.clear()
}

pub type Taking = revision | new_night

// Fails with the list's faults, if it has any.
pub fn Desk.take_list(edit self, text: Str, taking: Taking) {
  claim if list_text.read(text) returns list { succeeds and identical(@plan.night.list, list) }
  claim if list_text.read(text) fails { fails and identical(self, old self) }
  claim if succeeds { @plan.units().all(list_text.is_as_cold_as_it_says) }

  list = list_text.read(text)
  match taking {
    :revision => @revise(list)
    :new_night => @start_night(list)
  }
}

pub fn Desk.start_night(edit self, list: LoadList) {
  claim identical(@plan.night.list, list) and @draft == old @draft
  claim @plan.lanes.is_empty() and @other_lanes.is_empty()
  claim @plan.night.delays.is_empty() and @plan.night.closures.is_empty()

  self = Desk { draft: @draft, plan: Plan { night: Night { list } } }
}

pub fn Desk.revise(edit self, list: LoadList) {
  claim identical(@plan.night.list, list) and @draft == old @draft
  claim revision.keeps_lanes(old @plan.lanes, @plan.lanes, list)
  claim revision.keeps_lanes(old @other_lanes, @other_lanes, list)
  claim identical(@plan.night.closures, old @plan.night.closures)
  claim revision.keeps_delays(old @plan.night, @plan.night)
  claim revision.honours_new_times(old @plan.night, @plan.night)
  claim if identical(list, old @plan.night.list) { self == old self }

  self = Desk {
    draft: @draft,
    plan: revision.carried_over(@plan, list),
    other_lanes: revision.still_suited(@other_lanes, list),
  }
}
