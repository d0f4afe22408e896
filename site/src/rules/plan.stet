// An arrangement of the units, and where it has each of them at any minute.
import json { Json }
import ./night { Night }
import ./shed { Lane }
import ./load_list { Flight, Number, Unit, is_in_order_built }

// The supervisor only chooses a unit's lane. It rolls in as far as it can, so its depth follows
// from when it was built. A unit with no lane waits on the build-up floor.
pub data Plan { night: Night, lanes: Map<Number, Lane> = Map() }
pub Plan is Json

// A unit is only in the aisle, outside its lane, in the middle of a dig.
pub type Place = unbuilt | floor | lane(Lane) | aisle(Lane) | aboard(Flight)

// The units on tonight's list, in the order that they're built.
pub fn Plan.units(self) -> [Unit] { @night.list.units }

pub fn Plan.with_lane(self, unit: Unit, lane: Lane) -> Plan {
  claim identical(result.night, @night) and result.lanes.get(unit.number) == lane
  claim every other: Number {
    other == unit.number or result.lanes.get(other) == @lanes.get(other)
  }

  var changed = self
  changed.lanes[unit.number] = lane
  changed
}

pub fn Plan.is_in_lane(self, unit: Unit, lane: Lane, minute: Int) -> Bool {
  @lanes.get(unit.number) == lane and @night.stay(unit).has(minute)
}

pub fn Plan.place_of(self, unit: Unit, minute: Int) -> Place {
  claim (result == :unbuilt) == (minute < unit.built_at)
  claim (result == :aboard(unit.flight)) == (minute >= @night.leaves_at(unit))
  claim every lane: Lane { (result == :lane(lane)) == @is_in_lane(unit, lane, minute) }
  claim if unit.built_at <= minute < @night.leaves_at(unit) {
    if @lanes.get(unit.number) is some(lane) { result == :lane(lane) } else { result == :floor }
  }

  if minute < unit.built_at { return :unbuilt }
  if minute >= @night.leaves_at(unit) { return :aboard(unit.flight) }
  if @lanes.get(unit.number) is some(lane) { :lane(lane) } else { :floor }
}

// What's in a lane, from its closed end to its mouth.
pub fn Plan.units_in(self, lane: Lane, minute: Int) -> List<Unit> {
  // A lane lists just the units whose one place it is, so no unit is in two lanes or is lost.
  claim every unit: Unit {
    result.has(unit) == (@units().has(unit) and @place_of(unit, minute) == :lane(lane))
  }

  claim is_in_order_built(result)

  @night.list.units_where(unit => @is_in_lane(unit, lane, minute))
}

pub fn Plan.feet_taken_by(self, unit: Unit, lane: Lane, minute: Int) -> Int {
  if @is_in_lane(unit, lane, minute) { unit.kind.feet } else { 0 }
}

pub fn Plan.feet_used(self, lane: Lane, minute: Int) -> Int {
  claim result == feet_in(self, lane, minute)

  @units().sum(unit => @feet_taken_by(unit, lane, minute))
}

pub spec fn feet_in(plan: Plan, lane: Lane, minute: Int) -> Int {
  opaque
  plan.units().sum(unit => feet_there(plan, unit, lane, minute))
}

// A unit takes up its length in the lane that is its one place, and nothing in any other.
pub spec fn feet_there(plan: Plan, unit: Unit, lane: Lane, minute: Int) -> Int {
  if plan.place_of(unit, minute) == :lane(lane) { unit.kind.feet } else { 0 }
}

pub fn Plan.unparked(self) -> List<Unit> {
  claim every unit: Unit {
    result.has(unit) == (@units().has(unit) and @lanes.get(unit.number) is none)
  }

  claim is_in_order_built(result)
    and result.size == @units().count(unit => not @lanes.has(unit.number))

  @night.list.units_where(unit => not @lanes.has(unit.number))
}
