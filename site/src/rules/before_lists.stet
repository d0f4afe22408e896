// Her work as the page saved it before there were load lists, when every night was the sample.
// "Older saves" in README.md has this kind of save and the two others.
import json { Json }
import ./desk { Draft }
import ./fit
import ./load_list { Code, Number }
import ./night { Delay, Night }
import ./sample_night { SampleFlight, SampleUnit, sample_list }
import ./shed { Lane }
import ./shift { Span }

pub data NightBeforeLists {
  delays: Map<SampleFlight, Delay> = Map(),
  closures: Map<Lane, Span> = Map(),
}

pub data PlanBeforeLists {
  night: NightBeforeLists = NightBeforeLists {},
  lanes: Map<SampleUnit, Lane> = Map(),
}

pub type DeskBeforeLists {
  pub readonly draft: Draft = :first,
  pub readonly plan: PlanBeforeLists = PlanBeforeLists {},
  pub readonly other_lanes: Map<SampleUnit, Lane> = Map(),
}
  claim rows_are_suited(@plan.lanes) and rows_are_suited(@other_lanes)

pub NightBeforeLists is Json
pub PlanBeforeLists is Json
pub DeskBeforeLists is Json

spec fn rows_are_suited(lanes: Map<SampleUnit, Lane>) -> Bool {
  every unit, lane in lanes { fit.suits(lane, unit.listed()) }
}

pub fn by_number(lanes: Map<SampleUnit, Lane>) -> Map<Number, Lane> {
  proved require rows_are_suited(lanes)
  claim desk.are_suited(result, sample_list)

  var numbered = Map<Number, Lane>()
  for unit, lane in lanes {
    invariant desk.are_suited(numbered, sample_list)

    prove sample_list.units[Int(unit)] == unit.listed()
    numbered[unit.number()] = lane
  }

  numbered
}

pub fn NightBeforeLists.on_sample_list(self) -> Night {
  claim identical(result.list, sample_list)
  claim every code, _ in result.delays { sample_list.has_flight(code) }

  var delays = Map<Code, Delay>()
  for flight, minutes in @delays { delays[flight.code] = minutes }
  Night { list: sample_list, delays, closures: @closures }
}
