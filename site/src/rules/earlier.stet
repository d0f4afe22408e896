// Her work as the page saved it before there were load lists, when every night was the sample.
import json { Json }
import ./desk { Draft }
import ./load_list { Code, Number }
import ./night { Delay, Night }
import ./sample_night { SampleFlight, SampleUnit, sample_list }
import ./shed { Lane }
import ./shift { Span }

pub data EarlierNight {
  delays: Map<SampleFlight, Delay> = Map(),
  closures: Map<Lane, Span> = Map(),
}

pub data EarlierPlan { night: EarlierNight = EarlierNight {}, lanes: Map<SampleUnit, Lane> = Map() }

pub type EarlierDesk {
  pub readonly draft: Draft = :first,
  pub readonly plan: EarlierPlan = EarlierPlan {},
  pub readonly other_lanes: Map<SampleUnit, Lane> = Map(),
}
  claim are_suited(@plan.lanes) and are_suited(@other_lanes)

pub EarlierNight is Json
pub EarlierPlan is Json
pub EarlierDesk is Json

spec fn are_suited(lanes: Map<SampleUnit, Lane>) -> Bool {
  every unit, lane in lanes {
    (lane.is_cool or not unit.is_chilled) and not (lane.is_narrow and unit.kind.is_pallet)
  }
}

pub fn by_number(lanes: Map<SampleUnit, Lane>) -> Map<Number, Lane> {
  var numbered = Map<Number, Lane>()
  for unit, lane in lanes { numbered[unit.number()] = lane }
  numbered
}

pub fn EarlierNight.on_sample_list(self) -> Night {
  var delays = Map<Code, Delay>()
  for flight, minutes in @delays { delays[flight.code] = minutes }
  Night { list: sample_list, delays, closures: @closures }
}
