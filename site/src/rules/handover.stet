// The plan that the page opens with. It's half finished and has some poor choices in it, so that
// there's something to see and something to do.
import ./desk { Desk }
import ./shed { Lane }
import ./sample_night { SampleUnit, sample_list }

const parked: List<(Lane, List<SampleUnit>)> = [
  (:a, [:lim_4, :cai_3, :lim_3]),
  (:b, [:osl_5, :osl_1, :del_4, :han_2]),
  (:c, [:osl_2, :znz_5, :del_2, :znz_2]),
  (:d, [:del_5, :del_1, :han_1]),
  (:e, [:cai_4, :cai_2, :han_4]),
  (:f, [:lim_5, :han_5]),
  (:g, [:cai_5, :osl_4, :del_3, :znz_4]),
  (:h, [:lim_2, :han_3]),
]

// Both drafts start out the same, so that the second shows what her changes to the first have
// saved.
pub fn first_desk() -> Desk {
  var work = Desk(sample_list)
  for (lane, units) in parked {
    for unit in units {
      work.park(unit.listed(), lane) catch _ { panic("a unit of the opening plan doesn't fit") }
    }
  }

  work.open(:second)
  work.copy_other()
  work.open(:first)
  work
}
