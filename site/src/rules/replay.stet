// Going through the night a move at a time. A dig takes several moves within one minute, so a time
// alone can't say how far it has got.
import ./moves { Move }
import ./plan { Place, Plan }
import ./shift { Minute }
import ./timetable { Unit }

// `held_back` is how many of this minute's moves are still to be made.
pub data Cue { minute: Minute, held_back: Size = 0 }

// The plan may have changed since the cue was set, and have fewer moves in this minute.
pub fn Cue.moves_made(self, all: [Move]) -> Int {
  max(
    all.count(move => move.minute < @minute),
    all.count(move => move.minute <= @minute) - @held_back,
  )
}

pub fn cue_after(all: [Move], count: Int) -> Cue {
  latest = all[..count].last() else return Cue { minute: 0 }
  Cue { minute: latest.minute, held_back: all[count..].count(move => move.minute == latest.minute) }
}

pub fn Cue.place_of(self, unit: Unit, plan: Plan, all: [Move]) -> Place {
  awaited =
    all[@moves_made(all)..].first_where(move => move.minute == @minute and move.unit == unit)
  awaited?.from else plan.place_of(unit, @minute)
}
