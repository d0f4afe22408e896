// Going through the night a move at a time. A dig takes several moves within one minute, so a time
// alone can't say how far it has got.
import ./drivers
import ./moves { Move, carries_out }
import ./plan { Place, Plan }
import ./shift { Minute }
import ./load_list { Unit }

// `held_back` is how many of this minute's moves are still to be made.
pub data Cue { minute: Minute, held_back: Size = 0 }

spec fn is_in_order_of_time(all: [Move]) -> Bool {
  every j in 0..all.size {
    every i in 0..j { all[i].minute <= all[j].minute }
  }
}

// The plan may have changed since the cue was set, and have fewer moves in this minute.
pub fn Cue.moves_made(self, all: [Move]) -> Int {
  claim 0 <= result <= all.size

  // Every earlier minute's moves have been made, and no later minute's.
  claim if is_in_order_of_time(all) {
    every i, move in all {
      if i < result { move.minute <= @minute } else { move.minute >= @minute }
    }
  }

  // If none is held back, so have all of this minute's.
  claim if is_in_order_of_time(all) and @held_back == 0 {
    every i in result..all.size { all[i].minute > @minute }
  }

  proof if is_in_order_of_time(all) { earlier_moves_come_first(all, @minute) }
  max(
    all.count(move => move.minute < @minute),
    all.count(move => move.minute <= @minute) - @held_back,
  )
}

proof fn earlier_moves_come_first(all: [Move], minute: Int) {
  require is_in_order_of_time(all)
  claim every i, move in all {
    (i < all.count(each => each.minute < minute)) == (move.minute < minute)
  }

  claim every i, move in all {
    (i < all.count(each => each.minute <= minute)) == (move.minute <= minute)
  }
}

pub fn cue_after(all: [Move], count: Int) -> Cue {
  // Stepping through the night skips no move. No unit is built in its first minute.
  claim if is_in_order_of_time(all) and (every move in all { move.minute > 0 }) {
    result.moves_made(all) == count
  }

  latest = all[..count].last() else return Cue { minute: 0 }
  Cue { minute: latest.minute, held_back: all[count..].count(move => move.minute == latest.minute) }
}

pub fn Cue.place_of(self, unit: Unit, plan: Plan, all: [Move]) -> Place {
  // The page shows a unit just where the drivers have left it, even in the middle of a dig.
  claim if carries_out(plan, all) and plan.units().has(unit) {
    result
      == (if @minute < unit.built_at {
        :unbuilt
      } else {
        drivers.place_after(all[..@moves_made(all)], unit)
      })
  }

  // Once the minute's moves are over, that's its place in the plan, so it's not in the aisle.
  claim if carries_out(plan, all) and plan.units().has(unit) and @held_back == 0 {
    result == plan.place_of(unit, @minute)
  }

  proof if carries_out(plan, all) and plan.units().has(unit) {
    made = @moves_made(all)
    if all[made..].find_where(move => move.minute == @minute and move.unit == unit) is some(ahead) {
      drivers.each_unit_is_found_where_the_list_says(plan, all, made + ahead)
      drivers.stays_put(all, unit, made, made + ahead)
    } else if unit.built_at <= @minute {
      drivers.place_once_a_minute_is_done(plan, all, made, unit, @minute)
    }
  }

  awaited =
    all[@moves_made(all)..].first_where(move => move.minute == @minute and move.unit == unit)
  awaited?.from else plan.place_of(unit, @minute)
}
