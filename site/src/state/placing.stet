// Parking, taking out and swapping units, with a toast for each that says what happened.
import ../rules/desk { Outdated, Unlisted }
import ../rules/fit { Misfit }
import ../rules/shed { Lane }
import ../rules/swaps { Obstacle, Offer }
import ../rules/load_list { Unit }
import ../rules/words
import ./clock
import ./notice
import ./work

pub fn park(unit: Unit, lane: Lane) {
  if work.plan.lanes.get(unit.number) == lane { return }
  before = work.extra_moves
  work.park(unit, lane) catch refusal {
    reason = match refusal {
      Misfit(misfit) => words.refusal(work.plan, unit, lane, misfit)
      Unlisted(_) => "The load list has just changed in another tab. Nothing was moved."
    }

    notice.show(reason, kind: :error)
    return
  }

  // The unit would seem to have vanished if the clock were outside its stay.
  clock.show_part_of(work.plan.night.stay(unit))
  cost = words.cost(work.extra_moves - before)
  notice.show("{unit.tied_label()} waits in lane {lane.letter}, which {cost}.")
}

pub fn unpark(unit: Unit) {
  if not work.plan.lanes.has(unit.number) { return }
  work.unpark(unit)
  notice.show("{unit.tied_label()} now has no lane.")
}

pub fn swap(offer: Offer) {
  work.swap(offer) catch refusal {
    reason = match refusal {
      Obstacle(obstacle) => words.swap_refusal(work.plan, offer, obstacle)
      Outdated(_) => "The plan has just changed in another tab. Nothing was moved."
    }

    notice.show(reason, kind: :error)
    return
  }

  notice.show(words.swap_made(offer))
}
