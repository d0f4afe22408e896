import ../rules/advice { Outcome }

// The class that gives an outcome its color, on the map and on a unit's card alike.
pub fn tone(outcome: Outcome) -> Literal {
  match outcome {
    :already_there => "present"
    :refused(_) => "barred"
    :allowed(change) => if change.extra_moves > 0 { "costly" } else { "free" }
  }
}
