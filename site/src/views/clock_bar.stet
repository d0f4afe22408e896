// The clock's slider and buttons, and the latest move that it has passed.
import icons { Icon }
import ../rules/night { Night }
import ../rules/shift { shift_minutes, time_text }
import ../rules/load_list { Flight }
import ../rules/words
import ../state/clock
import ../state/work

pub view ClockBar() {
  live play_label = if clock.is_playing { "Pause" } else { "Play the night" }

  <section class="clock" aria-label="The time of night">
    <div class="dial">
      <button
        class="ghost icon small"
        aria-label="Previous move"
        data-tip="Previous move"
        disabled={clock.moves_made == 0}
        on.click={clock.step_back()}
      >
        <Icon name={icons.chevron_left}/>
      </button>
      <button
        class="primary icon small"
        aria-label={@play_label}
        data-tip={@play_label}
        on.click={clock.play_or_pause()}
      >
        <Icon name={if clock.is_playing { icons.pause } else { icons.play }}/>
      </button>
      <button
        class="ghost icon small"
        aria-label="Next move"
        data-tip="Next move"
        disabled={clock.moves_made == work.all_moves.size}
        on.click={clock.step_forward()}
      >
        <Icon name={icons.chevron_right}/>
      </button>
      <b id="time">{time_text(clock.minute)}</b>
      <LatestMove/>
    </div>
    <Events/>
    <input
      type="range"
      aria-label="Clock"
      aria-valuetext={time_text(clock.minute)}
      min="0"
      max={shift_minutes}
      step={clock.slider_step}
      value={clock.minute}
      on.input={clock.set(value)}
    />
    <div class="scale hours" aria-hidden="true">
      for minute in 0..=shift_minutes by 60 {
        <span style.left="{percent(minute)}%">{time_text(minute).first_bytes(2)}</span>
      }
    </div>
  </section>
}

fn percent(minute: Int) -> F64 { F64(minute) * 100.0 / F64(shift_minutes) }

view LatestMove() {
  if work.all_moves[..clock.moves_made].last() is some(move) {
    <p id="latest" class.trouble={move.is_extra()}>
      "Move {clock.moves_made} of {work.all_moves.size}, at {time_text(move.minute)}: {words.order(move)}"
    </p>
  } else {
    <p id="latest">"The lanes are empty, and the night is young."</p>
  }
}

// Each flight is marked from its loading to its take-off, with a dagger below for each dig.
view Events() {
  <div aria-hidden="true">
    for i, row in flight_rows(work.plan.night).reversed() key i {
      <div class="scale flights">
        for flight in row { <FlightMark flight={flight}/> }
      </div>
    }
    <div class="scale daggers">
      for dig in work.ledger {
        <b class="dagger trouble" style.left="{percent(dig.minute)}%">"†"</b>
      }
    </div>
  </div>
}

view FlightMark(flight: Flight) {
  (from, until) = (work.plan.night.loads_at(flight), work.plan.night.takes_off_at(flight))

  <span
    class="flight tint-{flight.place}"
    style.left="{percent(from)}%"
    style.width="{percent(until - from)}%"
  >
    {flight.code}
  </span>
}

// A delay can have two flights loading at once. The later goes in another row, so neither is
// hidden.
fn flight_rows(night: Night) -> List<List<Flight>> {
  var rows = List<List<Flight>>()
  for flight in night.list.flights.sorted_by(it => night.loads_at(it)) {
    free =
      rows.find_where(row => row.all(other => night.takes_off_at(other) <= night.loads_at(flight)))
    if free is some(i) { rows[i].push(flight) } else { rows.push([flight]) }
  }

  rows
}
