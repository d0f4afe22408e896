// The margin: each flight with its delay, and its units in loading order.
import icons { Icon }
import ../rules/night { max_delay }
import ../rules/shift { duration_text, time_text }
import ../rules/load_list { Flight, Unit }
import ../state/card
import ../state/drag
import ../state/hand
import ../state/work

const delay_step = 15

pub view Margin() {
  <section class="margin" aria-labelledby="flights-heading">
    <header>
      <h2 id="flights-heading">"Flights & loading orders"</h2>
    </header>
    for flight in work.list.flights { <FlightEntry flight={flight}/> }
    <p class="key aside">
      <span><Icon name={icons.snowflake}/>" chilled"</span>
      <span><b class="trouble">"†"</b>" to be dug out"</span>
      <span><b class="trouble">"!"</b>" in conflict"</span>
      <span>"A unit's time on the map is when it leaves. Dotted ones aren't built yet."</span>
    </p>
  </section>
}

view FlightEntry(flight: Flight) {
  live delay = work.plan.night.delay(flight)

  <article id="flight-{flight.code}" class="tint-{flight.place}" class.late={@delay > 0}>
    <div class="heading">
      <h3>{flight.city}</h3>
      <span class="when">"{flight.code} {time_text(work.plan.night.loads_at(flight))}"</span>
      <select
        aria-label="Delay {flight.title()}"
        value={@delay}
        on.change={work.delay(flight, value)}
      >
        for minutes in 0..=max_delay by delay_step {
          <option value={minutes}>
            {if minutes == 0 { "On time" } else { "+{duration_text(minutes)}" }}
          </option>
        }
      </select>
    </div>
    <ol>
      for unit in work.list.loading_order(flight) { <li><UnitTicket unit={unit}/></li> }
    </ol>
  </article>
}

view UnitTicket(unit: Unit) {
  lane = work.plan.lanes.get(unit.number)
  is_in_conflict = work.in_conflict.has(unit)

  <button
    id="ticket-{unit.number}"
    class="plain ticket"
    class.unparked={lane is none}
    class.conflict={is_in_conflict}
    class.container={not unit.kind.is_pallet}
    aria-label={unit.label()}
    aria-describedby="lane-of-{unit.number}"
    aria-pressed={card.chosen == unit}
    on.pointerdown={drag.begin(unit, event)}
    on.click={hand.toggle(unit, event.handle)}
  >
    <span class="turn">"{unit.turn}" <small>"{unit.kind.feet}′"</small></span>
    <span id="lane-of-{unit.number}" class="where">
      if lane is some(given) { "in {given.letter}" } else { "no lane" }
      if is_in_conflict { <b>" !"</b> } else if work.buried.has(unit) { <b>" †"</b> }
    </span>
    if unit.is_chilled { <span class="cold"><Icon name={icons.snowflake}/></span> }
  </button>
}
