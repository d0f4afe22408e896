// The card below the ledger. It's about the chosen unit, or else says how to begin.
import icons { Icon }
import ../rules/advice
import ../rules/sample_night { sample_list }
import ../rules/shed { Lane }
import ../rules/load_list { Number, Unit }
import ../rules/swaps
import ../rules/words
import ../state/card
import ../state/hand
import ../state/placing
import ../state/work
import ./tone { tone }

pub view UnitCard() {
  <section
    id="unit-card"
    class="cartouche"
    class.open={card.chosen is not none}
    aria-label="The chosen unit"
    tabindex="-1"
  >
    if card.chosen is some(unit) { <Particulars unit={unit}/> } else { <Directions/> }
  </section>
}

view Directions() {
  <h2>"Directions"</h2>
  <p>
    "A lane opens at one end, so the last unit in is the first out. "
    "Each one that's in the way costs two extra moves."
    if work.list == sample_list { " A night that runs to time can be planned with none." }
  </p>
  <p>
    <b>"Drag a unit to a lane,"</b>" from the margin or the map, or click it to see its choices."
  </p>
  <button id="suggest" class="primary small" on.click={card.suggest_a_move(event.handle)}>
    "Suggest a move"
  </button>
}

view Particulars(unit: Unit) {
  <header>
    <h3><b class="tint-{unit.flight.place}">{unit.label()}</b>" " <i>{unit.goods}</i></h3>
    <span id="number">{unit.number}</span>
    <button class="ghost icon small" aria-label="Put the card away" on.click={hand.put_away()}>
      <Icon name={icons.x}/>
    </button>
  </header>
  <p id="particulars">{words.particulars(work.plan, unit)}</p>
  if words.conflict(work.plan, unit) is some(warning) {
    <p id="conflict" class="trouble">{warning}</p>
  }
  <div class="lanes">
    for lane in Lane.all { <LaneChoice unit={unit} lane={lane}/> }
  </div>
  <Advice unit={unit}/>
  <Swap key={unit.number} unit={unit}/>
}

// A lane that would refuse the unit can still be pressed, to hear the reason in full.
view LaneChoice(unit: Unit, lane: Lane) {
  live outcome = advice.outcome(work.plan, unit, lane)

  <button
    class="plain choice {tone(@outcome)}"
    aria-label="Park in lane {lane.letter}"
    aria-describedby="outcome-{lane.name}"
    on.click={placing.park(unit, lane)}
  >
    <b>{lane.letter}</b>
    <span id="outcome-{lane.name}">{words.tag(@outcome)}</span>
  </button>
}

// The advice follows the plan, so a delay or an Undo can't leave it out of date.
view Advice(unit: Unit) {
  live suggestion = if card.wants_advice { advice.better_spot(work.plan, unit) } else { none }

  if card.wants_advice {
    <p id="advice" role="status">{words.suggestion(work.plan, unit, @suggestion)}</p>
  }
  <div class="buttons">
    if @suggestion is some(found) {
      <button class="primary small" on.click={hand.take_advice(found)}>
        "Move it to lane {found.lane.letter}"
      </button>
    } else if not card.wants_advice {
      <button class="primary small" on.click={card.ask_about(unit)}>"Find a better spot"</button>
    }
    if work.plan.lanes.has(unit.number) {
      <button class="small" on.click={placing.unpark(unit)}>"Take it out"</button>
    }
  </div>
}

// A swap that would be refused can be picked too, to hear the reason in full.
view Swap(unit: Unit) {
  var number: Number = ""
  live offers = swaps.offers(work.plan, unit)
  live picked = @offers.first_where(offer => offer.other.number == @number)

  if not @offers.is_empty() {
    <div id="swap">
      <label>
        "Swap with"
        <select value={@picked?.other.number else ""} on.change={@number = value}>
          <option value="">"Choose a unit"</option>
          for offer in @offers key offer.other.number {
            <option value={offer.other.number} class.barred={offer.prospect is :refused(_)}>
              {words.swap_offer(offer)}
            </option>
          }
        </select>
      </label>
      <button class="small" disabled={@picked is none} on.click={placing.swap(@picked else return)}>
        "Swap"
      </button>
    </div>
  }
}
