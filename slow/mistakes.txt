# Mistakes that no claim covers, for plant_mistakes.py. Each has a file under site/src and what goes
# wrong, then a piece of that file's code, and then what takes its place.

rules/words.stet: a closure is given as the unit's stay
- is closed from {closure.text()}.
+ is closed from {Span { from: closure.from, until: plan.night.leaves_at(unit) }.text()}.

rules/words.stet: a unit is said to take its own room
- .filter(other => other != unit)
+ .filter(other => other != unit or true)

rules/words.stet: an overfull lane has minus feet left
- if feet > 0 { "only
+ if feet != 0 { "only

rules/words.stet: a warm lane is tagged as narrow
- :refused(:needs_cold) => "too warm"
+ :refused(:needs_cold) => "too narrow"

rules/words.stet: a narrow lane is tagged as full
- :refused(:too_wide) => "too narrow"
+ :refused(:too_wide) => "no room"

rules/words.stet: a closed lane is tagged as fitting
- :refused(:closed(_)) => "closed"
+ :refused(:closed(_)) => "fits"

rules/words.stet: a unit's own lane isn't tagged as that
- :already_there => "here"
+ :already_there => "fits"

rules/words.stet: a tag halves a saving
- "saves {-change.extra_moves}"
+ "saves {-change.extra_moves / 2}"

rules/words.stet: a card doesn't say chilled
- { "chilled " }
+ { "" }

rules/words.stet: a card calls a small pallet a container
- if unit.kind.is_pallet { "pallet" }
+ if unit.kind.feet > 8 { "pallet" }

rules/words.stet: a unit with no lane and no spot is told that no other is better
- advice.is_settled(plan, unit)
+ fit.conflict(plan, unit) is none

rules/words.stet: advice doesn't say that it clears a conflict
- found.change.unsettled < 0 {
+ found.change.unsettled < -1 {

rules/words.stet: a closure's warning misses units that arrive during it
- span.overlaps(plan.night.stay(unit))
+ plan.night.stay(unit).has(span.from)

rules/words.stet: a driver is told to park where the unit came from
- "Park {name} in {to}."
+ "Park {name} in {from}."

rules/words.stet: a driver is told to put a unit back in the aisle
- "Put {name} back in {to}."
+ "Put {name} back in {from}."

rules/words.stet: a unit with no lane is sent to the floor
- which has no lane, to the {to}.
+ which has no lane, to the {from}.

rules/words.stet: the sheet leaves out closures outside the cool room
- is some(span) { sentences.push
+ is some(span) and lane.is_cool { sentences.push

rules/words.stet: the sheet names only the first late flight
- late.map(
+ late[..min(1, late.size)].map(

rules/words.stet: the comparison leaves out a conflict
- text.add(", in conflict")
+ text.add("")

rules/words.stet: Plan II always wins
- (Draft.first, first, second)
+ (Draft.second, first, second)

rules/words.stet: a tie has a winner
- if first == second { return
+ if first == second and first.unsettled == 0 { return

rules/words.stet: the verdict counts other freight as chilled
- saved = worse.chilled_at_risk - better.chilled_at_risk
+ saved = worse.unsettled - better.unsettled

rules/words.stet: a withheld lane names only the first chilled unit
- labels(kept.needed_by)
+ labels(kept.needed_by[..1])

rules/words.stet: a lane that chilled freight would need is called closed
- not advice.has_a_spot(Plan { night: plan.night }, unit)
+ advice.better_spot(Plan { night: plan.night }, unit) is none

rules/night.stet: a flight takes off early
- const minutes_to_take_off = 45
+ const minutes_to_take_off = 40

state/bookmark.stet: a key that's pressed in a card loses her place
- "#unit-card.open"
+ "#unit-card.shut"

state/clock.stet: Pause doesn't pause
- if @is_playing { return pause() }
+ if @is_playing { pause() }

state/clock.stet: parking always moves the clock
- if span.has(@minute) { @minute }
+ if span.has(@minute) { span.from }

state/clock.stet: watching a dig doesn't turn to the floor plan
- plates.turn_to(:floor_plan)
+ plates.turn_to(plates.open)

state/clock.stet: the first move can't be taken back
- if @moves_made > 0 {
+ if @moves_made > 1 {

state/hand.stet: a second click doesn't put a card away
- { put_away() } else
+ { return } else

state/card.stet: advice stays on for the next unit
-   @wants_advice = false
+   @wants_advice = @wants_advice and true

state/work.stet: a closure can't be undone
- { change(it => it.close(lane, span)) }
+ { @saved.change(it => it.close(lane, span)) }

state/work.stet: emptying a plan can't be undone
- { change(it => it.clear()) }
+ { @saved.change(it => it.clear()) }

state/work.stet: taking a unit out can't be undone
- { change(it => it.unpark(unit)) }
+ { @saved.change(it => it.unpark(unit)) }

state/work.stet: reopening a lane opens them all
- change(it => it.reopen(lane))
+ change(it => { for other in Lane.all[..] + [lane] { it.reopen(other) } })

state/work.stet: undoing a delay opens Plan I
- { only } else { @draft }
+ { only } else { Draft.first }

map/floor_plan.stet: a lane's feet count units in the aisle
- piece.place == :lane(lane))
+ piece.place == :lane(lane) or piece.place == :aisle(lane))

map/floor_plan.stet: a full lane is marked as overfull
- used > lane.feet
+ used >= lane.feet

map/floor_plan.stet: a stand ignores a delay
- "loads at {time_text(night.loads_at(flight))}"
+ "loads at {time_text(flight.loads_at)}"

map/floor_plan.stet: a flight is still there in the minute that it flies
- clock.minute >= night.takes_off_at(flight)
+ clock.minute > night.takes_off_at(flight)

map/layout.stet: units board the wrong aircraft
- x: stand_x(flight),
+ x: stand_x(flight) + 144,

map/layout.stet: blockers are drawn on top of each other
- position = 1 + together.count(other => other.built_at > unit.built_at)
+ position = together.count(other => other == unit)

map/layout.stet: lanes E and F overlap
- :f => 696
+ :f => 676

map/piece.stet: a piece shows when it was built
- work.plan.night.leaves_at(unit)
+ unit.built_at

map/piece.stet: buried pieces aren't marked
- class.buried={work.buried.has(unit)}
+ class.buried={work.in_conflict.has(unit)}

map/piece.stet: pieces in conflict aren't marked
- class.conflict={work.in_conflict.has(unit)}
+ class.conflict={work.buried.has(unit)}

map/piece.stet: snowflakes go on pallets
- if unit.is_chilled {
+ if unit.kind.is_pallet {

map/piece.stet: units on the floor look unbuilt
- piece.place == :unbuilt
+ piece.place == :floor

map/sections.stet: a closure is drawn too long
- axis.x(span.until) - axis.x(span.from)
+ axis.x(span.until)

map/sections.stet: the clock's line stays put
- d="M{@axis.x(clock.minute)}
+ d="M{@axis.x(195)}

map/sections.stet: a unit with one blocker has no dagger
- not digs.blockers(plan, unit).is_empty()
+ digs.blockers(plan, unit).size > 1

map/strata.stet: a unit settles only once all beneath it have gone
- .min() else end
+ .max() else end

views/clock_bar.stet: a dig is marked when its unit is built
- percent(dig.minute)
+ percent(dig.unit.built_at)

views/clock_bar.stet: the latest move takes the clock's time
- at {time_text(move.minute)}:
+ at {time_text(clock.minute)}:

views/closures.stet: only the first closure is listed
- span = work.plan.night.closures.get(lane) else continue
+ span = (if work.plan.night.closures.keys().first() == lane { work.plan.night.closures.get(lane) } else { none }) else continue

views/comparison.stet: the wrong plan is called open
- if draft == work.draft {
+ if draft != work.draft {

views/comparison.stet: both plans show the open one's conflicts
- fit.in_conflict(@plan)
+ fit.in_conflict(work.plan)

views/comparison.stet: both plans show the open one's chilled freight
- advice.score(@plan)
+ advice.score(work.plan)

views/comparison.stet: the differences stop at ten
- page_size: work.list.units.size
+ page_size: 10

views/ledger.stet: the ledger stops at ten digs
- page_size: work.list.units.size
+ page_size: 10

views/ledger.stet: only the first conflict is listed
- for unit in work.in_conflict {
+ for unit in work.in_conflict[..min(1, work.in_conflict.size)] {

views/ledger.stet: the conflicts are miscounted
- {work.in_conflict.size.with_noun(
+ {work.ledger.size.with_noun(

views/ledger.stet: a plan with a conflict is a clear passage
- @unparked.is_empty() and work.in_conflict.is_empty()
+ @unparked.is_empty()

views/margin.stet: a ticket shows the wrong length
- "{unit.kind.feet}′"
+ "{unit.turn}′"

views/margin.stet: a ticket's snowflake goes on pallets
- if unit.is_chilled {
+ if unit.kind.is_pallet {

views/margin.stet: a dagger hides a conflict
- if is_in_conflict { <b>
+ if is_in_conflict and not work.buried.has(unit) { <b>

views/sheet.stet: the sheet doesn't warn of chilled freight with no lane
- words.warming(work.plan) is some(warning)
+ words.warming(work.plan) is some(warning) and work.in_conflict.is_empty()

views/sheet.stet: the sheet names the other plan
- {work.draft.title}
+ {work.draft.other().title}

views/sheet.stet: the sheet marks no conflict once a lane is closed
- caution = cautions.caution(plan, move)
+ caution = if plan.night.closures.is_empty() or move.purpose != :park { cautions.caution(plan, move) } else { none }

views/sheet.stet: a conflict doesn't stand out on the sheet
- is_notable: caution is not none or
+ is_notable: caution == :closed_lane or

views/sheet.stet: the sheet stops at a hundred moves
- page_size: @lines.size
+ page_size: 100

views/tone.stet: a lane that refuses looks free
- :refused(_) => "barred"
+ :refused(_) => "free"

views/tone.stet: a free lane looks costly
- change.extra_moves > 0
+ change.extra_moves >= 0

rules/list_text.stet: blank lines aren't counted
- split(i + 1, written)
+ split(lines.size + 1 + i - i, written)

rules/list_text.stet: a flight may not load at 02:15
- if not (0 < loads_at <= last_loading)
+ if not (0 < loads_at < last_loading)

rules/list_text.stet: a ninth unit is taken
- above.size - flight_at > max_turns
+ above.size - flight_at > max_turns + 1

rules/list_text.stet: goods are measured in bytes
- line.rest.char_count() > max_goods
+ line.rest.size > max_goods

rules/list_text.stet: a unit may not be built in the minute that another flight loads
- not other.is_flight and other.time == built_at
+ other.time == built_at

rules/list_text.stet: the list is shown without "chilled"
- { " chilled" }
+ { "" }

rules/desk.stet: a new night only revises
- :new_night => @start_night(list)
+ :new_night => @revise(list)

rules/before_lists.stet: a save from before load lists loses its closures
- closures: @closures
+ closures: Map()

rules/words.stet: added numbers are said to be dropped
- (added, dropped) =
+ (dropped, added) =

state/hand.stet: a card outlasts an Undo of its list
- restart on work.list
+ restart on work.is_unreadable

state/hand.stet: putting a card away unasked takes the focus
- bookmark.is_in_card()
+ bookmark.is_in_card() or true

state/typed_list.stet: another tab's list erases her edits
- if @text == @unedited {
+ if @text == @unedited or true {

state/typed_list.stet: the text doesn't follow an Undo
- if @text == @unedited {
+ if @text == @unedited and false {

views/unit_card.stet: any night is promised no extra moves
- work.list == sample_list
+ work.list.flights == sample_list.flights

map/layout.stet: a long list's bays run off the floor
- min(36, 360 / bays.ceil_div(3))
+ max(36, 360 / bays.ceil_div(3))

rules/swaps.stet: swaps are listed in the order built
- others.filter_map(
+ others.sorted_by(other => other.built_at).filter_map(

rules/words.stet: a swap is listed with the card's own lane
- in {offer.other_lane.letter} ·
+ in {offer.lane.letter} ·

rules/words.stet: a swap is listed with its cost backwards
- :allowed(extra_moves) => cost(extra_moves)
+ :allowed(extra_moves) => cost(-extra_moves)

rules/words.stet: a refused swap counts the unit that would leave
- refusal(after, obstacle.unit,
+ refusal(if after == plan { after } else { plan }, obstacle.unit,

rules/words.stet: a length can break across lines
- {feet}\u{a0}ft
+ {feet} ft

views/sheet.stet: a remark's label can break across lines
- To free {buried.tied_label()}
+ To free {buried.label()}

views/unit_card.stet: a pick outlasts its unit's card
- <Swap key={unit.number} unit
+ <Swap unit

views/unit_card.stet: another unit takes the place of a pick that's gone
- @offers.first_where(offer => offer.other.number == @number)
+ @offers.first_where(offer => offer.other.number >= @number and @number != "")

views/sheet.stet: a move in a closed lane doesn't stand out
- is_notable: caution is not none or
+ is_notable: caution == :conflict or

views/sheet.stet: a closed lane's warning takes the place of a dig's remark
- else "", note_on(move)]
+ else "", if caution is none { note_on(move) } else { "" }]

rules/list_text.stet: saved work with an unmarked unit can't be read
- fault.reason != :unmarked_chilled
+ fault.reason != :long_goods

rules/words.stet: a flight that loses its delay is given its old time
- time_text(flight.loads_at))
+ time_text(work.plan.night.list.due_at(flight.code) else 0))

state/typed_list.stet: an undo can give a text that she never had
- some("historyUndo" | "historyRedo")
+ some("historyRedo")

state/typed_list.stet: a redo can give a text that she never had
- some("historyUndo" | "historyRedo")
+ some("historyUndo")

state/typed_list.stet: her typing can't be undone
- is_replay and not @former_texts.has(@text)
+ is_replay

state/drag.stet: a name only counts as put back on its left half
- width: event.width,
+ width: event.width / 2.0,
