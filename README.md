# Cargo Shed Staging Plan

A floor planner for an export shed's night shift, drawn like a plate from an old atlas. Up to forty-eight pallets and containers wait for up to six flights in eight roller lanes. A lane opens at one end only, so a unit can be buried by one that flies later. The aim is to park them so that each comes out in loading order, with nothing in its way.

The page first opens on a sample night of thirty units, with a half-finished plan that costs 14 extra moves. That night can be done in none.

    stet run --watch    # serves it at http://127.0.0.1:8080, and needs Node 22.15 or later
    stet test           # runs the tests, some of them in Chromium
    stet prove          # proves the claims
    stet release        # writes the site to site/dist

`slow/plant_mistakes.py` checks the tests themselves. It plants each mistake of slow/mistakes.txt in a copy of the page, and fails if the tests miss one. That can take several hours, so name the mistakes to try, as in `slow/plant_mistakes.py sheet.stet`.

It's written in Stet, and has no server. Stet's pages are experimental, and this one has only been tried in Chromium.

## Using it

- **Enter tonight's freight** in **Load list**, by editing it or pasting over it. As she types, the view gives each fault, or else the numbers that revising would add, drop or take out of a lane, and the delays that a new time would drop.
- **Park a unit** by dragging it to a lane, from the margin, the map, the ledger or Compare. Each lane says beforehand what that would cost, or why it would refuse. Or click the unit and use its card, which also works by keyboard and on a phone. To take a unit out, drag it to the build-up floor. One that's put back where it was picked up keeps its lane, even if the map has taken its label's place.
- **Swap two units** from either one's card. Pick the other under **Swap with**, which gives each swap's cost, and press **Swap**.
- **Put a card away** by its button, by Escape or by taking its advice. The focus returns to whatever opened it, or to the unit's ticket if that's gone.
- **Slide or play the clock** to see units arrive, wait and leave. Click a time in the ledger to watch that dig. **Whole night** draws every stay at once.
- **Delay a flight** in the margin, or **close a lane** for some hours. The ledger lists whatever no longer fits, and each of those units' cards gives the same reason.
- **Ask for a better spot** on a unit's card, or press **Suggest a move**.
- **Compare** Plan I and Plan II. They start out the same, and share their list, delays and closures. "Chilled at risk" counts a plan's chilled units that have no lane or are in conflict.
- **Print** from **Drivers' moves**.

Work is saved in the browser, and outlasts a crash. Tabs share it, but each has its own plan open. Undo lasts until a reload, or a change in another tab. `?` lists the keys.

## The rules

The rules are in site/src/rules, which has no vars or views, and keeps most of its helper lemmas in proofs/. state/ has the vars, map/ the drawings, and views/ the rest.

### Proved

Each of these holds for any load list that's taken, and not just for the sample. Read them with "Where the proofs stop", below.

**Taking a list** (desk.stet, revision.stet)

- If reading a list finds a fault, nothing changes. Otherwise both plans have that list.
- No list is taken in which a unit's goods say "chilled", in capitals or not, but it's planned as warm. The rest of reading a list is only tested, and so is whether it's then taken as a revision or as a new night.
- Revising leaves a number that's still listed in its lane, in both plans, unless it becomes chilled and the lane is warm. It never gives a number a lane that it didn't have. A number that isn't listed has none.
- Revising keeps every closure. It keeps a flight's delay if that flight is still listed at the same time, and drops it if not. So a flight loads at any new time that she gives it, and otherwise when it would have.
- Revising with the same list changes nothing. That the page's text reads back as the same list is only tested.
- A new night has no lane given in either plan, and no delay or closure.
- The numbers that are named beforehand are just those that revising would add, drop or take out of a lane. The flights that are named are just those that would still be listed, but lose a delay.

**Places** (plan.stet, replay.stet)

- At any minute a unit has one place. It's not yet built, then in its lane, or on the build-up floor if it has none, and then aboard its own flight.
- A lane's room is judged by the lengths of just the units that are in it at that minute, each counted once. The map works out its own order and feet for each lane, and those are only tested.
- At every step of the clock, even in the middle of a dig, the place given for a built unit is where the drivers' moves have left it. With the clock slid to a minute, that's its place in the plan.

**Parking** (fit.stet, desk.stet)

- A unit on the load list may be parked in a lane if, and only if, it fits for its whole stay. That means that the lane is open and has room at every minute, is in the cool room if the unit is chilled, and isn't narrow if it's a pallet.
- Parking never overfills a lane, starts a conflict or changes another unit's lane.
- A refusal leaves both plans as they were, and its reason for not fitting is true. For a lack of room, it names the first minute without enough.
- Neither of her plans ever gives chilled freight a warm lane, or a pallet a narrow one.

**Swapping** (swaps.stet, desk.stet)

- A unit that has a lane is offered a swap with every listed unit in a different lane, and no other. One with no lane is offered none. The order of that list is only tested.
- A swap gives each unit the other's lane in the open plan. It changes no other unit's lane, and nothing in the other plan, the list, a delay or a closure.
- It's allowed if, and only if, both units would then fit for their whole stays, and what she was shown is still up to date, which is checked on every call. A refusal leaves both plans as they were, and its reason for not fitting is true.
- It changes the extra moves by just the cost that she was shown.
- From the other unit's card it has the same cost, or is refused too.
- It never overfills a lane or starts a conflict, and it leaves both units out of conflict.

**Other changes** (desk.stet, night.stet)

- A delay changes only that flight's delay, and closing or reopening a lane only that lane's closure. None of them changes the list, or a unit's lane in either plan.
- A unit leaves later by just its own flight's delay.
- Copying gives the open plan the other's lanes, and emptying leaves it with none. Neither changes the other plan, a delay or a closure.

**Conflicts** (fit.stet)

- A unit that's said to be in conflict doesn't fit its lane, and the reason given is true.
- If no unit in a lane is in conflict, they all fit.
- If she takes out just the units that are in conflict, all the rest fit.

**The ledger** (digs.stet)

- It names every buried unit and no other, once each, in the order that they leave, with the right lane and time.
- A dig has just the units that are in the way, once each, from the lane's mouth.
- The count of extra moves is two for each of those. The ledger's rows add up to it, and the drivers' list has just that many.

**The drivers' moves** (moves.stet, drivers.stet, cautions.stet)

- The list has each move that the plan calls for, once, in order of time, and no other.
- Each move finds its unit where the earlier moves really left it, and a lane is only ever worked from its mouth.
- If a unit isn't in conflict, the driver who parks it finds room. Nor is it moved into or out of a closed lane, except to be loaded in the minute that the lane closes.
- A move into or out of a closed lane always has a warning to ask first, except loading in the minute that the lane closes. So does parking a unit that's in conflict, and no other move has one. That the sheet prints each warning is only tested.
- Each unit is loaded once, on its own flight, at its time and in loading order.

**Advice** (advice.stet)

A unit is *unsettled* if it has no lane or is in conflict. The better plan has fewer unsettled chilled units, then fewer unsettled units in all, then fewer extra moves.

- Plans are ranked in that way, and "Chilled at risk" is the number of unsettled chilled units.
- What a lane says beforehand, whether a cost or a refusal, is what parking there would do.
- Advice for unchilled freight never takes the last spot that an unsettled chilled unit fits. That is all that it protects. Advice may still take room that two chilled units need between them, or give one chilled unit another's last spot.
- Within that rule, a better spot is the lane that the unit fits and that improves the plan most, by just what it says. There's no advice only if no such lane would improve it.
- If only that rule leaves a unit without advice, she's told the best lane that it ruled out, and just which chilled units need it. So an unsettled unit that fits anywhere gets either advice or that answer.
- The cool room is only advised if it beats every lane outside it that the unit could move to.
- A suggested move is the best of all the units' better spots. If an unsettled chilled unit fits any lane, the move leaves fewer of them unsettled.

### Where the proofs stop

- They end at the rules' answers. What the page says, draws, prints and saves is only tested (words.stet, state/, map/ and views/). So is its giving the rules the plan that's open, and that plan's own moves.
- The code and the claims share the tables of the shed, the list as it was read, and the minute at which a unit leaves if it's on time. Tests check some of those against figures worked out by hand.
- The claims keep chilled freight out of warm lanes, but not off the build-up floor or out of the aisle. A unit only counts as chilled if the word after its time is just "chilled". In work that an earlier version saved, "chilled, salmon" is still planned as warm freight until she mends its line.
- A claim says nothing about a call that stops on an internal error (a panic).
- The drivers' list is proved to carry out the plan as it stands, with any conflict that it has.

### Only tested

- Reading a list and finding its faults, on cases written by hand and on generated lists, whole and damaged. Those also read back the same from the text that the page shows and saves.
- That work saved before there were lists opens with all its lanes, delays and closures, and that work saved with "chilled" in a warm unit's goods opens with its lanes.
- That taking a list puts a card away, that her text stays, and that the views fit one unit and forty-eight.
- What the page says and prints. Its sentences are compared with ones written by hand. The ledger, margin, sheet, comparison and the cards' conflicts are read back on eight generated plans, and the floor plan and the cards' swaps on four. Two of each are on lists other than the sample.
- That each control makes the right change, and that saving, Undo and Redo keep in step. Generated steps are taken both on the page and in a model, in one tab and in two. Any toast has to be true after each step.
- That Swap makes the swap that she picked, by the keys and on a phone too, and that her pick follows the plan. A unit's swaps are also compared with a slow model's, on generated plans.
- That labels and lengths in running text have a space that can't break.
- That Undo leaves another tab's work alone.
- That undoing and redoing in the list's text only give texts that she has had, on generated steps that replace it in every way, and that she can undo her typing.
- That the sheet says "Chilled" on every line that moves chilled freight.
- That work is saved in the part of the browser's storage that outlasts a crash. Killing the browser was only tried by hand.
- That Compare's verdict follows the ranking, and which of two equal lanes is advised. A unit's advice is also compared with a slow model's, on generated plans.
- Where the focus goes when a card is put away, and that the map says when it scrolls.
- Where things are drawn, and dragging, the keys and playing the clock. The edges that part conflicts on the charts were only checked by eye.

### Checked as it runs

- The proofs rely on a list's having no code, number, label or minute of building twice, and on each unit's being built before its flight loads. That's checked each time that a list is built.
- Saved work is checked as it's read. If its list has any fault but "chilled" in a warm unit's goods, or it gives an unlisted number a lane, chilled freight a warm lane or a pallet a narrow one, the page says that it couldn't be read, and shows the opening plan.

## The load list

    OSL 21:30 Oslo
    PAG1011 19:50 chilled Cut roses
    PMC1012 18:10 Ship's spares

- A flight's line has its three-letter code, when loading starts, and its city (1 to 14 characters). Its units follow, in loading order. Flights are shown in the order listed.
- A unit's line has its number, when it's built, "chilled" if it is, and its goods (0 to 30 characters). A number is a kind (AKE, PAG, PMC or PRA), then four to seven digits or letters.
- A unit's line is at fault if the unit isn't marked chilled but its goods contain "chilled", in capitals or not, even as "Not chilled" or "Unchilled". She's told to put "chilled" by itself after the time, or to reword the goods. Work that's already saved with such a line still opens, with all its lanes, and Load list shows the fault until she mends it.
- Spaces or tabs separate words, and blank lines are skipped. Codes, numbers and "chilled" are read in either case. Codes and numbers are shown in capitals.
- There are one to six flights, each with one to eight units. No code or number appears twice.
- Times are HH:MM, after 18:00. Loading starts by 02:15. A unit is built before its flight is due to start loading, whatever its delay, and no two are built in the same minute.
- A list with any fault is refused whole, and changes nothing. Each faulty line is given by its number, counting blank lines, with its reason. Of two lines that clash, the later is at fault.
- A unit is called by its flight and turn, as "OSL 2". Its card and the drivers' sheet also give its number.

Both plans share the list. Taking one is one step for Undo, and puts any open card away.

- **Start a new night** empties both plans, and drops every delay and closure.
- **Revise tonight's list** keeps her work. A number that's still listed keeps its lane in both plans, and is in conflict if it no longer fits. But one that becomes chilled loses any lane outside the cool room. A new number has no lane, and one that's no longer listed is gone. Closures stay. Revising with the list as it's shown changes nothing.
- **A revision that changes a flight's loading time drops that flight's delay,** and so does one that drops the flight. A flight that's still listed at the same time keeps its own. Beforehand the view names each delayed flight whose time would change: "OSL would lose its delay of 1 h, since it now loads at 22:30."
- **Open the sample night** brings back the sample's list and its opening plans. Work that was saved before there were lists opens with the sample's. Only the sample is promised a plan with no extra moves.

Where the ticket was silent:

- A line with several faults gives the first. A faulty line still clashes with later ones. A flight with no unit is at fault on its own line, and a ninth unit or a seventh flight on theirs.
- A first word of three letters is always a flight's code, even PMC. Any kind of space separates words, and a run of them counts as one.
- Edits that she hasn't taken outlast Undo, Open the sample night and another tab's list, until she takes or discards them, or reloads. Text that she hasn't edited follows the list.
- Undoing or redoing in the text only ever gives a text that she has had there. Where the browser would give any other, as it can once the page has replaced the text, nothing changes.
- Any change of list puts a card away, even one by Undo or in another tab. If another tab has just changed a unit, parking it is refused.
- A new night turns the clock to a quarter of an hour before its first flight is due to load, which is also where the page opens. The clock slides by single minutes unless all the list's times are multiples of five.
- Two flights to the same city are told apart by their codes, as "London (LHR) flight".
- On the charts, a stay that has no room for its label shows just its turn, in its flight's tint.

## Older saves

Three kinds of save from older versions of the page still open.

| The save | How it opens | The code |
|-|-|-|
| From before there were load lists | It gets the sample's list, with all its lanes, delays and closures. | rules/before_lists.stet, through `Desk.upgrade` |
| In the old area of storage, which a crash could lose | It stands in until her next change, which is saved in the new area. | `in_old_area` in state/work.stet |
| With an unmarked "chilled" in a unit's goods | It keeps all its lanes. That unit is planned as warm, and its line is at fault, until she mends it. | `read_saved` in rules/list_text.stet |

## Swapping

- The card of a unit that has a lane has a list, **Swap with**, of the units that have a different lane in the open plan, in the margin's order. Beside each is what the swap would do to the extra moves, as the plan stands. With no unit to list, the card offers no swap.
- Each unit takes the other's lane, at the depth that its building time gives it. The page says so, the card's unit first, and the card stays open. A swap is one step for Undo.
- A swap changes those two units' lanes in the open plan, and nothing else.
- The cost that's shown beforehand is what the swap then costs, and it's the same from either unit's card.

Where the ticket was silent:

- **A swap is two placements, so the brief's rule for those holds.** It's allowed only if each unit fits its new lane for its whole stay, once the other has left. Otherwise it's refused whole, with the reason, even if it would have eased a conflict.
- A swap that would be refused is still listed. In place of a cost, it says which unit wouldn't fit and why, as "CAI 3 in A · too warm for CAI 3". If neither would, that's the card's unit.
- If another tab has just changed either unit, its lane or the swap's cost, the swap is refused.
- Nothing is picked when a card opens. Her pick stays after a swap, so pressing again swaps back. A swap leaves the clock alone.

## Where the brief was silent

- She chooses a lane, and not a depth. A unit rolls in as far as it can when it's built.
- A blocker costs two moves, out to the aisle and back in the same order. It's put back after each dig, even if it has to come out again for the next. Moves take no time.
- Within a minute, units leave before others arrive, and one nearer the mouth leaves first.
- Other freight may use the cool room, but advice prefers any other lane that costs the same.
- A unit with no lane waits on the build-up floor. Chilled freight may too while she plans, and the ledger and the drivers' sheet warn of it.
- A unit that's in conflict stays in its lane until she moves it. In an overfull lane, the conflict is with the unit that arrives and finds no room.
- A unit's label, or a length, is never broken across lines.
- On the charts, a stay that's in conflict is red, and edged with its flight's tint, so that it doesn't run into another.
- She may print a plan that has conflicts. The sheet warns of them and marks each "ask first", and its later lines suppose that the unit was parked.
- Any other line that moves a unit into or out of a lane while it's closed says "Lane closed: ask first". It stands out as a conflict does, and keeps its other remarks. Loading in the minute that the lane closes isn't marked, though a dig's other moves then are. Nor is a move in the minute that it reopens.
- Empty, Copy, Start a new night and Open the sample night don't ask first. Only Undo brings the work back.
- A unit is unsettled if it has no lane or is in conflict. The better plan has fewer unsettled chilled units, then fewer unsettled units in all, then fewer extra moves. Advice and Compare both go by that.
- Advice never gives other freight a chilled unit's last spot. A move does that if an unsettled chilled unit fits a lane before it, and afterwards is still unsettled and fits none. If that alone leaves a unit without advice, its card names the lane and the chilled units to park first. She may still make the move by hand.

## Limits

- Advice moves one unit at a time, so it can stop short of the best plan. From the opening plan it stops at 6 extra moves.
- Advice never proposes a swap.
- Advice looks at each chilled unit by itself. So it can give other freight room that two of them needed, if each alone would still fit. It can also advise one chilled unit into another's last spot.
- Only the word "chilled" marks freight for the cool room. No other, such as "frozen", is recognised, so "Frozen peas" are planned as warm.
- A delay is at most three hours, which keeps every flight within the shift.
- A lane has one closure at a time. A second replaces the first, after a warning, and the first one's conflicts go with it.
- A browser has no lock on its storage, so if two tabs save within a few milliseconds, one change can be lost.
- The shed is a table in shed.stet, and can't be edited on the page.
- A version of the page from before load lists can't read what this one saves.

## Stet's parts

It uses the starter's look, icons, extra/data_table, extra/undo, extra/code_view's `CodeField`, extra/sortable's `dragging`, and the dialog, menus, shortcuts, tabs, toasts and tooltips widgets. It leaves these:

- **extra/sortable's lists and boards** let a person choose an order, but here the times that units are built set a lane's order.
- **The menus widget's `Select`, and combobox,** could list the swaps. Each is a line of plain text, so the browser's own list does, as for delays. It has a phone's own picker, and finds a unit as she types.
- **extra/zoomable** pans by dragging, which is how units are moved. The whole map fits a desk's screen. On a phone it scrolls sideways, and says so, as does the Whole night chart.
- **extra/panes** would let the columns be resized, but the side columns have a natural width, and they have to stack on a phone and go on paper.
- **extra/diff_view** compares prose or code. Two plans are compared unit by unit, in a table, and a revision is told by the numbers that it touches.
