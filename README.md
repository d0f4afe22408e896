# Cargo Shed Staging Plan

This page helps an export supervisor decide where air cargo will wait during the night shift. Her shed has eight roller lanes, and each opens at one end only, so a pallet or container can be buried by one that flies later. She parks these units on a plan that's drawn like an old atlas, sees which would have to be dug out, and prints the drivers' moves.

To start it, you need Stet and Node 22.15 or later. Run this in the project's folder, and open http://127.0.0.1:8080.

    stet run --watch

The page has no server, and saves her work in the browser. Stet's pages are experimental, and this one has only been tried in Chromium.

## A first night

The page first opens on a sample night of thirty units, with a half-finished plan. If you've changed it, choose **Open the sample night** from the **More** menu (⋯). A unit is called by its flight and its turn to load, so OSL 2 is the second for Oslo.

1. Read the ledger, on the right. The plan costs 14 extra moves, and five units have no lane. Click **21:35** to watch OSL 2 dug out from behind DEL 2 and ZNZ 5.
2. Press **Suggest a move**. The card of ZNZ 1, the butter, says "Lane B is the best spot. It adds no moves." Press **Move it to lane B**.
3. Drag OSL 3 from the margin, on the left, to lane H. The page says "OSL 3 is a pallet, and lane H is only wide enough for containers. Nothing was moved." Drag it to lane E instead.
4. Click DEL 3 to open its card. Under **Swap with**, pick "HAN 3 in H · saves 4 moves", and press **Swap**. The plan now costs 10 extra moves. Put the card away with its **×**.
5. Press **Suggest a move** and take its advice, five times. Every unit now has a lane, and the plan costs 6 extra moves.
6. In the margin, delay Cairo by 15 minutes. The ledger's first conflict says "HAN 4 needs 16 ft, but at 22:45 lane E has only 8 ft left by CAI 4, CAI 2." Press **Undo**.
7. Open **Drivers' moves**, which says "66 moves, of which 6 are for digging. Every flight is on time." Press **Print**.

The sample can be planned with no extra moves, though no other night is promised that. To plan a real one, paste its freight into **Load list** and press **Start a new night**. Press `?` to see the keys.

## What is proved, and what is only tested

It's proved that a unit is only parked where it fits for its whole stay, that the ledger names every dig, and that the drivers' moves carry out the plan. The next section gives each rule exactly. Those under **Proved** hold for any load list that's taken, and the rest are only tested unless it says otherwise.

The proofs stop in these places:

- They end at the rules' answers. What the page says, draws, prints and saves is only tested. So is its giving the rules the plan that's open, and that plan's own moves.
- The code and the claims share the tables of the shed, the list as it was read, and the minute at which a unit leaves if it's on time. Tests check some of those against figures worked out by hand.
- They keep chilled freight out of warm lanes, but not off the build-up floor or out of the aisle.
- They rely on a list's having no code, number, label or minute of building twice, and on each unit's being built before its flight loads. That's checked each time that a list is built.
- They say nothing about a call that stops on an internal error (a panic).

The tests compare the page's sentences with ones written by hand, and read its views back on generated plans. They take generated steps both on the page and in a model, in one tab and in two. They also compare advice and swaps with slow models, and read generated lists, whole and damaged.

## The rules

### Places

She chooses a unit's lane, and not its depth, since it rolls in as far as it can when it's built. Within a minute, units leave before others arrive, and one nearer the mouth leaves first. Moves take no time.

**Proved**

- At any minute a unit has one place. It's not yet built, then in its lane, or on the build-up floor if it has none, and then aboard its own flight.
- A lane's room is judged by the lengths of just the units that are in it at that minute, each counted once. The map works out its own order and feet for each lane, and those are only tested.
- At every step of the clock, even in the middle of a dig, the place given for a built unit is where the drivers' moves have left it. With the clock slid to a minute, that's its place in the plan.

### Parking

She drags a unit to a lane from the margin, the map, the ledger or Compare, and to the build-up floor to take it out. One that's put back where it was picked up keeps its lane, even if the map has taken its label's place. Or she clicks the unit and uses its card, which also works by keyboard and on a phone.

Other freight may use the cool room. Chilled freight may wait on the floor while she plans, and the ledger and the sheet warn of it. If another tab has just changed a unit, parking it is refused.

**Proved**

- A listed unit may be parked in a lane if, and only if, it *fits* for its whole stay. That means that the lane is open and has room at every minute, is in the cool room if the unit is chilled, and isn't narrow if it's a pallet.
- What a lane says beforehand, whether a cost or a refusal, is what parking there would do.
- Parking never overfills a lane, starts a conflict or changes another unit's lane.
- A refusal leaves both plans as they were, and its reason for not fitting is true. For a lack of room, it names the first minute without enough.
- Neither plan ever gives chilled freight a warm lane, or a pallet a narrow one.

### Swapping

A card's **Swap with** lists its swaps in the margin's order, each with its cost, and isn't shown if there are none. A swap that would be refused is listed with the lane that's the trouble, as in "CAI 3 in A · G is too warm". Pressing **Swap** then gives the full refusal, which names the unit. If neither unit would fit, it gives the reason for the card's own unit.

Nothing is picked when a card opens. After a swap, the page gives both new lanes, the card's unit first. The card stays open with her pick, and the clock doesn't move.

**Proved**

- A unit that has a lane is offered a swap with every listed unit in a different lane, and no other. One with no lane is offered none.
- A swap gives each unit the other's lane in the open plan, and changes nothing else.
- It's allowed if, and only if, both units would then fit, and what she was shown is still up to date. So it's refused even if it would have eased a conflict. That no other tab has changed either unit, its lane or the cost is checked on every call.
- A refusal leaves both plans as they were, and its reason for not fitting is true.
- A swap changes the extra moves by just the cost that she was shown. From the other unit's card it has the same cost, or is refused too.
- It never overfills a lane or starts a conflict, and it leaves both units out of conflict.

### Delays, closures and conflicts

She delays a flight in the margin, or presses **Close a lane** to close one for some hours. A unit that no longer fits is *in conflict*, and stays in its lane until she moves it. The ledger and its card give the same reason. In an overfull lane, the conflict is with the unit that arrives and finds no room.

**Proved**

- A delay changes only that flight's delay, and closing or reopening a lane only that lane's closure.
- A unit leaves later by just its own flight's delay.
- A unit that's said to be in conflict doesn't fit its lane, and the reason given is true.
- If no unit in a lane is in conflict, they all fit. If she takes out just the units that are in conflict, all the rest fit.

### The ledger

She clicks a time in the ledger to watch that dig. A unit that's in the way goes out to the aisle, and back in the same order. It's put back after each dig, even if it has to come out again for the next.

**Proved**

- The ledger names every buried unit and no other, once each, in the order that they leave, with the right lane and time.
- A dig has just the units that are in the way, once each, from the lane's mouth.
- Each of those costs two extra moves. The ledger's rows add up to the total, and the drivers' list has just that many.

### Two plans

Plan I and Plan II start out the same, and share their list, delays and closures. **Compare** shows where they differ, and its verdict follows the ranking below. A unit is *unsettled* if it has no lane or is in conflict.

**Proved**

- The better plan has fewer unsettled chilled units, then fewer unsettled units in all, then fewer extra moves. "Chilled at risk" is the first of those numbers.
- Copying gives the open plan the other's lanes, and emptying leaves it with none. Neither changes anything else.

### Advice

She presses **Find a better spot** on a card, or **Suggest a move**. Advice goes by the ranking of plans. She may make by hand a move that it wouldn't advise.

**Proved**

- Advice never gives unchilled freight a chilled unit's *last spot*. A move does that if an unsettled chilled unit fits a lane before it, and afterwards is still unsettled and fits none.
- Within that rule, a better spot is the lane that the unit fits and that improves the plan most, by just what it says. There's no advice only if no such lane would improve it.
- If only that rule leaves a unit without advice, she's told the best lane that it ruled out, and just which chilled units to park first. So an unsettled unit that fits anywhere gets either advice or that answer.
- The cool room is only advised if it beats every lane outside it that the unit could move to. Which of two other equal lanes is advised is only tested.
- A suggested move is the best of all the units' better spots. If an unsettled chilled unit fits any lane, the move leaves fewer of them unsettled.

### The drivers' sheet

She may print a plan that has conflicts. The sheet warns of them, and its later lines suppose that each such unit was parked. Every line that moves chilled freight says "Chilled". A line that says "ask first" stands out, and keeps its other remarks.

**Proved**

- The list has each move that the plan calls for, conflicts and all, once and in order of time, and no other.
- Each move finds its unit where the earlier moves really left it, and a lane is only ever worked from its mouth.
- Each unit is loaded once, on its own flight, at its time and in loading order.
- If a unit isn't in conflict, the driver who parks it finds room. Nor is it moved into or out of a closed lane, except to be loaded in the minute that the lane closes.
- Parking a unit that's in conflict is marked "Conflict: ask first". Any other move into or out of a closed lane is marked "Lane closed: ask first", except loading in the minute that it closes. No other move is marked, not even one in the minute that the lane reopens. That the sheet prints each mark is only tested.

### The load list

    OSL 21:30 Oslo
    PAG1011 19:50 chilled Cut roses
    PMC1012 18:10 Ship's spares

- A flight's line has its three-letter code, when loading starts, and its city (1 to 14 characters). Its units follow, in loading order. Flights are shown in the order listed, and two to the same city are told apart, as in "London (LHR) flight".
- A unit's line has its number, when it's built, the word "chilled" if it is, and its goods (0 to 30 characters). A number is a kind (AKE, PAG, PMC or PRA), then four to seven digits or letters. The unit's card and the sheet give it.
- Any run of spaces or tabs, of any kind, separates words, and blank lines are skipped. Codes, numbers and "chilled" are read in either case, and codes and numbers are shown in capitals.
- There are one to six flights, each with one to eight units. No code or number appears twice.
- Times are HH:MM, after 18:00, and loading starts by 02:15. A unit is built before its flight is due to start loading, whatever its delay, and no two are built in the same minute.
- As she types, each faulty line is given by its number, counting blank lines, with its first fault. Of two lines that clash, the later is at fault, even if the earlier is faulty too. A flight with no unit, a ninth unit and a seventh flight are each at fault on their own line.
- Edits that she hasn't taken outlast Undo, Open the sample night and another tab's list, until she takes or discards them, or reloads. Text that she hasn't edited follows the list.
- She can undo and redo her typing, but only to a text that she has had there. Where the browser would give any other, nothing changes.

**Proved**

- If reading a list finds a fault, nothing changes. Otherwise both plans have that list.
- No list is taken in which a unit isn't marked chilled but its goods contain "chilled", in capitals or not, even as "Not chilled" or "Unchilled". The rest of reading a list is only tested, as is her being told to put that word by itself after the time, or to reword the goods.

### Revising, or starting a new night

She takes a list by **Revise tonight's list** or **Start a new night**. That each button does its own job is only tested. **Open the sample night** brings back the sample's list and its opening plans.

**Proved**

- Revising leaves a number that's still listed in its lane, in both plans, even if it's then in conflict. The one exception is a unit that becomes chilled in a warm lane, which loses it. It never gives a number a lane that it didn't have, and one that's no longer listed has none.
- Revising keeps every closure. It keeps a flight's delay if that flight is still listed at the same time, and drops it if not. So a flight loads at any new time that she gives it, and otherwise when it would have.
- Revising with the same list changes nothing. That the page's text reads back as the same list is only tested.
- The numbers that are named beforehand are just those that revising would add, drop or take out of a lane. The flights that are named are just those that would still be listed, but lose a delay.
- A new night has no lane given in either plan, and no delay or closure.

### Cards, the clock and the charts

- She puts a card away by its button, by Escape or by taking its advice. The focus returns to whatever opened it, or to the unit's ticket in the margin if that's gone.
- Taking a list puts a card away. So does any other change of list, even by Undo or in another tab.
- She slides or plays the clock to see units arrive, wait and leave. It slides by single minutes unless all the list's times are multiples of five. When the page opens or a new night starts, it shows a quarter of an hour before the first flight is due to load.
- **Whole night** charts every stay at once. A stay that has no room for its label shows just its turn, in its flight's tint. One that's in conflict is red, and edged with that tint so that it doesn't run into another. The edges were only checked by eye.
- Every view fits one unit and forty-eight. On a phone, the map and the chart scroll sideways, and say so.
- A unit's label, or a length, is never broken across lines.

### Saving and Undo

- Her work is saved in the part of the browser's storage that outlasts a crash. Killing the browser was only tried by hand.
- Tabs share the work, but each has its own plan open.
- Each change, such as a swap or taking a list, is one step for Undo. Undo lasts until a reload, or a change in another tab.
- Empty, Copy, Start a new night and Open the sample night don't ask first. Only Undo brings the work back.
- Saved work is checked as it's read. If its list has a fault, or it gives a lane to an unlisted number or to a unit that the lane doesn't suit, the page says that it couldn't be read, and shows the opening plan.

### Older saves

Three kinds of save from older versions of the page open too.

| The save | How it opens | The code |
|-|-|-|
| From before there were load lists | It gets the sample's list, with all its lanes, delays and closures. | rules/before_lists.stet, through `Desk.upgrade` |
| In the old area of storage, which a crash could lose | It stands in until her next change, which is saved in the new area. | `in_old_area` in state/work.stet |
| With an unmarked "chilled" in a unit's goods | It's read despite that fault, with all its lanes. The unit is planned as warm until she mends its line. | `read_saved` in rules/list_text.stet |

## Limits

**Planning**

- Advice moves one unit at a time, so it can stop short of the best plan. From the opening plan it stops at 6 extra moves.
- Advice never proposes a swap, or taking a unit out.
- Advice looks at each chilled unit by itself. So it can give other freight room that two of them needed, if each alone would still fit. It can also advise one chilled unit into another's last spot.
- A swap can take a chilled unit's last spot.
- A second press of Swap swaps back, and so does a double click.
- A delay is at most three hours, which keeps every flight within the shift.
- A lane has one closure at a time. A second replaces the first, after a warning, and the first one's conflicts go with it.
- The shed is a table in rules/shed.stet, and can't be edited on the page.
- On a phone, or a tablet on its side, a watched dig can play off the screen.

**The load list**

- Only the word "chilled" marks freight for the cool room, so "Frozen peas" are planned as warm.
- A first word of three letters is always a flight's code. So `PMC 21:00 Pipes` is read as a flight, and takes the units below it.
- "São Paulo" and "SÃO PAULO" count as different cities.
- A revision doesn't say beforehand that it starts a conflict, or that changing a flight's code drops its delay.
- Once the page has replaced the list's text, Ctrl+Z may not reach her earlier edits.

**Saved work**

- Saved work that can't be read is overwritten by her next change.
- Only Load list shows an old save's "chilled" fault. The sheet doesn't.
- A browser has no lock on its storage, so if two tabs save within a few milliseconds, one change can be lost.
- A version of the page from before load lists can't read what this one saves.

## Working on the code

    stet test       # runs the tests, some of them in Chromium
    stet prove      # proves the claims
    stet release    # writes the site to site/dist

The code is in site/src.

- **rules/** has the rules and their claims, with no vars or views, and most of its helper lemmas are in rules/proofs. Her work is a `Desk`, which other files can only change by the methods in desk.stet. words.stet has the sentences, which are only tested.
- **state/** has the vars that hold her work and what she's doing with it, **map/** the drawings, and **views/** the rest.
- A file's tests are beside it, and those of the whole page are at the top of site/src. page_model.tests has the model of the page, read_back.tests reads the views back, and walk_through.tests follows "A first night". The tests share steps.tests, rules/test_lists.tests and rules/test_plans.tests.

`slow/plant_mistakes.py` checks the tests themselves. It plants each mistake of slow/mistakes.txt in a copy of the page, and fails if the tests miss one. That can take several hours, so name the mistakes to try, as in `slow/plant_mistakes.py sheet.stet`.

### Stet's parts

The page uses the starter's look, icons, extra/data_table, extra/undo, extra/code_view's `CodeField`, extra/sortable's `dragging`, and the dialog, menus, shortcuts, tabs, toasts and tooltips widgets. It leaves these:

- **extra/sortable's lists and boards** let a person choose an order, but here the times that units are built set a lane's order.
- **The menus widget's `Select`, and combobox,** could list the swaps. Each is a line of plain text, so the browser's own list does, as for delays. It has a phone's own picker, and finds a unit as she types.
- **extra/zoomable** pans by dragging, which is how units are moved. The whole map fits a desk's screen.
- **extra/panes** would let the columns be resized, but the side columns have a natural width, and they have to stack on a phone and go on paper.
- **extra/diff_view** compares prose or code. Two plans are compared unit by unit, in a table, and a revision is told by the numbers that it touches.
