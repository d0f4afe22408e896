# Cargo Shed Staging Plan

A floor planner for an export shed's night shift, drawn like a plate from an old atlas. Thirty pallets and containers wait for six flights in eight roller lanes. A lane opens at one end only, so a unit can be buried by one that flies later. The aim is to park them so that each comes out in loading order, with nothing in its way.

The page opens on a half-finished plan that costs 14 extra moves. It can be done in none.

    stet run --watch    # serves it at http://127.0.0.1:8080, and needs Node 22.15 or later
    stet test           # runs the tests, some of them in Chromium
    stet prove          # proves the claims
    stet release        # writes the site to site/dist

`slow/plant_mistakes.py` checks the tests themselves. It plants each mistake of slow/mistakes.txt in a copy of the page, and fails if the tests miss one. That takes about a quarter of an hour.

It's written in Stet, and has no server. Stet's pages are experimental, and this one has only been tried in Chromium.

## Using it

- **Park a unit** by dragging it to a lane, from the margin, the map or the ledger. Each lane says beforehand what that would cost, or why it would refuse. Or click the unit and use its card, which also works by keyboard and on a phone. To take a unit out, drag it to the build-up floor.
- **Slide or play the clock** to see units arrive, wait and leave. Click a time in the ledger to watch that dig. **Whole night** draws every stay at once.
- **Delay a flight** in the margin, or **close a lane** for some hours. The ledger lists whatever no longer fits.
- **Ask for a better spot** on a unit's card, or press **Suggest a move**. Advice moves one unit at a time, so it can stop short of the best plan.
- **Compare** Plan I and Plan II. They start out the same, and share their delays and closures.
- **Print** from **Drivers' moves**.

Work is saved in the browser. Undo lasts until a reload, or a change in another tab. `?` lists the keys.

## The rules

The rules are in site/src/rules, which has no vars or views. state/ has the vars, map/ the drawings, and views/ the rest.

### Proved

- **One place.** At any minute a unit has one place: not yet built, on the build-up floor, in a lane or aboard. A lane's list has just the units whose place it is (plan.stet).
- **A placement is allowed if, and only if, it fits for the whole stay.** At every minute the lane is open and has room, chilled freight is in the cool room, and a pallet isn't in a narrow lane. Parking never overfills a lane, or changes another unit's lane (fit.stet, desk.stet).
- **A refusal leaves both plans as they were.**
- **No plan gives chilled freight a warm lane,** or a pallet a narrow one.
- **A delay or a closure changes no unit's lane,** in either plan.
- **Conflicts are real, and aren't hidden.** A unit that's in conflict doesn't fit, and if there are no conflicts then every parked unit fits.
- **The ledger names every buried unit and no other,** with just the units that are in its way (digs.stet).
- **A flight's units leave in loading order,** and the drivers' moves are in order of time.
- **A better spot is one that the unit fits** (advice.stet).

The code and these claims share their definitions of when a unit leaves and how many feet of a lane are in use. Tests check those against figures worked out by hand.

### Only tested

- Drivers who follow the moves only ever take a unit from a lane's mouth, and the ledger's count of extra moves matches theirs. That's tested by replaying generated plans in a model shed.
- Where each unit is in the middle of a dig.
- That a better spot is the best lane for that unit, and which plan the comparison prefers.
- That a refusal or a conflict gives the right reason.
- All that the page draws, says, saves and prints, and its dragging, keys and Undo.

## Where the brief was silent

- She chooses a lane, and not a depth. A unit rolls in as far as it can when it's built.
- A blocker costs two moves, out to the aisle and back in the same order. Each dig is counted by itself, and moves take no time.
- Within a minute, units leave before others arrive, and one nearer the mouth leaves first.
- Other freight may use the cool room, but advice prefers any other lane that costs the same.
- A unit with no lane waits on the build-up floor, even if it's chilled. The ledger and the drivers' sheet warn of it.
- A unit that's in conflict stays in its lane until she moves it. In an overfull lane, the conflict is with the unit that arrives and finds no room.
- A delay is at most three hours, which keeps every flight within the shift. A lane has one closure at a time.
- The better plan is the one with fewer units that have no lane or are in conflict, and then the one with fewer extra moves.
- The shed and the timetable are tables in shed.stet and timetable.stet, and can't be edited on the page.

## Stet's parts

It uses the starter's look, icons, extra/data_table, extra/undo, extra/sortable's `dragging`, and the dialog, menus, shortcuts, tabs, toasts and tooltips widgets. It leaves these:

- **extra/sortable's lists and boards** let a person choose an order, but here the timetable sets a lane's order.
- **extra/zoomable** pans by dragging, which is how units are moved. The whole map fits a desk's screen, and scrolls sideways on a phone.
- **extra/panes** would let the columns be resized, but the side columns have a natural width, and they have to stack on a phone and go on paper.
- **extra/diff_view** compares prose or code. Two plans are compared unit by unit, in a table.
