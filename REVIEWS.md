# Reviews

## 2027-01-08, after swaps were added (7764b70)

I found two small bugs, both in wording. I found no wrong count, wrong move or panic.

### What I tried

All of it was on the released page, in Chromium.

- 6,800 random steps on 34 made-up nights, half of them with 48 units, and many with flights that load in the same minute. They parked, swapped (890 times), delayed, closed lanes, revised, undid, redid and reloaded. After each, the lanes, conflicts, extra moves and whole drivers' sheet matched a model that I wrote apart from the code. So did each card's costs and swaps.
- Lists at the edges of the hours, with CRLF, a byte-order mark, control characters, emoji, and goods that look like "chilled". Each one that was taken read back the same after a reload.
- Swapping by the keys and by touch, double clicks and taps, dragging, and delaying a flight in the middle of a dig.
- Two tabs, a killed browser, saved work cut short, and replacing a night and undoing that.
- Printing to PDF, and widths from 320 to 1366 pixels, at which no label or length broke across lines.

### Bugs

1. **A swap that would be refused doesn't say which unit wouldn't fit.**
   - Input: on the opening plan, open OSL 4's card and read Swap with.
   - Right: "CAI 3 in A · too warm for CAI 3". README.md, under Swapping, gives that very line, and says that it names the unit.
   - Seen: "CAI 3 in A · G is too warm", and "ZNZ 2 in C · no room in C", where it's OSL 4 that has no room. Only the refusal after pressing Swap names the unit. The tests expect the page's words, so it may be README.md that should change.
2. **Two flights to one city get no codes if an accented letter differs in case.**
   - Input: start a new night with `GRU 23:00 São Paulo`, `AKE1000 20:00`, `VCP 23:30 SÃO PAULO` and `AKE1001 20:01`, a line each. Open Drivers' moves.
   - Right: "São Paulo (GRU) flight" and "SÃO PAULO (VCP) flight". README.md says that flights to the same city are told apart by their codes, and "Sao Paulo" and "SAO PAULO" are.
   - Seen: "São Paulo flight" and "SÃO PAULO flight". The unit's label on the same line still has the code.

### For the owner to decide

README.md allows each of these, but each could hurt her. I saw them all, and the worst are first.

1. **Freight that says "chilled" in any other way is planned as warm, with no warning.** `PAG1000 20:00 chilled, salmon` is taken as not chilled, and so is `PAG1000 20:00 Salmon, chilled`. For the first, advice gives lane C, the ledger then says "A clear passage", and the sheet doesn't say "Chilled". Should the Load list warn of goods that have the word?
2. **Advice can leave a chilled unit with no spot, and doesn't say so.** Each list is under `JFK 23:00 New York`.
   - List `PRA1001 20:00 chilled`, `AKE1002 20:10 chilled` and `AKE1003 20:20 chilled`, and park both containers in A. JFK 2's card says "Lane B is the best spot. It saves 2 moves." After that, no lane can take JFK 1.
   - List `PAG1001 20:00 chilled`, `PMC1002 20:10 chilled`, `PAG1003 20:20 Tyres` and `PRA1004 19:00 chilled`. Park the last in A, and close C to F from 20:00. The tyres are advised into B, which then has room for only one of the two chilled pallets.
3. **So can a swap, which shows only its moves.** List `PMC1001 20:00 chilled`, `AKE1002 20:10 Mail`, `PRA1003 20:20 Pipes` and `PRA1004 20:30 chilled`, and park the last three in B, C and A. Swapping the mail with the pipes "adds no moves", and then no lane can take JFK 1.
4. **A second closure of a lane reopens the first.** Close D from 20:00 to 21:00, and DEL 5 is in conflict. Close it from 04:00 to 05:00 too, and the conflict is gone. The dialog does say that it replaces the first, but she can't enter both.
5. **Open the sample night wipes her night without asking.** After a reload Undo is off, and her list and both plans are gone. README.md says the same of Start a new night, which is the button beside Revise. A reload also drops a list that she has typed but not taken.
6. **A double click or double tap on Swap swaps and swaps back.** With DEL 3 and HAN 3 the plan is as it was, and the page says "which adds 4 moves".
7. **Chilled freight goes out to the aisle for each dig, and isn't counted as at risk.** Park four chilled containers of one flight in A, built in loading order. The last goes out three times in ten minutes.
8. **Saved work that can't be read is overwritten by her next change.** The page says that it couldn't be read, but not that it's about to be lost. I only got there by cutting the saved text short.
9. **Two tabs that save in the same millisecond lose a change,** in 20 tries of 20. At 5 ms apart or more, none was lost in 30. One person is unlikely to meet it.

## 2027-01-08, a second look at the same code (53d9c74)

I found three bugs, all in how the page is handled. I found no wrong count, wrong move or panic. The code hasn't changed, so the review above still stands.

### What I tried

All of it was on the released page, in Chromium.

- The map, the clock, Whole night, Compare and advice, on 40 made-up nights with delays and closures. At each of 2,725 moves, the map had every unit where the sheet had left it, with each lane's order and feet right. 772 stays on the chart, 241 comparisons and 1,433 pieces of advice matched a model of my own.
- A sheet of 1,016 moves, which showed them all in 0.6 s, and a pasted list of 10,000 lines, which was read in 1 s.
- Typing, pasting and Ctrl+Z in the Load list. The shortcuts in lists, menus and dialogs, and during a drag.
- Dragging from Compare, and from the margin in narrow windows. Short windows, and dark mode.
- Storage that's full or blocked, which the page warns of. Going Back to the page after another tab had changed the night, with a slow script too.

### Bugs

1. **Ctrl+Z in the Load list, after a pasted list is taken, joins the old list to the new one.**
   - Input: paste `JFK 23:00 New York` and `PMC40001 20:00 Pipes` over the list, each line ending in a line break, and start a new night. Do the same with `NBO 01:00 Nairobi` and `PMC40003 20:30 Tyres`. Click in the text, and press Ctrl+Z.
   - Right: the text goes back to the New York list, as it does if the pasted lines lack that last line break, or else it stays as it is. Undo should never give a text that she didn't have.
   - Seen: the three lines below, with no fault. The view says "Revising adds PMC40001", and after Revise the sheet loads New York's pipes on the Nairobi flight.

         NBO 01:00 Nairobi
         PMC40003 20:30 TyresJFK 23:00 New York
         PMC40001 20:00 Pipes

   - With the list of the ticket's case 6 pasted over the sample, Ctrl+Z gives 46 lines, three of them faulty. So does mending a word afterwards and pressing Ctrl+Z once too often. The plans are untouched until she takes the text.
2. **A unit that's picked up in Compare and put back loses its lane.**
   - Input: in a window of 1366 by 768, empty Plan II, open Plan I and then Compare, and scroll its table up to the middle of the window. Press near the left end of the label "OSL 2", and let go near its right end, 24 pixels away. Dragging it far off and back to that point does the same.
   - Right: OSL 2 stays in C. README.md says "One that's put back where it was picked up keeps its lane."
   - Seen: the floor plan takes Compare's place, with the build-up floor under the pointer, and the page says "OSL 2 now has no lane." Undo brings it back.
3. **On a phone, or a tablet on its side, a dig that she asks to watch plays off the screen.**
   - Input: at 390 by 800, scroll down to the opening plan's ledger, and tap 23:40.
   - Right: she sees DEL 3 dug out of G. README.md says "Click a time in the ledger to watch that dig."
   - Seen: the page doesn't scroll. The map ends 285 pixels above the screen, the clock is out of sight too, and lane G is past the map's right edge. The dig is over in about three seconds, so the tap seems to do nothing. At 1024 by 768 the clock shows, but no lane does.

### For the owner to decide

README.md allows each of these, and the review above doesn't list them. I saw them all, and the worst are first.

1. **A delay counts twice once the list is revised to the new time.** Delay Oslo by an hour, to 22:30. Then change its line to `OSL 22:30 Oslo`, and revise. The margin now has it loading at 23:30. Beforehand the view says only "Revising adds no number, drops none, and takes none out of a lane." Should it name a delay that stays on a flight whose time has changed?
2. **A unit whose number is just its kind becomes a flight, and takes the units below it.** List `JFK 23:00 New York`, `AKE1001 20:00 Mail`, `PMC 21:00 Pipes` and `AKE1003 20:30 Tyres`. There's no fault, the pipes aren't planned, and the sheet sends the tyres to the "Pipes flight" at 21:00.
3. **The sheet sends a driver into a closed lane on a line with no warning.** Close D from 23:00 to 06:00. "Conflict: ask first" is on the lines that park DEL 5 and DEL 1, at 18:30 and 22:15, while D is open. The lines that fetch them from the closed lane, at 23:50 and 23:30, have no remark. If she closes it during the shift, the marked lines may be done already. The sheet's head does give the closure and the conflicts.
4. **"No single move would improve this plan" leaves out taking a unit out, even to save chilled freight.** List `JFK 23:00 New York`, `PMC1001 20:00 Tyres`, `NBO 01:00 Nairobi`, `PRA1002 23:10 chilled Fish` and `PRA1003 19:00 chilled Roses`. Park the tyres and the fish in A and the roses in B, delay New York by 30 minutes, and close C to F from 20:00. The fish is in conflict, and Suggest a move says that sentence. Yet taking the tyres out ends the conflict, and Compare calls that plan better.
5. **A revision doesn't say beforehand that it will start a conflict.** On the opening plan, change the salmon's time from 21:55 to 21:25. The view says that revising "takes none out of a lane", and the salmon is then in conflict in B. The ledger shows it afterwards.
