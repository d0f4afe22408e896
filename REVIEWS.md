# Reviews

## 2027-01-08, after swaps were added (7764b70)

I found two small bugs, both in wording. I found no wrong count, wrong move or panic.

### What I tried

All of it was on the released page, in Chromium.

- 6,800 random steps on 34 made-up nights, half of them with 48 units, and many with flights that load in the same minute. They parked, swapped (890 times), delayed, closed lanes, revised, undid, redid and reloaded. After each, the lanes, conflicts, extra moves and whole drivers' sheet matched a model that I wrote apart from the code. So did each card's costs and swaps.
- Lists at the edges of the hours, with CRLF, a byte-order mark, control characters, emoji, and goods that look like "chilled". Each one that was taken read back the same after a reload.
- Swapping by the keys and by touch, double clicks and taps, dragging, and delaying a flight in the middle of a dig.
- Two tabs, a killed browser, saved work cut short, and replacing a night and undoing that.
- Printing to PDF, and widths from 320 to 1366 pixels, at which no label or length broke across lines.

### Bugs

1. **A swap that would be refused doesn't say which unit wouldn't fit.**
   - Input: on the opening plan, open OSL 4's card and read Swap with.
   - Right: "CAI 3 in A · too warm for CAI 3". README.md, under Swapping, gives that very line, and says that it names the unit.
   - Seen: "CAI 3 in A · G is too warm", and "ZNZ 2 in C · no room in C", where it's OSL 4 that has no room. Only the refusal after pressing Swap names the unit. The tests expect the page's words, so it may be README.md that should change.
2. **Two flights to one city get no codes if an accented letter differs in case.**
   - Input: start a new night with `GRU 23:00 São Paulo`, `AKE1000 20:00`, `VCP 23:30 SÃO PAULO` and `AKE1001 20:01`, a line each. Open Drivers' moves.
   - Right: "São Paulo (GRU) flight" and "SÃO PAULO (VCP) flight". README.md says that flights to the same city are told apart by their codes, and "Sao Paulo" and "SAO PAULO" are.
   - Seen: "São Paulo flight" and "SÃO PAULO flight". The unit's label on the same line still has the code.

### For the owner to decide

README.md allows each of these, but each could hurt her. I saw them all, and the worst are first.

1. **Freight that says "chilled" in any other way is planned as warm, with no warning.** `PAG1000 20:00 chilled, salmon` is taken as not chilled, and so is `PAG1000 20:00 Salmon, chilled`. For the first, advice gives lane C, the ledger then says "A clear passage", and the sheet doesn't say "Chilled". Should the Load list warn of goods that have the word?
2. **Advice can leave a chilled unit with no spot, and doesn't say so.** Each list is under `JFK 23:00 New York`.
   - List `PRA1001 20:00 chilled`, `AKE1002 20:10 chilled` and `AKE1003 20:20 chilled`, and park both containers in A. JFK 2's card says "Lane B is the best spot. It saves 2 moves." After that, no lane can take JFK 1.
   - List `PAG1001 20:00 chilled`, `PMC1002 20:10 chilled`, `PAG1003 20:20 Tyres` and `PRA1004 19:00 chilled`. Park the last in A, and close C to F from 20:00. The tyres are advised into B, which then has room for only one of the two chilled pallets.
3. **So can a swap, which shows only its moves.** List `PMC1001 20:00 chilled`, `AKE1002 20:10 Mail`, `PRA1003 20:20 Pipes` and `PRA1004 20:30 chilled`, and park the last three in B, C and A. Swapping the mail with the pipes "adds no moves", and then no lane can take JFK 1.
4. **A second closure of a lane reopens the first.** Close D from 20:00 to 21:00, and DEL 5 is in conflict. Close it from 04:00 to 05:00 too, and the conflict is gone. The dialog does say that it replaces the first, but she can't enter both.
5. **Open the sample night wipes her night without asking.** After a reload Undo is off, and her list and both plans are gone. README.md says the same of Start a new night, which is the button beside Revise. A reload also drops a list that she has typed but not taken.
6. **A double click or double tap on Swap swaps and swaps back.** With DEL 3 and HAN 3 the plan is as it was, and the page says "which adds 4 moves".
7. **Chilled freight goes out to the aisle for each dig, and isn't counted as at risk.** Park four chilled containers of one flight in A, built in loading order. The last goes out three times in ten minutes.
8. **Saved work that can't be read is overwritten by her next change.** The page says that it couldn't be read, but not that it's about to be lost. I only got there by cutting the saved text short.
9. **Two tabs that save in the same millisecond lose a change,** in 20 tries of 20. At 5 ms apart or more, none was lost in 30. One person is unlikely to meet it.
