# Notes

## Open questions
None.

## Rules that always hold
1. A home passes only if its light lies between the receiver's lower and upper limits, with the
   chosen margin to spare on both sides. A home with a baseline and no reading never passes while
   its expected light is outside them.
2. The light shown for a row is what was launched, less every loss on the way to it, as the table
   stands now.
3. No splitter feeds more branches than it has outputs, and every row leads back to a transmitter.
4. The whole of a suspect stretch is upstream of every weak reading that it's said to explain, and
   none of it is upstream of a normal or strong reading.
5. A suggestion changes only splitters and their legs, uses only splitters that are in stock, and
   never takes a home's prediction, own expected light or measured light out of range, or further
   out. Expected light follows it, as it does any change to the road. Readings stay as typed.
6. A saved plan is never lost: not to a crash, a refused edit or a second copy of the program. It
   opens with just the rows that its file has.
7. Unless it says that it was cut short, no harmless choice from stock lets more homes pass on paper
   than the suggestion, or than the table when nothing is suggested.
8. No suspect is said to explain a reading that one beyond it contradicts. Every weak reading is
   either explained or listed to be measured again.
9. Undo and redo apart, no row is deleted unless the planner confirms it.
10. No plan has a splitter with an impossible loss, however it was entered.
11. A reading that equals its row's baseline is never weak or strong, so long as no edit on the
    Network page or suggestion has since moved that row's prediction.
12. Baselines never change a row's light or the room, and keeping them never changes whether a home
    passes. A baseline never makes a home pass.
13. Every rule about suspects and readings is judged against expected light. With no baselines, that
    is the prediction.
14. Closing the terminal, Ctrl-C or SIGTERM never loses an edit that the table showed, whatever the
    program is doing, so long as a file can be written.

## Other rules
- Only the downstream direction is budgeted.
- Room is the number of free outputs at which one more home, on a usual drop cable, would pass. A
  transmitter's own cap on customers isn't counted.
- A count in the stock is all that the plan may use of that splitter, including those in the table,
  so taking a suggestion doesn't change it.
- A home has to pass on its prediction, which the screen calls "on paper", and on its reading too.
  With no reading, it has to pass on the expected light of its own baseline instead. A borrowed
  offset fails no home.
- A home that fails on paper shows that, whatever its baseline. One that fails only on its expected
  light shows "exp. LOW" or "exp. HIGH" as a failure, and its details say so and what it needs.
- The Light column, the dB to spare, the tightest home, the room and a suggestion's order of
  preference are worked out on paper.
- A choice is harmless if it takes no home out of the receiver's limits with the margin, or further
  out. That goes separately for each home's prediction, for the expected light of its own baseline,
  and for its reading, moved by as much as its prediction would be. It holds even for a home that
  fails on paper. `dark`, a borrowed offset, and the readings and baselines of other rows restrict
  nothing.
- A suggestion doesn't work to bring in a reading or expected light. `s` says that the splitters do
  well only if every home passes. If they all pass only on paper, it says, as a problem, how many
  fail on a reading or baseline.
- A suggestion may change any splitter, installed or not.
- Light exactly at a limit, after the margin, passes. Sums are exact, and are rounded down to two
  places only to be shown.
- A splitter's loss leaves out its splices and connectors, which are counted on the cables.
- A loss is impossible if it's more than 1 dB below what that output's share of the light alone
  costs, which is 10 dB for a tenth. The refusal names the splitter and the least loss that's
  allowed. A file with such a loss, or with no `tap_loss` for an uneven splitter, isn't opened and
  is left alone, even if this program saved it. An even splitter's `tap_loss` isn't used.
- Each output's loss is checked by itself, so a 50/50 that loses 2.1 dB on both legs is accepted.
- A 90/10 is a 10/90 with its legs swapped, and comes from the same stock. A 50/50 can't be
  turned round, even if its two losses differ: its tap leg always has the tap loss.
- A splitter that isn't in the stock list has typical losses, and a suggestion replaces it.
- The table may use more splitters than are in stock. The Stock page shows what's short.
- Rows are listed along the road, with what a tap leg feeds before what the main leg does.
- A change that would break rule 3 is refused. A file that breaks it isn't opened, and is left
  alone.
- Numbers are refused beyond 1,000 km, 10,000 splices or connectors in a cable, and 100 dB or dBm,
  so that sums can't overflow. A name can't be blank or hold a colon.
- `d` joins the cables on either side of the row, and refuses a row that feeds several. `D` deletes
  those too. Both first ask, naming the row, and any key but `y` just closes the question. A row
  that `d` can't delete is refused without asking. In the Reading column neither deletes, since
  `dark` is typed straight in there, as is `LOS`, which means the same.
- `d` on the Stock page doesn't ask. It takes the splitter off the list, and `u` brings it back.
- In the Name and Fed by columns, a capital of any alphabet, `D` included, begins an entry that
  replaces the cell.
- A choice from stock gives each splitter's row one that has outputs enough, either way round. No
  cable is moved.
- Where an even splitter becomes uneven, by typing or by a suggestion, its first branch takes the
  tap leg. Where a joint does, its branch stays on the main leg.
- Among harmless choices, a suggestion prefers these, in order:
  1. The most homes that pass.
  2. No change of size, where a 1:2 and an uneven splitter are the same size. Failing that, only
     boxes (1:3 and up) change size, and they stay even. Failing that, any splitter may go anywhere.
  3. The least shortfall at the home that's furthest out, in steps of 0.1 dB.
  4. The most room. No splitter is made larger just for that.
  5. The most light to spare at the tightest home, in steps of 0.1 dB.
  6. The table's own splitters: each one stays if putting it back does as well.
- A box may become a tap, or a tap a box, as a last resort when more homes pass: a 1:8 with two
  homes can become a 30/70, though its room is lost.
- The search doesn't work for a home that no choice could make pass, and only keeps it from getting
  worse. If the tightest home is one of those, or has no splitter on its way, 3 to 6 choose among a
  few good candidates and not among all.
- Only a limited stock can cut a search short, and that's said when more homes might have passed.
  With a limited stock, 3 to 5 are the best that's found within a limit of effort. Those searches
  for room and spare light needn't say that they gave up.
- A suggestion for 1,000 rows takes about a second at most, unless the margins leave a home almost
  no range to pass in. Then it may take half a minute.
- Once a suggestion is taken, another may follow it, since sizes and harm are judged against the
  table as it stands.
- `b` on the Network page makes baselines of the readings at the selected row and beyond it. Each
  replaces its row's old baseline, and stops being a reading. `dark`, and a home's reading that's
  outside the receiver's limits with the margin, stay as readings. Other rows keep their baselines.
- `x` there forgets the baselines at the selected row and beyond it.
- `b` and `x` first ask, as `d` does, with the row's name and the count, and `b` says how many of
  those readings are weak now. With nothing to keep or forget, they say so without asking. Each is
  one step to undo.
- A row with a baseline is expected to read that. When an edit on the Network page or a suggestion
  changes its prediction, its expected light moves by exactly as much. The baseline stays as it was
  measured, and follows a renamed row. Edits on the Budget and Stock pages move neither.
- A row's offset is its expected light less its prediction. A row with no baseline borrows one. If
  three or more rows beyond it have baselines, that's the median of their offsets, or the lower of
  the middle two. Otherwise it's its feeder's offset, own or borrowed, or zero at an OLT.
- A row with a baseline and no reading shows its expected light in the Reading column, in
  parentheses. Editing that cell edits only the reading. A row's details give its baseline and its
  expected light, or its expected light and that it's borrowed, unless it borrows zero.
- Baselines and their expected light are saved exactly. So that sums can't overflow, a file or a
  change that would put that light beyond 100 billion dBm either way is refused.
- A reading is weak or strong if it's off its expected light by more than the tolerance. `dark` is
  weak, unless the expected light is itself below the receiver's lower limit.
- Measured losses could explain a dark reading if those whose stretches begin upstream of it would
  take its expected light below that limit. Such a reading has no say in whether there's a break, or
  where. A dark reading that a break explains has no say in where a measured loss lies.
- A suspect explains the weak readings that are beyond its whole stretch. So part of a stretch may
  be upstream of a dark reading that it doesn't explain. Suspects are listed in the table's order,
  by where their stretches begin.
- A weak reading is listed to be measured again if one beyond it is normal or strong, or falls short
  by less than it does, by more than twice the tolerance. For this, `dark` falls short by as much as
  its expected light is above the receiver's lower limit, and a `dark` beyond counts for nothing.
  The listing names the reading beyond that falls least short. Of those that tie, it names the first
  in the table that has none of the others beyond it.
  The suspects are those that the readings give without the ones to be measured again.
- A baseline isn't a reading, so it clears no stretch.
- A message about a row says "expected" for "predicted" where the two differ at that row.
- A row's details and the help can be read in full at 80x24. Only a name that takes more than 12
  lines, which is about 900 letters, is cut short there.
- All of any explanation can be read at 80x24. One that doesn't fit says which key shows more.
- Readings stay when the table changes, until they're edited or cleared with `c` on the Suspects
  page. That leaves the baselines.
- A change is saved within about 200 ms, and before a search begins. A save that fails is shown and
  tried again. If another program has changed the file, it isn't overwritten.
- The screen stands still during a search, and keys wait for its end, Ctrl-C included. Closing the
  terminal or SIGTERM drops the search and those keys at once.
- A signal doesn't end the program until the last save is over, however long a slow disk or a
  stalled terminal holds that up.
- A plan that's still unsaved at the end goes to the first free name of FILE.unsaved-1,
  FILE.unsaved-2 and so on, and the message names it. It never replaces a file. Only if that fails
  too is the plan printed to standard output. Either way the exit code is 1, unless a signal ended
  the program. The new file is private to its owner (mode 600) from its creation, whatever FILE's
  mode.
- Undo goes back to when the program was started, and may use about 0.3 MB for each edit of 1,000
  rows.
