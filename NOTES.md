# Notes

## Open questions
None.

## Rules that always hold
1. A home passes only if its light lies between the receiver's lower and upper limits, with the
   chosen margin to spare on both sides. A home with a baseline and no reading never passes while
   its expected light is outside them.
2. The light shown for a row is what was launched, less every loss on the way to it, as the table
   stands now.
3. No splitter feeds more branches than it has outputs, every row leads back to a transmitter, and
   no splitter has an impossible loss. A change that would break this is refused. A file that breaks
   it isn't opened and is left alone, even if this program saved it.
4. The whole of a suspect stretch is upstream of every weak reading that it's said to explain, and
   none of it is upstream of a normal or strong reading. It's never said to explain a reading that
   one beyond it contradicts. Every weak reading is either explained or listed to be measured again.
5. Readings are judged against expected light, which with no baselines is the prediction. So a
   reading that equals its row's baseline is never weak or strong, so long as no edit on the Network
   page or suggestion has since moved that row's prediction.
6. Baselines never change a row's light or the room, and keeping them never changes whether a home
   passes. A baseline never makes a home pass.
7. A suggestion changes only splitters and their legs, uses only splitters that are in stock, and is
   harmless. That means that it takes no home's prediction, own expected light or reading out of the
   limits with the margin, or further out, even if that home fails on paper. Expected light follows
   it, as it does any change to the road. Readings stay as typed.
8. Unless it says that it was cut short, no harmless choice from stock lets more homes pass on paper
   than the suggestion, or than the table when nothing is suggested.
9. Undo and redo apart, no row is deleted unless the planner confirms it.
10. A saved plan is never lost: not to a crash, a refused edit or a second copy of the program. It
    opens with just the rows that its file has. Nor does closing the terminal, Ctrl-C or SIGTERM
    lose an edit that the table showed, whatever the program is doing, so long as a file can be
    written.

## Other rules
### Light and stock
- Only the downstream direction is budgeted, and room leaves out a transmitter's cap on customers.
- A splitter's loss leaves out its splices and connectors, which are counted on the cables.
- A loss is impossible if it's more than 1 dB below what that output's share of the light alone
  costs, which is 10 dB for a tenth. Each output is checked by itself, so a 50/50 that loses 2.1 dB
  on both legs is accepted. The refusal names the splitter and the least loss that's allowed. A file
  has to give an uneven splitter's `tap_loss`, and an even one's isn't used.
- A 90/10 is a 10/90 with its legs swapped, and comes from the same stock. A 50/50 can't be turned
  round, even if its two losses differ: its tap leg always has the tap loss.
- A count in the stock includes those in the table, so taking a suggestion doesn't change it. The
  table may use more than that, and the Stock page shows what's short.
- A splitter that isn't in the stock list has typical losses, and a suggestion replaces it.
- `d` on the Stock page doesn't ask. It takes the splitter off the list, and `u` brings it back.

### The table
- Rows are listed along the road, with what a tap leg feeds before what the main leg does.
- Numbers are refused beyond 1,000 km, 10,000 splices or connectors in a cable, and 100 dB or dBm,
  so that sums can't overflow. So is a file or a change that would put expected light beyond 100
  billion dBm either way. A name can't be blank or hold a colon.
- Where an even splitter becomes uneven, by typing or by a suggestion, its first branch takes the
  tap leg. Where a joint does, its branch stays on the main leg.
- `d` joins the cables on either side of the row, and refuses a row that feeds several. `D` deletes
  those too.
- `d`, `D`, `b` and `x` first ask, naming the row, and `b` and `x` give the count. Any key but `y`
  just closes the question, though one with Ctrl leaves it open. If there's nothing that they can
  do, they say so without asking. Each is one step to undo.
- In the Reading column, `d` and `D` don't delete, since `dark` is typed straight in there, as is
  `LOS`, which means the same. In the Name and Fed by columns, a capital of any alphabet, `D`
  included, begins an entry that replaces the cell.
- A row's details, the help and any explanation can be read in full at 80x24. An explanation that
  doesn't fit says which key shows more. Only a name that takes more than 12 lines of the details,
  which is about 900 letters, is cut short.

### Suggestions
- A choice from stock gives each splitter's row, installed or not, one that has outputs enough,
  either way round. No cable is moved. A borrowed offset, and the readings and baselines of rows
  that aren't homes, restrict nothing.
- Among harmless choices, a suggestion prefers these, in order, all on paper:
  1. The most homes that pass.
  2. No change of size, where a 1:2 and an uneven splitter are the same size. Failing that, only
     boxes (1:3 and up) change size, and they stay even. Failing that, any splitter may go anywhere,
     so a 1:8 with two homes can become a 30/70, though its room is lost.
  3. The home that's furthest out being the least far out, in steps of 0.1 dB.
  4. The most room. No splitter is made larger just for that.
  5. The most light to spare at the tightest home, in steps of 0.1 dB.
  6. The table's own splitters: each one stays if putting it back does as well.
- The search doesn't work for a home that no choice could make pass, and only keeps it from getting
  worse. If the tightest home is one of those, or has no splitter on its way, 3 to 6 choose among a
  few good candidates and not among all.
- Only a limited stock can cut a search short. With one, 3 to 5 are the best that's found within a
  limit of effort.
- Once a suggestion is taken, another may follow it, since sizes and harm are judged against the
  table as it stands.
- If there's nothing to suggest, and every home passes on paper but some fail on a reading or
  baseline, `s` says how many, as a problem.

### Baselines
- Each reading that `b` keeps replaces its row's old baseline, and stops being a reading. Other rows
  keep their baselines.
- A baseline follows a renamed row, and it and its expected light are saved exactly.
- A row's offset is its expected light less its prediction. Where a row borrows the median of an
  even number, that's the lower of the middle two. Where it borrows from its feeder, that offset may
  itself be borrowed, and an OLT, which has no feeder, takes zero.
- The Reading column shows a baseline's expected light only while the row has no reading, and
  editing that cell edits only the reading.
- A row's details give its baseline and its expected light, or its expected light and that it's
  borrowed, unless it borrows zero. If a home fails only on its expected light, that's shown as a
  failure, and its details say so and what it needs.
- A message about a row says "expected" for "predicted" where the two differ at that row.

### Readings and suspects
- Readings stay when the table changes, until they're edited or cleared.
- A reading is weak or strong if it's off its expected light by more than the tolerance. `dark` is
  weak, unless the expected light is itself below the receiver's lower limit.
- A weak reading is contradicted, and listed to be measured again, if one beyond it is normal or
  strong, or falls short by less than it does, by more than twice the tolerance. For this, `dark`
  falls short by as much as its expected light is above the receiver's lower limit, and a `dark`
  beyond counts for nothing. The suspects are those that the other readings give.
- "Measure again" names the reading beyond that falls least short. Of those that tie, it names the
  first in the table that has none of the others beyond it.
- Measured losses could explain a dark reading if those whose stretches begin upstream of it would
  take its expected light below the lower limit. Such a reading has no say in whether there's a
  break, or where. A dark reading that a break explains has no say in where a measured loss lies.
- A suspect explains the weak readings that are beyond its whole stretch. So part of a stretch may
  be upstream of a dark reading that it doesn't explain.
- Suspects are listed first, by where their stretches begin in the table. Strong readings and those
  to be measured again follow, in the table's order.

### Saving
- A change is saved within about 200 ms, and before a search begins. A save that fails is shown and
  tried again. If another program has changed the file, it isn't overwritten.
- Keys that are typed during a search wait for its end, and closing the terminal or SIGTERM drops
  them. A signal doesn't end the program until the last save is over, however long a slow disk or a
  stalled terminal holds that up.
- A plan that's still unsaved at the end goes to the first free name of FILE.unsaved-1,
  FILE.unsaved-2 and so on, and the message names it. That file has mode 600, whatever FILE's mode.
  If it fails too, the plan is printed to standard output. Either way the exit code is 1, unless a
  signal ended the program.
