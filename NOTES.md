# Notes

## Open questions
- **Which direction is budgeted?** The spec speaks of light reaching each home, so only the
  downstream direction is worked out. Upstream light has another wavelength and other limits.
- **What is room for more customers?** Here it's the number of free outputs at which one more home,
  on a usual drop cable, would pass. A transmitter's own cap on customers isn't counted.
- **Does stock include the splitters in the table?** Here it does. A count is all that the plan may
  use of that splitter, so taking a suggestion doesn't change it.
- **Is a home's light the prediction or the reading?** Here it has to pass on both. Suggestions and
  room go by predictions alone, which the screen calls "on paper".
- **Should a suggestion leave installed splitters alone?** The table doesn't say which are
  installed, so any may be changed.

## Rules that always hold
1. A home passes only if its light lies between the receiver's lower and upper limits, with the
   chosen margin to spare on both sides.
2. The light shown for a row is what was launched, less every loss on the way to it, as the table
   stands now.
3. No splitter feeds more branches than it has outputs, and every row leads back to a transmitter.
4. A suspect stretch is upstream of every weak reading that it's said to explain.
5. A suggestion uses only splitters that are in stock, and never makes a passing home fail or a
   failing home worse.
6. A saved plan is never lost: not to a crash, a refused edit or a second copy of the program.

## Other rules
- Light exactly at a limit, after the margin, passes. Sums are exact, and are rounded down to two
  places only to be shown.
- A splitter's loss leaves out its splices and connectors, which are counted on the cables.
- A 90/10 is a 10/90 with its legs swapped, and comes from the same stock.
- A splitter that isn't in the stock list has typical losses, and a suggestion replaces it.
- The table may use more splitters than are in stock. The Stock page shows what's short.
- Rows are listed along the road, with what a tap leg feeds before what the main leg does.
- A change that would break rule 3 is refused. A file that breaks it isn't opened, and is left alone.
- Numbers are refused beyond 1,000 km, 10,000 splices or connectors in a cable, and 100 dB or dBm,
  so that sums can't overflow. A name can't be blank or hold a colon.
- `d` joins the cables on either side of the row, and refuses a row that feeds several. `D` deletes
  those too, after asking.
- A suggestion aims for the fewest failing homes, then the most room, and then the most light to
  spare at the tightest home, in steps of 0.1 dB. If some choice lets every home pass, it finds one,
  unless it says that it was cut short. Beyond that it's the best of a few searches.
- A 1:2 and an uneven splitter can replace each other. Larger splitters are resized only in a
  suggestion that makes more homes pass that way, or if the stock leaves no other choice.
- A reading is weak or strong if it's off by more than the tolerance. `dark` is weak, unless the
  prediction is itself below the receiver's lower limit.
- No stretch is blamed if a normal or strong reading lies beyond it. A weak reading that's
  contradicted in that way is listed to be measured again.
- Readings stay when the table changes, until they're edited or cleared with `c` on the Suspects page.
- A change is saved within about 200 ms. A save that fails is shown and tried again. If another
  program has changed the file, it isn't overwritten. A plan that's still unsaved at the end is
  printed to standard output, and the exit code is 1.
- Undo goes back to when the program was started.
