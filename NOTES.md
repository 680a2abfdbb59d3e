# Notes

## Open questions
- **Which direction is budgeted?** The spec speaks of light reaching each home, so only the
  downstream direction is worked out. Upstream light has another wavelength and other limits.
- **What is room for more customers?** Here it's the number of free outputs at which one more home,
  on a usual drop cable, would pass. A transmitter's own cap on customers isn't counted.
- **Does stock include the splitters in the table?** Here it does. A count is all that the plan may
  use of that splitter, so taking a suggestion doesn't change it.

## Rules that always hold
1. A home passes only if its light lies between the receiver's lower and upper limits, with the
   chosen margin to spare on both sides.
2. The light shown for a row is what was launched, less every loss on the way to it, as the table
   stands now.
3. No splitter feeds more branches than it has outputs, and every row leads back to a transmitter.
4. A suspect stretch is upstream of every weak reading that it's said to explain.
5. A suggestion uses only splitters that are in stock, and never makes a passing home fail or a
   failing home worse.
6. A saved plan is never lost: not to a crash, a refused edit or a second copy of the program.
