# Reviews

## 2027-01-09, at bfaa552
No bug was found. All of this was typed into the built program, on a terminal.

- **Suggestions.** On about 7,500 generated plans of up to four splitters, with baselines, readings,
  scarce stock and margins up to 10 dB, each home's light and verdict matched a separate model. No
  suggestion did harm, and none passed fewer homes than the best of every choice.
- **Edits.** About 680 runs of 150 random commands gave no panic, and undo always led back to the
  first plan's light. In 12 early runs, the screen and the file differed 0.3 s after the last key.
  That didn't recur when those were replayed, or in 430 later runs, so it may have been the machine.
- **Files.** Ones that were cut short, empty, doubled, nested or misspelled were refused. No edit
  was lost to a link, a file moved while in use, a missing folder, a second copy, four kinds of
  signal or a closed terminal. Names with quotes, accents and emoji read back.
- **Size.** On irregular roads, with three searches running at once, a suggestion took at most 0.7 s
  for 1,000 rows. For 9,700 it took up to 10 s, where README.md gives 2 to 3.

### For the owner to decide
README.md or NOTES.md allows each of these, but they could hurt a user. The worst is first. Cases
start from example.json.

1. **A suggestion ignores readings, so it can cut off a home that has one.** Wanjiru reads -24.5 and
   shows "reads LOW". `s` takes another 3.01 dB from it, which would leave -27.51, below the
   receiver's limit. The dialog says only that the readings will be out of date. Rule 5 says that no
   failing home gets worse, but NOTES.md's "harmless" leaves readings out. Should they count?
2. **An old reading hides "exp. LOW".** Wanjiru reads -22, that's kept, and it reads -22 again. Take
   the suggestion: 12 of 12 pass and Wanjiru shows "3.64 ok", though its details say to expect
   -25.01. It shows "exp. LOW" only after `c`. Without the second reading, `s` would protect it.
3. **A real change of launch power doesn't move expected light.** Keep -23.5 at Mutua, and lower the
   launch power from 3 to 1. It shows (-23.50) and "1.08 ok", but with a weaker OLT it would read
   -25.5. The ticket asks for this, and there's no way to say that the equipment changed.
4. **Correcting the table can hide a fault.** Keep -19.35 at Wanjiru, and correct its Meters to
   8080. It's now expected to read -21.35, so a new fault of 2 dB gives no finding.
5. **A borrowed offset fails no home.** Keep -13.86 at Church box. Mutua shows "3.08 ok", and its
   details say to expect -24.92.
6. **`s` can say that all is well while a home fails** (the open question in NOTES.md). Take the
   suggestion, keep -23.9 at Wanjiru, and set its Con to 3. It shows "exp. LOW", and `s` says "The
   splitters in the table do well."
7. **A search that's cut short may miss an easy gain.** On a generated tangle of 360 rows, with up
   to two spares of each splitter, it said that it was cut short and offered nothing. Typing one
   spare tap in harmed no home, and took those that pass from 13 to 17. Forty copies of the example
   with as few spares were searched to the end.
8. **Meter error can add a suspect, and two faults can look like one.** Let Kamau read -19.1. If 3
   dB is lost at Market box, and Wanjiru reads -19.75 and Otieno -20.96, each 0.6 dB off, Otieno's
   sound cable is blamed for 1.19 dB as well. If each of their own cables loses 3 dB (-20.35 and
   -20.36), only Market box and its cable are blamed.
9. **Rounding can make a verdict look wrong.** Keep -23.5 at Mutua, and set the margin to 3.501. Its
   details say that -23.50 is too dim, and that it needs "-23.50 to -11.51".
