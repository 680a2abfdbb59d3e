# Reviews

## 2027-01-09, at bfaa552
No bug was found. All of this was typed into the built program, on a terminal.

- **Suggestions.** On about 7,500 generated plans of up to four splitters, with baselines, readings,
  scarce stock and margins up to 10 dB, each home's light and verdict matched a separate model. No
  suggestion did harm, and none passed fewer homes than the best of every choice.
- **Edits.** About 680 runs of 150 random commands gave no panic, and undo always led back to the
  first plan's light. In 12 early runs, the screen and the file differed 0.3 s after the last key.
  That didn't recur when those were replayed, or in 430 later runs, so it may have been the machine.
- **Files.** Ones that were cut short, empty, doubled, nested or misspelled were refused. No edit
  was lost to a link, a file moved while in use, a missing folder, a second copy, four kinds of
  signal or a closed terminal. Names with quotes, accents and emoji read back.
- **Size.** On irregular roads, with three searches running at once, a suggestion took at most 0.7 s
  for 1,000 rows. For 9,700 it took up to 10 s, where README.md gives 2 to 3.

### For the owner to decide
README.md or NOTES.md allows each of these, but they could hurt a user. The worst is first. Cases
start from example.json.

1. **A suggestion ignores readings, so it can cut off a home that has one.** Wanjiru reads -24.5 and
   shows "reads LOW". `s` takes another 3.01 dB from it, which would leave -27.51, below the
   receiver's limit. The dialog says only that the readings will be out of date. Rule 5 says that no
   failing home gets worse, but NOTES.md's "harmless" leaves readings out. Should they count?
2. **An old reading hides "exp. LOW".** Wanjiru reads -22, that's kept, and it reads -22 again. Take
   the suggestion: 12 of 12 pass and Wanjiru shows "3.64 ok", though its details say to expect
   -25.01. It shows "exp. LOW" only after `c`. Without the second reading, `s` would protect it.
3. **A real change of launch power doesn't move expected light.** Keep -23.5 at Mutua, and lower the
   launch power from 3 to 1. It shows (-23.50) and "1.08 ok", but with a weaker OLT it would read
   -25.5. The ticket asks for this, and there's no way to say that the equipment changed.
4. **Correcting the table can hide a fault.** Keep -19.35 at Wanjiru, and correct its Meters to
   8080. It's now expected to read -21.35, so a new fault of 2 dB gives no finding.
5. **A borrowed offset fails no home.** Keep -13.86 at Church box. Mutua shows "3.08 ok", and its
   details say to expect -24.92.
6. **`s` can say that all is well while a home fails** (the open question in NOTES.md). Take the
   suggestion, keep -23.9 at Wanjiru, and set its Con to 3. It shows "exp. LOW", and `s` says "The
   splitters in the table do well."
7. **A search that's cut short may miss an easy gain.** On a generated tangle of 360 rows, with up
   to two spares of each splitter, it said that it was cut short and offered nothing. Typing one
   spare tap in harmed no home, and took those that pass from 13 to 17. Forty copies of the example
   with as few spares were searched to the end.
8. **Meter error can add a suspect, and two faults can look like one.** Let Kamau read -19.1. If 3
   dB is lost at Market box, and Wanjiru reads -19.75 and Otieno -20.96, each 0.6 dB off, Otieno's
   sound cable is blamed for 1.19 dB as well. If each of their own cables loses 3 dB (-20.35 and
   -20.36), only Market box and its cable are blamed.
9. **Rounding can make a verdict look wrong.** Keep -23.5 at Mutua, and set the margin to 3.501. Its
   details say that -23.50 is too dim, and that it needs "-23.50 to -11.51".

## 2027-01-09, at af736f0
Three bugs were found. This review looked where the last one didn't, and all of it was typed into
the built program, on a terminal.

- **Suspects.** 2,000 plans had one to three planted faults and breaks, read as receivers would. The
  losses added up to within the tolerance, and no weak reading was left out. 34 showed bug 2.
- **Ending while busy.** A signal, a closed terminal and Ctrl-C during a search, and Ctrl-Z just
  after an edit. That found bug 1.
- **Suggestions, taken again and again.** On 4,000 plans with odd ratios, sizes and datasheet
  losses, each one improved on a table that was in stock, and none led in a circle. On the 2,300
  smallest, no choice of the same sizes passed more homes, had more room at the same shortfall, or
  left more to spare with all passing. 600 long roads, with up to 50 ratios in stock, took at most
  1.3 s.
- **Input and files.** Odd numbers and ratios, huge counts of stock, pasted text, a click, a held
  key, small screens, a byte order mark, CRLF, UTF-16 and a file name of 255 bytes gave no bug.
- **Size.** With a reading at each of 10,000 rows, even in one chain, an edit took at most 0.3 s.

### Bugs, worst first
1. **Closing the terminal during a long search loses unsaved work.**
   - Input: a plan of 966 rows, with a margin of 9.5. It has six OLTs, each feeding a chain of 80
     20/80s on cables of 100, 107, 114 m and so on, and a home on 100 m at each tap. `s` takes 15 s
     there. Open it, and add a blank line to the file from outside. Set a row's Meters to 4321, and
     wait for "Not saved: another program has changed the file". Press `s`, and close the terminal.
   - Right: the plan goes to FILE.unsaved-1, as it does without the `s`. README.md and NOTES.md say
     that of any plan that's still unsaved at the end.
   - Seen: the program ends 5 s later, FILE doesn't have the edit, and there's no other file.
   - No failed save is needed. Leave the file alone, press `s` 0.1 s after the edit's Enter, and
     close the terminal or send SIGTERM. The table showed 4321, but it's never saved, though NOTES.md
     says within about 200 ms. SIGTERM prints "stopped: the grace period after a signal ran out",
     and no plan. Both losses also happen at the usual margin, with 120 such chains of 40 taps.
2. **A dark home that a known loss explains is blamed on a break, and that clears the cut cable.**
   - Input: example.json, where 3 dB is lost before Bridge, and Mwangi's own cable is cut. Bridge
     reads -7.39, and Mwangi `dark`. The suspects are rightly "3.00 dB lost between OLT and Bridge"
     and "All light lost between Bridge and Mwangi". Now Kiprop reads `dark` too.
   - Right: the break's stretch stays, and it explains only Mwangi. The 3 dB takes Kiprop from
     -24.94 to -27.94, below the receiver's -27, so it's dark with or without a break. NOTES.md says
     that such a reading is "put down to the suspects upstream, and to no break".
   - Seen: "All light lost between Bridge and Dairy (2 weak readings)", which "explains the weak
     readings at Kiprop, Mwangi". Ridge box and Mwangi lose their `?`. So one more true reading sends
     the crew to sound cable, 2.75 km short of Mwangi.
   - The test "a break beyond a fault is found just when a receiver would otherwise have had light"
     has expected this answer since e3dc7aa, because a break at the fork would read the same. So
     would one anywhere from there to Mwangi, and those places are left out.
3. **On a tie, "Measure again" can name the wrong row.** This one is small.
   - Input: example.json. Market reads -3, Market box -6.295 and Wanjiru -17.345. The last two fall
     short by exactly nothing, as any readings that equal their baselines do.
   - Right: "Measure Market again (Market box disagrees)". NOTES.md says that it names "the first of
     those in the table".
   - Seen: "Measure Market again (Wanjiru disagrees)".

### For the owner to decide
These are besides the nine above, and the worst is first.

1. **A break on one branch moves the blame for a loss on another.** In example.json, Wanjiru's own
   cable loses 3 dB (-20.35), and Mwangi's is cut (`dark`). The loss is put "between OLT and Market",
   and Wanjiru's cable is on no stretch, though darkness says nothing of how much was lost before
   the break. README.md warns only of two faults that are reported as one.
2. **A long search can't be stopped, and shows no sign of life.** On bug 1's plan, the screen stood
   still for 16 s, and Esc and Ctrl-C did nothing until then. That invites closing the terminal.
3. **Ctrl-Z within 200 ms of an edit leaves it unsaved** until `fg`, or until the terminal closes.
4. **Long names hide what matters at 80 columns.** Rename Market to "Kiambu Road market", and both
   its legs show as "Kiambu Road ma…" under Fed by, with no ":tap". At a row whose name has 66
   letters, a reading can't be seen while it's typed.
