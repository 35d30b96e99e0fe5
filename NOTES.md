# Notes

## Open questions about the spec
- **Should a pair be refused if its downstream breaker is rated higher?** We take the table at its
  word. So with the two headings of coordination.csv swapped, the example's tables put a 5 A lamp on
  a 63 A breaker below a 32 A main, with no warning. It could be refused, or warned of.
- **Should a blank factor for one method override a `*` row?** We count the blank row as no row, so
  the run gets the `*` factor, with no warning. If the blank stands for a printed table's dash, "not
  at this temperature", the run should be refused. A row whose method is misspelled is passed over
  in the same way, where it would otherwise have been reported as a conflict.
- **Does a feeder's load include its branches?** We take each run's load as the whole design current
  in that run, and never add loads up, since only the engineer knows the diversity. So a feeder
  entered as 20 A above ten branches of 16 A gets no warning, and its drop is worked out for 20 A.
- **Does "cables bundled with it" count the run itself?** We say no, so a cable on its own has 0.
  Printed tables usually count it, so they have to be typed in with one taken off each count.
- **What about a temperature or a count between two rows of a table?** Interpolating or taking the
  next row would be a guess, so the run is refused. A row can state a range to cover it.
- **May a factor be above 1?** The spec says that factors shrink capacity, but printed tables go
  above 1 for cold surroundings. We accept up to 2 for temperature and up to 1 for grouping, so that
  87 typed for 0.87 is refused.
- **Should a feeder's breaker be chosen to spare its branches?** We take the lowest that works, and
  the first listed in a tie, even if that puts a 5 A branch on 32 A where another would allow 6 A.
- **Does the least copper matter on long chains of runs?** We trade it for speed, and README.md says
  by how much. Keeping more combinations would take more time and memory.
- **Is `--csv` for spreadsheets or for programs?** It's a bit of each. A name that could run as a
  formula gets a `'` in front, so `-W1` comes out as `'-W1`. But names such as `1.10` and `01` are
  left as they are, and a spreadsheet may read them as numbers.
- **May a table be a link to a file outside its folder?** We say no, so that a folder from someone
  else can't reach other files. The message is just "access is denied". The folder may be a link.

## Rules that must always hold
1. No breaker is rated below the load of its run.
2. No breaker is rated above what its cable can carry after both heat and bundling.
3. Every breaker is listed in my table as coordinating with the one above it.
4. The voltage drop from the supply to any outlet is within my limit.
5. Nothing is guessed. Every figure comes from my tables, and if one is missing or nothing fits, the
   run is named and I get no schedule.
6. I'm only told that nothing fits if no choice of cables and breakers would do.
7. The deciding constraint is true: it's what the next smaller cable would break.
8. A refusal names the runs at fault and no others, and its reasons and figures are true.

## Other rules
- Names of runs, breakers and methods are matched exactly, including case. Column names aren't.
- Several runs may be fed from the supply, and their breakers have nothing above to coordinate with.
  To coordinate with a main breaker, give it a run of length 0.
- A length or a load may be 0.
- The schedule lists each run before all that it feeds, with branches in the file's order.
- A blank capacity or drop in cables.csv stops every run of that method, since the right size might
  be that one. To say that a size isn't available, leave its row out.
- Between breakers of the same rating, the first in breakers.csv that works is chosen.
- A larger size needn't have more capacity or less drop. The table is taken at its word.
- A column that's read may only appear once. Extra columns may share a name.
- "Breaker raised to coordinate" is noted if the breaker is rated above the lowest that covers the
  load, unless the constraint is already "coordination".
- Since drops are rounded up, one may print just above a limit that has more than three decimals.
- "Voltage drop to" names the outlet with the most drop at or below the run, and the first in a tie.
- A feeder with less load than one of its branches gets a warning, and is still sized as given.
- Problems come in three rounds: what each run lacks on its own, then coordination, then voltage
  drop. The first round that has any reports them together. A mistake in a file is reported alone.
- For coordination, the feeder is named, with each branch that rules out all of its breakers. The
  breakers that "suit" a branch are those that also coordinate with all below it. A branch that's
  reported itself isn't held against its feeder.
- For voltage drop, an outlet is named only if it's over the limit whichever breakers are chosen,
  with the least drop that it can have. If outlets can meet the limit one at a time but not together,
  the lowest feeder of which that's true is named.
