# Notes

## Rules that must always hold
1. No breaker is rated below the load of its run, or above what its cable can carry after both heat
   and bundling.
2. Every breaker is listed in my table as coordinating with the one above it, and is rated no higher.
3. The voltage drop from the supply to any outlet is within my limit.
4. No run gets a size or a breaker that its row rules out, and what I specify excuses it from no other
   rule.
5. Nothing is guessed. Every figure comes from my tables. If one is missing, or a row that covers the
   run leaves its factor blank, or nothing fits, the run is named and I get no schedule.
6. I'm only told that nothing fits if no allowed choice of cables and breakers would do. A refusal
   names the runs at fault and no others, and its reasons and figures are true.
7. The deciding constraint is true: it's my fixed size, or what the next smaller cable would break.
8. A load that I write is never changed, and one that's added up for me gives the same answer as if I
   had written that figure in.
9. A row of factors is never ignored because its method is unknown.
10. No row of my files is silently lost inside another row's cell, unless ditto marks turn the whole
    file into a sound but wider table.
11. I'm warned of exactly the table rows that are out of order, and no warning changes a schedule or
    an exit code.
12. A fixed main costs the runs below it nothing but its own drop.

## Other rules
- Names of runs, breakers and methods are matched exactly, including case. Column names aren't.
- Several runs may be fed from the supply, and their breakers have nothing above to coordinate with.
  To coordinate with a main breaker, give it a run of length 0.
- A sum above 1,000,000 A is the same mistake as that figure written in, on the first such line of the
  file. The message goes on to give the run and the sum.
- Blank loads are looked at once the runs form a tree. The first on a run that feeds nothing is
  reported before any sum that's too large.
- The schedule lists each run before all that it feeds, with branches in the file's order.
- A blank capacity or drop in cables.csv stops every run of that method that allows its size, since
  the right size might be that one. The first such row is given. To say that a size isn't available,
  leave its row out.
- A row of cables.csv with a blank cell is still a size in the table. So a run that allows only that
  size is refused for the blank, and one whose minimum is just above it gets "minimum size".
- If no size is allowed, the refusal gives `fixed_size_mm2` if it's filled, and otherwise whichever of
  the minimum and the maximum are.
- A name in `allowed_breakers` that holds a control character is a mistake, as any other name is.
- Each listed breaker that breakers.csv lacks gets one line, in order of name. That run is also told
  that no breaker is rated for its load only if that's true of the whole table.
- A refusal for capacity says "no allowed cable" if that run has any of the three sizes filled.
- What a run's restriction costs in drop goes by its sizes alone, whatever they carry.
- Between breakers of the same rating, the first in breakers.csv that works is chosen.
- Every line number in a message is the file's own, counting blank lines and line breaks inside cells.
  A row of several lines goes by its first, and "there are no runs" gives the header's.
- Ditto marks can share a row among several cells, as `x,",z` above `",","` does. So the cells of a row
  that both begin and end with a comma or a line break are also taken together, and are refused if they
  then seem to hold a whole row.
- A carriage return by itself counts as a line break in a cell that seems to hold a whole row.
- A column that's read may only appear once. Extra columns may share a name.
- "Breaker raised to coordinate" is noted if the breaker is rated above the lowest allowed one that
  covers the load, unless the constraint is already "coordination".
- Since drops are rounded up, one may print just above a limit that has more than three decimals.
- "Voltage drop to" names the outlet with the most drop at or below the run, and the first in a tie.
- Problems come in three rounds: what each run lacks on its own, then coordination, then voltage
  drop. The first round that has any reports them together. A mistake in a file is reported alone.
- For coordination, the feeder is named, with each branch that rules out all of its breakers. The
  breakers that "suit" a branch are those that also coordinate with all below it. A branch that's
  reported itself isn't held against its feeder.
- For voltage drop, an outlet is named only if it's over the limit whichever allowed breakers are
  chosen, with the least drop that it can have. If outlets can meet the limit one at a time but not
  together, the lowest feeder of which that's true is named.
