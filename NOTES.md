# Notes

## Open questions about the spec
- **Does a feeder's load include its branches?** We take each run's load as the whole design current
  in that run, and never add loads up, since only the engineer knows the diversity.
- **Does "cables bundled with it" count the run itself?** We say no, so a cable on its own has 0.
  Printed tables usually count it, so they have to be typed in with one taken off each count.
- **What about a temperature or a count between two rows of a table?** Interpolating or taking the
  next row would be a guess, so the run is refused. A row can state a range to cover it.
- **May a factor be above 1?** The spec says that factors shrink capacity, but printed tables go
  above 1 for cold surroundings. We accept up to 2 for temperature and up to 1 for grouping, so that
  87 typed for 0.87 is refused.

## Rules that must always hold
1. No breaker is rated below the load of its run.
2. No breaker is rated above what its cable can carry after both heat and bundling.
3. Every breaker is listed in my table as coordinating with the one above it.
4. The voltage drop from the supply to any outlet is within my limit.
5. Nothing is guessed. Every figure comes from my tables, and if one is missing or nothing fits, the
   run is named and I get no schedule.
6. I'm only told that nothing fits if no choice of cables and breakers would do.
7. The deciding constraint is true: it's what the next smaller cable would break.
