# Notes

## Open questions about the spec
- **The tally's layout isn't given.** README.md describes the one that was chosen.
- **Nothing in a tally says that pipe was replaced,** so it's inferred from the welds. Where the
  welds fit both a repair and a missed weld, the stretch counts as replaced, since a false pair
  hides more than a missing one.
- **Is a defect in replaced pipe new or unmatched?** The newer run's is listed as new and the older
  run's as unmatched, each with the reason `replaced_pipe`.

## Rules that must always hold
1. Matched welds keep the same order in both runs, and no weld is matched twice.
2. A defect in replaced pipe is never paired with an older one.
3. Every defect of both runs appears exactly once in the results.
4. Clock positions wrap around at twelve: 11:55 and 12:05 are ten minutes apart.
5. Two defects are paired only if they're at the same place, within the tolerances, once wheel slip
   is taken out.
6. A pair's change in depth is the newer depth less the older one.
7. A row that can't be understood stops the run. It's never skipped in silence.
