# Notes

## Open questions about the spec
- **The tally's layout isn't given.** README.md describes the one that was chosen.
- **Nothing in a tally says that pipe was replaced,** so it's inferred from the welds. Where the
  welds fit both a repair and a missed weld, the stretch counts as replaced, since a false pair
  hides more than a missing one.
- **Is a defect in replaced pipe new or unmatched?** The newer run's is listed as new and the older
  run's as unmatched, each with the reason `replaced_pipe`.

## Rules that must always hold
1. Matched welds keep the same order in both runs, and no weld is matched twice.
2. A defect in replaced pipe is never paired with an older one.
3. Every defect of both runs appears exactly once in the results.
4. Clock positions wrap around at twelve: 11:55 and 12:05 are ten minutes apart.
5. Two defects are paired only if they're at the same place, within the tolerances, once wheel slip
   is taken out.
6. A pair's change in depth is the newer depth less the older one.
7. A row that can't be understood stops the run. It's never skipped in silence.

## Other rules
- Both runs go in the same direction. They may start and end at different places.
- The pipe between two matched welds counts as replaced if its length changed by more than
  `--length-tolerance` plus `--max-slip`, or if each run has a weld there that the other lacks. So a
  severe slip, or neighbouring welds missed by different runs, shows as a replacement.
- Welds that only one run has count as missed if the stretch is longer than 1.2 typical sections for
  one such weld, 2.2 for two, and so on. Otherwise it counts as replaced. The typical section is the
  median of the ten on each side in the older run.
- Pipe with no pattern, between two replacements that changed the line's length, is counted as part
  of one replacement.
- `--replaced` marks the whole of each stretch between matched welds that it reaches into.
- An alignment that could be chance is used, with the warning, only if it matches over half of the
  welds of the run that has fewer. Otherwise there are no results.
- Among rival pits, the pairs with the least total squared separation win. Depth plays no part, so
  that a small change is never favoured.
- Any increase in depth counts as growth. The tools' sizing error isn't taken off.
- Distances are rounded to a millimetre, depths to 0.01% and clock positions to a minute. A distance
  has to be within a billion metres of zero.
- Two welds at one distance are refused, and so is a defect with a blank clock or depth.
- A decimal comma is accepted only between semicolons. A file that isn't UTF-8 is read as Latin-1.
- In CSV output, an id that a spreadsheet would run as a formula gets a leading `'`.
