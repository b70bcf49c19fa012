# Notes

## Open questions about the spec
- **Are long sections that both runs share double joints, or missed welds?** The tallies can be the
  same either way. They count as missed welds unless they're dense enough to be a mix, as defined
  below. So rule 8 fails if each tool misses one weld in eight or more, at just the same spacing. If
  the runs are equally long, that takes about one in five.

## Rules that must always hold
1. Matched welds keep the same order in both runs, and no weld is matched twice.
2. A defect in replaced pipe is never paired with an older one, even by hand.
3. Every defect of both runs appears exactly once in the results.
4. Clock positions wrap around at twelve: 11:55 and 12:05 are ten minutes apart.
5. Unless `--pair` names them, two defects are paired only if they're at the same place, within the
   tolerances, once wheel slip is taken out.
6. A pair's change in depth is the newer depth less the older one.
7. A row that can't be understood stops the run. It's never skipped in silence.
8. Which welds a tool happened to miss doesn't shift the alignment of unchanged pipe.
9. Every pit that's due within the horizon is on the dig list once, and no other is. Rounding a rate
   or the years left never makes a pit look safer.
10. An older defect in replaced pipe is never on the dig list, and never affects a rate.
11. A lower limit, or a larger sizing, minimum rate or horizon, never takes a pit off the dig list.
12. Whenever there are results, every pair that `--pair` gave is in them.
13. The order of the `--pair` options makes no difference to the results.
14. Where both runs saw every weld of unchanged pipe, and agree on its lengths well within the
    tolerances, none of it is called replaced.
15. A steady slip within `--max-slip` doesn't shift unchanged pipe that has a pattern.

## Other rules
- Both runs go in the same direction. They may start and end at different places. They're refused if
  a pattern fits clearly better with one of them reversed, over at least ten welds and half a run.
- Replacement is inferred from the welds. Where they fit both a repair and a missed weld, the
  stretch counts as replaced, since a false pair hides more than a missing one.
- The pipe between two matched welds counts as replaced if its length changed by more than
  `--length-tolerance` plus `--max-slip`, or if each run has a weld there that the other lacks. So a
  severe slip, or neighbouring welds missed by different runs, shows as a replacement.
- Lengths agree well if they're within two thirds of `--length-tolerance` once the local slip is
  taken out, or five times the line's usual difference if that's more. Between two matched welds, so
  do three or more sections that are each within the whole tolerance, and any that are all out the
  same way by no more than the options allow.
- Up to three such sections may still join a replacement that starts with a nearly whole joint,
  since they could be new joints too. There, rule 2 outranks rule 14.
- Beside a replacement, and where the alignment ends though both runs go on, three stretches in a
  row have to agree closely once the local slip is taken out. That's within `--length-tolerance`, or
  six times the line's usual difference if that's more. Until they do, their welds go unmatched.
- A weld that's out by more than that from one of the three before it, and the same way from one of
  the three after it, has moved. Its sections count as replaced, wherever it is, and so does the
  pipe between two such welds that are within six sections. So one bad reading shows as a repair,
  and so do two slips that cancel within five sections.
- Welds that only one run has count as missed if the stretch is longer than 1.2 typical sections for
  one such weld, 2.2 for two, and so on. Otherwise it counts as replaced. The typical section is the
  median of the ten on each side in the older run.
- Pipe is even where most of fifty sections have one length, and neighbours usually differ by no
  more than the readings' scatter explains, and by at most 15 cm. There, a length that missed welds,
  scatter or a spell of slip would explain is no evidence of where the runs line up. It isn't even
  if, over most of such pipe, the runs agree on its small differences by more than luck.
- A mix of joints, such as whole and half ones, has a pattern and isn't even. A quarter of its
  sections differ by over 5% from the one before, and both runs show at least eight of those
  changes, or two fifths of its sections have lengths that missed welds wouldn't explain. With
  fewer, double joints are taken for missed welds in even pipe.
- For a mix to shift two runs that are equally long, 45% of its sections have to differ so.
- A landmark is a valve, an odd-length section, or a change from one length of pipe to another. Both
  runs have to put it within a tenth of a section of the same place.
- If each run lists just one valve, at the same place in its section, it's taken to be the same
  valve, whatever the odometers say.
- A section that's over 1.2 usual ones long may be a short one with a missed weld, so it doesn't
  overrule the odometers where missed welds would explain the difference.
- A lone odd section within a quarter of the usual length may be a sudden slip. With no other
  landmark, it doesn't part runs that start and end together, and there's a warning.
- Such a section, or a lone long one, doesn't shift even pipe that's in line with the next landmark,
  the runs' ends or the odometers' start. Failing that, it's used if it fits those itself or the
  line can't have kept its length. There's a warning unless both are so.
- If landmarks fit in several ways, the way that fits the most of them wins. To agree with the
  odometers counts as one more.
- While the lengths agree, one valve doesn't shift even pipe that another landmark has settled. Two
  do, and the change is put just before them.
- With no landmark beyond it, a repair in even pipe is taken to have kept the line's length if the
  welds after it are in line. There's a warning unless they're also in line with the next landmark,
  or with where the runs start or end.
- In even pipe, two plainly odd sections that only the newer run has, and that cancel within 100
  sections, are the ends of a repair.
- In even pipe, one section that's a little out is a repair's end, and not a slip, if only the newer
  run has it and a lone cut piece lies within 100 sections with no landmark between.
- Even pipe also gets the warning if its shared landmarks are outweighed by changes of length, by
  landmarks that only one run saw, or by repairs where the runs don't start and end together.
- Odd sections that one run has beyond the other's ends count against the odd sections that they
  share, since each was another chance to fit.
- The whole line gets the warning if even pipe at either end had to be guessed, unless the odometers
  bear the guess out at the start. That never causes a refusal.
- Pipe between two replacements that changed the line's length is counted as part of one
  replacement, unless it has a landmark or more pattern than chance would find there. That takes
  about ten sections if they vary by 25 cm.
- `--replaced` marks the whole of each stretch between matched welds that it reaches into.
- An alignment that could be chance is used, with the warning, only if it matches over half of the
  welds of the run that has fewer. Otherwise there are no results.
- So even pipe with no landmark has no results if its odometers overlap by under half. If they don't
  overlap at all, the runs are taken to cover the same pipe, with the warning.
- There's a warning too if no more than half of the welds are matched in the pipe that both runs
  went through. So a line that's mostly been replaced gets it.
- Among rival pits, the pairs with the least total squared separation win, where a pit left single
  counts as the furthest pair allowed. Depth plays no part, so that a small change is never
  favoured. So two loose pairs beat one exact pair: old pits at 5.00 and 5.28 m pair with new ones
  at 4.72 and 5.00 m, as a cluster that has shifted.
- Any increase in depth counts as growth. The tools' sizing error isn't taken off.
- Distances are rounded to a millimetre, depths to 0.01% and clock positions to a minute. A distance
  has to be within a billion metres of zero.
- A quote inside an unquoted cell, as in `6" pipe`, is refused, even in a column that isn't read.
- Two welds at one distance are refused, and so is a defect with a blank clock or depth.
- A quoted cell may have line breaks, but it's refused if it seems to hold a row of the tally.
- A decimal comma is accepted only between semicolons. A file that isn't UTF-8 is read as Latin-1.
- In CSV output, an id that a spreadsheet would run as a formula gets a leading `'`.
- A CSV row has all its cells in quotes if it has a negative number, such as an offset, or an id
  such as `B=2`. The options make no difference to that.
- A pair's rate and years left go by its newer depth, even if the older run read it as deeper.
- An older defect outside the alignment can be on the dig list though `--replaced` names its place,
  since its reason isn't `replaced_pipe`.
- Digs go by the weld and not by its id, so two welds with one id have a dig each.
- Of rows in a dig with the same distance and clock, the older run's come first.
- With `--csv` and any list but `digs`, `--years` and its options are checked and change nothing.
- A dig with no place comes last only among digs with the same years left that are as deep, so a
  deeper pit is never put off for having no place.
- The dig list uses the depth that the other lists show, so 67.454 counts as 67.45 and isn't rounded
  up. Adding 0.01 to `--sizing` covers that in the depth, though not in the rate.
- `--pair` looks only at defects, so a weld or a valve may share a defect's id. Spaces and case in
  its value count, but spaces around an id in a tally aren't part of it.
- For `--pair`, a newer defect outside the alignment is in replaced pipe even at the very end of a
  `--replaced` range. An older one has no place by that odometer, so no range stops its pair.
- An older defect whose id has a `=` can't be paired by hand.
- The ids in `--pair` are checked before the runs are aligned, and with every `--csv` list. Only one
  refusal is reported, and it's the same in any order of well-formed pairs.
