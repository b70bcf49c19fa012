# Notes

## Rules that must always hold
1. Matched welds keep the same order in both runs, and no weld is matched twice.
2. A defect in replaced pipe is never paired with an older one, even by hand.
3. Every defect of both runs appears exactly once in the results.
4. Clock positions wrap around at twelve: 11:55 and 12:05 are ten minutes apart.
5. Unless `--pair` names them, two defects are paired only if they're at the same place, within the
   tolerances, once wheel slip is taken out.
6. A pair's change in depth is the newer depth less the older one.
7. A row that can't be understood stops the run. It's never skipped in silence.
8. Which welds a tool happened to miss doesn't shift the alignment of unchanged pipe, unless so
   many fall alike in both runs that they pass for a mix of joints.
9. Every pit that's due within the horizon is on the dig list once, and no other is. Rounding a rate
   or the years left never makes a pit look safer.
10. An older defect in replaced pipe is never on the dig list, and never affects a rate.
11. A lower limit, or a larger sizing, minimum rate or horizon, never takes a pit off the dig list.
12. Whenever there are results, every pair that `--pair` gave is in them.
13. The order of the `--pair` options makes no difference to the results.
14. Where both runs saw every weld of unchanged pipe, and agree on its lengths well within the
    tolerances, none of it is called replaced.
15. A steady slip within `--max-slip` doesn't shift unchanged pipe that has a pattern.

## Other rules
### Reading tallies
- Distances are rounded to a millimetre, depths to 0.01% and clock positions to a minute. A distance
  has to be within a billion metres of zero.
- Two welds at one distance are refused, and so is a defect with a blank clock or depth.
- A quote inside an unquoted cell, as in `6" pipe`, is refused, even in a column that isn't read. A
  quoted cell may have line breaks, but it's refused if it seems to hold a row of the tally.
- A decimal comma is accepted only between semicolons. A file that isn't UTF-8 is read as Latin-1.

### Warning and refusing
- The runs may start and end at different places. They're refused if a pattern fits clearly better
  with one of them reversed, over at least ten welds and half a run.
- An alignment gets the warning in three cases. In the first it's refused instead, unless it matches
  over half of the welds of the run that has fewer.
  - It could be chance. In even pipe, that's when it has no shared landmarks, or they're outweighed
    by changes of length, by landmarks that only one run saw, or by repairs where the runs don't
    start and end together. Odd sections that one run has beyond the other's ends count against the
    shared ones too, since each was another chance to fit.
  - Even pipe had to be guessed. That's at either end of the line, unless the odometers bear the
    guess out at the start, or at a lone odd section or a repair, as under Even pipe below.
  - No more than half of the welds are matched in the pipe that both runs went through, as on a line
    that's mostly been replaced.

### Replaced pipe
- Where the welds fit both a repair and a missed weld, the stretch counts as replaced, since a false
  pair hides more than a missing one. So a severe slip, or neighbouring welds missed by different
  runs, shows as a replacement.
- A stretch's length may change by `--length-tolerance` plus `--max-slip`. Welds that only one run
  has there count as missed if it's longer than 1.2 typical sections for one such weld, 2.2 for two,
  and so on. Otherwise it counts as replaced. The typical section is the median of the ten on each
  side in the older run.
- For rule 14, lengths agree well if they're within two thirds of `--length-tolerance` once the
  local slip is taken out, or five times the line's usual difference if that's more. Between two
  matched welds, so do three or more sections that are each within the whole tolerance, and any that
  are all out the same way by no more than the options allow. But up to three such sections may join
  a replacement that starts with a nearly whole joint, since they could be new joints too. There,
  rule 2 outranks rule 14.
- Beside a replacement, and where the alignment ends though both runs go on, three stretches in a
  row have to agree closely once the local slip is taken out. That's within `--length-tolerance`, or
  six times the line's usual difference if that's more. Until they do, their welds go unmatched.
- A weld that's out by more than that from one of the three before it, and the same way from one of
  the three after it, has moved. Its sections count as replaced, wherever it is, and so does the
  pipe between two such welds that are within six sections. So one bad reading shows as a repair,
  and so do two slips that cancel within five sections.
- Pipe between two replacements that changed the line's length is counted as part of one
  replacement, unless it has a landmark or more pattern than chance would find there. That takes
  about ten sections if they vary by 25 cm.

### Even pipe
- Pipe is even where most of fifty sections have one length, and neighbours usually differ by no
  more than the readings' scatter explains, and by at most 15 cm. There, a length that a spell of
  slip would explain is no evidence of where the runs line up. It isn't even if, over most of such
  pipe, the runs agree on its small differences by more than luck.
- Joints are dense enough to be a mix if a quarter of the sections differ by over 5% from the one
  before, and either both runs show at least eight of those changes, or two fifths of the sections
  have lengths that missed welds wouldn't explain. For a mix to shift two runs that are equally
  long, 45% of its sections have to differ so.
- A change from one length of pipe to another is a landmark too. Both runs have to put a landmark
  within a tenth of a section of the same place.
- If landmarks fit in several ways, the way that fits the most of them wins. To agree with the
  odometers counts as one more. If each run lists just one valve, at the same place in its section,
  it's taken to be the same valve, whatever the odometers say.
- While the lengths agree, it takes two valves to shift even pipe that another landmark has settled,
  and the change is put just before them. But among evenly spaced valves, some of which a tool
  missed, one can be enough, since a valve that's already in line may count as the second.
- A lone odd section is a weak landmark if it may be the tool's doing. One that's within a quarter
  of the usual length may be a sudden slip, and one that's over 1.2 times as long may be a short one
  with a missed weld.
  - With no other landmark, a possible slip doesn't part runs that start and end together, and
    there's a warning. A long section doesn't overrule the odometers where missed welds would
    explain the difference.
  - Neither shifts pipe that's in line with the next landmark, the runs' ends or the odometers'
    start. Failing that, it's used if it fits those itself or the line can't have kept its length.
    There's a warning unless both are so.
- With no landmark, odometers that overlap by under half give no results. If they don't overlap at
  all, the runs are taken to cover the same pipe, with the warning.
- With no landmark beyond it, a repair is taken to have kept the line's length if the welds after it
  are in line. There's a warning unless they're also in line with the next landmark, or with where
  the runs start or end.
- A section that's a little out in the newer run alone is a repair's end, and not a slip, if the
  other end lies within 100 sections with no landmark between. That's a lone cut piece, or a second
  such section, if the two are plainly odd and cancel.

### Pairs
- Among rival pits, the pairs with the least total squared separation win, where a pit left single
  counts as the furthest pair allowed. Depth plays no part, so that a small change is never
  favoured. So two loose pairs beat one exact pair: old pits at 5.00 and 5.28 m pair with new ones
  at 4.72 and 5.00 m, as a cluster that has shifted.
- Any increase in depth counts as growth. The tools' sizing error isn't taken off.
- `--pair` looks only at defects, so a weld or a valve may share a defect's id. Spaces and case in
  its value count, but spaces around an id in a tally aren't part of it.
- For `--pair`, a newer defect outside the alignment is in replaced pipe even at the very end of a
  `--replaced` range. An older one has no place by that odometer, so no range stops its pair.
- The ids in `--pair` are checked before the runs are aligned. Only one refusal is reported, and
  it's the same in any order of well-formed pairs.

### The dig list
- A pair's rate and years left go by its newer depth, even if the older run read it as deeper.
- The dig list uses the depth that the other lists show, so 67.454 counts as 67.45 and isn't rounded
  up. Adding 0.01 to `--sizing` covers that in the depth, though not in the rate.
- Digs go by the weld and not by its id, so two welds with one id have a dig each.
- Of rows in a dig with the same distance and clock, the older run's come first.

### CSV output
- An id that a spreadsheet would run as a formula gets a leading `'`. A row has all its cells in
  quotes if it has such an id, a negative number, or an id such as `B=2`.
- `--pair` and the dig list's options are checked whichever list is printed.
