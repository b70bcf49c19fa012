# Reviews

## 2027-01-09, at a59cec2
Three bugs, all in matching welds, and all with exit code 0 and no warning. None was found in
`--pair`, the dig list's arithmetic or reading tallies.

Each tally below has the header `id,distance,type,clock,depth`, a row `,DISTANCE,weld,,` for each
weld, and a row such as `A1,30,pit,6:00,20` for each pit. Pits are given as id, distance and depth,
and are all at 6:00. Run `tmp/main old.csv new.csv --years 7`.

### Bug 1: unchanged pipe is called replaced, though both runs saw every weld in the same place
    old welds  0.00 12.01 24.02 36.02 48.04 60.06 72.06 84.08 96.10 108.10 120.07 132.04 144.00
               156.01 168.01 180.01 192.02 203.98 215.99 228.03 239.96 252.01 257.01 268.96 280.97
    new welds  0.00 12.01 24.00 36.04 48.03 60.06 72.07 84.07 96.09 108.10 120.07 132.04 144.01
               156.01 168.00 180.01 192.02 204.00 215.99 228.04 239.96 252.01 257.01 268.96 280.96
    old pits   A1 30 20%, A2 54 75%
    new pits   B1 30 25%

**Right:** 25 welds matched and nothing replaced, since no weld differs by over 2 cm and the
tolerance is 10 cm. A1 pairs with B1. The newer tool missed A2, which has 0.0 years left and has to
be on the dig list (NOTES.md, rule 9).

**Got:** 23 welds matched, and 24.020 to 60.060 replaced. All three pits are `replaced_pipe`, and
it prints `Defects to dig: 0`. The engineer can't put it right: `--pair A1=B1` is refused, and
`--length-tolerance 1 --max-slip 10` gives the same stretch.

It's common. On 200 unchanged lines of 300 sections that vary by 2 cm and are read to 5 mm, with no
weld missed, 41 had pipe called replaced, up to 228 m on one line. With 3 cm and 1 cm, 6 did.

### Bug 2: one missed weld shifts pipe that's a mix of whole and half joints
Both runs start at 0 and have these sections, read exactly, where L is 12 m and S is 6 m. The newer
run misses the weld at 282.

    sections   LSSSLSLLSSSLSSLLSLSLLLLLSSLSLLSSLLSSLSSLLSSLSLLLLLLSLLSLSLLL
    old pits   A1 105 20%, A2 225 55%
    new pits   B1 105 55%, B2 225 56%

**Right:** 60 welds matched and nothing replaced (rule 8). A1 pairs with B1, which is the one pit to
dig, with 3.0 years left. That's what the program says when no weld is missed.

**Got:** 48 welds matched, seven of them 120 m out, and three replaced stretches. A2 is paired with
B1 at no growth, so B1 is left off the dig list, and B2 is listed in its place.

It may also refuse such a line. `LSLLLLLLSSLSLSLLSSSSLSLSLLSSLS` is matched in full, but if the
newer run misses the weld at 150 it exits with 1, "the weld patterns don't match". Single and double
joints go wrong too. On 100 lines of 300 sections, half 12 m and half 24 m, with 1% of welds missed,
45 had over 100 m called replaced and 2 more were shifted, all with no warning.

### Bug 3: steady slip of 1% shifts the first welds, if the runs start at different places
    old welds  0 12.30 24.66 36.80 48.81 60.65 72.46 84.94 96.97 108.87 120.71 132.55 144.31
               156.92 169.15 181.46 193.55 205.63 217.89 229.85 241.80 253.65 265.57 278.13
    new welds  0 11.74 24.18 36.63 48.91 61.03 73.02 84.93 97.51 109.69 121.68 133.64 145.60 157.49
               170.23 182.58 194.99 207.24 219.41 231.80 243.88 255.93 267.90 279.97 292.66
    old pits   A1 6 55%, A2 18.3 20%
    new pits   B1 17.8 56%, B2 30.22 55%

**Right:** 24 welds matched and nothing replaced, since each old weld at x has a new one within 3 cm
of 11.74 + 1.01x. A1 pairs with B1 and A2 with B2, which has 3.0 years left.

**Got:** the first five welds are a section out (0 is matched with 24.18), and 48.810 to 96.970 is
replaced. A1 is paired with B2 at no growth, so B2 is left off the dig list. README.md owns to such
a shift only beyond a repair or a severe slip, and there's neither here.

It's rare: 3 of 400 lines of 30 sections with that slip, and none of 400 lines of 200 sections.

### For the owner to decide
These are as the documents say, but each was tried and could hurt. None gives a warning.
- **Should a deep older pit leave the dig list when its pipe is only inferred to be replaced?** If
  each run misses one of two neighbouring welds, 35 m counts as replaced. A 75% pit there that the
  newer tool missed isn't listed, and `--pair` is refused there. No option says "this is old pipe".
- **Should `--replaced` clear a whole joint?** `--replaced 13..14` takes a 75% older pit at 22 m,
  which the newer tool missed, off the dig list.
- **Should a pair that got far shallower be flagged?** A 78% pit pairs with a 12% one that's 20 cm
  and 40 minutes away, and nothing is listed to dig. A newer tally that's cut short in its last
  cell, so that 72 reads as 7, ends the same way.
- **Should two loose pairs beat an exact one?** Old pits at 5.00 (20%) and 5.28 (55%) pair with new
  ones at 4.72 (12%) and 5.00 (58%), and nothing is listed. If those at 5.00 are one pit, it's due.
- **Should one valve vouch for even pipe?** Two lines of forty 12 m sections, with a valve at 100 m
  in one and 220 m in the other, are aligned 120 m apart. And if a whole section is let in after the
  valve and the last weld is missed, a pit that grew from 20% to 55% pairs with its 55% neighbour.
- An older defect whose id has a `=` can't be paired by hand. That one is refused, so it's seen.

### What was tried
- About 50,000 simulated lines with a known answer: nine kinds of pipe, with missed welds, slip,
  repairs, reroutes and partial overlaps. A few repairs had new pipe paired, as README.md says.
- 20,000 odd tallies with extreme options and up to two `--pair`s. None panicked. In all results,
  each defect was there once, each given pair was made, and the pairs' order changed nothing.
- Malformed `--pair` values and options, `line N` after blank lines, CR LF, UTF-16, a tally twice
  over, a run against itself, pipes, a link and a full disk. Each was read rightly or refused.
- 100,000 sections of six kinds took 2 to 7 s, and up to 23 s for two different lines.
