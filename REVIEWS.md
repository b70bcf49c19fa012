# Reviews
Bugs 1 to 4 and 6 have since been fixed. Bug 5 is open.

## 2027-01-09, at a59cec2
Three bugs, all in matching welds, and all with exit code 0 and no warning. None was found in
`--pair`, the dig list's arithmetic or reading tallies.

Each tally below has the header `id,distance,type,clock,depth`, a row `,DISTANCE,weld,,` for each
weld, and a row such as `A1,30,pit,6:00,20` for each pit. Pits are given as id, distance and depth,
and are all at 6:00. Run `tmp/main old.csv new.csv --years 7`.

### Bug 1: unchanged pipe is called replaced, though both runs saw every weld in the same place
    old welds  0.00 12.01 24.02 36.02 48.04 60.06 72.06 84.08 96.10 108.10 120.07 132.04 144.00
               156.01 168.01 180.01 192.02 203.98 215.99 228.03 239.96 252.01 257.01 268.96 280.97
    new welds  0.00 12.01 24.00 36.04 48.03 60.06 72.07 84.07 96.09 108.10 120.07 132.04 144.01
               156.01 168.00 180.01 192.02 204.00 215.99 228.04 239.96 252.01 257.01 268.96 280.96
    old pits   A1 30 20%, A2 54 75%
    new pits   B1 30 25%

**Right:** 25 welds matched and nothing replaced, since no weld differs by over 2 cm and the
tolerance is 10 cm. A1 pairs with B1. The newer tool missed A2, which has 0.0 years left and has to
be on the dig list (NOTES.md, rule 9).

**Got:** 23 welds matched, and 24.020 to 60.060 replaced. All three pits are `replaced_pipe`, and
it prints `Defects to dig: 0`. The engineer can't put it right: `--pair A1=B1` is refused, and
`--length-tolerance 1 --max-slip 10` gives the same stretch.

It's common. On 200 unchanged lines of 300 sections that vary by 2 cm and are read to 5 mm, with no
weld missed, 41 had pipe called replaced, up to 228 m on one line. With 3 cm and 1 cm, 6 did.

### Bug 2: one missed weld shifts pipe that's a mix of whole and half joints
Both runs start at 0 and have these sections, read exactly, where L is 12 m and S is 6 m. The newer
run misses the weld at 282.

    sections   LSSSLSLLSSSLSSLLSLSLLLLLSSLSLLSSLLSSLSSLLSSLSLLLLLLSLLSLSLLL
    old pits   A1 105 20%, A2 225 55%
    new pits   B1 105 55%, B2 225 56%

**Right:** 60 welds matched and nothing replaced (rule 8). A1 pairs with B1, which is the one pit to
dig, with 3.0 years left. That's what the program says when no weld is missed.

**Got:** 48 welds matched, seven of them 120 m out, and three replaced stretches. A2 is paired with
B1 at no growth, so B1 is left off the dig list, and B2 is listed in its place.

It may also refuse such a line. `LSLLLLLLSSLSLSLLSSSSLSLSLLSSLS` is matched in full, but if the
newer run misses the weld at 150 it exits with 1, "the weld patterns don't match". Single and double
joints go wrong too. On 100 lines of 300 sections, half 12 m and half 24 m, with 1% of welds missed,
45 had over 100 m called replaced and 2 more were shifted, all with no warning.

### Bug 3: steady slip of 1% shifts the first welds, if the runs start at different places
    old welds  0 12.30 24.66 36.80 48.81 60.65 72.46 84.94 96.97 108.87 120.71 132.55 144.31
               156.92 169.15 181.46 193.55 205.63 217.89 229.85 241.80 253.65 265.57 278.13
    new welds  0 11.74 24.18 36.63 48.91 61.03 73.02 84.93 97.51 109.69 121.68 133.64 145.60 157.49
               170.23 182.58 194.99 207.24 219.41 231.80 243.88 255.93 267.90 279.97 292.66
    old pits   A1 6 55%, A2 18.3 20%
    new pits   B1 17.8 56%, B2 30.22 55%

**Right:** 24 welds matched and nothing replaced, since each old weld at x has a new one within 3 cm
of 11.74 + 1.01x. A1 pairs with B1 and A2 with B2, which has 3.0 years left.

**Got:** the first five welds are a section out (0 is matched with 24.18), and 48.810 to 96.970 is
replaced. A1 is paired with B2 at no growth, so B2 is left off the dig list. README.md owns to such
a shift only beyond a repair or a severe slip, and there's neither here.

It's rare: 3 of 400 lines of 30 sections with that slip, and none of 400 lines of 200 sections.

### For the owner to decide
These are as the documents say, but each was tried and could hurt. None gives a warning.
- **Should a deep older pit leave the dig list when its pipe is only inferred to be replaced?** If
  each run misses one of two neighbouring welds, 35 m counts as replaced. A 75% pit there that the
  newer tool missed isn't listed, and `--pair` is refused there. No option says "this is old pipe".
- **Should `--replaced` clear a whole joint?** `--replaced 13..14` takes a 75% older pit at 22 m,
  which the newer tool missed, off the dig list.
- **Should a pair that got far shallower be flagged?** A 78% pit pairs with a 12% one that's 20 cm
  and 40 minutes away, and nothing is listed to dig. A newer tally that's cut short in its last
  cell, so that 72 reads as 7, ends the same way.
- **Should two loose pairs beat an exact one?** Old pits at 5.00 (20%) and 5.28 (55%) pair with new
  ones at 4.72 (12%) and 5.00 (58%), and nothing is listed. If those at 5.00 are one pit, it's due.
- **Should one valve vouch for even pipe?** Two lines of forty 12 m sections, with a valve at 100 m
  in one and 220 m in the other, are aligned 120 m apart. And if a whole section is let in after the
  valve and the last weld is missed, a pit that grew from 20% to 55% pairs with its 55% neighbour.
- An older defect whose id has a `=` can't be paired by hand. That one is refused, so it's seen.

### What was tried
- About 50,000 simulated lines with a known answer: nine kinds of pipe, with missed welds, slip,
  repairs, reroutes and partial overlaps. A few repairs had new pipe paired, as README.md says.
- 20,000 odd tallies with extreme options and up to two `--pair`s. None panicked. In all results,
  each defect was there once, each given pair was made, and the pairs' order changed nothing.
- Malformed `--pair` values and options, `line N` after blank lines, CR LF, UTF-16, a tally twice
  over, a run against itself, pipes, a link and a full disk. Each was read rightly or refused.
- 100,000 sections of six kinds took 2 to 7 s, and up to 23 s for two different lines.

## 2027-01-09, second review, at 0caff4b
Three more bugs, all in matching welds, and all with exit code 0 and no warning. The three above
weren't tried again. Tallies and the command are as above, and a valve is `,DISTANCE,valve,,`. This
gives the welds of a line with a clear pattern, whose sections are 11.50 to 12.50 m, read exactly:

    def welds(sections, seed):   # welds(5000, 1) starts 0, 11.91, 24.06, 35.87
        cm = [0]
        for _ in range(sections):
            seed = seed * 16807 % 2147483647
            cm.append(cm[-1] + 1150 + seed % 101)
        return [at / 100 for at in cm]

### Bug 4: if one run covers a short part of a long line, one missed weld puts it kilometres out
    old welds  w = welds(5000, 1)
    new welds  w[916] to w[956], each less 10986.05 so that they start at 0. w[926] is missed.
    old pits   A1 5000 75%, A2 10991.05 20%
    new pits   B1 5 55%

**Right:** 40 welds matched and nothing replaced (NOTES.md, rule 8). A2 pairs with B1, and A1 is
outside the alignment, and on the dig list with 0.0 years left. With no weld missed, the program
matches all 41 and gives that dig list.

**Got:** 24 welds matched, five of them 11 km out, and 47.780 to 11249.890 replaced. A1 and A2 are
`replaced_pipe`, so the 75% pit is off the dig list, in pipe that the newer tool never went through.

With those 40 sections cut from 100 places on that line, and the eleventh weld missed:
- If the short run is the newer, none was matched in full, and most lost 21 of the 40 welds. Two had
  wrong welds with no warning, and 97 had the warning.
- If it's the older, two were refused, and 24 had wrong welds with no warning, as from w[2644].

All were right with no weld missed, and with runs of 100 or 200 sections. But with slip and 2% of
welds missed, 1 of 40 newer runs of 200 sections, on a line of 10,000, had five welds 74 km out.

### Bug 5: one valve shifts even pipe that two shared valves and the odometers have settled
Both runs have the same 46 welds, at 0, 12, 24 and so on to 540. The line has a valve every 120 m
from 30. The older tool missed the one at 150, and the newer those at 30 and 270.

    old valves  30 270 390 510
    new valves  150 390 510
    old pits    A1 54 55%, A2 174 20%, A3 222 75%
    new pits    B1 54 56%, B2 174 55%

**Right:** 46 welds matched and nothing replaced, with A3 and B2 to dig. NOTES.md says that while
the lengths agree, one valve doesn't shift settled pipe, and it takes two. Only 30 and 150 speak for
a shift, since the newer valve at 390 is already the older one at 390. The program gets it right if
the older run's valve at 270 is left out.

**Got:** 36 welds matched, the first 13 of them 120 m out, and 144.000 to 276.000 replaced. A1 is
paired with B2 at no growth, and A3 is `replaced_pipe`. So neither due pit is listed, and B1 is.

It needs evenly spaced valves. With one every 40 sections, of which each tool saw 80%, 9 of 200
unchanged lines were shifted with no warning, by this or by the first question below. With the
valves at uneven places, none was.

### Bug 6: a short older run is often aligned with a different pipeline, with no warning
    old welds  welds(20, 1009)
    new welds  welds(5000, 1)
    old pits   A1 6 55%
    new pits   B1 45735.17 55%

**Right:** a refusal or the warning, since the two have no pipe in common. NOTES.md gives one or the
other to an alignment that could be chance, and README.md says that a pattern "nearly always shows
it" if the files aren't of one line. With the files swapped, it does warn.

**Got:** all 21 welds matched, from 45729.170 on. A1 is paired with B1 at no growth, and nothing is
listed to dig. For seeds 1000 to 1099, this many passed with no warning:

| Sections in the short run | In the long run | Short run is older | Short run is newer |
|-|-|-|-|
| 10 | 100 | 16 | 0 |
| 10 | 1,000 | 55 | 1 |
| 20 | 1,000 | 11 | 0 |
| 20 | 5,000 | 32 | 0 |
| 30 | 5,000 | 9 | 0 |

### For the owner to decide
The documents allow these, but each was tried and could hurt.
- **Should evenly spaced valves outvote runs whose welds agree from end to end?** Both runs have
  sixty 12 m sections from 0, with old valves at 30, 150, 270 and 510, and new ones at 150, 270, 390
  and 630. Two valves agree, but four do once shifted, so all is 120 m out, with no warning.
- **Should three slips condemn all the even pipe between them?** Take 300 sections of 12 m, with
  valves in sections 2 and 297, counting from 0. If the newer tool reads sections 100, 150 and 200
  as 10 m, then 1,212 m counts as replaced, with no warning, so its older pits can't be on the dig
  list. With no valves, five such slips in sixty sections get the runs refused, unless `--max-slip`
  is raised. Four can shift most of a line, with the warning.
- **Should there be a warning if the files seem to be the wrong way round?** Pits that grew from 20%
  to 55% and from 25% to 60% then show as -35.00, and nothing is listed to dig.
- Three or more welds missed in a row near the start of a run can leave a dozen welds there
  unmatched. Their pits are `outside_alignment`, so that's seen, and they can be paired by hand.

### What was tried
- About 15,000 simulated lines, in cases that the first review doesn't list: a short run against a
  long one, unrelated and reversed short runs, rows of missed welds, valves that one tool missed,
  rows of very short pieces, steady slip up to 9%, and very tight or loose options.
- Crowded pits. 10,000 in one section, or 100,000 in 3 km, paired in under 3 s.
- 100,000 sections with up to 1,000 repairs, or 300 sudden slips, took 2 to 15 s.
- CR alone as a line ending, a NUL, a Ctrl-Z, a repeated header, ditto marks in ids and remarks,
  clocks and depths at their bounds, and odd `--replaced` ranges. Each was read rightly or refused.
