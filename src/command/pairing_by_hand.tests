// The pairs that --pair makes, and then those that it refuses.
import server/scenarios { CommandResult }
import ../main {
  even_welds, newer_pipe, older_pipe, printed_digs, printed_pairs, refused, run_examples, run_on,
  tally, weld_rows,
}

fn refused_as_replaced(pair: Str, run: Str, id: Str) -> CommandResult {
  refused(
    2,
    "--pair {pair}: in the {run} run, \"{id}\" is in replaced pipe, where nothing can be paired",
  )
}

// Left alone, these are paired in order, which hides how fast B2 has grown.
const older_rivals =
  tally(older_pipe, ["A1,5.000,pit,6:00,20", "A2,5.280,pit,6:00,55", "A3,30.050,pit,6:00,25"])

const newer_rivals =
  tally(newer_pipe, ["B1,6.770,pit,6:00,12", "B2,7.050,pit,6:00,58", "B3,32.330,pit,6:10,25"])

test "a pair by hand needn't be within the tolerances, and counts once" with scenarios {
  result = run_on(
    tally(older_pipe, ["A1,4.200,pit,11:50,18", "A2,30.050,pit,6:00,25", "A3,75.400,pit,3:15,10"]),
    tally(newer_pipe, ["B1,6.260,pit,12:10,31", "B2,33.100,pit,8:30,31", "B3,78.150,pit,3:15,12"]),
    "--pair A2=B2 --pair A2=B2 --csv paired",
  )
  expect result == printed_pairs([
    "A1,4.200,11:50,18.00,B1,6.260,12:10,31.00,13.00",
    "A2,30.050,6:00,25.00,B2,33.100,8:30,31.00,6.00",
    "A3,75.400,3:15,10.00,B3,78.150,3:15,12.00,2.00",
  ])
}

test "a pair by hand is reported like any other, and gives its pit's rate" with scenarios {
  expect run_on(older_rivals, newer_rivals, "--pair A1=B2 --years 7") == CommandResult {
    stdout: """
      Matched welds: 8 (the old run has 9, the new run 10)
      Defects that have grown: 1

      Paired defects: 2
      old_id  old_distance  old_clock  old_depth  new_id  new_distance  new_clock  new_depth  depth_change
      A1             5.000       6:00      20.00  B2             7.050       6:00      58.00         38.00
      A3            30.050       6:00      25.00  B3            32.330       6:10      25.00          0.00

      New defects: 1
      run  id  distance  clock  depth  reason
      new  B1     6.770   6:00  12.00  counterpart_taken

      Unmatched defects: 1
      run  id  distance  clock  depth  reason
      old  A2     5.280   6:00  55.00  counterpart_taken

      Replaced stretches: 1
      old_start  old_end  new_start  new_end
         45.700   57.600     48.160   60.180

      Defects to dig: 1
      dig  run  id  reason  weld_id  offset  distance  clock  depth  rate  years_left
        1  new  B2  paired  G1        5.050     7.050   6:00  58.00  5.43         2.2

      """,
  }
}

test "both runs may use the same ids, and the rest are paired among themselves" with scenarios {
  result = run_on(
    tally(older_pipe, ["1,5.000,pit,6:00,20", "2,5.100,pit,6:20,40"]),
    tally(newer_pipe, ["1,7.050,pit,6:00,43", "2,7.150,pit,6:20,29"]),
    "--pair 1=2 --csv paired",
  )
  expect result == printed_pairs([
    "1,5.000,6:00,20.00,2,7.150,6:20,29.00,9.00",
    "2,5.100,6:20,40.00,1,7.050,6:00,43.00,3.00",
  ])
}

test "a defect may be paired by an id that a weld has too" with scenarios {
  older = tally(older_pipe, ["W20,5,pit,6:00,20"])
  newer = tally(newer_pipe, ["G2,33,pit,6:00,30"])
  expect run_on(older, newer, "--pair W20=G2 --csv paired")
    == printed_pairs(["W20,5.000,6:00,20.00,G2,33.000,6:00,30.00,10.00"])
}

test "a pair may name a line, have a second =, and lie outside the alignment" with scenarios {
  older = tally(older_pipe, ["A1,30.050,pit,6:00,48", ",95.000,pit,4:00,41"])
  newer = tally(newer_pipe, ["B1,33.100,pit,8:30,50", "B=2,97.950,pit,4:10,62"])
  expect run_on(older, newer, "--pair 'line 13=B=2' --pair A1=B1 --years 7 --csv digs")
    == printed_digs([`"1","new","B=2","paired","G10","2.930","97.950","4:10","62.00","3.00","2.6"`])
}

test "pairs whose growth ties go along the line, whatever the options' order" with scenarios {
  options = each("--pair A1=B3 --pair A3=B1", "--pair A3=B1 --pair A1=B3")
  result = run_on(
    tally(older_pipe, ["A1,5.000,pit,6:00,20", "A2,30.050,pit,6:00,20", "A3,75.400,pit,6:00,20"]),
    tally(newer_pipe, ["B1,7.050,pit,6:00,30", "B2,32.330,pit,6:00,30", "B3,78.150,pit,6:00,30"]),
    "{options} --csv paired",
  )
  expect result == printed_pairs([
    "A1,5.000,6:00,20.00,B3,78.150,6:00,30.00,10.00",
    "A2,30.050,6:00,20.00,B2,32.330,6:00,30.00,10.00",
    "A3,75.400,6:00,20.00,B1,7.050,6:00,30.00,10.00",
  ])
}

test "a pair by hand changes no weld, replaced stretch or warning" with scenarios {
  options = "--csv {each("welds", "replaced")}"
  expect run_examples("{options} --pair A1=B4") == run_examples(options)

  pipe = weld_rows("W", even_welds(20))
  (older, newer) = (tally(pipe, ["P1,30,pit,6:00,20"]), tally(pipe, ["Q1,42,pit,6:00,55"]))
  result = run_on(older, newer, "{options} --pair P1=Q1")
  expect result == run_on(older, newer, options) and result.stderr.contains("warning")
}

test "a pair needs an id on each side of an =" with scenarios {
  expect run_examples("--pair A1=")
    == refused(2, "--pair: needs an id on each side of its = (see --help)")
  for value in ["A1", "=B1", "=", "''"] {
    expect run_examples("--pair {value}") == refused(2, "--pair takes NAME=VALUE (see --help)")
  }
}

test "a weld's id, a shared id and an id with two partners are refused by name" with scenarios {
  expect run_on(older_rivals, newer_rivals, "--pair A1=G2")
    == refused(2, `--pair A1=G2: in the new run, "G2" fits no defect`)
  with_second_a1 = older_rivals + "A1,75.400,pit,3:15,10\n"
  expect run_on(with_second_a1, newer_rivals, "--pair A1=B2")
    == refused(2, `--pair A1=B2: in the old run, "A1" fits several defects`)
  expect run_on(older_rivals, newer_rivals, "--pair A1=B2 --pair A2=B2")
    == refused(2, `--pair A2=B2: in the new run, "B2" is given two different partners`)
}

test "a bad id is refused even if the runs can't be aligned" with scenarios {
  expect run_examples("--max-slip 0 --pair A1=B1").exit_code == 1
  expect run_examples("--max-slip 0 --pair A1=B9")
    == refused(2, `--pair A1=B9: in the new run, "B9" fits no defect`)
}

test "a pair by hand is refused if either defect is in replaced pipe" with scenarios {
  options = "{each("", "--csv welds", "--years 7")} --pair"
  expect run_examples("{options} A3=B3") == refused_as_replaced("A3=B3", "old", "A3")
  expect run_examples("{options} A3=B4") == refused_as_replaced("A3=B4", "old", "A3")
  expect run_examples("{options} A4=B3") == refused_as_replaced("A4=B3", "new", "B3")
  expect run_examples("{options} A1=B1 --replaced 10..11")
    == refused_as_replaced("A1=B1", "old", "A1")
}

test "a repair from the records stops a pair by hand outside the alignment too" with scenarios {
  older = tally(older_pipe, ["A1,95.000,pit,4:00,41"])
  newer = tally(newer_pipe, ["B1,97.950,pit,4:10,62"])
  for repair in ["97..99", "90..97.95", "97.95..99"] {
    expect run_on(older, newer, "--pair A1=B1 --replaced {repair}")
      == refused_as_replaced("A1=B1", "new", "B1")
  }

  for repair in ["90..97.949", "97.951..99"] {
    expect run_on(older, newer, "--pair A1=B1 --replaced {repair} --csv paired")
      == printed_pairs(["A1,95.000,4:00,41.00,B1,97.950,4:10,62.00,21.00"])
  }
}
