// The dig list and its options.
import server/scenarios { CommandResult }
import ../main {
  example_report, newer_pipe, older_pipe, printed_digs, refused, run_examples, run_on, tally,
}

test "with --years, the report ends with the dig list" with scenarios {
  expect run_examples("--years 7 --horizon 25") == CommandResult {
    stdout: example_report.utf8_lossy() + """

      Defects to dig: 1
      dig  run  id  reason  weld_id  offset  distance  clock  depth  rate  years_left
        1  new  B1  paired  G1        4.260     6.260  12:10  31.00  1.86        20.9

      """,
  }
}

test "a dig list may be empty" with scenarios {
  expect run_examples("--years 7").stdout == example_report.utf8_lossy() + "\nDefects to dig: 0\n"
  expect run_examples("--years 7 --csv digs") == printed_digs([])
}

test "--years changes no other list" with scenarios {
  options = "--csv {each("paired", "new", "unmatched", "replaced", "welds")}"
  expect run_examples("{options} --years 7 --limit 0") == run_examples(options)
}

test "the dig list and its options need --years, even at their defaults" with scenarios {
  option = each("--csv digs", "--limit 80", "--sizing 10", "--min-rate 0.5", "--horizon 5")
  expect run_examples(option)
    == refused(2, "--years is needed for the dig list and its options (see --help)")
}

test "the dig list's options take just their ranges, to two decimals" with scenarios {
  (option, least, too_low) = each(
    ("--years", "0.01", "0"),
    ("--limit", "0", "-0.01"),
    ("--sizing", "0", "-0.01"),
    ("--min-rate", "0.01", "0"),
    ("--horizon", "0", "-0.01"),
  )
  needed = if option == "--years" { "" } else { "--years 7" }
  for value in [least, "100"] {
    expect run_examples("{needed} {option} {value}").exit_code == 0
  }

  for value in [too_low, "100.01"] {
    expect run_examples("{needed} {option} {value}")
      == refused(2, "{option}: has to be from {least} to 100 (see --help)")
  }

  for value in ["1.234", "soon"] {
    expect run_examples("{needed} {option} {value}")
      == refused(2, "{option} has to be a number with at most 2 decimal places (see --help)")
  }
}

test "pits share a dig, and an older defect without a pair is carried over" with scenarios {
  result = run_on(
    tally(older_pipe, [
      "A1,4.200,pit,11:50,18", "A2,9.000,pit,3:00,40", "A3,30.050,pit,6:00,69",
      "A4,51.000,pit,5:30,62", "A5,75.400,pit,3:15,66",
    ]),
    tally(newer_pipe, [
      "B1,6.260,pit,12:10,52", "B2,11.090,pit,3:00,45", "B3,12.000,pit,8:00,44",
      "B4,32.330,pit,6:10,68", "B5,53.510,pit,5:30,8", "B6,88.000,pit,7:45,14",
    ]),
    "--years 7 --csv digs",
  )
  expect result == printed_digs([
    "1,old,A5,no_counterpart,G8,7.173,78.153,3:15,66.00,0.50,1.0",
    "2,new,B1,paired,G1,4.260,6.260,12:10,52.00,4.86,3.7",
    "2,new,B3,no_counterpart,G1,10.000,12.000,8:00,44.00,6.29,4.1",
    "3,new,B4,paired,G2,18.110,32.330,6:10,68.00,0.50,4.0",
  ])
}

test "the report shows a pit with no place, and one before the first weld" with scenarios {
  result = run_on(
    tally(older_pipe, ["A1,4.200,pit,11:50,18", "A2,93.500,pit,6:00,72"]),
    tally(newer_pipe, ["B1,1.250,pit,4:00,50", "B2,6.260,pit,12:10,52", "B3,88.000,pit,7:45,14"]),
    "--years 7",
  )
  expect result == CommandResult {
    stdout: """
      Matched welds: 8 (the old run has 9, the new run 10)
      Defects that have grown: 1

      Paired defects: 1
      old_id  old_distance  old_clock  old_depth  new_id  new_distance  new_clock  new_depth  depth_change
      A1             4.200      11:50      18.00  B2             6.260      12:10      52.00         34.00

      New defects: 1
      run  id  distance  clock  depth  reason
      new  B3    88.000   7:45  14.00  no_counterpart

      Unmatched defects: 2
      run  id  distance  clock  depth  reason
      old  A2    93.500   6:00  72.00  outside_alignment
      new  B1     1.250   4:00  50.00  outside_alignment

      Replaced stretches: 1
      old_start  old_end  new_start  new_end
         45.700   57.600     48.160   60.180

      Defects to dig: 3
      dig  run  id  reason             weld_id  offset  distance  clock  depth  rate  years_left
        1  old  A2  outside_alignment                              6:00  72.00  0.50         0.0
        2  new  B1  outside_alignment  G1       -0.750     1.250   4:00  50.00  7.15         2.7
        2  new  B2  paired             G1        4.260     6.260  12:10  52.00  4.86         3.7

      """,
  }
}

test "in replaced pipe an older defect is gone, and a newer one grew from nothing" with scenarios {
  result = run_on(
    tally(older_pipe, ["A1,4.200,pit,6:00,75", "A2,51.000,pit,5:30,78", "A3,75.400,pit,3:15,40"]),
    tally(newer_pipe, ["B1,6.260,pit,6:00,10", "B2,53.510,pit,5:30,45", "B3,78.150,pit,3:15,42"]),
    "--replaced 5..7 --replaced 77..79 --years 5 --csv digs",
  )
  expect result == printed_digs([
    "1,new,B2,replaced_pipe,G5,1.510,53.510,5:30,45.00,9.00,2.7",
    "2,new,B3,replaced_pipe,G8,7.170,78.150,3:15,42.00,8.40,3.3",
  ])
}

test "rounding decides the pits at the edge of the horizon" with scenarios {
  result = run_on(
    tally(older_pipe, [
      "A1,3.000,pit,6:00,67.46", "A2,6.000,pit,6:00,67.45", "A3,40.000,pit,6:00,52.9",
      "A4,62.000,pit,6:00,52.9", "A5,85.000,pit,6:00,90",
    ]),
    tally(newer_pipe, [
      "B1,5.030,pit,6:00,67.46", "B2,8.060,pit,6:00,67.45", "B3,42.400,pit,6:00,59.3",
      "B4,64.620,pit,6:00,59.2", "B5,70.980,pit,9:00,70", "B6,87.850,pit,6:00,20",
    ]),
    "--years 3 --csv digs",
  )
  expect result == printed_digs([
    "1,new,B5,no_counterpart,G8,0.000,70.980,9:00,70.00,23.34,0.0",
    "2,new,B1,paired,G1,3.030,5.030,6:00,67.46,0.50,5.0",
    "3,new,B3,paired,G3,4.140,42.400,6:00,59.30,2.14,5.0",
  ])
}

test "each of the dig list's options takes effect, and ties go by depth and then place"
    with scenarios {
  result = run_on(
    tally(older_pipe, [
      "A1,3.000,pit,6:00,55", "A2,40.000,pit,6:00,58", "A3,40.000,pit,12:30,55",
      "A4,62.000,pit,6:00,55", "A5,85.000,pit,6:00,30", "A6,90.000,pit,6:00,80",
    ]),
    tally(newer_pipe, [
      "B1,5.030,pit,6:00,55", "B8,30.000,pit,2:00,20", "B2,42.400,pit,6:00,58",
      "B3,42.400,pit,12:30,55", "B4,64.620,pit,6:00,55", "B7,76.000,pit,2:00,12",
      "B5,87.850,pit,6:00,40", "B6,92.900,pit,6:00,80",
    ]),
    "--years 2.5 --limit 60 --sizing 5 --min-rate 1.25 --horizon 4 --csv digs",
  )
  expect result == printed_digs([
    "1,new,B5,paired,G9,4.140,87.850,6:00,40.00,4.00,3.7",
    "1,new,B6,paired,G9,9.190,92.900,6:00,80.00,1.25,0.0",
    "2,new,B3,paired,G3,4.140,42.400,12:30,55.00,1.25,0.0",
    "2,new,B2,paired,G3,4.140,42.400,6:00,58.00,1.25,0.0",
    "3,new,B1,paired,G1,3.030,5.030,6:00,55.00,1.25,0.0",
    "4,new,B4,paired,G7,4.440,64.620,6:00,55.00,1.25,0.0",
  ])
}

test "pits that lost their counterpart, or lie outside the alignment, are listed" with scenarios {
  result = run_on(
    tally(older_pipe, [
      "A1,4.200,pit,6:00,30", "A2,4.400,pit,6:00,68", "A3,62.000,pit,6:00,20",
      "A4,93.000,pit,6:00,67", "A5,94.000,pit,6:00,67", "A6,94.500,pit,6:00,50",
    ]),
    tally(newer_pipe, [
      "B1,6.250,pit,6:00,31", "B2,64.620,pit,6:00,22", "B3,64.800,pit,6:20,40",
      "B4,96.000,pit,1:00,35",
    ]),
    "--years 5 --csv digs",
  )
  expect result == printed_digs([
    "1,old,A2,counterpart_taken,G1,4.444,6.444,6:00,68.00,0.50,0.0",
    "2,old,A4,outside_alignment,,,,6:00,67.00,0.50,1.0",
    "3,old,A5,outside_alignment,,,,6:00,67.00,0.50,1.0",
    "4,new,B3,counterpart_taken,G7,4.620,64.800,6:20,40.00,8.00,3.7",
    "5,new,B4,outside_alignment,G10,0.980,96.000,1:00,35.00,7.00,5.0",
  ])
}
