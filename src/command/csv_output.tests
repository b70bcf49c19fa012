// The lists that --csv prints, and how their cells are quoted.
import server/scenarios { CommandResult }
import ../main { newer_example, older_example, run_examples, run_on, short_line, tally, weld_rows }

test "prints each list as CSV" with scenarios {
  expect run_examples("--csv paired").stdout.lines() == [
    "old_id,old_distance,old_clock,old_depth,new_id,new_distance,new_clock,new_depth,depth_change",
    "A1,4.200,11:50,18.00,B1,6.260,12:10,31.00,13.00",
    "A2,30.050,6:00,25.00,B2,32.330,6:10,25.00,0.00",
  ]
  expect run_examples("--csv new").stdout.lines() == [
    "run,id,distance,clock,depth,reason",
    "new,B3,53.510,5:30,8.00,replaced_pipe",
    "new,B4,88.000,7:45,14.00,no_counterpart",
  ]
  expect run_examples("--csv unmatched").stdout.lines() == [
    "run,id,distance,clock,depth,reason",
    "old,A3,51.000,5:30,62.00,replaced_pipe",
    "old,A4,75.400,3:15,10.00,no_counterpart",
  ]
  expect run_examples("--csv replaced").stdout
    == "old_start,old_end,new_start,new_end\n45.700,57.600,48.160,60.180\n"
  expect run_examples("--csv welds").stdout.lines()[..4] == [
    "old_id,old_distance,new_id,new_distance",
    "W10,0.000,G1,2.000",
    "W20,12.100,G2,14.220",
    "W40,35.900,G3,38.260",
  ]
}

test "an id with an = is in quotes and can't become a formula, whatever the options"
    with scenarios {
  // A spreadsheet may also start a cell after a semicolon or a tab.
  (id, written) = each(
    ("=1", "'=1"),
    ("=1+1", "'=1+1"),
    ("=B=1", "'=B=1"),
    ("+B=1", "'+B=1"),
    ("-B=1", "'-B=1"),
    ("@B=1", "'@B=1"),
    ("B;=1", "B;'=1"),
    ("B=1;=1", "B=1;'=1"),
    ("B=1\t=1", "B=1\t'=1"),
    ("B=5", "B=5"),
    ("B =1", "B =1"),
    ("B==1", "B==1"),
  )
  newer = concat([newer_example, "{id},90,pit,1:00,5\n"])
  expect run_on(older_example, newer, "--csv new {each("", "--pair A1=B1")}") == CommandResult {
    stdout: """
      run,id,distance,clock,depth,reason
      new,B3,53.510,5:30,8.00,replaced_pipe
      new,B4,88.000,7:45,14.00,no_counterpart
      "new","{written}","90.000","1:00","5.00","no_counterpart"

      """,
  }
}

test "only the row that could be a formula is quoted, and figures are rounded" with scenarios {
  older = tally(weld_rows("W", short_line))
  newer = tally(weld_rows("G", short_line), ["@B1,5.000,pit,0:05,12", "B2,30.000,pit,6.25,14.005"])
  expect run_on(older, newer, "--csv new") == CommandResult {
    stdout: """
      run,id,distance,clock,depth,reason
      "new","'@B1","5.000","12:05","12.00","no_counterpart"
      new,B2,30.000,6:15,14.01,no_counterpart

      """,
  }
}
