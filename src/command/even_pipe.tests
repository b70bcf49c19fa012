// Pipe that was cut to one length, first unchanged and then repaired.
import server/scenarios { CommandResult }
import ../main { even_welds, run_on, tally, weld_rows }

// Expects a list in CSV. Returns its rows, and whether there was a warning.
fn rows_and_warning(result: CommandResult) -> (List<Text>, Bool) {
  expect result.exit_code == 0
  (result.stdout.lines()[1..].map(row => "{row}"), result.stderr.contains("warning"))
}

test "sections of one length bring a warning" with scenarios {
  even = "distance,type\n0,weld\n12,weld\n24,weld\n36,weld\n"
  result = run_on(even, even)
  expect result.exit_code == 0 and result.stdout.starts_with("Matched welds: 4 ")
  expect result.stderr
    == "pipealign: warning: the sections are too few or too alike to confirm the alignment, "
      + "or that the runs are of one line\n"
}

test "even pipe follows the odometers, though each run missed another weld" with scenarios {
  older = tally(weld_rows("W", even_welds(20), missed: [5]), ["P1,30,pit,6:00,20"])
  newer =
    tally(weld_rows("W", even_welds(20), missed: [8]), ["Q1,30,pit,6:00,55", "Q2,66,pit,6:00,21"])
  expect rows_and_warning(run_on(older, newer, "--csv paired"))
    == (["P1,30.000,6:00,20.00,Q1,30.000,6:00,55.00,35.00"], true)
}

test "missed welds that line up don't confirm an alignment" with scenarios {
  in_both = List.filled_by(41, at => at).filter(at => not [5, 8, 15, 18, 25, 28].has(at))
  older = tally(weld_rows("W", even_welds(40), missed: [5, 15, 25]))
  newer = tally(weld_rows("W", even_welds(40), missed: [8, 18, 28]))
  expect rows_and_warning(run_on(older, newer, "--csv welds"))
    == (in_both.map(at => "W{at},{12 * at}.000,W{at},{12 * at}.000"), true)
}

test "a valve outweighs missed welds that line up" with scenarios {
  older = tally(weld_rows("W", even_welds(40), missed: [5, 15, 25]), [
    "V,126,valve,,", "P1,250,pit,11:55,30",
  ])
  newer = tally(weld_rows("W", even_welds(40, first: 24.0), missed: [8, 18, 28]), [
    "V,150,valve,,", "Q1,274,pit,0:05,42",
  ])
  expect rows_and_warning(run_on(older, newer, "--csv paired"))
    == (["P1,250.000,11:55,30.00,Q1,274.000,12:05,42.00,12.00"], false)
}

test "even pipe between short sections isn't called replaced" with scenarios {
  odd: List<(Int, F64)> = [(2, 5.0), (4, 7.3), (95, 3.4), (97, 8.6)]
  older = tally(weld_rows("W", even_welds(100, odd: odd), missed: [20, 30, 40, 50, 60, 70]))
  newer = tally(weld_rows("W", even_welds(100, odd: odd), missed: [23, 33, 43, 53, 63, 73]))
  expect rows_and_warning(run_on(older, newer, "--csv replaced")) == ([], false)
}

const older_even: [u8] = embed "../../examples/even_old.csv"
const newer_even: [u8] = embed "../../examples/even_new.csv"

test "slip and scatter don't shift even pipe" with scenarios {
  pairs: List<Text> = [
    "P1,129.043,5:30,25.00,Q1,128.416,5:30,61.00,36.00",
    "P2,552.357,3:20,18.00,Q2,548.579,3:20,30.00,12.00",
    "P3,3009.143,6:40,33.00,Q3,2986.168,6:40,35.00,2.00",
  ]
  expect rows_and_warning(run_on(older_even, newer_even, "--csv paired")) == (pairs, false)
}

test "pits keep their partners though each run misread another section" with scenarios {
  valves: List<Text> = ["V1,845,valve,,", "V2,1145,valve,,"]
  older = tally(
    weld_rows("W", even_welds(100, odd: [(40, 11.0)])),
    valves + ["P1,30,pit,6:00,20", "P2,330,pit,6:00,9"],
  )
  newer = tally(weld_rows("W", even_welds(100, odd: [(15, 11.0)])), valves + ["Q1,30,pit,6:00,55"])
  expect rows_and_warning(run_on(older, newer, "--csv paired"))
    == (["P1,30.000,6:00,20.00,Q1,30.000,6:00,55.00,35.00"], false)
}

test "a repair in even pipe is found" with scenarios {
  older = tally(weld_rows("W", even_welds(40), missed: [5, 15, 25]), ["V,126,valve,,"])
  newer = tally(weld_rows("W", even_welds(40), missed: [8, 18, 28]), [
    "V,126,valve,,", "N1,400,weld,,", "N2,403,weld,,",
  ])
  expect rows_and_warning(run_on(older, newer, "--csv replaced"))
    == (["396.000,408.000,396.000,408.000"], false)
}

test "pits aren't paired in joints that were replaced one for one" with scenarios {
  // Two new joints fill the place of two old ones, so the weld between them has moved by 35 cm.
  older = tally(weld_rows("W", even_welds(30)), ["V,30,valve,,", "P1,125,pit,6:00,60"])
  newer = tally(weld_rows("W", even_welds(30, odd: [(10, 12.35), (11, 11.65)])), [
    "V,30,valve,,", "Q1,125.1,pit,6:00,9",
  ])
  expect rows_and_warning(run_on(older, newer, "--csv paired")) == ([], false)
  expect rows_and_warning(run_on(older, newer, "--csv replaced"))
    == (["120.000,144.000,120.000,144.000"], false)
}

test "even pipe gets the warning if a repair may have let in a whole section" with scenarios {
  // Section 20 gives way to 5 m, 12 m and 7 m, and no landmark lies beyond.
  valves: List<Text> = ["V1,30,valve,,", "V2,114,valve,,"]
  older = tally(weld_rows("W", even_welds(40)), valves)
  newer = tally(weld_rows("W", even_welds(42, odd: [(20, 5.0), (22, 7.0)])), valves)
  expect rows_and_warning(run_on(older, newer, "--csv paired")) == ([], true)
}

test "even pipe isn't refused because a repair starts with a very short piece" with scenarios {
  // Four sections give way to new pipe that's 5 m longer.
  older = tally(weld_rows("W", even_welds(100)), ["V,30,valve,,", "P1,1000,pit,6:00,20"])
  newer = tally(weld_rows("W", even_welds(102, odd: [(40, 2.7), (45, 2.3)])), [
    "V,30,valve,,", "Q1,1005,pit,6:00,55",
  ])
  expect rows_and_warning(run_on(older, newer, "--csv paired"))
    == (["P1,1000.000,6:00,20.00,Q1,1005.000,6:00,55.00,35.00"], true)
}

test "new even pipe isn't paired because the old pipe had a short section" with scenarios {
  // Sections 20 to 40 are new. Beyond the old short one, their welds are 30 cm from the old ones.
  valves: List<Text> = ["V1,30,valve,,", "V2,690,valve,,"]
  older = tally(weld_rows("W", even_welds(60, odd: [(25, 4.3)])), valves + ["P1,400,pit,6:00,60"])
  newer = tally(
    weld_rows("W", even_welds(60, odd: [(20, 4.0), (40, 12.3)])),
    valves + ["Q1,399.9,pit,6:00,9"],
  )
  expect rows_and_warning(run_on(older, newer, "--csv paired")) == ([], false)
  expect rows_and_warning(run_on(older, newer, "--csv replaced"))
    == (["240.000,484.300,240.000,484.300"], false)
}

test "new even pipe isn't paired because both its end pieces are nearly whole" with scenarios {
  older = tally(weld_rows("W", even_welds(60)), ["V,30,valve,,", "P1,400,pit,6:00,60"])
  newer = tally(weld_rows("W", even_welds(60, odd: [(20, 11.7), (39, 12.3)])), [
    "V,30,valve,,", "Q1,399.8,pit,6:00,9",
  ])
  expect rows_and_warning(run_on(older, newer, "--csv paired")) == ([], false)
  expect rows_and_warning(run_on(older, newer, "--csv replaced"))
    == (["240.000,480.000,240.000,480.000"], false)
}
