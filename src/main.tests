// Runs the real main on a simulated machine. The tests in command/ use these helpers too.
import server/scenarios { CommandResult, run_command, write_file }

pub const older_example: [u8] = embed "../examples/2019.csv"
pub const newer_example: [u8] = embed "../examples/2026.csv"
pub const example_report: [u8] = embed "../examples/report.txt"

// Runs the command on two tallies, whose files are named old and new.
pub fn run_on(older: [u8], newer: [u8], options: Str = "") -> CommandResult {
  var result = CommandResult {}
  scenarios.run(main, autostart: false, () => {
    write_file("old", older)
    write_file("new", newer)
    result = run_command("old new {options}")
  })

  result
}

pub fn run_examples(options: Str = "") -> CommandResult {
  run_on(older_example, newer_example, options)
}

// Takes the rows that describe the pipe, and any others, such as "A1,30,pit,6:00,20".
pub fn tally(pipe: [Text], others: [Text] = []) -> Text {
  "id,distance,type,clock,depth\n" + (pipe + others).map(row => "{row}\n").join("")
}

// Each weld's id is the prefix and its number, counting from 0. Those in `missed` are left out.
pub fn weld_rows(prefix: Str, distances: [F64], missed: [Int] = []) -> List<Text> {
  var rows = List<Text>()
  for number, at in distances {
    if not missed.has(number) { rows.push("{prefix}{number},{at.to_fixed(3)},weld,,") }
  }

  rows
}

// The welds around sections of 12 m, except for those that `odd` gives a length.
pub fn even_welds(sections: Size, first: F64 = 0.0, odd: [(Int, F64)] = []) -> List<F64> {
  var welds: List<F64> = [first]
  for number in 0..sections {
    welds.push(welds[number] + (odd.first_where(section => section.0 == number)?.1 else 12.0))
  }

  welds
}

// The welds around ten sections that have a clear pattern.
pub const short_line: List<F64> = [
  0.0, 12.1, 23.5, 35.9, 45.7, 57.6, 68.3, 80.9, 92.1, 102.3, 114.6,
]

// The rows of the examples' welds and valve.
pub const older_pipe = without_pits(older_example)
pub const newer_pipe = without_pits(newer_example)

fn without_pits(example: [u8]) -> List<Text> {
  example.utf8_lossy().lines()[1..].map(row => "{row}").filter(row => not row.contains("corrosion"))
}

pub fn refused(exit_code: u8, message: Str) -> CommandResult {
  CommandResult { exit_code, stderr: "pipealign: {message}\n" }
}

const paired_header =
  "old_id,old_distance,old_clock,old_depth,new_id,new_distance,new_clock,new_depth,depth_change\n"

pub fn printed_pairs(rows: [Text]) -> CommandResult {
  CommandResult { stdout: paired_header + rows.map(row => "{row}\n").join("") }
}

const dig_header = "dig,run,id,reason,weld_id,offset,distance,clock,depth,rate,years_left\n"

pub fn printed_digs(rows: [Text]) -> CommandResult {
  CommandResult { stdout: dig_header + rows.map(row => "{row}\n").join("") }
}

test "reports on the example" with scenarios {
  expect run_examples() == CommandResult { stdout: example_report.utf8_lossy() }
}

const thirty_sections: List<F64> = [
  0.00, 12.35, 24.36, 36.38, 48.75, 60.59, 72.81, 85.31, 97.27, 108.87, 121.20, 133.62, 145.74,
  157.62, 169.49, 181.19, 192.99, 204.53, 216.43, 228.48, 240.85, 252.57, 265.00, 277.50, 289.22,
  301.57, 313.32, 325.35, 337.45, 349.70, 361.82,
]

test "pits beyond a reroute are paired, and those in it aren't" with scenarios {
  rerouted = thirty_sections[..13]
    + [149.74, 167.74, 185.74, 203.74, 216.74]
    + thirty_sections[15..].map(at => at + 40.0)
  older = tally(weld_rows("W", thirty_sections), [
    "A1,50.000,pit,2:00,20", "A2,150.000,pit,6:00,60", "A3,300.000,pit,9:00,25",
  ])
  newer = tally(weld_rows("G", rerouted), [
    "B1,50.000,pit,2:00,20", "B2,150.000,pit,6:00,9", "B3,300.000,pit,9:00,26",
    "B4,340.000,pit,9:00,41",
  ])
  expect run_on(older, newer) == CommandResult {
    stdout: """
      Matched welds: 29 (the old run has 31, the new run 34)
      Defects that have grown: 1

      Paired defects: 2
      old_id  old_distance  old_clock  old_depth  new_id  new_distance  new_clock  new_depth  depth_change
      A3           300.000       9:00      25.00  B4           340.000       9:00      41.00         16.00
      A1            50.000       2:00      20.00  B1            50.000       2:00      20.00          0.00

      New defects: 2
      run  id  distance  clock  depth  reason
      new  B2   150.000   6:00   9.00  replaced_pipe
      new  B3   300.000   9:00  26.00  no_counterpart

      Unmatched defects: 1
      run  id  distance  clock  depth  reason
      old  A2   150.000   6:00  60.00  replaced_pipe

      Replaced stretches: 1
      old_start  old_end  new_start  new_end
        145.740  181.190    145.740  221.190

      """,
  }
}

test "two loose pairs beat an exact one" with scenarios {
  older = tally(weld_rows("W", short_line), ["A1,5.000,pit,6:00,20", "A2,5.280,pit,6:00,55"])
  newer = tally(weld_rows("G", short_line), ["B1,4.720,pit,6:00,12", "B2,5.000,pit,6:00,58"])
  expect run_on(older, newer, "--csv paired") == printed_pairs([
    "A2,5.280,6:00,55.00,B2,5.000,6:00,58.00,3.00",
    `"A1","5.000","6:00","20.00","B1","4.720","6:00","12.00","-8.00"`,
  ])
}

test "each tolerance takes effect" with scenarios {
  expect run_examples("--clock-tolerance 19").stdout.contains("Paired defects: 1\n")
  expect run_examples("--axial-tolerance 0.019").stdout.contains("Paired defects: 1\n")
  expect run_examples("--max-slip 0").exit_code == 1
  expect run_examples("--max-slip 0 --length-tolerance 0.3").stdout == example_report.utf8_lossy()
}

test "a pit may move by just the tolerances, and no more" with scenarios {
  older = tally(weld_rows("W", short_line), [
    "A1,5.000,pit,11:50,20", "A2,30.000,pit,11:50,21", "A3,62.000,pit,6:00,22",
  ])
  newer = tally(weld_rows("G", short_line.map(at => at + 2.0)), [
    "B1,7.500,pit,12:10,30", "B2,32.000,pit,12:11,31", "B3,64.501,pit,6:00,32",
  ])
  result = run_on(older, newer, "--axial-tolerance 0.5 --clock-tolerance 20 --csv unmatched")
  expect result == CommandResult {
    stdout: """
      run,id,distance,clock,depth,reason
      old,A2,30.000,11:50,21.00,no_counterpart
      old,A3,62.000,6:00,22.00,no_counterpart

      """,
  }
}

test "a slip that --max-slip allows is taken out before pits are paired" with scenarios {
  older = tally(weld_rows("W", short_line), ["A1,110.000,pit,3:00,20"])
  newer = tally(weld_rows("G", short_line.map(at => 1.05 * at)), [
    "B1,110.000,pit,3:00,21", "B2,115.500,pit,3:00,45",
  ])
  expect run_on(older, newer, "--max-slip 6 --csv paired")
    == printed_pairs(["A1,110.000,3:00,20.00,B2,115.500,3:00,45.00,25.00"])
}

test "an option out of range is refused" with scenarios {
  option = each("--max-slip 101", "--axial-tolerance 0", "--clock-tolerance 361")
  result = run_examples(option)
  expect result.exit_code == 2 and result.stderr.contains("has to be from")
}

test "a repair from the records stops the pairing in its sections alone" with scenarios {
  options = "--replaced {each("2..14.22", "10..11", "-5..2.001")} --csv"
  expect run_examples("{options} replaced").stdout.lines()[1..]
    == ["0.000,12.100,2.000,14.220", "45.700,57.600,48.160,60.180"]
  expect run_examples("{options} paired").stdout.lines()[1..]
    == ["A2,30.050,6:00,25.00,B2,32.330,6:10,25.00,0.00"]
}

test "a repair has to be a rising range" with scenarios {
  result = run_examples("--replaced {each("5", "5..5", "6..5", "a..b", "5..")}")
  expect result.exit_code == 2 and result.stderr.contains("two rising distances")
}

test "a missing tally is named" with scenarios {
  scenarios.run(main, autostart: false, () => {
    write_file("old", older_example)
    expect run_command("old gone") == refused(2, `"gone": no such file or folder`)
  })
}

test "runs that can't be aligned give no results" with scenarios {
  expect run_on("distance,type\n0,weld\n", newer_example)
    == refused(1, "old: aligning takes at least two welds")
  result = run_on(older_example, "distance,type\n0,weld\n5,weld\n11,weld\n18,weld\n")
  expect result.exit_code == 1 and result.stdout == ""
  expect result.stderr.starts_with("pipealign: the weld patterns don't match.")
}

test "runs in opposite directions give no results" with scenarios {
  older = tally(weld_rows("W", thirty_sections), ["A1,100.000,pit,6:00,20"])
  newer = tally(weld_rows("G", thirty_sections.reversed().map(at => 361.82 - at)), [
    "B1,261.820,pit,6:00,30",
  ])
  result = run_on(older, newer)
  expect result.exit_code == 1 and result.stdout == "" and result.stderr.contains("direction")
}
