// Runs the real main on a simulated machine. The tests in command/ use these helpers too.
import server/scenarios { CommandResult, run_command, write_file }

pub const older_example: [u8] = embed "../examples/2019.csv"
pub const newer_example: [u8] = embed "../examples/2026.csv"
pub const example_report: [u8] = embed "../examples/report.txt"

// Runs the command on two tallies, whose files are named old and new.
pub fn run_on(older: [u8], newer: [u8], options: Str = "") -> CommandResult {
  var result = CommandResult {}
  scenarios.run(main, autostart: false, () => {
    write_file("old", older)
    write_file("new", newer)
    result = run_command("old new {options}")
  })

  result
}

pub fn run_examples(options: Str = "") -> CommandResult {
  run_on(older_example, newer_example, options)
}

// Takes the rows that describe the pipe, and any others, such as "A1,30,pit,6:00,20".
pub fn tally(pipe: [Text], others: [Text] = []) -> Text {
  "id,distance,type,clock,depth\n" + (pipe + others).map(row => "{row}\n").join("")
}

// Each weld's id is the prefix and its number, counting from 0. Those in `missed` are left out.
pub fn weld_rows(prefix: Str, distances: [F64], missed: [Int] = []) -> List<Text> {
  var rows = List<Text>()
  for number, at in distances {
    if not missed.has(number) { rows.push("{prefix}{number},{at.to_fixed(3)},weld,,") }
  }

  rows
}

// The welds around sections of 12 m, except for those that `odd` gives a length.
pub fn even_welds(sections: Size, first: F64 = 0.0, odd: [(Int, F64)] = []) -> List<F64> {
  var welds: List<F64> = [first]
  for number in 0..sections {
    welds.push(welds[number] + (odd.first_where(section => section.0 == number)?.1 else 12.0))
  }

  welds
}

// The rows of the examples' welds and valve.
pub const older_pipe = without_pits(older_example)
pub const newer_pipe = without_pits(newer_example)

fn without_pits(example: [u8]) -> List<Text> {
  example.utf8_lossy().lines()[1..].map(row => "{row}").filter(row => not row.contains("corrosion"))
}

pub fn refused(exit_code: u8, message: Str) -> CommandResult {
  CommandResult { exit_code, stderr: "pipealign: {message}\n" }
}

test "reports on the example" with scenarios {
  expect run_examples() == CommandResult { stdout: example_report.utf8_lossy() }
}

test "each tolerance takes effect" with scenarios {
  expect run_examples("--clock-tolerance 19").stdout.contains("Paired defects: 1\n")
  expect run_examples("--axial-tolerance 0.019").stdout.contains("Paired defects: 1\n")
  expect run_examples("--max-slip 0").exit_code == 1
  expect run_examples("--max-slip 0 --length-tolerance 0.3").stdout == example_report.utf8_lossy()
}

test "an option out of range is refused" with scenarios {
  option = each("--max-slip 101", "--axial-tolerance 0", "--clock-tolerance 361")
  result = run_examples(option)
  expect result.exit_code == 2 and result.stderr.contains("has to be from")
}

test "a repair from the records stops the pairing in its sections alone" with scenarios {
  options = "--replaced {each("2..14.22", "10..11", "-5..2.001")} --csv"
  expect run_examples("{options} replaced").stdout.lines()[1..]
    == ["0.000,12.100,2.000,14.220", "45.700,57.600,48.160,60.180"]
  expect run_examples("{options} paired").stdout.lines()[1..]
    == ["A2,30.050,6:00,25.00,B2,32.330,6:10,25.00,0.00"]
}

test "a repair has to be a rising range" with scenarios {
  result = run_examples("--replaced {each("5", "5..5", "6..5", "a..b", "5..")}")
  expect result.exit_code == 2 and result.stderr.contains("two rising distances")
}

test "a missing tally is named" with scenarios {
  scenarios.run(main, autostart: false, () => {
    write_file("old", older_example)
    expect run_command("old gone") == refused(2, `"gone": no such file or folder`)
  })
}

test "runs that can't be aligned give no results" with scenarios {
  expect run_on("distance,type\n0,weld\n", newer_example)
    == refused(1, "old: aligning takes at least two welds")
  result = run_on(older_example, "distance,type\n0,weld\n5,weld\n11,weld\n18,weld\n")
  expect result.exit_code == 1 and result.stdout == ""
  expect result.stderr.starts_with("pipealign: the weld patterns don't match.")
}
