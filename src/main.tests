// Runs the real main on a simulated machine. The tests in command/ use these helpers too.
import server/scenarios { CommandResult, run_command, write_file }

pub const older_example: [u8] = embed "../examples/2019.csv"
pub const newer_example: [u8] = embed "../examples/2026.csv"
pub const example_report: [u8] = embed "../examples/report.txt"

// Runs the command on two tallies, whose files are named old and new.
pub fn run_on(older: [u8], newer: [u8], options: Str = "") -> CommandResult {
  var result = CommandResult {}
  scenarios.run(main, autostart: false, () => {
    write_file("old", older)
    write_file("new", newer)
    result = run_command("old new {options}")
  })

  result
}

pub fn run_examples(options: Str = "") -> CommandResult {
  run_on(older_example, newer_example, options)
}

// Takes the rows that describe the pipe, and any others, such as "A1,30,pit,6:00,20".
pub fn tally(pipe: [Text], others: [Text] = []) -> Text {
  "id,distance,type,clock,depth\n" + (pipe + others).map(row => "{row}\n").join("")
}

// Each weld's id is the prefix and its number, counting from 0. Those in `missed` are left out.
pub fn weld_rows(prefix: Str, distances: [F64], missed: [Int] = []) -> List<Text> {
  var rows = List<Text>()
  for number, at in distances {
    if not missed.has(number) { rows.push("{prefix}{number},{at.to_fixed(3)},weld,,") }
  }

  rows
}

// The welds around sections of 12 m, except for those that `odd` gives a length.
pub fn even_welds(sections: Size, first: F64 = 0.0, odd: [(Int, F64)] = []) -> List<F64> {
  var welds: List<F64> = [first]
  for number in 0..sections {
    welds.push(welds[number] + (odd.first_where(section => section.0 == number)?.1 else 12.0))
  }

  welds
}

// The rows of the examples' welds and valve.
pub const older_pipe = without_pits(older_example)
pub const newer_pipe = without_pits(newer_example)

fn without_pits(example: [u8]) -> List<Text> {
  example.utf8_lossy().lines()[1..].map(row => "{row}").filter(row => not row.contains("corrosion"))
}

fn with_examples(scene: fn()) {
  scenarios.run(main, autostart: false, () => {
    write_file("old", older_example)
    write_file("new", newer_example)
    scene()
  })
}

pub fn refused(exit_code: u8, message: Str) -> CommandResult {
  CommandResult { exit_code, stderr: "pipealign: {message}\n" }
}

test "reports on the example" with scenarios {
  with_examples(() => {
    expect run_command("old new") == CommandResult { stdout: example_report.utf8_lossy() }
  })
}

test "each tolerance takes effect" with scenarios {
  with_examples(() => {
    expect run_command("old new --clock-tolerance 19").stdout.contains("Paired defects: 1\n")
    expect run_command("old new --axial-tolerance 0.019").stdout.contains("Paired defects: 1\n")
    expect run_command("old new --max-slip 0").exit_code == 1
    expect run_command("old new --max-slip 0 --length-tolerance 0.3").stdout
      == example_report.utf8_lossy()
  })
}

test "an option out of range is refused" with scenarios {
  option = each("--max-slip 101", "--axial-tolerance 0", "--clock-tolerance 361")
  with_examples(() => {
    result = run_command("old new {option}")
    expect result.exit_code == 2 and result.stderr.contains("has to be from")
  })
}

test "a bad tally is named, with its line" with scenarios {
  with_examples(() => {
    expect run_command("old gone") == refused(2, `"gone": no such file or folder`)
    write_file("bent", concat([newer_example, "X,40,bend,,\n"]))
    expect run_command("old bent")
      == refused(2, `bent: line 17: unknown type "bend" (--ignore passes over a type)`)
    expect run_command("old bent --ignore bend").stdout == example_report.utf8_lossy()
  })
}

test "runs that can't be aligned give no results" with scenarios {
  with_examples(() => {
    write_file("one", "distance,type\n0,weld\n")
    expect run_command("one new") == refused(1, "one: aligning takes at least two welds")
    write_file("other", "distance,type\n0,weld\n5,weld\n11,weld\n18,weld\n")
    result = run_command("old other")
    expect result.exit_code == 1 and result.stdout == ""
    expect result.stderr.starts_with("pipealign: the weld patterns don't match.")
  })
}

test "an id may be in Latin-1, and can't control the terminal" with scenarios {
  with_examples(() => {
    write_file("latin", concat([newer_example, [0xC4, 0x1B], ",90,pit,1:00,5\n"]))
    expect run_command("old latin").stdout.contains("Ä\u{fffd}")
  })
}

test "prints each list as CSV" with scenarios {
  with_examples(() => {
    expect run_command("old new --csv paired").stdout.lines() == [
      "old_id,old_distance,old_clock,old_depth,new_id,new_distance,new_clock,new_depth,depth_change",
      "A1,4.200,11:50,18.00,B1,6.260,12:10,31.00,13.00",
      "A2,30.050,6:00,25.00,B2,32.330,6:10,25.00,0.00",
    ]
    expect run_command("old new --csv new").stdout.lines() == [
      "run,id,distance,clock,depth,reason",
      "new,B3,53.510,5:30,8.00,replaced_pipe",
      "new,B4,88.000,7:45,14.00,no_counterpart",
    ]
    expect run_command("old new --csv unmatched").stdout.lines() == [
      "run,id,distance,clock,depth,reason",
      "old,A3,51.000,5:30,62.00,replaced_pipe",
      "old,A4,75.400,3:15,10.00,no_counterpart",
    ]
    expect run_command("old new --csv replaced").stdout
      == "old_start,old_end,new_start,new_end\n45.700,57.600,48.160,60.180\n"
    expect run_command("old new --csv welds").stdout.lines()[..4] == [
      "old_id,old_distance,new_id,new_distance",
      "W10,0.000,G1,2.000",
      "W20,12.100,G2,14.220",
      "W40,35.900,G3,38.260",
    ]
  })
}

test "an id can't become a formula" with scenarios {
  with_examples(() => {
    write_file("sly", concat([newer_example, "=1+1,90,pit,1:00,5\n"]))
    expect run_command("old sly --csv new").stdout.contains("'=1+1")
  })
}

test "a repair from the records stops the pairing in its sections alone" with scenarios {
  with_examples(() => {
    command = "old new --replaced {each("2..14.22", "10..11", "-5..2.001")} --csv"
    expect run_command("{command} replaced").stdout.lines()[1..]
      == ["0.000,12.100,2.000,14.220", "45.700,57.600,48.160,60.180"]
    expect run_command("{command} paired").stdout.lines()[1..]
      == ["A2,30.050,6:00,25.00,B2,32.330,6:10,25.00,0.00"]
  })
}

test "a repair has to be a rising range" with scenarios {
  with_examples(() => {
    result = run_command("old new --replaced {each("5", "5..5", "6..5", "a..b", "5..")}")
    expect result.exit_code == 2 and result.stderr.contains("two rising distances")
  })
}

test "a byte-order mark doesn't hide the ids of a tally that isn't all UTF-8" with scenarios {
  with_examples(() => {
    write_file("mixed", concat(["\u{feff}", newer_example, [0xC4], ",90,pit,1:00,5\n"]))
    expect run_command("old mixed --csv new").stdout.lines()[1..] == [
      "new,B3,53.510,5:30,8.00,replaced_pipe",
      "new,B4,88.000,7:45,14.00,no_counterpart",
      "new,Ä,90.000,1:00,5.00,no_counterpart",
    ]
  })
}

test "a row with an = in an id is in quotes, whatever the options" with scenarios {
  options = each("", "--pair A1=B1")
  with_examples(() => {
    write_file("new", concat([newer_example, "B=5,90,pit,1:00,5\n"]))
    expect run_command("old new --csv new {options}").stdout.lines()[3]
      == `"new","B=5","90.000","1:00","5.00","no_counterpart"`
  })
}

test "with --pair, an id still can't become a formula" with scenarios {
  id = each("=1", "=B=1", "+B=1", "-B=1", "@B=1", "B =1", "B;=1", "B=1;=1", "B=1\t=1", "B==1")
  with_examples(() => {
    write_file("new", concat([newer_example, "{id},90,pit,1:00,5\n"]))
    expect run_command("old new --csv new --pair A1=B1") == run_command("old new --csv new")
  })
}
