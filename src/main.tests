// Runs the real main on a simulated machine. The tests in command/ use these helpers too.
import server/scenarios { CommandResult, run_command, write_file }

pub const older_example: [u8] = embed "../examples/2019.csv"
pub const newer_example: [u8] = embed "../examples/2026.csv"
pub const example_report: [u8] = embed "../examples/report.txt"

// Runs the command on two tallies, whose files are named old and new.
pub fn run_on(older: [u8], newer: [u8], options: Str = "") -> CommandResult {
  var result = CommandResult {}
  scenarios.run(main, autostart: false, () => {
    write_file("old", older)
    write_file("new", newer)
    result = run_command("old new {options}")
  })

  result
}

pub fn run_examples(options: Str = "") -> CommandResult {
  run_on(older_example, newer_example, options)
}

// Takes the rows that describe the pipe, and any others, such as "A1,30,pit,6:00,20".
pub fn tally(pipe: [Text], others: [Text] = []) -> Text {
  "id,distance,type,clock,depth\n" + (pipe + others).map(row => "{row}\n").join("")
}

// Each weld's id is the prefix and its number, counting from 0. Those in `missed` are left out.
pub fn weld_rows(prefix: Str, distances: [F64], missed: [Int] = []) -> List<Text> {
  var rows = List<Text>()
  for number, at in distances {
    if not missed.has(number) { rows.push("{prefix}{number},{at.to_fixed(3)},weld,,") }
  }

  rows
}

// The welds around sections of 12 m, except for those that `odd` gives a length.
pub fn even_welds(sections: Size, first: F64 = 0.0, odd: [(Int, F64)] = []) -> List<F64> {
  var welds: List<F64> = [first]
  for number in 0..sections {
    welds.push(welds[number] + (odd.first_where(section => section.0 == number)?.1 else 12.0))
  }

  welds
}

// The rows of the examples' welds and valve.
pub const older_pipe = without_pits(older_example)
pub const newer_pipe = without_pits(newer_example)

fn without_pits(example: [u8]) -> List<Text> {
  example.utf8_lossy().lines()[1..].map(row => "{row}").filter(row => not row.contains("corrosion"))
}

fn with_examples(scene: fn()) {
  scenarios.run(main, autostart: false, () => {
    write_file("old", older_example)
    write_file("new", newer_example)
    scene()
  })
}

pub fn refused(exit_code: u8, message: Str) -> CommandResult {
  CommandResult { exit_code, stderr: "pipealign: {message}\n" }
}

test "reports on the example" with scenarios {
  with_examples(() => {
    expect run_command("old new") == CommandResult { stdout: example_report.utf8_lossy() }
  })
}

test "each tolerance takes effect" with scenarios {
  with_examples(() => {
    expect run_command("old new --clock-tolerance 19").stdout.contains("Paired defects: 1\n")
    expect run_command("old new --axial-tolerance 0.019").stdout.contains("Paired defects: 1\n")
    expect run_command("old new --max-slip 0").exit_code == 1
    expect run_command("old new --max-slip 0 --length-tolerance 0.3").stdout
      == example_report.utf8_lossy()
  })
}

test "an option out of range is refused" with scenarios {
  option = each("--max-slip 101", "--axial-tolerance 0", "--clock-tolerance 361")
  with_examples(() => {
    result = run_command("old new {option}")
    expect result.exit_code == 2 and result.stderr.contains("has to be from")
  })
}

test "a bad tally is named, with its line" with scenarios {
  with_examples(() => {
    expect run_command("old gone") == refused(2, `"gone": no such file or folder`)
    write_file("bent", concat([newer_example, "X,40,bend,,\n"]))
    expect run_command("old bent")
      == refused(2, `bent: line 17: unknown type "bend" (--ignore passes over a type)`)
    expect run_command("old bent --ignore bend").stdout == example_report.utf8_lossy()
  })
}

test "runs that can't be aligned give no results" with scenarios {
  with_examples(() => {
    write_file("one", "distance,type\n0,weld\n")
    expect run_command("one new") == refused(1, "one: aligning takes at least two welds")
    write_file("other", "distance,type\n0,weld\n5,weld\n11,weld\n18,weld\n")
    result = run_command("old other")
    expect result.exit_code == 1 and result.stdout == ""
    expect result.stderr.starts_with("pipealign: the weld patterns don't match.")
  })
}

test "an id may be in Latin-1, and can't control the terminal" with scenarios {
  with_examples(() => {
    write_file("latin", concat([newer_example, [0xC4, 0x1B], ",90,pit,1:00,5\n"]))
    expect run_command("old latin").stdout.contains("Ä\u{fffd}")
  })
}

test "prints each list as CSV" with scenarios {
  with_examples(() => {
    expect run_command("old new --csv paired").stdout.lines() == [
      "old_id,old_distance,old_clock,old_depth,new_id,new_distance,new_clock,new_depth,depth_change",
      "A1,4.200,11:50,18.00,B1,6.260,12:10,31.00,13.00",
      "A2,30.050,6:00,25.00,B2,32.330,6:10,25.00,0.00",
    ]
    expect run_command("old new --csv new").stdout.lines() == [
      "run,id,distance,clock,depth,reason",
      "new,B3,53.510,5:30,8.00,replaced_pipe",
      "new,B4,88.000,7:45,14.00,no_counterpart",
    ]
    expect run_command("old new --csv unmatched").stdout.lines() == [
      "run,id,distance,clock,depth,reason",
      "old,A3,51.000,5:30,62.00,replaced_pipe",
      "old,A4,75.400,3:15,10.00,no_counterpart",
    ]
    expect run_command("old new --csv replaced").stdout
      == "old_start,old_end,new_start,new_end\n45.700,57.600,48.160,60.180\n"
    expect run_command("old new --csv welds").stdout.lines()[..4] == [
      "old_id,old_distance,new_id,new_distance",
      "W10,0.000,G1,2.000",
      "W20,12.100,G2,14.220",
      "W40,35.900,G3,38.260",
    ]
  })
}

test "an id can't become a formula" with scenarios {
  with_examples(() => {
    write_file("sly", concat([newer_example, "=1+1,90,pit,1:00,5\n"]))
    expect run_command("old sly --csv new").stdout.contains("'=1+1")
  })
}

test "a repair from the records stops the pairing in its sections alone" with scenarios {
  with_examples(() => {
    command = "old new --replaced {each("2..14.22", "10..11", "-5..2.001")} --csv"
    expect run_command("{command} replaced").stdout.lines()[1..]
      == ["0.000,12.100,2.000,14.220", "45.700,57.600,48.160,60.180"]
    expect run_command("{command} paired").stdout.lines()[1..]
      == ["A2,30.050,6:00,25.00,B2,32.330,6:10,25.00,0.00"]
  })
}

test "a repair has to be a rising range" with scenarios {
  with_examples(() => {
    result = run_command("old new --replaced {each("5", "5..5", "6..5", "a..b", "5..")}")
    expect result.exit_code == 2 and result.stderr.contains("two rising distances")
  })
}

test "a byte-order mark doesn't hide the ids of a tally that isn't all UTF-8" with scenarios {
  with_examples(() => {
    write_file("mixed", concat(["\u{feff}", newer_example, [0xC4], ",90,pit,1:00,5\n"]))
    expect run_command("old mixed --csv new").stdout.lines()[1..] == [
      "new,B3,53.510,5:30,8.00,replaced_pipe",
      "new,B4,88.000,7:45,14.00,no_counterpart",
      "new,Ä,90.000,1:00,5.00,no_counterpart",
    ]
  })
}

test "a row with an = in an id is in quotes, whatever the options" with scenarios {
  options = each("", "--pair A1=B1")
  with_examples(() => {
    write_file("new", concat([newer_example, "B=5,90,pit,1:00,5\n"]))
    expect run_command("old new --csv new {options}").stdout.lines()[3]
      == `"new","B=5","90.000","1:00","5.00","no_counterpart"`
  })
}

test "with --pair, an id still can't become a formula" with scenarios {
  id = each("=1", "=B=1", "+B=1", "-B=1", "@B=1", "B =1", "B;=1", "B=1;=1", "B=1\t=1", "B==1")
  with_examples(() => {
    write_file("new", concat([newer_example, "{id},90,pit,1:00,5\n"]))
    expect run_command("old new --csv new --pair A1=B1") == run_command("old new --csv new")
  })
}

// Each is a row of that run's tally.
data Pits { older: List<Text>, newer: List<Text> }

// The number of matched welds, and the rows of two of the report's tables.
data Findings { matched: Int, replaced: List<Text>, digs: List<Text> }

fn report_on(older: [F64], newer: [F64], pits: Pits) -> CommandResult {
  write_file("old", tally_with_welds("W", older) + pits.older.join("\n"))
  write_file("new", tally_with_welds("G", newer) + pits.newer.join("\n"))
  run_command("old new --years 7")
}

fn tally_with_welds(prefix: Str, welds: [F64]) -> Text {
  var text = "id,distance,type,clock,depth\n"
  for number, at in welds { text.add("{prefix}{number},{at.to_fixed(2)},weld,,\n") }
  text
}

// Expects results, and no warning.
fn findings(older: [F64], newer: [F64], pits: Pits) -> Findings {
  result = report_on(older, newer, pits)
  expect result.exit_code == 0 and result.stderr == ""
  Findings {
    matched: result.stdout.words().get(2)?.to_int() else panic("the report starts with a count"),
    replaced: rows_under("Replaced stretches", result.stdout),
    digs: rows_under("Defects to dig", result.stdout),
  }
}

fn rows_under(title: Str, output: Str) -> List<Text> {
  section = output.split_text("\n\n").first_where(part => part.starts_with(title))
    else panic("no such section")
  lines = section.lines()
  lines[min(2, lines.size)..].map(line => line.words().list().join(" "))
}

test "nearly even pipe isn't called replaced for readings that are 2 cm apart" with scenarios {
  older: List<F64> = [
    0.00, 12.01, 24.02, 36.02, 48.04, 60.06, 72.06, 84.08, 96.10, 108.10, 120.07, 132.04, 144.00,
    156.01, 168.01, 180.01, 192.02, 203.98, 215.99, 228.03, 239.96, 252.01, 257.01, 268.96, 280.97,
  ]
  newer: List<F64> = [
    0.00, 12.01, 24.00, 36.04, 48.03, 60.06, 72.07, 84.07, 96.09, 108.10, 120.07, 132.04, 144.01,
    156.01, 168.00, 180.01, 192.02, 204.00, 215.99, 228.04, 239.96, 252.01, 257.01, 268.96, 280.96,
  ]
  pits = Pits {
    older: ["A1,30.00,pit,6:00,20", "A2,54.00,pit,6:00,75"],
    newer: ["B1,30.00,pit,6:00,25"],
  }

  with_examples(() => {
    expect findings(older, newer, pits) == Findings {
      matched: 25,
      replaced: [],
      digs: ["1 old A2 no_counterpart G4 5.965 53.995 6:00 75.00 0.50 0.0"],
    }
  })
}

test "pipe with a pattern isn't called replaced for readings that are 3 cm apart" with scenarios {
  older: List<F64> = [
    0.00, 11.97, 23.88, 35.57, 47.67, 59.63, 71.42, 83.20, 95.36, 107.46, 119.46, 131.41, 143.62,
    155.73, 167.77, 179.72, 191.73, 203.64, 215.57, 227.52, 239.57, 251.36, 263.12, 274.99, 287.16,
    299.05, 311.10, 323.03, 335.17, 347.35, 359.42,
  ]
  newer: List<F64> = [
    0.00, 11.95, 23.87, 35.57, 47.67, 59.63, 71.42, 83.20, 95.35, 107.46, 119.46, 131.42, 143.59,
    155.72, 167.75, 179.74, 191.72, 203.66, 215.55, 227.54, 239.55, 251.35, 263.12, 275.00, 287.14,
    299.07, 311.12, 323.03, 335.18, 347.34, 359.41,
  ]
  pits = Pits {
    older: ["A1,185.00,pit,6:00,30", "A2,210.00,pit,6:00,72"],
    newer: ["B1,185.02,pit,6:00,58"],
  }

  with_examples(() => {
    expect findings(older, newer, pits) == Findings {
      matched: 31,
      replaced: [],
      digs: [
        "1 old A2 no_counterpart G17 6.339 209.999 6:00 72.00 0.50 0.0",
        "2 new B1 paired G15 5.280 185.020 6:00 58.00 4.00 3.0",
      ],
    }
  })
}

// The welds between whole joints (L) of 12 m and half ones (S).
fn joints(sections: Str) -> List<F64> {
  var welds: List<F64> = [0.0]
  for section in sections.bytes {
    welds.push(welds[welds.size - 1] + if section == 'L' { 12.0 } else { 6.0 })
  }

  welds
}

const sixty_joints = "LSSSLSLLSSSLSSLLSLSLLLLLSSLSLLSSLLSSLSSLLSSLSLLLLLLSLLSLSLLL"

test "a missed weld between half joints marks them alone as replaced" with scenarios {
  older = joints(sixty_joints)
  newer = older.filter(at => at != 282.0)
  pits = Pits {
    older: ["A1,105.00,pit,6:00,20", "A2,225.00,pit,6:00,55"],
    newer: ["B1,105.00,pit,6:00,55", "B2,225.00,pit,6:00,56"],
  }

  with_examples(() => {
    expect findings(older, newer, pits) == Findings {
      matched: 60,
      replaced: ["276.000 288.000 276.000 288.000"],
      digs: ["1 new B1 paired G12 3.000 105.000 6:00 55.00 5.00 3.0"],
    }
  })
}

test "a missed weld beside a whole joint marks nothing as replaced" with scenarios {
  older = joints(sixty_joints)
  newer = older.filter(at => at != 312.0)
  pits = Pits {
    older: ["A1,105.00,pit,6:00,30", "A2,150.00,pit,6:00,75"],
    newer: ["B1,105.00,pit,6:00,58"],
  }

  with_examples(() => {
    expect findings(older, newer, pits) == Findings {
      matched: 60,
      replaced: [],
      digs: [
        "1 old A2 no_counterpart G17 6.000 150.000 6:00 75.00 0.50 0.0",
        "2 new B1 paired G12 3.000 105.000 6:00 58.00 4.00 3.0",
      ],
    }
  })
}

test "a missed weld doesn't get a mix of joints refused" with scenarios {
  older = joints("LSLLLLLLSSLSLSLLSSSSLSLSLLSSLS")
  newer = older.filter(at => at != 150.0)
  pits = Pits { older: ["A1,148.00,pit,6:00,30"], newer: ["B1,148.00,pit,6:00,58"] }
  with_examples(() => {
    expect findings(older, newer, pits) == Findings {
      matched: 30,
      replaced: [],
      digs: ["1 new B1 paired G14 10.000 148.000 6:00 58.00 4.00 3.0"],
    }
  })
}

test "a steady slip doesn't shift the first welds of runs that start apart" with scenarios {
  older: List<F64> = [
    0.00, 12.30, 24.66, 36.80, 48.81, 60.65, 72.46, 84.94, 96.97, 108.87, 120.71, 132.55, 144.31,
    156.92, 169.15, 181.46, 193.55, 205.63, 217.89, 229.85, 241.80, 253.65, 265.57, 278.13,
  ]
  newer: List<F64> = [
    0.00, 11.74, 24.18, 36.63, 48.91, 61.03, 73.02, 84.93, 97.51, 109.69, 121.68, 133.64, 145.60,
    157.49, 170.23, 182.58, 194.99, 207.24, 219.41, 231.80, 243.88, 255.93, 267.90, 279.97, 292.66,
  ]
  pits = Pits {
    older: ["A1,6.00,pit,6:00,55", "A2,18.30,pit,6:00,20"],
    newer: ["B1,17.80,pit,6:00,56", "B2,30.22,pit,6:00,55"],
  }

  with_examples(() => {
    expect findings(older, newer, pits) == Findings {
      matched: 24,
      replaced: [],
      digs: ["1 new B2 paired G2 6.040 30.220 6:00 55.00 5.00 3.0"],
    }
  })
}

test "a steady slip doesn't get the start of a line called replaced" with scenarios {
  older: List<F64> = [
    0.01, 11.60, 23.54, 35.89, 47.35, 59.56, 71.37, 83.68, 95.57, 107.53, 119.65, 131.48, 143.46,
    155.41, 167.82, 179.89, 191.40, 203.48, 215.55, 227.54, 239.91,
  ]
  newer: List<F64> = [
    0.01, 11.73, 23.76, 36.25, 47.82, 60.17, 72.09, 84.51, 96.51, 108.60, 120.85, 132.80, 144.91,
    156.96, 169.50, 181.70, 193.32, 205.53, 217.71, 229.81, 242.32,
  ]
  pits = Pits { older: ["A1,30.00,pit,6:00,30"], newer: ["B1,30.30,pit,6:00,58"] }
  with_examples(() => {
    expect findings(older, newer, pits) == Findings {
      matched: 21,
      replaced: [],
      digs: ["1 new B1 paired G2 6.540 30.300 6:00 58.00 4.00 3.0"],
    }
  })
}

// The welds of a line whose sections are from 11.50 to 12.50 m.
fn drawn_line(sections: Size, seed: Int) -> List<F64> {
  var centimetres: List<Int> = [0], state = seed
  for _ in 0..sections {
    state = state * 16807 % 2147483647
    centimetres.push(centimetres[centimetres.size - 1] + 1150 + state % 101)
  }

  centimetres.map(at => F64(at) / 100.0)
}

test "a short older run doesn't pass for part of another pipeline" with scenarios {
  pits = Pits { older: ["A1,6,pit,6:00,55"], newer: ["B1,45735.17,pit,6:00,55"] }
  with_examples(() => {
    result = report_on(drawn_line(20, 1009), drawn_line(5000, 1), pits)
    expect result.exit_code == 1 or result.stderr.contains("warning")
  })
}

test "a missed weld doesn't put a short run kilometres out on a long line" with scenarios {
  older = drawn_line(5000, 1)
  newer = (older[916..926] + older[927..957]).map(at => at - older[916])
  pits = Pits {
    older: ["A1,5000.00,pit,6:00,75", "A2,10991.05,pit,6:00,20"],
    newer: ["B1,5.00,pit,6:00,55"],
  }

  with_examples(() => {
    expect findings(older, newer, pits) == Findings {
      matched: 40,
      replaced: [],
      digs: [
        "1 old A1 outside_alignment 6:00 75.00 0.50 0.0",
        "2 new B1 paired G0 5.000 5.000 6:00 55.00 5.00 3.0",
      ],
    }
  })
}
