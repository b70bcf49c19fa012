// Unchanged pipe isn't shifted or called replaced, which would take its pits off the dig list.
// These lines have scatter, slip, mixed joints or a short run.
import server/scenarios { CommandResult }
import ../main { run_on, tally, weld_rows }

// The number of matched welds, and the rows of two of the report's tables.
data Findings { matched: Int, replaced: List<Text>, digs: List<Text> }

// Expects a report with a dig list, and no warning.
fn findings(result: CommandResult) -> Findings {
  expect result.exit_code == 0 and result.stderr == ""
  Findings {
    matched: result.stdout.words().get(2)?.to_int() else panic("the report starts with a count"),
    replaced: rows_under("Replaced stretches", result.stdout),
    digs: rows_under("Defects to dig", result.stdout),
  }
}

fn rows_under(title: Str, output: Str) -> List<Text> {
  section = output.split_text("\n\n").first_where(part => part.starts_with(title))
    else panic("no such section")
  lines = section.lines()
  lines[min(2, lines.size)..].map(line => line.words().list().join(" "))
}

test "nearly even pipe isn't called replaced for readings that are 2 cm apart" with scenarios {
  older: List<F64> = [
    0.00, 12.01, 24.02, 36.02, 48.04, 60.06, 72.06, 84.08, 96.10, 108.10, 120.07, 132.04, 144.00,
    156.01, 168.01, 180.01, 192.02, 203.98, 215.99, 228.03, 239.96, 252.01, 257.01, 268.96, 280.97,
  ]
  newer: List<F64> = [
    0.00, 12.01, 24.00, 36.04, 48.03, 60.06, 72.07, 84.07, 96.09, 108.10, 120.07, 132.04, 144.01,
    156.01, 168.00, 180.01, 192.02, 204.00, 215.99, 228.04, 239.96, 252.01, 257.01, 268.96, 280.96,
  ]
  result = run_on(
    tally(weld_rows("W", older), ["A1,30.00,pit,6:00,20", "A2,54.00,pit,6:00,75"]),
    tally(weld_rows("G", newer), ["B1,30.00,pit,6:00,25"]),
    "--years 7",
  )
  expect findings(result) == Findings {
    matched: 25,
    replaced: [],
    digs: ["1 old A2 no_counterpart G4 5.965 53.995 6:00 75.00 0.50 0.0"],
  }
}

test "pipe with a pattern isn't called replaced for readings that are 3 cm apart" with scenarios {
  older: List<F64> = [
    0.00, 11.97, 23.88, 35.57, 47.67, 59.63, 71.42, 83.20, 95.36, 107.46, 119.46, 131.41, 143.62,
    155.73, 167.77, 179.72, 191.73, 203.64, 215.57, 227.52, 239.57, 251.36, 263.12, 274.99, 287.16,
    299.05, 311.10, 323.03, 335.17, 347.35, 359.42,
  ]
  newer: List<F64> = [
    0.00, 11.95, 23.87, 35.57, 47.67, 59.63, 71.42, 83.20, 95.35, 107.46, 119.46, 131.42, 143.59,
    155.72, 167.75, 179.74, 191.72, 203.66, 215.55, 227.54, 239.55, 251.35, 263.12, 275.00, 287.14,
    299.07, 311.12, 323.03, 335.18, 347.34, 359.41,
  ]
  result = run_on(
    tally(weld_rows("W", older), ["A1,185.00,pit,6:00,30", "A2,210.00,pit,6:00,72"]),
    tally(weld_rows("G", newer), ["B1,185.02,pit,6:00,58"]),
    "--years 7",
  )
  expect findings(result) == Findings {
    matched: 31,
    replaced: [],
    digs: [
      "1 old A2 no_counterpart G17 6.339 209.999 6:00 72.00 0.50 0.0",
      "2 new B1 paired G15 5.280 185.020 6:00 58.00 4.00 3.0",
    ],
  }
}

test "a steady slip doesn't shift the first welds of runs that start apart" with scenarios {
  older: List<F64> = [
    0.00, 12.30, 24.66, 36.80, 48.81, 60.65, 72.46, 84.94, 96.97, 108.87, 120.71, 132.55, 144.31,
    156.92, 169.15, 181.46, 193.55, 205.63, 217.89, 229.85, 241.80, 253.65, 265.57, 278.13,
  ]
  newer: List<F64> = [
    0.00, 11.74, 24.18, 36.63, 48.91, 61.03, 73.02, 84.93, 97.51, 109.69, 121.68, 133.64, 145.60,
    157.49, 170.23, 182.58, 194.99, 207.24, 219.41, 231.80, 243.88, 255.93, 267.90, 279.97, 292.66,
  ]
  result = run_on(
    tally(weld_rows("W", older), ["A1,6.00,pit,6:00,55", "A2,18.30,pit,6:00,20"]),
    tally(weld_rows("G", newer), ["B1,17.80,pit,6:00,56", "B2,30.22,pit,6:00,55"]),
    "--years 7",
  )
  expect findings(result) == Findings {
    matched: 24,
    replaced: [],
    digs: ["1 new B2 paired G2 6.040 30.220 6:00 55.00 5.00 3.0"],
  }
}

test "a steady slip doesn't get the start of a line called replaced" with scenarios {
  older: List<F64> = [
    0.01, 11.60, 23.54, 35.89, 47.35, 59.56, 71.37, 83.68, 95.57, 107.53, 119.65, 131.48, 143.46,
    155.41, 167.82, 179.89, 191.40, 203.48, 215.55, 227.54, 239.91,
  ]
  newer: List<F64> = [
    0.01, 11.73, 23.76, 36.25, 47.82, 60.17, 72.09, 84.51, 96.51, 108.60, 120.85, 132.80, 144.91,
    156.96, 169.50, 181.70, 193.32, 205.53, 217.71, 229.81, 242.32,
  ]
  result = run_on(
    tally(weld_rows("W", older), ["A1,30.00,pit,6:00,30"]),
    tally(weld_rows("G", newer), ["B1,30.30,pit,6:00,58"]),
    "--years 7",
  )
  expect findings(result) == Findings {
    matched: 21,
    replaced: [],
    digs: ["1 new B1 paired G2 6.540 30.300 6:00 58.00 4.00 3.0"],
  }
}

// The welds between whole joints (L) of 12 m and half ones (S).
fn joints(sections: Str) -> List<F64> {
  var welds: List<F64> = [0.0]
  for section in sections.bytes {
    welds.push(welds[welds.size - 1] + if section == 'L' { 12.0 } else { 6.0 })
  }

  welds
}

const sixty_joints = "LSSSLSLLSSSLSSLLSLSLLLLLSSLSLLSSLLSSLSSLLSSLSLLLLLLSLLSLSLLL"

test "a missed weld between half joints marks them alone as replaced" with scenarios {
  older = joints(sixty_joints)
  newer = older.filter(at => at != 282.0)
  result = run_on(
    tally(weld_rows("W", older), ["A1,105.00,pit,6:00,20", "A2,225.00,pit,6:00,55"]),
    tally(weld_rows("G", newer), ["B1,105.00,pit,6:00,55", "B2,225.00,pit,6:00,56"]),
    "--years 7",
  )
  expect findings(result) == Findings {
    matched: 60,
    replaced: ["276.000 288.000 276.000 288.000"],
    digs: ["1 new B1 paired G12 3.000 105.000 6:00 55.00 5.00 3.0"],
  }
}

test "a missed weld beside a whole joint marks nothing as replaced" with scenarios {
  older = joints(sixty_joints)
  newer = older.filter(at => at != 312.0)
  result = run_on(
    tally(weld_rows("W", older), ["A1,105.00,pit,6:00,30", "A2,150.00,pit,6:00,75"]),
    tally(weld_rows("G", newer), ["B1,105.00,pit,6:00,58"]),
    "--years 7",
  )
  expect findings(result) == Findings {
    matched: 60,
    replaced: [],
    digs: [
      "1 old A2 no_counterpart G17 6.000 150.000 6:00 75.00 0.50 0.0",
      "2 new B1 paired G12 3.000 105.000 6:00 58.00 4.00 3.0",
    ],
  }
}

test "a missed weld doesn't get a mix of joints refused" with scenarios {
  older = joints("LSLLLLLLSSLSLSLLSSSSLSLSLLSSLS")
  newer = older.filter(at => at != 150.0)
  result = run_on(
    tally(weld_rows("W", older), ["A1,148.00,pit,6:00,30"]),
    tally(weld_rows("G", newer), ["B1,148.00,pit,6:00,58"]),
    "--years 7",
  )
  expect findings(result) == Findings {
    matched: 30,
    replaced: [],
    digs: ["1 new B1 paired G14 10.000 148.000 6:00 58.00 4.00 3.0"],
  }
}

// The welds of a line whose sections are from 11.50 to 12.50 m.
fn drawn_line(sections: Size, seed: Int) -> List<F64> {
  var centimetres: List<Int> = [0], state = seed
  for _ in 0..sections {
    state = state * 16807 % 2147483647
    centimetres.push(centimetres[centimetres.size - 1] + 1150 + state % 101)
  }

  centimetres.map(at => F64(at) / 100.0)
}

test "a short older run doesn't pass for part of another pipeline" with scenarios {
  (older, newer) = (drawn_line(20, 1009), drawn_line(5000, 1))
  result = run_on(
    tally(weld_rows("W", older), ["A1,6,pit,6:00,55"]),
    tally(weld_rows("G", newer), ["B1,45735.17,pit,6:00,55"]),
    "--years 7",
  )
  expect result.exit_code == 1 or result.stderr.contains("warning")
}

test "a missed weld doesn't put a short run kilometres out on a long line" with scenarios {
  older = drawn_line(5000, 1)
  newer = (older[916..926] + older[927..957]).map(at => at - older[916])
  result = run_on(
    tally(weld_rows("W", older), ["A1,5000.00,pit,6:00,75", "A2,10991.05,pit,6:00,20"]),
    tally(weld_rows("G", newer), ["B1,5.00,pit,6:00,55"]),
    "--years 7",
  )
  expect findings(result) == Findings {
    matched: 40,
    replaced: [],
    digs: [
      "1 old A1 outside_alignment 6:00 75.00 0.50 0.0",
      "2 new B1 paired G0 5.000 5.000 6:00 55.00 5.00 3.0",
    ],
  }
}
