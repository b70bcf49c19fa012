// Reading the two files.
import server/scenarios
import ../main {
  example_report, newer_example, older_example, printed_pairs, refused, run_on, short_line, tally,
  weld_rows,
}

test "a bad tally is named, with its line" with scenarios {
  newer = concat([newer_example, "X,40,bend,,\n"])
  expect run_on(older_example, newer)
    == refused(2, `new: line 17: unknown type "bend" (--ignore passes over a type)`)
  expect run_on(older_example, newer, "--ignore bend").stdout == example_report.utf8_lossy()
}

test "an id may be in Latin-1, and can't control the terminal" with scenarios {
  newer = concat([newer_example, [0xC4, 0x1B], ",90,pit,1:00,5\n"])
  expect run_on(older_example, newer).stdout.contains("Ä\u{fffd}")
}

test "a byte-order mark doesn't hide the ids of a tally that isn't all UTF-8" with scenarios {
  newer = concat(["\u{feff}", newer_example, [0xC4], ",90,pit,1:00,5\n"])
  expect run_on(older_example, newer, "--csv new").stdout.lines()[1..] == [
    "new,B3,53.510,5:30,8.00,replaced_pipe",
    "new,B4,88.000,7:45,14.00,no_counterpart",
    "new,Ä,90.000,1:00,5.00,no_counterpart",
  ]
}

test "tallies may differ in their separators, columns, order and numbers" with scenarios {
  older_rows = [
    "Type;Depth;Remark;Clock;Distance",
    "Metal Loss;22,5;near tap;4,5;30,0504",
    "Bend;;;;40",
    "Girth Weld;;;;114,6",
    "Girth Weld;;;;102,3",
    "Girth Weld;;;;92,1",
    "Girth Weld;;;;80,9",
    "Girth Weld;;;;68,3",
    "Girth Weld;;;;57,6",
    "Girth Weld;;;;45,7",
    "Girth Weld;;;;35,9",
    "Girth Weld;;;;23,5",
    "Girth Weld;;;;12,1",
    "Girth Weld;;;;0,0",
  ]
  older = older_rows.map(row => "{row}\r\n").join("")
  newer = tally(weld_rows("G", short_line.map(at => at + 2.0)), ["B1,32.100,pit,4:40,30 %"])
    .replace(",", "\t")
  expect run_on(older, newer, "--ignore bend --csv paired")
    == printed_pairs(["line 2,30.050,4:30,22.50,B1,32.100,4:40,30.00,7.50"])
  expect run_on(older, newer)
    == refused(2, `old: line 3: unknown type "bend" (--ignore passes over a type)`)
}
