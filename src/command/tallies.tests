// Reading the two files.
import server/scenarios
import ../main { example_report, newer_example, older_example, refused, run_on }

test "a bad tally is named, with its line" with scenarios {
  newer = concat([newer_example, "X,40,bend,,\n"])
  expect run_on(older_example, newer)
    == refused(2, `new: line 17: unknown type "bend" (--ignore passes over a type)`)
  expect run_on(older_example, newer, "--ignore bend").stdout == example_report.utf8_lossy()
}

test "an id may be in Latin-1, and can't control the terminal" with scenarios {
  newer = concat([newer_example, [0xC4, 0x1B], ",90,pit,1:00,5\n"])
  expect run_on(older_example, newer).stdout.contains("Ä\u{fffd}")
}

test "a byte-order mark doesn't hide the ids of a tally that isn't all UTF-8" with scenarios {
  newer = concat(["\u{feff}", newer_example, [0xC4], ",90,pit,1:00,5\n"])
  expect run_on(older_example, newer, "--csv new").stdout.lines()[1..] == [
    "new,B3,53.510,5:30,8.00,replaced_pipe",
    "new,B4,88.000,7:45,14.00,no_counterpart",
    "new,Ä,90.000,1:00,5.00,no_counterpart",
  ]
}
