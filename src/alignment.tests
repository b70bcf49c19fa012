import ./samples { welds_at }

// Judges the pipe from 24 m to the last of each list, after two sections that the runs agree on.
fn is_judged_replaced(older: [F64], newer: [F64]) -> Bool {
  lead: List<F64> = [0.0, 12.0, 24.0]
  matches: List<Match> = [
    Match { older: 2, newer: 2 },
    Match { older: 2 + older.size, newer: 2 + newer.size },
  ]
  Alignment(
    welds_at(lead + older),
    welds_at(lead + newer),
    matches,
    Odometry {},
  ).stretches[0].is_replaced
}

test "a section may differ by the tolerance plus the slip, and no more" {
  expect not is_judged_replaced([36.0], [each(35.54, 36.0, 36.46)])
  expect is_judged_replaced([36.0], [each(35.539, 36.461)])
}

test "welds that one run missed leave the pipe original" {
  expect not is_judged_replaced([48.0], [36.0, 48.1])
  expect not is_judged_replaced([36.0, 48.0, 60.0], [60.2])
  expect not is_judged_replaced([36.0, 39.0], [39.0])
}

test "a piece let into a section is a replacement" {
  expect is_judged_replaced([36.0], [28.0, 31.0, 36.0])
  expect is_judged_replaced([36.0], [28.0, 36.0])
  expect is_judged_replaced([28.0, 36.0], [36.0])
  expect is_judged_replaced([48.0], [30.0, 42.0, 48.0])  // The older run also missed a weld.
}

test "welds that moved are a replacement" {
  expect is_judged_replaced([36.0, 48.0], [35.5, 48.0])
  expect is_judged_replaced([40.0, 56.0], [39.0, 56.0])
}

// Three stretches, of which the middle one was rerouted.
fn rerouted() -> Alignment {
  Alignment(
    welds_at([0.0, 10.0, 20.0, 30.0]),
    welds_at([100.0, 110.2, 140.0, 150.0]),
    List.filled_by(4, at => Match { older: at, newer: at }),
    Odometry {},
  )
}

test "a reading is carried over in proportion between the welds" {
  expect rerouted().locate(:older, 0) == :original(100)
  expect rerouted().locate(:older, 5) == :original(105.1)
  expect rerouted().locate(:older, 30) == :original(150)
  expect rerouted().locate(:newer, 105.123) == :original(105.123)
}

test "replaced pipe includes its end welds" {
  expect rerouted().locate(:older, each(10, 15, 20)) == :replaced
  expect rerouted().locate(:newer, each(110.2, 125, 140)) == :replaced
  expect rerouted().locate(:older, each(9.999, 20.001)) is :original(_)
}

test "nothing is known beyond the matched welds" {
  expect rerouted().locate(:older, each(-0.001, 30.001)) == :outside
  expect rerouted().locate(:newer, each(5, 150.001)) == :outside
}
