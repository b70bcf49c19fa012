import ./alignment { Match, Odometry, Run }
import ./samples { distance_of, tally_of, welds_at }

test "a pit is measured from the last weld at or before it" {
  welds = welds_at([2.0, 14.0, 26.0])
  expect site_at(13.999, welds) == Site { weld: 0, offset: 11.999, distance: 13.999 }
  expect site_at(14, welds) == Site { weld: 1, offset: 0, distance: 14 }
  expect site_at(90, welds) == Site { weld: 2, offset: 64, distance: 90 }
}

test "a pit before the first weld has a negative offset" {
  expect site_at(1.25, welds_at([2.0, 14.0])) == Site { weld: 0, offset: -0.75, distance: 1.25 }
}

// The newer odometer reads 100 m more and runs 2% long. The older run missed the weld at 20 m.
fn site_of(run: Run, metres: F64) -> Site? {
  defects: List<Defect> = [Defect { id: "", distance: distance_of(metres), clock: 0, depth: 70 }]
  older = Tally { ..tally_of([0.0, 10.0, 30.0]), defects }
  newer = Tally { ..tally_of([100.0, 110.2, 120.4, 130.6]), defects }
  matches = [(0, 0), (1, 1), (2, 3)].map(((before, after)) => Match { older: before, newer: after })
  pit = Pit { run, defect: 0, reason: :no_counterpart, depth: 70, rate: 1, years_left: 0 }
  target(pit, older, newer, Alignment(older.welds, newer.welds, matches, Odometry {})).site
}

test "an older defect is carried over, and measured from a weld that needn't be matched" {
  expect site_of(:older, 5.0) == Site { weld: 0, offset: 5.1, distance: 105.1 }
  expect site_of(:older, 25.0) == Site { weld: 2, offset: 5.1, distance: 125.5 }
}

test "outside the alignment, only a newer defect has a place" {
  expect site_of(:older, each(-0.001, 30.001)) is none
  expect site_of(:newer, 131.0) == Site { weld: 3, offset: 0.4, distance: 131 }
}
