import ./alignment { Match, Odometry, Run }
import ./clock
import ./samples { distance_of, tally_of, welds_at }
import ./tally { Depth }

test "a pit is measured from the last weld at or before it" {
  welds = welds_at([2.0, 14.0, 26.0])
  expect site_at(13.999, welds) == Site { weld: 0, offset: 11.999, distance: 13.999 }
  expect site_at(14, welds) == Site { weld: 1, offset: 0, distance: 14 }
  expect site_at(90, welds) == Site { weld: 2, offset: 64, distance: 90 }
}

test "a pit before the first weld has a negative offset" {
  expect site_at(1.25, welds_at([2.0, 14.0])) == Site { weld: 0, offset: -0.75, distance: 1.25 }
}

// The newer odometer reads 100 m more and runs 2% long. The older run missed the weld at 20 m.
fn site_of(run: Run, metres: F64) -> Site? {
  defects: List<Defect> = [Defect { id: "", distance: distance_of(metres), clock: 0, depth: 70 }]
  older = Tally { ..tally_of([0.0, 10.0, 30.0]), defects }
  newer = Tally { ..tally_of([100.0, 110.2, 120.4, 130.6]), defects }
  matches = [(0, 0), (1, 1), (2, 3)].map(((before, after)) => Match { older: before, newer: after })
  pit = Pit { run, defect: 0, reason: :no_counterpart, depth: 70, rate: 1, years_left: 0 }
  located(pit, older, newer, Alignment(older.welds, newer.welds, matches, Odometry {})).site
}

test "an older defect is carried over, and measured from a weld that needn't be matched" {
  expect site_of(:older, 5.0) == Site { weld: 0, offset: 5.1, distance: 105.1 }
  expect site_of(:older, 25.0) == Site { weld: 2, offset: 5.1, distance: 125.5 }
}

test "outside the alignment, only a newer defect has a place" {
  expect site_of(:older, each(-0.001, 30.001)) is none
  expect site_of(:newer, 131.0) == Site { weld: 3, offset: 0.4, distance: 131 }
}

// With welds every 10 m. An older defect at a negative distance has no place.
fn due_at(id: Str, metres: F64, years_left: YearsLeft, depth: Depth, dial: Str = "6:00") -> Target {
  distance = distance_of(metres)
  position = clock.parse(dial) else panic("not a position")
  Target {
    pit: Pit { run: :older, defect: 0, reason: :no_counterpart, depth, rate: 1, years_left },
    defect: Defect { id, distance, clock: position, depth },
    site: if metres < 0.0 { none } else { site_at(distance, welds_at([0.0, 10.0, 20.0])) },
  }
}

// Tries the pits both ways round.
fn digs_of(targets: [Target]) -> Text {
  rows = numbered(in_order(targets))
  expect numbered(in_order(targets.reversed())) == rows
  rows.map(row => "{row.dig}{row.target.defect.id}").join(" ")
}

test "pits at one weld share a dig, which ranks by its least years left" {
  expect digs_of([]) == ""
  expect digs_of([due_at("A", 1.0, 2, 90), due_at("B", 11.0, 4, 50), due_at("C", 12.0, 1, 50)])
    == "1B 1C 2A"
}

test "on a tie, the dig with the deepest pit comes first, though that isn't its most urgent" {
  expect digs_of([due_at("A", 1.0, 1, 60), due_at("B", 11.0, 1, 50), due_at("C", 12.0, 4, 61)])
    == "1B 1C 2A"
}

test "digs that tie on both go along the line, and those with no place come last" {
  expect digs_of([
    due_at("A", -2.0, 1, 60, "1:00"),
    due_at("B", -2.0, 1, 60, "12:30"),
    due_at("C", -3.0, 1, 60),
    due_at("D", 21.0, 1, 60),
    due_at("E", 1.0, 1, 60),
  ]) == "1E 2D 3C 4B 5A"
}

test "a deeper pit isn't put off for having no place" {
  expect digs_of([due_at("A", 1.0, 1, 60), due_at("B", -2.0, 1, 61), due_at("C", -3.0, 1, 60)])
    == "1B 2A 3C"
}

test "a dig's rows go by distance, and then by clock from twelve" {
  expect digs_of([
    due_at("A", 2.0, 0, 60, "11:59"),
    due_at("B", 2.0, 1, 60, "12:00"),
    due_at("C", 1.0, 2, 60),
  ]) == "1C 1B 1A"
}
