import ./alignment { Match, Odometry }
import ./samples { distance_of, welds_at }
import ./tally { Depth }

// The newer odometer reads 100 m more and runs 2% long. The pipe from 20 to 30 m was replaced.
fn line() -> Alignment {
  Alignment(
    welds_at([0.0, 10.0, 20.0, 30.0, 40.0]),
    welds_at([100.0, 110.2, 120.4, 124.0, 130.6, 140.8]),
    [(0, 0), (1, 1), (2, 2), (3, 4), (4, 5)].map(((older, newer)) => Match { older, newer }),
    Odometry {},
  )
}

fn pit(metres: F64, position: Str = "6:00", depth: Depth = 20) -> Defect {
  minutes = clock.parse(position) else panic("not a position")
  Defect { id: "", distance: distance_of(metres), clock: minutes, depth }
}

fn compared(older: [Defect], newer: [Defect], given: [(Size, Size)] = []) -> Results {
  var by_hand: List<Size?> = List.filled(older.size, none)
  for (from, to) in given { by_hand[from] = to }
  compare(older, newer, line(), Reach {}, by_hand)
}

fn outcome(older: [Defect], newer: [Defect], given: [(Size, Size)] = []) -> Text {
  results = compared(older, newer, given)
  pairs = results.paired.map(pair => "{pair.older}={pair.newer}")
  new = results.new.map(single => "new {single.defect} {single.reason.name}")
  unmatched = results.unmatched.map(
    single => "unmatched {single.run.name} {single.defect} {single.reason.name}"
  )
  (pairs + new + unmatched).join(", ")
}

const apart = "new 0 no_counterpart, unmatched older 0 no_counterpart"

test "a pair has its change in depth" {
  older = [pit(5.0, depth: 20), pit(35.0, depth: 30)]
  newer = [pit(105.1, depth: 32.5), pit(135.7, depth: 28)]
  expect compared(older, newer).paired.map(pair => pair.depth_change) == [12.5, -2]
}

test "the reach along the pipe is measured once slip is taken out" {
  expect outcome([pit(5.0)], [pit(each(104.8, 105.4))]) == "0=0"
  expect outcome([pit(5.0)], [pit(each(104.799, 105.401))]) == apart
}

test "the reach around the pipe wraps at twelve" {
  expect outcome([pit(5.0, "11:50")], [pit(105.1, each("12:10", "12:50", "10:50"))]) == "0=0"
  expect outcome([pit(5.0, "11:50")], [pit(105.1, each("12:51", "10:49", "5:50"))]) == apart
}

test "a pit may be seen on either side of a weld" {
  expect outcome([pit(9.98)], [pit(110.22)]) == "0=0"
}

test "nothing in replaced pipe is paired, even from just outside it" {
  expect outcome([pit(25.0)], [pit(125.5)])
    == "new 0 replaced_pipe, unmatched older 0 replaced_pipe"
  expect outcome([pit(19.99)], [pit(120.41)])
    == "new 0 replaced_pipe, unmatched older 0 no_counterpart"
  expect outcome([pit(20.01)], [pit(120.39)])
    == "new 0 no_counterpart, unmatched older 0 replaced_pipe"
}

test "a defect outside the alignment isn't called new" {
  expect outcome([pit(-1.0)], [pit(99.0)])
    == "unmatched older 0 outside_alignment, unmatched newer 0 outside_alignment"
}

test "a shifted cluster is paired in order" {
  expect outcome([pit(5.0), pit(5.2), pit(5.4)], [pit(105.25), pit(105.45), pit(105.65)])
    == "0=0, 1=1, 2=2"
}

test "of two rivals the nearer is paired" {
  expect outcome([pit(5.0)], [pit(104.9), pit(105.15)]) == "0=1, new 0 counterpart_taken"
  expect outcome([pit(5.0), pit(5.2)], [pit(105.1)]) == "0=0, unmatched older 1 counterpart_taken"
}

test "a pair by hand may be out of reach, or outside the alignment" {
  older = [pit(each(-1.0, 5.0, 41.0), "12:00")]
  newer = [pit(each(99.0, 135.7, 141.0), "6:00")]
  expect outcome(older, newer, given: [(0, 0)]) == "0=0"
}

test "a defect whose counterpart was paired by hand has lost it" {
  expect outcome([pit(5.0), pit(35.0)], [pit(105.1), pit(135.7)], given: [(0, 1)])
    == "0=1, new 0 counterpart_taken, unmatched older 1 counterpart_taken"
}

test "the rivals of a pair by hand are paired among themselves" {
  expect outcome([pit(5.0), pit(5.1)], [pit(105.1), pit(105.2)], given: [(1, 0)]) == "0=1, 1=0"
}

// Tenths of a metre from the weld at which the replacement starts, so that pits crowd around it.
type Tenths = Int where -8 <= it <= 3

fn pits_near(weld: F64, spots: [(Tenths, clock.Position)]) -> List<Defect> {
  spots.sorted().map(((tenths, position)) => pit(weld + F64(tenths) / 10.0, clock.show(position)))
}

test "crowded defects each appear once, and no possible pair is left over" (
  before: List<(Tenths, clock.Position)>,
  after: List<(Tenths, clock.Position)>,
) {
  older = pits_near(20.0, before)
  newer = pits_near(120.4, after)
  results = compared(older, newer)
  singles = results.new + results.unmatched
  left_older = singles.filter(single => single.run == :older).map(single => single.defect)
  left_newer = singles.filter(single => single.run == :newer).map(single => single.defect)
  expect (results.paired.map(pair => pair.older) + left_older).sorted()
    == List.filled_by(older.size, at => at)
  expect (results.paired.map(pair => pair.newer) + left_newer).sorted()
    == List.filled_by(newer.size, at => at)

  for pair in results.paired {
    expect are_within_reach(older[pair.older], newer[pair.newer])
  }

  for a in left_older {
    expect not left_newer.any(b => are_within_reach(older[a], newer[b]))
  }
}

fn are_within_reach(older: Defect, newer: Defect) -> Bool {
  turn = (older.clock - newer.clock).abs()
  older.distance < 20
    and newer.distance < 120.4
    and (100.0 + F64(older.distance) * 1.02 - F64(newer.distance)).abs() < 0.3005
    and (turn <= 60 or turn >= 660)
}

// With pits named by their indexes, pairs can be compared though other pits have been taken out.
fn named(pits: [Defect]) -> List<Defect> {
  List.filled_by(pits.size, at => Defect { ..pits[at], id: "{at}" })
}

fn paired_ids(older: [Defect], newer: [Defect], given: [(Size, Size)] = []) -> List<(Text, Text)> {
  compared(older, newer, given).paired.map(pair => (older[pair.older].id, newer[pair.newer].id))
}

// These clock positions are close enough for most pits to be rivals, and for costs to tie.
type HalfHours = Int where 0 <= it <= 3

fn rivals_near(weld: F64, spots: [(Tenths, HalfHours)]) -> List<Defect> {
  named(pits_near(weld, spots.map(((tenths, half_hours)) => (tenths, half_hours * 30))))
}

test "the rest are paired as if the pairs by hand weren't there" (
  before: List<(Tenths, HalfHours)>,
  after: List<(Tenths, HalfHours)>,
  picks: List<(u8, u8)>,
) {
  older = rivals_near(10.0, before + [(0, 0)])
  newer = rivals_near(110.2, after + [(0, 0)])
  var given = List<(Size, Size)>()
  for pick in picks {
    (from, to) = (Int(pick.0) % older.size, Int(pick.1) % newer.size)
    if not given.any(other => other.0 == from or other.1 == to) { given.push((from, to)) }
  }

  given_ids = given.map(((from, to)) => (older[from].id, newer[to].id))
  rest = paired_ids(
    older.filter(defect => not given_ids.any(ids => ids.0 == defect.id)),
    newer.filter(defect => not given_ids.any(ids => ids.1 == defect.id)),
  )
  expect paired_ids(older, newer, given).sorted() == (given_ids + rest).sorted()
}
