// Lines that are written out by hand: first with a pattern, then even, and then even with repairs.
// The folder simulated has the lines that are drawn at random.
import ./matching/verdict { Basis }
import ./samples { tally_of }
import ./tally { Metres }

const line: List<F64> = [0.0, 12.1, 23.5, 35.9, 45.7, 57.6, 68.3, 80.9, 92.1, 102.3, 114.6]

fn even_line(welds: Size, first: F64 = 0.0) -> List<F64> {
  List.filled_by(welds, at => first + 12.0 * F64(at))
}

fn shown(found: Proposal) -> Text { found.matches.map(m => "{m.older}={m.newer}").join(" ") }

fn matched(older: [F64], newer: [F64]) -> Text {
  shown(find(tally_of(older), tally_of(newer), Odometry {}))
}

fn without(welds: [F64], from: Size, to: Size) -> List<F64> { welds[..from] + welds[to..] }

test "matches every weld despite slip and an offset" {
  scale = each(0.975, 1.0, 1.01, 1.025)
  offset = each(-500.0, 0.0, 12.1)
  found = find(tally_of(line), tally_of(line.map(at => offset + at * scale)), Odometry {})
  expect shown(found) == "0=0 1=1 2=2 3=3 4=4 5=5 6=6 7=7 8=8 9=9 10=10"
  expect found.basis == :sound
}

test "steps over welds that either run missed" {
  expect matched(without(line, 2, 3), without(line, 6, 8)) == "0=0 1=1 2=3 3=4 4=5 7=6 8=7 9=8"
  expect matched(line, without(line, 3, 8)) == "0=0 1=1 2=2 8=3 9=4 10=5"
}

test "finds where runs overlap" {
  expect matched(line[..8], line[3..].map(at => at - 35.9)) == "3=0 4=1 5=2 6=3 7=4"
  expect matched(line[4..8], line) == "0=4 1=5 2=6 3=7"
}

test "leaves out a replaced stretch, even if its length changed" {
  extra = each(0.0, 40.0)
  newer = line[..4] + [40.0, 53.0, 61.0] + line[6..].map(at => at + extra)
  expect matched(line, newer) == "0=0 1=1 2=2 3=3 6=7 7=8 8=9 9=10 10=11"
}

test "finds nothing without a section in common" {
  expect matched(line, []) == "" and matched([5.0], line) == ""
  expect matched(line, [0.0, 3.0, 5.0]) == ""
}

test "a missed weld isn't preferred to matching it" {
  welds = [0.0, 12.0, 12.054, 12.109, 12.165, 12.166, 12.167, 12.168]
  expect matched(welds, welds) == "0=0 1=1 2=2 3=3 4=4 5=5 6=6 7=7"
}

test "sections of one length are followed, but aren't convincing" {
  found = find(tally_of(even_line(5)), tally_of(even_line(4, first: 12.3)), Odometry {})
  expect shown(found) == "1=0 2=1 3=2 4=3"
  expect found.basis == :chance
}

test "a valve settles sections of one length" {
  found = find(tally_of(even_line(6), [40.0]), tally_of(even_line(6), [16.0]), Odometry {})
  expect shown(found) == "2=0 3=1 4=2 5=3"
}

// Expects each weld that both runs saw to be matched with the one that's `offset` further on.
fn expect_offset(older: Tally, newer: Tally, offset: Metres) -> Proposal {
  found = find(older, newer, Odometry {})
  in_newer = Set.of(newer.welds.map(weld => weld.distance - offset))
  in_both = older.welds.map(weld => Metres(weld.distance)).filter(at => in_newer.has(at))
  expect found.matches.map(pair => Metres(older.welds[pair.older].distance)) == in_both
  expect found.matches.map(pair => newer.welds[pair.newer].distance - offset) == in_both
  found
}

test "no two missed welds shift even pipe, even beside its one odd section" {
  welds = even_line(9) + even_line(9, first: 96.0 + each(12.0, 5.0))
  (in_older, in_newer) = (each(0..18), each(0..18))
  older = tally_of(without(welds, in_older, in_older + 1))
  _ = expect_offset(older, tally_of(without(welds, in_newer, in_newer + 1)), 0)
}

test "rows of missed welds don't shift even pipe" {
  older = tally_of(without(even_line(60), 10, 18))
  expect expect_offset(older, tally_of(without(even_line(60), 40, 48)), 0).basis == :chance
}

test "the odometers decide even pipe, however the runs overlap" {
  newer = tally_of(even_line(40, first: 121.0))
  expect expect_offset(tally_of(even_line(40)), newer, 1).basis == :chance
}

test "a valve decides even pipe, however little the runs overlap" {
  older = tally_of(even_line(400), [4686.0])
  expect expect_offset(older, tally_of(even_line(400), [126.0]), -4560).basis == :sound
}

test "an odd section decides even pipe" {
  welds = even_line(20) + even_line(20, first: 228.0 + each(3.0, 11.7, 18.0))
  newer = tally_of(welds[3..].map(at => at + 100.0))
  expect expect_offset(tally_of(welds), newer, 100).basis == :sound
}

test "a valve is placed among missed welds, and on either side of a weld" {
  older = tally_of(without(even_line(30), 11, 12), [each(119.98, 120.02)])
  newer = tally_of(without(even_line(30, first: 60.0), 10, 11), [180.0])
  expect expect_offset(older, newer, 60).basis == :sound
}

test "valves that only one run saw don't shift even pipe" {
  older = tally_of(even_line(60), [66.0, 306.0])
  _ = expect_offset(older, tally_of(even_line(60), [66.0, 522.0]), 0)

  // Evenly spaced valves would also line up one further on.
  older_spaced = tally_of(even_line(60), [66.0, 186.0])
  _ = expect_offset(older_spaced, tally_of(even_line(60), [186.0, 306.0]), 0)
}

// Five sections from `first` read 2% long.
fn slipped(first: F64) -> List<F64> {
  even_line(60).map(at => at + 0.02 * (at - first).clamp(0.0, 60.0))
}

test "spells of slip aren't odd sections" {
  found = find(tally_of(slipped(120.0)), tally_of(slipped(360.0)), Odometry {})
  expect found.matches.size == 60 and found.matches.all(pair => pair.older == pair.newer)
  expect found.basis == :chance
}

test "a pattern, or a change of pipe, settles the even pipe beside it" {
  var welds = even_line(80)
  is_patterned = each(true, false)
  for number in 0..60 {
    length = if is_patterned { 12.0 + F64(number * number % 17 - 8) / 10.0 } else { 18.0 }
    welds.push(welds[welds.size - 1] + length)
  }

  older = tally_of(without(without(welds, 30, 31), 10, 11))
  newer = tally_of(without(without(welds, 33, 34), 13, 14).map(at => at + 48.0))
  expect expect_offset(older, newer, 48).basis == :sound
}

test "even pipe of wildly different lengths is aligned within any tolerance" {
  welds = List.filled_by(60, at => 0.001 * F64(at)) + List.filled_by(60, at => 1.0e7 * F64(at + 1))
  run = tally_of(welds.reversed().map(at => -at) + [5.0e8])
  found = find(run, tally_of(welds), Odometry { tolerance: 1_000_000_000 })
  expect not found.matches.is_empty()
}

test "sections of one length are followed past a repair" {
  extra = each(0.0, 4.0)
  newer = even_line(3) + [29.0, 34.0, 39.0] + even_line(3, first: 48.0 + extra)
  expect matched(even_line(7), newer) == "0=0 1=1 2=2 4=6 5=7 6=8"
}

test "new pipe of the same even lengths isn't matched out of step" {
  // The 150 sections from 600 m are replaced by 7 m, 149 whole sections and 5 m.
  older = even_line(251)
  newer = older[..51] + even_line(150, first: 607.0) + older[200..]
  found = find(tally_of(older, [5.0, 2995.0]), tally_of(newer, [5.0, 2995.0]), Odometry {})
  for pair in found.matches { expect older[pair.older] == newer[pair.newer] }

  // With no pattern to go by, the gap may take in a few original sections too.
  expect found.matches.count(pair => pair.older <= 40 or pair.older >= 210) == 82
}

test "two valves show that whole sections were let into even pipe" {
  older = tally_of(even_line(60), [30.0, 90.0, 570.0, 666.0])
  found = find(older, tally_of(even_line(61), [30.0, 90.0, 582.0, 678.0]), Odometry {})
  for pair in found.matches {
    expect pair.older > 7 or pair.newer == pair.older
    expect pair.older < 48 or pair.newer == pair.older + 1
  }

  expect found.matches.size == 60
}

test "a lone valve doesn't vouch for pipe beyond a repair that may have changed the length" {
  older = tally_of(even_line(30), [18.0])
  (rest, basis) = each(
    (even_line(14, first: 192.0), Basis.sound),   // The runs end together.
    (even_line(14, first: 216.0), Basis.chance),  // Two whole sections were let in.
    (even_line(20, first: 196.0), Basis.chance),
  )
  newer = tally_of(even_line(15) + [171.0, 176.0] + rest, [18.0])
  expect find(older, newer, Odometry {}).basis == basis
}

test "new even pipe isn't matched because one of its end pieces is nearly whole" {
  // The twenty sections from 240 m give way to two pieces with nineteen whole sections between.
  near = each(11.0, 11.6, 12.4)
  (first, last) = each((5.0, near), (near, 5.0))
  newer = even_line(21) + even_line(20, first: 240.0 + first) + even_line(21, 468.0 + first + last)
  older = tally_of(even_line(61), [30.0, 690.0])
  found = find(older, tally_of(newer, [30.0, 678.0 + first + last]), Odometry {})
  expect found.matches.map(pair => pair.older)
    == List.filled_by(61, at => Size(at)).filter(at => at <= 20 or at >= 40)
  expect found.matches.all(pair => pair.newer == pair.older + if pair.older < 40 { 0 } else { 1 })
}

test "a slip isn't the end of a repair that has both its pieces" {
  newer = even_line(21) + [245.0] + even_line(10, first: 252.0) + even_line(30, first: 371.6)
  found = find(tally_of(even_line(61), [30.0]), tally_of(newer, [30.0]), Odometry {})
  expect found.matches.size == 61
}

test "new even pipe isn't matched, wherever the old pipe had a short section" {
  set_time_limit(120s)

  // Sections 20 to 40 give way to two pieces with nineteen whole sections between.
  short = each(20..=40)
  older = even_line(short + 1) + even_line(60 - short, first: 12.0 * F64(short) + 4.5)
  near = each(11.6, 12.4)
  first = each(16.5 - near, near)
  newer = older[..21] + even_line(20, first: 240.0 + first) + older[41..]
  found = find(tally_of(older, [30.0, 690.0]), tally_of(newer, [30.0, 690.0]), Odometry {})
  expect found.matches.map(pair => pair.older)
    == List.filled_by(61, at => Size(at)).filter(at => at <= 20 or at >= 41)
  expect found.matches.all(pair => pair.newer == pair.older)
}

test "new even pipe isn't matched, however long it is and however far out of step" {
  set_time_limit(120s)
  sections = each(2, 5, 10, 30, 100)
  step = each(-5.0, -2.0, -1.0, -0.4, -0.25, 0.25, 0.4, 1.0, 2.0, 5.0)
  older = even_line(sections + 41)
  newer = older[..21] + even_line(sections - 1, first: 252.0 + step) + older[20 + sections..]
  valves = [30.0, older[sections + 37] + 6.0]
  found = find(tally_of(older, valves), tally_of(newer, valves), Odometry {})
  expect found.matches.all(pair => older[pair.older] == newer[pair.newer])
  expect found.matches.size == 42
}
