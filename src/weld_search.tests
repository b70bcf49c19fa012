import ./samples { tally_of }
import ./surveys { Plan, Repair, simulate_runs }

const line: List<F64> = [0.0, 12.1, 23.5, 35.9, 45.7, 57.6, 68.3, 80.9, 92.1, 102.3, 114.6]

fn even_line(welds: Size, first: F64 = 0.0) -> List<F64> {
  List.filled_by(welds, at => first + 12.0 * F64(at))
}

fn shown(found: Outcome) -> Text { found.matches.map(m => "{m.older}={m.newer}").join(" ") }

fn matched(older: [F64], newer: [F64]) -> Text {
  shown(find(tally_of(older), tally_of(newer), Odometry {}))
}

fn without(welds: [F64], from: Size, to: Size) -> List<F64> { welds[..from] + welds[to..] }

test "matches every weld despite slip and an offset" {
  scale = each(0.975, 1.0, 1.01, 1.025)
  offset = each(-500.0, 0.0, 12.1)
  found = find(tally_of(line), tally_of(line.map(at => offset + at * scale)), Odometry {})
  expect shown(found) == "0=0 1=1 2=2 3=3 4=4 5=5 6=6 7=7 8=8 9=9 10=10"
  expect found.is_convincing
}

test "steps over welds that either run missed" {
  expect matched(without(line, 2, 3), without(line, 6, 8)) == "0=0 1=1 2=3 3=4 4=5 7=6 8=7 9=8"
  expect matched(line, without(line, 3, 8)) == "0=0 1=1 2=2 8=3 9=4 10=5"
}

test "finds where runs overlap" {
  expect matched(line[..8], line[3..].map(at => at - 35.9)) == "3=0 4=1 5=2 6=3 7=4"
  expect matched(line[4..8], line) == "0=4 1=5 2=6 3=7"
}

test "leaves out a replaced stretch, even if its length changed" {
  extra = each(0.0, 40.0)
  newer = line[..4] + [40.0, 53.0, 61.0] + line[6..].map(at => at + extra)
  expect matched(line, newer) == "0=0 1=1 2=2 3=3 6=7 7=8 8=9 9=10 10=11"
}

test "sections of one length are followed, but aren't convincing" {
  found = find(tally_of(even_line(5)), tally_of(even_line(4, first: 12.3)), Odometry {})
  expect shown(found) == "1=0 2=1 3=2 4=3"
  expect not found.is_convincing
}

test "a valve settles sections of one length" {
  found = find(tally_of(even_line(6), [40.0]), tally_of(even_line(6), [16.0]), Odometry {})
  expect shown(found) == "2=0 3=1 4=2 5=3"
}

test "finds nothing without a section in common" {
  expect matched(line, []) == "" and matched([5.0], line) == ""
  expect matched(line, [0.0, 3.0, 5.0]) == ""
}

// Expects no wrong match, and at least 99 in 100 of the welds that both runs saw.
fn expect_true_alignment(older: Tally, newer: Tally) {
  found = find(older, newer, Odometry {})
  expect found.is_convincing
  for pair in found.matches {
    expect older.welds[pair.older].id == newer.welds[pair.newer].id
  }

  older_ids = Set.of(older.welds.map(weld => weld.id))
  expect found.matches.size * 100 >= newer.welds.count(weld => older_ids.has(weld.id)) * 99
}

test "aligns long lines with repairs and reroutes" {
  repairs: List<Repair> = [
    Repair { at: 100, removed: 1 },
    Repair { at: 400, removed: 30 },
    Repair { at: 900, removed: 5, extra: 3000.0 },
    Repair { at: 1500, removed: 250, extra: -2500.0 },
  ]
  (older, newer) = simulate_runs(Plan { sections: 2500, repairs }, seed: each(0..4))
  expect_true_alignment(older, newer)
}

test "aligns with a rough odometer, many missed welds or a faint pattern" {
  plan = each(
    Plan { sections: 1000, jitter: 0.04, spread: 0.5 },
    Plan { sections: 1000, missed: 0.08 },
    Plan { sections: 1000, spread: 0.05 },
  )
  (older, newer) = simulate_runs(plan, seed: each(0..2))
  expect_true_alignment(older, newer)
}

test "finds a short run in the middle of a long one" {
  (long, whole) = simulate_runs(Plan { sections: 4000 }, seed: 1)
  short = Tally { ..whole, welds: copy whole.welds[2500..2600] }
  if each(true, false) {
    expect_true_alignment(long, short)
  } else {
    expect_true_alignment(short, long)
  }
}

test "different pipelines aren't convincing" {
  plan = Plan { sections: each(30, 300, 1500) }
  seed = each(0..3)
  expect not find(
    simulate_runs(plan, seed).0,
    simulate_runs(plan, seed + 100).1,
    Odometry {},
  ).is_convincing
}

test "new pipe of the same even lengths isn't matched out of step" {
  // The 150 sections from 600 m are replaced by 7 m, 149 whole sections and 5 m.
  older = even_line(251)
  newer = older[..51] + even_line(150, first: 607.0) + older[200..]
  found = find(tally_of(older, [5.0, 2995.0]), tally_of(newer, [5.0, 2995.0]), Odometry {})
  for pair in found.matches { expect older[pair.older] == newer[pair.newer] }

  // With no pattern to go by, the gap may take in a few original sections too.
  expect found.matches.count(pair => pair.older <= 40 or pair.older >= 210) == 82
}

test "a missed weld isn't preferred to matching it" {
  welds = [0.0, 12.0, 12.054, 12.109, 12.165, 12.166, 12.167, 12.168]
  expect matched(welds, welds) == "0=0 1=1 2=2 3=3 4=4 5=5 6=6 7=7"
}

test "sections of one length are followed past a repair" {
  extra = each(0.0, 4.0)
  newer = even_line(3) + [29.0, 34.0, 39.0] + even_line(3, first: 48.0 + extra)
  expect matched(even_line(7), newer) == "0=0 1=1 2=2 4=6 5=7 6=8"
}
