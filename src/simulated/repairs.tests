// Repairs and reroutes, mostly in pipe that has a pattern. New pipe is left unmatched, and the rest
// is found.
import ../alignment { Odometry, Span }
import ../analysis { Settings }
import ../tally { Tally }
import ../matching
import ./checks { analyzed, compared, expect_true_alignment, expect_weld_for_weld, replacements }
import ./surveys { Misreading, Plan, Repair, SectionNumber, reread, simulate_runs }

test "aligns long lines with repairs and reroutes" {
  repairs: List<Repair> = [
    Repair { at: 100, removed: 1 },
    Repair { at: 400, removed: 30 },
    Repair { at: 900, removed: 5, extra: 3000.0 },
    Repair { at: 1500, removed: 250, extra: -2500.0 },
  ]
  (older, newer) = simulate_runs(Plan { sections: 2500, repairs }, seed: each(0..4))
  expect_true_alignment(older, newer)
}

test "finds the pipe beyond a reroute near the end of a very long line" {
  set_time_limit(120s)
  repairs: List<Repair> = [Repair { at: 59_930, removed: 3, extra: 500.0 }]
  (older, newer) = simulate_runs(Plan { sections: 60_000, missed: 0.0, repairs }, seed: 0)
  found = matching.find(older, newer, Odometry {})
  expect found.matches.count(pair => pair.older >= 59_933) == 68
}

test "a rough reading beside a repair doesn't widen it" (seed: u16, error: Misreading) {
  repairs: List<Repair> = [Repair { at: 20, removed: 1 }]
  plan = Plan { sections: 40, short: 0.0, jitter: 0.0, missed: 0.0, repairs }
  (older, exact) = simulate_runs(plan, Int(seed))
  newer = reread(exact, (number, at) => if number == 20 { at + F64(error) / 50.0 } else { at })
  outcome = compared(older, newer)
  expect_weld_for_weld(outcome)
  expect replacements(outcome) == 1
}

// A repair whose new welds were all missed leaves no trace, so it has to come from the records.
fn untraced(repairs: [Repair], newer: Tally) -> List<Span> {
  repairs.filter_map(repair => {
    at = try newer.welds.find_where(weld => weld.id == "W{repair.at}")
    if newer.welds[at + 1].id.starts_with("N") { return none }
    Span { start: newer.welds[at].distance, end: newer.welds[at + 1].distance }
  })
}

test "finds the true pairs on a simulated line, and none in replaced pipe" {
  repairs: List<Repair> = [
    Repair { at: 50, removed: 1 },
    Repair { at: 150, removed: 2 },
    Repair { at: 300, removed: 25 },
    Repair { at: 450, removed: 4, extra: 80.0 },
  ]
  (older, newer) = simulate_runs(Plan { sections: 600, repairs, pits: 400 }, seed: each(0..10))
  results = analysis.analyze(older, newer, Settings { repairs: untraced(repairs, newer) }).results
  for pair in results.paired {
    expect older.defects[pair.older].id == newer.defects[pair.newer].id
    expect pair.depth_change == surveys.growth
  }

  lasting = newer.defects.count(defect => defect.id.starts_with("P"))
  expect results.paired.size * 100 >= lasting * 97
}

// A new weld can't be told from an old one that was this close to the same place.
const coincidence = 0.2

// Expects no match in new pipe but by coincidence, and without one, no pair there.
fn expect_new_pipe_apart(plan: Plan, seed: Int) {
  (older, newer) = simulate_runs(plan, seed)
  (before, after) = surveys.true_positions(plan, seed)
  outcome = compared(older, newer)
  ids = outcome.alignment.matches.map(
    pair => (older.welds[pair.older].id, newer.welds[pair.newer].id)
  )
  mistaken = ids.filter(((old_id, new_id)) => old_id != new_id)
  for (old_id, new_id) in mistaken {
    moved = (after.get(new_id) else panic("no such weld"))
      - (before.get(old_id) else panic("no such weld"))
    expect min(moved.abs(), (moved - plan.repairs[0].extra).abs()) < coincidence
  }

  in_new_pipe = outcome.results.paired.count(pair => newer.defects[pair.newer].id.starts_with("N"))
  expect in_new_pipe == 0 or not mistaken.is_empty()
  original = newer.welds.count(weld => weld.id.starts_with("W"))
  expect ids.size * 100 >= original * 80
}

test "new pipe isn't matched in a long replacement, whichever of its welds are missed" {
  set_time_limit(120s)
  repairs: List<Repair> = [Repair { at: 30, removed: 60, extra: each(0.0, 17.0) }]
  plan = Plan { sections: 120, missed: 0.03, repairs, pits: 300 }
  expect_new_pipe_apart(plan, seed: each(0..15))
}

// A weld has moved if it's out by six times the line's usual difference. On these short lines that
// may come to 17 cm, and the scatter of the weld's own readings may hide a few more.
const clearly_moved = 0.25

type Joints = Size where 2 <= it <= 4

test "no pit is paired beside a new weld that's clear of the old ones" (
  seed: u16,
  at: SectionNumber,
  removed: Joints,
  is_even: Bool,
) {
  set_time_limit(120s)
  plan = Plan {
    sections: 80,
    spread: if is_even { 0.0 } else { 0.25 },
    short: 0.0,
    missed: 0.0,
    valves: [3],
    repairs: [Repair { at: at + 8, removed, pieces: :one_for_one }],
    pits: 300,
  }

  (before, after) = surveys.true_positions(plan, Int(seed))
  outcome = analyzed(plan, Int(seed))
  welds = outcome.newer.welds
  for number, weld in welds {
    place = after.get(weld.id) else panic("no such weld")
    if before.any((_, other) => (other - place).abs() < clearly_moved) { continue }
    expect not outcome.results.paired.any(pair => {
      distance = outcome.newer.defects[pair.newer].distance
      welds[number - 1].distance < distance < welds[number + 1].distance
    })
  }
}
