import ./tally { Defect, Distance, Metres, Weld }
import ./simulated/checks { analyzed, shifted_welds }
import ./simulated/surveys { MissedPercent, Plan, Repair, SectionNumber, simulate_runs }

// A repair whose new welds were all missed leaves no trace, so it has to come from the records.
fn untraced(repairs: [Repair], newer: Tally) -> List<Span> {
  repairs.filter_map(repair => {
    at = try newer.welds.find_where(weld => weld.id == "W{repair.at}")
    if newer.welds[at + 1].id.starts_with("N") { return none }
    Span { start: newer.welds[at].distance, end: newer.welds[at + 1].distance }
  })
}

test "finds the true pairs on a simulated line, and none in replaced pipe" {
  repairs: List<Repair> = [
    Repair { at: 50, removed: 1 },
    Repair { at: 150, removed: 2 },
    Repair { at: 300, removed: 25 },
    Repair { at: 450, removed: 4, extra: 80.0 },
  ]
  (older, newer) = simulate_runs(Plan { sections: 600, repairs, pits: 400 }, seed: each(0..10))
  results = analyze(older, newer, Settings { repairs: untraced(repairs, newer) }).results
  for pair in results.paired {
    expect older.defects[pair.older].id == newer.defects[pair.newer].id
    expect pair.depth_change == surveys.growth
  }

  lasting = newer.defects.count(defect => defect.id.starts_with("P"))
  expect results.paired.size * 100 >= lasting * 97
}

fn tally_from(welds: [Distance], defects: [Defect]) -> Tally {
  Tally {
    welds: Set.of(welds).keys().sorted().map(distance => Weld { id: "", distance }),
    valves: [],
    defects: defects.sorted_by(defect => defect.distance),
  }
}

test "any tallies and settings keep the welds in order" (
  in_both: List<Distance>,
  only_older: List<Distance>,
  only_newer: List<Distance>,
  defects: List<Defect>,
  settings: Settings,
) {
  older = tally_from(in_both + only_older, defects)
  newer = tally_from(in_both + only_newer, defects)

  // Drawn pairs would nearly always be refused, before any welds were matched.
  outcome = analyze(older, newer, Settings { ..settings, pairs: [] }) catch NoAlignment(_) {
    return
  }

  matches = outcome.alignment.matches
  for at in 1..matches.size {
    expect matches[at - 1].older < matches[at].older and matches[at - 1].newer < matches[at].newer
  }
}

test "a run compared with itself pairs everything, and nothing has grown" (
  lengths: List<u16>,
  position: u32,
) {
  var welds: List<Distance> = [0, 12]
  for length in lengths {
    welds.push(welds[welds.size - 1] + Metres.units(Int(length) + 1))
  }

  distance = Metres.units(Int(position) % (welds[welds.size - 1].units + 1))
  run = tally_from(welds, [Defect { id: "", distance, clock: 0, depth: 10 }])
  outcome = analyze(run, run, Settings {})
  expect outcome.alignment.matches.size == welds.size
  expect outcome.results.paired.map(pair => pair.depth_change) == [0]
}

// A new weld can't be told from an old one that was this close to the same place.
const coincidence = 0.2

// Expects no match in new pipe but by coincidence, and without one, no pair there.
fn expect_new_pipe_apart(plan: Plan, seed: Int) {
  (older, newer) = simulate_runs(plan, seed)
  (before, after) = surveys.true_positions(plan, seed)
  outcome = analyze(older, newer, Settings {})
  ids = outcome.alignment.matches.map(
    pair => (older.welds[pair.older].id, newer.welds[pair.newer].id)
  )
  mistaken = ids.filter(((old_id, new_id)) => old_id != new_id)
  for (old_id, new_id) in mistaken {
    moved = (after.get(new_id) else panic("no such weld"))
      - (before.get(old_id) else panic("no such weld"))
    expect min(moved.abs(), (moved - plan.repairs[0].extra).abs()) < coincidence
  }

  in_new_pipe = outcome.results.paired.count(pair => newer.defects[pair.newer].id.starts_with("N"))
  expect in_new_pipe == 0 or not mistaken.is_empty()
  original = newer.welds.count(weld => weld.id.starts_with("W"))
  expect ids.size * 100 >= original * 80
}

test "new pipe isn't matched in a long replacement, whichever of its welds are missed" {
  set_time_limit(120s)
  repairs: List<Repair> = [Repair { at: 30, removed: 60, extra: each(0.0, 17.0) }]
  plan = Plan { sections: 120, missed: 0.03, repairs, pits: 300 }
  expect_new_pipe_apart(plan, seed: each(0..15))
}

// A weld has moved if it's out by six times the line's usual difference. On these short lines that
// may come to 17 cm, and the scatter of the weld's own readings may hide a few more.
const clearly_moved = 0.25

type Joints = Size where 2 <= it <= 4

test "no pit is paired beside a new weld that's clear of the old ones" (
  seed: u16,
  at: SectionNumber,
  removed: Joints,
  is_even: Bool,
) {
  set_time_limit(120s)
  plan = Plan {
    sections: 80,
    spread: if is_even { 0.0 } else { 0.25 },
    short: 0.0,
    missed: 0.0,
    valves: [3],
    repairs: [Repair { at: at + 8, removed, pieces: :one_for_one }],
    pits: 300,
  }

  (before, after) = surveys.true_positions(plan, Int(seed))
  outcome = analyzed(plan, Int(seed))
  welds = outcome.newer.welds
  for number, weld in welds {
    place = after.get(weld.id) else panic("no such weld")
    if before.any((_, other) => (other - place).abs() < clearly_moved) { continue }
    expect not outcome.results.paired.any(pair => {
      distance = outcome.newer.defects[pair.newer].distance
      welds[number - 1].distance < distance < welds[number + 1].distance
    })
  }
}

test "missed welds don't shift pipe that has a pattern" (seed: u16, missed_percent: MissedPercent) {
  set_time_limit(120s)
  outcome = analyzed(Plan { sections: 60, missed: F64(missed_percent) / 100.0 }, Int(seed))
  expect shifted_welds(outcome) == 0
  expect outcome.is_convincing
}
