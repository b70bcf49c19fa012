import ./tally { Defect, Distance, Metres, Weld }
import ./surveys { Plan, Repair, simulate_runs }

test "finds the true pairs on a simulated line, and none in replaced pipe" {
  repairs: List<Repair> = [
    Repair { at: 50, removed: 1 },
    Repair { at: 150, removed: 2 },
    Repair { at: 300, removed: 25 },
    Repair { at: 450, removed: 4, extra: 80.0 },
  ]
  (older, newer) = simulate_runs(Plan { sections: 600, repairs, pits: 400 }, seed: each(0..10))
  results = analyze(older, newer, Settings {}).results
  for pair in results.paired {
    expect older.defects[pair.older].id == newer.defects[pair.newer].id
    expect pair.depth_change == surveys.growth
  }

  lasting = newer.defects.count(defect => defect.id.starts_with("P"))
  expect results.paired.size * 100 >= lasting * 97
}

test "different pipelines aren't aligned" {
  plan = Plan { sections: each(100, 1000) }
  seed = each(0..3)
  expect analyze(
    simulate_runs(plan, seed).0,
    simulate_runs(plan, seed + 100).1,
    Settings {},
  ) fails NoAlignment {}
}

fn tally_from(welds: [Distance], defects: [Defect]) -> Tally {
  Tally {
    welds: Set.of(welds).keys().sorted().map(distance => Weld { id: "", distance }),
    valves: [],
    defects: defects.sorted_by(defect => defect.distance),
  }
}

test "any tallies and settings keep the welds in order" (
  in_both: List<Distance>,
  only_older: List<Distance>,
  only_newer: List<Distance>,
  defects: List<Defect>,
  settings: Settings,
) {
  older = tally_from(in_both + only_older, defects)
  newer = tally_from(in_both + only_newer, defects)
  matches = analyze(older, newer, settings).alignment.matches catch NoAlignment(_) { return }
  for at in 1..matches.size {
    expect matches[at - 1].older < matches[at].older and matches[at - 1].newer < matches[at].newer
  }
}

test "a run compared with itself pairs everything, and nothing has grown" (
  lengths: List<u16>,
  position: u32,
) {
  var welds: List<Distance> = [0, 12]
  for length in lengths {
    welds.push(welds[welds.size - 1] + Metres.units(Int(length) + 1))
  }

  distance = Metres.units(Int(position) % (welds[welds.size - 1].units + 1))
  run = tally_from(welds, [Defect { id: "", distance, clock: 0, depth: 10 }])
  outcome = analyze(run, run, Settings {})
  expect outcome.alignment.matches.size == welds.size
  expect outcome.results.paired.map(pair => pair.depth_change) == [0]
}
