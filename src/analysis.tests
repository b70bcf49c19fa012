import ./surveys { Plan, Repair, simulate_runs }

test "finds the true pairs on a simulated line, and none in replaced pipe" {
  repairs: List<Repair> = [
    Repair { at: 50, removed: 1 },
    Repair { at: 150, removed: 2 },
    Repair { at: 300, removed: 25 },
    Repair { at: 450, removed: 4, extra: 80.0 },
  ]
  (older, newer) = simulate_runs(Plan { sections: 600, repairs, pits: 400 }, seed: each(0..10))
  results = analyze(older, newer, Settings {}).results
  for pair in results.paired {
    expect older.defects[pair.older].id == newer.defects[pair.newer].id
    expect pair.depth_change == surveys.growth
  }

  lasting = newer.defects.count(defect => defect.id.starts_with("P"))
  expect results.paired.size * 100 >= lasting * 97
}

test "different pipelines aren't aligned" {
  plan = Plan { sections: each(100, 1000) }
  seed = each(0..3)
  expect analyze(
    simulate_runs(plan, seed).0,
    simulate_runs(plan, seed + 100).1,
    Settings {},
  ) fails NoAlignment {}
}
