import ../../simulated/surveys { Plan, Repair, simulate_runs }

type Place = Size where it < 1800

fn expect_hints(seed: Int, place: Place) {
  // Sixty original sections lie between two reroutes, and before or after each.
  first = place + 60
  repairs = [first, first + 63].map(at => Repair { at, removed: 3, extra: 500.0 })
  (older, newer) = simulate_runs(Plan { sections: 1990, missed: 0.0, repairs }, seed)
  found = find(Pattern.of_run(older), Pattern.of_run(newer), 0.035, Budget {
    comparisons: 1000,
    min_probes: 20,
  })

  true_ones = found.places.filter(pair => older.welds[pair.older].id == newer.welds[pair.newer].id)
  for (start, end) in [(0, first), (first + 3, first + 63), (first + 66, 1990)] {
    expect true_ones.any(pair => start <= pair.older < end)
  }
}

test "every stretch of sixty sections gets a hint, however few probes the line can afford" (
  seed: u16,
  place: Place,
) {
  set_time_limit(120s)
  expect_hints(Int(seed), place)
}

test "a probe that fits by chance doesn't hide the stretch that it's in" {
  expect_hints(seed: 12, place: 680)
}
