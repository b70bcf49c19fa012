// Sections that differ by little more than the scatter of their readings.
import ../alignment { Run }
import ./checks { analyzed, compared, expect_weld_for_weld, shifted_welds }
import ./surveys { Plan, simulate_runs }

// Of some lines with no landmark and far-apart odometers, how many get the warning. Expects the
// rest to have no weld out of place.
fn warnings_on(lines: Size, sections: Size, spread: F64, jitter: F64) -> Int {
  plan = Plan { sections, spread, jitter, short: 0.0, missed: 0.0, max_origin: 60.0 }
  var warnings = 0
  for seed in 0..lines {
    outcome = analyzed(plan, seed)
    if outcome.needs_warning { warnings += 1 } else { expect shifted_welds(outcome) == 0 }
  }

  warnings
}

// These limits are a little above the rates that README.md gives.
test "a faint pattern is told from scatter" {
  set_time_limit(120s)
  (lines, sections, spread, jitter, most_warnings) = each(
    (100, 15, 0.10, 0.015, 5),
    (30, 30, 0.10, 0.015, 0),
    (30, 30, 0.05, 0.01, 1),
    (10, 100, 0.03, 0.01, 0),
  )
  expect warnings_on(lines, sections, spread, jitter) <= most_warnings
}

test "scatter isn't taken for a faint pattern" {
  set_time_limit(120s)
  (lines, sections) = each((100, 15), (30, 30))
  expect warnings_on(lines, sections, spread: 0.0, jitter: 0.015) == lines
}

test "neighbouring welds that each run misses don't shift the start of a faint pattern" {
  set_time_limit(120s)
  seed = each(0..100)
  unseen: List<(Run, Size)> = [(:older, 13), (:newer, 14)]
  plan = Plan { sections: 60, spread: 0.05, short: 0.0, missed: 0.0, unseen }
  (older, newer) = simulate_runs(plan, seed)
  expect_weld_for_weld(compared(older, surveys.part(newer, 1, 60)))
}
