// Unchanged pipe is matched weld for weld, despite rough readings, slip and missed welds.
import ../alignment { Run }
import ../analysis { Analysis }
import ./checks {
  analyzed, compared, expect_true_alignment, expect_weld_for_weld, replacements, shifted_welds,
}
import ./surveys { MissedPercent, Misreading, Plan, reread, simulate_runs }

fn expect_unchanged(outcome: Analysis) {
  expect_weld_for_weld(outcome)
  expect replacements(outcome) == 0
}

type Spread = Int where 0 <= it <= 30  // in centimetres
type RoughPatch = List<Misreading> where it.size <= 12
type Place = Int where 0 <= it < 40

test "a patch of rough readings isn't called replaced" (
  seed: u16,
  spread: Spread,
  patch: RoughPatch,
  place: Place,
) {
  plan = Plan { sections: 40, spread: F64(spread) / 100.0, jitter: 0.0, missed: 0.0 }
  older = simulate_runs(plan, Int(seed)).0
  newer = reread(older, (number, at) => at + F64(patch.get(number - place) else 0) / 100.0)
  expect_unchanged(compared(older, newer))
}

test "a short spell of slip isn't called replaced" (seed: u16, place: Place, is_longer: Bool) {
  older = simulate_runs(Plan { sections: 50, short: 0.0, missed: 0.0 }, Int(seed)).0
  slips = [0.12, 0.25, 0.08, 0.18].map(slip => if is_longer { slip } else { -slip })
  newer = reread(older, (number, at) => at + slips.first_items(max(number - place - 3, 0)).sum())
  expect_unchanged(compared(older, newer))
}

test "the scatter of the readings isn't called replaced" {
  set_time_limit(120s)
  (spread, jitter) = each((0.03, 0.007), (0.1, 0.007), (0.25, 0.01))
  plan = Plan { sections: 30, spread, jitter, missed: 0.0, max_origin: 0.0 }
  expect_unchanged(analyzed(plan, seed: each(0..40)))
}

test "one section that's 9 cm out doesn't take the four beside it into a replacement" {
  unseen: List<(Run, Size)> = [(:older, 13), (:newer, 14)]
  plan = Plan { sections: 60, spread: 0.05, short: 0.0, missed: 0.0, unseen }
  (older, newer) = simulate_runs(plan, seed: 5)
  expect_weld_for_weld(compared(older, surveys.part(newer, 1, 60)))
}

test "three sections in a row that are just within the tolerance aren't called replaced" {
  older = simulate_runs(Plan { sections: 40, jitter: 0.0, missed: 0.0 }, seed: 0).0
  newer = reread(older, (number, at) => at + ([-0.056, 0.031].get(number - 14) else 0.0))
  expect_unchanged(compared(older, newer))
}

test "a steady slip costs no match, wherever each run starts" {
  set_time_limit(120s)
  seed = each(0..60)
  plan = Plan { sections: 30, spread: each(0.06, 0.25), short: 0.0, missed: 0.0 }
  (older, newer) = simulate_runs(plan, seed)
  scale = each(0.982, 0.99, 1.01)
  slipped = reread(surveys.part(newer, seed % 3, 31), (_, at) => scale * at)
  expect_unchanged(compared(surveys.part(older, seed % 4, 31), slipped))
}

test "missed welds don't shift pipe that has a pattern" (seed: u16, missed_percent: MissedPercent) {
  set_time_limit(120s)
  outcome = analyzed(Plan { sections: 60, missed: F64(missed_percent) / 100.0 }, Int(seed))
  expect shifted_welds(outcome) == 0
  expect not outcome.needs_warning
}

test "aligns with a rough odometer, many missed welds or a faint pattern" {
  plan = each(
    Plan { sections: 1000, jitter: 0.04, spread: 0.5 },
    Plan { sections: 1000, missed: 0.08 },
    Plan { sections: 1000, spread: 0.05 },
  )
  (older, newer) = simulate_runs(plan, seed: each(0..2))
  expect_true_alignment(older, newer)
}
