// Draws lines of many kinds, and expects every weld that both runs saw to be matched with itself.
import ./alignment { Run }
import ./analysis { Analysis }
import ./simulated/checks { analyzed, compared, expect_weld_for_weld, replacements }
import ./simulated/surveys { Misreading, Mix, Plan, Repair, reread, simulate_runs }

fn expect_unchanged(outcome: Analysis) {
  expect_weld_for_weld(outcome)
  expect replacements(outcome) == 0
}

type Spread = Int where 0 <= it <= 30  // in centimetres
type RoughPatch = List<Misreading> where it.size <= 12
type Place = Int where 0 <= it < 40

test "a patch of rough readings isn't called replaced" (
  seed: u16,
  spread: Spread,
  patch: RoughPatch,
  place: Place,
) {
  plan = Plan { sections: 40, spread: F64(spread) / 100.0, jitter: 0.0, missed: 0.0 }
  older = simulate_runs(plan, Int(seed)).0
  newer = reread(older, (number, at) => at + F64(patch.get(number - place) else 0) / 100.0)
  expect_unchanged(compared(older, newer))
}

test "a short spell of slip isn't called replaced" (seed: u16, place: Place, is_longer: Bool) {
  older = simulate_runs(Plan { sections: 50, short: 0.0, missed: 0.0 }, Int(seed)).0
  slips = [0.12, 0.25, 0.08, 0.18].map(slip => if is_longer { slip } else { -slip })
  newer = reread(older, (number, at) => at + slips.first_items(max(number - place - 3, 0)).sum())
  expect_unchanged(compared(older, newer))
}

test "the scatter of the readings isn't called replaced" {
  set_time_limit(120s)
  (spread, jitter) = each((0.03, 0.007), (0.1, 0.007), (0.25, 0.01))
  plan = Plan { sections: 30, spread, jitter, missed: 0.0, max_origin: 0.0 }
  expect_unchanged(analyzed(plan, seed: each(0..40)))
}

test "one section that's 9 cm out doesn't take the four beside it into a replacement" {
  unseen: List<(Run, Size)> = [(:older, 13), (:newer, 14)]
  plan = Plan { sections: 60, spread: 0.05, short: 0.0, missed: 0.0, unseen }
  (older, newer) = simulate_runs(plan, seed: 5)
  expect_weld_for_weld(compared(older, surveys.part(newer, 1, 60)))
}

test "three sections in a row that are just within the tolerance aren't called replaced" {
  older = simulate_runs(Plan { sections: 40, jitter: 0.0, missed: 0.0 }, seed: 0).0
  newer = reread(older, (number, at) => at + ([-0.056, 0.031].get(number - 14) else 0.0))
  expect_unchanged(compared(older, newer))
}

test "a rough reading beside a repair doesn't widen it" (seed: u16, error: Misreading) {
  repairs: List<Repair> = [Repair { at: 20, removed: 1 }]
  plan = Plan { sections: 40, short: 0.0, jitter: 0.0, missed: 0.0, repairs }
  (older, exact) = simulate_runs(plan, Int(seed))
  newer = reread(exact, (number, at) => if number == 20 { at + F64(error) / 50.0 } else { at })
  outcome = compared(older, newer)
  expect_weld_for_weld(outcome)
  expect replacements(outcome) == 1
}

fn mixed(sections: Size, length: F64, share: F64) -> Plan {
  Plan { sections, mix: Mix { length, share }, spread: 0.0, short: 0.0, jitter: 0.005 }
}

test "a mix of joints is matched in full, whichever weld either run misses" {
  set_time_limit(120s)
  plan = Plan { ..mixed(30, each(6.0, 24.0), 0.5), missed: 0.0, max_origin: 0.0 }
  unseen = (each(Run.all), Size(each(0..=30)))
  expect_weld_for_weld(analyzed(Plan { ..plan, unseen: [unseen] }, seed: each(0..3)))
}

test "a mix of joints is a pattern, whatever the odometers say" {
  set_time_limit(120s)
  plan = Plan { ..mixed(100, each(6.0, 18.0, 24.0), each(0.3, 0.5, 0.7)), missed: 0.02 }
  outcome = analyzed(plan, seed: each(0..6))
  expect_weld_for_weld(outcome)
  expect outcome.is_convincing
}

test "even pipe isn't taken for a mix, though its missed welds would line up" {
  (apart, shift) = (each(6..=10), each(1..=4))
  unseen = List
    .filled_by(55 / apart, at => apart * at + 2)
    .flat_map(at => { [(Run.older, Size(at)), (Run.newer, Size(at + shift))] })

  plan = Plan { sections: 60, spread: 0.0, short: 0.0, missed: 0.0, max_origin: 0.0, unseen }
  outcome = analyzed(plan, seed: 0)
  expect_weld_for_weld(outcome)
  expect not outcome.is_convincing
}

test "a steady slip costs no match, wherever each run starts" {
  set_time_limit(120s)
  seed = each(0..60)
  plan = Plan { sections: 30, spread: each(0.06, 0.25), short: 0.0, missed: 0.0 }
  (older, newer) = simulate_runs(plan, seed)
  scale = each(0.982, 0.99, 1.01)
  slipped = reread(surveys.part(newer, seed % 3, 31), (_, at) => scale * at)
  expect_unchanged(compared(surveys.part(older, seed % 4, 31), slipped))
}

// Which runs miss a weld. If both do, they're neighbouring ones.
type Missing = short_run | long_run | both

test "a short run is found on a long line, whichever weld is missed" {
  set_time_limit(120s)
  (sections, missed) = each((20, 10), (40, 2), (40, 14), (40, 28))
  first = 3000 + 23 * missed
  unseen: List<(Run, Size)> = match each(Missing.all) {
    :short_run => [(:newer, first + missed)]
    :long_run => [(:older, first + missed)]
    :both => [(:newer, first + missed), (:older, first + missed + 1)]
  }

  (long, whole) = simulate_runs(Plan { sections: 4000, short: 0.0, missed: 0.0, unseen }, missed)
  short = surveys.part(whole, first, first + sections + 1)
  (older, newer) = each((long, short), (short, long))
  outcome = compared(older, newer)
  expect_weld_for_weld(outcome)
  expect outcome.is_convincing
}

test "neighbouring welds that each run misses don't shift the start of a faint pattern" {
  set_time_limit(120s)
  seed = each(0..100)
  unseen: List<(Run, Size)> = [(:older, 13), (:newer, 14)]
  plan = Plan { sections: 60, spread: 0.05, short: 0.0, missed: 0.0, unseen }
  (older, newer) = simulate_runs(plan, seed)
  expect_weld_for_weld(compared(older, surveys.part(newer, 1, 60)))
}
