// Draws lines of many kinds, and expects every weld that both runs saw to be matched with itself.
import ./alignment { Run }
import ./analysis { Analysis, Settings }
import ./samples { distance_of }
import ./surveys { Mix, Plan, Repair, simulate_runs }
import ./tally { Tally }

fn expect_all_matched(older: Tally, newer: Tally) -> Analysis {
  outcome = analysis.analyze(older, newer, Settings {})
  older_ids = Set.of(older.welds.map(weld => weld.id))
  in_both = newer.welds.map(weld => weld.id).filter(id => older_ids.has(id))
  expect outcome.alignment.matches.map(pair => older.welds[pair.older].id) == in_both
  expect outcome.alignment.matches.map(pair => newer.welds[pair.newer].id) == in_both
  outcome
}

fn replacements(outcome: Analysis) -> Int {
  outcome.alignment.stretches.count(stretch => stretch.is_replaced)
}

// The same welds, at the reading that's given for each one's number and distance.
fn reread(take run: Tally, reading: fn(Int, F64) -> F64) -> Tally {
  for at in 0..run.welds.size {
    run.welds[at].distance = distance_of(reading(at, F64(run.welds[at].distance)))
  }

  run
}

// These are in centimetres.
type Spread = Int where 0 <= it <= 30
type Misreading = Int where -3 <= it <= 3

type RoughPatch = List<Misreading> where it.size <= 12
type Place = Int where 0 <= it < 40

test "a patch of rough readings isn't called replaced" (
  seed: u16,
  spread: Spread,
  patch: RoughPatch,
  place: Place,
) {
  plan = Plan { sections: 40, spread: F64(spread) / 100.0, jitter: 0.0, missed: 0.0 }
  older = simulate_runs(plan, Int(seed)).0
  newer = reread(older, (number, at) => at + F64(patch.get(number - place) else 0) / 100.0)
  expect replacements(expect_all_matched(older, newer)) == 0
}

test "a short spell of slip isn't called replaced" (seed: u16, place: Place, is_longer: Bool) {
  older = simulate_runs(Plan { sections: 50, short: 0.0, missed: 0.0 }, Int(seed)).0
  slips = [0.12, 0.25, 0.08, 0.18].map(slip => if is_longer { slip } else { -slip })
  newer = reread(older, (number, at) => at + slips.first_items(max(number - place - 3, 0)).sum())
  expect replacements(expect_all_matched(older, newer)) == 0
}

test "the scatter of the readings isn't called replaced" {
  set_time_limit(120s)
  (spread, jitter) = each((0.03, 0.007), (0.1, 0.007), (0.25, 0.01))
  plan = Plan { sections: 30, spread, jitter, missed: 0.0, max_origin: 0.0 }
  (older, newer) = simulate_runs(plan, seed: each(0..40))
  expect replacements(expect_all_matched(older, newer)) == 0
}

test "one section that's 9 cm out doesn't take the four beside it into a replacement" {
  unseen: List<(Run, Size)> = [(:older, 13), (:newer, 14)]
  plan = Plan { sections: 60, spread: 0.05, short: 0.0, missed: 0.0, unseen }
  (older, newer) = simulate_runs(plan, seed: 5)
  _ = expect_all_matched(older, surveys.part(newer, 1, 60))
}

test "three sections in a row that are just within the tolerance aren't called replaced" {
  older = simulate_runs(Plan { sections: 40, jitter: 0.0, missed: 0.0 }, seed: 0).0
  newer = reread(older, (number, at) => at + ([-0.056, 0.031].get(number - 14) else 0.0))
  expect replacements(expect_all_matched(older, newer)) == 0
}

test "a rough reading beside a repair doesn't widen it" (seed: u16, error: Misreading) {
  repairs: List<Repair> = [Repair { at: 20, removed: 1 }]
  plan = Plan { sections: 40, short: 0.0, jitter: 0.0, missed: 0.0, repairs }
  (older, exact) = simulate_runs(plan, Int(seed))
  newer = reread(exact, (number, at) => if number == 20 { at + F64(error) / 50.0 } else { at })
  expect replacements(expect_all_matched(older, newer)) == 1
}

fn mixed(sections: Size, length: F64, share: F64) -> Plan {
  Plan { sections, mix: Mix { length, share }, spread: 0.0, short: 0.0, jitter: 0.005 }
}

test "a mix of joints is matched in full, whichever weld either run misses" {
  set_time_limit(120s)
  plan = Plan { ..mixed(30, each(6.0, 24.0), 0.5), missed: 0.0, max_origin: 0.0 }
  unseen = (each(Run.all), Size(each(0..=30)))
  (older, newer) = simulate_runs(Plan { ..plan, unseen: [unseen] }, seed: each(0..3))
  _ = expect_all_matched(older, newer)
}

test "a mix of joints is a pattern, whatever the odometers say" {
  set_time_limit(120s)
  plan = Plan { ..mixed(100, each(6.0, 18.0, 24.0), each(0.3, 0.5, 0.7)), missed: 0.02 }
  (older, newer) = simulate_runs(plan, seed: each(0..6))
  expect expect_all_matched(older, newer).is_convincing
}

test "even pipe isn't taken for a mix, though its missed welds would line up" {
  (apart, shift) = (each(6..=10), each(1..=4))
  unseen = List
    .filled_by(55 / apart, at => apart * at + 2)
    .flat_map(at => { [(Run.older, Size(at)), (Run.newer, Size(at + shift))] })

  plan = Plan { sections: 60, spread: 0.0, short: 0.0, missed: 0.0, max_origin: 0.0, unseen }
  (older, newer) = simulate_runs(plan, seed: 0)
  expect not expect_all_matched(older, newer).is_convincing
}

test "a steady slip costs no match, wherever each run starts" {
  set_time_limit(120s)
  seed = each(0..60)
  plan = Plan { sections: 30, spread: each(0.06, 0.25), short: 0.0, missed: 0.0 }
  (older, newer) = simulate_runs(plan, seed)
  scale = each(0.982, 0.99, 1.01)
  slipped = reread(surveys.part(newer, seed % 3, 31), (_, at) => scale * at)
  expect replacements(expect_all_matched(surveys.part(older, seed % 4, 31), slipped)) == 0
}

// Which runs miss a weld. If both do, they're neighbouring ones.
type Missing = short_run | long_run | both

test "a short run is found on a long line, whichever weld is missed" {
  set_time_limit(120s)
  (sections, missed) = each((20, 10), (40, 2), (40, 14), (40, 28))
  first = 3000 + 23 * missed
  unseen: List<(Run, Size)> = match each(Missing.all) {
    :short_run => [(:newer, first + missed)]
    :long_run => [(:older, first + missed)]
    :both => [(:newer, first + missed), (:older, first + missed + 1)]
  }

  (long, whole) = simulate_runs(Plan { sections: 4000, short: 0.0, missed: 0.0, unseen }, missed)
  short = surveys.part(whole, first, first + sections + 1)
  (older, newer) = each((long, short), (short, long))
  expect expect_all_matched(older, newer).is_convincing
}

test "neighbouring welds that each run misses don't shift the start of a faint pattern" {
  set_time_limit(120s)
  seed = each(0..100)
  unseen: List<(Run, Size)> = [(:older, 13), (:newer, 14)]
  plan = Plan { sections: 60, spread: 0.05, short: 0.0, missed: 0.0, unseen }
  (older, newer) = simulate_runs(plan, seed)
  _ = expect_all_matched(older, surveys.part(newer, 1, 60))
}
