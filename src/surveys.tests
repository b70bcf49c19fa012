// Simulates two inspections of one pipeline. A feature has the same id in both runs, so a test
// knows the true answer. Ids in new pipe start with N.
import random
import ./samples { distance_of }
import ./tally { Tally, Weld }

// `removed` sections from number `at` give way to new pipe that's longer by `extra` metres.
pub data Repair { at: Size, removed: Size, extra: F64 = 0.0 }

pub data Plan {
  sections: Size,
  spread: F64 = 0.25,  // the standard deviation of a section's length, around 12 m
  jitter: F64 = 0.01,  // the standard deviation of a weld's reading
  missed: F64 = 0.01,  // the share of welds that each run misses
  repairs: List<Repair> = [],
}

type Feature { id: Text, at: F64 }

pub fn simulate_runs(plan: Plan, seed: Int) -> (Tally, Tally) {
  var rng = random.new(seed), before = List<Feature>(), at = 0.0
  for number in 0..=plan.sections {
    before.push(Feature { id: "W{number}", at })
    at += section_length(plan, edit rng)
  }

  after = repaired(before, plan, edit rng)
  (inspect(before, plan, edit rng), inspect(after, plan, edit rng))
}

fn section_length(plan: Plan, edit rng: random.Rng) -> F64 {
  if rng.chance(0.02) { 3.0 + 8.0 * rng.float() } else { 12.0 + plan.spread * rng.normal() }
}

// New pipe starts with a short piece, as it does when it's cut to fit.
fn repaired(welds: [Feature], plan: Plan, edit rng: random.Rng) -> List<Feature> {
  var after = List<Feature>(), shift = 0.0, next = 0
  for number, weld in welds {
    if number < next { continue }
    after.push(Feature { ..weld, at: weld.at + shift })
    repair = plan.repairs.first_where(repair => repair.at == number) else continue
    var at = weld.at + shift + 2.0 + 6.0 * rng.float()
    next = number + repair.removed
    shift += repair.extra
    while at < welds[next].at + shift - 1.0 {
      after.push(Feature { id: "N{after.size}", at })
      at += section_length(plan, edit rng)
    }
  }

  after
}

// The odometer starts anywhere, and its slip wanders by up to 1% either way.
fn inspect(welds: [Feature], plan: Plan, edit rng: random.Rng) -> Tally {
  origin = 1000.0 * rng.float()
  slip = 0.01 * rng.float() - 0.005
  wave = 300.0 + 1000.0 * rng.float()
  var run = Tally { welds: [], valves: [], defects: [] }
  for weld in welds {
    reading = origin + weld.at * (1.0 + slip) + 0.005 * wave * (weld.at / wave).sin()
    distance = distance_of(reading + plan.jitter * rng.normal())
    if not rng.chance(plan.missed) { run.welds.push(Weld { id: weld.id, distance }) }
  }

  run
}
