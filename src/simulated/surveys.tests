// Simulates two inspections of one pipeline. A feature has the same id in both runs, so a test
// knows the true answer. Ids in new pipe start with N.
import random
import ../alignment { Run }
import ../samples { distance_of }
import ../tally { Defect, Depth, Distance, Tally, Weld }

// `removed` sections from number `at` give way to new pipe that's longer by `extra` metres.
pub data Repair { at: Size, removed: Size, extra: F64 = 0.0, pieces: Pieces = :cut_to_fit }

// New pipe starts with a short piece, or has a whole joint for each that was taken out. Those come
// from other stock than the line's.
pub type Pieces = cut_to_fit | one_for_one

// One run reads an original section as longer by `metres`, and all that follows as further on.
pub data SuddenSlip { run: Run, section: Size, metres: F64 }

pub data Mix { length: F64, share: F64 }

pub data Plan {
  sections: Size,
  spread: F64 = 0.25,               // the standard deviation of a section's length, around 12 m
  short: F64 = 0.02,                // the share of sections that are cut short
  mix: Mix? = none,                 // joints of another length, among those of 12 m
  lengths: List<(Size, F64)> = [],  // sections that have a given length
  valves: List<Size> = [],          // sections that have a valve in the middle
  max_origin: F64 = 1000.0,         // the most that an odometer reads at the first weld
  jitter: F64 = 0.01,               // the standard deviation of a weld's reading
  missed: F64 = 0.01,               // the share of welds that each run misses
  unseen: List<(Run, Size)> = [],   // welds that a run misses besides those
  slips: List<SuddenSlip> = [],
  repairs: List<Repair> = [],
  pits: Size = 0,
}

// Tests draw these for their plans.
pub type SectionNumber = Size where it < 60
pub type MissedPercent = Int where 0 <= it <= 15
pub type Misreading = Int where -3 <= it <= 3  // in centimetres

type Feature { id: Text, at: F64 }
type Pit { id: Text, at: F64, clock: Int, depth: Int }

// Every pit that lasts from one run to the next deepens by this many percent.
pub const growth = 7

pub fn simulate_runs(plan: Plan, seed: Int) -> (Tally, Tally) {
  var rng = random.new(seed)
  (before, length) = built(plan, edit rng)
  after = repaired(before, plan, edit rng)
  pits = List.filled_by(plan.pits, number => {
    Pit { id: "P{number}", at: length * rng.float(), clock: rng.below(720), depth: rng.below(60) }
  })

  later_pits = pits.map(pit => aged(pit, before, plan))
  older = inspect(:older, before, pits, plan, edit rng)
  (older, inspect(:newer, after, later_pits, plan, edit rng))
}

// Where each weld of those runs really is, by its id, before the repairs and after them.
pub fn true_positions(plan: Plan, seed: Int) -> (Map<Text, F64>, Map<Text, F64>) {
  var rng = random.new(seed)
  (before, _) = built(plan, edit rng)
  after = repaired(before, plan, edit rng)
  (Map.of(before, weld => (weld.id, weld.at)), Map.of(after, weld => (weld.id, weld.at)))
}

// The original welds, and the line's length, which runs a section past the last of them.
fn built(plan: Plan, edit rng: random.Rng) -> (List<Feature>, F64) {
  var welds = List<Feature>(), at = 0.0
  for number in 0..=plan.sections {
    welds.push(Feature { id: "W{number}", at })
    at += plan.lengths.first_where(given => given.0 == number)?.1
      else section_length(plan, edit rng)
  }

  (welds, at)
}

// As a trap, new pipe corrodes in just the places where the old pipe had.
fn aged(pit: Pit, welds: [Feature], plan: Plan) -> Pit {
  var later = Pit { ..pit, depth: pit.depth + growth }
  for repair in plan.repairs {
    if pit.at > welds[repair.at + repair.removed].at {
      later.at += repair.extra
    } else if pit.at > welds[repair.at].at {
      later.id = "N{pit.id}"
    }
  }

  later
}

fn section_length(plan: Plan, edit rng: random.Rng) -> F64 {
  joint = if plan.mix is some(mix) and rng.chance(mix.share) { mix.length } else { 12.0 }
  if rng.chance(plan.short) { 3.0 + 8.0 * rng.float() } else { joint + plan.spread * rng.normal() }
}

fn repaired(welds: [Feature], plan: Plan, edit rng: random.Rng) -> List<Feature> {
  var after = List<Feature>(), shift = 0.0, next = 0
  for number, weld in welds {
    if number < next { continue }
    after.push(Feature { ..weld, at: weld.at + shift })
    repair = plan.repairs.first_where(repair => repair.at == number) else continue
    stock = if repair.pieces is :one_for_one { Plan { sections: 0, short: 0.0 } } else { plan }
    (first_piece, least_last_piece) = match repair.pieces {
      :cut_to_fit => (2.0 + 6.0 * rng.float(), 1.0)
      :one_for_one => (section_length(stock, edit rng), 6.0)
    }

    var at = weld.at + shift + first_piece
    next = number + repair.removed
    shift += repair.extra
    while at < welds[next].at + shift - least_last_piece {
      after.push(Feature { id: "N{after.size}", at })
      at += section_length(stock, edit rng)
    }
  }

  after
}

// The odometer starts anywhere, and its slip wanders by up to 1% either way.
fn inspect(which: Run, welds: [Feature], pits: [Pit], plan: Plan, edit rng: random.Rng) -> Tally {
  odometer = Odometer {
    origin: plan.max_origin * rng.float(),
    slip: 0.01 * rng.float() - 0.005,
    wave: 300.0 + 1000.0 * rng.float(),
    jumps: plan.slips
      .filter(slip => slip.run == which)
      .map(slip => { (middle_of(welds, slip.section) + 1.0, slip.metres) }),
  }

  var run = Tally { welds: [], valves: [], defects: [] }
  unseen = plan.unseen.filter(given => given.0 == which).map(given => "W{given.1}")
  for weld in welds {
    distance = distance_of(odometer.reading(weld.at) + plan.jitter * rng.normal())
    is_missed = rng.chance(plan.missed) or unseen.has(weld.id)
    if not is_missed { run.welds.push(Weld { id: weld.id, distance }) }
  }

  for section in plan.valves {
    middle = middle_of(welds, section)
    run.valves.push(distance_of(odometer.reading(middle) + plan.jitter * rng.normal()))
  }

  for pit in pits {
    run.defects.push(Defect {
      id: pit.id,
      distance: distance_of(odometer.reading(pit.at) + 2.0 * plan.jitter * rng.normal()),
      clock: (pit.clock + rng.between(-15, 15)).floor_mod(720),
      depth: Depth(pit.depth),
    })
  }

  run.defects.sort_by(defect => defect.distance)
  run
}

fn middle_of(welds: [Feature], section: Size) -> F64 {
  at = welds.find_where(weld => weld.id == "W{section}") else panic("the section was replaced")
  (welds[at].at + welds[at + 1].at) / 2.0
}

// Each of `jumps` is a place, and what's added to the readings beyond it.
type Odometer { origin: F64, slip: F64, wave: F64, jumps: List<(F64, F64)> }

fn Odometer.reading(self, at: F64) -> F64 {
  @origin
    + at * (1.0 + @slip)
    + 0.005 * @wave * (at / @wave).sin()
    + @jumps.sum(((place, metres)) => if at > place { metres } else { 0.0 })
}

// The same features, as a tool that went the other way would list them.
pub fn reversed(run: Tally) -> Tally {
  Tally {
    welds: run.welds.reversed().map(weld => Weld { ..weld, distance: -weld.distance }),
    valves: run.valves.reversed().map(at => Distance(-at)),
    defects: run.defects.reversed().map(defect => Defect { ..defect, distance: -defect.distance }),
  }
}

// The welds from number `first` to before `end`, as a tool that started from 0 there would list
// them.
pub fn part(run: Tally, first: Size, end: Size) -> Tally {
  origin = run.welds[first].distance
  welds = run.welds[first..end].map(weld => Weld { ..weld, distance: weld.distance - origin })
  Tally { welds, valves: [], defects: [] }
}

// The same welds, at the reading that's given for each one's number and distance.
pub fn reread(take run: Tally, reading: fn(Int, F64) -> F64) -> Tally {
  for at in 0..run.welds.size {
    run.welds[at].distance = distance_of(reading(at, F64(run.welds[at].distance)))
  }

  run
}
