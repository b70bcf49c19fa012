// Says how well pieces of two runs fit. A score is the logarithm of how much likelier the lengths
// are if the pipe is the same than if they agree by chance, so scores add up along a line.
import ../../alignment { Match, Run }
import ../../tally { Metres, Tally }
import ../lengths { median }
import ./scale { Scale }

const missed_weld_cost = 2.0
const near_miss_cost = 1.0
const sudden_slip_cost = 6.0
const gap_cost = 7.0
const reroute_cost = 9.0  // what a gap's change in length adds, up to about `near_sections`
const near_sections = 10.0
const skipped_weld_cost = 2.0
const shared_valve_gain = 6.0
const lone_valve_cost = 3.0

// However rare its length, one section isn't worth a gap.
const max_section_gain = 6.0

// One run's welds, exactly and as floats, with the number of valves that come before each.
pub data Pattern { distances: List<Metres>, welds: List<F64>, valves_before: List<Int> }

pub fn Pattern.new(distances: [Metres], valves: [Metres]) -> Pattern {
  Pattern {
    distances,
    welds: distances.map(distance => F64(distance)),
    valves_before: distances.map(distance => valves.partition_point(at => at < distance)),
  }
}

pub fn Pattern.of_run(run: Tally) -> Pattern {
  Pattern(run.welds.map(weld => Metres(weld.distance)), run.valves.map(at => Metres(at)))
}

pub fn Pattern.length(self, from: Size, to: Size) -> F64 { @welds[to] - @welds[from] }

pub fn Pattern.sections(self) -> List<F64> {
  List.filled_by(@welds.size - 1, at => @length(at, at + 1))
}

fn Pattern.has_valve(self, from: Size, to: Size) -> Bool {
  @valves_before[to] > @valves_before[from]
}

// What's assumed about where the two runs begin and end.
pub type Extent = unknown | same

// What it's worth for the runs to agree on each section of one of them. That's more, the fewer
// other sections have its length.
type Rarity { run: Run, gains: List<F64>, typical_gain: F64 }

fn Rarity.new(run: Run, sections: [F64], jitter: F64, jitter_share: F64) -> Rarity {
  sorted = sections.sorted_by(length => length)
  gains = sections.map(length => {
    chance = (others_like(length, sorted, jitter) + 2.0 * jitter_share) / F64(sorted.size)
    min(-chance.ln(), max_section_gain)
  })

  Rarity { run, typical_gain: median(gains), gains }
}

// How many of the other lengths are within the jitter of one of them. In a short run there may be
// none by luck, so then the nearest counts in part.
fn others_like(length: F64, sorted: [F64], jitter: F64) -> F64 {
  first = sorted.partition_point(other => other < length - jitter)
  end = sorted.partition_point(other => other <= length + jitter)
  if end - first > 1 { return F64(end - first - 1) }
  below = sorted.get(first - 1) else -F64.infinity()
  above = sorted.get(end) else F64.infinity()
  jitter / min(length - below, above - length)
}

// The gain for a step from a match, in which so many welds were missed.
fn Rarity.gain(self, from: Match, missed: Int) -> F64 {
  gain = @gains[if @run is :older { from.older } else { from.newer }]

  // A length that's rare only because a weld was missed says no more than a typical one.
  if missed > 0 { min(gain, @typical_gain) } else { gain }
}

pub type Scorer {
  pub older: read Pattern,
  pub newer: read Pattern,
  pub typical_section: F64,
  jitter: F64,  // how far two readings of a section usually differ at most, apart from slip
  rarity: Rarity,
  extent: Extent,
}

// `jitter_share` is the jitter as a share of a typical section.
pub fn Scorer.new(older: Pattern, newer: Pattern, jitter_share: F64, extent: Extent) -> Scorer {
  // A length that's rare in a short run may be common in the long one, where chance will find it.
  is_newer_far_longer = newer.welds.size * 2 > older.welds.size * 3
  (run, sections) = if is_newer_far_longer {
    (Run.newer, newer.sections())
  } else {
    (Run.older, older.sections())
  }

  typical_section = median(sections)
  jitter = jitter_share * typical_section
  rarity = Rarity(run, sections, jitter, jitter_share)
  Scorer { older, newer, typical_section, jitter, rarity, extent }
}

// Scores the pipe between two matches as the same in both runs, and returns the scale after it.
pub fn Scorer.step(self, from: Match, to: Match, scale: Scale) -> (F64, Scale) {
  missed = to.older - from.older + to.newer - from.newer - 2
  (agreement, next_scale) = scale.compare(
    @older.length(from.older, to.older),
    @newer.length(from.newer, to.newer),
    @jitter * F64(missed + 1).sqrt(),
    @typical_section,
  )

  length_score = match agreement {
    :close => @gain(from, missed, scale)
    :other_ratio => @gain(from, missed, scale) / 2.0
    :unknown => 0.0
    :near_miss => -near_miss_cost
    :sudden_slip => -sudden_slip_cost
  }

  (@valve_score(from, to) - missed_weld_cost * F64(missed) + length_score, next_scale)
}

// The more lengths would fit a scale, the less it says that this one does.
fn Scorer.gain(self, from: Match, missed: Int, scale: Scale) -> F64 {
  max(@rarity.gain(from, missed) - scale.doubt().ln(), 0.0)
}

fn Scorer.valve_score(self, from: Match, to: Match) -> F64 {
  match (@older.has_valve(from.older, to.older), @newer.has_valve(from.newer, to.newer)) {
    (true, true) => shared_valve_gain
    (false, false) => 0.0
    else => -lone_valve_cost
  }
}

// Scores the pipe between two matches as replaced. Most replacements keep the length.
pub fn Scorer.gap(self, from: Match, to: Match, scale: Scale) -> F64 {
  older = @older.length(from.older, to.older)
  error = @newer.length(from.newer, to.newer) - scale.current * older

  // The further a gap shifts the runs, the more places there are for a few welds to fit by chance.
  places = 1.0 + error.abs() / (near_sections * @typical_section)
  -gap_cost
    - min(2.0 * (1.0 + error.abs() / (@jitter + 0.01 * older)).ln(), reroute_cost)
    - places.ln()
}

// Whether a gap is so close to its old length that the welds after it can't be a section out.
pub fn Scorer.keeps_length(self, from: Match, to: Match, scale: Scale) -> Bool {
  older = @older.length(from.older, to.older)
  (@newer.length(from.newer, to.newer) - scale.current * older).abs() < @typical_section / 10.0
}

// The slip may have changed during a gap, so the second section after it offers another scale for
// the first to be tried against.
pub fn Scorer.scale_after_gap(self, at: Match, before: Scale) -> Scale {
  if at.older + 2 >= @older.welds.size or at.newer + 2 >= @newer.welds.size { return before }
  other = @newer.length(at.newer + 1, at.newer + 2) / @older.length(at.older + 1, at.older + 2)
  Scale { ..before, other }
}

// Where nothing else decides, an alignment starts where the two odometers read the same.
pub fn Scorer.start(self, at: Match) -> F64 {
  offset = (@newer.welds[at.newer] - @older.welds[at.older]).abs()
  -@overhang_cost(at.older, at.newer) - 0.1 * (1.0 + offset / @typical_section).ln()
}

pub fn Scorer.end(self, at: Match) -> F64 {
  -@overhang_cost(@older.welds.size - 1 - at.older, @newer.welds.size - 1 - at.newer)
}

// Takes the number of each run's welds that lie beyond one end of the alignment.
fn Scorer.overhang_cost(self, older: Int, newer: Int) -> F64 {
  loose_end_cost(older > 0, newer > 0) + match @extent {
    :unknown => 0.0
    :same => skipped_weld_cost * F64(older + newer)
  }
}

// One run often goes further than the other, but it's odd for both to go on and not match.
table loose_end_cost(older_goes_on: Bool, newer_goes_on: Bool) -> F64 {
  false | false => 0.0
  true  | true  => 10.0
  _     | _     => 3.0
}
