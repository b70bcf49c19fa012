// Says how well pieces of two runs fit. A score is the logarithm of how much likelier the lengths
// are if the pipe is the same than if they agree by chance, so scores add up along a line.
import ../../alignment { Match }
import ../../tally { Metres, Tally }

const missed_weld_cost = 2.0
const near_miss_cost = 1.0
const sudden_slip_cost = 6.0
const gap_cost = 7.0
const reroute_cost = 9.0  // what a gap's change in length adds, up to about `near_sections`
const near_sections = 10.0
const skipped_weld_cost = 2.0
const shared_valve_gain = 6.0
const lone_valve_cost = 3.0

// However rare its length, one section isn't worth a gap.
const max_section_gain = 6.0

// A scale that's been measured over this many steps is as sure as it gets.
const scale_memory = 3

// One run's welds, exactly and as floats, with the number of valves that come before each.
pub data Pattern { distances: List<Metres>, welds: List<F64>, valves_before: List<Int> }

pub fn Pattern.new(distances: [Metres], valves: [Metres]) -> Pattern {
  Pattern {
    distances,
    welds: distances.map(distance => F64(distance)),
    valves_before: distances.map(distance => valves.partition_point(at => at < distance)),
  }
}

pub fn Pattern.of_run(run: Tally) -> Pattern {
  Pattern(run.welds.map(weld => Metres(weld.distance)), run.valves.map(at => Metres(at)))
}

pub fn Pattern.length(self, from: Size, to: Size) -> F64 { @welds[to] - @welds[from] }

pub fn Pattern.sections(self) -> List<F64> {
  List.filled_by(@welds.size - 1, at => @length(at, at + 1))
}

fn Pattern.is_far_longer_than(self, other: Pattern) -> Bool {
  @welds.size * 2 > other.welds.size * 3
}

fn Pattern.has_valve(self, from: Size, to: Size) -> Bool {
  @valves_before[to] > @valves_before[from]
}

pub fn median(values: [F64]) -> F64 { values.sorted_by(value => value)[(values.size - 1) / 2] }

// The newer odometer's metres for each of the older one's. Slip comes and goes, so the ratio that
// was last seen apart from the current one is kept as well. `steps` is how many the current one
// was measured over, up to `scale_memory`.
pub data Scale { current: F64 = 1.0, other: F64 = 1.0, steps: Int = 0 }

// What's assumed about where the two runs begin and end.
pub type Extent = unknown | same

pub type Scorer {
  pub older: read Pattern,
  pub newer: read Pattern,
  pub typical_section: F64,
  jitter: F64,  // how far two readings of a section usually differ at most, apart from slip
  section_gains: List<F64>,  // of the older run, or of the newer if that's far longer
  typical_gain: F64,
  extent: Extent,
}

// `jitter_share` is the jitter as a share of a typical section.
pub fn Scorer.new(older: Pattern, newer: Pattern, jitter_share: F64, extent: Extent) -> Scorer {
  // A length that's rare in a short run may be common in the long one, where chance will find it.
  sections = if newer.is_far_longer_than(older) { newer.sections() } else { older.sections() }
  typical_section = median(sections)
  jitter = jitter_share * typical_section

  // Agreeing on a length means more, the fewer other sections have it.
  sorted = sections.sorted_by(length => length)
  section_gains = sections.map(length => {
    chance = (others_like(length, sorted, jitter) + 2.0 * jitter_share) / F64(sorted.size)
    min(-chance.ln(), max_section_gain)
  })

  Scorer {
    older,
    newer,
    typical_section,
    jitter,
    typical_gain: median(section_gains),
    section_gains,
    extent,
  }
}

// How many of the other lengths are within the jitter of one of them. In a short run there may be
// none by luck, so then the nearest counts in part.
fn others_like(length: F64, sorted: [F64], jitter: F64) -> F64 {
  first = sorted.partition_point(other => other < length - jitter)
  end = sorted.partition_point(other => other <= length + jitter)
  if end - first > 1 { return F64(end - first - 1) }
  below = sorted.get(first - 1) else -F64.infinity()
  above = sorted.get(end) else F64.infinity()
  jitter / min(length - below, above - length)
}

// Scores the pipe between two matches as the same in both runs, and returns the scale after it.
// On an alignment's first step the scale is only a guess, so it costs nothing to differ from it.
pub fn Scorer.step(self, from: Match, to: Match, scale: Scale) -> (F64, Scale) {
  older = @older.length(from.older, to.older)
  newer = @newer.length(from.newer, to.newer)
  missed = to.older - from.older + to.newer - from.newer - 2
  base = @valve_score(from, to) - missed_weld_cost * F64(missed)
  var jitter = @jitter * F64(missed + 1).sqrt()

  // A length that's rare only because a weld was missed says no more than a typical one.
  var gain = @section_gains[if @newer.is_far_longer_than(@older) { from.newer } else { from.older }]
  if missed > 0 { gain = min(gain, @typical_gain) }

  error = newer - scale.current * older
  if scale.steps == 0 {
    measured = Scale { current: newer / older, other: scale.current, steps: 1 }
    return (if error.abs() <= jitter { base + gain } else { base }, measured)
  }

  // A scale from a step or two has their jitter in it. So more will fit, and that says less.
  if scale.steps < scale_memory {
    doubt = (1.0 + 2.0 / F64(scale.steps * scale.steps)).sqrt()
    jitter *= doubt
    gain = max(gain - doubt.ln(), 0.0)
  }

  adjusted = Scale {
    ..scale,
    current: scale.current + error / (older + F64(scale.steps) * @typical_section),
    steps: min(scale.steps + 1, scale_memory),
  }

  if error.abs() <= jitter {
    (base + gain, adjusted)
  } else if error.abs() <= 2.0 * jitter {
    (base - near_miss_cost, adjusted)
  } else if (newer - scale.other * older).abs() <= jitter {
    (base + gain / 2.0, Scale { ..scale, current: scale.other, other: scale.current })
  } else {
    (base - sudden_slip_cost, Scale { ..scale, other: newer / older })
  }
}

fn Scorer.valve_score(self, from: Match, to: Match) -> F64 {
  match (@older.has_valve(from.older, to.older), @newer.has_valve(from.newer, to.newer)) {
    (true, true) => shared_valve_gain
    (false, false) => 0.0
    else => -lone_valve_cost
  }
}

// Scores the pipe between two matches as replaced. Most replacements keep the length.
pub fn Scorer.gap(self, from: Match, to: Match, scale: Scale) -> F64 {
  older = @older.length(from.older, to.older)
  error = @newer.length(from.newer, to.newer) - scale.current * older

  // The further a gap shifts the runs, the more places there are for a few welds to fit by chance.
  places = 1.0 + error.abs() / (near_sections * @typical_section)
  -gap_cost
    - min(2.0 * (1.0 + error.abs() / (@jitter + 0.01 * older)).ln(), reroute_cost)
    - places.ln()
}

// Whether a gap is so close to its old length that the welds after it can't be a section out.
pub fn Scorer.keeps_length(self, from: Match, to: Match, scale: Scale) -> Bool {
  older = @older.length(from.older, to.older)
  (@newer.length(from.newer, to.newer) - scale.current * older).abs() < @typical_section / 10.0
}

// The slip may have changed during a gap, so the second section after it offers another scale for
// the first to be tried against.
pub fn Scorer.scale_after_gap(self, at: Match, before: Scale) -> Scale {
  if at.older + 2 >= @older.welds.size or at.newer + 2 >= @newer.welds.size { return before }
  other = @newer.length(at.newer + 1, at.newer + 2) / @older.length(at.older + 1, at.older + 2)
  Scale { ..before, other }
}

// Where nothing else decides, an alignment starts where the two odometers read the same.
pub fn Scorer.start(self, at: Match) -> F64 {
  offset = (@newer.welds[at.newer] - @older.welds[at.older]).abs()
  -@overhang_cost(at.older, at.newer) - 0.1 * (1.0 + offset / @typical_section).ln()
}

pub fn Scorer.end(self, at: Match) -> F64 {
  -@overhang_cost(@older.welds.size - 1 - at.older, @newer.welds.size - 1 - at.newer)
}

// Takes the number of each run's welds that lie beyond one end of the alignment.
fn Scorer.overhang_cost(self, older: Int, newer: Int) -> F64 {
  loose_end_cost(older > 0, newer > 0) + match @extent {
    :unknown => 0.0
    :same => skipped_weld_cost * F64(older + newer)
  }
}

// One run often goes further than the other, but it's odd for both to go on and not match.
table loose_end_cost(older_goes_on: Bool, newer_goes_on: Bool) -> F64 {
  false | false => 0.0
  true  | true  => 10.0
  _     | _     => 3.0
}
