// Finds which welds of two runs are the same, by dynamic programming over the older run's welds.
// An alignment is a chain of steps over pipe whose lengths agree, with gaps where they don't.
import ../../alignment { Match, Odometry }
import ./hints { Hints }
import ./scale { Scale }
import ./scoring { Extent, Pattern, Scorer }

// A tool's precision isn't known, so the search tries each of these and keeps the best score. For
// 12 m sections they run from 2 cm to 32 cm.
const jitter_shares = [1.0 / 600.0, 1.0 / 300.0, 1.0 / 150.0, 1.0 / 75.0, 1.0 / 37.5]

// A step may cover this many sections. More missed welds in a row are crossed by a gap.
const max_step = 4

// Each step earns this on top of its score, so that pipe with no pattern is still followed.
const step_bonus = 0.2

// A chain that falls this far behind the leader is dropped.
const max_lag = 30.0

// With this score, the lengths are some 150 times likelier to be the same pipe than chance.
pub const beyond_chance_score = 5.0

// Steps have a pattern if one of them gains this much, as an odd length or a valve does, or if
// they do well on average.
const distinctive_gain = 3.0
pub const distinctive_mean_gain = 0.5

// The best alignment that the search found, and how well it fits.
pub data Fit {
  matches: List<Match>,
  has_pattern: Bool,  // something besides the odometers speaks for these matches
  evidence: F64,      // their score, without the steps' bonus
  extent: Extent,     // what the search assumed
}

// A fit that was made to reach both ends of the runs shows nothing, however well it scores.
pub fn Fit.is_beyond_chance(self) -> Bool {
  @extent is :unknown and @evidence >= beyond_chance_score
}

pub fn find(older: Pattern, newer: Pattern, odometry: Odometry) -> Fit {
  found = find_assuming(:unknown, older, newer, odometry)
  shorter = min(older.welds.size, newer.welds.size)
  if found.is_beyond_chance() or found.matches.size * 10 >= shorter * 9 { return found }

  // Without a pattern, nothing pays for a gap, and the alignment stops at the first repair. Most
  // runs go from the same launcher to the same receiver, so that's the next best thing to go by.
  whole = find_assuming(:same, older, newer, odometry)
  overrules_pattern = found.has_pattern and not Set.of(whole.matches).has_all(Set.of(found.matches))
  if overrules_pattern or whole.matches.size <= found.matches.size { return found }
  whole
}

pub fn find_assuming(extent: Extent, older: Pattern, newer: Pattern, odometry: Odometry) -> Fit {
  var best = Fit { matches: [], has_pattern: false, evidence: 0.0, extent }
  var best_score = -F64.infinity()
  if older.welds.size < 2 or newer.welds.size < 2 { return best }

  // The odometers' fixed tolerance adds a little to the slip that a probe may show.
  max_slip = F64(odometry.max_slip) / 100.0 + 0.005
  where_to_look = hints.find(older, newer, max_slip)
  for share in jitter_shares {
    var search = Search {
      scorer: Scorer(older, newer, share, extent),
      older,
      newer,
      odometry,
      hints: where_to_look,
    }

    for row in 0..older.welds.size { search.visit(row) }
    (last_step, score) = search.best_ending else continue
    if score > best_score {
      steps = search.steps_up_to(last_step)
      best = Fit {
        matches: matches_of(search.without_adrift(steps)),
        has_pattern: has_pattern(steps),
        evidence: score - step_bonus * F64(steps.size),
        extent,
      }

      best_score = score
    }
  }

  best
}

// The best way that's known to reach a match. `last_step` is an index into `Search.steps`.
type Chain { score: F64, scale: Scale, last_step: Size? }

// `chain` counts this step in its score and scale, and its `last_step` is the one before.
type Step { from: Match, to: Match, gain: F64, chain: Chain }

type Search {
  scorer: Scorer,
  older: read Pattern,
  newer: read Pattern,
  odometry: Odometry,
  hints: read Hints,
  steps: List<Step> = [],
  // The steps that end in each of the next rows, by their newer weld. A row is an older weld.
  arriving: List<Map<Size, Step>> = List.filled(max_step + 1, Map<Size, Step>()),
  leader: Size? = none,  // the step with the best score so far
  best_ending: (Size, F64)? = none,
}

fn Search.visit(edit self, row: Size) {
  var chains = @entries(row)
  cutoff = if @leader is some(at) { @steps[at].chain.score - max_lag } else { -F64.infinity() }
  for column, step in replace(edit @arriving[row % @arriving.size], Map()) {
    if step.chain.score < cutoff { continue }

    // At the end of a run an entry leads nowhere, so it can't beat a step.
    goes_on = row < @older.welds.size - 1 and column < @newer.welds.size - 1
    if goes_on and chains.get(column) is some(entry) and entry.score > step.chain.score { continue }
    chains[column] = Chain { ..step.chain, last_step: @keep(step) }
  }

  for column, chain in chains { @extend(Match { older: row, newer: column }, chain) }
}

// The best way to reach a row's likely matches without a step: by starting there, or by a gap from
// the leading chain. They lie in line with that chain, or with a hint.
fn Search.entries(self, row: Size) -> Map<Size, Chain> {
  var chains = Map<Size, Chain>()
  known = if @leader is some(at) { @steps[at].to } else { Match { older: 0, newer: 0 } }
  @add_entries(edit chains, row, @in_line_with(known, row), hints.reach_for(@older))
  for hint in @hints.to_try_at(row) {
    @add_entries(edit chains, row, @in_line_with(hint, row), @hints.reach)
  }

  chains
}

// The newer weld that's as far from a match as the row's weld is.
fn Search.in_line_with(self, known: Match, row: Size) -> Int {
  expected = @scorer.newer.welds[known.newer] + @scorer.older.length(known.older, row)
  @scorer.newer.welds.partition_point(distance => distance < expected)
}

fn Search.add_entries(self, edit chains: Map<Size, Chain>, row: Size, middle: Int, reach: Int) {
  // A gap has to lead forward, so it leaves the leading chain before this column. To go back
  // further than its reach would undo too much of the chain to pay.
  var before_gap = @leader, steps_back = 0
  for column in reverse max(middle - reach, 0)..min(middle + reach + 1, @newer.welds.size) {
    if chains.has(column) { continue }
    while before_gap is some(at) and @steps[at].to.newer >= column {
      steps_back += 1
      before_gap = if steps_back <= 2 * reach { @steps[at].chain.last_step } else { none }
    }

    here = Match { older: row, newer: column }
    var chain = Chain { score: @scorer.start(here), scale: Scale {}, last_step: none }
    if before_gap is some(at) {
      step = @steps[at]
      score = step.chain.score + @scorer.gap(step.to, here, step.chain.scale)
      if score > chain.score {
        chain = Chain {
          score,
          scale: @scorer.scale_after_gap(here, step.chain.scale),
          last_step: at,
        }
      }
    }

    chains[column] = chain
  }
}

fn Search.keep(edit self, step: Step) -> Size {
  at = @steps.size
  @steps.push(step)
  if @leader is not some(leader) or step.chain.score > @steps[leader].chain.score { @leader = at }
  score = step.chain.score + @scorer.end(step.to)
  if @best_ending is not some((_, best)) or score > best { @best_ending = (at, score) }
  at
}

// Tries the next section, and each way in which the runs may have missed welds.
fn Search.extend(edit self, from: Match, chain: Chain) {
  for sections in 1..=max_step {
    @offer(from, Match { older: from.older + 1, newer: from.newer + sections }, chain)
    if sections > 1 {
      @offer(from, Match { older: from.older + sections, newer: from.newer + 1 }, chain)
    }
  }

  // Only the leader may cross a gap, and near the start of a run it may lead by chance. So there's
  // a step for where each run missed one of two neighbouring welds.
  to = Match { older: from.older + 2, newer: from.newer + 2 }
  if to.older >= @older.welds.size or to.newer >= @newer.welds.size { return }
  apart = @newer.length(from.newer, from.newer + 1) - @older.length(from.older, from.older + 1)
  if apart.abs() > @scorer.typical_section / 4.0 { @offer(from, to, chain) }
}

fn Search.offer(edit self, from: Match, to: Match, chain: Chain) {
  if to.older >= @older.welds.size or to.newer >= @newer.welds.size { return }
  older_length = @older.distances[to.older] - @older.distances[from.older]
  newer_length = @newer.distances[to.newer] - @newer.distances[from.newer]
  if not @odometry.lengths_agree(older_length, newer_length) { return }

  (gain, scale) = @scorer.step(from, to, chain.scale)
  score = chain.score + gain + step_bonus
  edit others = @arriving[to.older % @arriving.size]
  if others.get(to.newer) is some(other) and other.chain.score >= score { return }
  others[to.newer] = Step { from, to, gain, chain: Chain { ..chain, score, scale } }
}

fn Search.steps_up_to(self, last_step: Size) -> List<Step> {
  var steps = List<Step>(), next: Size? = last_step
  while next is some(at) {
    steps.push(@steps[at])
    next = @steps[at].chain.last_step
  }

  steps.reversed()
}

// Between two gaps that changed the line's length, pipe with no pattern would fit as well a section
// further on, or might itself be new. So its welds are left unmatched.
fn Search.without_adrift(self, steps: [Step]) -> List<Step> {
  var kept = List<Step>(), first = 0
  for at in 1..steps.size {
    before = steps[at - 1]
    if @scorer.keeps_length(before.to, steps[at].from, before.chain.scale) { continue }
    if first == 0 or @is_worth_detour(kept[kept.size - 1], steps[first..at], steps[at]) {
      kept.extend(steps[first..at])
    }

    first = at
  }

  kept + steps[first..]
}

// A long replacement has many places to try, and some of its sections will fit the old ones by
// chance. So they have to pay for splitting one gap into two, and for the choice of places.
fn Search.is_worth_detour(self, before: Step, island: [Step], after: Step) -> Bool {
  (first, last) = (island[0], island[island.size - 1])
  detour = @scorer.gap(before.to, after.from, before.chain.scale)
    - @scorer.gap(before.to, first.from, before.chain.scale)
    - @scorer.gap(last.to, after.from, last.chain.scale)
  places = first.from.older - before.to.older + after.from.older - last.to.older
  has_pattern(island) and island.sum(step => step.gain) >= detour + F64(max(places, 1)).ln()
}

fn has_pattern(steps: [Step]) -> Bool {
  steps.any(step => step.gain >= distinctive_gain)
    or steps.sum(step => step.gain) >= distinctive_mean_gain * F64(steps.size)
}

fn matches_of(steps: [Step]) -> List<Match> {
  var matches = List<Match>()
  for step in steps {
    if matches.last() != step.from { matches.push(step.from) }
    matches.push(step.to)
  }

  matches
}
