// Finds where even pipe lines up: at valves and odd sections that both runs saw, or by odometer.
part of settling

// A landmark is supported by those that follow it, until this many in a row weren't seen.
const max_misses = 4

// Evenly spaced valves support many shifts. Capping the support leaves those to the odometers.
const max_support = 64.0

// On a long line only some landmarks are tried, to keep to about this many pairs.
const comparisons = 1_000_000

// A long section may be a short one with a weld missed on either side, so it places little.
const long_section_weight = 0.1

// What speaks against an alignment, where a landmark that both runs saw counts 1 for it.
const lone_landmark_doubt = 0.5
const length_change_doubt = 1.5
const repair_doubt = 1.0

// A valve, or else the start of an odd section, which has a `length`.
data Landmark { at: F64, section: Size, length: F64?, weight: F64 = 1.0 }

// A Line with its landmarks, in order.
type MarkedLine { line: read Line, landmarks: List<Landmark> }

fn MarkedLine.new(line: Line) -> MarkedLine {
  var landmarks = List<Landmark>()
  for number, section in line.sections {
    length = line.length(number)
    if section.kind is not :odd or length > 2.0 * section.usual { continue }
    weight = if line.is_long(number) { long_section_weight } else { 1.0 }
    landmarks.push(Landmark { at: line.welds[number].at, section: number, length, weight })
  }

  for at in line.valves {
    next = line.welds.partition_point(weld => weld.at <= at)
    landmarks.push(Landmark {
      at,
      section: (next - 1).clamp(0, line.sections.size - 1),
      length: none,
    })
  }

  MarkedLine { line, landmarks: landmarks.sorted_by(landmark => landmark.at) }
}

// The landmarks in the sections from weld `first` to weld `last`.
fn MarkedLine.between(self, first: Int, last: Int) -> [Landmark] {
  start = @landmarks.partition_point(landmark => landmark.section < first)
  @landmarks[start..@landmarks.partition_point(landmark => landmark.section < last)]
}

fn MarkedLine.is_like(self, own: Landmark, other: Landmark) -> Bool {
  match (own.length, other.length) {
    (some(a), some(b)) => (a - b).abs() <= @line.sections[own.section].allowance
    (none, none) => true
    else => false
  }
}

// Whether this run saw the other's landmark, if its own distances are greater by `shift`.
fn MarkedLine.saw(self, other: Landmark, shift: F64) -> Bool {
  next = @landmarks.partition_point(own => own.at < other.at + shift)
  @landmarks[max(next - 2, 0)..].first_items(4).any(own => {
    @line.is_in_line(own.section, own.at - other.at - shift) and @is_like(own, other)
  })
}

// The best landmark that both runs saw, or else the odometers' choice.
fn Settler.anchor(self) -> Draft {
  unsettled = Draft { pairs: if @origin is some(pair) { [pair] } else { [] } }
  expected = if @origin is some(pair) { @shift(pair) } else { 0.0 }
  sighting = @best_landmark(@whole(), expected) else return unsettled
  if sighting.weight() >= 1.0 { return Draft { pairs: [sighting.pair] } }

  // Long sections alone don't overrule the odometers, if missed welds would explain them.
  if not sighting.may_be_slip and @origin is some(pair) {
    before = @walk(pair, :back, @whole()).last() else pair
    after = @walk(pair, :forward, @whole()).last() else pair
    if (Gap { ..@whole(), before, after }).has(sighting.pair) { return unsettled }
  }

  // What may be two slips doesn't part runs that start and end together.
  sides = @sides_in_line(sighting.pair, @whole())
  if sighting.may_be_slip and sides < 2 {
    others: List<Match?> = [@origin, @starts()]
    for other in others {
      if other is some(pair) and @sides_in_line(pair, @whole()) == 2 {
        return Draft { pairs: [pair], has_guess: true }
      }
    }
  }

  Draft { pairs: [sighting.pair], has_guess: sides == 0 }
}

// The first whole sections that the odometers put within half a section of each other.
fn Settler.by_odometers(self) -> Match? {
  for older, weld in @older.line.welds {
    newer = @newer.line.nearest(weld.reading, other => other.reading)
    pair = Match { older, newer }
    if not @leads_into_whole_sections(pair, :forward) { continue }
    apart = (@newer.line.welds[newer].reading - weld.reading).abs()
    if 2.0 * apart <= @newer.line.welds[newer + 1].reading - @newer.line.welds[newer].reading {
      return pair
    }
  }

  none
}

// A pair of welds beside the landmark that the most others confirm, and their total weight. To lie
// at the `expected` shift is worth one more. A tie goes to the nearest to that, or to the shift at
// which the gap starts, since two runs often start at one place whatever their odometers say.
fn Settler.best_landmark(self, gap: Gap, expected: F64) -> Sighting? {
  (first, last) = @bounds(gap)
  older = @older.between(first.older, last.older)
  newer = @newer.between(first.newer, last.newer)
  starts = @shift(first)
  var best: Sighting? = none, best_rank = (0.0, 0, 0.0), at = 0
  while at < older.size {
    landmark = older[at]
    for other in newer {
      if not @newer.is_like(other, landmark) { continue }
      shift = other.at - landmark.at
      bonus = if @older.line.is_in_line(landmark.section, shift - expected) { 1.0 } else { 0.0 }
      apart = min((shift - expected).abs(), (shift - starts).abs() + @older.line.length(0))
      could_win = (max_support + bonus, 2, -apart) > best_rank
      if not could_win { continue }
      pair = @beside(landmark, other, gap) else continue
      support = @support(older[at..], shift)
      sighting = Sighting { pair, support, may_be_slip: @older.may_be_slip(landmark) }
      rank = (sighting.weight() + bonus, @sides_agreeing(pair, gap), -apart)
      if rank > best_rank {
        best = sighting
        best_rank = rank
      }
    }

    at += 1 + older.size * newer.size / comparisons
  }

  best
}

// Two welds near a pair of landmarks that are in line if the landmarks are.
fn Settler.beside(self, landmark: Landmark, other: Landmark, gap: Gap) -> Match? {
  shift = other.at - landmark.at
  opposite = @older.line.nearest(@newer.line.welds[other.section].at - shift, weld => weld.at)
  for older in [landmark.section, landmark.section + 1, opposite] {
    newer = @newer.line.nearest(@older.line.welds[older].at + shift, weld => weld.at)
    pair = Match { older, newer }
    if gap.has(pair) and @older.line.is_in_line(landmark.section, @shift(pair) - shift) {
      return pair
    }
  }

  none
}

// On how many sides the lengths agree for two sections. A repair's short pieces have others beside
// them, which tells them from a lone short section of the same length.
fn Settler.sides_agreeing(self, pair: Match, gap: Gap) -> Int {
  Direction.all.count(way => @next(pair, way, gap) is some(to) and @next(to, way, gap) is not none)
}

fn Settler.support(self, older: [Landmark], shift: F64) -> F64 {
  var support = 0.0, misses = 0
  for landmark in older {
    if @newer.saw(landmark, shift) {
      support += landmark.weight
      if support >= max_support { return max_support }
      misses = 0
    } else {
      misses += 1
      if misses == max_misses { break }
    }
  }

  support
}

// A walk from `start` is in doubt from the first valve that only one run saw, unless both saw a
// landmark after that.
fn Settler.beyond_doubt(self, start: Match, walked: [Match]) -> [Match] {
  var end = walked.size
  for at, to in reverse walked {
    from = walked.get(at - 1) else start
    landmarks = @older.between(min(from.older, to.older), max(from.older, to.older))
    if landmarks.any(landmark => @newer.saw(landmark, @shift(from))) { break }
    if @lone_valves(from, to) > 0 { end = at }
  }

  walked[..end]
}

// The valves between two matches that only one run saw.
fn Settler.lone_valves(self, a: Match, b: Match) -> Int {
  older = @older.between(min(a.older, b.older), max(a.older, b.older))
  newer = @newer.between(min(a.newer, b.newer), max(a.newer, b.newer))
  older.count(own => own.length is none and not @newer.saw(own, @shift(a)))
    + newer.count(own => own.length is none and not @older.saw(own, -@shift(a)))
}

// Any two lines have a landmark or two that look alike, but they can only be brought together by
// changes of length.
fn Settler.evidence(self, pairs: [Match]) -> F64 {
  last_pair = pairs.last() else return 0.0
  is_end_to_end = pairs[0] == @starts() and last_pair == @ends()
  var evidence = -repair_doubt * F64(@open_ends(pairs).size), by_odd_sections = 0.0
  for at in 1..pairs.size {
    (from, to) = (pairs[at - 1], pairs[at])
    if not @keeps_length(from, to) {
      evidence -= length_change_doubt
      continue
    }

    // A repair may have let in whole sections, unless the runs start and end together.
    if not is_end_to_end and @next(from, :forward, @whole()) != to { evidence -= repair_doubt }

    // A valve may lie before the first weld or after the last.
    first = if at == 1 { 0 } else { from.older }
    last = if at == pairs.size - 1 { @older.line.welds.size } else { to.older }
    for landmark in @older.between(first, last) {
      if @newer.saw(landmark, @shift(from)) {
        evidence += landmark.weight
        if landmark.length is not none { by_odd_sections += landmark.weight }
      } else if landmark.length is not none and are_neighbours(from, to) {
        evidence -= lone_landmark_doubt
      }
    }

    evidence -= lone_landmark_doubt * F64(@lone_valves(from, to))
  }

  // The more odd sections a longer run has, the likelier that some fit by chance. The older run's
  // were counted above, as ones that only it saw.
  evidence - min(F64(1 + @odd_beyond_older(pairs[0], last_pair)).ln(), by_odd_sections)
}

// How many odd sections the newer run has before the older one starts, or after it ends.
fn Settler.odd_beyond_older(self, first: Match, last: Match) -> Int {
  end = @ends()
  before = @newer.between(0, first.newer - first.older)
  after = @newer.between(min(last.newer + end.older - last.older, end.newer), end.newer)
  (before + after).count(landmark => landmark.length is not none)
}
