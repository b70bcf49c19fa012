// Cuts the pipeline into stretches at the matched welds, and says which have been replaced.
import ./tally { Distance, Metres, Percent, Weld }

pub type Run = older | newer

// One weld, as its index in each run's list of welds.
pub data Match { older: Size, newer: Size }

pub data Span { start: Distance, end: Distance } where start < end

pub fn Span.length(self) -> Metres { @end - @start }

// Written as 48.2..60.1.
pub Span is Shown, FromText {
  misfit = "must be two rising distances, as in 48.2..60.1"

  fn text(self) -> Text { "{@start}..{@end}" }

  fn read(text: Str) -> Span? {
    (first, some(second)) = text.cut_text("..") else return none
    start = try tally.parse_distance(first)
    end = try tally.parse_distance(second)
    if start < end { Span { start, end } } else { none }
  }
}

fn Span.overlaps(self, other: Span) -> Bool { @start < other.end and other.start < @end }

// The pipe between two successive matched welds, as each run measured it.
pub data Stretch { older: Span, newer: Span, is_replaced: Bool }

pub fn Stretch.span(self, run: Run) -> Span {
  match run {
    :older => @older
    :newer => @newer
  }
}

pub type Tolerance = Metres where 0 < it <= 1_000_000_000, "has to be from 0.001 to a billion"
pub type Slip = Percent where 0 <= it <= 100, "has to be from 0 to 100"

// How far two measurements of the same piece of pipe may differ.
pub data Odometry { tolerance: Tolerance = 0.1, max_slip: Slip = 3 }

pub fn Odometry.lengths_agree(self, older: Metres, newer: Metres) -> Bool {
  (newer - older).abs().units <= @tolerance.units + older.units * @max_slip.units / 10_000
}

pub type Alignment { pub readonly matches: List<Match>, pub readonly stretches: List<Stretch> }
  // Matched welds keep the same order in both runs, and none is matched twice.
  claim every i in 1..@matches.size { @matches[i - 1].precedes(@matches[i]) }
  // Stretches follow one another with no gap, in both runs.
  claim every i in 1..@stretches.size { @stretches[i - 1].leads_to(@stretches[i]) }

fn Match.precedes(self, next: Match) -> Bool { @older < next.older and @newer < next.newer }

spec fn Stretch.leads_to(self, next: Stretch) -> Bool {
  @older.end == next.older.start and @newer.end == next.newer.start
}

pub spec fn Alignment.is_replaced_at(self, run: Run, distance: Distance) -> Bool {
  any stretch in @stretches {
    stretch.is_replaced and stretch.span(run).start <= distance <= stretch.span(run).end
  }
}

// Whether a stretch runs from one match to the next, by both odometers.
spec fn Stretch.lies_between(self, older: [Weld], newer: [Weld], from: Match, to: Match) -> Bool {
  from.older < to.older < older.size
    and from.newer < to.newer < newer.size
    and @older.start == older[from.older].distance
    and @older.end == older[to.older].distance
    and @newer.start == newer[from.newer].distance
    and @newer.end == newer[to.newer].distance
}

spec fn Stretch.has_kept_length(self, odometry: Odometry) -> Bool {
  before = @older.end.units - @older.start.units
  change = @newer.end.units - @newer.start.units - before
  (change.abs() - odometry.tolerance.units) * 10_000 <= before * odometry.max_slip.units
}

// `repairs` are known from records, as readings of the newer run's odometer.
pub fn Alignment.new(
  older: [Weld],
  newer: [Weld],
  take matches: List<Match>,
  odometry: Odometry,
  repairs: [Span] = [],
) -> Alignment {
  require every i in 1..matches.size { matches[i - 1].precedes(matches[i]) }

  claim result.matches == old matches
  claim result.stretches.size == max(result.matches.size - 1, 0)
  claim every at, stretch in result.stretches {
    stretch.lies_between(older, newer, result.matches[at], result.matches[at + 1])
  }

  // Pipe is never taken for the original if its length has changed, or if each run has a weld there
  // that the other lacks.
  claim every at, stretch in result.stretches {
    (from, to) = (result.matches[at], result.matches[at + 1])
    stretch.is_replaced
      or (stretch.has_kept_length(odometry)
        and (to.older == from.older + 1 or to.newer == from.newer + 1))
  }

  // A section that both runs saw at the same length is the original, unless the records say not.
  claim every at, stretch in result.stretches {
    (from, to) = (result.matches[at], result.matches[at + 1])
    is_one_section = to.older == from.older + 1 and to.newer == from.newer + 1
    if stretch.is_replaced and is_one_section and stretch.has_kept_length(odometry) {
      any repair in repairs {
        repair.start < stretch.newer.end and stretch.newer.start < repair.end
      }
    }
  }

  // No point of a known repair is ever taken for original pipe.
  claim every stretch in result.stretches {
    every repair in repairs {
      stretch.is_replaced or repair.end <= stretch.newer.start or stretch.newer.end <= repair.start
    }
  }

  var stretches = List<Stretch>()
  for at in 1..matches.size {
    from = matches[at - 1]
    to = matches[at]
    newer_span = Span { start: newer[from.newer].distance, end: newer[to.newer].distance }
    stretches.push(Stretch {
      older: Span { start: older[from.older].distance, end: older[to.older].distance },
      newer: newer_span,
      is_replaced: looks_replaced(older, newer, from, to, odometry)
        or repairs.any(repair => repair.overlaps(newer_span)),
    })
  }

  Alignment { matches, stretches }
}

// Pipe is the original if it has kept its length, and one run's missed welds explain the rest.
pub fn looks_replaced(
  older: [Weld],
  newer: [Weld],
  from: Match,
  to: Match,
  odometry: Odometry,
) -> Bool {
  length = older[to.older].distance - older[from.older].distance
  if not odometry.lengths_agree(length, newer[to.newer].distance - newer[from.newer].distance) {
    return true
  }

  only_in_older = to.older - from.older - 1
  only_in_newer = to.newer - from.newer - 1
  if only_in_older > 0 and only_in_newer > 0 { return true }
  missed = only_in_older + only_in_newer
  if missed == 0 { return false }
  typical = typical_section_around(older, from.older, to.older) else return true
  not has_room_for(missed, length, typical)
}

// Each missed weld adds about a whole section to the apparent length, while a repair puts more
// welds into the same length. The extra fifth of a section allows for sections that run long.
fn has_room_for(missed_welds: Int, length: Metres, typical_section: Metres) -> Bool {
  i128(length.units) * 5 > i128(typical_section.units) * (missed_welds * 5 + 1)
}

// The median of the ten sections on each side, since a line may be built from longer pipe in some
// places than in others.
fn typical_section_around(welds: [Weld], first: Size, last: Size) -> Metres? {
  before = section_lengths(welds[..first + 1].last_items(11))
  after = section_lengths(welds[last..].first_items(11))
  lengths = (before + after).sorted()
  lengths.get((lengths.size - 1) / 2)
}

fn section_lengths(welds: [Weld]) -> List<Metres> {
  List.filled_by(welds.size - 1, at => welds[at + 1].distance - welds[at].distance)
}

pub type Place =
  | original(Metres)  // in pipe that both runs saw, at this reading of the newer run's odometer
  | replaced
  | outside  // before the first matched weld or after the last

spec fn Span.has(self, distance: Distance) -> Bool { @start <= distance <= @end }

// Whether `reading` is as far along the newer span as `distance` is along the run's own, to the
// nearest millimetre.
spec fn Stretch.carries_over(self, run: Run, distance: Distance, reading: Metres) -> Bool {
  span = @span(run)
  length = span.end.units - span.start.units
  exact = (distance.units - span.start.units) * (@newer.end.units - @newer.start.units)
  2 * ((reading.units - @newer.start.units) * length - exact).abs() <= length
}

// Finds what lies at a reading of one run's odometer. The welds at the ends of a replaced stretch
// are part of it.
pub fn Alignment.locate(self, run: Run, distance: Distance) -> Place {
  claim (result is :replaced) == @is_replaced_at(run, distance)
  claim (result is :outside) == every stretch in @stretches { not stretch.span(run).has(distance) }
  claim if result is :original(reading) {
    any stretch in @stretches {
      stretch.span(run).has(distance) and stretch.carries_over(run, distance, reading)
    }
  }

  at = @stretches.partition_point(stretch => stretch.span(run).end < distance)
  prove every i in 0..at { @stretches[i].span(run).end < distance }

  prove every i in at + 1..@stretches.size {
    @stretches[at].span(run).end <= @stretches[i].span(run).start
      and (i == at + 1 or @stretches[at].span(run).end < @stretches[i].span(run).start)
  }

  stretch = @stretches.get(at) else return :outside
  span = stretch.span(run)
  if distance < span.start { return :outside }
  if stretch.is_replaced { return :replaced }
  if distance == span.end and @stretches.get(at + 1) is some(next) and next.is_replaced {
    return :replaced
  }

  // Slip is taken to be even from one matched weld to the next.
  offset = stretch.newer.length()
      .mul_div((distance - span.start).units, span.length().units, :half_even)
    else panic("a share of a length fits")
  :original(stretch.newer.start + offset)
}
