// Decides whether a landmark may shift even pipe. One odd section can be the tool's own doing: a
// sudden slip misreads a section, and a missed weld moves a short one by a whole section.
part of settling

// The most that a sudden slip is taken to change a section's length, as a share.
const max_sudden_slip = 0.25

// What a landmark loses if it stands alone and a sudden slip would explain it.
const slip_doubt = 0.5

// Two welds beside a landmark that both runs may have seen, and the weight of all that confirm it.
data Sighting { pair: Match, support: F64, may_be_slip: Bool }

fn Sighting.weight(self) -> F64 {
  if @may_be_slip and @support < 2.0 { @support - slip_doubt } else { @support }
}

fn MarkedLine.may_be_slip(self, landmark: Landmark) -> Bool {
  usual = @line.sections[landmark.section].usual
  landmark.length is some(length) and (length - usual).abs() <= max_sudden_slip * usual
}

data Ruling { is_taken: Bool, is_guess: Bool }

// The other choice is that the pipe goes on in line with a match that bounds the gap.
fn Settler.ruling(self, sighting: Sighting, gap: Gap) -> Ruling {
  bounds = [gap.before, gap.after].filter_map(side => side)
  if bounds.any(bound => @is_within_slip(sighting.pair, bound)) {
    return Ruling { is_taken: true, is_guess: false }
  }

  is_contradicted = bounds.any(bound => @sides_in_line(bound, gap) == 2)
  fits_far_side = @sides_in_line(sighting.pair, gap) > 0
  if sighting.weight() >= 1.0 {
    is_guess = is_contradicted and not fits_far_side and sighting.weight() < 2.0
    return Ruling { is_taken: true, is_guess }
  }

  if is_contradicted { return Ruling { is_taken: false, is_guess: false } }
  may_keep_length = Direction.all.any(way => {
    gap.entry(way) is some(from)
      and (@is_sudden_slip(from, way, gap) or @past_repair(from, way, gap) is not none)
  })

  Ruling {
    is_taken: fits_far_side or not may_keep_length,
    is_guess: may_keep_length or not fits_far_side,
  }
}

// How many of a gap's two sides a pair is in line with. Where a side is open, that's the place at
// which the runs start or end, or at which their odometers agree.
fn Settler.sides_in_line(self, pair: Match, gap: Gap) -> Int {
  starts: List<Match?> = if gap.before is some(bound) { [bound] } else { [@starts(), @origin] }

  fits_before = starts.any(start => start is some(other) and @is_within_slip(pair, other))
  fits_after = @is_within_slip(pair, gap.after else @ends())
  [fits_before, fits_after].count(fits => fits)
}

// Whether sudden slips would explain the change of shift between two pairs.
fn Settler.is_within_slip(self, a: Match, b: Match) -> Bool {
  usual = @older.line.sections[min(a.older, @older.line.sections.size - 1)].usual
  (@shift(a) - @shift(b)).abs() <= max_sudden_slip * usual
}

// Whether whole sections go on just beyond a match, as they would after one that was misread. That
// one may be joined to the next by a missed weld.
fn Settler.is_sudden_slip(self, from: Match, way: Direction, gap: Gap) -> Bool {
  [1, 2].any(sections => @resumed_at(from.older + way.step * sections, from, way, gap) is not none)
}

fn Settler.furthest_within_slip(self, from: Match, way: Direction, gap: Gap) -> Match? {
  (first, last) = gap.older_welds()
  var older = if way is :forward { last } else { first }
  while older != from.older {
    if @resumed_at(older, from, way.opposite(), gap) is some(pair) { return pair }
    older -= way.step
  }

  none
}

// An older weld's partner, if they're within a slip of `known` and whole sections lead on from
// them.
fn Settler.resumed_at(self, older: Int, known: Match, way: Direction, gap: Gap) -> Match? {
  expected = (try @older.line.welds.get(older)).at + @shift(known)
  pair = Match { older, newer: @newer.line.nearest(expected, weld => weld.at) }
  is_resumed =
    gap.has(pair) and @is_within_slip(known, pair) and @leads_into_whole_sections(pair, way)
  if is_resumed { pair } else { none }
}
