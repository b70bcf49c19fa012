// Follows two runs from a pair of welds, in either direction.
part of settling

// The matches beyond `start`, for as long as the lengths agree.
fn Settler.walk(self, start: Match, way: Direction, gap: Gap) -> List<Match> {
  var pairs = List<Match>(), from = start
  while @next(from, way, gap) is some(to) {
    pairs.push(to)
    from = to
  }

  pairs
}

// A weld may be passed over only where the other run has a long section, as it would if it had
// missed that weld.
fn Settler.next(self, from: Match, way: Direction, gap: Gap) -> Match? {
  var older: Int = from.older + way.step, newer: Int = from.newer + way.step
  while gap.pair_at(older, newer) is some(to) {
    if @agrees(from, to) { return to }
    if (@shift(to) - @shift(from)) * F64(way.step) > 0.0 {
      if not @newer.line.is_long(way.opposite().section_from(to.newer)) { break }
      older += way.step
    } else {
      if not @older.line.is_long(way.opposite().section_from(to.older)) { break }
      newer += way.step
    }
  }

  none
}

// Over many sections the slip that's allowed comes to a whole one, so the welds must be near too.
fn Settler.agrees(self, from: Match, to: Match) -> Bool {
  older = @older.line.welds[to.older].reading - @older.line.welds[from.older].reading
  newer = @newer.line.welds[to.newer].reading - @newer.line.welds[from.newer].reading
  usual = @older.line.sections[min(from.older, to.older)].usual
  lengths_agree(@odometry, older.abs(), newer.abs())
    and (@shift(to) - @shift(from)).abs() < usual / 4.0
}

fn Settler.past_break(self, from: Match, way: Direction, gap: Gap) -> Match? {
  @past_older_slip(from, way, gap) else @past_repair(from, way, gap)
}

// In the newer run, a section that looks misread may be the cut piece with which a repair starts.
fn Settler.past_older_slip(self, from: Match, way: Direction, gap: Gap) -> Match? {
  pair = try @resumed_at(from.older + way.step, from, way, gap)
  crossed = @newer.line.sections[min(from.newer, pair.newer)..max(from.newer, pair.newer)]
  if crossed.all(section => section.kind is :whole) { pair } else { none }
}

// Where whole sections go on in line with `from`, after a repair that kept the line's length.
fn Settler.past_repair(self, from: Match, way: Direction, gap: Gap) -> Match? {
  (first, last) = gap.older_welds()
  var older = from.older + way.step
  while first <= older <= last {
    expected = @older.line.welds[older].at + @shift(from)
    pair = Match { older, newer: @newer.line.nearest(expected, weld => weld.at) }
    if gap.has(pair) and @keeps_length(from, pair) and @leads_into_whole_sections(pair, way) {
      return pair
    }

    older += way.step
  }

  none
}

fn Settler.leads_into_whole_sections(self, pair: Match, way: Direction) -> Bool {
  @older.line.sections.get(way.section_from(pair.older))?.kind == :whole
    and @newer.line.sections.get(way.section_from(pair.newer))?.kind == :whole
    and @agrees(pair, Match { older: pair.older + way.step, newer: pair.newer + way.step })
}

fn Settler.keeps_length(self, from: Match, to: Match) -> Bool {
  @older.line.is_in_line(min(from.older, to.older), @shift(to) - @shift(from))
}
