// Aligns lines that have even pipe. It starts from what both runs saw, and carries on from there in
// both directions, section by section.
part anchoring, cut_ends, shifting, walking

import ../../alignment { Match, Odometry }
import ../direction { Direction }
import ../gaps { Gap, are_neighbours }
import ../lengths { lengths_agree }
import ../pattern/search { Fit }
import ../verdict { Basis, Proposal }
import ./restoring { Line }

// With fewer matches in patterned pipe, the pattern may be chance.
const min_pattern = 10

// `trusted` are matches between the tallies, which are kept where the pipe has a pattern. `search`
// matches the two Lines by their pattern. It's slow, and only called if something is left open.
pub fn settle(
  older: Line,
  newer: Line,
  odometry: Odometry,
  trusted: [Match],
  search: fn() -> Fit,
) -> Proposal {
  settler = Settler(older, newer, odometry)
  older_welds = older.seen_welds()
  newer_welds = newer.seen_welds()
  var anchors = settler.in_patterned_pipe(trusted.map(pair => {
    Match { older: older_welds[pair.older], newer: newer_welds[pair.newer] }
  }))

  has_pattern = not anchors.is_empty()

  // Missed welds in even pipe can lead the first search past a short stretch with a pattern.
  if not has_pattern and older.has_patterned_pipe() and newer.has_patterned_pipe() {
    found = search()
    if found.is_beyond_chance() { anchors = settler.in_patterned_pipe(found.matches) }
  }

  var draft = if anchors.is_empty() { settler.anchor() } else { Draft { pairs: anchors } }
  settler.complete(edit draft)
  if settler.open_ends(draft.pairs).any(gap => settler.has_even_pipe(gap)) {
    settler.guess_ends(edit draft, search().matches)
  }

  pairs = settler.without_new_pipe(draft.pairs)
  Proposal {
    matches: pairs.filter_map(pair => {
      Match { older: try older.welds[pair.older].seen, newer: try newer.welds[pair.newer].seen }
    }),
    basis: basis_of(has_pattern or settler.evidence(pairs) > 0.0, draft.has_guess),
  }
}

table basis_of(is_beyond_chance: Bool, has_guess: Bool) -> Basis {
  true  | false => :sound
  true  | true  => :partly_guessed
  false | _     => :chance
}

// The pairs so far, and whether any of them could as well have been placed another way.
data Draft { pairs: List<Match>, has_guess: Bool = false }

// Adds matches that lead one way into a gap, which is left as what lies beyond them.
fn Draft.advance(edit self, edit gap: Gap, way: Direction, matched: [Match]) {
  gap = gap.beyond(matched.last() else return, way)
  @pairs.extend(matched)
}

// Its matches are between the two Lines, and so count the welds that were put back. `origin` is
// where the odometers put the runs together.
type Settler { older: MarkedLine, newer: MarkedLine, odometry: Odometry, origin: Match? = none }

fn Settler.new(older: Line, newer: Line, odometry: Odometry) -> Settler {
  var settler = Settler { older: MarkedLine(older), newer: MarkedLine(newer), odometry }
  settler.origin = settler.by_odometers()
  settler
}

fn Settler.starts(self) -> Match { Match { older: 0, newer: 0 } }

fn Settler.ends(self) -> Match {
  Match { older: @older.line.welds.size - 1, newer: @newer.line.welds.size - 1 }
}

fn Settler.whole(self) -> Gap { Gap.whole(@older.line.welds.size, @newer.line.welds.size) }

// What lies before the first pair and after the last, where both runs go on.
fn Settler.open_ends(self, pairs: [Match]) -> List<Gap> {
  @whole()
    .split(pairs)
    .filter(gap => (gap.before is none or gap.after is none) and gap.has_welds_in_both())
}

// The welds at the two ends of a gap's pipe.
fn Settler.bounds(self, gap: Gap) -> (Match, Match) {
  (gap.before else @starts(), gap.after else @ends())
}

fn Settler.has_even_pipe(self, gap: Gap) -> Bool {
  (first, last) = @bounds(gap)
  @older.line.has_even_pipe(first.older, last.older)
    or @newer.line.has_even_pipe(first.newer, last.newer)
}

// How much greater the newer run's distances are at a pair. It only changes with the line's length.
fn Settler.shift(self, pair: Match) -> F64 {
  @newer.line.welds[pair.newer].at - @older.line.welds[pair.older].at
}

fn Settler.in_patterned_pipe(self, matches: [Match]) -> List<Match> {
  pairs = matches.filter(pair => {
    not @older.line.has_even_pipe(pair.older - 1, pair.older + 1)
      and not @newer.line.has_even_pipe(pair.newer - 1, pair.newer + 1)
  })

  if pairs.size >= min_pattern { pairs } else { [] }
}

// Matches all that follows from the pairs, and puts them in order.
fn Settler.complete(self, edit draft: Draft) {
  if draft.pairs.is_empty() { return }
  draft.pairs.sort_by(pair => pair.older)
  var unfilled = @whole().split(draft.pairs)
  while unfilled.pop() is some(gap) {
    if @has_even_pipe(gap) { unfilled.append(@fill(gap, edit draft)) }
  }

  draft.pairs.sort_by(pair => pair.older)
}

// Beyond a change of length, nothing settles even pipe without a landmark. So a pair is guessed at
// the far end, and followed back to the change.
fn Settler.guess_ends(self, edit draft: Draft, guesses: [Match]) {
  for gap in @open_ends(draft.pairs) {
    if not @has_even_pipe(gap) { continue }
    way = if gap.before is none { Direction.back } else { :forward }
    var left = copy gap
    if gap.entry(way) is some(known) {
      is_confirmed = @sides_in_line(known, gap) == 2
      if (is_confirmed or @is_sudden_slip(known, way, gap))
          and @furthest_within_slip(known, way, gap) is some(pair) {
        draft.advance(edit left, way, [pair])
        if is_confirmed { continue }

        // It may have been a repair's first piece, so there may be more pipe beyond.
        draft.has_guess = true
      }
    }

    // That the runs start or end together proves nothing, since either may have missed a weld
    // there.
    inside = guesses.filter(pair => left.has(pair))
    outermost = (if way is :back { inside.first() } else { inside.last() }) else continue
    draft.pairs.push(outermost)
    fits_odometers = way is :back and @origin is some(origin) and @is_within_slip(outermost, origin)
    if not fits_odometers { draft.has_guess = true }
  }

  @complete(edit draft)
}

// Adds matches to the draft, and returns the parts of the gap that need another look.
fn Settler.fill(self, gap: Gap, edit draft: Draft) -> List<Gap> {
  var left = copy gap

  // Where the lengths agree, it takes two landmarks to shift the pipe, as each run may have missed
  // a valve. Beyond that, one will do.
  for (is_wary, needed) in [(true, 2.0), (false, 0.0)] {
    for way in Direction.all {
      from = left.entry(way) else continue
      walked = @walk(from, way, left)
      draft.advance(edit left, way, if is_wary { @beyond_doubt(from, walked) } else { walked[..] })
    }

    known = left.before else left.after else panic("a gap has a matched bound")
    sighting = @best_landmark(left, @shift(known)) else continue
    if sighting.support < needed { continue }
    ruling = @ruling(sighting, left)
    if ruling.is_guess { draft.has_guess = true }
    if ruling.is_taken {
      draft.pairs.push(sighting.pair)
      return left.split([sighting.pair])
    }
  }

  // No landmark is left, so the line is taken to have kept its length if it can have.
  for way in Direction.all {
    while left.entry(way) is some(from) and @past_break(from, way, left) is some(pair) {
      // Several sections may hide whole ones that were let in, unless the far side is in line too.
      if not are_neighbours(from, pair) and @sides_in_line(pair, left) < 2 {
        draft.has_guess = true
      }

      draft.pairs.append(@walk(pair, way.opposite(), left.beyond(pair, way.opposite())))
      draft.advance(edit left, way, [pair] + @walk(pair, way, left))
    }
  }

  []
}
