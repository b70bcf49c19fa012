// Aligns lines that have even pipe. It starts from what both runs saw, and carries on from there in
// both directions, section by section.
part anchoring, cut_ends, shifting, walking

import ../../alignment { Match, Odometry }
import ../direction { Direction }
import ../lengths { lengths_agree }
import ../pattern/search { Fit }
import ../verdict { Basis, Proposal }
import ./restoring { Line }

// With fewer matches in patterned pipe, the pattern may be chance.
const min_pattern = 10

// `trusted` are matches between the tallies, which are kept where the pipe has a pattern. `search`
// matches the two Lines by their pattern. It's slow, and only called if something is left open.
pub fn settle(
  older: Line,
  newer: Line,
  odometry: Odometry,
  trusted: [Match],
  search: fn() -> Fit,
) -> Proposal {
  settler = Settler(older, newer, odometry)
  older_welds = older.seen_welds()
  newer_welds = newer.seen_welds()
  var anchors = settler.in_patterned_pipe(trusted.map(pair => {
    Match { older: older_welds[pair.older], newer: newer_welds[pair.newer] }
  }))

  has_pattern = not anchors.is_empty()

  // Missed welds in even pipe can lead the first search past a short stretch with a pattern.
  if not has_pattern and older.has_patterned_pipe() and newer.has_patterned_pipe() {
    found = search()
    if found.is_beyond_chance() { anchors = settler.in_patterned_pipe(found.matches) }
  }

  var draft = if anchors.is_empty() { settler.anchor() } else { Draft { pairs: anchors } }
  settler.complete(edit draft)
  if settler.open_ends(draft.pairs).any(room => settler.has_even_pipe(room)) {
    settler.guess_ends(edit draft, search().matches)
  }

  pairs = settler.without_new_pipe(draft.pairs)
  Proposal {
    matches: pairs.filter_map(pair => {
      Match { older: try older.welds[pair.older].seen, newer: try newer.welds[pair.newer].seen }
    }),
    basis: basis_of(has_pattern or settler.evidence(pairs) > 0.0, draft.has_guess),
  }
}

table basis_of(is_beyond_chance: Bool, has_guess: Bool) -> Basis {
  true  | false => :sound
  true  | true  => :partly_guessed
  false | _     => :chance
}

// A weld of each Line. The bounds of a Room may lie one beyond the ends.
data Pair { older: Int, newer: Int }

fn Pair.of_match(pair: Match) -> Pair { Pair { older: pair.older, newer: pair.newer } }

// The welds between two pairs, which are still to be matched.
data Room { before: Pair, after: Pair }

fn Room.has(self, pair: Pair) -> Bool {
  @before.older < pair.older < @after.older and @before.newer < pair.newer < @after.newer
}

// The pairs so far, and whether any of them could as well have been placed another way.
data Draft { pairs: List<Pair>, has_guess: Bool = false }

// `origin` is where the odometers put the runs together.
type Settler { older: MarkedLine, newer: MarkedLine, odometry: Odometry, origin: Pair? = none }

fn Settler.new(older: Line, newer: Line, odometry: Odometry) -> Settler {
  var settler = Settler { older: MarkedLine(older), newer: MarkedLine(newer), odometry }
  settler.origin = settler.by_odometers()
  settler
}

fn Settler.starts(self) -> Pair { Pair { older: 0, newer: 0 } }

fn Settler.ends(self) -> Pair {
  Pair { older: @older.line.welds.size - 1, newer: @newer.line.welds.size - 1 }
}

fn Settler.whole(self) -> Room {
  Room {
    before: Pair { older: -1, newer: -1 },
    after: Pair { older: @older.line.welds.size, newer: @newer.line.welds.size },
  }
}

fn Settler.rooms(self, pairs: [Pair]) -> List<Room> {
  bounds = [@whole().before] + pairs + [@whole().after]
  List.filled_by(bounds.size - 1, at => Room { before: bounds[at], after: bounds[at + 1] })
}

// What lies before the first pair and after the last, where both runs go on.
fn Settler.open_ends(self, pairs: [Pair]) -> List<Room> {
  @rooms(pairs).filter(room => {
    (room.before == @whole().before or room.after == @whole().after)
      and room.has(Pair { older: room.before.older + 1, newer: room.before.newer + 1 })
  })
}

fn Settler.has_even_pipe(self, room: Room) -> Bool {
  @older.line.has_even_pipe(room.before.older, room.after.older)
    or @newer.line.has_even_pipe(room.before.newer, room.after.newer)
}

// How much greater the newer run's distances are at a pair. It only changes with the line's length.
fn Settler.shift(self, pair: Pair) -> F64 {
  @newer.line.welds[pair.newer].at - @older.line.welds[pair.older].at
}

fn Settler.in_patterned_pipe(self, matches: [Match]) -> List<Pair> {
  pairs = matches.map(pair => Pair.of_match(pair)).filter(pair => {
    not @older.line.has_even_pipe(pair.older - 1, pair.older + 1)
      and not @newer.line.has_even_pipe(pair.newer - 1, pair.newer + 1)
  })

  if pairs.size >= min_pattern { pairs } else { [] }
}

// Matches all that follows from the pairs, and puts them in order.
fn Settler.complete(self, edit draft: Draft) {
  if draft.pairs.is_empty() { return }
  draft.pairs.sort_by(pair => pair.older)
  var rooms = @rooms(draft.pairs)
  while rooms.pop() is some(room) {
    if @has_even_pipe(room) { rooms.append(@fill(room, edit draft)) }
  }

  draft.pairs.sort_by(pair => pair.older)
}

// Beyond a change of length, nothing settles even pipe without a landmark. So a pair is guessed at
// the far end, and followed back to the change.
fn Settler.guess_ends(self, edit draft: Draft, guesses: [Match]) {
  for room in @open_ends(draft.pairs) {
    if not @has_even_pipe(room) { continue }
    way = if room.before == @whole().before { Direction.back } else { :forward }
    var left = copy room
    if @bound(room, way) is some(known) {
      is_confirmed = @sides_in_line(known, room) == 2
      if (is_confirmed or @is_sudden_slip(known, way, room))
          and @furthest_within_slip(known, way, room) is some(pair) {
        left.advance(way, [pair], edit draft.pairs)
        if is_confirmed { continue }

        // It may have been a repair's first piece, so there may be more pipe beyond.
        draft.has_guess = true
      }
    }

    // That the runs start or end together proves nothing, since either may have missed a weld
    // there.
    inside = guesses.map(pair => Pair.of_match(pair)).filter(pair => left.has(pair))
    outermost = (if way is :back { inside.first() } else { inside.last() }) else continue
    draft.pairs.push(outermost)
    fits_odometers = way is :back and @origin is some(origin) and @is_within_slip(outermost, origin)
    if not fits_odometers { draft.has_guess = true }
  }

  @complete(edit draft)
}

// Adds matches to the draft, and returns the parts of the room that need another look.
fn Settler.fill(self, room: Room, edit draft: Draft) -> List<Room> {
  var left = copy room

  // Where the lengths agree, it takes two landmarks to shift the pipe, as each run may have missed
  // a valve. Beyond that, one will do.
  for (is_wary, needed) in [(true, 2.0), (false, 0.0)] {
    for way in Direction.all {
      from = @bound(left, way) else continue
      walked = @walk(from, way, left)
      left.advance(
        way,
        if is_wary { @beyond_doubt(from, walked) } else { walked[..] },
        edit draft.pairs,
      )
    }

    known = @bound(left, :forward) else @bound(left, :back) else panic("a room has a matched bound")
    sighting = @best_landmark(left, @shift(known)) else continue
    if sighting.support < needed { continue }
    ruling = @ruling(sighting, left)
    if ruling.is_guess { draft.has_guess = true }
    if ruling.is_taken {
      draft.pairs.push(sighting.pair)
      return [Room { ..left, after: sighting.pair }, Room { ..left, before: sighting.pair }]
    }
  }

  // No landmark is left, so the line is taken to have kept its length if it can have.
  for way in Direction.all {
    while @bound(left, way) is some(from) and @past_break(from, way, left) is some(pair) {
      // Several sections may hide whole ones that were let in, unless the far side is in line too.
      is_one_section = pair == (Pair { older: from.older + way.step, newer: from.newer + way.step })
      if not is_one_section and @sides_in_line(pair, left) < 2 { draft.has_guess = true }
      skipped = if way is :forward {
        Room { ..left, after: pair }
      } else {
        Room { ..left, before: pair }
      }

      draft.pairs.append(@walk(pair, way.opposite(), skipped))
      left.advance(way, [pair] + @walk(pair, way, left), edit draft.pairs)
    }
  }

  []
}

// The match from which a room is entered when going one way.
fn Settler.bound(self, room: Room, way: Direction) -> Pair? {
  pair = if way is :forward { room.before } else { room.after }
  if @whole().has(pair) { pair } else { none }
}

fn Room.advance(edit self, way: Direction, matched: [Pair], edit pairs: List<Pair>) {
  last = matched.last() else return
  if way is :forward { @before = last } else { @after = last }
  pairs.extend(matched)
}
