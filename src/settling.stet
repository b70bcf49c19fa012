// Aligns lines that have even pipe. It starts from what both runs saw, and carries on from there in
// both directions, section by section.
part anchoring, walking

import ./alignment { Match, Odometry }
import ./even_pipe { Line }

// With fewer matches in patterned pipe, the pattern may be chance.
const min_pattern = 10

pub data Outcome { matches: List<Match>, is_convincing: Bool }

// `trusted` are matches between the tallies, which are kept where the pipe has a pattern. `search`
// matches the two Lines by their pattern. It's slow, and only called if something is left open.
pub fn settle(
  older: Line,
  newer: Line,
  odometry: Odometry,
  trusted: [Match],
  search: fn() -> Outcome,
) -> Outcome {
  runs = Runs { older: Run(older), newer: Run(newer), odometry }
  older_welds = older.seen_welds()
  newer_welds = newer.seen_welds()
  var anchors = runs.in_patterned_pipe(trusted.map(pair => {
    Match { older: older_welds[pair.older], newer: newer_welds[pair.newer] }
  }))

  has_pattern = not anchors.is_empty()

  // Missed welds in even pipe can lead the first search past a short stretch with a pattern.
  if not has_pattern and older.has_patterned_pipe() and newer.has_patterned_pipe() {
    found = search()
    if found.is_convincing { anchors = runs.in_patterned_pipe(found.matches) }
  }

  if anchors.is_empty() and runs.anchor() is some(pair) { anchors.push(pair) }
  var pairs = runs.completed(anchors)
  if runs.open_ends(pairs).any(room => runs.has_even_pipe(room)) {
    pairs = runs.with_guessed_ends(pairs, search().matches)
  }

  Outcome {
    matches: pairs.filter_map(pair => {
      Match { older: try older.welds[pair.older].seen, newer: try newer.welds[pair.newer].seen }
    }),
    is_convincing: has_pattern or runs.evidence(pairs) > 0.0,
  }
}

// A weld of each Line. The bounds of a Room may lie one beyond the ends.
data Pair { older: Int, newer: Int }

fn Pair.of_match(pair: Match) -> Pair { Pair { older: pair.older, newer: pair.newer } }

// The welds between two pairs, which are still to be matched.
data Room { before: Pair, after: Pair }

fn Room.has(self, pair: Pair) -> Bool {
  @before.older < pair.older < @after.older and @before.newer < pair.newer < @after.newer
}

type Runs { older: Run, newer: Run, odometry: Odometry }

fn Runs.whole(self) -> Room {
  Room {
    before: Pair { older: -1, newer: -1 },
    after: Pair { older: @older.line.welds.size, newer: @newer.line.welds.size },
  }
}

fn Runs.rooms(self, pairs: [Pair]) -> List<Room> {
  bounds = [@whole().before] + pairs + [@whole().after]
  List.filled_by(bounds.size - 1, at => Room { before: bounds[at], after: bounds[at + 1] })
}

// What lies before the first pair and after the last, where both runs go on.
fn Runs.open_ends(self, pairs: [Pair]) -> List<Room> {
  @rooms(pairs).filter(room => {
    (room.before == @whole().before or room.after == @whole().after)
      and room.has(Pair { older: room.before.older + 1, newer: room.before.newer + 1 })
  })
}

fn Runs.has_even_pipe(self, room: Room) -> Bool {
  @older.line.has_even_pipe(room.before.older, room.after.older)
    or @newer.line.has_even_pipe(room.before.newer, room.after.newer)
}

// How much greater the newer run's distances are at a pair. It only changes with the line's length.
fn Runs.shift(self, pair: Pair) -> F64 {
  @newer.line.welds[pair.newer].at - @older.line.welds[pair.older].at
}

fn Runs.in_patterned_pipe(self, matches: [Match]) -> List<Pair> {
  pairs = matches.map(pair => Pair.of_match(pair)).filter(pair => {
    not @older.line.has_even_pipe(pair.older - 1, pair.older + 1)
      and not @newer.line.has_even_pipe(pair.newer - 1, pair.newer + 1)
  })

  if pairs.size >= min_pattern { pairs } else { [] }
}

// Matches all that follows from `settled`, and returns it with them, in order.
fn Runs.completed(self, settled: [Pair]) -> List<Pair> {
  var pairs = copy settled, rooms = @rooms(settled)
  if settled.is_empty() { return pairs }
  while rooms.pop() is some(room) {
    if @has_even_pipe(room) { rooms.append(@fill(room, edit pairs)) }
  }

  pairs.sorted_by(pair => pair.older)
}

// Beyond a change of length, nothing settles even pipe without a landmark. The outermost of
// `guesses` there is followed back to the change.
fn Runs.with_guessed_ends(self, settled: [Pair], guesses: [Match]) -> List<Pair> {
  var pairs = copy settled
  for room in @open_ends(settled) {
    inside = guesses.map(pair => Pair.of_match(pair)).filter(pair => room.has(pair))
    outermost = if room.before == @whole().before { inside.first() } else { inside.last() }
    if outermost is some(pair) and @has_even_pipe(room) { pairs.push(pair) }
  }

  @completed(pairs.sorted_by(pair => pair.older))
}

// Adds matches to `pairs`, and returns the parts of the room that need another look.
fn Runs.fill(self, room: Room, edit pairs: List<Pair>) -> List<Room> {
  var left = copy room

  // Where the lengths agree, it takes two landmarks to shift the pipe, as each run may have missed
  // a valve. Beyond that, one will do.
  for (is_wary, needed) in [(true, 2.0), (false, 0.0)] {
    for way in [1, -1] {
      from = @bound(left, way) else continue
      walked = @walk(from, way, left)
      left.advance(way, if is_wary { @beyond_doubt(from, walked) } else { walked[..] }, edit pairs)
    }

    known = @bound(left, 1) else @bound(left, -1) else panic("a room has a matched bound")
    if @best_landmark(left, @shift(known)) is some((pair, support)) and support >= needed {
      pairs.push(pair)
      return [Room { ..left, after: pair }, Room { ..left, before: pair }]
    }
  }

  // No landmark is left, so a repair is taken to have kept the line's length if it can have.
  for way in [1, -1] {
    while @bound(left, way) is some(from) and @past_repair(from, way, left) is some(pair) {
      skipped = if way > 0 { Room { ..left, after: pair } } else { Room { ..left, before: pair } }
      pairs.append(@walk(pair, -way, skipped))
      left.advance(way, [pair] + @walk(pair, way, left), edit pairs)
    }
  }

  []
}

// The match from which a room is entered, going forward (1) or back (-1).
fn Runs.bound(self, room: Room, way: Int) -> Pair? {
  pair = if way > 0 { room.before } else { room.after }
  if @whole().has(pair) { pair } else { none }
}

fn Room.advance(edit self, way: Int, matched: [Pair], edit pairs: List<Pair>) {
  last = matched.last() else return
  if way > 0 { @before = last } else { @after = last }
  pairs.extend(matched)
}
