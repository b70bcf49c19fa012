// A repair has a piece that's cut to fit at each end. If one of them is nearly a whole section, the
// new pipe lies almost in line with the old, and a walk goes on through it.
part of settling

// Two pieces that are further apart than this many sections aren't taken for one repair.
const max_repair = 100

// What lies between two successive pairs.
type Crossing =
  | plain       // whole sections that agree
  | near_piece  // a section that's a little out in the newer run alone
  | cut_piece   // one that's too far out for a slip
  | other

// Takes out the pairs between a nearly whole piece and the one that may be the repair's other end.
fn Settler.without_new_pipe(self, pairs: [Match]) -> List<Match> {
  var kept = List<Match>(), last: (Crossing, Size)? = none
  for at, to in pairs {
    crossing: Crossing = if at == 0 { :other } else { @crossing(pairs[at - 1], to) }
    if last is some((earlier, size))
        and earlier is not :other
        and @are_ends_of_repair(earlier, crossing, kept[size - 1], kept[size], to)
        and kept.size - size <= max_repair {
      kept.truncate(size)
      last = none

      // The false pairs may have used welds that belong beside a cut piece.
      from = kept[size - 1]
      gap = Gap { ..@whole(), before: from, after: to }
      if crossing is :cut_piece { kept.append(@walk(to, :back, gap).reversed()) }
      if earlier is :cut_piece { kept.append(@walk(from, :forward, gap)) }
    } else if crossing is not :plain {
      last = (crossing, kept.size)
    }

    kept.push(to)
  }

  kept
}

// The first piece lies between `from` and `inside`, and the second ends at `to`.
fn Settler.are_ends_of_repair(
  self,
  first: Crossing,
  second: Crossing,
  from: Match,
  inside: Match,
  to: Match,
) -> Bool {
  match (first, second) {
    (:cut_piece, :near_piece) | (:near_piece, :cut_piece) => true

    // Two slips would hardly cancel. Two rough readings may, but they're only just odd.
    (:near_piece, :near_piece) => {
      allowance = @older.line.sections[from.older].allowance
      (@shift(to) - @shift(from)).abs() <= allowance
        and (@shift(inside) - @shift(from)).abs() > 1.5 * allowance
    }
    else => false
  }
}

fn Settler.crossing(self, from: Match, to: Match) -> Crossing {
  older = @older.line.sections[from.older..to.older]
  newer = @newer.line.sections[from.newer..to.newer]
  has_valve = @newer.between(from.newer, to.newer).any(landmark => landmark.length is none)
  was_whole = older.all(section => section.kind is :whole)
  agrees = @next(from, :forward, @whole()) == to

  // An odd section in the older run is a landmark if the runs agree, and may else have been cut
  // out.
  if has_valve or (agrees and not was_whole) { return :other }
  match newer.count(section => section.kind is not :whole) {
    0 if agrees => :plain
    1 if was_whole and newer.size == 1 and @is_within_slip(from, to) => :near_piece
    1 => :cut_piece
    else => :other
  }
}
