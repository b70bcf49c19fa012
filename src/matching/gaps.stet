// The welds that are still to be matched, which settling and mending both work through.
import ../alignment { Match }
import ./direction { Direction }

// The welds between two successive matches. At an end of the alignment, one of those is none, and
// the gap goes on to the end of each run. `sizes` has the number of older and of newer welds.
pub data Gap { before: Match?, after: Match?, sizes: (Size, Size) }

// All the welds of two runs, given the number in each.
pub fn Gap.whole(older: Size, newer: Size) -> Gap {
  Gap { before: none, after: none, sizes: (older, newer) }
}

// The gaps before, between and after some matches in this one. Most are usually empty.
pub fn Gap.split(self, matches: [Match]) -> List<Gap> {
  List.filled_by(matches.size + 1, at => {
    Gap { ..self, before: matches.get(at - 1) else @before, after: matches.get(at) else @after }
  })
}

// The part that lies one way from a match.
pub fn Gap.beyond(self, pair: Match, way: Direction) -> Gap {
  if way is :forward { Gap { ..self, before: pair } } else { Gap { ..self, after: pair } }
}

// The match from which it's entered when going one way.
pub fn Gap.entry(self, way: Direction) -> Match? {
  if way is :forward { @before } else { @after }
}

// The numbers of its first and last weld in the older run. If it has none, the last is the lower.
pub fn Gap.older_welds(self) -> (Int, Int) {
  ((@before?.older else -1) + 1, (@after?.older else @sizes.0) - 1)
}

fn Gap.newer_welds(self) -> (Int, Int) {
  ((@before?.newer else -1) + 1, (@after?.newer else @sizes.1) - 1)
}

// The welds with these numbers, or none unless both are in the gap.
pub fn Gap.pair_at(self, older: Int, newer: Int) -> Match? {
  (first_older, last_older) = @older_welds()
  (first_newer, last_newer) = @newer_welds()
  is_inside = first_older <= older <= last_older and first_newer <= newer <= last_newer
  if is_inside { Match { older, newer } } else { none }
}

pub fn Gap.has(self, pair: Match) -> Bool { @pair_at(pair.older, pair.newer) is not none }

pub fn Gap.has_welds_in_both(self) -> Bool {
  @pair_at(@older_welds().0, @newer_welds().0) is not none
}

// Whether two matches are one section apart in both runs.
pub fn are_neighbours(a: Match, b: Match) -> Bool {
  (a.older - b.older).abs() == 1 and (a.newer - b.newer).abs() == 1
}
