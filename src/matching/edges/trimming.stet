// Decides where a replacement starts and ends, and takes back the doubtful matches in and beside
// it. New welds often fall within the allowed slip of old ones, so there a stretch has to agree as
// closely as the rest of the line does.
import ../../alignment { Match, Odometry }
import ../../tally { Weld }
import ../direction { Direction }
import ./links { Link, edge_size, links_between, original, scale_of, slip_window, usual_error }

// The slip is the median of this many stretches where some of them may be new joints.
const wide_slip_window = 21

// Slip is taken to carry on across a replacement of this many sections.
const short_gap = 5

// Two welds that have moved are in one replacement if they're within this many stretches.
const max_between_moved = 6

// A stretch may differ by this many times the line's usual difference, which is at least four
// standard deviations.
const leeway = 6.0

// A weld that's taken back is in both runs and matched in neither, so it joins the replacement.
pub fn trimmed(older: [Weld], newer: [Weld], matches: [Match], odometry: Odometry) -> List<Match> {
  all_links = links_between(older, newer, matches)
  links = original(older, newer, all_links, odometry)
  usual = usual_error(links) else return matches
  trimmer = Trimmer { links, allowance: max(F64(odometry.tolerance), leeway * usual) }
  var doubtful = trimmer.doubtful_edges(older.size, newer.size)

  // Welds that have moved show a replacement, which has edges of its own.
  moved = Trimmer { ..trimmer, links: all_links }.moved_welds()
  if not moved.is_empty() {
    doubtful.add_all(moved)
    rest = links.filter(link => not doubtful.has(link.from) and not doubtful.has(link.to))
    doubtful.add_all(Trimmer { ..trimmer, links: rest }.doubtful_edges(older.size, newer.size))
  }

  matches.filter(pair => not doubtful.has(pair))
}

// `allowance` is how far a link may be out once the slip is taken out.
type Trimmer { links: [Link], allowance: F64 }

// Takes the number of welds in each run.
fn Trimmer.doubtful_edges(self, older: Size, newer: Size) -> Set<Match> {
  var doubtful = Set<Match>(), start = 0
  for end in 1..=@links.size {
    if end < @links.size and @links[end - 1].to == @links[end].from { continue }

    // Where both runs go on beyond the alignment, that may be a replacement too.
    (from, to) = (@links[start].from, @links[end - 1].to)
    has_edge_before = from.older > 0 and from.newer > 0
    has_edge_after = to.older < older - 1 and to.newer < newer - 1
    first = if has_edge_before {
      start + @doubtful_count(start, end - start, :forward)
    } else {
      start
    }

    last = if has_edge_after { end - @doubtful_count(end - 1, end - first, :back) } else { end }
    for link in @links[start..first] { doubtful.add(link.from) }
    for link in @links[last..end] { doubtful.add(link.to) }
    if first == last {
      doubtful.extend(@links[start..end].flat_map(link => [link.from, link.to]))
    }

    start = end
  }

  doubtful
}

// A slip shifts every weld after it. One that's out of place the same way from a weld before it and
// from one after it has moved, as it does when joints are replaced one for one.
fn Trimmer.moved_welds(self) -> Set<Match> {
  var moved = Set<Match>(), last: Size? = none
  for at in 1..@links.size {
    before = @links[..at].last_items(wide_slip_window)
    after = @links[at..].first_items(wide_slip_window)

    // The slip may change at this weld, so neither side's may explain it.
    scales = [before, after].filter(side => side.size >= edge_size).map(side => scale_of(side))
    if scales.is_empty() { continue }
    has_moved = Direction.all.any(moved_to => {
      scales.all(
        scale => @is_out(at - 1, :back, moved_to, scale) and @is_out(at, :forward, moved_to, scale)
      )
    })

    if not has_moved { continue }
    first = if last is some(earlier) and at - earlier <= max_between_moved { earlier } else { at }
    for link in @links[first..at + 1] { moved.add(link.from) }
    last = at
  }

  moved
}

// Whether the first one, two or three links from `first`, going one way from a weld, show that it
// has moved. They're then too short in the newer run if it moved their way, and otherwise too long.
fn Trimmer.is_out(self, first: Int, way: Direction, moved_to: Direction, scale: F64) -> Bool {
  var total = 0.0
  for count in 0..edge_size {
    link = @links.get(first + way.step * count) else break
    total += if moved_to == way { -link.excess(scale) } else { link.excess(scale) }
    if total > @allowance { return true }
  }

  false
}

// How many of the `size` links from `edge` to take back, going one way.
fn Trimmer.doubtful_count(self, edge: Int, size: Int, way: Direction) -> Int {
  outer = @beyond(edge, way.opposite(), edge_size)
  is_near = outer.any(link => {
    (link.from.older - @links[edge].from.older).abs() <= short_gap + 1
  })

  var count = 0, next = 0
  while next < min(count + edge_size, size) {
    at = edge + way.step * next
    inner = @beyond(at, way, min(slip_window, size - next - 1))
    next += 1
    is_sound = if inner.size < edge_size {
      @is_close(at, @beyond(at, way, slip_window))
        or @is_close(at, @beyond(at, way.opposite(), slip_window))
    } else {
      @is_close(at, inner) or (is_near and @is_close(at, outer))
    }

    if not is_sound { count = next }
  }

  count
}

// Up to `count` links on one side of another.
fn Trimmer.beyond(self, at: Int, way: Direction, count: Int) -> [Link] {
  if way is :forward { @links[at + 1..].first_items(count) } else { @links[..at].last_items(count) }
}

fn Trimmer.is_close(self, at: Int, others: [Link]) -> Bool {
  not others.is_empty() and @links[at].error(scale_of(others)) <= @allowance
}
