// Decides where a replacement starts and ends, and takes back the doubtful matches in and beside
// it. New welds often fall within the allowed slip of old ones, so there a stretch has to agree as
// closely as the rest of the line does.
part mending

import ../../alignment { Match, Odometry }
import ../lengths { above_median, lengths_agree, median }
import ../../tally { Weld }

// This many stretches in a row have to agree at an edge, since one may do so by luck.
const edge_size = 3

// The slip at a stretch is the median of this many others.
const slip_window = 7

// It takes this many where some of them may be new joints.
const wide_slip_window = 21

// Slip is taken to carry on across a replacement of this many sections.
const short_gap = 5

// Two welds that have moved are in one replacement if they're within this many stretches.
const max_between_moved = 6

// A stretch may differ by this many times the line's usual difference, which is at least four
// standard deviations.
const leeway = 6.0

// The pipe between two successive matches, and its length in each run.
data Link { from: Match, to: Match, older: F64, newer: F64 }

fn Link.new(older: [Weld], newer: [Weld], from: Match, to: Match) -> Link {
  Link {
    from,
    to,
    older: F64(older[to.older].distance - older[from.older].distance).abs(),
    newer: F64(newer[to.newer].distance - newer[from.newer].distance).abs(),
  }
}

// `scale` is the newer odometer's metres for each of the older one's.
fn Link.excess(self, scale: F64) -> F64 { @newer - scale * @older }

fn Link.error(self, scale: F64) -> F64 { @excess(scale).abs() }

fn scale_of(links: [Link]) -> F64 { median(links.map(link => link.newer / link.older)) }

// A weld that's taken back is in both runs and matched in neither, so it joins the replacement.
pub fn trimmed(older: [Weld], newer: [Weld], matches: [Match], odometry: Odometry) -> List<Match> {
  all_links = links_between(older, newer, matches)
  links = original(older, newer, all_links, odometry)
  usual = usual_error(links) else return matches
  line = Line { links, allowance: max(F64(odometry.tolerance), leeway * usual) }
  var doubtful = line.doubtful_edges(older.size, newer.size)

  // Welds that have moved show a replacement, which has edges of its own.
  moved = Line { ..line, links: all_links }.moved_welds()
  if not moved.is_empty() {
    doubtful.add_all(moved)
    rest = links.filter(link => not doubtful.has(link.from) and not doubtful.has(link.to))
    doubtful.add_all(Line { ..line, links: rest }.doubtful_edges(older.size, newer.size))
  }

  matches.filter(pair => not doubtful.has(pair))
}

fn links_between(older: [Weld], newer: [Weld], matches: [Match]) -> List<Link> {
  var links = List<Link>()
  for at in 1..matches.size { links.push(Link(older, newer, matches[at - 1], matches[at])) }
  links
}

fn original(older: [Weld], newer: [Weld], links: [Link], odometry: Odometry) -> List<Link> {
  links.filter(link => not alignment.looks_replaced(older, newer, link.from, link.to, odometry))
}

// How far the runs differ on a stretch once slip is taken out, or none if there are too few to say.
fn usual_error(links: [Link]) -> F64? {
  var errors = List<F64>()
  for at, link in links {
    others = links[..at].last_items(slip_window / 2) + links[at + 1..].first_items(slip_window / 2)
    if not others.is_empty() { errors.push(link.error(scale_of(others))) }
  }

  above_median(errors.sorted_by(error => error), :line)
}

type Line { links: [Link], allowance: F64 }

// Takes the number of welds in each run.
fn Line.doubtful_edges(self, older: Size, newer: Size) -> Set<Match> {
  var doubtful = Set<Match>(), start = 0
  for end in 1..=@links.size {
    if end < @links.size and @links[end - 1].to == @links[end].from { continue }

    // Where both runs go on beyond the alignment, that may be a replacement too.
    (from, to) = (@links[start].from, @links[end - 1].to)
    has_edge_before = from.older > 0 and from.newer > 0
    has_edge_after = to.older < older - 1 and to.newer < newer - 1
    first = if has_edge_before { start + @doubtful_count(start, end - start, 1) } else { start }
    last = if has_edge_after { end - @doubtful_count(end - 1, end - first, -1) } else { end }
    for link in @links[start..first] { doubtful.add(link.from) }
    for link in @links[last..end] { doubtful.add(link.to) }
    if first == last {
      doubtful.extend(@links[start..end].flat_map(link => [link.from, link.to]))
    }

    start = end
  }

  doubtful
}

// A slip shifts every weld after it. One that's out of place the same way from a weld before it and
// from one after it has moved, as it does when joints are replaced one for one.
fn Line.moved_welds(self) -> Set<Match> {
  var moved = Set<Match>(), last: Size? = none
  for at in 1..@links.size {
    before = @links[..at].last_items(wide_slip_window)
    after = @links[at..].first_items(wide_slip_window)

    // The slip may change at this weld, so neither side's may explain it.
    scales = [before, after].filter(side => side.size >= edge_size).map(side => scale_of(side))
    if scales.is_empty() { continue }
    has_moved = [1.0, -1.0].any(sign => {
      scales.all(scale => @is_out(at - 1, -1, sign, scale) and @is_out(at, 1, -sign, scale))
    })

    if not has_moved { continue }
    first = if last is some(earlier) and at - earlier <= max_between_moved { earlier } else { at }
    for link in @links[first..at + 1] { moved.add(link.from) }
    last = at
  }

  moved
}

// Whether the first one, two or three links from `first`, going forward (1) or back (-1), are
// together too long in the newer run, or too short if `sign` is negative.
fn Line.is_out(self, first: Int, way: Int, sign: F64, scale: F64) -> Bool {
  var total = 0.0
  for step in 0..edge_size {
    link = @links.get(first + way * step) else break
    total += sign * link.excess(scale)
    if total > @allowance { return true }
  }

  false
}

// How many of the `size` links from `edge` to take back, going forward (1) or back (-1).
fn Line.doubtful_count(self, edge: Int, size: Int, way: Int) -> Int {
  outer = @beyond(edge, -way, edge_size)
  is_near = outer.any(link => {
    (link.from.older - @links[edge].from.older).abs() <= short_gap + 1
  })

  var count = 0, next = 0
  while next < min(count + edge_size, size) {
    at = edge + way * next
    inner = @beyond(at, way, min(slip_window, size - next - 1))
    next += 1
    is_sound = if inner.size < edge_size {
      @agrees(at, @beyond(at, way, slip_window)) or @agrees(at, @beyond(at, -way, slip_window))
    } else {
      @agrees(at, inner) or (is_near and @agrees(at, outer))
    }

    if not is_sound { count = next }
  }

  count
}

// Up to `count` links on one side of another.
fn Line.beyond(self, at: Int, way: Int, count: Int) -> [Link] {
  if way > 0 { @links[at + 1..].first_items(count) } else { @links[..at].last_items(count) }
}

fn Line.agrees(self, at: Int, others: [Link]) -> Bool {
  not others.is_empty() and @links[at].error(scale_of(others)) <= @allowance
}
