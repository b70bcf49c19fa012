// Matches the welds that the search passed over, though they agree. It goes by the precision that
// suits most of the line, so a gap may cost it less than a few rough readings or missed welds do.
import ../../alignment { Match, Odometry }
import ../../tally { Weld }
import ../direction { Direction }
import ../gaps { Gap, are_neighbours }
import ../lengths { lengths_agree }
import ./links { Link, edge_size, links_between, original, scale_of, slip_window, usual_error }

// Lengths agree if they're within this share of the tolerance, or this many times the line's usual
// difference. That's closer than an edge asks, or more joints that were replaced one for one would
// pass.
const well_within = 2.0 / 3.0
const mending_leeway = 5.0

// The runs may have missed this many welds between two matches.
const max_missed = 3

// Lengths that differ by more than this share aren't two whole joints, or two readings of one.
const plainly_apart = 0.1

// Adds to the matches, in each gap between them and beyond each end.
pub fn mended(older: [Weld], newer: [Weld], matches: [Match], odometry: Odometry) -> List<Match> {
  links = original(older, newer, links_between(older, newer, matches), odometry)
  if links.is_empty() { return matches }
  var allowance = well_within * F64(odometry.tolerance)
  if usual_error(links) is some(usual) { allowance = max(allowance, mending_leeway * usual) }
  mender = Mender { older, newer, odometry, links, allowance }
  var all = List<Match>()
  for gap in Gap.whole(older.size, newer.size).split(matches) {
    all.append(mender.weld_for_weld(gap) else mender.follow(gap, :forward))
    all.append(mender.follow(Gap { ..gap, before: all.last() }, :back).reversed())
    if gap.after is some(pair) { all.push(pair) }
  }

  all
}

// `links` are those in original pipe, and `allowance` is how far another may be out.
type Mender { older: [Weld], newer: [Weld], odometry: Odometry, links: [Link], allowance: F64 }

// The matches that follow from one side of a gap, going one way.
fn Mender.follow(self, gap: Gap, way: Direction) -> List<Match> {
  var pairs = List<Match>()
  var from = gap.entry(way) else return pairs
  while @next_link(from, way, gap) is some(link) {
    // A whole joint that doesn't agree may be one of a row of new ones, and so may those before it.
    if not @agrees_well(link) {
      if are_neighbours(link.from, link.to) { pairs.truncate(max(pairs.size - edge_size, 0)) }
      break
    }

    if link.to == gap.entry(way.opposite()) { break }
    pairs.push(link.to)
    from = link.to
  }

  pairs
}

// The link to the next two welds that aren't plainly apart, in the gap or at its far side.
fn Mender.next_link(self, from: Match, way: Direction, gap: Gap) -> Link? {
  var older = from.older + way.step, newer = from.newer + way.step
  for _ in 0..=max_missed {
    if @older.get(older) is none or @newer.get(newer) is none { break }
    link = Link(@older, @newer, from, Match { older, newer })
    if link.error(1.0) <= max(plainly_apart * link.older, @allowance) {
      is_inside = gap.has(link.to) or link.to == gap.before or link.to == gap.after
      return if is_inside { link } else { none }
    }

    if link.older < link.newer { older += way.step } else { newer += way.step }
  }

  none
}

fn Mender.agrees_well(self, link: Link) -> Bool {
  link.error(@scale_at(link.from)) <= @allowance and @is_within_options(link)
}

fn Mender.is_within_options(self, link: Link) -> Bool {
  lengths_agree(@odometry, link.older, link.newer)
}

fn Mender.scale_at(self, pair: Match) -> F64 {
  at = @links.partition_point(link => link.from.older < pair.older)
  scale_of(@links[..at].last_items(slip_window) + @links[at..].first_items(slip_window))
}

// Matches the whole of a gap if new joints would hardly fit as it does. So many of them wouldn't
// all be within the tolerance, and nor would they all be out the same way, as in a spell of slip.
fn Mender.weld_for_weld(self, gap: Gap) -> List<Match>? {
  (from, to) = (try gap.before, try gap.after)
  welds = to.older - from.older - 1
  if welds == 0 or to.newer - from.newer - 1 != welds { return none }
  pairs =
    List.filled_by(welds, at => Match { older: from.older + at + 1, newer: from.newer + at + 1 })
  links = links_between(@older, @newer, [from] + pairs + [to])
  scale = @scale_at(from)
  too_long = links.sum(link => max(link.excess(scale), 0.0))
  too_short = links.sum(link => max(-link.excess(scale), 0.0))
  is_slip = min(too_long, too_short) <= @allowance
  is_close =
    links.size >= edge_size and links.all(link => link.error(scale) <= F64(@odometry.tolerance))
  if (is_close or is_slip) and links.all(link => @is_within_options(link)) { pairs } else { none }
}
