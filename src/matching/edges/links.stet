// Measures the pipe between successive matches, for mending and for trimming.
import ../../alignment { Match, Odometry }
import ../../tally { Weld }
import ../lengths { above_median, median }

// This many stretches in a row have to agree at an edge, since one may do so by luck.
pub const edge_size = 3

// The slip at a stretch is the median of this many others.
pub const slip_window = 7

// The pipe between two successive matches, and its length in each run.
pub data Link { from: Match, to: Match, older: F64, newer: F64 }

pub fn Link.new(older: [Weld], newer: [Weld], from: Match, to: Match) -> Link {
  Link {
    from,
    to,
    older: F64(older[to.older].distance - older[from.older].distance).abs(),
    newer: F64(newer[to.newer].distance - newer[from.newer].distance).abs(),
  }
}

// `scale` is the newer odometer's metres for each of the older one's.
pub fn Link.excess(self, scale: F64) -> F64 { @newer - scale * @older }

pub fn Link.error(self, scale: F64) -> F64 { @excess(scale).abs() }

pub fn scale_of(links: [Link]) -> F64 { median(links.map(link => link.newer / link.older)) }

pub fn links_between(older: [Weld], newer: [Weld], matches: [Match]) -> List<Link> {
  var links = List<Link>()
  for at in 1..matches.size { links.push(Link(older, newer, matches[at - 1], matches[at])) }
  links
}

pub fn original(older: [Weld], newer: [Weld], links: [Link], odometry: Odometry) -> List<Link> {
  links.filter(link => not alignment.looks_replaced(older, newer, link.from, link.to, odometry))
}

// How far the runs differ on a stretch once slip is taken out, or none if there are too few to say.
pub fn usual_error(links: [Link]) -> F64? {
  var errors = List<F64>()
  for at, link in links {
    others = links[..at].last_items(slip_window / 2) + links[at + 1..].first_items(slip_window / 2)
    if not others.is_empty() { errors.push(link.error(scale_of(others))) }
  }

  above_median(errors.sorted_by(error => error), :line)
}
