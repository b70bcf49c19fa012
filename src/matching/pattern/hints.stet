// Finds a few places that two runs seem to share, so that the search knows where to look
// after an offset or a reroute. They're only hints: a wrong one costs a little time.
import ../../alignment { Match }
import ./scoring { Pattern }

// The sections in a probe.
const window = 14

// Each probe is compared with the whole of the other run, so long runs get fewer of them.
pub data Budget { comparisons: Size = 50_000_000, min_probes: Size = 200 }

// A run with no more welds than this is short, and gets about this many probes.
const max_short_run = 300
const short_run_probes = 40

// Less than a tally's last digit, and more than a float's rounding.
const tie = 0.0001

// A gap may end this many welds to either side of where it's expected to. Short runs can afford to
// look further, up to `entry_budget` matches in all.
const min_reach = 12
const entry_budget = 100_000

pub fn reach_for(older: Pattern) -> Int { max(min_reach, entry_budget / older.welds.size) }

// The places, in the older run's order, and how the search is to use them.
pub type Hints {
  places: List<Match>,
  at_once: Size,            // how many of the next places are tried
  max_ahead: Size,          // how many older welds ahead they may be
  pub readonly reach: Int,  // how many welds to either side of each are tried
}

// Takes the number of an older weld.
pub fn Hints.to_try_at(self, row: Size) -> [Match] {
  next = @places[@places.partition_point(place => place.older < row)..].first_items(@at_once)
  next[..next.partition_point(place => place.older - row <= @max_ahead)]
}

// `max_slip` is a share of a length.
pub fn find(older: Pattern, newer: Pattern, max_slip: F64, budget: Budget = Budget {}) -> Hints {
  // Most of a short run's places may be wrong, so each that's near enough is tried, but narrowly.
  if min(older.welds.size, newer.welds.size) <= max_short_run {
    places = probed(older, newer, (short, long) => overlapping_probes(short, long, max_slip))
    return Hints { places, at_once: places.size, max_ahead: newer.welds.size, reach: min_reach }
  }

  places = probed(older, newer, (short, long) => refined_probes(short, long, max_slip, budget))
  Hints { places, at_once: 1, max_ahead: older.welds.size, reach: reach_for(older) }
}

// Probes come from the shorter run, which may cover only a small part of the other. `probes` takes
// the shorter run's welds and then the longer one's, and returns their numbers in that order too.
fn probed(
  older: Pattern,
  newer: Pattern,
  probes: fn([F64], [F64]) -> List<(Size, Size)>,
) -> List<Match> {
  if older.welds.size <= newer.welds.size {
    probes(older.welds, newer.welds).map(((from, at)) => Match { older: from, newer: at })
  } else {
    probes(newer.welds, older.welds)
      .map(((from, at)) => Match { older: at, newer: from })
      .sorted_by(place => place.older)
  }
}

// A missed weld spoils each probe that it's in, which may leave a short run with no two to confirm
// each other. So its probes overlap, are small enough to fit on one side of any weld, and all
// count.
fn overlapping_probes(short: [F64], long: [F64], max_slip: F64) -> List<(Size, Size)> {
  sections = (short.size / 2 - 1).clamp(1, window)
  best_fits(short, long, max_slip, sections, stride: short.size.ceil_div(short_run_probes))
}

// Few probes may step over the pipe beside a reroute. So each part between two that fit is probed
// again, which is cheap since it's only compared with the same part of the other run.
fn refined_probes(short: [F64], long: [F64], max_slip: F64, budget: Budget) -> List<(Size, Size)> {
  coarse = confirmed_probes(short, long, max_slip, budget)
  if coarse.is_empty() or budget.stride(short.size, long.size) == window { return coarse }
  var places = Set.of(coarse)
  bounds: List<(Size, Size)> = [(0, 0)] + coarse + [(short.size, long.size)]

  // A probe across a reroute may fit by chance, so each part reaches over one.
  for after in 2..bounds.size {
    (start, end) = (bounds[after - 2], bounds[after])
    if end.1 <= start.1 { continue }
    fine = confirmed_probes(short[start.0..end.0], long[start.1..end.1], max_slip, budget)
    for (from, at) in fine { places.add((start.0 + from, start.1 + at)) }
  }

  places.keys().sorted()
}

// The sections from one probe to the next, given the number of welds in each run.
fn Budget.stride(self, short: Size, long: Size) -> Int {
  max(window, short / max(@min_probes, @comparisons / long))
}

// Every probe fits best somewhere, so one counts only if the next or the one before is as far from
// it in both runs.
fn confirmed_probes(
  short: [F64],
  long: [F64],
  max_slip: F64,
  budget: Budget,
) -> List<(Size, Size)> {
  if min(short.size, long.size) <= window { return [] }
  fits = best_fits(short, long, max_slip, window, budget.stride(short.size, long.size))
  var confirmed = List<(Size, Size)>()
  for at, fit in fits {
    for earlier in fits[..at].last_items(4) {
      apart = short[fit.0] - short[earlier.0]
      if (long[fit.1] - long[earlier.1] - apart).abs() <= max_slip * apart {
        confirmed.push(earlier)
        confirmed.push(fit)
      }
    }
  }

  Set.of(confirmed).keys().sorted()
}

// Cuts a probe of so many `sections` from the short run at every `stride`, and returns where each
// starts and where it fits best in the long one.
fn best_fits(
  short: [F64],
  long: [F64],
  max_slip: F64,
  sections: Size,
  stride: Int,
) -> List<(Size, Size)> {
  var fits = List<(Size, Size)>(), from = 0
  while from + sections < short.size {
    if best_fit(short[from..from + sections + 1], long, max_slip) is some(at) {
      fits.push((from, at))
    }

    from += stride
  }

  fits
}

// The weld from which the sections are most like the probe's, once they're scaled to its length.
// Returns none if several fit equally well.
fn best_fit(probe: [F64], welds: [F64], max_slip: F64) -> Size? {
  sections = probe.size - 1
  length = probe[sections] - probe[0]
  var best: Size? = none, least_error = F64.infinity()
  for at in 0..welds.size - sections {
    scale = (welds[at + sections] - welds[at]) / length
    if (scale - 1.0).abs() > max_slip { continue }
    var error = 0.0
    for k in 0..sections {
      error += (welds[at + k + 1] - welds[at + k] - scale * (probe[k + 1] - probe[k])).abs()
      if error > least_error + tie { break }
    }

    if error < least_error - tie {
      best = at
      least_error = error
    } else if error <= least_error + tie {
      best = none
    }
  }

  best
}
