// Finds a few places that two long runs plainly share, so that the search knows where to look
// after an offset or a reroute. They're only hints: a wrong one costs a little time.
import ../../alignment { Match }
import ./scoring { Pattern }

// The sections in a probe.
const window = 14

// Each probe is compared with the whole of the other run, so long runs get fewer of them.
pub data Budget { comparisons: Size = 50_000_000, min_probes: Size = 200 }

// A run with no more welds than this is short, and gets about this many probes.
const max_short_run = 300
const short_run_probes = 40

// Less than a tally's last digit, and more than a float's rounding.
const tie = 0.0001

// Returns them in the older run's order. `max_slip` is a share of a length.
pub fn find(
  older: Pattern,
  newer: Pattern,
  max_slip: F64,
  budget: Budget = Budget {},
) -> List<Match> {
  // Probes come from the shorter run, which may cover only a small part of the other.
  if older.welds.size <= newer.welds.size {
    shared_places(older.welds, newer.welds, max_slip, budget)
      .map(((from, at)) => Match { older: from, newer: at })
  } else {
    shared_places(newer.welds, older.welds, max_slip, budget)
      .map(((from, at)) => Match { older: at, newer: from })
      .sorted_by(hint => hint.older)
  }
}

// Few probes may step over the pipe beside a reroute. So each part between two that fit is probed
// again, which is cheap since it's only compared with the same part of the other run.
fn shared_places(short: [F64], long: [F64], max_slip: F64, budget: Budget) -> List<(Size, Size)> {
  if is_short(short.size) { return overlapping_probes(short, long, max_slip) }
  coarse = confirmed_probes(short, long, max_slip, budget)
  if coarse.is_empty() or budget.stride(short.size, long.size) == window { return coarse }
  var places = Set.of(coarse)
  bounds: List<(Size, Size)> = [(0, 0)] + coarse + [(short.size, long.size)]

  // A probe across a reroute may fit by chance, so each part reaches over one.
  for after in 2..bounds.size {
    (start, end) = (bounds[after - 2], bounds[after])
    if end.1 <= start.1 { continue }
    fine = confirmed_probes(short[start.0..end.0], long[start.1..end.1], max_slip, budget)
    for (from, at) in fine { places.add((start.0 + from, start.1 + at)) }
  }

  places.keys().sorted()
}

pub fn is_short(welds: Size) -> Bool { welds <= max_short_run }

// A missed weld spoils each probe that it's in, which may leave a short run with no two to confirm
// each other. So its probes overlap, are small enough to fit on one side of any weld, and all
// count.
fn overlapping_probes(short: [F64], long: [F64], max_slip: F64) -> List<(Size, Size)> {
  sections = (short.size / 2 - 1).clamp(1, window)
  var fits = List<(Size, Size)>(), from = 0
  while from + sections < short.size {
    if best_fit(short[from..from + sections + 1], long, max_slip) is some(at) {
      fits.push((from, at))
    }

    from += short.size.ceil_div(short_run_probes)
  }

  fits
}

// The sections from one probe to the next, given the number of welds in each run.
fn Budget.stride(self, short: Size, long: Size) -> Int {
  max(window, short / max(@min_probes, @comparisons / long))
}

// Every probe fits best somewhere, so one counts only if the next or the one before is as far from
// it in both runs.
fn confirmed_probes(
  short: [F64],
  long: [F64],
  max_slip: F64,
  budget: Budget,
) -> List<(Size, Size)> {
  var fits = List<(Size, Size)>(), from = 0
  if min(short.size, long.size) <= window { return fits }
  stride = budget.stride(short.size, long.size)
  while from + window < short.size {
    if best_fit(short[from..from + window + 1], long, max_slip) is some(at) {
      fits.push((from, at))
    }

    from += stride
  }

  var confirmed = List<(Size, Size)>()
  for at, fit in fits {
    for earlier in fits[..at].last_items(4) {
      apart = short[fit.0] - short[earlier.0]
      if (long[fit.1] - long[earlier.1] - apart).abs() <= max_slip * apart {
        confirmed.push(earlier)
        confirmed.push(fit)
      }
    }
  }

  Set.of(confirmed).keys().sorted()
}

// The weld from which the sections are most like the probe's, once they're scaled to its length.
// Returns none if several fit equally well.
fn best_fit(probe: [F64], welds: [F64], max_slip: F64) -> Size? {
  sections = probe.size - 1
  length = probe[sections] - probe[0]
  var best: Size? = none, least_error = F64.infinity()
  for at in 0..welds.size - sections {
    scale = (welds[at + sections] - welds[at]) / length
    if (scale - 1.0).abs() > max_slip { continue }
    var error = 0.0
    for k in 0..sections {
      error += (welds[at + k + 1] - welds[at + k] - scale * (probe[k + 1] - probe[k])).abs()
      if error > least_error + tie { break }
    }

    if error < least_error - tie {
      best = at
      least_error = error
    } else if error <= least_error + tie {
      best = none
    }
  }

  best
}
