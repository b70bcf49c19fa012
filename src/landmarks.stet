// Finds a few places that two long runs plainly share, so that the search knows where to look
// after an offset or a reroute. They're only hints: a wrong one costs a little time.
import ./alignment { Match }
import ./scoring { Pattern }

// The sections in a probe.
const window = 14

// Each probe is compared with the whole of the other run, so long runs get fewer of them.
pub data Budget { comparisons: Size = 50_000_000, min_probes: Size = 200 }

// Less than a tally's last digit, and more than a float's rounding.
const tie = 0.0001

// Returns them in the older run's order. `max_slip` is a share of a length.
pub fn find(
  older: Pattern,
  newer: Pattern,
  max_slip: F64,
  budget: Budget = Budget {},
) -> List<Match> {
  // Probes come from the shorter run, which may cover only a small part of the other.
  if older.welds.size <= newer.welds.size {
    confirmed_probes(older, newer, max_slip, budget)
      .map(((from, at)) => Match { older: from, newer: at })
  } else {
    confirmed_probes(newer, older, max_slip, budget)
      .map(((from, at)) => Match { older: at, newer: from })
      .sorted_by(landmark => landmark.older)
  }
}

// Every probe fits best somewhere, so one counts only if the next or the one before is as far from
// it in both runs.
fn confirmed_probes(
  short: Pattern,
  long: Pattern,
  max_slip: F64,
  budget: Budget,
) -> List<(Size, Size)> {
  var fits = List<(Size, Size)>(), from = 0
  if short.welds.size <= window { return fits }
  stride =
    max(window, short.welds.size / max(budget.min_probes, budget.comparisons / long.welds.size))
  while from + window < short.welds.size {
    if best_fit(short.welds[from..from + window + 1], long.welds, max_slip) is some(at) {
      fits.push((from, at))
    }

    from += stride
  }

  var confirmed = List<(Size, Size)>()
  for at, fit in fits {
    for earlier in fits[..at].last_items(4) {
      apart = short.length(earlier.0, fit.0)
      if (long.length(earlier.1, fit.1) - apart).abs() <= max_slip * apart {
        confirmed.push(earlier)
        confirmed.push(fit)
      }
    }
  }

  Set.of(confirmed).keys().sorted()
}

// The weld from which the sections are most like the probe's, once they're scaled to its length.
// Returns none if several fit equally well.
fn best_fit(probe: [F64], welds: [F64], max_slip: F64) -> Size? {
  length = probe[window] - probe[0]
  var best: Size? = none, least_error = F64.infinity()
  for at in 0..welds.size - window {
    scale = (welds[at + window] - welds[at]) / length
    if (scale - 1.0).abs() > max_slip { continue }
    var error = 0.0
    for k in 0..window {
      error += (welds[at + k + 1] - welds[at + k] - scale * (probe[k + 1] - probe[k])).abs()
      if error > least_error + tie { break }
    }

    if error < least_error - tie {
      best = at
      least_error = error
    } else if error <= least_error + tie {
      best = none
    }
  }

  best
}
