// Notices that one tool went through the line the other way.
import ../alignment { Odometry }
import ../tally { Metres, Tally, Weld }
import ./even_pipe/blocks
import ./pattern/scoring { Pattern }
import ./pattern/search { Fit, beyond_chance_score, distinctive_mean_gain }
import ./verdict

// With fewer matches, a run may fit better the wrong way round by chance.
const min_clear_matches = 10

// This is more than a few valves and odd sections that match themselves would give.
const certain_score = 200.0

// If one run went the other way, a valve or an odd section still matches itself, and whatever fits
// by chance on one side of it fits again on the other. So that way is tried too, by lengths alone.
pub fn fits_better_reversed(older: Tally, newer: Tally, forward: Fit, odometry: Odometry) -> Bool {
  if is_clear(forward, older, newer) and forward.evidence >= certain_score { return false }
  welds = newer.welds.reversed().map(weld => Weld { ..weld, distance: -weld.distance })
  reversed = Tally { welds, valves: [], defects: [] }
  backward = search.find_assuming(
    :unknown,
    Pattern(older.welds.map(weld => Metres(weld.distance)), []),
    Pattern.of_run(reversed),
    odometry,
  )

  // Slip and missed welds can make even pipe fit better either way.
  is_clear(backward, older, newer)
    and backward.evidence >= forward.evidence + beyond_chance_score
    and blocks.find(older, reversed, backward.matches) is none
}

// Whether the matches cover over half of the shorter run, and have a pattern all along.
fn is_clear(fit: Fit, older: Tally, newer: Tally) -> Bool {
  fit.matches.size >= min_clear_matches
    and verdict.covers_half(fit.matches, older, newer)
    and fit.evidence >= max(distinctive_mean_gain * F64(fit.matches.size), beyond_chance_score)
}
