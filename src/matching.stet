// Finds which welds of two runs are the same.
import ./alignment { Match, Odometry }
import ./matching/edges/edges
import ./matching/even_pipe/even_pipe
import ./matching/even_pipe/settling { Outcome }
import ./matching/pattern/scoring { Pattern }
import ./matching/pattern/search { Found }
import ./matching/reversal
import ./tally { Tally }

// `is_convincing` is false if the matches could be chance, or rest on the odometers alone.
pub fn find(older: Tally, newer: Tally, odometry: Odometry) -> Outcome {
  found = propose(older, newer, odometry)
  matches = edges.mended(older.welds, newer.welds, found.matches, odometry)
  Outcome { ..found, matches: edges.trimmed(older.welds, newer.welds, matches, odometry) }
}

fn propose(older: Tally, newer: Tally, odometry: Odometry) -> Outcome {
  forward = search.find(Pattern.of_run(older), Pattern.of_run(newer), odometry)
  if reversal.fits_better_reversed(older, newer, forward, odometry) {
    return Outcome { matches: [], is_convincing: false }
  }

  found = outcome(forward)

  // In even pipe the search takes missed welds and scatter for a pattern, so that's done again.
  trusted: [Match] = if found.is_convincing { found.matches } else { [] }
  (older_line, newer_line) = even_pipe.lines(older, newer, trusted, odometry) else return found
  settling.settle(older_line, newer_line, odometry, trusted, () => {
    outcome(search.find(older_line.pattern(), newer_line.pattern(), odometry))
  })
}

fn outcome(found: Found) -> Outcome {
  Outcome { matches: found.matches, is_convincing: found.is_convincing }
}
