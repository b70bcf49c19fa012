// Finds which welds of two runs are the same.
import ./alignment { Match, Odometry }
import ./matching/edges/mending
import ./matching/edges/trimming
import ./matching/even_pipe/blocks
import ./matching/even_pipe/restoring
import ./matching/even_pipe/settling
import ./matching/pattern/scoring { Pattern }
import ./matching/pattern/search
import ./matching/reversal
import ./matching/verdict { Proposal }
import ./tally { Tally }

pub fn find(older: Tally, newer: Tally, odometry: Odometry) -> Proposal {
  rough = propose(older, newer, odometry)
  matches = mending.mended(older.welds, newer.welds, rough.matches, odometry)
  Proposal { ..rough, matches: trimming.trimmed(older.welds, newer.welds, matches, odometry) }
}

fn propose(older: Tally, newer: Tally, odometry: Odometry) -> Proposal {
  fit = search.find(Pattern.of_run(older), Pattern.of_run(newer), odometry)
  if reversal.fits_better_reversed(older, newer, fit, odometry) {
    return Proposal { matches: [], basis: :reversed }
  }

  // In even pipe the search takes missed welds and scatter for a pattern, so that's done again.
  trusted: [Match] = if fit.is_beyond_chance() { fit.matches } else { [] }
  judged = blocks.find(older, newer, trusted) else return Proposal {
    matches: fit.matches,
    basis: if fit.is_beyond_chance() { :sound } else { :chance },
  }

  (older_line, newer_line) = restoring.lines(older, newer, judged, odometry)
  settling.settle(older_line, newer_line, odometry, trusted, () => {
    search.find(older_line.pattern(), newer_line.pattern(), odometry)
  })
}
