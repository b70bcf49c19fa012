// Finds which welds of two runs are the same. The stages are in matching/, and run in this order:
//
// 1. pattern/search lines up the lengths of the sections. It looks where `hints` points, and goes
//    by `scoring`, which follows the slip with a `scale`.
// 2. reversal gives up if the runs fit better in opposite directions.
// 3. even_pipe/blocks looks for pipe that was cut to one length, in which the search takes missed
//    welds and scatter for a pattern. It goes by `scatter`, `faint_pattern` and `mixed_joints`. If
//    there's no such pipe, the next two stages are left out.
// 4. even_pipe/restoring puts back the missed welds, and takes out scatter and slip.
// 5. even_pipe/settling aligns that pipe again. It starts at a landmark (`anchoring`), follows the
//    lengths (`walking`), asks whether each further landmark may move the pipe (`shifting`), and
//    takes out the new pipe that it walked through (`cut_ends`).
// 6. edges/mending adds the matches that were passed over, though they agree.
// 7. edges/trimming takes back the doubtful matches in and beside a replacement.
// 8. verdict says whether to use the matches, to warn or to refuse. The caller asks for that.
//
// The stages share `direction`, `gaps` and `lengths`. In all of them, a section is the pipe between
// two successive welds, a landmark is a valve or an odd section, and a hint is only a place for the
// search to look.
import ./alignment { Match, Odometry }
import ./matching/edges/mending
import ./matching/edges/trimming
import ./matching/even_pipe/blocks
import ./matching/even_pipe/restoring
import ./matching/even_pipe/settling
import ./matching/pattern/scoring { Pattern }
import ./matching/pattern/search
import ./matching/reversal
import ./matching/verdict { Proposal }
import ./tally { Tally }

pub fn find(older: Tally, newer: Tally, odometry: Odometry) -> Proposal {
  rough = propose(older, newer, odometry)
  matches = mending.mended(older.welds, newer.welds, rough.matches, odometry)
  Proposal { ..rough, matches: trimming.trimmed(older.welds, newer.welds, matches, odometry) }
}

fn propose(older: Tally, newer: Tally, odometry: Odometry) -> Proposal {
  fit = search.find(Pattern.of_run(older), Pattern.of_run(newer), odometry)
  if reversal.fits_better_reversed(older, newer, fit, odometry) {
    return Proposal { matches: [], basis: :reversed }
  }

  trusted: [Match] = if fit.is_beyond_chance() { fit.matches } else { [] }
  if blocks.find(older, newer, trusted) is some(judged) {
    (older_line, newer_line) = restoring.lines(older, newer, judged, odometry)
    return settling.settle(older_line, newer_line, odometry, trusted, () => {
      search.find(older_line.pattern(), newer_line.pattern(), odometry)
    })
  }

  Proposal { matches: fit.matches, basis: if fit.is_beyond_chance() { :sound } else { :chance } }
}
