// Decides whether matched welds are used as they are, used with the warning, or refused. The other
// stages only say what their matches rest on.
import ../alignment { Match }
import ../tally { Tally }

// What the matches rest on.
pub type Basis =
  | sound           // a pattern or landmarks that are too much to be chance
  | partly_guessed  // the same, but some even pipe may be sections out
  | chance          // no more than chance would give, or the odometers alone
  | reversed        // nothing, since the runs fit better in opposite directions

pub data Proposal { matches: List<Match>, basis: Basis }

pub type Verdict = accept | warn | refuse

pub fn decide(proposal: Proposal, older: Tally, newer: Tally) -> Verdict {
  verdict_for(
    proposal.basis,
    covers_half(proposal.matches, older, newer),
    fills_overlap(proposal.matches, older, newer),
  )
}

// Any two lines have a few sections in common, so a weak alignment has to cover half of a run. They
// may also have valves in the same places, and then the pipe between passes for replaced. So even a
// sound one has to fill the overlap.
table verdict_for(basis: Basis, is_half_covered: Bool, is_overlap_filled: Bool) -> Verdict {
  :sound          | _     | true  => :accept
  :sound          | _     | false => :warn
  :partly_guessed | _     | _     => :warn
  :chance         | true  | _     => :warn
  :chance         | false | _     => :refuse
  :reversed       | _     | _     => :refuse
}

// Whether over half of the welds are matched, in the run that has fewer.
pub fn covers_half(matches: [Match], older: Tally, newer: Tally) -> Bool {
  matches.size * 2 > min(older.welds.size, newer.welds.size)
}

// Whether over half of the welds are matched in the pipe that both runs went through, going by the
// run that has fewer there.
fn fills_overlap(matches: [Match], older: Tally, newer: Tally) -> Bool {
  first = matches.first() else return false
  last = matches[matches.size - 1]
  shared_welds = min(first.older, first.newer)
    + min(last.older - first.older, last.newer - first.newer)
    + min(older.welds.size - last.older, newer.welds.size - last.newer)
  matches.size * 2 > shared_welds
}
