import ../samples { tally_of }

// The verdict on two runs of twenty welds, of which so many are matched, each with itself.
fn verdict_on(basis: Basis, matched: Size) -> Verdict {
  run = tally_of(List.filled_by(20, at => 12.0 * F64(at)))
  matches = List.filled_by(matched, at => Match { older: at, newer: at })
  decide(Proposal { matches, basis }, run, run)
}

test verdict_on {
  :sound, 11          => :accept
  :sound, 10          => :warn
  :sound, 0           => :warn
  :partly_guessed, 20 => :warn
  :partly_guessed, 2  => :warn
  :chance, 20         => :warn
  :chance, 11         => :warn
  :chance, 10         => :refuse
  :reversed, 0        => :refuse
}

test "runs that overlap by little are accepted only if their matches are sound" {
  run = tally_of(List.filled_by(20, at => 12.0 * F64(at)))
  matches = List.filled_by(5, at => Match { older: at + 15, newer: at })
  expect decide(Proposal { matches, basis: :sound }, run, run) == :accept
  expect decide(Proposal { matches, basis: :chance }, run, run) == :refuse
}
