// What the tests in this folder ask of an alignment. The ids of the welds give its true answer.
import ../alignment { Odometry }
import ../analysis { Analysis, Settings }
import ../tally { Tally }
import ../matching
import ./surveys { Plan, simulate_runs }

pub fn compared(older: Tally, newer: Tally) -> Analysis {
  analysis.analyze(older, newer, Settings {})
}

pub fn analyzed(plan: Plan, seed: Int) -> Analysis {
  (older, newer) = simulate_runs(plan, seed)
  compared(older, newer)
}

// Expects each weld that both runs saw to be matched with itself, and no other match.
pub fn expect_weld_for_weld(outcome: Analysis) {
  older_ids = Set.of(outcome.older.welds.map(weld => weld.id))
  in_both = outcome.newer.welds.map(weld => weld.id).filter(id => older_ids.has(id))
  expect outcome.alignment.matches.map(pair => outcome.older.welds[pair.older].id) == in_both
  expect outcome.alignment.matches.map(pair => outcome.newer.welds[pair.newer].id) == in_both
}

// Expects no wrong match, and at least 99 in 100 of the welds that both runs saw.
pub fn expect_true_alignment(older: Tally, newer: Tally) {
  found = matching.find(older, newer, Odometry {})
  expect found.basis == :sound
  for pair in found.matches {
    expect older.welds[pair.older].id == newer.welds[pair.newer].id
  }

  older_ids = Set.of(older.welds.map(weld => weld.id))
  expect found.matches.size * 100 >= newer.welds.count(weld => older_ids.has(weld.id)) * 99
}

// The original welds that are matched with another.
pub fn shifted_welds(outcome: Analysis) -> Int {
  outcome.alignment.matches.count(pair => {
    id = outcome.newer.welds[pair.newer].id
    id.starts_with("W") and id != outcome.older.welds[pair.older].id
  })
}

pub fn replacements(outcome: Analysis) -> Int {
  outcome.alignment.stretches.count(stretch => stretch.is_replaced)
}
