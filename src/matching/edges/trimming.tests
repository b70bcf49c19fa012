import ../../samples { welds_at }

// Thirty sections in each run, matched in order but for the welds in `gap`. The newer run reads 1%
// long, and each of `errors` lengthens one of its sections. Returns the welds that are taken back.
fn taken_back(
  errors: [(Int, F64)],
  gap: (Int, Int) = (10, 20),
  scatter: F64 = 0.005,
  odometry: Odometry = Odometry {},
) -> List<Size> {
  older = List.filled_by(31, at => 12.0 * F64(at) + F64(at * at % 7) / 10.0)
  newer = List.filled_by(31, at => {
    1.01 * older[at]
      + scatter * F64(at * 3 % 5 - 2)
      + errors.sum(((section, error)) => if section < at { error } else { 0.0 })
  })

  matches = List
    .filled_by(31, at => Match { older: at, newer: at })
    .filter(pair => not (gap.0 < pair.older < gap.1))
  kept = trimmed(welds_at(older), welds_at(newer), matches, odometry)
  matches.filter(pair => not kept.has(pair)).map(pair => pair.older)
}

test "a weld beside a replacement has to agree as closely as the line does" {
  error = each(-0.4, 0.3)
  expect taken_back([]) == []
  expect taken_back([(9, error)]) == [10]
  expect taken_back([(20, error)]) == [20]
}

test "one or two that agree by luck don't vouch for the edge, and three do" {
  expect taken_back([(22, 0.3)]) == [20, 21, 22]
  expect taken_back([(23, 0.3)]) == []
  expect taken_back([(7, -0.3), (4, 0.3)]) == [5, 6, 7, 8, 9, 10]
}

test "away from a replacement, a section may slip as far as the options allow" {
  expect taken_back([(each(0, 9, 20, 29), 0.3)], gap: (0, 0)) == []
}

test "the end of the alignment is an edge if both runs go on" {
  expect taken_back([(24, 0.3)], gap: (25, 31)) == [25]
  expect taken_back([(5, 0.3)], gap: (-1, 5)) == [5]
}

test "a rough odometer or a wide tolerance loosens the edge" {
  expect taken_back([(20, 0.3)], scatter: 0.04) == []
  expect taken_back([(20, 0.3)], odometry: Odometry { tolerance: 0.4 }) == []
}

test "a spell of slip may carry on across a short replacement" {
  spell = List.filled_by(8, at => (at + 7, 0.2))
  expect taken_back(spell, gap: (11, 13)) == []
}

test "a weld that's out of place from both sides has moved" {
  error = each(-0.3, 0.3)
  expect taken_back([(14, error), (15, -error)], gap: (0, 0)) == [15]
  expect taken_back([(14, error), (17, -error)], gap: (0, 0)) == [15, 16, 17]
  expect taken_back([(14, error), (15, error)], gap: (0, 0)) == []
  expect taken_back([(10, error), (20, -error)], gap: (0, 0)) == []
}
