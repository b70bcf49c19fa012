fn pair(older: Size, newer: Size) -> Match { Match { older, newer } }

test "a gap has the welds between its matches, and an open side reaches the runs' ends" {
  [first, middle, last] = Gap.whole(8, 9).split([pair(1, 2), pair(4, 6)]) else panic("three gaps")
  (older, newer) = (each(-1..=8), each(-1..=9))
  expect (first.pair_at(older, newer) is not none) == (older == 0 and newer is 0..=1)
  expect (middle.pair_at(older, newer) is not none) == (older is 2..=3 and newer is 3..=5)
  expect (last.pair_at(older, newer) is not none) == (older is 5..=7 and newer is 7..=8)
}

test "a gap may have welds in one run alone" {
  gaps = Gap.whole(8, 9).split([pair(0, 2), pair(2, 4), pair(3, 5), pair(5, 8)])
  expect gaps.map(gap => gap.has_welds_in_both()) == [false, true, false, true, false]
}

test "the part beyond a match is entered from it" {
  way = each(Direction.all)
  rest = Gap.whole(8, 9).beyond(pair(4, 4), way)
  expect rest.entry(way) == pair(4, 4) and rest.entry(way.opposite()) is none
  expect rest.has(pair(4 + way.step, 4 + way.step)) and not rest.has(pair(4, 4))
}
