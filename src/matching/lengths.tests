// The value that's taken from the numbers 0 to before `count`.
fn taken(count: Size, margin: Margin) -> F64? {
  above_median(List.filled_by(count, at => F64(at)), margin)
}

test "each margin goes its own way above the median" {
  expect taken(49, :line) == 31.0
  expect taken(49, :picked) == 33.0
  expect taken(49, :block) == 26.0
}

test "a margin needs enough values" {
  expect taken(0, each(Margin.all)) is none
  expect taken(10, :picked) is none and taken(11, :picked) == 10.0
  expect taken(4, :block) is none and taken(5, :block) == 4.0
}
