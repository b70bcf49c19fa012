test "a row gives up its favourite for a better total" {
  choices: List<List<Choice>> = [
    [Choice { column: 0, cost: 2 }, Choice { column: 1, cost: 1 }],
    [Choice { column: 1, cost: 2 }],
    [],
  ]
  expect cheapest(choices, 2, cost_of_none: 9) == [0, 1, none]
  expect cheapest(choices, 2, cost_of_none: 2) == [1, none, none]
}

type Cost = u32 where it <= 12

// Tries every way to fill the rows.
fn least_total(costs: [[Cost?; 4]], taken: [Size], cost_of_none: Int) -> Int {
  row = costs.first() else return 0
  var least = cost_of_none + least_total(costs[1..], taken, cost_of_none)
  for column, cost in row {
    if cost is some(price) and not taken.has(column) {
      least = min(least, price + least_total(costs[1..], taken + [column], cost_of_none))
    }
  }

  least
}

test "costs as little as trying everything" (costs: [[Cost?; 4]; 5], cost_of_none: Cost) {
  var choices = List.filled(5, List<Choice>())
  for row in 0..5 {
    for column, cost in costs[row] {
      if cost is some(price) { choices[row].push(Choice { column, cost: price }) }
    }
  }

  var total = 0, taken = Set<Size>()
  for row, chosen in cheapest(choices, 4, cost_of_none) {
    if chosen is some(column) {
      expect not taken.has(column)
      taken.add(column)
      total += costs[row][column] else panic("that wasn't a choice")
    } else {
      total += cost_of_none
    }
  }

  expect total == least_total(costs, [], cost_of_none)
}

test "many equal choices don't take long" {
  row = List.filled_by(1000, column => Choice { column, cost: 0 })
  expect cheapest(List.filled(1000, row), 1000, cost_of_none: 1).all(column => column is not none)
}
