// Chooses one-to-one pairs at the least total cost, by shortest augmenting paths (the Hungarian
// method). Each search stops at the first free column, so it stays near its row however long the
// lists are. graph.min_cost_assignment would need a cost for every row and column.

pub data Choice { column: Size, cost: u32 }

// Returns each row's column. `choices` has a list for each row, and a row may instead go without a
// column, for `cost_of_none`.
pub fn cheapest(choices: [List<Choice>], columns: Size, cost_of_none: u32) -> List<Size?> {
  // Going without is a column too, one for each row, numbered after the real ones.
  var solver = Solver {
    choices,
    columns,
    cost_of_none,
    holders: List.filled(columns + choices.size, none),
    prices: List.filled(columns + choices.size, 0),
    held: List.filled(choices.size, none),
  }

  for row in 0..choices.size { solver.add(row) }
  solver.held.map(held => if held is some(choice) and choice.column < columns {
    choice.column
  } else {
    none
  })
}

// Every row that has been added holds a column whose cost plus price is its least.
type Solver {
  choices: [List<Choice>],
  columns: Size,
  cost_of_none: u32,
  holders: List<Size?>,  // each column's row
  prices: List<Int>,     // by column
  held: List<Choice?>,   // by row
}

// A column can be freed for the new row at this total, by giving `choice` to `row`.
type Offer { total: Int, row: Size, choice: Choice, is_held: Bool }

// A free column wins a tie, since it ends the search.
fn is_better(a: Offer, b: Offer) -> Bool {
  (a.total, a.is_held, a.choice.column) < (b.total, b.is_held, b.choice.column)
}

fn Solver.add(edit self, row: Size) {
  var offers = Heap<Offer>(), settled = Map<Size, Offer>()
  @make_offers(edit offers, row, 0, settled)
  loop {
    offer = offers.pop(is_better) else panic("a row can always go without")
    column = offer.choice.column
    if settled.has(column) { continue }
    settled[column] = offer
    holder = @holders[column] else return @accept(offer, settled)
    held = @held[holder] else panic("a holder holds a column")
    @make_offers(edit offers, holder, offer.total - held.cost - @prices[column], settled)
  }
}

fn Solver.make_offers(
  self,
  edit offers: Heap<Offer>,
  row: Size,
  base: Int,
  settled: Map<Size, Offer>,
) {
  without = Choice { column: @columns + row, cost: @cost_of_none }
  for choice in @choices[row] + [without] {
    if settled.has(choice.column) { continue }
    total = base + choice.cost + @prices[choice.column]
    is_held = @holders[choice.column] is not none
    offers.push(Offer { total, row, choice, is_held }, is_better)
  }
}

// Moves each row on the path to its offered column, from the free column back to the new row.
fn Solver.accept(edit self, last: Offer, settled: Map<Size, Offer>) {
  for column, offer in settled { @prices[column] += last.total - offer.total }
  var offer = last
  loop {
    @holders[offer.choice.column] = offer.row
    given_up = replace(edit @held[offer.row], offer.choice) else return
    offer = settled.get(given_up.column) else panic("the path came through this column")
  }
}
