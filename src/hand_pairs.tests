fn pits(ids: Str) -> List<Defect> {
  ids.split(',').map(id => Defect { id, distance: 0, clock: 0, depth: 20 })
}

// Both runs have a defect named 1, and each has two with one id.
fn outcome(pairs: [Ids]) -> Text {
  found = partners(pairs, pits("A1,A2,1,AA,AA"), pits("1,B1,B2,BB,BB")) catch e {
    return e.message()
  }

  found.map(partner => if partner is some(at) { "{at}" } else { "-" }).join(" ")
}

test "each id is looked for in its own run" {
  expect outcome([]) == "- - - - -"
  expect outcome([("A1", "B2"), ("1", "1")]) == "2 - 0 - -"
  expect outcome([("B1", "A1")]) == `B1=A1: in the old run, "B1" fits no defect`
  expect outcome([("A1", "A2")]) == `A1=A2: in the new run, "A2" fits no defect`
}

test "an id is matched exactly" {
  id = each("a1", "A", "A1 ", " A1", "01")
  expect outcome([(id, "B1")]) == "{id}=B1: in the old run, \"{id}\" fits no defect"
}

test "an id that several defects have is refused" {
  expect outcome([("AA", "B1")]) == `AA=B1: in the old run, "AA" fits several defects`
  expect outcome([("A1", "BB")]) == `A1=BB: in the new run, "BB" fits several defects`
}

test "a defect may be given one partner twice, but not two partners" {
  expect outcome([("A1", "B1"), ("A2", "B2"), ("A1", "B1")]) == "1 2 - - -"
  expect outcome([("A1", "B1"), ("A1", "B2")])
    == `A1=B2: in the old run, "A1" is given two different partners`
  expect outcome([("A1", "B1"), ("A2", "B1")])
    == `A2=B1: in the new run, "B1" is given two different partners`
}

test "the order of the pairs changes neither the partners nor the refusal" {
  first: Ids = (each("A1", "A2", "AA", "X"), each("B1", "B2", "BB", "X"))
  second: Ids = (each("A1", "A2", "AA", "X"), each("B1", "B2", "BB", "X"))
  expect outcome([first, second]) == outcome([second, first])
}
