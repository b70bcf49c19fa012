import ./tally { Defect, Distance, Metres, Weld }

fn tally_from(welds: [Distance], defects: [Defect]) -> Tally {
  Tally {
    welds: Set.of(welds).keys().sorted().map(distance => Weld { id: "", distance }),
    valves: [],
    defects: defects.sorted_by(defect => defect.distance),
  }
}

test "any tallies and settings keep the welds in order" (
  in_both: List<Distance>,
  only_older: List<Distance>,
  only_newer: List<Distance>,
  defects: List<Defect>,
  settings: Settings,
) {
  older = tally_from(in_both + only_older, defects)
  newer = tally_from(in_both + only_newer, defects)

  // Drawn pairs would nearly always be refused, before any welds were matched.
  outcome = analyze(older, newer, Settings { ..settings, pairs: [] }) catch NoAlignment(_) {
    return
  }

  matches = outcome.alignment.matches
  for at in 1..matches.size {
    expect matches[at - 1].older < matches[at].older and matches[at - 1].newer < matches[at].newer
  }
}

test "a run compared with itself pairs everything, and nothing has grown" (
  lengths: List<u16>,
  position: u32,
) {
  var welds: List<Distance> = [0, 12]
  for length in lengths {
    welds.push(welds[welds.size - 1] + Metres.units(Int(length) + 1))
  }

  distance = Metres.units(Int(position) % (welds[welds.size - 1].units + 1))
  run = tally_from(welds, [Defect { id: "", distance, clock: 0, depth: 10 }])
  outcome = analyze(run, run, Settings {})
  expect outcome.alignment.matches.size == welds.size
  expect outcome.results.paired.map(pair => pair.depth_change) == [0]
}
