import ./analysis { Settings }
import ./samples { welds_at }
import ./tally { Depth, Metres, Tally }

// Half-metres from a metre before the first weld to beyond the last, and quarters of a turn.
type Spot = Int where -2 <= it <= 50
type Quarter = Int where 0 <= it <= 3
data Pit { spot: Spot, quarter: Quarter, depth: Depth, has_awkward_id: Bool }

fn tally_with(welds: [F64], prefix: Str, pits: [Pit]) -> Tally {
  defects = List.filled_by(pits.size, at => {
    pit = pits[at]
    Defect {
      id: "{prefix}{at}" + if pit.has_awkward_id { "_\",\n" } else { "_" },
      distance: Metres.units(500 * pit.spot),
      clock: 180 * pit.quarter,
      depth: pit.depth,
    }
  })

  Tally {
    welds: welds_at(welds),
    valves: [],
    defects: defects.sorted_by(defect => defect.distance),
  }
}

// The cells that name a defect, as they would be read back.
fn ids_in_csv(outcome: Analysis, listing: Listing, columns: [Text]) -> List<Text> {
  output = csv_text(outcome, listing)
  var reader = csv.named_reader(output, ','), ids = List<Text>()
  while reader.next() {
    for column in columns { ids.push(reader.get(column) else panic("no such column")) }
  }

  ids
}

test "the report and the CSV lists each show every defect once" (
  before: List<Pit>,
  after: List<Pit>,
) {
  // The third section was replaced.
  older = tally_with([0.0, 4.0, 9.0, 15.0, 18.0, 24.0], "A", before)
  newer = tally_with([0.0, 4.0, 9.0, 11.0, 13.0, 15.0, 18.0, 24.0], "B", after)
  outcome = analysis.analyze(older, newer, Settings {})
  ids = (older.defects + newer.defects).map(defect => defect.id)
  in_csv = ids_in_csv(outcome, :paired, ["old_id", "new_id"])
    + ids_in_csv(outcome, :new, ["id"])
    + ids_in_csv(outcome, :unmatched, ["id"])
  expect in_csv.sorted() == ids.sorted()

  report = text(outcome)
  for id in ids { expect report.count("{id.cut('_').0}_") == 1 }
}
