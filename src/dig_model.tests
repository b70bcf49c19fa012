// Compares the printed dig list with a slow, plain model of its rules, which shares only the pairs.
import csv
import ./analysis { Analysis, Settings }
import ./clock
import ./forecast { Outlook, YearsLeft }
import ./hand_pairs { Ids, Refused }
import ./report
import ./samples { welds_at }
import ./tally { Defect, Depth, Metres, Percent, Tally }

// The newer odometer reads 1 m more. The third section was replaced, and the older run stopped
// short of the last weld.
const older_welds: List<F64> = [0.0, 4.0, 9.0, 15.0, 18.0, 24.0]
const newer_welds: List<F64> = [1.0, 5.0, 10.0, 12.0, 14.0, 16.0, 19.0, 25.0, 27.0]

// There are few places and depths, so that pits pair up and digs tie.
type Spot = Int where -2 <= it <= 28
type Third = Int where 0 <= it <= 2
data Sighting { spot: Spot, third: Third, level: Level, seen_by: SeenBy }
type SeenBy = older | newer | both(Level)

table Level | depth: Depth {
  shallow   | 20
  middling  | 52.91
  deep      | 66
  severe    | 75
}

type ModelRow {
  run: Text,
  defect: Defect,
  reason: Text,
  weld: Int?,
  distance: Metres,
  rate: Percent,
  years_left: YearsLeft,
}

fn tallies(sightings: [Sighting]) -> (Tally, Tally) {
  var older = List<Defect>(), newer = List<Defect>()
  for at, seen in sightings.sorted_by(seen => (seen.spot, seen.third)) {
    pit = Defect {
      id: "P{at}",
      distance: Metres(seen.spot),
      clock: 240 * seen.third,
      depth: seen.level.depth,
    }

    later_depth = if seen.seen_by is :both(level) { level.depth } else { pit.depth }
    if seen.seen_by is not :newer { older.push(pit) }
    if seen.seen_by is not :older {
      newer.push(Defect { ..pit, distance: pit.distance + 1, depth: later_depth })
    }
  }

  (
    Tally { welds: welds_at(older_welds), valves: [], defects: older },
    Tally { welds: welds_at(newer_welds), valves: [], defects: newer },
  )
}

// The least number from `start` that's enough, found in steps of 1,000 and then of 1.
fn least_from(start: Int, is_enough: fn(Int) -> Bool) -> Int {
  var number = start
  while not is_enough(number + 1000) { number += 1000 }
  while not is_enough(number) { number += 1 }
  number
}

fn line_for(run: Str, defect: Defect, reason: Str, growth: Percent, outlook: Outlook) -> ModelRow {
  rate =
    least_from(outlook.min_rate.units, rate => rate * outlook.years.units >= growth.units * 100)
  head_start = if run == "old" { outlook.years.units } else { 0 }
  tenths = least_from(0, tenths => {
    grown = rate * (head_start + 10 * (tenths + 1))
    (defect.depth + outlook.sizing).units * 100 + grown > outlook.limit.units * 100
  })

  has_place = run == "new" or reason != "outside_alignment"
  distance = if run == "old" and has_place { defect.distance + 1 } else { defect.distance }
  weld = newer_welds.find_last_where(at => at <= F64(distance)) else 0
  ModelRow {
    run,
    defect,
    reason,
    weld: if has_place { weld } else { none },
    distance,
    rate: Percent.units(rate),
    years_left: YearsLeft.units(tenths),
  }
}

fn due_lines(outcome: Analysis, outlook: Outlook) -> List<ModelRow> {
  var lines = List<ModelRow>()
  singles = outcome.results.new + outcome.results.unmatched
  for at, defect in outcome.older.defects {
    single = singles.first_where(one => one.run == :older and one.defect == at) else continue
    if single.reason == :replaced_pipe { continue }
    lines.push(line_for("old", defect, single.reason.name, 0, outlook))
  }

  for at, defect in outcome.newer.defects {
    if outcome.results.paired.first_where(pair => pair.newer == at) is some(pair) {
      growth = defect.depth - outcome.older.defects[pair.older].depth
      lines.push(line_for("new", defect, "paired", growth, outlook))
    }

    single = singles.first_where(one => one.run == :newer and one.defect == at) else continue
    lines.push(line_for("new", defect, single.reason.name, defect.depth, outlook))
  }

  lines.filter(line => F64(line.years_left) <= F64(outlook.horizon))
}

fn model_rows(outcome: Analysis, outlook: Outlook) -> List<Text> {
  lines = due_lines(outcome, outlook).sorted_by(line => (line.distance, line.defect.clock))
  var digs = List<List<ModelRow>>()
  for weld in 0..newer_welds.size {
    dig = lines.filter(line => line.weld == weld)
    if not dig.is_empty() { digs.push(dig) }
  }

  for line in lines {
    if line.weld is none { digs.push([line]) }
  }

  // The sorts are stable, so the last of them counts most.
  digs.sort_by(dig => dig.map(line => -line.defect.depth).sorted()[0])
  digs.sort_by(dig => dig.map(line => line.years_left).sorted()[0])

  var rows = List<Text>()
  for at, dig in digs {
    for line in dig {
      place = match line.weld {
        some(weld) => "W{weld},{line.distance - outcome.newer.welds[weld].distance},{line.distance}"
        none => ",,"
      }

      rows.push(
        "{at + 1},{line.run},{line.defect.id},{line.reason},{place},"
          + "{clock.show(line.defect.clock)},{line.defect.depth},{line.rate},{line.years_left}"
      )
    }
  }

  rows
}

fn check_against_model(sightings: [Sighting], outlook: Outlook, pairs: [Ids] = []) {
  (older, newer) = tallies(sightings)
  outcome = analysis.analyze(older, newer, Settings { outlook, pairs })
  printed = csv.rows(report.csv_text(outcome, :digs), ',')
  expect printed[1..].map(cells => cells.join(",")) == model_rows(outcome, outlook)
}

test "the dig list agrees with a plain model" (sightings: List<Sighting>, outlook: Outlook) {
  check_against_model(sightings, outlook)

  // Drawn options often make every pit due at once, or none.
  check_against_model(sightings, Outlook { years: 7, horizon: outlook.horizon })
}

// The run, id and rate of each pit on the list.
fn listed(older: Tally, newer: Tally, outlook: Outlook) -> List<(Text, Text, Text)> {
  printed = report.csv_text(analysis.analyze(older, newer, Settings { outlook }), :digs)
  csv.rows(printed, ',')[1..].map(cells => (cells[1], cells[2], cells[9]))
}

test "older defects in replaced pipe make no difference to the list" (sightings: List<Sighting>) {
  (older, newer) = tallies(sightings)
  lasting = older.defects.filter(defect => not (9 <= defect.distance <= 15))
  outlook = Outlook { years: 7 }
  expect listed(older, newer, outlook)
    == listed(Tally { ..older, defects: lasting }, newer, outlook)
}

test "more cautious options take no pit off the list" (
  sightings: List<Sighting>,
  usual: Outlook,
  other: Outlook,
) {
  (older, newer) = tallies(sightings)
  cautious = Outlook {
    years: usual.years,
    limit: min(usual.limit, other.limit),
    sizing: max(usual.sizing, other.sizing),
    min_rate: max(usual.min_rate, other.min_rate),
    horizon: max(usual.horizon, other.horizon),
  }

  kept = listed(older, newer, cautious).map(((run, id, _)) => (run, id))
  for (run, id, _) in listed(older, newer, usual) { expect kept.has((run, id)) }
}

// Pairs of drawn defects, with none in two of them.
fn picked(older: [Defect], newer: [Defect], picks: [(u8, u8)]) -> List<Ids> {
  var pairs = List<Ids>()
  if older.is_empty() or newer.is_empty() { return pairs }
  for (from, to) in picks {
    ids = (older[Int(from) % older.size].id, newer[Int(to) % newer.size].id)
    if not pairs.any(other => other.0 == ids.0 or other.1 == ids.1) { pairs.push(ids) }
  }

  pairs
}

test "pairs by hand are all reported and forecast, in any order" (
  sightings: List<Sighting>,
  picks: List<(u8, u8)>,
) {
  (older, newer) = tallies(sightings)
  pairs = picked(
    older.defects.filter(defect => not (9 <= defect.distance <= 15)),
    newer.defects.filter(defect => not (10 <= defect.distance <= 16)),
    picks,
  )
  outlook = Outlook { years: 7 }
  check_against_model(sightings, outlook, pairs)

  outcome = analysis.analyze(older, newer, Settings { outlook, pairs })
  printed = csv.rows(report.csv_text(outcome, :paired), ',').map(cells => (cells[0], cells[4]))
  expect pairs.all(ids => printed.has(ids))

  reordered = Settings { outlook, pairs: pairs.reversed() + pairs.first_items(1) }
  expect report.text(analysis.analyze(older, newer, reordered)) == report.text(outcome)
}

test "a pair by hand is refused just if a defect is in the replaced section or on its welds" {
  (from, to) = (each(-2, 8, 9, 12, 15, 16, 28), each(-2, 8, 9, 12, 15, 16, 28))
  (older, _) = tallies([Sighting { spot: from, third: 0, level: :deep, seen_by: :older }])
  (_, newer) = tallies([Sighting { spot: to, third: 1, level: :deep, seen_by: :newer }])
  settings = Settings { pairs: [("P0", "P0")] }
  if 9 <= from <= 15 or 9 <= to <= 15 {
    expect analysis.analyze(older, newer, settings) fails Refused { problem: :replaced_pipe, .. }
  } else {
    expect analysis.analyze(older, newer, settings).results.paired.size == 1
  }
}
