// Says where the crew finds each pit that's due, and groups the pits into numbered digs.
import ./alignment { Alignment, Run }
import ./forecast { Pit, YearsLeft }
import ./tally { Defect, Metres, Percent, Tally, Weld }

// `weld` is an index into the newer run's welds, and `distance` is by that run's odometer.
pub data Site { weld: Size, offset: Metres, distance: Metres }

// An older defect outside the alignment has no site.
pub data Target { pit: Pit, defect: Defect, site: Site? }

// One pit on the dig list. Digs are numbered from 1.
pub data Row { dig: Int, target: Target }

pub spec fn times_in(rows: [Row], run: Run, defect: Int) -> Int {
  rows.count(row => row.target.pit.run == run and row.target.pit.defect == defect)
}

pub fn list(pits: [Pit], older: Tally, newer: Tally, aligned: Alignment) -> List<Row> {
  // Each pit has one row, with its own defect and place, and there are no others.
  claim is_permutation(result.map(row => row.target.pit), pits)
  claim every row in result { row.target == located(row.target.pit, older, newer, aligned) }
  claim every row in result { pits.has(row.target.pit) }
  claim every run: Run {
    every at: Int {
      times_in(result, run, at) == forecast.times_in(pits, run, at)
    }
  }

  targets = pits.map(pit => located(pit, older, newer, aligned))
  ordered = in_order(targets)
  rows = numbered(ordered)
  prove identical(targets.map(target => target.pit), pits)
  prove identical(rows.map(row => row.target.pit), ordered.map(target => target.pit))
  proof permutation_map(ordered, targets, target => target.pit)
  rows
}

fn located(pit: Pit, older: Tally, newer: Tally, aligned: Alignment) -> Target {
  claim result.pit == pit
  claim match pit.run {
    :older => result.defect == older.defects[pit.defect]
      and match aligned.locate(:older, result.defect.distance) {
        :original(distance) => result.site == site_at(distance, newer.welds)
        :replaced | :outside => result.site is none
      }
    :newer => result.defect == newer.defects[pit.defect]
      and result.site == site_at(result.defect.distance, newer.welds)
  }

  match pit.run {
    :older => {
      defect = older.defects[pit.defect]
      :original(distance) = aligned.locate(:older, defect.distance)
        else return Target { pit, defect, site: none }

      Target { pit, defect, site: site_at(distance, newer.welds) }
    }
    :newer => {
      defect = newer.defects[pit.defect]
      Target { pit, defect, site: site_at(defect.distance, newer.welds) }
    }
  }
}

// The crew measures from the last weld at or before the pit, or else back from the first.
fn site_at(distance: Metres, welds: [Weld]) -> Site {
  claim result.distance == distance and welds[result.weld].distance + result.offset == distance
  claim result.offset >= 0 or result.weld == 0
  claim result.weld + 1 == welds.size
    or distance < welds[result.weld + 1].distance
    or (result.weld == 0 and result.offset < 0)

  passed = welds.partition_point(weld => weld.distance <= distance)
  weld = if passed == 0 { 0 } else { passed - 1 }
  Site { weld, offset: distance - welds[weld].distance, distance }
}

// What ranks a dig. The two figures may come from different pits.
type Urgency { least_years: YearsLeft, deepest: Percent }

fn Target.urgency(self) -> Urgency {
  Urgency { least_years: @pit.years_left, deepest: @pit.depth }
}

fn urgency_by_weld(targets: [Target]) -> Map<Size, Urgency> {
  var by_weld = Map<Size, Urgency>()
  for target in targets {
    site = target.site else continue
    edit urgency = by_weld.get_or_insert(site.weld, target.urgency())
    urgency.least_years = min(urgency.least_years, target.pit.years_left)
    urgency.deepest = max(urgency.deepest, target.pit.depth)
  }

  by_weld
}

// The pits of one dig end up together, since they have the same urgency and the same weld.
fn in_order(targets: [Target]) -> List<Target> {
  claim is_permutation(result, targets)

  by_weld = urgency_by_weld(targets)
  targets.sorted_by(target => {
    (urgency, weld, distance) = match target.site {
      some(site) =>
        (by_weld.get(site.weld) else panic("each weld was ranked"), site.weld, site.distance)
      none => (target.urgency(), 0, target.defect.distance)
    }

    rank = (urgency.least_years, -urgency.deepest, target.site is none, weld)
    (rank, distance, target.defect.clock, target.pit.run == :newer, target.pit.defect)
  })
}

fn numbered(targets: [Target]) -> List<Row> {
  claim result.map(row => row.target) == targets

  var rows = List<Row>(), dig = 0
  for at, target in targets {
    if at == 0 or not target.shares_dig_with(targets[at - 1]) { dig += 1 }
    rows.push(Row { dig, target })
  }

  rows
}

fn Target.shares_dig_with(self, other: Target) -> Bool {
  @site is some(site) and other.site is some(other_site) and site.weld == other_site.weld
}
