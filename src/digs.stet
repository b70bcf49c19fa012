// Says where the crew finds each pit that's due, and groups the pits into numbered digs.
import ./alignment { Alignment }
import ./forecast { Pit, YearsLeft }
import ./tally { Defect, Metres, Percent, Tally, Weld }

// `weld` is an index into the newer run's welds, and `distance` is by that run's odometer.
pub data Site { weld: Size, offset: Metres, distance: Metres }

// An older defect outside the alignment has no site.
pub data Target { pit: Pit, defect: Defect, site: Site? }

// One pit on the dig list. Digs are numbered from 1.
pub data Row { dig: Int, target: Target }

pub fn list(pits: [Pit], older: Tally, newer: Tally, aligned: Alignment) -> List<Row> {
  numbered(in_order(pits.map(pit => located(pit, older, newer, aligned))))
}

fn located(pit: Pit, older: Tally, newer: Tally, aligned: Alignment) -> Target {
  match pit.run {
    :older => {
      defect = older.defects[pit.defect]
      :original(distance) = aligned.locate(:older, defect.distance)
        else return Target { pit, defect, site: none }

      Target { pit, defect, site: site_at(distance, newer.welds) }
    }
    :newer => {
      defect = newer.defects[pit.defect]
      Target { pit, defect, site: site_at(defect.distance, newer.welds) }
    }
  }
}

// The crew measures from the last weld at or before the pit, or else back from the first.
fn site_at(distance: Metres, welds: [Weld]) -> Site {
  passed = welds.partition_point(weld => weld.distance <= distance)
  weld = if passed == 0 { 0 } else { passed - 1 }
  Site { weld, offset: distance - welds[weld].distance, distance }
}

// What ranks a dig. The two figures may come from different pits.
type Urgency { least_years: YearsLeft, deepest: Percent }

fn Target.urgency(self) -> Urgency {
  Urgency { least_years: @pit.years_left, deepest: @pit.depth }
}

fn urgency_by_weld(targets: [Target]) -> Map<Size, Urgency> {
  var by_weld = Map<Size, Urgency>()
  for target in targets {
    site = target.site else continue
    edit urgency = by_weld.get_or_insert(site.weld, target.urgency())
    urgency.least_years = min(urgency.least_years, target.pit.years_left)
    urgency.deepest = max(urgency.deepest, target.pit.depth)
  }

  by_weld
}

// The pits of one dig end up together, since they have the same urgency and the same weld.
fn in_order(targets: [Target]) -> List<Target> {
  by_weld = urgency_by_weld(targets)
  targets.sorted_by(target => {
    (urgency, weld, distance) = match target.site {
      some(site) =>
        (by_weld.get(site.weld) else panic("each weld was ranked"), site.weld, site.distance)
      none => (target.urgency(), 0, target.defect.distance)
    }

    rank = (urgency.least_years, -urgency.deepest, target.site is none, weld)
    (rank, distance, target.defect.clock, target.pit.run == :newer, target.pit.defect)
  })
}

fn numbered(targets: [Target]) -> List<Row> {
  var rows = List<Row>(), dig = 0
  for at, target in targets {
    if at == 0 or not target.shares_dig_with(targets[at - 1]) { dig += 1 }
    rows.push(Row { dig, target })
  }

  rows
}

fn Target.shares_dig_with(self, other: Target) -> Bool {
  @site is some(site) and other.site is some(other_site) and site.weld == other_site.weld
}
