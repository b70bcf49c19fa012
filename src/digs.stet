// Says where the crew finds each pit that's due.
import ./alignment { Alignment }
import ./forecast { Pit }
import ./tally { Defect, Metres, Tally, Weld }

// `weld` is an index into the newer run's welds, and `distance` is by that run's odometer.
pub data Site { weld: Size, offset: Metres, distance: Metres }

// An older defect outside the alignment has no site.
pub data Target { pit: Pit, defect: Defect, site: Site? }

pub fn target(pit: Pit, older: Tally, newer: Tally, aligned: Alignment) -> Target {
  match pit.run {
    :older => {
      defect = older.defects[pit.defect]
      :original(distance) = aligned.locate(:older, defect.distance)
        else return Target { pit, defect, site: none }

      Target { pit, defect, site: site_at(distance, newer.welds) }
    }
    :newer => {
      defect = newer.defects[pit.defect]
      Target { pit, defect, site: site_at(defect.distance, newer.welds) }
    }
  }
}

// The crew measures from the last weld at or before the pit, or else back from the first.
fn site_at(distance: Metres, welds: [Weld]) -> Site {
  passed = welds.partition_point(weld => weld.distance <= distance)
  weld = if passed == 0 { 0 } else { passed - 1 }
  Site { weld, offset: distance - welds[weld].distance, distance }
}
