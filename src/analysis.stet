// Aligns two tallies and compares their defects.
import ./alignment { Alignment, Odometry, Span }
import ./comparison { Reach, Results }
import ./digs
import ./forecast { Outlook }
import ./hand_pairs
import ./matching
import ./matching/verdict
import ./tally { Tally }

pub data Settings {
  odometry: Odometry = Odometry {},
  reach: Reach = Reach {},
  repairs: List<Span> = [],
  pairs: List<hand_pairs.Ids> = [],
  outlook: Outlook? = none,
}

pub type Analysis {
  pub readonly older: Tally,
  pub readonly newer: Tally,
  pub readonly alignment: Alignment,
  pub readonly needs_warning: Bool,
  pub readonly results: Results,
  // none unless the settings have an outlook
  pub readonly to_dig: List<digs.Row>?,
}
  // Every defect of these tallies appears exactly once.
  claim every at in 0..@older.defects.size { @results.times_listed(:older, at) == 1 }
  claim every at in 0..@newer.defects.size { @results.times_listed(:newer, at) == 1 }

pub data NoAlignment {}

pub fn analyze(take older: Tally, take newer: Tally, settings: Settings) -> Analysis {
  claim if succeeds { result.older == old older and result.newer == old newer }
  claim if succeeds {
    result.alignment == Alignment(
      result.older.welds, result.newer.welds, result.alignment.matches, settings.odometry,
      settings.repairs,
    )
  }

  claim if succeeds {
    result.results == comparison.compare(
      result.older.defects,
      result.newer.defects,
      result.alignment,
      settings.reach,
      hand_pairs.partners(settings.pairs, result.older.defects, result.newer.defects),
    )
  }

  // Every pair that was given is in the results.
  claim if succeeds {
    every ids in settings.pairs {
      any pair in result.results.paired {
        result.older.defects[pair.older].id == ids.0
          and result.newer.defects[pair.newer].id == ids.1
      }
    }
  }

  // No pair, by hand or not, has a defect in replaced pipe.
  claim if succeeds {
    every pair in result.results.paired {
      not result.alignment.is_replaced_at(:older, result.older.defects[pair.older].distance)
        and not result.alignment.is_replaced_at(:newer, result.newer.defects[pair.newer].distance)
    }
  }

  // No pair has its newer defect in a repair that the records give.
  claim if succeeds {
    every pair in result.results.paired {
      every repair in settings.repairs {
        not (repair.start < result.newer.defects[pair.newer].distance < repair.end)
      }
    }
  }

  // The dig list is that of these results, by the user's options.
  claim if succeeds {
    result.to_dig == settings.outlook.map(
      outlook => digs.list(
        forecast.due(result.older.defects, result.newer.defects, result.results, outlook),
        result.older,
        result.newer,
        result.alignment,
      )
    )
  }

  // Nobody is sent to dig for a pit twice, or for one that went with its pipe.
  claim if succeeds and result.to_dig is some(rows) {
    every row in rows {
      digs.times_in(rows, row.target.pit.run, row.target.pit.defect) <= 1
    }
  }

  claim if succeeds and result.to_dig is some(rows) {
    every row in rows {
      row.target.pit.run == :newer
        or not result.alignment.is_replaced_at(:older, row.target.defect.distance)
    }
  }

  by_hand = hand_pairs.partners(settings.pairs, older.defects, newer.defects)
  found = matching.find(older, newer, settings.odometry)
  needs_warning = match verdict.decide(found, older, newer) {
    :accept => false
    :warn => true
    :refuse => fail NoAlignment {}
  }

  aligned = Alignment(older.welds, newer.welds, found.matches, settings.odometry, settings.repairs)
  hand_pairs.refuse_replaced(by_hand, older.defects, newer.defects, aligned, settings.repairs)
  results = comparison.compare(older.defects, newer.defects, aligned, settings.reach, by_hand)
  to_dig = settings.outlook.map(outlook => {
    pits = forecast.due(older.defects, newer.defects, results, outlook)
    prove every pit in pits {
      pit.run == :newer or not aligned.is_replaced_at(:older, older.defects[pit.defect].distance)
    }

    digs.list(pits, older, newer, aligned)
  })

  Analysis { older, newer, alignment: aligned, needs_warning, results, to_dig }
}
