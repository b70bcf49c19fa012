// Aligns two tallies and compares their defects.
import ./alignment { Alignment, Odometry, Span }
import ./comparison { Reach, Results }
import ./tally { Tally }
import ./weld_search

pub data Settings {
  odometry: Odometry = Odometry {},
  reach: Reach = Reach {},
  repairs: List<Span> = [],
}

pub data Analysis {
  older: Tally,
  newer: Tally,
  alignment: Alignment,
  is_convincing: Bool,  // false if the section lengths could have agreed by chance, even in part
  results: Results,
}

pub data NoAlignment {}

pub fn analyze(take older: Tally, take newer: Tally, settings: Settings) -> Analysis {
  found = weld_search.find(older, newer, settings.odometry)

  // Any two lines have a few sections in common, so a weak alignment has to cover half of a run.
  covers_half = found.matches.size * 2 > min(older.welds.size, newer.welds.size)
  if not found.is_convincing and not covers_half { fail NoAlignment {} }

  aligned = Alignment(older.welds, newer.welds, found.matches, settings.odometry, settings.repairs)
  results = comparison.compare(older.defects, newer.defects, aligned, settings.reach)
  is_convincing = found.is_convincing and not found.has_guess
  Analysis { older, newer, alignment: aligned, is_convincing, results }
}
