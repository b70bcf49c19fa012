// Measures how rough the tools' readings are, so that even pipe can be told from a pattern.
part of blocks

// Scatter explains this much roughness for each metre that the runs usually disagree by.
const roughness_per_scatter = 1.4

// This many matches measure the scatter, however little of the runs they cover.
const ample_matches = 200

// The most roughness that each run's readings would explain, going by how much the runs disagree on
// the difference between neighbouring sections.
fn measure_scatter(older: [F64], newer: [F64], matches: [Match]) -> (F64, F64) {
  var steps = List<(F64, F64)>()
  for at in 2..matches.size {
    Match { older: i, newer: j } = matches[at - 2]
    if matches[at] == (Match { older: i + 2, newer: j + 2 }) {
      steps.push((older[i + 1] - older[i], newer[j + 1] - newer[j]))
    }
  }

  // The search picks out sections that happen to agree, so a few of them, or a small part of the
  // line, show less than the whole scatter.
  errors = steps.map(((a, b)) => (a - b).abs()).sorted_by(error => error)
  at_most = above_median(errors, :picked) else return (max_roughness, max_roughness)
  is_ample = matches.size >= min(ample_matches, min(older.size, newer.size) * 3 / 4)
  limit = max(roughness_per_scatter * median(errors), at_most) * if is_ample { 1.0 } else { 2.0 }

  // If one run is rougher than the other, it's by its own scatter.
  excess = median(steps.map(((a, _)) => a.abs())) - median(steps.map(((_, b)) => b.abs()))
  (limit + max(excess, 0.0), limit + max(-excess, 0.0))
}
