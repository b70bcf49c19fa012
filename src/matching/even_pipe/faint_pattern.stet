// Tells a faint pattern from scatter. One run can't, but two runs agree on a pattern far more
// closely than their sections agree with their neighbours.
import ../../alignment { Match }
import ../lengths { median }

// A section is measured against this many on each side, which takes out smooth slip.
const neighbours = 8

// A section that stands out by more than this many times the usual amount is no part of a faint
// pattern. It may be a slip or a missed weld that the search lined up with another.
const outlier = 5.0

// Runs that agree on a length more closely than this, in metres, are taken to do so by luck.
const best_agreement = 0.02

// The search picks the shift at which the scatter agrees best. That divides its variance by less
// than `lucky_ratio`, or on a short line by a little more, which `min_evidence` allows for.
const lucky_ratio = 3.0
const min_evidence = 4.0

// One section's length in this run and in the other.
pub data Lengths { own: F64, other: F64 }

// For each section of each run, its lengths if it was matched one for one.
pub fn matched(older: [F64], newer: [F64], matches: [Match]) -> (List<Lengths?>, List<Lengths?>) {
  var in_older: List<Lengths?> = List.filled(older.size, none)
  var in_newer: List<Lengths?> = List.filled(newer.size, none)
  for at in 1..matches.size {
    Match { older: i, newer: j } = matches[at - 1]
    if matches[at] != (Match { older: i + 1, newer: j + 1 }) { continue }
    in_older[i] = Lengths { own: older[i], other: newer[j] }
    in_newer[j] = Lengths { own: newer[j], other: older[i] }
  }

  (in_older, in_newer)
}

pub fn is_shown_by(sections: [Lengths?]) -> Bool {
  seen = sections.filter_map(section => section)

  // If the search left much out, it may have kept just what happened to agree.
  if seen.size < 3 or seen.size * 3 < sections.size * 2 { return false }
  all = List.filled_by(seen.size, at => deviation(seen, at))
  usual = median(all.map(each => each.own.abs() + each.other.abs())) / 2.0
  kept = all.filter(each => max(each.own.abs(), each.other.abs()) <= outlier * usual)

  // A pattern adds up over neighbouring sections, while the scatter of the weld between cancels.
  sums = List.filled_by(kept.size - 1, at => {
    Lengths { own: kept[at].own + kept[at + 1].own, other: kept[at].other + kept[at + 1].other }
  })

  // These are about equal if the two runs have nothing in common.
  spread = sums.sum(each => each.own.powi(2) + each.other.powi(2))
  disagreement =
    max(sums.sum(each => (each.own - each.other).powi(2)), F64(sums.size) * best_agreement.powi(2))
  F64(sums.size) / 2.0 * (spread / disagreement / lucky_ratio).ln() >= min_evidence
}

// How much longer a section is than those around it, in each run.
fn deviation(sections: [Lengths], at: Size) -> Lengths {
  around = sections[..at].last_items(neighbours) + sections[at + 1..].first_items(neighbours)
  Lengths {
    own: sections[at].own - median(around.map(each => each.own)),
    other: sections[at].other - median(around.map(each => each.other)),
  }
}
