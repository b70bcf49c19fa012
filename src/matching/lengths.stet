// Arithmetic on lengths as floats, which several stages share.
import ../alignment { Odometry }
import ../tally { Metres }

pub fn metres(length: F64) -> Metres {
  Metres.from_float(length, :half_even) else panic("a length on a line fits")
}

pub fn lengths_agree(odometry: Odometry, older: F64, newer: F64) -> Bool {
  odometry.lengths_agree(metres(older), metres(newer))
}

pub fn median(values: [F64]) -> F64 { values.sorted_by(value => value)[(values.size - 1) / 2] }

// Readings may agree by luck, so their roughness is taken some places above its median. The median
// of n values strays by about half of √n places. The margins differ, since a margin on a whole line
// loosens a test, and one on a block tightens it. To change any of them changes some alignments.
pub table Margin | adds_root: Bool | adds_places: Size {
  line           | true            | 0  // √n is enough for a short line not to seem precise
  picked         | true            | 2  // the search picked these readings for agreeing, so they seem closer still
  block          | false           | 2  // one even block after another would fail by a larger margin
}

// Takes the values in order. Returns none if there are too few for the margin.
pub fn above_median(sorted: [F64], margin: Margin) -> F64? {
  root = if margin.adds_root { sorted.size.isqrt() } else { 0 }
  sorted.get(sorted.size / 2 + root + margin.adds_places)
}
