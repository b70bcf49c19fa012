// Arithmetic on lengths as floats, which several stages share.
import ../alignment { Odometry }
import ../tally { Metres }

pub fn metres(length: F64) -> Metres {
  Metres.from_float(length, :half_even) else panic("a length on a line fits")
}

pub fn lengths_agree(odometry: Odometry, older: F64, newer: F64) -> Bool {
  odometry.lengths_agree(metres(older), metres(newer))
}

pub fn median(values: [F64]) -> F64 { values.sorted_by(value => value)[(values.size - 1) / 2] }

// Readings may agree by luck, so their roughness is taken some places above its median. Each use
// has its own margin, and to give it another's changes some alignments.
// - `line` is for n readings along a whole line. Their median strays by about half of √n places, so
//   √n keeps a short line from seeming precise.
// - `picked` is for readings that the search chose because they agree, which seem closer still.
// - `block` is for the sections around one block. Here the value has to stay under a limit, so a
//   larger margin would call more even pipe patterned.
pub table Margin | adds_root: Bool | adds_places: Size {
  line           | true            | 0
  picked         | true            | 2
  block          | false           | 2
}

// Takes the values in order. Returns none if there are too few for the margin.
pub fn above_median(sorted: [F64], margin: Margin) -> F64? {
  root = if margin.adds_root { sorted.size.isqrt() } else { 0 }
  sorted.get(sorted.size / 2 + root + margin.adds_places)
}
