// Takes out what the tool added to even pipe: missed welds, scatter and slip. None of those says
// anything about where two runs line up.
import ../../alignment { Odometry }
import ../../tally { Tally }
import ../lengths { lengths_agree, metres }
import ../pattern/scoring { Pattern }
import ./blocks { Block, block_size, is_similar, piece_of }

// A longer row of missed welds can't be counted from its length.
const max_joined = 50

pub type Kind =
  | whole      // in even pipe, and of the usual length
  | odd        // in even pipe, and of another length
  | patterned  // not in even pipe

// `usual` is the length of the sections around it, and `allowance` how far a reading may stray.
pub data Section { kind: Kind, usual: F64, allowance: F64 }

fn Section.new(kind: Kind, block: Block) -> Section {
  Section { kind, usual: block.usual, allowance: block.allowance }
}

pub data RestoredWeld {
  at: F64,       // in metres, with scatter and slip taken out
  reading: F64,  // by the odometer
  seen: Size?,   // its index in the tally, or none if the tool missed it
}

// A run with its missed welds put back. Section n is the one after weld n.
pub data Line { welds: List<RestoredWeld>, sections: List<Section>, valves: List<F64> }

pub fn Line.length(self, section: Size) -> F64 { @welds[section + 1].at - @welds[section].at }

// Whether a section has room for a missed weld.
pub fn Line.is_long(self, section: Size) -> Bool {
  @length(section) > 1.2 * @sections[section].usual
}

// Whether two places near a section, which are so far apart, may be the same.
pub fn Line.is_in_line(self, section: Size, apart: F64) -> Bool {
  apart.abs() < @sections[section].usual / 10.0
}

// Whether there's any from weld `first` to weld `last`, which may lie beyond the ends.
pub fn Line.has_even_pipe(self, first: Int, last: Int) -> Bool {
  @sections[max(first, 0)..min(last, @sections.size)].any(section => section.kind is not :patterned)
}

pub fn Line.has_patterned_pipe(self) -> Bool {
  @sections.any(section => section.kind is :patterned)
}

// The weld whose `measure` is nearest to a distance.
pub fn Line.nearest(self, distance: F64, measure: fn(RestoredWeld) -> F64) -> Size {
  next = @welds.partition_point(weld => measure(weld) < distance).clamp(1, @welds.size - 1)
  if measure(@welds[next]) - distance < distance - measure(@welds[next - 1]) {
    next
  } else {
    next - 1
  }
}

// Where each of the tally's welds is in `welds`.
pub fn Line.seen_welds(self) -> List<Size> {
  List.filled_by(@welds.size, at => Size(at)).filter(at => @welds[at].seen is not none)
}

pub fn Line.pattern(self) -> Pattern {
  Pattern(@welds.map(weld => metres(weld.at)), @valves.map(at => metres(at)))
}

// `judged` has each run's blocks.
pub fn lines(
  older: Tally,
  newer: Tally,
  judged: (List<Block>, List<Block>),
  odometry: Odometry,
) -> (Line, Line) {
  var ruler = Ruler { odometry }
  (ruler.restore(older, judged.0), ruler.restore(newer, judged.1))
}

// Even pipe is its own ruler. Both runs are measured by the same `standards`, one for each length
// that pipe was cut to, so they stay the same distance apart until the line's length changes.
type Ruler { odometry: Odometry, standards: List<F64> = [] }

fn Ruler.standard_for(edit self, usual: F64) -> F64 {
  if @standards.first_where(known => is_similar(known, usual)) is some(known) { return known }

  @standards.push(usual)
  usual
}

fn Ruler.restore(edit self, run: Tally, judged: [Block]) -> Line {
  pattern = Pattern.of_run(run)
  lengths = pattern.sections()
  var at = pattern.welds[0], scale = 1.0, sections = List<Section>()
  var welds: List<RestoredWeld> = [RestoredWeld { at, reading: at, seen: 0 }]
  for number, length in lengths {
    (section, pieces) = @classify(lengths, number, judged)
    if section.kind is not :patterned { scale = @standard_for(section.usual) / section.usual }
    true_length = if section.kind is :whole { section.usual } else { length }
    for piece in 1..=pieces {
      at += scale * true_length
      reading = pattern.welds[number] + length * F64(piece) / F64(pieces)
      welds.push(RestoredWeld {
        at,
        reading,
        seen: if piece == pieces { number + 1 } else { none },
      })

      sections.push(section)
    }
  }

  // Where the pipe changes from one length to another, the first section stands out.
  for number in 1..sections.size {
    pair = sections[number - 1..number + 1]
    if is_similar(pair[0].usual, pair[1].usual) { continue }
    is_seen = welds[number - 1..number + 2].all(weld => weld.seen is not none)
    if is_seen and pair.all(section => section.kind is :whole) { sections[number].kind = :odd }
  }

  valves = run.valves.map(valve => {
    before = welds[max(welds.partition_point(weld => weld.reading <= F64(valve)) - 1, 0)]
    before.at + F64(valve) - before.reading
  })

  Line { welds, sections, valves }
}

// What lies between two welds that the tool saw, and how many sections it is. The pipe's length may
// change within a block, so the blocks beside it are tried too.
fn Ruler.classify(self, lengths: [F64], at: Size, judged: [Block]) -> (Section, Int) {
  own = judged[at / block_size]
  if not own.is_even { return (Section(:patterned, own), 1) }
  for offset in [0, -1, 1, -2, 2] {
    expected = judged.get(at / block_size + offset) else continue
    if offset != 0 and (not expected.is_even or is_similar(own.usual, expected.usual)) { continue }

    if @whole_pieces(lengths, at, expected) is some(pieces) {
      return (Section(:whole, expected), pieces)
    }
  }

  (Section(:odd, own), 1)
}

// How many sections of the usual length lie between two welds, or none if the length is odd.
fn Ruler.whole_pieces(self, lengths: [F64], at: Size, expected: Block) -> Int? {
  length = lengths[at]
  pieces = try (length / expected.usual).round().to_int(1, max_joined)
  whole = F64(pieces) * expected.usual
  if (length - whole).abs() <= expected.allowance { return pieces }

  // A spell of slip changes several sections alike.
  neighbours =
    [at - 1, at + 1].filter_map(other => piece_of(try lengths.get(other), expected.usual))
  is_spell = pieces > 1 or neighbours.any(other => (other - length).abs() <= expected.allowance)
  if is_spell and lengths_agree(@odometry, whole, length) { pieces } else { none }
}
