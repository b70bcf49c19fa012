// Finds the pipe that was cut to one length, and takes out what the tool added to it: missed welds,
// scatter and slip. None of those says anything about where two runs line up.
part mixed_joints

import ../../alignment { Match, Odometry }
import ./faint_pattern { Lengths }
import ../lengths { above_median, lengths_agree, median, metres }
import ../pattern/scoring { Pattern }
import ../../tally { Tally }

// Sections are judged a block at a time, by the block and this many on each side of it.
const block = 10
const margin = 20

// Roughness is the usual difference between neighbouring sections, in metres. Pipe is even if it's
// hardly rougher than the scatter would make it, within these bounds.
const min_roughness = 0.02
const max_roughness = 0.15
const roughness_per_scatter = 1.4

// This many matches measure the scatter, however little of the runs they cover.
const ample_matches = 200

// Lengths within this share of each other may have been cut the same.
const similar = 0.05

// How far slip may move a section's length from its block's, as a share.
const wander = 1.0 / 120.0

// A longer row of missed welds can't be counted from its length.
const max_joined = 50

pub type Kind =
  | whole      // in even pipe, and of the usual length
  | odd        // in even pipe, and of another length
  | patterned  // not in even pipe

// `usual` is the length of the sections around it, and `allowance` how far a reading may stray.
pub data Section { kind: Kind, usual: F64, allowance: F64 }

pub data Weld {
  at: F64,       // in metres, with scatter and slip taken out
  reading: F64,  // by the odometer
  seen: Size?,   // its index in the tally, or none if the tool missed it
}

// A run with its missed welds put back. Section n is the one after weld n.
pub data Line { welds: List<Weld>, sections: List<Section>, valves: List<F64> }

pub fn Line.length(self, section: Size) -> F64 { @welds[section + 1].at - @welds[section].at }

// Whether a section has room for a missed weld.
pub fn Line.is_long(self, section: Size) -> Bool {
  @length(section) > 1.2 * @sections[section].usual
}

// Whether two places near a section, which are so far apart, may be the same.
pub fn Line.is_in_line(self, section: Size, apart: F64) -> Bool {
  apart.abs() < @sections[section].usual / 10.0
}

// Whether there's any from weld `first` to weld `last`, which may lie beyond the ends.
pub fn Line.has_even_pipe(self, first: Int, last: Int) -> Bool {
  @sections[max(first, 0)..min(last, @sections.size)].any(section => section.kind is not :patterned)
}

pub fn Line.has_patterned_pipe(self) -> Bool {
  @sections.any(section => section.kind is :patterned)
}

// The weld whose `measure` is nearest to a distance.
pub fn Line.nearest(self, distance: F64, measure: fn(Weld) -> F64) -> Size {
  next = @welds.partition_point(weld => measure(weld) < distance).clamp(1, @welds.size - 1)
  if measure(@welds[next]) - distance < distance - measure(@welds[next - 1]) {
    next
  } else {
    next - 1
  }
}

// Where each of the tally's welds is in `welds`.
pub fn Line.seen_welds(self) -> List<Size> {
  List.filled_by(@welds.size, at => Size(at)).filter(at => @welds[at].seen is not none)
}

pub fn Line.pattern(self) -> Pattern {
  Pattern(@welds.map(weld => metres(weld.at)), @valves.map(at => metres(at)))
}

// Returns none unless both runs have even pipe. `matches` serve to measure the scatter, so it
// does no harm if they're sections out.
pub fn lines(older: Tally, newer: Tally, matches: [Match], odometry: Odometry) -> (Line, Line)? {
  if older.welds.size < 2 or newer.welds.size < 2 { return none }
  older_lengths = Pattern.of_run(older).sections()
  newer_lengths = Pattern.of_run(newer).sections()
  (older_scatter, newer_scatter) = scatter(older_lengths, newer_lengths, matches)

  // If nearly all of the pipe has a pattern and none of it matched, these are different lines.
  least_share = if matches.is_empty() { 0.25 } else { 0.0 }
  (in_older, in_newer) = faint_pattern.matched(older_lengths, newer_lengths, matches)
  older_even =
    try without_faint(try even_blocks(older_lengths, older_scatter, least_share), in_older)
  newer_even =
    try without_faint(try even_blocks(newer_lengths, newer_scatter, least_share), in_newer)
  (older_blocks, newer_blocks) = try without_mixed(
    Joints { lengths: older_lengths, matched: in_older, blocks: older_even },
    Joints { lengths: newer_lengths, matched: in_newer, blocks: newer_even },
    matches,
  )

  var ruler = Ruler { odometry }
  (ruler.restore(older, older_blocks), ruler.restore(newer, newer_blocks))
}

// The most roughness that each run's readings would explain, going by how much the runs disagree on
// the difference between neighbouring sections.
fn scatter(older: [F64], newer: [F64], matches: [Match]) -> (F64, F64) {
  var steps = List<(F64, F64)>()
  for at in 2..matches.size {
    Match { older: i, newer: j } = matches[at - 2]
    if matches[at] == (Match { older: i + 2, newer: j + 2 }) {
      steps.push((older[i + 1] - older[i], newer[j + 1] - newer[j]))
    }
  }

  // The search picks out sections that happen to agree, so a few of them, or a small part of the
  // line, show less than the whole scatter.
  errors = steps.map(((a, b)) => (a - b).abs()).sorted_by(error => error)
  at_most = above_median(errors, :picked) else return (max_roughness, max_roughness)
  is_ample = matches.size >= min(ample_matches, min(older.size, newer.size) * 3 / 4)
  limit = max(roughness_per_scatter * median(errors), at_most) * if is_ample { 1.0 } else { 2.0 }

  // If one run is rougher than the other, it's by its own scatter.
  excess = median(steps.map(((a, _)) => a.abs())) - median(steps.map(((_, b)) => b.abs()))
  (limit + max(excess, 0.0), limit + max(-excess, 0.0))
}

// What's expected of the sections in each block. Returns none unless over `least_share` are even.
fn even_blocks(lengths: [F64], scatter: F64, least_share: F64) -> List<Section>? {
  blocks = judge_blocks(lengths, scatter)
  share = F64(blocks.count(expected => expected.kind is :whole)) / F64(blocks.size)
  if share <= least_share { return none }

  // On a line that's mostly even, a block that's a little too rough is so by chance.
  if share > 0.5 { judge_blocks(lengths, 2.0 * scatter) } else { blocks }
}

fn judge_blocks(lengths: [F64], scatter: F64) -> List<Section> {
  List.filled_by(lengths.size.ceil_div(block), at => judge(around_block(lengths, at), scatter))
}

fn around_block<T>(sections: [T], at: Int) -> [T] {
  sections[max(at * block - margin, 0)..min((at + 1) * block + margin, sections.size)]
}

// Calls a block patterned if the runs agree there on what looked like scatter. On a long line a few
// will by luck, so most have to. Returns none if no even pipe is left.
fn without_faint(take blocks: List<Section>, matched: [Lengths?]) -> List<Section>? {
  even = List.filled_by(blocks.size, at => at).filter(at => blocks[at].kind is :whole)
  faint = even.filter(at => faint_pattern.is_shown_by(around_block(matched, at)))
  if faint.size * 2 <= even.size { return blocks }
  if faint.size == even.size { return none }
  for at in faint { blocks[at].kind = :patterned }
  blocks
}

// Says whether some sections are even pipe, as their kind, and what length is usual among them.
fn judge(lengths: [F64], scatter: F64) -> Section {
  common = most_common(lengths)
  var alike = List<F64>(), covered = 0.0
  for length in lengths {
    piece = piece_of(length, common)
    if not is_similar(common, piece) { continue }
    alike.push(piece)
    covered += length
  }

  steps =
    List.filled_by(alike.size - 1, at => (alike[at + 1] - alike[at]).abs()).sorted_by(step => step)
  roughness = steps.get(steps.size / 2) else F64.infinity()

  at_most = above_median(steps, :block) else steps.last() else roughness
  is_most = 2 * alike.size >= lengths.size or 2.0 * covered >= lengths.sum()
  is_even = is_most and roughness <= max(scatter, min_roughness) and at_most <= max_roughness
  Section {
    kind: if is_even { :whole } else { :patterned },
    usual: median(alike),
    allowance: wander * common + min(2.0 * scatter, 6.0 * roughness),
  }
}

// The length of each section, if welds were missed between sections of the usual length.
fn piece_of(length: F64, usual: F64) -> F64 { length / max((length / usual).round(), 1.0) }

fn is_similar(a: F64, b: F64) -> Bool { (a - b).abs() <= similar * a }

// The middle of the largest group of similar lengths.
fn most_common(lengths: [F64]) -> F64 {
  sorted = lengths.sorted_by(length => length)
  var start = 0, largest = 0, common = sorted[0]
  for end, length in sorted {
    while not is_similar(length, sorted[start]) { start += 1 }
    if end - start > largest {
      largest = end - start
      common = sorted[(start + end) / 2]
    }
  }

  common
}

// Even pipe is its own ruler. Both runs are measured by the same `standards`, one for each length
// that pipe was cut to, so they stay the same distance apart until the line's length changes.
type Ruler { odometry: Odometry, standards: List<F64> = [] }

fn Ruler.standard_for(edit self, usual: F64) -> F64 {
  if @standards.first_where(known => is_similar(known, usual)) is some(known) { return known }

  @standards.push(usual)
  usual
}

fn Ruler.restore(edit self, run: Tally, blocks: [Section]) -> Line {
  pattern = Pattern.of_run(run)
  lengths = pattern.sections()
  var at = pattern.welds[0], scale = 1.0, sections = List<Section>()
  var welds: List<Weld> = [Weld { at, reading: at, seen: 0 }]
  for number, length in lengths {
    (section, pieces) = @classify(lengths, number, blocks)
    if section.kind is not :patterned { scale = @standard_for(section.usual) / section.usual }
    true_length = if section.kind is :whole { section.usual } else { length }
    for piece in 1..=pieces {
      at += scale * true_length
      reading = pattern.welds[number] + length * F64(piece) / F64(pieces)
      welds.push(Weld { at, reading, seen: if piece == pieces { number + 1 } else { none } })
      sections.push(section)
    }
  }

  // Where the pipe changes from one length to another, the first section stands out.
  for number in 1..sections.size {
    pair = sections[number - 1..number + 1]
    if is_similar(pair[0].usual, pair[1].usual) { continue }
    is_seen = welds[number - 1..number + 2].all(weld => weld.seen is not none)
    if is_seen and pair.all(section => section.kind is :whole) { sections[number].kind = :odd }
  }

  valves = run.valves.map(valve => {
    before = welds[max(welds.partition_point(weld => weld.reading <= F64(valve)) - 1, 0)]
    before.at + F64(valve) - before.reading
  })

  Line { welds, sections, valves }
}

// What lies between two welds that the tool saw, and how many sections it is. The pipe's length may
// change within a block, so the blocks beside it are tried too.
fn Ruler.classify(self, lengths: [F64], at: Size, blocks: [Section]) -> (Section, Int) {
  own = blocks[at / block]
  if own.kind is :patterned { return (own, 1) }
  for offset in [0, -1, 1, -2, 2] {
    expected = blocks.get(at / block + offset) else continue
    if offset != 0 and (expected.kind is :patterned or is_similar(own.usual, expected.usual)) {
      continue
    }

    if @whole_pieces(lengths, at, expected) is some(pieces) { return (expected, pieces) }
  }

  (Section { ..own, kind: :odd }, 1)
}

// How many sections of the usual length lie between two welds, or none if the length is odd.
fn Ruler.whole_pieces(self, lengths: [F64], at: Size, expected: Section) -> Int? {
  length = lengths[at]
  pieces = try (length / expected.usual).round().to_int(1, max_joined)
  whole = F64(pieces) * expected.usual
  if (length - whole).abs() <= expected.allowance { return pieces }

  // A spell of slip changes several sections alike.
  neighbours =
    [at - 1, at + 1].filter_map(other => piece_of(try lengths.get(other), expected.usual))
  is_spell = pieces > 1 or neighbours.any(other => (other - length).abs() <= expected.allowance)
  if is_spell and lengths_agree(@odometry, whole, length) { pieces } else { none }
}
