// Finds the pipe that was cut to one length. Each run is judged by itself, a block at a time. A
// block that seems even still has a pattern if the two runs show a faint one, or a mix of joints.
part mixed_joints, scatter

import ../../alignment { Match }
import ../../tally { Tally }
import ../lengths { above_median, median }
import ../pattern/scoring { Pattern }
import ./faint_pattern { Lengths }

// Sections are judged a block at a time, by the block and this many on each side of it.
pub const block_size = 10
const context = 20

// Roughness is the usual difference between neighbouring sections, in metres. Pipe is even if it's
// hardly rougher than the scatter would make it, within these bounds.
const min_roughness = 0.02
const max_roughness = 0.15

// Lengths within this share of each other may have been cut the same.
const similar = 0.05

// How far slip may move a section's length from its block's, as a share.
const wander = 1.0 / 120.0

// `usual` is the length of a whole section there, and `allowance` how far a reading may stray.
pub data Block { is_even: Bool, usual: F64, allowance: F64 }

// Each run's blocks, or none unless both have even pipe. `matches` serve to measure the scatter, so
// it does no harm if they're sections out.
pub fn find(older: Tally, newer: Tally, matches: [Match]) -> (List<Block>, List<Block>)? {
  if older.welds.size < 2 or newer.welds.size < 2 { return none }
  older_lengths = Pattern.of_run(older).sections()
  newer_lengths = Pattern.of_run(newer).sections()
  (older_scatter, newer_scatter) = measure_scatter(older_lengths, newer_lengths, matches)
  (in_older, in_newer) = faint_pattern.matched(older_lengths, newer_lengths, matches)

  // If nearly all of the pipe has a pattern and none of it matched, these are different lines.
  least_share = if matches.is_empty() { 0.25 } else { 0.0 }
  older_blocks =
    try without_faint(try even_blocks(older_lengths, older_scatter, least_share), in_older)
  newer_blocks =
    try without_faint(try even_blocks(newer_lengths, newer_scatter, least_share), in_newer)
  without_mixed(
    Joints { lengths: older_lengths, matched: in_older, blocks: older_blocks },
    Joints { lengths: newer_lengths, matched: in_newer, blocks: newer_blocks },
    matches,
  )
}

// Judges one run by itself. Returns none unless over `least_share` are even.
fn even_blocks(lengths: [F64], scatter: F64, least_share: F64) -> List<Block>? {
  blocks = judge_blocks(lengths, scatter)
  share = F64(blocks.count(block => block.is_even)) / F64(blocks.size)
  if share <= least_share { return none }

  // On a line that's mostly even, a block that's a little too rough is so by chance.
  if share > 0.5 { judge_blocks(lengths, 2.0 * scatter) } else { blocks }
}

fn judge_blocks(lengths: [F64], scatter: F64) -> List<Block> {
  List.filled_by(lengths.size.ceil_div(block_size), at => judge(around_block(lengths, at), scatter))
}

fn around_block<T>(sections: [T], at: Int) -> [T] {
  sections[max(at * block_size - context, 0)..min((at + 1) * block_size + context, sections.size)]
}

// Calls a block patterned if the runs agree there on what looked like scatter. On a long line a few
// will by luck, so most have to.
fn without_faint(take blocks: List<Block>, matched: [Lengths?]) -> List<Block>? {
  even = List.filled_by(blocks.size, at => at).filter(at => blocks[at].is_even)
  faint = even.filter(at => faint_pattern.is_shown_by(around_block(matched, at)))
  if faint.size * 2 <= even.size { blocks } else { patterned_at(blocks, faint) }
}

// Calls the blocks with these numbers patterned. Returns none if no even pipe is left.
fn patterned_at(take blocks: List<Block>, numbers: [Int]) -> List<Block>? {
  for at in numbers { blocks[at].is_even = false }
  if blocks.any(block => block.is_even) { blocks } else { none }
}

// Says whether some sections are even pipe, and what length is usual among them.
fn judge(lengths: [F64], scatter: F64) -> Block {
  common = most_common(lengths)
  var alike = List<F64>(), covered = 0.0
  for length in lengths {
    piece = piece_of(length, common)
    if not is_similar(common, piece) { continue }
    alike.push(piece)
    covered += length
  }

  steps =
    List.filled_by(alike.size - 1, at => (alike[at + 1] - alike[at]).abs()).sorted_by(step => step)
  roughness = steps.get(steps.size / 2) else F64.infinity()

  at_most = above_median(steps, :block) else steps.last() else roughness
  is_most = 2 * alike.size >= lengths.size or 2.0 * covered >= lengths.sum()
  is_even = is_most and roughness <= max(scatter, min_roughness) and at_most <= max_roughness
  Block {
    is_even,
    usual: median(alike),
    allowance: wander * common + min(2.0 * scatter, 6.0 * roughness),
  }
}

// The length of each section, if welds were missed between sections of the usual length.
pub fn piece_of(length: F64, usual: F64) -> F64 { length / max((length / usual).round(), 1.0) }

pub fn is_similar(a: F64, b: F64) -> Bool { (a - b).abs() <= similar * a }

// The middle of the largest group of similar lengths.
fn most_common(lengths: [F64]) -> F64 {
  sorted = lengths.sorted_by(length => length)
  var start = 0, largest = 0, common = sorted[0]
  for end, length in sorted {
    while not is_similar(length, sorted[start]) { start += 1 }
    if end - start > largest {
      largest = end - start
      common = sorted[(start + end) / 2]
    }
  }

  common
}
