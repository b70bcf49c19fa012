// Tells a mix of joints, such as whole and half ones, from even pipe. A double joint looks like two
// with a missed weld, but tools miss few welds, and two runs seldom miss the same ones.
part of blocks

// In a mix, at least this share of the sections differ plainly from the one before. It takes more
// to part runs that are equally long, since as even pipe they'd start and end together.
const min_change_share = 0.25
const min_change_share_to_part = 0.45

// The runs have to share this many such changes, and one more for each section that they don't.
const min_shared_changes = 8

// Failing that, this share of the sections have to be of lengths that missed welds don't explain.
const min_odd_share = 0.4

// One run's sections, those of them that were matched one for one, and its blocks.
type Joints { lengths: [F64], matched: [Lengths?], blocks: List<Block> }

// Calls the blocks of each run patterned where either run shows a mix. Returns none if that leaves
// one of them no even pipe.
fn without_mixed(older: Joints, newer: Joints, matches: [Match]) -> (List<Block>, List<Block>)? {
  // With about as many of each length, a missed weld may decide which is the usual one.
  if not older.shares_usual_length(newer) { return none }
  share = if parts_equal_runs(older.lengths, newer.lengths, matches) {
    min_change_share_to_part
  } else {
    min_change_share
  }

  // What only one run has is a repair, or its own missed welds.
  (older_varied, newer_varied) = (older.varied(share), newer.varied(share))
  if older_varied.is_empty() or newer_varied.is_empty() { return (older.blocks, newer.blocks) }
  (in_older, in_newer) = (older.mixed(older_varied), newer.mixed(newer_varied))
  facing = matches
    .map(pair => (older.block_of(pair.older), newer.block_of(pair.newer)))
    .filter(pair => in_older.has(pair.0) or in_newer.has(pair.1))
  (
    try patterned_at(older.blocks, in_older.keys() + facing.map(pair => pair.0)),
    try patterned_at(newer.blocks, in_newer.keys() + facing.map(pair => pair.1)),
  )
}

// Whether the matches have one run start earlier, and the other end later by as much.
fn parts_equal_runs(older: [F64], newer: [F64], matches: [Match]) -> Bool {
  first = matches.first() else return false
  last = matches[matches.size - 1]
  before = older[..first.older].sum() - newer[..first.newer].sum()
  after = newer[last.newer..].sum() - older[last.older..].sum()
  before != 0.0 and (before - after).abs() <= similar * before.abs()
}

fn Joints.shares_usual_length(self, other: Joints) -> Bool {
  usuals = other.blocks.map(block => block.usual).sorted_by(usual => usual)
  @blocks.any(own => {
    next = usuals.partition_point(usual => usual < own.usual)
    usuals[max(next - 1, 0)..].first_items(2).any(usual => is_similar(own.usual, usual))
  })
}

fn Joints.block_of(self, weld: Size) -> Int { min(weld / block_size, @blocks.size - 1) }

// The sections that differ plainly from the one before.
fn changes(lengths: [F64]) -> List<Int> {
  List
    .filled_by(lengths.size - 1, at => at + 1)
    .filter(at => not is_similar(lengths[at - 1], lengths[at]))
}

// Each row of blocks in which that share of the sections are changes.
fn Joints.varied(self, share: F64) -> List<List<Int>> {
  var rows = List<List<Int>>()
  for at in 0..@blocks.size {
    around = around_block(@lengths, at)
    if F64(changes(around).size) < share * F64(around.size) { continue }
    if rows.last()?.last() != at - 1 { rows.push([]) }
    rows[rows.size - 1].push(at)
  }

  rows
}

fn Joints.mixed(self, varied: [List<Int>]) -> Set<Int> {
  var mixed = Set<Int>()
  for row in varied {
    if @is_shared(row) or row.any(at => has_many_odd(around_block(@lengths, at))) {
      mixed.extend(row)
    }
  }

  mixed
}

// Whether the other run has the changes in and around a row of blocks, as far as it was matched.
fn Joints.is_shared(self, row: [Int]) -> Bool {
  start = max(row[0] * block_size - context, 0)
  matched = @matched[start..min((row[row.size - 1] + 1) * block_size + context, @matched.size)]
  first = matched.find_where(section => section is not none) else return false
  last = matched.find_last_where(section => section is not none) else first
  shared = changes(@lengths[start..start + matched.size])
    .count(at => matched[at - 1] is not none and matched[at] is not none)
  shared >= min_shared_changes + matched[first..last].count(section => section is none)
}

// They have to be scattered among the rest, unlike where one length of pipe gives way to another.
fn has_many_odd(lengths: [F64]) -> Bool {
  common = most_common(lengths)
  is_odd = lengths.map(length => not is_similar(common, piece_of(length, common)))
  turns = changes(lengths).count(at => is_odd[at - 1] != is_odd[at])
  F64(is_odd.count(odd => odd)) >= min_odd_share * F64(lengths.size)
    and F64(turns) >= min_change_share * F64(lengths.size)
}
