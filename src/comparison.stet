// Pairs the defects of two aligned runs, and sorts the rest into new and unmatched ones.
import ./alignment { Alignment, Place, Run, Tolerance }
import ./assignment { Choice }
import ./clock
import ./tally { Defect, Percent }

pub type Minutes = Int where 1 <= it <= 360, "has to be from 1 to 360"

// How far apart two sightings of one defect may be, along the pipe and around it.
pub data Reach { axial: Tolerance = 0.3, clock: Minutes = 60 }

// `older` and `newer` are indexes into each run's defects, and so is a Single's `defect`.
pub data Pair { older: Size, newer: Size, depth_change: Percent }
pub data Single { run: Run, defect: Size, reason: Reason }

pub type Reason =
  | no_counterpart     // the other run saw nothing within reach
  | counterpart_taken  // all that it saw within reach was paired with other defects
  | replaced_pipe
  | outside_alignment

pub data Results { paired: List<Pair>, new: List<Single>, unmatched: List<Single> }

spec fn times_single(singles: [Single], run: Run, defect: Int) -> Int {
  singles.count(single => single.run == run and single.defect == defect)
}

pub spec fn Results.times_listed(self, run: Run, defect: Int) -> Int {
  paired = match run {
    :older => @paired.count(pair => pair.older == defect)
    :newer => @paired.count(pair => pair.newer == defect)
  }

  paired + times_single(@new, run, defect) + times_single(@unmatched, run, defect)
}

// Whether two defects are at the same place in original pipe, within reach.
spec fn could_be_one(older: Defect, newer: Defect, alignment: Alignment, reach: Reach) -> Bool {
  alignment.locate(:older, older.distance) is :original(expected)
    and (newer.distance.units - expected.units).abs() <= reach.axial.units
    and clock.gap(older.clock, newer.clock) <= reach.clock
    and alignment.locate(:newer, newer.distance) is :original(_)
}

spec fn Reason.fits(self, place: Place, has_counterpart: Bool) -> Bool {
  match self {
    :no_counterpart => place is :original(_) and not has_counterpart
    :counterpart_taken => place is :original(_) and has_counterpart
    :replaced_pipe => place is :replaced
    :outside_alignment => place is :outside
  }
}

spec fn Single.has_true_reason(
  self,
  older: [Defect],
  newer: [Defect],
  alignment: Alignment,
  reach: Reach,
) -> Bool {
  match @run {
    :older => @defect < older.size
      and @reason.fits(alignment.locate(:older, older[@defect].distance), any other in newer {
        could_be_one(older[@defect], other, alignment, reach)
      })
    :newer => @defect < newer.size
      and @reason.fits(alignment.locate(:newer, newer[@defect].distance), any other in older {
        could_be_one(other, newer[@defect], alignment, reach)
      })
  }
}

// Outside the alignment, nobody knows whether a defect was there before.
spec fn Single.is_new(self) -> Bool { @run == :newer and @reason != :outside_alignment }

// `by_hand` has an entry for each older defect: the newer one that the engineer gave it, if any.
pub fn compare(
  older: [Defect],
  newer: [Defect],
  alignment: Alignment,
  reach: Reach,
  by_hand: [Size?],
) -> Results {
  require every at in 1..newer.size { newer[at - 1].distance <= newer[at].distance }
  require by_hand.size == older.size

  // Every defect appears exactly once.
  claim every at in 0..older.size { result.times_listed(:older, at) == 1 }
  claim every at in 0..newer.size { result.times_listed(:newer, at) == 1 }

  // Every pair that was given by hand is there.
  claim every at, given in by_hand {
    given is none or any pair in result.paired { pair.older == at and given == pair.newer }
  }

  // Any other pair is within reach, and never in replaced pipe.
  claim every pair in result.paired {
    pair.older < older.size
      and pair.newer < newer.size
      and pair.depth_change == newer[pair.newer].depth - older[pair.older].depth
      and (by_hand[pair.older] == pair.newer
        or (could_be_one(older[pair.older], newer[pair.newer], alignment, reach)
          and not alignment.is_replaced_at(:older, older[pair.older].distance)
          and not alignment.is_replaced_at(:newer, newer[pair.newer].distance)))
  }

  // A defect without a pair is in the right list, for the right reason.
  claim every single in result.new {
    single.is_new() and single.has_true_reason(older, newer, alignment, reach)
  }

  claim every single in result.unmatched {
    not single.is_new() and single.has_true_reason(older, newer, alignment, reach)
  }

  // A pit is never called new while an older one that it could be is left without a pair.
  claim every left in result.unmatched {
    every new in result.new {
      left.run == :newer
        or not could_be_one(older[left.defect], newer[new.defect], alignment, reach)
    }
  }

  choices = older.map(defect => choices_for(defect, newer, alignment, reach))
  partners = assignment.cheapest(still_open(choices, by_hand), newer.size, cost_of_no_partner)
  var results = Results { paired: [], new: [], unmatched: [] }

  var is_paired = List.filled(newer.size, false)
  for at, defect in older {
    invariant is_paired.size == newer.size
    invariant every k in 0..older.size {
      results.times_listed(:older, k) == if k < at { 1 } else { 0 }
    }

    invariant every k in 0..newer.size {
      results.times_listed(:newer, k) == if is_paired[k] { 1 } else { 0 }
    }

    invariant results.new.is_empty()
    invariant every single in results.unmatched {
      single.run == :older and single.has_true_reason(older, newer, alignment, reach)
    }

    if (by_hand[at] else partners[at]) is some(partner) {
      is_allowed = by_hand[at] is not none or may_pair(defect, newer[partner], alignment, reach)
      if is_paired[partner] or not is_allowed {
        panic(
          "a partner is given by hand or is one of the defect's choices, and none is used twice"
        )
      }

      is_paired[partner] = true
      depth_change = newer[partner].depth - defect.depth
      results.paired.push(Pair { older: at, newer: partner, depth_change })
    } else {
      prove choices[at].is_empty()
        or could_be_one(defect, newer[choices[at][0].column], alignment, reach)
      prove choices[at].is_empty()
        != any other in newer { could_be_one(defect, other, alignment, reach) }
      reason = why_single(alignment, :older, defect, had_choice: not choices[at].is_empty())
      results.unmatched.push(Single { run: :older, defect: at, reason })
    }
  }

  if results.unmatched.any(
    left => choices[left.defect].any(choice => not is_paired[choice.column])
  ) {
    panic("the assignment leaves no defect single while one of its choices is free")
  }

  was_choice = offered_columns(choices, newer.size)
  for at, defect in newer {
    invariant every k in 0..older.size { results.times_listed(:older, k) == 1 }
    invariant every k in 0..newer.size {
      results.times_listed(:newer, k) == if k < at or is_paired[k] { 1 } else { 0 }
    }

    invariant every single in results.new {
      single.is_new()
        and single.has_true_reason(older, newer, alignment, reach)
        and not is_paired[single.defect]
    }

    invariant every single in results.unmatched {
      not single.is_new() and single.has_true_reason(older, newer, alignment, reach)
    }

    invariant every left in results.unmatched {
      left.run == :newer or every k in 0..newer.size {
        is_paired[k] or not could_be_one(older[left.defect], newer[k], alignment, reach)
      }
    }

    if is_paired[at] { continue }
    prove was_choice[at] == any other in older { could_be_one(other, defect, alignment, reach) }
    reason = why_single(alignment, :newer, defect, had_choice: was_choice[at])
    single = Single { run: :newer, defect: at, reason }
    if reason is :outside_alignment {
      results.unmatched.push(single)
    } else {
      results.new.push(single)
    }
  }

  results
}

fn may_pair(older: Defect, newer: Defect, alignment: Alignment, reach: Reach) -> Bool {
  claim result == could_be_one(older, newer, alignment, reach)

  :original(expected) = alignment.locate(:older, older.distance) else return false
  (newer.distance - expected).abs() <= reach.axial
    and clock.gap(older.clock, newer.clock) <= reach.clock
    and alignment.locate(:newer, newer.distance) is :original(_)
}

// What a pair costs at the limit of its reach in one direction.
const cost_at_limit = 1_000_000

// Any pair within reach is better than leaving both defects single.
const cost_of_no_partner: u32 = 2_000_001

// The cost is the square of the separation, so that a cluster that has shifted as a whole is paired
// in order, and not each with its nearest neighbour.
fn choices_for(
  defect: Defect,
  newer: [Defect],
  alignment: Alignment,
  reach: Reach,
) -> List<Choice> {
  proved require every at in 1..newer.size { newer[at - 1].distance <= newer[at].distance }
  claim every choice in result {
    choice.column < newer.size and could_be_one(defect, newer[choice.column], alignment, reach)
  }

  claim every column, other in newer {
    if could_be_one(defect, other, alignment, reach) {
      any choice in result { choice.column == column }
    }
  }

  var choices = List<Choice>()
  :original(expected) = alignment.locate(:older, defect.distance) else return choices
  first = newer.partition_point(other => other.distance < expected - reach.axial)
  end = newer.partition_point(other => other.distance <= expected + reach.axial)
  prove every column in 0..first { newer[column].distance < expected - reach.axial }
  prove every column in end..newer.size { newer[column].distance > expected + reach.axial }
  for column in first..end {
    invariant every earlier in 0..column {
      if could_be_one(defect, newer[earlier], alignment, reach) {
        any choice in choices { choice.column == earlier }
      }
    }

    other = newer[column]
    if not may_pair(defect, other, alignment, reach) { continue }
    along = separation_cost((other.distance - expected).units, reach.axial.units)
    around = separation_cost(clock.gap(defect.clock, other.clock), reach.clock)
    choices.push(Choice { column, cost: u32(along + around) })
  }

  choices
}

fn separation_cost(separation: Int, limit: Int) -> i128 {
  i128(separation) * separation * cost_at_limit / (i128(limit) * limit)
}

// The choices that are left once the pairs by hand have been made.
fn still_open(choices: [List<Choice>], by_hand: [Size?]) -> List<List<Choice>> {
  taken = Set.of(by_hand.filter_map(given => given))
  List.filled_by(choices.size, at => {
    choices[at].filter(choice => by_hand[at] is none and not taken.has(choice.column))
  })
}

fn offered_columns(choices: [List<Choice>], columns: Size) -> List<Bool> {
  claim result.size == columns
  claim every column in 0..columns {
    result[column] == any row in choices {
      any choice in row { choice.column == column }
    }
  }

  var is_offered = List.filled(columns, false)
  for row in choices {
    for choice in row { is_offered[choice.column] = true }
  }

  is_offered
}

fn why_single(alignment: Alignment, run: Run, defect: Defect, had_choice: Bool) -> Reason {
  claim result.fits(alignment.locate(run, defect.distance), had_choice)

  match alignment.locate(run, defect.distance) {
    :outside => :outside_alignment
    :replaced => :replaced_pipe
    :original(_) => if had_choice { :counterpart_taken } else { :no_counterpart }
  }
}
