// Works out how fast each pit grows, and how long it has before it reaches the limit.
import ./alignment { Run }
import ./comparison { Pair, Reason, Results, Single }
import ./tally { Defect, Depth, Percent }

pub type Years = Decimal(2)
pub type YearsLeft = Decimal(1)

// Growth in depth, in percent of the wall a year.
pub type Rate = Percent where it > 0

pub type Interval = Years where 0 < it <= 100, "has to be from 0.01 to 100"
pub type Horizon = Years where 0 <= it <= 100, "has to be from 0 to 100"
pub type Share = Percent where 0 <= it <= 100, "has to be from 0 to 100"
pub type MinRate = Percent where 0 < it <= 100, "has to be from 0.01 to 100"

pub data Outlook {
  years: Interval,  // between the two runs
  limit: Share = 80,
  sizing: Share = 10,
  min_rate: MinRate = 0.5,
  horizon: Horizon = 5,
}

// `defect` is an index into that run's defects. A pair is its newer defect, and has no reason.
pub data Pit {
  run: Run,
  defect: Size,
  reason: Reason?,
  depth: Depth,
  rate: Rate,
  years_left: YearsLeft,
}

spec fn Outlook.would_list(self, run: Run, depth: Depth, growth: Percent) -> Bool {
  @years_left(run, depth, @rate(growth)).units * 10 <= @horizon.units
}

spec fn Pit.has_figures(self, depth: Depth, growth: Percent, outlook: Outlook) -> Bool {
  @depth == depth
    and @rate == outlook.rate(growth)
    and @years_left == outlook.years_left(@run, depth, @rate)
}

// A pair is its newer defect, and grew by its change in depth.
spec fn Pit.is_pair(self, pair: Pair, newer: [Defect], outlook: Outlook) -> Bool {
  @run == :newer
    and @defect == pair.newer
    and @reason is none
    and @defect < newer.size
    and @has_figures(newer[@defect].depth, pair.depth_change, outlook)
}

// A newer defect without a pair grew by its whole depth. An older one didn't grow, and isn't a pit
// at all if its pipe was replaced.
spec fn Pit.is_single(
  self,
  single: Single,
  older: [Defect],
  newer: [Defect],
  outlook: Outlook,
) -> Bool {
  @run == single.run and @defect == single.defect and @reason == single.reason and match @run {
    :older => single.reason != :replaced_pipe
      and @defect < older.size
      and @has_figures(older[@defect].depth, 0, outlook)
    :newer =>
      @defect < newer.size and @has_figures(newer[@defect].depth, newer[@defect].depth, outlook)
  }
}

spec fn is_single_due(single: Single, older: [Defect], newer: [Defect], outlook: Outlook) -> Bool {
  match single.run {
    :older => single.reason != :replaced_pipe
      and single.defect < older.size
      and outlook.would_list(:older, older[single.defect].depth, 0)
    :newer => single.defect < newer.size
      and outlook.would_list(:newer, newer[single.defect].depth, newer[single.defect].depth)
  }
}

pub spec fn times_in(pits: [Pit], run: Run, defect: Int) -> Int {
  pits.count(pit => pit.run == run and pit.defect == defect)
}

// The pits that may reach the limit before the next run.
pub fn due(older: [Defect], newer: [Defect], results: Results, outlook: Outlook) -> List<Pit> {
  // Every pit that's due is listed.
  claim every pair in results.paired {
    if pair.newer < newer.size
        and outlook.would_list(:newer, newer[pair.newer].depth, pair.depth_change) {
      any pit in result { pit.is_pair(pair, newer, outlook) }
    }
  }

  claim every single in results.new + results.unmatched {
    if is_single_due(single, older, newer, outlook) {
      any pit in result { pit.is_single(single, older, newer, outlook) }
    }
  }

  // No other is.
  claim every pit in result { pit.years_left.units * 10 <= outlook.horizon.units }
  claim every pit in result {
    (any pair in results.paired { pit.is_pair(pair, newer, outlook) })
      or any single in results.new + results.unmatched {
        pit.is_single(single, older, newer, outlook)
      }
  }

  // An older defect is only listed if the results have it without a pair, and not in replaced pipe.
  claim every pit in result {
    pit.run == :newer
      or (pit.reason != :replaced_pipe and any single in results.new + results.unmatched {
        single.run == :older and single.defect == pit.defect and pit.reason == single.reason
      })
  }

  // No defect is listed more often than the results have it.
  claim every run: Run {
    every at: Int { times_in(result, run, at) <= results.times_listed(run, at) }
  }

  pits = paired_pits(results.paired, newer, outlook)
    + single_pits(results.new + results.unmatched, older, newer, outlook)

  only_due(pits, outlook)
}

fn only_due(pits: [Pit], outlook: Outlook) -> List<Pit> {
  claim every run: Run {
    every at: Int { times_in(result, run, at) <= times_in(pits, run, at) }
  }

  pits.filter(pit => outlook.is_due(pit.years_left))
}

fn paired_pits(pairs: [Pair], newer: [Defect], outlook: Outlook) -> List<Pit> {
  claim result.size == pairs.size
  claim every at, pit in result { pit.is_pair(pairs[at], newer, outlook) }
  claim every at: Int { times_in(result, :older, at) == 0 }
  claim every at: Int {
    times_in(result, :newer, at) == pairs.count(pair => pair.newer == at)
  }

  pairs.map(pair => {
    outlook.pit(:newer, pair.newer, none, newer[pair.newer].depth, growth: pair.depth_change)
  })
}

fn single_pits(singles: [Single], older: [Defect], newer: [Defect], outlook: Outlook) -> List<Pit> {
  claim every pit in result {
    any single in singles { pit.is_single(single, older, newer, outlook) }
  }

  claim every single in singles {
    is_gone(single) or any pit in result { pit.is_single(single, older, newer, outlook) }
  }

  claim every run: Run {
    every at: Int {
      times_in(result, run, at)
        <= singles.count(single => single.run == run and single.defect == at)
    }
  }

  var pits = List<Pit>()
  for single in singles {
    if not is_gone(single) { pits.push(outlook.single_pit(single, older, newer)) }
  }

  pits
}

// Corrosion doesn't heal, so an older defect only goes when its pipe does.
fn is_gone(single: Single) -> Bool { single.run == :older and single.reason == :replaced_pipe }

// A newer defect grew from nothing. An older one has shown no growth, so it gets the minimum rate.
fn Outlook.single_pit(self, single: Single, older: [Defect], newer: [Defect]) -> Pit {
  claim is_gone(single) or result.is_single(single, older, newer, self)

  match single.run {
    :older => @pit(:older, single.defect, single.reason, older[single.defect].depth, growth: 0)
    :newer => {
      depth = newer[single.defect].depth
      @pit(:newer, single.defect, single.reason, depth, growth: depth)
    }
  }
}

fn Outlook.pit(
  self,
  run: Run,
  defect: Size,
  reason: Reason?,
  depth: Depth,
  growth: Percent,
) -> Pit {
  rate = @rate(growth)
  Pit { run, defect, reason, depth, rate, years_left: @years_left(run, depth, rate) }
}

// `growth` is the change in depth between the runs.
fn Outlook.rate(self, growth: Percent) -> Rate {
  // It's the least rate, in hundredths, that covers both the growth and the minimum.
  claim result >= @min_rate and result.units * @years.units >= growth.units * 100
  claim result == @min_rate or (result.units - 1) * @years.units < growth.units * 100

  Percent.units(max((growth.units * 100).ceil_div(@years.units), @min_rate.units))
}

// How far past the limit a pit may be, at `hundredths` of a year after the newer run. That's in
// ten-thousandths of a percent, so nothing is rounded.
spec fn Outlook.excess(self, run: Run, depth: Depth, rate: Rate, hundredths: Int) -> Int {
  since_seen = if run == :older { hundredths + @years.units } else { hundredths }
  (depth.units + @sizing.units - @limit.units) * 100 + rate.units * since_seen
}

// Counted from the newer run. There's one division, so that the figure is rounded only once.
fn Outlook.years_left(self, run: Run, depth: Depth, rate: Rate) -> YearsLeft {
  // It's the last tenth of a year at which the pit isn't past the limit, or else zero.
  claim result == 0 or (result > 0 and @excess(run, depth, rate, result.units * 10) <= 0)
  claim @excess(run, depth, rate, result.units * 10 + 10) > 0

  margin = @limit - @sizing - depth
  elapsed = if run == :older { @years.units } else { 0 }
  tenths = (margin.units * 100 - elapsed * rate.units).floor_div(rate.units * 10)
  YearsLeft.units(max(tenths, 0))
}

fn Outlook.is_due(self, years_left: YearsLeft) -> Bool { years_left.units * 10 <= @horizon.units }

// A pit that's left off the list is still short of the limit at the next run, by its exact growth
// and by the minimum rate. The first is multiplied out by the years between the runs.
pub proof fn left_off_is_safe(outlook: Outlook, run: Run, depth: Depth, growth: Percent) {
  require not outlook.is_due(outlook.years_left(run, depth, outlook.rate(growth)))

  spec margin = outlook.limit.units - outlook.sizing.units - depth.units
  spec wait = outlook.horizon.units + if run == :older { outlook.years.units } else { 0 }
  claim growth.units * wait < margin * outlook.years.units
  claim outlook.min_rate.units * wait < margin * 100

  spec rate = outlook.rate(growth).units
  prove rate * wait * outlook.years.units < margin * 100 * outlook.years.units
}

spec fn Outlook.is_as_cautious_as(self, other: Outlook) -> Bool {
  @years == other.years
    and @limit <= other.limit
    and @sizing >= other.sizing
    and @min_rate >= other.min_rate
    and @horizon >= other.horizon
}

// A lower limit, or a larger sizing, minimum rate or horizon, never takes a pit off the list.
pub proof fn caution_keeps_a_pit(
  usual: Outlook,
  cautious: Outlook,
  run: Run,
  depth: Depth,
  growth: Percent,
) {
  require cautious.is_as_cautious_as(usual)
  require usual.is_due(usual.years_left(run, depth, usual.rate(growth)))

  claim cautious.is_due(cautious.years_left(run, depth, cautious.rate(growth)))
}
