// Runs that don't belong together: those of different lines, and those in opposite directions.
import ../alignment { Odometry }
import ../analysis { NoAlignment }
import ../tally { Tally }
import ../matching
import ./checks { compared }
import ./surveys { Plan, SectionNumber, simulate_runs }

fn passes_for_one_line(older: Tally, newer: Tally) -> Bool {
  outcome = compared(older, newer) catch NoAlignment(_) { return false }
  not outcome.needs_warning
}

test "different pipelines aren't aligned" {
  plan = Plan { sections: each(100, 1000) }
  seed = each(0..3)
  expect compared(
    simulate_runs(plan, seed).0,
    simulate_runs(plan, seed + 100).1,
  ) fails NoAlignment {}
}

test "different pipelines aren't convincing" {
  plan = Plan { sections: each(30, 300, 1500) }
  seed = each(0..3)
  expect matching.find(
    simulate_runs(plan, seed).0,
    simulate_runs(plan, seed + 100).1,
    Odometry {},
  ).basis == :chance
}

test "valves at both ends don't make two pipelines one" {
  plan = Plan { sections: 100, valves: [1, 98] }
  expect not passes_for_one_line(simulate_runs(plan, 3).0, simulate_runs(plan, 103).1)
}

test "different pipelines never pass for one, wherever both have valves" {
  set_time_limit(120s)
  valves: List<Size> = each([1, 98], [30, 70], [5, 40, 90])
  plan = Plan { sections: 100, valves }
  seed = each(0..25)
  expect not passes_for_one_line(simulate_runs(plan, seed).0, simulate_runs(plan, seed + 100).1)
}

// Of some short runs from other lines, how many pass for a part of this one.
fn chance_passes(lines: Size, short: Size, plan: Plan, short_is_older: Bool) -> Int {
  long = simulate_runs(plan, seed: 1000).0
  List
    .filled_by(lines, seed => simulate_runs(Plan { ..plan, sections: short }, seed).1)
    .count(run => {
      if short_is_older { passes_for_one_line(run, long) } else { passes_for_one_line(long, run) }
    })
}

// This limit is a little above the rates that README.md gives.
test "a short run seldom passes for part of another line, whichever is the older" {
  set_time_limit(120s)
  (short, plan) = each(
    (10, Plan { sections: 10, short: 0.0 }),
    (10, Plan { sections: 300, short: 0.0 }),
    (20, Plan { sections: 300, spread: 0.0, short: 0.06 }),
  )
  expect chance_passes(60, short, plan, short_is_older: each(true, false)) <= 2
}

test "a run in the other direction isn't aligned by the valve near its end" {
  (older, newer) = simulate_runs(Plan { sections: 100, valves: [5] }, seed: 1)
  expect not passes_for_one_line(older, surveys.reversed(newer))
}

test "a line with a pattern is refused if one run went the other way" (
  seed: u16,
  valves: (SectionNumber, SectionNumber),
) {
  set_time_limit(120s)
  (older, newer) =
    simulate_runs(Plan { sections: 60, valves: [valves.0, valves.1].sorted() }, Int(seed))
  expect compared(older, surveys.reversed(newer)) fails NoAlignment {}
}
