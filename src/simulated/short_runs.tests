// A run that covers a small part of a long line.
import ../alignment { Run }
import ../tally { Tally }
import ./checks { compared, expect_true_alignment, expect_weld_for_weld }
import ./surveys { Plan, simulate_runs }

test "finds a short run in the middle of a long one" {
  (long, whole) = simulate_runs(Plan { sections: 4000 }, seed: 1)
  short = Tally { ..whole, welds: copy whole.welds[2500..2600] }
  if each(true, false) {
    expect_true_alignment(long, short)
  } else {
    expect_true_alignment(short, long)
  }
}

// Which runs miss a weld. If both do, they're neighbouring ones.
type Missing = short_run | long_run | both

test "a short run is found on a long line, whichever weld is missed" {
  set_time_limit(120s)
  (sections, missed) = each((20, 10), (40, 2), (40, 14), (40, 28))
  first = 3000 + 23 * missed
  unseen: List<(Run, Size)> = match each(Missing.all) {
    :short_run => [(:newer, first + missed)]
    :long_run => [(:older, first + missed)]
    :both => [(:newer, first + missed), (:older, first + missed + 1)]
  }

  (long, whole) = simulate_runs(Plan { sections: 4000, short: 0.0, missed: 0.0, unseen }, missed)
  short = surveys.part(whole, first, first + sections + 1)
  (older, newer) = each((long, short), (short, long))
  outcome = compared(older, newer)
  expect_weld_for_weld(outcome)
  expect not outcome.needs_warning
}
