// Repairs in pipe that was cut to one length, and the pipe beyond them.
import ./checks { analyzed, expect_weld_for_weld, replacements, shifted_welds }
import ./even_pipe { EvenLine, even_with_valves, slips_in }
import ./surveys { MissedPercent, Plan, Repair, SectionNumber }

fn expect_two_repairs(line: EvenLine) {
  repairs: List<Repair> = [Repair { at: 12, removed: 2 }, Repair { at: 24, removed: 3 }]
  plan = Plan { ..line.plan(), missed: 0.0, valves: [35], repairs }
  outcome = analyzed(plan, Int(line.seed))
  expect_weld_for_weld(outcome)
  expect replacements(outcome) == 2
}

test "even pipe is followed past repairs, which alone are called replaced" (line: EvenLine) {
  expect_two_repairs(line)
}

test "even pipe that reads a little rough by chance is still followed" {
  expect_two_repairs(EvenLine { seed: 6, extra_sections: 206, scatter: 10, missed_percent: 0 })
  expect_two_repairs(EvenLine { seed: 44913, extra_sections: 98, scatter: 8, missed_percent: 0 })
}

test "a landmark settles even pipe beyond a change of length" {
  // With these changes the new pipe can't end in a 12 m piece, which would pass for the original.
  plan = Plan {
    sections: 150,
    spread: 0.0,
    short: 0.0,
    missed: 0.05,
    valves: [10, 140],
    repairs: [Repair { at: 70, removed: 2, extra: each(-13.0, 12.0, 35.0) }],
    max_origin: 100.0,
  }

  outcome = analyzed(plan, seed: each(0..4))
  expect_weld_for_weld(outcome)
  expect not outcome.needs_warning
}

test "missing different ends of a short section doesn't shift the pipe beyond a repair" {
  ends = each((18, 19), (19, 18))
  plan = Plan {
    ..even_with_valves(),
    lengths: [(18, 4.6)],
    unseen: [(:older, ends.0), (:newer, ends.1)],
    repairs: [Repair { at: 31, removed: 11 }],
  }

  outcome = analyzed(plan, seed: each(0..3))
  expect_weld_for_weld(outcome)
  expect not outcome.needs_warning
}

test "even pipe that's guessed beyond a change of length gets the warning" {
  repairs: List<Repair> = [Repair { at: 60, removed: 2, extra: 17.0 }]
  plan = Plan { ..even_with_valves(), valves: [10, 30, 50], repairs }
  expect_weld_for_weld(analyzed(plan, seed: 0))
  expect analyzed(plan, seed: 0).needs_warning
  expect not analyzed(Plan { ..plan, valves: [10, 30, 50, 90] }, seed: 0).needs_warning
}

test "even pipe is aligned to both its ends, however a repair that changes its length is cut" {
  set_time_limit(120s)
  plan = Plan {
    ..even_with_valves(),
    valves: [each(5, 90)],
    repairs: [Repair { at: each(25, 70), removed: 4, extra: each(-7.0, 5.0, 20.0) }],
  }

  // A guess may be a few sections out.
  matches = analyzed(plan, seed: each(0..12)).alignment.matches
  expect matches[0].older <= 5 and matches[matches.size - 1].older >= 95
}

type SlipTenths = Int where -20 <= it <= 10
type MissedEnds = neither | both_start | older_start | older_end

test "no slips, missed welds or repair shift even pipe without a warning" (
  seed: u16,
  missed_percent: MissedPercent,
  slipped: (SectionNumber, SectionNumber),
  tenths: SlipTenths,
  short: SectionNumber,
  missed_ends: MissedEnds,
  is_repaired: Bool,
) {
  set_time_limit(120s)

  // The repair takes sections 31 to 41, so the others step over them.
  [in_older, in_newer, odd] = [slipped.0, slipped.1, short].map(at => if at < 30 {
    at
  } else {
    at + 13
  }) else panic("three sections")

  plan = Plan {
    ..even_with_valves(),
    valves: [76, 95],
    missed: F64(missed_percent) / 200.0,
    lengths: [(odd, 4.6)],
    unseen: match missed_ends {
      :neither => []
      :both_start => [(:older, odd), (:newer, odd)]
      :older_start => [(:older, odd), (:newer, odd + 1)]
      :older_end => [(:older, odd + 1), (:newer, odd)]
    },
    slips: slips_in(in_older, in_newer, F64(tenths) / 10.0),
    repairs: if is_repaired { [Repair { at: 31, removed: 11 }] } else { [] },
  }

  outcome = analyzed(plan, Int(seed))
  expect shifted_welds(outcome) == 0 or outcome.needs_warning
}

type ExtraSections = Int where -2 <= it <= 2

test "no repairs shift even pipe without a warning, whatever they do to its length" (
  seed: u16,
  first_extra: ExtraSections,
  second_extra: ExtraSections,
  has_valves_before: Bool,
  has_valves_after: Bool,
) {
  set_time_limit(120s)

  // Nothing shows changes that cancel.
  if first_extra != 0 and first_extra + second_extra == 0 { return }
  before: List<Size> = if has_valves_before { [2, 9, 13, 22] } else { [] }
  after: List<Size> = if has_valves_after { [75, 80, 91, 97] } else { [] }
  plan = Plan {
    ..even_with_valves(),
    valves: before + after,
    repairs: [
      Repair { at: 30, removed: 4, extra: 12.0 * F64(first_extra) },
      Repair { at: 60, removed: 4, extra: 12.0 * F64(second_extra) },
    ],
  }

  outcome = analyzed(plan, Int(seed))
  expect shifted_welds(outcome) == 0 or outcome.needs_warning
  if first_extra == 0 and second_extra == 0 {
    expect_weld_for_weld(outcome)
    expect outcome.needs_warning == (not has_valves_before and not has_valves_after)
  }
}
