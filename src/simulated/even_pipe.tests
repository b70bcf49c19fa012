// Unchanged pipe that was cut to one length, with missed welds, scatter and sudden slips.
import ../alignment { Odometry }
import ../tally { Metres, Tally }
import ./checks { analyzed, compared, expect_weld_for_weld }
import ./surveys { MissedPercent, Plan, SuddenSlip, simulate_runs }

// Pipe cut to one length, as two tools might see it. The scatter is in millimetres.
pub data EvenLine { seed: u16, extra_sections: u8, scatter: Scatter, missed_percent: MissedPercent }
type Scatter = Int where 0 <= it <= 40

pub fn EvenLine.plan(self) -> Plan {
  Plan {
    sections: 40 + Int(@extra_sections),
    spread: 0.0,
    short: 0.0,
    jitter: F64(@scatter) / 1000.0,
    missed: F64(@missed_percent) / 100.0,
  }
}

// 100 sections of 12 m, whose odometers start together.
pub fn even_with_valves() -> Plan {
  Plan { sections: 100, spread: 0.0, short: 0.0, missed: 0.0, max_origin: 0.0, valves: [70, 95] }
}

type Landmark = valve | short_section | neither

test "unchanged even pipe is matched weld for weld, whichever welds are missed" (
  line: EvenLine,
  landmark: Landmark,
  place: u16,
) {
  even = line.plan()
  section = Int(place) % even.sections
  plan = match landmark {
    :valve => Plan { ..even, valves: [section] }
    :short_section => Plan { ..even, lengths: [(section, 5.0)] }
    :neither => Plan { ..even, max_origin: 3.0 }
  }

  (older, newer) = simulate_runs(plan, Int(line.seed))

  // A run has seen a section only if it has the welds at both its ends.
  ends = ["W{section}", "W{section + 1}"]
  is_seen = (older.welds + newer.welds).count(weld => ends.has(weld.id)) == 4
  if landmark is not :neither and not is_seen { return }

  outcome = compared(older, newer)
  expect_weld_for_weld(outcome)

  // Scatter can put a short section's two readings beyond the tolerance, and then it's a repair.
  if landmark is :short_section
      and not Odometry {}.lengths_agree(length_of(older, ends[0]), length_of(newer, ends[0])) {
    return
  }

  expect outcome.needs_warning == (landmark is :neither)
}

fn length_of(run: Tally, first_weld: Str) -> Metres {
  at = run.welds.find_where(weld => weld.id == first_weld) else panic("the weld was missed")
  run.welds[at + 1].distance - run.welds[at].distance
}

test "scatter that agrees by luck for part of a line isn't a pattern" {
  line = EvenLine { seed: 8, extra_sections: 66, scatter: 16, missed_percent: 8 }
  expect_weld_for_weld(analyzed(Plan { ..line.plan(), lengths: [(8, 5.0)] }, seed: 8))
}

pub fn slips_in(older: Size, newer: Size, metres: F64) -> List<SuddenSlip> {
  [
    SuddenSlip { run: :older, section: older, metres },
    SuddenSlip { run: :newer, section: newer, metres },
  ]
}

test "two sudden slips aren't one odd section" {
  outcome = analyzed(Plan { ..even_with_valves(), slips: slips_in(40, 15, -1.0) }, seed: each(0..3))
  expect_weld_for_weld(outcome)
  expect not outcome.needs_warning
}

test "pipe between two large slips isn't taken for a repair" {
  plan = Plan {
    ..even_with_valves(),
    lengths: [(0, 4.6)],
    unseen: [(:older, 1), (:newer, 0)],
    slips: slips_in(3, 52, -1.3),
  }

  expect_weld_for_weld(analyzed(plan, seed: 0))
}

test "two sudden slips don't settle a line that has no landmark" {
  plan = Plan {
    ..even_with_valves(),
    valves: [],
    slips: slips_in(40, 15, -1.0),
    max_origin: each(0.0, 1000.0),
  }

  outcome = analyzed(plan, seed: 0)
  expect_weld_for_weld(outcome)
  expect outcome.needs_warning
}
