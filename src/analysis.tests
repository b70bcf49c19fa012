import ./tally { Defect, Distance, Metres, Weld }
import ./simulated/checks { analyzed, expect_weld_for_weld, shifted_welds }
import ./simulated/surveys { MissedPercent, Plan, Repair, SectionNumber, SuddenSlip, simulate_runs }

// A repair whose new welds were all missed leaves no trace, so it has to come from the records.
fn untraced(repairs: [Repair], newer: Tally) -> List<Span> {
  repairs.filter_map(repair => {
    at = try newer.welds.find_where(weld => weld.id == "W{repair.at}")
    if newer.welds[at + 1].id.starts_with("N") { return none }
    Span { start: newer.welds[at].distance, end: newer.welds[at + 1].distance }
  })
}

test "finds the true pairs on a simulated line, and none in replaced pipe" {
  repairs: List<Repair> = [
    Repair { at: 50, removed: 1 },
    Repair { at: 150, removed: 2 },
    Repair { at: 300, removed: 25 },
    Repair { at: 450, removed: 4, extra: 80.0 },
  ]
  (older, newer) = simulate_runs(Plan { sections: 600, repairs, pits: 400 }, seed: each(0..10))
  results = analyze(older, newer, Settings { repairs: untraced(repairs, newer) }).results
  for pair in results.paired {
    expect older.defects[pair.older].id == newer.defects[pair.newer].id
    expect pair.depth_change == surveys.growth
  }

  lasting = newer.defects.count(defect => defect.id.starts_with("P"))
  expect results.paired.size * 100 >= lasting * 97
}

fn tally_from(welds: [Distance], defects: [Defect]) -> Tally {
  Tally {
    welds: Set.of(welds).keys().sorted().map(distance => Weld { id: "", distance }),
    valves: [],
    defects: defects.sorted_by(defect => defect.distance),
  }
}

test "any tallies and settings keep the welds in order" (
  in_both: List<Distance>,
  only_older: List<Distance>,
  only_newer: List<Distance>,
  defects: List<Defect>,
  settings: Settings,
) {
  older = tally_from(in_both + only_older, defects)
  newer = tally_from(in_both + only_newer, defects)

  // Drawn pairs would nearly always be refused, before any welds were matched.
  outcome = analyze(older, newer, Settings { ..settings, pairs: [] }) catch NoAlignment(_) {
    return
  }

  matches = outcome.alignment.matches
  for at in 1..matches.size {
    expect matches[at - 1].older < matches[at].older and matches[at - 1].newer < matches[at].newer
  }
}

test "a run compared with itself pairs everything, and nothing has grown" (
  lengths: List<u16>,
  position: u32,
) {
  var welds: List<Distance> = [0, 12]
  for length in lengths {
    welds.push(welds[welds.size - 1] + Metres.units(Int(length) + 1))
  }

  distance = Metres.units(Int(position) % (welds[welds.size - 1].units + 1))
  run = tally_from(welds, [Defect { id: "", distance, clock: 0, depth: 10 }])
  outcome = analyze(run, run, Settings {})
  expect outcome.alignment.matches.size == welds.size
  expect outcome.results.paired.map(pair => pair.depth_change) == [0]
}

type Landmark = valve | short_section | neither

// Pipe cut to one length, as two tools might see it. The scatter is in millimetres.
data EvenLine { seed: u16, extra_sections: u8, scatter: Scatter, missed_percent: MissedPercent }
type Scatter = Int where 0 <= it <= 40

fn EvenLine.plan(self) -> Plan {
  Plan {
    sections: 40 + Int(@extra_sections),
    spread: 0.0,
    short: 0.0,
    jitter: F64(@scatter) / 1000.0,
    missed: F64(@missed_percent) / 100.0,
  }
}

test "unchanged even pipe is matched weld for weld, whichever welds are missed" (
  line: EvenLine,
  landmark: Landmark,
  place: u16,
) {
  even = line.plan()
  section = Int(place) % even.sections
  plan = match landmark {
    :valve => Plan { ..even, valves: [section] }
    :short_section => Plan { ..even, lengths: [(section, 5.0)] }
    :neither => Plan { ..even, max_origin: 3.0 }
  }

  (older, newer) = simulate_runs(plan, Int(line.seed))

  // A run has seen a section only if it has the welds at both its ends.
  ends = ["W{section}", "W{section + 1}"]
  is_seen = (older.welds + newer.welds).count(weld => ends.has(weld.id)) == 4
  if landmark is not :neither and not is_seen { return }

  outcome = analyze(older, newer, Settings {})
  expect_weld_for_weld(outcome)

  // Scatter can put a short section's two readings beyond the tolerance, and then it's a repair.
  if landmark is :short_section
      and not Odometry {}.lengths_agree(length_of(older, ends[0]), length_of(newer, ends[0])) {
    return
  }

  expect outcome.is_convincing == (landmark is not :neither)
}

fn length_of(run: Tally, first_weld: Str) -> Metres {
  at = run.welds.find_where(weld => weld.id == first_weld) else panic("the weld was missed")
  run.welds[at + 1].distance - run.welds[at].distance
}

fn expect_two_repairs(line: EvenLine) {
  repairs: List<Repair> = [Repair { at: 12, removed: 2 }, Repair { at: 24, removed: 3 }]
  plan = Plan { ..line.plan(), missed: 0.0, valves: [35], repairs }
  (older, newer) = simulate_runs(plan, Int(line.seed))
  outcome = analyze(older, newer, Settings {})
  expect_weld_for_weld(outcome)
  expect outcome.alignment.stretches.count(stretch => stretch.is_replaced) == 2
}

test "even pipe is followed past repairs, which alone are called replaced" (line: EvenLine) {
  expect_two_repairs(line)
}

test "even pipe that reads a little rough by chance is still followed" {
  expect_two_repairs(EvenLine { seed: 6, extra_sections: 206, scatter: 10, missed_percent: 0 })
  expect_two_repairs(EvenLine { seed: 44913, extra_sections: 98, scatter: 8, missed_percent: 0 })
}

test "a landmark settles even pipe beyond a change of length" {
  // With these changes the new pipe can't end in a 12 m piece, which would pass for the original.
  plan = Plan {
    sections: 150,
    spread: 0.0,
    short: 0.0,
    missed: 0.05,
    valves: [10, 140],
    repairs: [Repair { at: 70, removed: 2, extra: each(-13.0, 12.0, 35.0) }],
    max_origin: 100.0,
  }

  (older, newer) = simulate_runs(plan, seed: each(0..4))
  outcome = analyze(older, newer, Settings {})
  expect_weld_for_weld(outcome)
  expect outcome.is_convincing
}

test "scatter that agrees by luck for part of a line isn't a pattern" {
  line = EvenLine { seed: 8, extra_sections: 66, scatter: 16, missed_percent: 8 }
  (older, newer) = simulate_runs(Plan { ..line.plan(), lengths: [(8, 5.0)] }, seed: 8)
  expect_weld_for_weld(analyze(older, newer, Settings {}))
}

// A new weld can't be told from an old one that was this close to the same place.
const coincidence = 0.2

// Expects no match in new pipe but by coincidence, and without one, no pair there.
fn expect_new_pipe_apart(plan: Plan, seed: Int) {
  (older, newer) = simulate_runs(plan, seed)
  (before, after) = surveys.true_positions(plan, seed)
  outcome = analyze(older, newer, Settings {})
  ids = outcome.alignment.matches.map(
    pair => (older.welds[pair.older].id, newer.welds[pair.newer].id)
  )
  mistaken = ids.filter(((old_id, new_id)) => old_id != new_id)
  for (old_id, new_id) in mistaken {
    moved = (after.get(new_id) else panic("no such weld"))
      - (before.get(old_id) else panic("no such weld"))
    expect min(moved.abs(), (moved - plan.repairs[0].extra).abs()) < coincidence
  }

  in_new_pipe = outcome.results.paired.count(pair => newer.defects[pair.newer].id.starts_with("N"))
  expect in_new_pipe == 0 or not mistaken.is_empty()
  original = newer.welds.count(weld => weld.id.starts_with("W"))
  expect ids.size * 100 >= original * 80
}

test "new pipe isn't matched in a long replacement, whichever of its welds are missed" {
  set_time_limit(120s)
  repairs: List<Repair> = [Repair { at: 30, removed: 60, extra: each(0.0, 17.0) }]
  plan = Plan { sections: 120, missed: 0.03, repairs, pits: 300 }
  expect_new_pipe_apart(plan, seed: each(0..15))
}

// A weld has moved if it's out by six times the line's usual difference. On these short lines that
// may come to 17 cm, and the scatter of the weld's own readings may hide a few more.
const clearly_moved = 0.25

type Joints = Size where 2 <= it <= 4

test "no pit is paired beside a new weld that's clear of the old ones" (
  seed: u16,
  at: SectionNumber,
  removed: Joints,
  is_even: Bool,
) {
  set_time_limit(120s)
  plan = Plan {
    sections: 80,
    spread: if is_even { 0.0 } else { 0.25 },
    short: 0.0,
    missed: 0.0,
    valves: [3],
    repairs: [Repair { at: at + 8, removed, pieces: :one_for_one }],
    pits: 300,
  }

  (before, after) = surveys.true_positions(plan, Int(seed))
  outcome = analyzed(plan, Int(seed))
  welds = outcome.newer.welds
  for number, weld in welds {
    place = after.get(weld.id) else panic("no such weld")
    if before.any((_, other) => (other - place).abs() < clearly_moved) { continue }
    expect not outcome.results.paired.any(pair => {
      distance = outcome.newer.defects[pair.newer].distance
      welds[number - 1].distance < distance < welds[number + 1].distance
    })
  }
}

// 100 sections of 12 m, whose odometers start together.
fn even_with_valves() -> Plan {
  Plan { sections: 100, spread: 0.0, short: 0.0, missed: 0.0, max_origin: 0.0, valves: [70, 95] }
}

test "missing different ends of a short section doesn't shift the pipe beyond a repair" {
  ends = each((18, 19), (19, 18))
  plan = Plan {
    ..even_with_valves(),
    lengths: [(18, 4.6)],
    unseen: [(:older, ends.0), (:newer, ends.1)],
    repairs: [Repair { at: 31, removed: 11 }],
  }

  outcome = analyzed(plan, seed: each(0..3))
  expect_weld_for_weld(outcome)
  expect outcome.is_convincing
}

fn slips_in(older: Size, newer: Size, metres: F64) -> List<SuddenSlip> {
  [
    SuddenSlip { run: :older, section: older, metres },
    SuddenSlip { run: :newer, section: newer, metres },
  ]
}

test "two sudden slips aren't one odd section" {
  outcome = analyzed(Plan { ..even_with_valves(), slips: slips_in(40, 15, -1.0) }, seed: each(0..3))
  expect_weld_for_weld(outcome)
  expect outcome.is_convincing
}

test "pipe between two large slips isn't taken for a repair" {
  plan = Plan {
    ..even_with_valves(),
    lengths: [(0, 4.6)],
    unseen: [(:older, 1), (:newer, 0)],
    slips: slips_in(3, 52, -1.3),
  }

  expect_weld_for_weld(analyzed(plan, seed: 0))
}

test "two sudden slips don't settle a line that has no landmark" {
  plan = Plan {
    ..even_with_valves(),
    valves: [],
    slips: slips_in(40, 15, -1.0),
    max_origin: each(0.0, 1000.0),
  }

  outcome = analyzed(plan, seed: 0)
  expect_weld_for_weld(outcome)
  expect not outcome.is_convincing
}

test "even pipe that's guessed beyond a change of length gets the warning" {
  repairs: List<Repair> = [Repair { at: 60, removed: 2, extra: 17.0 }]
  plan = Plan { ..even_with_valves(), valves: [10, 30, 50], repairs }
  expect_weld_for_weld(analyzed(plan, seed: 0))
  expect not analyzed(plan, seed: 0).is_convincing
  expect analyzed(Plan { ..plan, valves: [10, 30, 50, 90] }, seed: 0).is_convincing
}

test "even pipe is aligned to both its ends, however a repair that changes its length is cut" {
  set_time_limit(120s)
  plan = Plan {
    ..even_with_valves(),
    valves: [each(5, 90)],
    repairs: [Repair { at: each(25, 70), removed: 4, extra: each(-7.0, 5.0, 20.0) }],
  }

  // A guess may be a few sections out.
  matches = analyzed(plan, seed: each(0..12)).alignment.matches
  expect matches[0].older <= 5 and matches[matches.size - 1].older >= 95
}

type SlipTenths = Int where -20 <= it <= 10
type MissedEnds = neither | both_start | older_start | older_end

test "no slips, missed welds or repair shift even pipe without a warning" (
  seed: u16,
  missed_percent: MissedPercent,
  slipped: (SectionNumber, SectionNumber),
  tenths: SlipTenths,
  short: SectionNumber,
  missed_ends: MissedEnds,
  is_repaired: Bool,
) {
  set_time_limit(120s)

  // The repair takes sections 31 to 41, so the others step over them.
  [in_older, in_newer, odd] = [slipped.0, slipped.1, short].map(at => if at < 30 {
    at
  } else {
    at + 13
  }) else panic("three sections")

  plan = Plan {
    ..even_with_valves(),
    valves: [76, 95],
    missed: F64(missed_percent) / 200.0,
    lengths: [(odd, 4.6)],
    unseen: match missed_ends {
      :neither => []
      :both_start => [(:older, odd), (:newer, odd)]
      :older_start => [(:older, odd), (:newer, odd + 1)]
      :older_end => [(:older, odd + 1), (:newer, odd)]
    },
    slips: slips_in(in_older, in_newer, F64(tenths) / 10.0),
    repairs: if is_repaired { [Repair { at: 31, removed: 11 }] } else { [] },
  }

  outcome = analyzed(plan, Int(seed))
  expect shifted_welds(outcome) == 0 or not outcome.is_convincing
}

type ExtraSections = Int where -2 <= it <= 2

test "no repairs shift even pipe without a warning, whatever they do to its length" (
  seed: u16,
  first_extra: ExtraSections,
  second_extra: ExtraSections,
  has_valves_before: Bool,
  has_valves_after: Bool,
) {
  set_time_limit(120s)

  // Nothing shows changes that cancel.
  if first_extra != 0 and first_extra + second_extra == 0 { return }
  before: List<Size> = if has_valves_before { [2, 9, 13, 22] } else { [] }
  after: List<Size> = if has_valves_after { [75, 80, 91, 97] } else { [] }
  plan = Plan {
    ..even_with_valves(),
    valves: before + after,
    repairs: [
      Repair { at: 30, removed: 4, extra: 12.0 * F64(first_extra) },
      Repair { at: 60, removed: 4, extra: 12.0 * F64(second_extra) },
    ],
  }

  outcome = analyzed(plan, Int(seed))
  expect shifted_welds(outcome) == 0 or not outcome.is_convincing
  if first_extra == 0 and second_extra == 0 {
    expect_weld_for_weld(outcome)
    expect outcome.is_convincing == (has_valves_before or has_valves_after)
  }
}

test "missed welds don't shift pipe that has a pattern" (seed: u16, missed_percent: MissedPercent) {
  set_time_limit(120s)
  outcome = analyzed(Plan { sections: 60, missed: F64(missed_percent) / 100.0 }, Int(seed))
  expect shifted_welds(outcome) == 0
  expect outcome.is_convincing
}
