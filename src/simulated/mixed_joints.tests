// Lines that mix joints of two lengths, and the missed welds that can look like them.
import ../alignment { Run }
import ./checks { analyzed, expect_weld_for_weld }
import ./surveys { Mix, Plan }

fn mixed(sections: Size, length: F64, share: F64) -> Plan {
  Plan { sections, mix: Mix { length, share }, spread: 0.0, short: 0.0, jitter: 0.005 }
}

test "a mix of joints is matched in full, whichever weld either run misses" {
  set_time_limit(120s)
  plan = Plan { ..mixed(30, each(6.0, 24.0), 0.5), missed: 0.0, max_origin: 0.0 }
  unseen = (each(Run.all), Size(each(0..=30)))
  expect_weld_for_weld(analyzed(Plan { ..plan, unseen: [unseen] }, seed: each(0..3)))
}

test "a mix of joints is a pattern, whatever the odometers say" {
  set_time_limit(120s)
  plan = Plan { ..mixed(100, each(6.0, 18.0, 24.0), each(0.3, 0.5, 0.7)), missed: 0.02 }
  outcome = analyzed(plan, seed: each(0..6))
  expect_weld_for_weld(outcome)
  expect not outcome.needs_warning
}

test "even pipe isn't taken for a mix, though its missed welds would line up" {
  (apart, shift) = (each(6..=10), each(1..=4))
  unseen = List
    .filled_by(55 / apart, at => apart * at + 2)
    .flat_map(at => { [(Run.older, Size(at)), (Run.newer, Size(at + shift))] })

  plan = Plan { sections: 60, spread: 0.0, short: 0.0, missed: 0.0, max_origin: 0.0, unseen }
  outcome = analyzed(plan, seed: 0)
  expect_weld_for_weld(outcome)
  expect outcome.needs_warning
}
