import ./comparison { Pair }

test "a rate is rounded up, and is never below the minimum" {
  expect Outlook { years: 7 }.rate(34) == 4.86
  expect Outlook { years: 3 }.rate(70) == 23.34
  expect Outlook { years: 5 }.rate(45) == 9
  expect Outlook { years: 5 }.rate(each(-100, 0, 2.49, 2.5)) == 0.5
  expect Outlook { years: 5 }.rate(2.51) == 0.51
  expect Outlook { years: 0.01 }.rate(100) == 10_000
}

test "years left are rounded down, and are never below zero" {
  outlook = Outlook { years: 3 }
  expect outlook.years_left(:newer, 67.46, 0.5) == 5
  expect outlook.years_left(:newer, 67.45, 0.5) == 5.1
  expect outlook.years_left(:newer, each(69.96, 70, 100), 0.5) == 0
  expect Outlook { years: 3, limit: 100, sizing: 0 }.years_left(:newer, 0, 0.01) == 10_000
}

test "an older defect has been growing since the older run" {
  expect Outlook { years: 7 }.years_left(:older, 66, 0.5) == 1
  expect Outlook { years: 9 }.years_left(:older, 66, 0.5) == 0

  // 8.06 less 2.55 is 5.51. To round before subtracting would give 5.4.
  expect Outlook { years: 2.55 }.years_left(:older, 65.97, 0.5) == 5.5
}

test "a pit is due if its rounded years left are at most the horizon" {
  expect Outlook { years: 1, horizon: each(5, 5.09) }.is_due(5)
  expect not Outlook { years: 1, horizon: 5.09 }.is_due(5.1)
  expect Outlook { years: 1, horizon: 0 }.is_due(0)
}

fn defect_of(depth: Depth) -> Defect { Defect { id: "", distance: 0, clock: 0, depth } }

fn due_singles(single: Single, depth: Depth) -> List<(Percent, YearsLeft)> {
  defects = [defect_of(depth)]
  results = Results { paired: [], new: [], unmatched: [single] }
  due(defects, defects, results, Outlook { years: 5 }).map(pit => (pit.rate, pit.years_left))
}

test "a pair is one pit, the newer defect" {
  pair = Pair { older: 0, newer: 1, depth_change: 34 }
  results = Results { paired: [pair], new: [], unmatched: [] }
  expect due([defect_of(18)], [defect_of(1), defect_of(52)], results, Outlook { years: 7 })
    == [Pit { run: :newer, defect: 1, reason: none, depth: 52, rate: 4.86, years_left: 3.7 }]
}

test "a newer defect without a pair grew from nothing, whatever the reason" {
  single = Single { run: :newer, defect: 0, reason: each(Reason.all) }
  expect due_singles(single, 35) == [(7, 5)]
  expect due_singles(single, 34) == []
}

test "an older defect without a pair is still there, unless its pipe was replaced" {
  reason: Reason = each(:no_counterpart, :counterpart_taken, :outside_alignment)
  expect due_singles(Single { run: :older, defect: 0, reason }, 67) == [(0.5, 1)]
  expect due_singles(Single { run: :older, defect: 0, reason }, 64) == []
  expect due_singles(Single { run: :older, defect: 0, reason: :replaced_pipe }, 100) == []
}
