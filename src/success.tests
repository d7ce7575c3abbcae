fn tally(succeeded: Count, failed: Count) -> Tally { Tally { succeeded, failed } }

test "a baseline needs 20 attempts, of which 90% succeeded" {
  expect tally(18, 2).is_baseline() and tally(20, 0).is_baseline()
  expect not tally(19, 0).is_baseline() and not tally(899, 101).is_baseline()
}

test "a drill is judged against the task's own earlier rate" {
  before = tally(950, 50)
  expect holds_up(before, tally(930, 70), 2)
  expect not holds_up(before, tally(929, 71), 2)
  expect not suffers(before, tally(928, 72), 2)
  expect suffers(before, tally(927, 73), 2)
  expect suffers(tally(1000, 0), tally(950, 50), 2)
}

test "a quiet task suffers at its third failure, and isn't proven by a few successes" {
  before = tally(20, 0)
  expect not suffers(before, tally(0, 2), 0) and suffers(before, tally(0, 3), 10)
  expect not holds_up(before, tally(19, 0), 2) and holds_up(before, tally(20, 0), 0)
}

test "the largest counts don't overflow" {
  most = 1_000_000_000_000_000
  expect suffers(tally(most, most), tally(0, most), 10)
}
