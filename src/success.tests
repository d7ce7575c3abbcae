fn tally(succeeded: Count, failed: Count) -> Tally { Tally { succeeded, failed } }

test "a baseline needs 20 attempts, of which 90% succeeded" {
  expect tally(18, 2).is_baseline() and tally(20, 0).is_baseline()
  expect not tally(19, 0).is_baseline() and not tally(899, 101).is_baseline()
}

test "a drill is judged against the task's own earlier rate" {
  before = tally(950, 50)
  expect holds_up(before, tally(930, 70), 2)
  expect not holds_up(before, tally(929, 71), 2)

  // 70 failures are expected, so the margin is just over 25.
  expect not suffers(before, tally(905, 95), 2)
  expect suffers(before, tally(904, 96), 2)
  expect suffers(tally(1000, 0), tally(950, 50), 2)
}

test "a quiet task suffers at its third failure, and isn't proven by a few successes" {
  before = tally(20, 0)
  expect not suffers(before, tally(0, 2), 0) and suffers(before, tally(0, 3), 10)
  expect not holds_up(before, tally(19, 0), 2) and holds_up(before, tally(20, 0), 0)
}

test "the attempts that prove a task go by the drill's length, and aren't rounded" {
  before = tally(23_000, 1_001)
  expect not is_enough(before, tally(1_200, 0), 60s) and is_enough(before, tally(1_200, 1), 60s)
  expect not is_enough(before, tally(6_000, 0), 300s) and is_enough(before, tally(6_001, 0), 300s)
  expect not is_enough(tally(20, 0), tally(19, 0), 30s)
}

test "the margin is 2 until three times the root is more" {
  // With 0.4 expected, three times the root is 1.9. With 1, it's 3.
  before = tally(1000, 0)
  expect not suffers(before, tally(18, 2), 2) and suffers(before, tally(17, 3), 2)
  expect not suffers(before, tally(46, 4), 2) and suffers(before, tally(45, 5), 2)

  // With 0.02 expected, two failures are far over the root's margin, but not over 2.
  expect not suffers(before, tally(0, 2), 1)
}

type Root = Int where 1 <= it <= 7_000_000
type Hundreds = Int where 1 <= it <= 10_000_000_000_000

fn expect_exact_margin(root: Root, hundreds: Hundreds) {
  // 5% of the attempts are expected to fail, which is the root's square.
  before = tally(97 * hundreds, 3 * hundreds)
  failed = root * root + 3 * root
  succeeded = 20 * root * root - failed
  expect not suffers(before, tally(succeeded, failed), 2)
  expect suffers(before, tally(succeeded - 1, failed + 1), 2)

  // The least change in what's expected tips it.
  expect suffers(before, tally(succeeded - 1, failed), 2)
  expect suffers(tally(before.succeeded + 1, before.failed), tally(succeeded, failed), 2)
}

test "exactly the margin isn't over it, at any count" (root: Root, hundreds: Hundreds) {
  expect_exact_margin(root, hundreds)
}

test "nor at the smallest and largest" {
  expect_exact_margin(each(1, 7_000_000), each(1, 10_000_000_000_000))
}

test "the largest counts don't overflow" {
  most = 1_000_000_000_000_000
  expect not suffers(tally(most, most), tally(most, most), 0)
  expect suffers(tally(most, most), tally(0, most), 10)
}
