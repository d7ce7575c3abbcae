const start = Moment.from_seconds(1_800_000_000)
const good = Tally { succeeded: 100 }

// Five minutes in which the task never failed, up to `start`.
fn steady() -> Traffic {
  var traffic = Traffic()
  for step in reverse 0..60 { traffic.add(good, start - 5s * step) }
  traffic
}

test "a baseline is the last five minutes" {
  var traffic = steady()
  expect traffic.baseline(2, start) == Tally { succeeded: 6000 }
  traffic.add(good, start + 301s)
  expect traffic.baseline(2, start + 301s) == good
}

test "a task that has gone quiet has no baseline" {
  var traffic = steady()
  traffic.add(Tally {}, start + 10s)
  expect traffic.baseline(2, start + 14s) is not none
  expect traffic.baseline(2, start + 15s) is none
}

test "a task that has just begun to fail has no baseline" {
  var traffic = steady()
  traffic.add(Tally { succeeded: 50, failed: 50 }, start + 5s)
  expect traffic.baseline(2, start + 5s) is none
}

test "a fall is more than two failures over the tolerance, however busy the task is" {
  // The last 30 seconds are half of the baseline, so half of their failures are expected anyway.
  (failed, has_baseline) = each((404, true), (405, false))
  var traffic = Traffic()
  traffic.add(Tally { succeeded: 10_000 }, start - 1m)
  traffic.add(Tally { succeeded: 10_000 - failed, failed }, start)
  expect (traffic.baseline(2, start) is not none) == has_baseline
}

test "what was heard before the clock was set back doesn't count" {
  pulse = Pulse { is_healthy: true, measured_at: start, heard_at: start }
  expect condition(pulse, start) is :healthy and condition(pulse, start - 1h) is :silent
  expect pulse.supersedes(start, start) and not pulse.supersedes(start - 1h, start - 1h)
  expect steady().baseline(2, start - 1h) is none
}
