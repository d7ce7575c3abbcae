import ./drill { Verdict }

const start = Moment.from_seconds(1_800_000_000)
const good = Tally { succeeded: 100 }

// A drill on db/a. The renew task is reported by web/a. All were last heard at `heard_at`.
fn begin(length: Duration = 60s, heard_at: Moment = start) -> Monitor {
  baseline = Baseline { before: good, tolerance: 2, heard_at }
  baselines = Map<Name, Baseline>.of_pairs([("renew", baseline)])
  servers = Map<ServerId, Moment>.of_pairs([(("db", "a"), heard_at), (("web", "a"), heard_at)])
  var monitor = Monitor("d1", ("db", "a"), servers, baselines, start, start + length)
  _ = monitor.renew(start)
  monitor
}

fn from_target() -> Report {
  Report { server: ("db", "a"), is_healthy: true, measured_at: start, drill: "d1" }
}

fn from_web(tally: Tally) -> Report {
  Report {
    server: ("web", "a"),
    is_healthy: true,
    measured_at: start,
    tasks: Map.of_pairs([("renew", tally)]),
  }
}

// Hears the report as soon as it's made.
fn Monitor.hear_fresh(edit self, report: Report, now: Moment) {
  @hear(Report { ..report, measured_at: now }, now)
}

// Hears these reports and renews the lease every 5 seconds, from `first` through `last`.
fn Monitor.repeat(edit self, reports: [Report], last: Int, first: Int = 5) {
  for second in first..=last by 5 {
    now = start + 1s * second
    for report in reports { @hear_fresh(Report { ..report, since: now - 5s }, now) }
    _ = @renew(now)
  }
}

fn Monitor.verdict_at(self, now: Moment) -> Verdict { @final_comparisons(now)[0].verdict }

test "a drill's lease runs out at its end, and it's complete after the next reports" {
  var monitor = begin()
  expect monitor.lease(start) == 10s
  monitor.repeat([from_target(), from_web(good)], 55)
  expect monitor.lease(start + 57s) == 3s
  expect monitor.lease(start + 60s) is none and monitor.ending(start + 60s) is none

  monitor.hear_fresh(Report { ..from_target(), drill: none }, start + 61s)
  expect monitor.verdict_at(start + 61s) is :inconclusive
  monitor.hear_fresh(from_web(good), start + 61s)
  expect monitor.ending(start + 61s) == :completed and monitor.verdict_at(start + 61s) is :held_up
}

test "a late collapse isn't hidden by a good start, even if it's reported after the end" {
  var monitor = begin(300s)
  monitor.repeat([from_target(), from_web(good)], 295)
  now = start + each(299s, 302s)
  monitor.hear_fresh(from_web(Tally { succeeded: 70, failed: 30 }), now)
  expect monitor.ending(now) == :task_suffered and monitor.verdict_at(now) is :suffered
}

test "fourteen failures in two reports end a drill, whenever they come" {
  second = each(135, 140, 145)
  var monitor = begin(300s)
  monitor.repeat([from_target(), from_web(good)], second - 5)
  for (at, failed) in [(second, 8), (second + 5, 6)] {
    monitor.repeat(
      [from_target(), from_web(Tally { succeeded: 100 - failed, failed })],
      at,
      first: at,
    )
  }

  expect monitor.ending(start + 1s * (second + 5)) == :task_suffered
}

type Gap = Int where 0 <= it <= 9
type Failures = Int where 0 <= it <= 12
type Steps = List<(Gap, Failures)> where it.size <= 25

test "a drill ends just when the last 15 seconds have too many failures" (steps: Steps) {
  // So good a start keeps the whole drill within its tolerance.
  var monitor = begin(300s), second = 20, heard: List<(Int, Int)> = [(10, 0), (15, 0), (20, 0)]
  monitor.repeat([from_target(), from_web(Tally { succeeded: 100_000 })], 5)
  monitor.repeat([from_target(), from_web(good)], 20, first: 10)
  for (gap, failed) in steps {
    second += gap
    heard.push((second, failed))
    tally = Tally { succeeded: 100 - failed, failed }
    monitor.repeat([from_target(), from_web(tally)], second, first: second)

    recent = heard.filter(((at, _)) => at > second - 15)
    expected = F64(2 * recent.size)
    margin = max(3.0 * expected.sqrt(), 2.0)
    is_too_many = F64(recent.sum(((_, count)) => count)) > expected + margin
    expect (monitor.ending(start + 1s * second) == :task_suffered) == is_too_many
    if is_too_many { break }
  }
}

test "a trickle of failures adds up" {
  var monitor = begin()
  for second in [1, 14, 15, 29, 30] {
    tally = if [1, 15, 30].has(second) { Tally { failed: 1 } } else { Tally { succeeded: 1 } }
    for report in [from_target(), from_web(tally)] {
      monitor.hear_fresh(report, start + 1s * second)
    }
  }

  expect monitor.ending(start + 30s) == :task_suffered
}

test "an unhealthy server ends it, even one that was silent at the start" {
  var monitor = begin()
  monitor.hear_fresh(
    Report { server: ("web", each("a", "b")), is_healthy: false, measured_at: start },
    start + 1s,
  )
  expect monitor.ending(start + 1s) == :server_unhealthy and monitor.lease(start + 1s) is none
}

test "it ends after 15 seconds without a server, a task's attempts or the target's confirmation" {
  reports: List<List<Report>> = [
    [from_web(good)],
    [from_target(), Report { ..from_web(good), server: ("web", "b") }],
    [from_target(), from_web(Tally {})],
    [Report { ..from_target(), drill: none }, from_web(good)],
    [Report { ..from_target(), drill: "d0" }, from_web(good)],
  ]

  var monitor = begin()
  monitor.repeat(reports[each(0..5)], 10)
  expect monitor.lease(start + 14s) == 1s
  expect monitor.ending(start + 15s) == :reports_missing

  // Reports that come too late don't bring it back.
  for report in [from_target(), from_web(good)] { monitor.hear_fresh(report, start + 15s) }
  expect monitor.ending(start + 15s) == :reports_missing
}

test "the first lease ends when reports would be missing, but the target has 15 seconds to confirm" {
  var monitor = begin(heard_at: start - 12s)
  expect monitor.leased_until == start + 3s
  monitor.repeat([Report { ..from_target(), drill: none }, from_web(good)], 10, first: 0)
  expect monitor.ending(start + 14s) is none and monitor.ending(start + 15s) == :reports_missing
}

test "too few attempts prove nothing, however many come afterward" {
  var monitor = begin()
  monitor.repeat([from_target(), from_web(Tally { succeeded: 1 })], 60)
  for report in [from_target(), from_web(good)] { monitor.hear_fresh(report, start + 61s) }
  expect monitor.ending(start + 61s) == :completed
  expect monitor.verdict_at(start + 61s) is :inconclusive
}

test "one report without the fault makes a drill partial, except in its first or last second" {
  (at, ending) = each(
    (999ms, Ending.completed),
    (1s, Ending.partial),
    (59s, Ending.partial),
    (59001ms, Ending.completed),
  )
  denial = Report { ..from_target(), drill: each(none, some("d0")) }
  var monitor = begin()
  if at < 5s { monitor.hear_fresh(denial, start + at) }
  monitor.repeat([from_target(), from_web(good)], 55)
  if at > 55s { monitor.hear_fresh(denial, start + at) }
  monitor.repeat([from_target(), from_web(good)], 65, first: 60)
  expect monitor.ending(start + 65s) == ending
  expect (monitor.verdict_at(start + 65s) is :held_up) == (ending is :completed)
}

test "a lease has to be renewed by the time that it runs out" {
  (at, ending) = each((10s, Ending.completed), (10001ms, Ending.partial))
  var monitor = begin()
  for report in [from_target(), from_web(good)] { monitor.hear_fresh(report, start + 5s) }
  expect monitor.renew(start + at) is not none
  monitor.repeat([from_target(), from_web(good)], 65, first: 15)
  expect monitor.ending(start + 65s) == ending
}

test "a task needs 20 attempts from reports that lie wholly inside the drill" {
  (since, verdict) = each<(Moment?, Verdict)>(
    (some(start + 1ms), Verdict.held_up),
    (some(start), Verdict.inconclusive),
    (none, Verdict.inconclusive),
  )
  var monitor = begin()
  monitor.hear_fresh(Report { ..from_web(good), since }, start + 1s)
  monitor.repeat([from_target(), from_web(Tally { succeeded: 1 })], 65)
  expect monitor.verdict_at(start + 65s) == verdict
}

// The first and last of these seven reports reach outside the drill, so any of their attempts may
// or may not have met the fault.
test "a task is proven just if it's within its tolerance with and without its first and last reports" {
  (succeeded, failing_rounds) = (each(3, 4, 9, 10, 16, 17, 20), [each(0..=7), each(0..=7)])
  var monitor = begin(32s)
  for round in 1..=7 {
    tally = Tally { succeeded, failed: failing_rounds.count(it => it == round) }
    monitor.repeat([from_target(), from_web(tally)], round * 5, first: round * 5)
  }

  is_within = [(2, 6), (1, 6), (2, 7), (1, 7)].all(((first, last)) => {
    failed = failing_rounds.count(round => first <= round <= last)
    attempts = failed + succeeded * (last - first + 1)
    attempts >= 20 and failed * 100 <= attempts * 2
  })

  expect (monitor.verdict_at(start + 35s) is :held_up) == is_within
}

test "successes from after a drill don't make up for failures in its last seconds" {
  var monitor = begin(32s)
  monitor.repeat([from_target(), from_web(Tally { succeeded: 5 })], 30)
  monitor.repeat([from_web(Tally { failed: 2 })], 35, first: 35)
  monitor.repeat([from_web(good), from_target()], 40, first: 40)
  expect monitor.ending(start + 40s) == :completed
    and monitor.verdict_at(start + 40s) is :inconclusive
}

type FewFailures = Int where 0 <= it <= 4
type ManyFailures = Int where 0 <= it <= 20
type Successes = Int where 0 <= it <= 5_000

// The failures among 100 attempts in each of a drill's six reports.
data Failing { earlier: [FewFailures; 5], last: ManyFailures }

// Runs a drill of 30 seconds. web/a's last report is made at 29.8 seconds. web/b counts nothing in
// the drill, and has only the successes `after` it, in a report that's made and taken at 30.05.
fn verdict_with(failing: Failing, last_arrives_at: Duration, after: Successes) -> Verdict {
  var monitor = begin(30s), reports = List<(Moment, Report)>()
  for round in 0..6 {
    failed: Int = failing.earlier.get(round) else failing.last
    made_at = start + 5s * round + 4.8s
    report = from_web(Tally { succeeded: 100 - failed, failed })
    arrives_at = if round == 5 { start + last_arrives_at } else { made_at }
    reports.push((arrives_at, Report { ..report, measured_at: made_at, since: made_at - 5s }))
  }

  closing = Report { ..from_web(Tally { succeeded: after }), server: ("web", "b") }
  reports.push((start + 30.05s, Report { ..closing, measured_at: start + 30.05s }))
  for (now, report) in reports.sorted_by(it => it.0) {
    monitor.hear(report, now)
    monitor.hear_fresh(from_target(), now)
    _ = monitor.renew(now)
  }

  monitor.repeat([from_web(good)], 35, first: 35)
  monitor.verdict_at(start + 35s)
}

fn expect_same_verdict(failing: Failing, after: Successes) {
  on_time = verdict_with(failing, 29.9s, 0)
  for arrives_at in [29.9s, 30.01s, 30.1s] {
    expect verdict_with(failing, arrives_at, after) == on_time
  }
}

test "neither a late report nor later successes change a verdict" (
  failing: Failing,
  after: Successes,
) {
  expect_same_verdict(failing, after)
}

test "not even if only the drill's last 15 seconds were bad" {
  failing = Failing { earlier: [0; 5], last: 14 }
  expect verdict_with(failing, 29.9s, 0) is :suffered
  expect_same_verdict(failing, 5_000)
}

expect begin().ending(start - 1h) == :interrupted
