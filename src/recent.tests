const start = Moment.from_seconds(1_800_000_000)

type GapMs = Int where 0 <= it <= 6_000

test "it counts all of the last 14 seconds, and nothing that's 15 old" (gaps: List<GapMs>) {
  var recent = Recent {}, now = start, times = List<Moment>()
  for gap in gaps {
    now += 1ms * gap
    times.push(now)
    recent.add(Tally { failed: 1 }, now)
    expect times.count(at => now - at <= 14s)
      <= recent.total().failed
      <= times.count(at => now - at < 15s)
  }
}

test "a flood of reports is counted in full" {
  var recent = Recent {}
  for at in 0..20_000 { recent.add(Tally { succeeded: 1 }, start + 1ms * at) }
  expect recent.total().succeeded == 15_000
}
