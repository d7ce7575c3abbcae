const start = Moment.from_seconds(1_800_000_000)
const later = start + 10s

test "a bid has to stand for ten seconds, without a break" {
  first = renew(none, 2, start)
  expect not renew(first, 2, start + 9s).wins([], start + 9s)
  expect renew(first, 2, later).wins([], later)
  expect not renew(renew(first, 0, start + 5s), 2, later).wins([], later)
  expect not renew(first, 2, start + 15s).wins([], start + 15s)
}

test "a drill waits for a better one on the same task, but only if that could start" {
  own = renew(renew(none, 2, start), 2, later)
  expect not own.wins([renew(none, 3, later)], later)
  expect own.wins(
    [renew(none, 3, later - 15s), renew(none, 0, later), renew(none, 2, start)],
    later,
  )
}
