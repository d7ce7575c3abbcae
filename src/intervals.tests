fn seconds(starts: Int, ends: Int) -> Interval {
  Interval { starts: Moment.from_seconds(starts), ends: Moment.from_seconds(ends) }
}

test "intervals that touch or overlap leave no gap, and an empty one splits none" {
  taken = [seconds(4, 6), seconds(8, 8), seconds(1, 4), seconds(2, 3), seconds(12, 20)]
  expect gaps(taken, seconds(0, 10)) == [seconds(0, 1), seconds(6, 10)]
  expect gaps(taken, seconds(1, 6)).is_empty()
}
