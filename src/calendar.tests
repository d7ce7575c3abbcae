import tzdata

fn dates(first: Str, last: Str, zone_name: Str) -> ProtectedDates? {
  protect(
    time.Date.read(first) else panic("not a date"),
    time.Date.read(last) else panic("not a date"),
    tzdata.load(zone_name) else panic("not a zone"),
  )
}

fn at(text: Str) -> Moment { time.parse(text) else panic("not a time") }

test "dates run from local midnight to local midnight, even when the clocks change" {
  expect dates("2027-11-07", "2027-11-07", "America/New_York") is some(day)
    and day.starts == at("2027-11-07T04:00:00Z")
    and day.ends == at("2027-11-08T05:00:00Z")
}

test "a drill may end as the dates begin, or begin as they end" {
  period = dates("2027-04-14", "2027-04-15", "UTC") else panic("they're in order")
  (starts, ends) = (at("2027-04-14T00:00:00Z"), at("2027-04-16T00:00:00Z"))
  expect not is_protected([period], starts - 1m, starts)
  expect is_protected([period], starts - 1m, starts + 1ms)
  expect is_protected([period], ends - 1ms, ends + 1m)
  expect not is_protected([period], ends, ends + 1m)
}

test "the whole calendar can be protected" {
  forever_after = dates("0000-01-01", "9999-12-31", each("Pacific/Kiritimati", "Pacific/Pago_Pago"))
  now = at("2027-03-01T09:00:00Z")
  expect forever_after is some(period) and is_protected([period], now, now + 1m)
}

expect dates("2027-04-15", "2027-04-14", "UTC") is none
