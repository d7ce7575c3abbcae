fn dates(first: Str, last: Str, zone_name: Str) -> ProtectedDates? {
  protect(
    time.Date.read(first) else panic("not a date"),
    time.Date.read(last) else panic("not a date"),
    tzdata.load(zone_name) else panic("not a zone"),
  )
}

fn at(text: Str) -> Moment { time.parse(text) else panic("not a time") }

test "dates run from local midnight to local midnight, even when the clocks change" {
  expect dates("2027-11-07", "2027-11-07", "America/New_York") is some(day)
    and day.starts == at("2027-11-07T04:00:00Z")
    and day.ends == at("2027-11-08T05:00:00Z")
}

test "a drill may end as the dates begin, or begin as they end" {
  period = dates("2027-04-14", "2027-04-15", "UTC") else panic("they're in order")
  (starts, ends) = (at("2027-04-14T00:00:00Z"), at("2027-04-16T00:00:00Z"))
  expect not is_protected([period], starts - 1m, starts)
  expect is_protected([period], starts - 1m, starts + 1ms)
  expect is_protected([period], ends - 1ms, ends + 1m)
  expect not is_protected([period], ends, ends + 1m)
}

test "the whole calendar can be protected" {
  forever_after = dates("0000-01-01", "9999-12-31", each("Pacific/Kiritimati", "Pacific/Pago_Pago"))
  now = at("2027-03-01T09:00:00Z")
  expect forever_after is some(period) and is_protected([period], now, now + 1m)
}

expect dates("2027-04-15", "2027-04-14", "UTC") is none

// A period ends when its zone's calendar first passes its last date. If the clocks were then set
// back past midnight, as Newfoundland's once were, some of that date would be left unprotected.
test "no zone's calendar goes back to an earlier date in this century" {
  for name in tzdata.names() {
    time_zone = tzdata.load(name) else panic("it's listed")
    var moment = at("2027-01-01T00:00:00Z")
    while time_zone.next_change(moment) is some(change) and change < at("2100-01-01T00:00:00Z") {
      expect time_zone.to_local(change - 1ms).date <= time_zone.to_local(change).date
      moment = change
    }
  }
}

test "a date is protected from its first moment to its last, even if its midnight is skipped or repeated" {
  (zone_name, date, starts, ends) = each(
    ("America/Havana", "2028-03-12", "2028-03-12T05:00:00Z", "2028-03-13T04:00:00Z"),
    ("America/Havana", "2027-11-07", "2027-11-07T04:00:00Z", "2027-11-08T05:00:00Z"),
    ("America/Santiago", "2027-04-03", "2027-04-03T03:00:00Z", "2027-04-04T04:00:00Z"),
    ("Pacific/Kiritimati", "2027-12-31", "2027-12-30T10:00:00Z", "2027-12-31T10:00:00Z"),
  )

  expect dates(date, date, zone_name) is some(day)
    and day.starts == at(starts)
    and day.ends == at(ends)
}
