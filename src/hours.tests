import time

fn at(text: Str) -> Moment { time.parse("2027-{text}Z") else panic("not a time") }
fn clock(text: Str) -> ClockTime { ClockTime.read(text) else panic("not a time of day") }

fn window(day: Weekday, from: Str, to: Str) -> Window {
  Window { days: [day], from: clock(from), to: clock(to) }
}

test "a time of day reads back as it's written" (minutes: Minutes) {
  expect ClockTime.read("{ClockTime { minutes }}") == ClockTime { minutes }
}

expect ClockTime.read(each("9:00", "09:60", "24:01", "+9:00", "09.00", "09:00:00", "é:00")) is none

test "a window includes its start but not its end, and joins one that it touches" {
  windows: Windows = [window(:sat, "02:00", "03:00"), window(:fri, "22:00", "02:00")]
  hours = Hours { time_zone: "UTC", windows }
  (opens, closes) = (at("01-08T22:00:00"), at("01-09T03:00:00"))
  expect hours.allow(opens, closes)
  expect not hours.allow(opens - 1us, closes) and not hours.allow(opens, closes + 1us)
}

test "a window on Sunday night runs into Monday" {
  hours = Hours { time_zone: "UTC", windows: [window(:sun, "23:00", "01:00")] }
  expect hours.allow(at("01-11T00:59:00"), at("01-11T01:00:00"))
}

test "a drill can't run across a change of the clocks that takes it out of its window" {
  night = Hours { time_zone: "America/New_York", windows: [window(:sun, "01:01", "03:00")] }
  expect night.allow(at("03-14T06:58:00"), at("03-14T07:00:00"))
  expect not night.allow(at("03-14T06:58:00"), at("03-14T07:00:01"))

  // Both of its ends are within the window, but the clocks go back to 01:00 on the way.
  expect not night.allow(at("11-07T05:58:00"), at("11-07T06:03:00"))
}

// A plain model of when a window is open, by the libraries' own calendar.
fn is_open(windows: [Window], wall: zone.LocalTime) -> Bool {
  minutes = wall.time.hour * 60 + wall.time.minute
  today = wall.date.weekday() - 1
  windows.any(it => {
    has_opened = it.days.has(Weekday.all[today]) and minutes >= it.from.minutes
    if it.from.minutes < it.to.minutes { return has_opened and minutes < it.to.minutes }
    has_opened or (it.days.has(Weekday.all[(today + 6) % 7]) and minutes < it.to.minutes)
  })
}

// Their clocks change by an hour, by half of one, at midnight, and by two.
table Place | time_zone: Str {
  new_york  | "America/New_York"
  lord_howe | "Australia/Lord_Howe"
  santiago  | "America/Santiago"
  troll     | "Antarctica/Troll"
}

test "the closures are just the minutes when the wall clock shows no window" (
  windows: Windows,
  place: Place,
  is_second_change: Bool,
) {
  time_zone = tzdata.load(place.time_zone) else panic("not a zone")
  after = at(if is_second_change { "07-01T00:00:00" } else { "01-01T00:00:00" })
  change = time_zone.next_change(after) else panic("its clocks change twice a year")
  week = Interval { starts: change - 84h, ends: change + 84h }
  closed = Hours { time_zone: place.time_zone, windows }.closures(week)
  for minute in 0..7 * 1_440 {
    moment = week.starts + 1m * minute
    is_closed = closed.any(it => it.starts <= moment < it.ends)
    expect is_closed != is_open(windows, time_zone.to_local(moment))
  }
}
