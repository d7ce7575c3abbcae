// The weekly hours in which a component or a task may be drilled, by the wall clock of one zone.
import tzdata
import zone { OffsetSeconds, Zone }
import ./intervals { Interval, is_in_any }

const minutes_per_day = 1_440
const seconds_per_day = 86_400

pub type Weekday = mon | tue | wed | thu | fri | sat | sun

// Days are numbered from 1970-01-01, which was a Thursday.
fn weekday(day: Int) -> Weekday { Weekday.all[(day + 3).floor_mod(7)] }

pub type Minutes = Int where 0 <= it <= minutes_per_day

// A time of day, from 00:00 to 24:00.
pub data ClockTime { minutes: Minutes }

pub ClockTime is Shown {
  fn text(self) -> Text {
    "{(@minutes / 60).zero_pad(2)}:{(@minutes % 60).zero_pad(2)}"
  }
}

pub ClockTime is FromText {
  misfit = "must be a time from 00:00 to 24:00"

  fn read(text: Str) -> ClockTime? {
    if text.size != 5 or text[2] != ':' { return none }
    hour = try u8.of(try text.bytes[..2].to_u64())
    minute = try u8.of(try text.bytes[3..].to_u64())
    if minute >= 60 { return none }
    ClockTime { minutes: try Minutes.of(Int(hour) * 60 + minute) }
  }
}

pub type Days = List<Weekday>
  where 1 <= it.size <= 7 and not has_repeat(it), "must have 1 to 7 different days"

fn has_repeat(days: [Weekday]) -> Bool { days.any(day => days.count(other => other == day) > 1) }

// It opens on each of its days. If `to` is before `from`, it closes on the day after.
pub data Window { days: Days, from: ClockTime, to: ClockTime }
  where from.minutes < minutes_per_day and from != to,
    "must open before 24:00, and close at another time"

pub type Windows = List<Window> where 1 <= it.size <= 20, "must have 1 to 20 windows"

pub data Hours { time_zone: Text, windows: Windows }

// Here and below, `offset` is how far the wall clock is ahead of UTC.
fn day_of(moment: Moment, offset: OffsetSeconds) -> Int {
  (moment.seconds() + offset).floor_div(seconds_per_day)
}

// The clock shows a time in the window, supposing that it opens on this day.
spec fn Window.is_open_from(self, day: Int, moment: Moment, offset: OffsetSeconds) -> Bool {
  today = day_of(moment, offset)
  minutes = (moment.seconds() + offset).floor_mod(86_400) / 60
  if @from.minutes < @to.minutes {
    return today == day and @from.minutes <= minutes < @to.minutes
  }

  (today == day and @from.minutes <= minutes) or (today == day + 1 and minutes < @to.minutes)
}

spec fn Window.includes(self, moment: Moment, offset: OffsetSeconds) -> Bool {
  opaque
  today = day_of(moment, offset)
  (@days.has(weekday(today)) and @is_open_from(today, moment, offset))
    or (@days.has(weekday(today - 1)) and @is_open_from(today - 1, moment, offset))
}

spec fn shows_window(windows: [Window], time_zone: Zone, moment: Moment) -> Bool {
  any window in windows { window.includes(moment, time_zone.offset_at(moment).seconds) }
}

pub spec fn Hours.include(self, moment: Moment) -> Bool {
  opaque
  tzdata.load(@time_zone) is some(time_zone) and shows_window(@windows, time_zone, moment)
}

// When the window would be open if it opened on this day.
fn Window.on_day(self, day: Int, offset: OffsetSeconds) -> Interval {
  claim every moment: Moment { result.has(moment) == @is_open_from(day, moment, offset) }

  last_day = if @to.minutes < @from.minutes { day + 1 } else { day }
  Interval {
    starts: Moment.from_seconds(day * seconds_per_day + @from.minutes * 60 - offset),
    ends: Moment.from_seconds(last_day * seconds_per_day + @to.minutes * 60 - offset),
  }
}

// These may reach outside `interval`.
fn Window.openings(self, interval: Interval, offset: OffsetSeconds) -> List<Interval> {
  claim every moment: Moment {
    if interval.has(moment) { is_in_any(result, moment) == @includes(moment, offset) }
  }

  first_day = day_of(interval.starts, offset) - 1
  var open = List<Interval>()
  for day in first_day..day_of(interval.ends, offset) + 1 {
    invariant every moment: Moment {
      is_in_any(open, moment) == any earlier in first_day..day {
        @days.has(weekday(earlier)) and @is_open_from(earlier, moment, offset)
      }
    }

    if @days.has(weekday(day)) { open.push(@on_day(day, offset)) }
  }

  open
}

// The parts of `interval` that are in no window, if the offset stays the same throughout.
fn closures_at(windows: [Window], interval: Interval, offset: OffsetSeconds) -> List<Interval> {
  claim every closure in result { closure.starts < closure.ends }
  claim every moment: Moment {
    is_in_any(result, moment)
      == (interval.has(moment) and not any window in windows { window.includes(moment, offset) })
  }

  var open = List<Interval>()
  for done, window in windows {
    invariant every moment: Moment {
      if interval.has(moment) {
        is_in_any(open, moment) == any i in 0..done { windows[i].includes(moment, offset) }
      }
    }

    intervals.add_all(edit open, window.openings(interval, offset))
  }

  intervals.gaps(open, interval)
}

// The parts of `interval` that are outside these hours. It's split wherever the clocks change, so a
// time that they skip is never open, and one that they repeat is open twice.
pub fn Hours.closures(self, interval: Interval) -> List<Interval> {
  claim every closure in result { closure.starts < closure.ends }
  claim every moment: Moment {
    is_in_any(result, moment) == (interval.has(moment) and not @include(moment))
  }

  time_zone = tzdata.load(@time_zone) else panic("only hours in a known zone are saved")
  var closed = List<Interval>(), starts = interval.starts
  while starts < interval.ends {
    invariant interval.starts <= starts and every moment: Moment {
      is_in_any(closed, moment)
        == (interval.has(moment) and moment < starts and not @include(moment))
    }

    ends = min(time_zone.next_change(starts) else interval.ends, interval.ends)
    offset = time_zone.offset_at(starts).seconds
    intervals.add_all(edit closed, closures_at(@windows, Interval { starts, ends }, offset))
    starts = ends
  }

  closed
}

pub spec fn Hours.include_all(self, starts: Moment, ends: Moment) -> Bool {
  tzdata.load(@time_zone) is some(time_zone) and is_always_open(@windows, time_zone, starts, ends)
}

spec fn is_always_open(windows: [Window], time_zone: Zone, starts: Moment, ends: Moment) -> Bool {
  opaque
  every moment: Moment {
    if starts <= moment < ends { shows_window(windows, time_zone, moment) }
  }
}

pub fn Hours.allow(self, starts: Moment, ends: Moment) -> Bool {
  claim result == @include_all(starts, ends)

  closed = @closures(Interval { starts, ends })
  prove closed.is_empty() or is_in_any(closed, closed[0].starts)
  closed.is_empty()
}
