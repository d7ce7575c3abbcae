// The dates on which a task must be left alone, such as the last days for filing a return.
import time
import tzdata
import zone { Zone }

// Whole days in the task's time zone, from `first` through `last`. They begin at `starts`, and
// `ends` is the first moment after them.
pub data ProtectedDates { first: time.Date, last: time.Date, starts: Moment, ends: Moment }

// It starts when the zone's calendar first reaches `first`, and ends when that first passes `last`.
// The zone library makes no promise about the calendar's first and last years.
pub spec fn ProtectedDates.is_right_in(self, time_zone: Zone) -> Bool {
  opaque
  (if 0 < @first.year < 9999 { is_first_moment(time_zone, @starts, @first.day_number()) })
    and (if 0 < @last.year < 9998 { is_first_moment(time_zone, @ends, @last.day_number() + 1) })
}

pub spec fn are_right(periods: [ProtectedDates], zone_name: Str) -> Bool {
  tzdata.load(zone_name) is some(time_zone)
    and every period in periods { period.is_right_in(time_zone) }
}

spec fn is_first_moment(time_zone: Zone, moment: Moment, day: Int) -> Bool {
  time_zone.to_local(moment).date.day_number() >= day and every earlier: Moment {
    if earlier < moment { time_zone.to_local(earlier).date.day_number() < day }
  }
}

// Returns none if the dates are out of order.
pub fn protect(first: time.Date, last: time.Date, time_zone: Zone) -> ProtectedDates? {
  claim (result is none) == (last < first)
  claim if result is some(period) {
    period.first == first and period.last == last and period.is_right_in(time_zone)
  }

  if last < first { return none }

  // The calendar ends with the year 9999.
  ends = last.plus_days(1).map(next => time_zone.start_of_day(next))
    else (time_zone.start_of_day(last) + 24h)
  ProtectedDates { first, last, starts: time_zone.start_of_day(first), ends }
}

// Whether any of the time from `starts` up to `ends` is protected.
pub fn is_protected(periods: [ProtectedDates], starts: Moment, ends: Moment) -> Bool {
  claim if not result {
    every period in periods {
      every moment: Moment {
        not (starts <= moment < ends and period.starts <= moment < period.ends)
      }
    }
  }

  periods.any(period => period.starts < ends and starts < period.ends)
}
