// The dates on which a task must be left alone, such as the last days for filing a return.
import time
import zone { Zone }

// Whole days in the task's time zone, from `first` through `last`. They begin at `starts`, and
// `ends` is the first moment after them.
pub data ProtectedDates { first: time.Date, last: time.Date, starts: Moment, ends: Moment }

// Returns none if the dates are out of order.
pub fn protect(first: time.Date, last: time.Date, time_zone: Zone) -> ProtectedDates? {
  if last < first { return none }

  // The calendar ends with the year 9999.
  ends = last.plus_days(1).map(next => time_zone.start_of_day(next))
    else (time_zone.start_of_day(last) + 24h)
  ProtectedDates { first, last, starts: time_zone.start_of_day(first), ends }
}

// Whether any of the time from `starts` up to `ends` is protected.
pub fn is_protected(periods: [ProtectedDates], starts: Moment, ends: Moment) -> Bool {
  claim if not result {
    every period in periods {
      every moment: Moment {
        not (starts <= moment < ends and period.starts <= moment < period.ends)
      }
    }
  }

  periods.any(period => period.starts < ends and starts < period.ends)
}
