// Stretches of time, and the gaps between them.

// It includes `starts` but not `ends`, and is empty if they're out of order.
pub data Interval { starts: Moment, ends: Moment }

pub spec fn Interval.has(self, moment: Moment) -> Bool { @starts <= moment < @ends }

pub spec fn is_in_any(intervals: [Interval], moment: Moment) -> Bool {
  any interval in intervals { interval.has(moment) }
}

pub fn add_all(edit intervals: List<Interval>, more: [Interval]) {
  claim intervals == old intervals + more
  claim every moment: Moment {
    is_in_any(intervals, moment) == (is_in_any(old intervals, moment) or is_in_any(more, moment))
  }

  intervals.extend(more)
}

// The parts of `whole` that aren't `taken`, in order. Each is as long as it can be.
pub fn gaps(taken: [Interval], whole: Interval) -> List<Interval> {
  claim every moment: Moment {
    is_in_any(result, moment) == (whole.has(moment) and not is_in_any(taken, moment))
  }

  claim every gap in result { gap.starts < gap.ends }
  claim every i in 0..result.size {
    every j in 0..i { result[j].ends < result[i].starts }
  }

  var inside = taken.filter(it => max(it.starts, whole.starts) < min(it.ends, whole.ends))
  inside.sort_by_int(it => it.starts.micros())

  var found = List<Interval>(), starts = whole.starts
  for done, next in inside {
    invariant whole.starts <= starts and every i in 0..done { inside[i].ends <= starts }
    invariant every gap in found {
      whole.starts <= gap.starts < gap.ends <= whole.ends and gap.ends < starts
    }

    invariant every gap in found {
      every it in inside { it.ends <= gap.starts or gap.ends <= it.starts }
    }

    invariant every moment: Moment {
      if whole.starts <= moment < starts { is_in_any(found, moment) or is_in_any(taken, moment) }
    }

    if starts < next.starts { found.push(Interval { starts, ends: next.starts }) }
    starts = max(starts, next.ends)
  }

  if starts < whole.ends { found.push(Interval { starts, ends: whole.ends }) }
  found
}

// A stretch of this length from `starts` is within `whole`, and none of it is taken.
pub spec fn fits(taken: [Interval], whole: Interval, starts: Moment, length: Duration) -> Bool {
  whole.starts <= starts and whole.ends - starts >= length and every moment: Moment {
    if starts <= moment and moment - starts < length { not is_in_any(taken, moment) }
  }
}

pub fn first_fit(taken: [Interval], whole: Interval, length: Duration) -> Moment? {
  require length > 0s
  claim if result is some(first) { fits(taken, whole, first, length) }
  claim every starts: Moment {
    if fits(taken, whole, starts, length) { result is some(first) and first <= starts }
  }

  gaps(taken, whole).first_where(gap => gap.ends - gap.starts >= length)?.starts
}
