// Counts one task's attempts during a drill, and judges them against its baseline.
//
// A report covers the time since its agent's last one, so it may reach outside the drill, and
// nothing shows which of its attempts met the fault. Such a report can keep a task from being
// proven, but can't prove it.
import ./catalog { Tolerance }
import ./drill { Ending, Verdict }
import ./recent { Recent }
import ./success { Tally, is_sum }

// How a task stood as its drill began. `heard_at` is when an attempt was last reported.
pub data Baseline { before: Tally, tolerance: Tolerance, heard_at: Moment }

// Which time a report's attempts are from, compared with the drill's.
pub type Span =
  | across_start  // Some may be from before the drill.
  | inside        // They're all from within it, whatever the agent's clock says.
  | late          // They were measured within it, but arrived after it.
  | across_end    // Some may be from after it.
  | past_end      // They're all from after it.

data Attempts {
  // Those of each Span, so none is in two of these. `fail_too_often` and `hold_up` each read all
  // four, but only `inside` can show that a task had enough attempts.
  across_start: Tally = Tally {},
  inside: Tally = Tally {},
  late: Tally = Tally {},
  across_end: Tally = Tally {},

  // The last 15 seconds of every report, and of just those in `during`. Only `fail_too_often`
  // judges these, so that a good start can't hide a late collapse.
  recent_with_end: Recent = Recent {},
  recent_without_end: Recent = Recent {},
}

fn Attempts.add(edit self, tally: Tally, now: Moment, span: Span) {
  claim @have_counted(old self, tally, now, span)

  match span {
    :across_start => @across_start = @across_start.plus(tally)
    :inside => @inside = @inside.plus(tally)
    :late => @late = @late.plus(tally)
    :across_end => @across_end = @across_end.plus(tally)
    :past_end => {}
  }

  @recent_with_end.add(tally, now)
  if span is :across_start | :inside | :late { @recent_without_end.add(tally, now) }
}

// The drill's own attempts: those that were measured or reported by its end.
fn Attempts.during(self) -> Tally { @across_start.plus(@inside).plus(@late) }

// The whole drill and its last 15 seconds are each judged with and without what reaches past its
// end, or successes from after it could hide its failures.
fn Attempts.fail_too_often(self, baseline: Baseline) -> Bool {
  claim result == @have_too_many_failures(baseline)

  Baseline { before, tolerance, heard_at: _ } = baseline
  during = @during()
  success.suffers(before, during, tolerance)
    or success.suffers(before, during.plus(@across_end), tolerance)
    or success.suffers(before, @recent_with_end.total(), tolerance)
    or success.suffers(before, @recent_without_end.total(), tolerance)
}

// They have to be within the tolerance with and without the reports that reach across either end.
fn Attempts.hold_up(self, baseline: Baseline, length: Duration) -> Bool {
  Baseline { before, tolerance, heard_at: _ } = baseline
  (with_start, without_start) = (@during(), @inside.plus(@late))
  success.is_enough(before, @inside, length)
    and success.holds_up(before, with_start, tolerance)
    and success.holds_up(before, without_start, tolerance)
    and success.holds_up(before, with_start.plus(@across_end), tolerance)
    and success.holds_up(before, without_start.plus(@across_end), tolerance)
}

pub type Watch {
  pub readonly baseline: Baseline,
  pub readonly heard_at: Moment,
  attempts: Attempts = Attempts {},

  // This is kept, since every report and poll asks it of each task.
  pub readonly suffers: Bool = false,
}
  claim @suffers == @attempts.have_too_many_failures(@baseline)

pub fn Watch.new(baseline: Baseline) -> Watch { Watch { baseline, heard_at: baseline.heard_at } }

pub fn Watch.add(edit self, tally: Tally, now: Moment, span: Span) {
  claim @has_counted(old self, tally, now, span)

  if tally.attempts() == 0 { return }

  @heard_at = now
  @attempts.add(tally, now, span)
  @suffers = @attempts.fail_too_often(@baseline)
}

pub fn Watch.during(self) -> Tally {
  claim @attempts.add_up_to(result, with_start: true, with_end: false)

  @attempts.during()
}

pub fn Watch.latest(self) -> Tally { @attempts.recent_with_end.total() }

pub fn Watch.verdict(self, ending: Ending?, length: Duration) -> Verdict {
  claim if result is :held_up { ending == :completed and @has_held_up(length) }

  if @suffers { return :suffered }
  if ending == :completed and @attempts.hold_up(@baseline, length) {
    :held_up
  } else {
    :inconclusive
  }
}

// This is the `earlier` watch with the attempts added, once each. A report of none changes nothing.
pub spec fn Watch.has_counted(self, earlier: Watch, tally: Tally, now: Moment, span: Span) -> Bool {
  if tally.succeeded == 0 and tally.failed == 0 { return self == earlier }

  @baseline == earlier.baseline
    and @heard_at == now
    and @attempts.have_counted(earlier.attempts, tally, now, span)
}

// What `during` gives is more than it was for the `earlier` watch, by just these attempts.
pub spec fn Watch.has_gained_during(self, earlier: Watch, tally: Tally) -> Bool {
  (succeeded, failed) = earlier.attempts.totals(with_start: true, with_end: false)
  @attempts.totals(with_start: true, with_end: false)
    == (succeeded + tally.succeeded, failed + tally.failed)
}

pub spec fn Watch.is_judged_on(self, tally: Tally) -> Bool { @attempts.are_judged_on(tally) }

// In a drill this long, the task had enough attempts under the fault, and fared about as well as
// before.
pub spec fn Watch.has_held_up(self, length: Duration) -> Bool {
  @attempts.inside.attempts() >= 20
    and @attempts.inside.attempts() * 1_200 >= @baseline.before.attempts() * length.seconds()
    and @attempts.are_within(@baseline, with_start: false, with_end: false)
    and @attempts.are_within(@baseline, with_start: true, with_end: false)
    and @attempts.are_within(@baseline, with_start: false, with_end: true)
    and @attempts.are_within(@baseline, with_start: true, with_end: true)
}

spec fn Attempts.have_counted(
  self,
  earlier: Attempts,
  tally: Tally,
  now: Moment,
  span: Span,
) -> Bool {
  is_sum(@across_start, earlier.across_start, only_if(span is :across_start, tally))
    and is_sum(@inside, earlier.inside, only_if(span is :inside, tally))
    and is_sum(@late, earlier.late, only_if(span is :late, tally))
    and is_sum(@across_end, earlier.across_end, only_if(span is :across_end, tally))
    and @recent_with_end.has_counted(earlier.recent_with_end, tally, now)
    and if span is :across_end | :past_end {
      @recent_without_end == earlier.recent_without_end
    } else {
      @recent_without_end.has_counted(earlier.recent_without_end, tally, now)
    }
}

spec fn only_if(condition: Bool, tally: Tally) -> Tally {
  if condition { tally } else { Tally {} }
}

// The successes and failures from within the drill, with the reports that reach across the ends
// named.
spec fn Attempts.totals(self, with_start: Bool, with_end: Bool) -> (Int, Int) {
  (first, last) = (only_if(with_start, @across_start), only_if(with_end, @across_end))
  succeeded = first.succeeded + @inside.succeeded + @late.succeeded + last.succeeded
  (succeeded, first.failed + @inside.failed + @late.failed + last.failed)
}

spec fn Attempts.add_up_to(self, total: Tally, with_start: Bool, with_end: Bool) -> Bool {
  (succeeded, failed) = @totals(with_start, with_end)
  total.succeeded == succeeded and total.failed == failed
}

// The counts that are judged: the whole drill and its last 15 seconds, each with and without the
// reports that reach past its end.
spec fn Attempts.are_judged_on(self, tally: Tally) -> Bool {
  @add_up_to(tally, with_start: true, with_end: false)
    or @add_up_to(tally, with_start: true, with_end: true)
    or tally == @recent_with_end.total()
    or tally == @recent_without_end.total()
}

spec fn Attempts.have_too_many_failures(self, baseline: Baseline) -> Bool {
  opaque
  any tally: Tally {
    @are_judged_on(tally) and success.suffers(baseline.before, tally, baseline.tolerance)
  }
}

spec fn Attempts.are_within(self, baseline: Baseline, with_start: Bool, with_end: Bool) -> Bool {
  any total: Tally {
    @add_up_to(total, with_start, with_end)
      and success.holds_up(baseline.before, total, baseline.tolerance)
  }
}
