// Compares how often citizens finish a task before a drill and during it.
import ./catalog { Tolerance }

// A task's baseline is its attempts in this long before a drill.
pub const baseline_window = 5m

// To prove a task, its attempts may come this many times more slowly than in its baseline.
const max_slowdown = 4

// Fewer attempts than this say too little about a task.
const min_attempts = 20

// A failure or two may be chance, however few were expected.
const stray_failures = 2

// The limit keeps the products below within an i128. It's a billion of the largest reports.
pub type Count = Int where 0 <= it <= 1_000_000_000_000_000

pub data Tally { succeeded: Count = 0, failed: Count = 0 }

pub fn Tally.attempts(self) -> Int { @succeeded + @failed }

pub fn Tally.plus(self, other: Tally) -> Tally {
  Tally { succeeded: @succeeded + other.succeeded, failed: @failed + other.failed }
}

pub spec fn is_sum(sum: Tally, one: Tally, other: Tally) -> Bool {
  sum.succeeded == one.succeeded + other.succeeded and sum.failed == one.failed + other.failed
}

// A third or more of at least 20 attempts failed.
pub spec fn Tally.has_collapsed(self) -> Bool {
  @succeeded + @failed >= 20 and @failed * 3 >= @succeeded + @failed
}

// Whether the task works well enough, and is used enough, to compare a drill with.
pub fn Tally.is_baseline(self) -> Bool {
  @attempts() >= min_attempts and @succeeded * 10 >= @attempts() * 9
}

// How many failures the earlier rate plus the tolerance would give, and how many more there were.
// Both are multiplied by `scale`, so that nothing is rounded.
data Failures { expected: i128, excess: i128, scale: Int }

fn compare(before: Tally, during: Tally, tolerance: Tolerance) -> Failures {
  scale = before.attempts() * 100
  allowed_rate = i128(before.failed) * 100 + i128(before.attempts()) * tolerance
  expected = allowed_rate * during.attempts()
  Failures { expected, excess: i128(scale) * during.failed - expected, scale }
}

fn Failures.are_over_by(self, margin: u8) -> Bool { @excess > i128(@scale) * margin }

// Whether an excess is over three times the square root of what was expected.
fn Failures.are_over_three_roots(self) -> Bool {
  proved require 0 < @scale <= Int.max_value() / 9 and 0 <= @expected <= i128.max_value() / 9
  proved require @excess >= @scale
  claim result == (@excess * @excess > 9 * @expected * @scale)

  // Both sides are squared. It only divides if the products may not fit, since that's slower.
  if Int.of(@excess) is some(excess) and Int.of(@expected) is some(expected) {
    return i128(excess) * excess > i128(expected) * (9 * @scale)
  }

  // This is exact too, since a whole number is over a fraction just when it's over its floor.
  limit = (9 * @expected).mul_div(@scale, @excess, :floor) else never
  @excess > limit
}

// The failures are more than `margin` over the attempts times the earlier rate plus the tolerance.
spec fn is_over_tolerance(before: Tally, during: Tally, tolerance: Tolerance, margin: Int) -> Bool {
  (during.failed - margin) * before.attempts() * 100
    > during.attempts() * (before.failed * 100 + tolerance * before.attempts())
}

// The failures are further from those expected than three times the root of those: (f - e)² > 9e,
// with both sides multiplied by the square of e's denominator.
spec fn is_three_roots_away(before: Tally, during: Tally, tolerance: Tolerance) -> Bool {
  numerator = during.attempts() * (before.failed * 100 + tolerance * before.attempts())
  denominator = before.attempts() * 100
  distance = during.failed * denominator - numerator
  distance * distance > 9 * numerator * denominator
}

// Whether the task is already doing worse than its baseline, so that no drill should start.
pub fn has_fallen(before: Tally, latest: Tally, tolerance: Tolerance) -> Bool {
  claim result == is_over_tolerance(before, latest, tolerance, 2)

  compare(before, latest, tolerance).are_over_by(stray_failures)
}

pub fn suffers(before: Tally, during: Tally, tolerance: Tolerance) -> Bool {
  claim never panics

  // So it never suffers on counts that a margin of 2 would overlook.
  claim result
    == (is_over_tolerance(before, during, tolerance, 2)
      and (is_three_roots_away(before, during, tolerance) or during.has_collapsed()))

  // Whatever the tolerance and the margin, a task suffers once a third of its attempts fail.
  claim if before.is_baseline() and during.has_collapsed() { result }

  // A task that does no worse than before doesn't suffer.
  claim if during.failed * before.attempts() <= before.failed * during.attempts() { not result }

  failures = compare(before, during, tolerance)

  // Against a valid baseline, a third of 20 or more attempts is always over 2 more than expected.
  if not failures.are_over_by(stray_failures) { return false }
  is_collapse = during.attempts() >= min_attempts and during.failed * 3 >= during.attempts()
  is_collapse or failures.are_over_three_roots()
}

// This is more than not suffering: failures by chance don't end a drill, but they do count here.
pub fn holds_up(before: Tally, during: Tally, tolerance: Tolerance) -> Bool {
  claim result == (during.attempts() >= 20 and not is_over_tolerance(before, during, tolerance, 0))
  claim if result and before.is_baseline() {
    during.attempts() >= 20 and during.succeeded * 5 >= during.attempts() * 4
  }

  during.attempts() >= min_attempts and not compare(before, during, tolerance).are_over_by(0)
}

// Whether these attempts are enough to prove a task, in a drill this long. Counts can't show why
// traffic fell, so they have to keep up with the pace of a whole `baseline_window`, within
// `max_slowdown`.
pub fn is_enough(before: Tally, during: Tally, length: Duration) -> Bool {
  slowest_window = baseline_window * max_slowdown
  during.attempts() >= min_attempts
    and i128(during.attempts()) * slowest_window.seconds()
      >= i128(before.attempts()) * length.seconds()
}
