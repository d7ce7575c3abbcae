// Compares how often citizens finish a task before a drill and during it.
import ./catalog { Tolerance }

// Fewer attempts than this say too little about a task.
const min_attempts = 20

// A failure or two may be chance, so these don't end a drill.
const stray_failures = 2

// The limit keeps the products below within an i128. It's a billion of the largest reports.
pub type Count = Int where 0 <= it <= 1_000_000_000_000_000

pub data Tally { succeeded: Count = 0, failed: Count = 0 }

pub fn Tally.attempts(self) -> Int { @succeeded + @failed }

pub fn Tally.plus(self, other: Tally) -> Tally {
  Tally { succeeded: @succeeded + other.succeeded, failed: @failed + other.failed }
}

pub spec fn is_sum(sum: Tally, one: Tally, other: Tally) -> Bool {
  sum.succeeded == one.succeeded + other.succeeded and sum.failed == one.failed + other.failed
}

// Whether the task works well enough, and is used enough, to compare a drill with.
pub fn Tally.is_baseline(self) -> Bool {
  @attempts() >= min_attempts and @succeeded * 10 >= @attempts() * 9
}

// Whether `during` has more failures than the earlier rate plus the tolerance would give, by more
// than `margin`. Both sides are multiplied out, so that nothing is rounded.
fn has_excess(before: Tally, during: Tally, tolerance: Tolerance, margin: u8) -> Bool {
  allowed_rate = i128(before.failed) * 100 + i128(before.attempts()) * tolerance
  i128(during.failed - margin) * before.attempts() * 100 > allowed_rate * during.attempts()
}

// Whether the task is already doing worse than its baseline, so that no drill should start.
pub fn has_fallen(before: Tally, latest: Tally, tolerance: Tolerance) -> Bool {
  has_excess(before, latest, tolerance, stray_failures)
}

pub fn suffers(before: Tally, during: Tally, tolerance: Tolerance) -> Bool {
  // Whatever the tolerance, a task suffers once a third of its attempts fail, out of 20 or more.
  claim if before.is_baseline()
      and during.attempts() >= 20
      and during.failed * 3 >= during.attempts() {
    result
  }

  // A task that does no worse than before doesn't suffer.
  claim if during.failed * before.attempts() <= before.failed * during.attempts() { not result }

  has_excess(before, during, tolerance, stray_failures)
}

// This is more than not suffering: a stray failure doesn't end a drill, but it does count here.
pub fn holds_up(before: Tally, during: Tally, tolerance: Tolerance) -> Bool {
  claim if result and before.is_baseline() {
    during.attempts() >= 20 and during.succeeded * 5 >= during.attempts() * 4
  }

  during.attempts() >= min_attempts and not has_excess(before, during, tolerance, 0)
}
