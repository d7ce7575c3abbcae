// Counts a task's attempts in the 15 seconds up to its latest report. Thousands of agents may count
// one task, so it goes by the clock's whole seconds, and takes the same room however many do.
import ./success { Tally, is_sum }

const length = 15

// `since[n]` has the attempts that were reported in `last_second` and the n seconds before it.
pub data Recent { last_second: Int = 0, since: [Tally; length] = [Tally {}; length] }

pub fn Recent.total(self) -> Tally { @since[length - 1] }

pub fn Recent.add(edit self, tally: Tally, now: Moment) {
  require now.seconds() >= @last_second
  claim @has_counted(old self, tally, now)

  elapsed = now.seconds() - @last_second
  var since = [tally; length]
  for age in elapsed..length { since[age] = @since[age - elapsed].plus(tally) }
  self = Recent { last_second: now.seconds(), since }
}

// Each of the `earlier` counts that's under 15 seconds old has gained the attempts, once. The newer
// ones have just those.
pub spec fn Recent.has_counted(self, earlier: Recent, tally: Tally, now: Moment) -> Bool {
  opaque
  elapsed = @last_second - earlier.last_second
  @last_second == now.seconds() and every age in 0..15 {
    is_sum(@since[age], earlier.since.get(age - elapsed) else Tally {}, tally)
  }
}
