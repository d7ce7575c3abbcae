// Counts a task's attempts in the 15 seconds up to its latest report.
import ./success { Tally, is_sum }

const length = 15s

// Thousands of agents may count one task, so reports that are this close share a window.
const step = 1s

// All the attempts that have been reported from `since` on.
pub data Window { since: Moment, tally: Tally }

// The oldest window comes first. Every report copies the monitor, whose copies share the list.
pub data Recent { windows: Frozen<List<Window>> }

pub fn Recent.new() -> Recent { Recent { windows: Frozen.of([]) } }

pub fn Recent.total(self) -> Tally { @windows.first()?.tally else Tally {} }

pub fn Recent.add(edit self, tally: Tally, now: Moment) {
  claim @has_counted(old self, tally, now)

  var windows = @windows
    .filter(window => now - window.since < length)
    .map(window => Window { ..window, tally: window.tally.plus(tally) })
  if windows.all(window => now - window.since >= step) {
    windows.push(Window { since: now, tally })
  }

  @windows = Frozen.of(windows)
}

// Each of the `earlier` windows that's under 15 seconds old has gained the attempts, once. Any
// other window has just those.
pub spec fn Recent.has_counted(self, earlier: Recent, tally: Tally, now: Moment) -> Bool {
  opaque
  (any window in @windows { now - window.since < 1s })
    and (every was in earlier.windows {
      if now - was.since < 15s {
        any window in @windows { window.since == was.since }
      }
    })
    and every window in @windows {
      window == Window { since: now, tally } or any was in earlier.windows {
        window.since == was.since
          and now - was.since < 15s
          and is_sum(window.tally, was.tally, tally)
      }
    }
}
