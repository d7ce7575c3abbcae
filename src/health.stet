// What the agents have lately said about their servers and the tasks on them.
import ./catalog { ServerId, Tolerance }
import ./names { Name }
import ./success { Tally, baseline_window }

// Agents report every 5 seconds. After this long, a report is missing.
pub const silence_limit = 15s

// How far a report's own time may be from this service's clock.
const clock_margin = 10s

const recent_window = 30s
const bucket_length = 10s

// `tasks` counts the attempts that ended between the agent's last report, at `since`, and
// `measured_at`. `drill` is the id of the drill whose fault the agent is applying.
pub data Report {
  server: ServerId,
  is_healthy: Bool,
  measured_at: Moment,
  drill: Text? = none,
  since: Moment? = none,
  tasks: Map<Name, Tally> = Map(),
}

// A time in the future isn't fresh, since it means that the clock has been set back.
pub fn is_fresh(heard_at: Moment, now: Moment) -> Bool {
  heard_at <= now < heard_at + silence_limit
}

pub fn is_timely(measured_at: Moment, now: Moment) -> Bool {
  now - clock_margin <= measured_at <= now + clock_margin
}

// A server's latest report. `measured_at` is by the agent's clock, and `heard_at` by ours.
pub data Pulse { is_healthy: Bool, measured_at: Moment, heard_at: Moment, drill: Text? = none }

pub type Condition = healthy | unhealthy | silent

pub fn condition(pulse: Pulse?, now: Moment) -> Condition {
  latest = pulse else return :silent
  if not is_fresh(latest.heard_at, now) { return :silent }
  if latest.is_healthy { :healthy } else { :unhealthy }
}

// Whether a report with this time is a repeat, or has been overtaken. If our clock has been set
// back, the pulse is from the future, and mustn't shut out the reports that follow.
pub fn Pulse.supersedes(self, measured_at: Moment, now: Moment) -> Bool {
  @heard_at <= now and measured_at <= @measured_at
}

data Bucket { starts: Moment, tally: Tally }

// A task's attempts in the last few minutes. `heard_at` is when one was last reported.
pub type Traffic { buckets: List<Bucket> = [], pub readonly heard_at: Moment = Moment.epoch() }

pub fn Traffic.new() -> Traffic { Traffic {} }

pub fn Traffic.add(edit self, tally: Tally, now: Moment) {
  if tally.attempts() == 0 { return }

  @heard_at = now
  @buckets.retain(bucket => bucket.starts.is_within_last(baseline_window, now))
  starts = now.round_down(bucket_length)
  if edit @buckets.last_where(bucket => bucket.starts == starts) is some(current) {
    current.tally = current.tally.plus(tally)
  } else {
    @buckets.push(Bucket { starts, tally })
  }
}

fn Traffic.total(self, window: Duration, now: Moment) -> Tally {
  var total = Tally {}
  for bucket in @buckets {
    if bucket.starts.is_within_last(window, now) { total = total.plus(bucket.tally) }
  }

  total
}

// Returns what a drill that began now would be compared with. It's none if the task is too quiet to
// judge, or is already in trouble.
pub fn Traffic.baseline(self, tolerance: Tolerance, now: Moment) -> Tally? {
  claim if result is some(tally) { tally.is_baseline() }

  before = @total(baseline_window, now)
  is_steady = is_fresh(@heard_at, now)
    and before.is_baseline()
    and not success.has_fallen(before, @total(recent_window, now), tolerance)
  if is_steady { before } else { none }
}
