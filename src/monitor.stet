// Follows the health reports during one drill, and decides when it's over.
//
// An agent never gets a whole drill, only a short lease that it has to keep renewing. So the fault
// stops even if the agent can't reach this service.
import ./catalog { ServerId, Tolerance }
import ./drill { Comparison, Ending, Verdict }
import ./health { Report, silence_limit }
import ./names { Name }
import ./success { Tally }

const max_lease = 10s

// Failures are also judged over windows this long, or a good start would hide a late collapse.
const latest_window = 15s

// Reports and leases take time to arrive, so an agent's idea of when a drill begins and ends may be
// this far from ours.
const transit_time = 1s

pub data Baseline { before: Tally, tolerance: Tolerance }

data Watch {
  baseline: Baseline,
  heard_at: Moment,
  latest_since: Moment,
  during: Tally = Tally {},
  under_fault: Tally = Tally {},  // the part of `during` that can't be from before the drill
  latest: Tally = Tally {},
}

// Which time a report's attempts are from, compared with the drill's.
type Span = across_start | inside | past_end

fn Watch.add(edit self, tally: Tally, now: Moment, span: Span) {
  if tally.attempts() == 0 { return }

  if now >= @latest_since + latest_window {
    @latest = Tally {}
    @latest_since = now
  }

  @heard_at = now
  @latest = @latest.plus(tally)

  // A report that reaches outside the drill can still fail it, but can't make it pass.
  if span is not :past_end { @during = @during.plus(tally) }
  if span is :inside { @under_fault = @under_fault.plus(tally) }
}

fn Watch.suffers(self) -> Bool {
  Baseline { before, tolerance } = @baseline
  success.suffers(before, @during, tolerance) or success.suffers(before, @latest, tolerance)
}

fn Watch.verdict(self, ending: Ending?) -> Verdict {
  claim if result is :held_up {
    ending == :completed
      and success.holds_up(@baseline.before, @during, @baseline.tolerance)
      and success.holds_up(@baseline.before, @under_fault, @baseline.tolerance)
  }

  if @suffers() { return :suffered }
  Baseline { before, tolerance } = @baseline
  holds_up = success.holds_up(before, @during, tolerance)
    and success.holds_up(before, @under_fault, tolerance)
  if ending == :completed and holds_up { :held_up } else { :inconclusive }
}

// Where each server and task is in a Monitor's lists.
data Roster { servers: Map<ServerId, Size>, tasks: Map<Name, Size> }

// Every report copies the monitor, which may be watching thousands of servers. So their names are
// shared between the copies, and the lists hold only plain values.
pub type Monitor {
  drill_id: Text,
  target: ServerId,
  started_at: Moment,
  ends_at: Moment,
  leased_until: Moment,
  updated_at: Moment,
  roster: Frozen<Roster>,
  servers_heard_at: List<Moment>,
  watches: List<Watch>,
  has_unhealthy_server: Bool = false,
  is_stopped: Bool = false,
  has_lapsed: Bool = false,  // For some of the drill, the fault wasn't applied.
}

// `servers` have to go on reporting, as the target does.
pub fn Monitor.new(
  drill_id: Str,
  target: ServerId,
  servers: [ServerId],
  baselines: Map<Name, Baseline>,
  now: Moment,
  ends_at: Moment,
) -> Monitor {
  var roster = Roster { servers: Map.of_pairs([(target, 0)]), tasks: Map() }
  for server in servers {
    if not roster.servers.has(server) { roster.servers[server] = roster.servers.size }
  }

  var watches = List<Watch>()
  for name, baseline in baselines {
    roster.tasks[name] = watches.size
    watches.push(Watch { baseline, heard_at: now, latest_since: now })
  }

  servers_heard_at = List.filled(roster.servers.size, now)
  Monitor {
    drill_id,
    target,
    started_at: now,
    ends_at,
    leased_until: now,
    updated_at: now,
    roster: Frozen.of(roster),
    servers_heard_at,
    watches,
  }
}

// The time by which every server and task has last been heard from.
fn Monitor.all_heard_at(self) -> Moment {
  claim result <= @updated_at
  claim every heard_at in @servers_heard_at { result <= heard_at }
  claim every watch in @watches { result <= watch.heard_at }

  var oldest = @updated_at
  for heard_at in @servers_heard_at { oldest = min(oldest, heard_at) }
  for watch in @watches { oldest = min(oldest, watch.heard_at) }
  oldest
}

// When the drill ends for missing reports, unless more arrive.
fn Monitor.deadline(self) -> Moment { @all_heard_at() + silence_limit }

fn Monitor.is_whole(self) -> Bool { not @has_lapsed and @leased_until >= @ends_at }

// Returns none while the drill goes on. It's only complete once everyone has reported on its last
// seconds.
pub fn Monitor.ending(self, now: Moment) -> Ending? {
  claim if result == :completed {
    not @has_unhealthy_server
      and @servers_heard_at.all(heard_at => heard_at > @ends_at)
      and @watches.all(watch => watch.heard_at > @ends_at and not watch.suffers())
  }

  if @watches.any(watch => watch.suffers()) { return :task_suffered }
  if @has_unhealthy_server { return :server_unhealthy }
  if @is_stopped { return :stopped }

  heard_at = @all_heard_at()
  if heard_at > @ends_at {
    return if @is_whole() { :completed } else { :partial }
  }

  if now < @updated_at { return :interrupted }
  if now >= heard_at + silence_limit { :reports_missing } else { none }
}

// When the drill was over, or will be if no more reports arrive.
pub fn Monitor.over_at(self) -> Moment {
  if @ending(@updated_at) is none { @deadline() } else { @updated_at }
}

// Takes a report from any server that's behind one of the drill's tasks.
pub fn Monitor.hear(edit self, report: Report, now: Moment) {
  // No report can bring back a drill that's over, or move its end.
  claim if (old self).ending(now) is not none { identical(self, old self) }
  claim @ends_at == old @ends_at
  claim if not report.is_healthy { @ending(now) is not none }

  if @ending(now) is not none { return }

  @updated_at = now
  if not report.is_healthy { @has_unhealthy_server = true }

  // The target has to say that it's applying the fault, or a drill that never happened could pass.
  is_confirmed = report.server != @target or report.drill == @drill_id or now > @ends_at
  is_midway = @started_at + transit_time <= now <= @ends_at - transit_time
  if is_midway and not is_confirmed { @has_lapsed = true }
  if is_confirmed and @roster.servers.get(report.server) is some(at) { @servers_heard_at[at] = now }

  span = @span_of(report, now)
  for name, tally in report.tasks {
    if @roster.tasks.get(name) is some(at) { @watches[at].add(tally, now, span) }
  }
}

fn Monitor.span_of(self, report: Report, now: Moment) -> Span {
  if now > @ends_at { return :past_end }
  if report.since is some(since) and since > @started_at { :inside } else { :across_start }
}

// A drill that's already over keeps its own ending.
pub fn Monitor.stop(edit self, now: Moment) {
  claim @ending(now) is not none

  if @ending(now) is not none { return }
  @updated_at = now
  @is_stopped = true
}

// How much longer the agent may apply the fault without asking again.
fn Monitor.lease(self, now: Moment) -> Duration? {
  claim if result is some(lease) { 0s < lease <= 10s and now + lease <= @ends_at }
  claim if @has_unhealthy_server or @watches.any(watch => watch.suffers()) { result is none }

  // Silence stops the fault within 15 seconds, even if no later poll is answered.
  claim if result is some(lease) {
    @servers_heard_at.all(heard_at => now + lease <= heard_at + 15s)
      and @watches.all(watch => now + lease <= watch.heard_at + 15s)
  }

  if @ending(now) is not none or now >= @ends_at { return none }
  min(max_lease, min(@ends_at, @deadline()) - now)
}

// Gives the target its next lease. If the last one has run out, the agent undid the fault
// meanwhile.
pub fn Monitor.renew(edit self, now: Moment) -> Duration? {
  lease = try @lease(now)
  if now > @leased_until { @has_lapsed = true }
  @leased_until = now + lease
  lease
}

pub fn Monitor.comparisons(self, ending: Ending?) -> List<Comparison> {
  @roster.tasks.map((task, at) => {
    watch = @watches[at]
    Watch { baseline, during, latest, .. } = watch
    Comparison { task, before: baseline.before, during, latest, verdict: watch.verdict(ending) }
  })
}
