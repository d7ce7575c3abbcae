// Follows the health reports during one drill, and decides when it's over.
//
// An agent never gets a whole drill, only a short lease that it has to keep renewing. So the fault
// stops even if the agent can't reach this service.
import ./catalog { ServerId }
import ./drill { Comparison, Ending }
import ./health { Report, silence_limit }
import ./names { Name }
import ./success { Tally }
import ./watch { Baseline, Span, Watch }

const max_lease = 10s

// Reports and leases take time to arrive, so an agent's idea of when a drill begins and ends may be
// this far from ours.
const transit_time = 1s

// This is less than `silence_limit` by one round of reports. If a whole component goes dark, the
// server that ends the drill may have last reported that long before the one that counts attempts.
const doubt_after = 10s

// What can end a drill at once, whatever its counts.
pub table Cause    | ending: Ending {
  person           | :stopped
  unhealthy_server | :server_unhealthy
  freeze           | :frozen
}

// Where each server and task is in a Monitor's lists.
data Roster { servers: Map<ServerId, Size>, tasks: Map<Name, Size> }

// Each name has a place in a list of this size, and shares it with no other.
spec fn has_own_places<K: Key>(places: Map<K, Size>, size: Int) -> Bool {
  every name, at in places {
    at < size and every other, other_at in places { other_at != at or other == name }
  }
}

// Every report copies the monitor, which may be watching thousands of servers. So their names are
// shared between the copies, and so are the watches until a report has counts. The lists hold only
// plain values.
pub type Monitor {
  pub readonly drill_id: Text,
  pub readonly target: ServerId,
  pub readonly started_at: Moment,
  pub readonly ends_at: Moment,
  pub readonly leased_until: Moment,
  updated_at: Moment,
  roster: Frozen<Roster>,
  servers_heard_at: List<Moment>,
  watches: Frozen<List<Watch>>,
  stopped_by: Cause? = none,
  pub readonly has_lapsed: Bool = false,  // For some of the drill, the fault wasn't applied.
}
  claim has_own_places(@roster.servers, @servers_heard_at.size)
  claim has_own_places(@roster.tasks, @watches.size)
  claim @started_at <= @updated_at

// When a server that has to report last did.
pub spec fn Monitor.heard_from(self, server: ServerId) -> Moment? {
  @servers_heard_at.get(try @roster.servers.get(server))
}

pub spec fn Monitor.watch(self, task: Name) -> Watch? { @watches.get(try @roster.tasks.get(task)) }

// It follows the same drill and tasks as the `earlier` one, and has forgotten no server or lapse.
pub spec fn Monitor.extends(self, earlier: Monitor) -> Bool {
  @drill_id == earlier.drill_id
    and @target == earlier.target
    and @started_at == earlier.started_at
    and @ends_at == earlier.ends_at
    and (@has_lapsed or not earlier.has_lapsed)
    and (every server: ServerId {
      @heard_from(server) is not none or earlier.heard_from(server) is none
    })
    and (every task: Name { @watch(task)?.baseline == earlier.watch(task)?.baseline })
}

// The same, and it has no new server either.
pub spec fn Monitor.continues(self, earlier: Monitor) -> Bool {
  @extends(earlier) and every server: ServerId {
    @heard_from(server) is none or earlier.heard_from(server) is not none
  }
}

pub spec fn Monitor.has_same_reports(self, earlier: Monitor) -> Bool {
  identical(@watches, earlier.watches) and @servers_heard_at == earlier.servers_heard_at
}

// No task is suffering, and every server and task will have been heard from within 15 seconds at
// any time up to `until`.
pub spec fn Monitor.is_calm(self, until: Moment) -> Bool {
  (every server: ServerId {
    if @heard_from(server) is some(heard_at) { until <= heard_at + 15s }
  })
    and every task: Name {
      if @watch(task) is some(watch) { until <= watch.heard_at + 15s and not watch.suffers }
    }
}

// The drill ran to its end with the fault on, and the task held up.
pub spec fn Monitor.has_proven(self, task: Name) -> Bool {
  opaque
  not @has_lapsed
    and @leased_until >= @ends_at
    and @stopped_by is none
    and (every server: ServerId {
      if @heard_from(server) is some(heard_at) { heard_at > @ends_at }
    })
    and @watch(task) is some(watch)
    and watch.has_held_up(@ends_at - @started_at)
}

// `servers` are those that have to go on reporting, including the target, and when each last did.
pub fn Monitor.new(
  drill_id: Str,
  target: ServerId,
  servers: Map<ServerId, Moment>,
  baselines: Map<Name, Baseline>,
  now: Moment,
  ends_at: Moment,
) -> Monitor {
  claim result.drill_id == drill_id and result.target == target
  claim result.started_at == now and result.ends_at == ends_at and result.leased_until == now
  claim every server: ServerId { result.heard_from(server) == servers.get(server) }
  claim every task: Name {
    result.watch(task) == baselines.get(task).map(baseline => Watch(baseline))
  }

  var roster = Roster { servers: Map(), tasks: Map() }
  var servers_heard_at = List<Moment>()
  for server, heard_at in servers {
    roster.servers[server] = servers_heard_at.size
    servers_heard_at.push(heard_at)
  }

  var watches = List<Watch>()
  for name, baseline in baselines {
    roster.tasks[name] = watches.size
    watches.push(Watch(baseline))
  }

  Monitor {
    drill_id,
    target,
    started_at: now,
    ends_at,
    leased_until: now,
    updated_at: now,
    roster: Frozen.of(roster),
    servers_heard_at,
    watches: Frozen.of(watches),
  }
}

// A server that's enrolled during the drill has to report too, from now on.
pub fn Monitor.add_server(edit self, server: ServerId, now: Moment) {
  claim @extends(old self)
  claim if (old self).ending(now) is not none { identical(self, old self) }
  claim if (old self).ending(now) is none {
    @heard_from(server) == ((old self).heard_from(server) else now)
  }

  claim every other: ServerId {
    other == server or @heard_from(other) == (old self).heard_from(other)
  }

  if @ending(now) is not none or @roster.servers.has(server) { return }
  at = @servers_heard_at.size
  @servers_heard_at.push(now)
  @roster.edit_value(roster => roster.servers[server] = at)
}

pub fn Monitor.server_count(self) -> Size { @servers_heard_at.size }

// The time by which every server and task has last been heard from.
fn Monitor.all_heard_at(self) -> Moment {
  claim result <= @updated_at
  claim every heard_at in @servers_heard_at { result <= heard_at }
  claim every watch in @watches { result <= watch.heard_at }

  var oldest = @updated_at
  for heard_at in @servers_heard_at { oldest = min(oldest, heard_at) }
  for watch in @watches { oldest = min(oldest, watch.heard_at) }
  oldest
}

// When the drill ends for missing reports, unless more arrive.
fn Monitor.deadline(self) -> Moment { @all_heard_at() + silence_limit }

fn Monitor.is_whole(self) -> Bool { not @has_lapsed and @leased_until >= @ends_at }

// Returns none while the drill goes on. It's only complete once everyone has reported on its last
// seconds.
pub fn Monitor.ending(self, now: Moment) -> Ending? {
  claim if result == :completed {
    @stopped_by is none
      and not @has_lapsed
      and @leased_until >= @ends_at
      and @servers_heard_at.all(heard_at => heard_at > @ends_at)
      and @watches.all(watch => watch.heard_at > @ends_at and not watch.suffers)
  }

  // No drill goes on once a third of a task's 20 or more attempts have failed.
  claim every task: Name {
    if @watch(task) is some(watch) and watch.baseline.before.is_baseline() {
      every tally: Tally {
        if watch.is_judged_on(tally) and tally.has_collapsed() { result == :task_suffered }
      }
    }
  }

  if @watches.any(watch => watch.suffers) { return :task_suffered }
  if @stopped_by is some(cause) { return cause.ending }

  heard_at = @all_heard_at()
  if heard_at > @ends_at {
    return if @is_whole() { :completed } else { :partial }
  }

  if now < @updated_at { return :interrupted }
  if now >= heard_at + silence_limit { :reports_missing } else { none }
}

// Waiting doesn't bring a drill back, unless it only seemed over because the clock was set back.
pub proof fn stays_over(monitor: Monitor, now: Moment, later: Moment) {
  require now <= later
  claim if monitor.ending(now) is some(ending) and ending is not :interrupted {
    monitor.ending(later) == ending
  }
}

// When the drill was over, or will be if no more reports arrive.
pub fn Monitor.over_at(self) -> Moment {
  claim every now: Moment {
    if now >= @updated_at { (@ending(now) is none) == (now < result) }
  }

  if @ending(@updated_at) is none { @deadline() } else { @updated_at }
}

// The tasks that had gone 10 seconds without an attempt when the drill was over. Its end may be
// recorded much later, and it hears of no attempts meanwhile.
pub fn Monitor.silent_tasks(self) -> List<Name> {
  claim every task: Name {
    result.has(task) == (@watch(task) is some(watch) and watch.heard_at + 10s <= @over_at())
  }

  ended_at = @over_at()
  var silent = List<Name>()
  for task, at in @roster.tasks {
    if @watches[at].heard_at + doubt_after <= ended_at { silent.push(task) }
  }

  silent
}

// What a report does to a drill that was still going, when this is the monitor afterward.
pub spec fn Monitor.has_heard(self, earlier: Monitor, report: Report, now: Moment) -> Bool {
  opaque
  is_denial = report.server == @target and report.drill != @drill_id and now <= @ends_at
  since = report.since else @started_at
  span: Span = if now <= @ends_at {
    if since > @started_at { :inside } else { :across_start }
  } else if report.measured_at <= @ends_at {
    if since > @started_at { :late } else { :across_start }
  } else {
    if since > @ends_at { :past_end } else { :across_end }
  }

  speaks_for = if is_denial {
    @started_at
  } else if report.measured_at <= @ends_at < now {
    @ends_at
  } else {
    now
  }

  (report.is_healthy or @ending(now) is some(:server_unhealthy | :task_suffered))
    and (if is_denial and @started_at + 1s <= now <= @ends_at - 1s { @has_lapsed })
    and (every server: ServerId {
      if earlier.heard_from(server) is some(heard_at) {
        @heard_from(server)
          == if server != report.server { heard_at } else { max(heard_at, speaks_for) }
      }
    })
    and every task: Name {
      if earlier.watch(task) is some(was) {
        @watch(task) is some(watch)
          and watch.has_counted(was, report.tasks.get(task) else Tally {}, now, span)
      }
    }
}

// Takes a report from any server that's behind one of the drill's tasks.
pub fn Monitor.hear(edit self, report: Report, now: Moment) {
  // No report can bring back a drill that's over, or move its end.
  claim if (old self).ending(now) is not none { identical(self, old self) }
  claim @continues(old self) and @leased_until == old @leased_until
  claim if not report.is_healthy { @ending(now) is not none }
  claim if (old self).ending(now) is none { @has_heard(old self, report, now) }

  // However late it comes, what was measured by the drill's end is among the drill's own counts.
  claim if (old self).ending(now) is none and report.measured_at <= @ends_at {
    every task: Name {
      if (old self).watch(task) is some(was) and @watch(task) is some(watch) {
        watch.has_gained_during(was, report.tasks.get(task) else Tally {})
      }
    }
  }

  // Only a report that was made after the drill's end lets its server off reporting again.
  claim every server: ServerId {
    if @heard_from(server) is some(last)
        and last > @ends_at
        and (old self).heard_from(server) != last {
      server == report.server and report.measured_at > @ends_at
    }
  }

  if @ending(now) is not none { return }

  @updated_at = now
  if not report.is_healthy { @stopped_by = :unhealthy_server }
  if @shows_lapse(report, now) { @has_lapsed = true }
  @note_server(report, now)
  @count_attempts(report, now)
}

// The target has to say that it's applying the fault, or a drill that never happened could pass.
fn Monitor.is_denied_by(self, report: Report, now: Moment) -> Bool {
  report.server == @target and report.drill != @drill_id and now <= @ends_at
}

fn Monitor.shows_lapse(self, report: Report, now: Moment) -> Bool {
  @is_denied_by(report, now) and @started_at + transit_time <= now <= @ends_at - transit_time
}

// Puts off the time by which the report's server has to report again.
fn Monitor.note_server(edit self, report: Report, now: Moment) {
  // The target's 15 seconds to confirm the fault run from the start.
  var heard_at = if @is_denied_by(report, now) { @started_at } else { now }

  // However late it comes, a report that was made in the drill leaves its last seconds untold.
  if report.measured_at <= @ends_at { heard_at = min(heard_at, @ends_at) }
  if @roster.servers.get(report.server) is some(at) {
    @servers_heard_at[at] = max(@servers_heard_at[at], heard_at)
  }
}

fn Monitor.count_attempts(edit self, report: Report, now: Moment) {
  claim identical(self, Monitor { ..old self, watches: @watches })
  claim @watches.size == (old self).watches.size
  claim every task, place in @roster.tasks {
    tally = report.tasks.get(task) else Tally {}
    @watches[place].has_counted((old self).watches[place], tally, now, @span_of(report, now))
  }

  if report.tasks.is_empty() { return }

  // A gateway's report may count every task and reach every drill, so each looks up just its own.
  span = @span_of(report, now)
  var watches: List<Watch> = copy @watches[..]
  for name, at in @roster.tasks {
    invariant every task, place in @roster.tasks {
      was = @watches[place]
      if _rest.has(task) {
        watches[place] == was
      } else {
        watches[place].has_counted(was, report.tasks.get(task) else Tally {}, now, span)
      }
    }

    if report.tasks.get(name) is some(tally) { watches[at].add(tally, now, span) }
  }

  @watches = Frozen.of(watches)
}

fn Monitor.span_of(self, report: Report, now: Moment) -> Span {
  since = report.since else @started_at
  if min(now, report.measured_at) > @ends_at {
    return if since > @ends_at { :past_end } else { :across_end }
  }

  if since <= @started_at { return :across_start }
  if now <= @ends_at { :inside } else { :late }
}

// A drill that's already over keeps its own ending.
pub fn Monitor.stop(edit self, cause: Cause, now: Moment) {
  claim @ending(now) == ((old self).ending(now) else cause.ending)
  claim if (old self).ending(now) is not none { identical(self, old self) }
  claim @continues(old self) and @has_same_reports(old self)
  claim every task: Name {
    if @has_proven(task) { (old self).has_proven(task) }
  }

  if @ending(now) is not none { return }
  @updated_at = now
  @stopped_by = cause
}

// How much longer the agent may apply the fault without asking again.
fn Monitor.lease(self, now: Moment) -> Duration? {
  claim if result is some(lease) { 0s < lease <= 10s and now + lease <= @ends_at }
  claim if @stopped_by is not none or @watches.any(watch => watch.suffers) { result is none }

  // Silence stops the fault within 15 seconds, even if no later poll is answered.
  claim if result is some(lease) {
    @servers_heard_at.all(heard_at => now + lease <= heard_at + 15s)
      and @watches.all(watch => now + lease <= watch.heard_at + 15s)
  }

  if @ending(now) is not none or now >= @ends_at { return none }
  min(max_lease, min(@ends_at, @deadline()) - now)
}

// Gives the target its next lease. If the last one has run out, the agent undid the fault
// meanwhile.
pub fn Monitor.renew(edit self, now: Moment) -> Duration? {
  claim @continues(old self)
  claim identical(self, Monitor {
    ..old self,
    leased_until: @leased_until,
    has_lapsed: @has_lapsed,
  })

  claim (result is none) == ((old self).ending(now) is not none or now >= @ends_at)
  claim if result is none { identical(self, old self) }
  claim if result is some(lease) {
    0s < lease <= 10s and @started_at <= now and now + lease <= @ends_at and @is_calm(now + lease)
  }

  claim if result is some(lease) { @leased_until == now + lease }

  // Unless it has lapsed, no moment before `leased_until` was without a lease.
  claim if result is some(lease) and not @has_lapsed {
    every moment: Moment {
      if moment < @leased_until { moment < old @leased_until or now <= moment < now + lease }
    }
  }

  lease = try @lease(now)
  if now > @leased_until { @has_lapsed = true }
  @leased_until = now + lease
  lease
}

// The verdicts of a drill that's over, or is being cut short.
pub fn Monitor.final_comparisons(self, now: Moment) -> List<Comparison> {
  claim every comparison in result {
    if comparison.verdict is :held_up { @has_proven(comparison.task) }
  }

  claim if @ending(now) is none | some(:reports_missing | :frozen) {
    result.all(it => it.verdict is :inconclusive)
  }

  @comparisons(@ending(now))
}

pub fn Monitor.comparisons(self, ending: Ending?) -> List<Comparison> {
  claim every comparison in result {
    if comparison.verdict is :held_up {
      ending == :completed
        and @watch(comparison.task) is some(watch)
        and watch.has_held_up(@ends_at - @started_at)
    }
  }

  @roster.tasks.map((task, at) => {
    watch = @watches[at]
    Comparison {
      task,
      before: watch.baseline.before,
      during: watch.during(),
      latest: watch.latest(),
      verdict: watch.verdict(ending, @ends_at - @started_at),
    }
  })
}
