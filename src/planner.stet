// Decides whether a drill may start, and how much it would add to the map.
import ./calendar
import ./catalog { Approval, Fault, ServerId, Task }
import ./coverage
import ./names { Name }
import ./roll_call { UnhealthyServer }
import ./state { State, max_watched }
import ./watch { Baseline }

// A drill that proves nothing mustn't keep the others waiting by running again and again.
const repeat_after = 1h

// A drill waits if more servers than this would then be watched. That leaves room for servers that
// are enrolled while the drills run.
const max_watched_at_start = max_watched / 2

// Why a drill can't start now.
pub type Obstacle =
  | frozen
  | not_approved
  | nothing_to_test
  | tried_recently
  | protected_dates
  | outside_hours
  | no_baseline
  | task_in_drill
  | task_resting
  | server_unhealthy
  | no_spare_capacity
  | server_silent
  | fault_not_undone
  | service_busy

// A drill that may start now. `components` are all those behind its tasks, and `servers` are their
// enrolled servers.
pub check Plan {
  pub readonly component: Name,
  pub readonly fault: Fault,
  pub readonly approval: Approval,
  pub readonly ends_at: Moment,
  pub readonly score: Int,
  pub readonly baselines: Map<Name, Baseline>,
  pub readonly components: Set<Name>,
  pub readonly servers: List<ServerId>,
}

pub spec fn Plan.is_safe(self, state: State, component: Name, now: Moment) -> Bool {
  state.freeze is none
    and state.approval(component, @fault) == some(@approval)
    and @ends_at <= @approval.until
    and state.dates_allow(component, now, @ends_at)
    and state.hours_allow(component, now, @ends_at)
    and state.tasks_are_free(component)
    and @covers_tasks(state, component)
    and state.has_one_to_spare(component, @servers, now)
    and (if state.pulses_have_agents() { state.all_said_healthy(component, now) })
    and state.none_is_under_fault(component)
    and every server: ServerId {
      if @components.has(server.0) and state.said_healthy(server, now) is some(is_healthy) {
        is_healthy and @servers.has(server)
      }
    }
}

// It has a baseline for just the tasks that depend on the component, and all that's behind them.
pub spec fn Plan.covers_tasks(self, state: State, component: Name) -> Bool {
  every name: Name {
    if state.tasks.row(name) is some(task) and task.components.has(component) {
      @baselines.get(name) is some(baseline)
        and baseline.tolerance == task.tolerance
        and baseline.before.is_baseline()
        and state.traffic.row(name)?.heard_at == baseline.heard_at
        and every other in task.components { @components.has(other) }
    } else {
      not @baselines.has(name)
    }
  }
}

// How much remains untested about this fault, over all the tasks that depend on the component.
pub fn score(state: State, component: Name, fault: Fault, now: Moment) -> Int {
  var total = 0
  for task in state.tasks.all_with_key(it => it.component, component).keys() {
    finding = state.coverage.read(task, known => known.find(component, fault)) else none
    total += coverage.status(finding, now).weight
  }

  total
}

// Fails with the first Obstacle that it finds.
pub fn plan(state: State, component: Name, fault: Fault, now: Moment) -> Plan {
  claim if succeeds { result.is_safe(state, component, now) }

  // The component keeps the servers that it needs without the one that's drilled.
  claim if succeeds {
    state.components.row(component) is some(listed)
      and listed.spare >= 1
      and result.servers.count(server => server.0 == component) - 1 >= listed.servers - listed.spare
  }

  // Only a server that owes the drill's own tasks a report is waited for.
  claim if state.pulses_have_agents() and fails :server_silent {
    not state.all_said_healthy(component, now)
  }

  claim if fails :fault_not_undone { not state.none_is_under_fault(component) }

  if state.freeze is not none { fail Obstacle.frozen }

  approval = state.approval(component, fault) else fail Obstacle.not_approved
  ends_at = now + 1s * approval.seconds
  if ends_at > approval.until { fail Obstacle.not_approved }

  untested = score(state, component, fault, now)
  if untested == 0 { fail Obstacle.nothing_to_test }
  if state.has_drilled_since(component, fault, now - repeat_after) { fail Obstacle.tried_recently }

  tasks = state.tasks_using(component)
  if tasks.any(((_, task)) => calendar.is_protected(task.protected_dates, now, ends_at)) {
    fail Obstacle.protected_dates
  }

  if not fits_hours(state, component, now, ends_at) { fail Obstacle.outside_hours }

  components = components_behind(tasks)
  if components.any(name => state.open_drills.has(name)) { fail Obstacle.task_in_drill }
  if components.any(name => state.is_resting(name, now)) { fail Obstacle.task_resting }
  if state.has_resting_task(component, now) { fail Obstacle.task_resting }

  // A drill mustn't add to real trouble.
  roll = roll_call.check_health_and_faults(state, components, now) catch UnhealthyServer {} {
    fail Obstacle.server_unhealthy
  }

  if not can_spare_one(state, component, roll.healthy) { fail Obstacle.no_spare_capacity }

  baselines = baselines_of(state, tasks, now)

  // These come last, since any other obstacle is shown before them.
  if roll.has_silent_server(state, components) { fail Obstacle.server_silent }
  if roll.has_fault { fail Obstacle.fault_not_undone }

  servers = take roll.healthy
  if state.watched_servers() + servers.size > max_watched_at_start { fail Obstacle.service_busy }

  Plan { component, fault, approval, ends_at, score: untested, baselines, components, servers }
}

fn fits_hours(state: State, component: Name, starts: Moment, ends: Moment) -> Bool {
  claim result == state.hours_allow(component, starts, ends)

  if state.component_hours.read(component, hours => hours.allow(starts, ends)) == false {
    return false
  }

  // A portal that has no hours needn't look up each task's.
  state.task_hours.size() == 0
    or state.tasks.all_with_key(it => it.component, component).keys().all(task => {
      state.task_hours.read(task, hours => hours.allow(starts, ends)) != false
    })
}

fn components_behind(tasks: [(Name, Task)]) -> Set<Name> {
  claim every pair in tasks {
    every name in pair.1.components { result.has(name) }
  }

  claim every name in result {
    any pair in tasks { pair.1.components.has(name) }
  }

  var components = Set<Name>()
  for (_, task) in tasks {
    for name in task.components { components.add(name) }
  }

  components
}

// A server that's silent, or has no agent, may be down, so it uses up spare capacity too.
fn can_spare_one(state: State, name: Name, healthy: [ServerId]) -> Bool {
  component = state.components.get(name) else panic("an approved component is listed")
  others = healthy.count(server => server.0 == name) - 1
  component.spare >= 1 and others >= component.servers - component.spare
}

fn baselines_of(state: State, tasks: [(Name, Task)], now: Moment) -> Map<Name, Baseline> {
  claim succeeds or fails :no_baseline
  claim if succeeds {
    every pair in tasks { result.has(pair.0) }
  }

  claim if succeeds {
    every name, baseline in result {
      baseline.before.is_baseline()
        and state.traffic.row(name)?.heard_at == baseline.heard_at
        and any pair in tasks { pair.0 == name and pair.1.tolerance == baseline.tolerance }
    }
  }

  var baselines = Map<Name, Baseline>()
  for (name, task) in tasks {
    baselines[name] = baseline_of(state, name, task, now) else fail Obstacle.no_baseline
  }

  baselines
}

fn baseline_of(state: State, name: Name, task: Task, now: Moment) -> Baseline? {
  traffic = try state.traffic.get(name)
  before = try traffic.baseline(task.tolerance, now)
  Baseline { before, tolerance: task.tolerance, heard_at: traffic.heard_at }
}

// In alphabetical order.
pub fn tasks_without_baseline(state: State, component: Name, now: Moment) -> List<Name> {
  state.tasks_using(component).filter_map(((name, task)) => {
    if baseline_of(state, name, task, now) is none { some(name) } else { none }
  })
}

// Returns the component's drill that would add the most to the map, of those that may start.
pub fn best_plan(state: State, component: Name, now: Moment) -> Plan? {
  claim if result is some(chosen) { chosen.is_safe(state, component, now) }

  var best: Plan? = none
  for fault in Fault.all {
    if best is some(found) and score(state, component, fault, now) <= found.score { continue }
    best = plan(state, component, fault, now) catch obstacle {
      // These hold back every fault, and take a whole plan to find.
      if obstacle is :server_silent | :fault_not_undone | :service_busy { break }
      continue
    }
  }

  best
}
