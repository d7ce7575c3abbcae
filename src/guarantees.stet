// What `State.rules` proves of every change, by any route or job. None of this is run. The
// methods are about one state, and the functions that take `before` and `after` about one change.
part of state

pub spec fn State.drills_are_approved(self) -> Bool {
  every name: Name {
    if @open_drills.row(name) is some(drill) {
      @approvals.row((name, drill.fault.name)) is some(approval)
        and approval.approved_by == drill.approved_by
        and drill.ends_at <= approval.until
        and @people.row(drill.approved_by) is some(approver)
        and @components.row(name) is some(component)
        and approver.agency == component.agency
    }
  }
}

spec fn State.drills_avoid_protected_dates(self) -> Bool {
  every name: Name {
    if @open_drills.row(name) is some(drill) { @dates_allow(name, drill.started_at, drill.ends_at) }
  }
}

pub spec fn State.drills_obey_freeze(self) -> Bool {
  @freeze is none or every name: Name { @open_drills.row(name) is none }
}

spec fn State.drills_share_no_task(self) -> Bool {
  every task_name: Name {
    every one: Name {
      every other: Name {
        if @tasks.row(task_name) is some(task)
            and task.components.has(one)
            and task.components.has(other)
            and @open_drills.row(one) is not none
            and @open_drills.row(other) is not none {
          one == other
        }
      }
    }
  }
}

// No task that depends on the component has a protected date in this time.
pub spec fn State.dates_allow(self, component: Name, starts: Moment, ends: Moment) -> Bool {
  every name: Name {
    if @tasks.row(name) is some(task) and task.components.has(component) {
      every period in task.protected_dates { ends <= period.starts or period.ends <= starts }
    }
  }
}

// The task's hours, if it has some and depends on the component.
spec fn State.hours_of_affected(self, name: Name, component: Name) -> Hours? {
  task = try @tasks.row(name)
  if task.components.has(component) { @task_hours.row(name) } else { none }
}

// All of this time is within the component's hours, and those of each task that depends on it.
pub spec fn State.hours_allow(self, component: Name, starts: Moment, ends: Moment) -> Bool {
  (if @component_hours.row(component) is some(hours) { hours.include_all(starts, ends) })
    and every name: Name {
      if @hours_of_affected(name, component) is some(hours) { hours.include_all(starts, ends) }
    }
}

// No task that depends on the component is under a drill.
pub spec fn State.tasks_are_free(self, component: Name) -> Bool {
  every name: Name {
    if @tasks.row(name) is some(task) and task.components.has(component) {
      every other in task.components { @open_drills.row(other) is none }
    }
  }
}

// Each monitor follows its component's open drill. A restart leaves no monitors, so keeps this
// true.
pub spec fn State.monitors_match_drills(self) -> Bool {
  every name: Name {
    if @monitors.row(name) is some(watched) {
      @open_drills.row(name) is some(drill)
        and watched.monitor.drill_id == drill.id
        and watched.monitor.target == (name, drill.server)
        and watched.monitor.started_at == drill.started_at
        and watched.monitor.ends_at == drill.ends_at
        and @is_covered_by(watched, name)
    }
  }
}

// It watches just the tasks that depend on the component, each against a valid baseline and its
// own tolerance, and every component behind them.
pub spec fn State.is_covered_by(self, watched: Watched, component: Name) -> Bool {
  every name: Name {
    if @tasks.row(name) is some(task) and task.components.has(component) {
      watched.monitor.watch(name) is some(watch)
        and watch.baseline.tolerance == task.tolerance
        and watch.baseline.before.is_baseline()
        and every other in task.components { watched.components.has(other) }
    } else {
      watched.monitor.watch(name) is none
    }
  }
}

// Only an enrolled server has a pulse, so one that was removed doesn't count as capacity.
pub spec fn State.pulses_have_agents(self) -> Bool {
  every server: ServerId {
    @pulses.row(server) is none or @agents.row(server) is not none
  }
}

// The server's key was issued to someone who hasn't been removed.
pub spec fn State.has_valid_key(self, server: ServerId) -> Bool {
  @agents.row(server) is some(agent) and @people.row(agent.enrolled_by) is not none
}

// Nothing that a leaver's key has said about its server's health counts, so that's silent.
spec fn State.pulses_have_valid_keys(self) -> Bool {
  every server: ServerId { @pulses.row(server) is none or @has_valid_key(server) }
}

pub spec fn State.no_drill_watches(self, component: Name) -> Bool {
  every name: Name {
    if @monitors.row(name) is some(watched) { not watched.components.has(component) }
  }
}

pub spec fn State.is_enrolled_in(self, components: Set<Name>, server: ServerId) -> Bool {
  components.has(server.0) and @agents.row(server) is not none
}

// What the server said about its health, if that was in the last 15 seconds.
pub spec fn State.said_healthy(self, server: ServerId, now: Moment) -> Bool? {
  pulse = try @pulses.row(server)
  if pulse.heard_at <= now < pulse.heard_at + 15s { pulse.is_healthy } else { none }
}

pub spec fn is_distinct(servers: [ServerId]) -> Bool {
  every i in 0..servers.size {
    every j in 0..i { servers[i] != servers[j] }
  }
}

// These are different servers that are healthy, and the component could do without one of its own.
pub spec fn State.has_one_to_spare(
  self,
  component: Name,
  servers: [ServerId],
  now: Moment,
) -> Bool {
  is_distinct(servers)
    and (every server in servers { @said_healthy(server, now) == true })
    and @components.row(component) is some(listed)
    and listed.spare >= 1
    and servers.count(server => server.0 == component) - 1 >= listed.servers - listed.spare
}

// Some task depends on both components, so a drill on `drilled` would affect it.
pub spec fn State.is_behind_tasks_of(self, component: Name, drilled: Name) -> Bool {
  any name: Name {
    @tasks.row(name) is some(task)
      and task.components.has(drilled)
      and task.components.has(component)
  }
}

// Every enrolled server behind the component's tasks has last reported healthy, within 15 seconds.
pub spec fn State.all_said_healthy(self, drilled: Name, now: Moment) -> Bool {
  every server: ServerId {
    if @agents.row(server) is not none and @is_behind_tasks_of(server.0, drilled) {
      @said_healthy(server, now) == true
    }
  }
}

// No server behind the component's tasks has last said that it's under a drill's fault.
pub spec fn State.none_is_under_fault(self, drilled: Name) -> Bool {
  every server: ServerId {
    if @pulses.row(server) is some(pulse) and @is_behind_tasks_of(server.0, drilled) {
      pulse.drill is none
    }
  }
}

// A drill that has just started took a healthy server that could be spared. Every enrolled server
// behind its tasks is healthy and free of faults, and it watches them all. Its start doesn't pass
// for word from any server or task.
pub spec fn State.has_started_safely(self, name: Name, now: Moment) -> Bool {
  opaque
  @open_drills.row(name) is some(drill)
    and @monitors.row(name) is some(watched)
    and drill.started_at == now
    and @said_healthy((name, drill.server), now) == true
    and watched.monitor.heard_from((name, drill.server)) is not none
    and (if @pulses_have_agents() { @all_said_healthy(name, now) })
    and @none_is_under_fault(name)
    and (any servers: List<ServerId> { @has_one_to_spare(name, servers, now) })
    and every server: ServerId {
      if watched.components.has(server.0) and @said_healthy(server, now) is some(is_healthy) {
        is_healthy and watched.monitor.heard_from(server) == @pulses.row(server)?.heard_at
      }
    }
    and every task: Name {
      if watched.monitor.watch(task) is some(watch) {
        @traffic.row(task)?.heard_at == watch.heard_at
      }
    }
}

pub spec fn drills_start_safely(before: State, after: State, now: Moment) -> Bool {
  every name: Name {
    if after.open_drills.row(name) is some(drill) and before.open_drills.row(name) != drill {
      after.has_started_safely(name, now)
    }
  }
}

// A drill starts out watching every enrolled server behind its tasks. While it's going, it adds
// each one that's enrolled there, from that moment, and no other.
spec fn drills_watch_new_agents(before: State, after: State, now: Moment) -> Bool {
  every name: Name {
    if before.open_drills.row(name) is not none
        and before.monitors.row(name) is some(was)
        and after.monitors.row(name) is some(watched)
        and was.monitor.ending(now) is none {
      every server: ServerId {
        is_new =
          after.is_enrolled_in(watched.components, server) and before.agents.row(server) is none
        (watched.monitor.heard_from(server) is not none)
            == (is_new or was.monitor.heard_from(server) is not none)
          and if is_new and was.monitor.heard_from(server) is none {
            watched.monitor.heard_from(server) == now
          }
      }
    }
  }
}

// An unhealthy report ends every drill that watches its server.
spec fn bad_reports_end_drills(before: State, after: State, now: Moment) -> Bool {
  every server: ServerId {
    if after.pulses.row(server) is some(pulse)
        and not pulse.is_healthy
        and before.pulses.row(server) != pulse {
      every name: Name {
        if after.monitors.row(name) is some(watched) and watched.components.has(server.0) {
          watched.monitor.ending(now) is not none
        }
      }
    }
  }
}

// The servers that a leaver enrolled stay enrolled, and no drill that watches one is left open.
spec fn leavers_leave_none_unwatched(before: State, after: State) -> Bool {
  every server: ServerId {
    if before.has_valid_key(server)
        and before.agents.row(server) is some(agent)
        and after.people.row(agent.enrolled_by) is none {
      after.agents.row(server) == agent and after.no_drill_watches(server.0)
    }
  }
}

// A drill's monitor is never swapped for a new one, and doesn't change at all once the drill's
// over.
spec fn drills_stay_over(before: State, after: State, now: Moment) -> Bool {
  every name: Name {
    if before.open_drills.row(name) is not none and after.monitors.row(name) is some(watched) {
      before.monitors.row(name) is some(was)
        and watched.monitor.extends(was.monitor)
        and (was.monitor.ending(now) is none or identical(watched.monitor, was.monitor))
    }
  }
}

// A drill starts within all the hours that apply to it, and only stays open under new ones if it
// lies within those too.
spec fn drills_keep_hours(before: State, after: State) -> Bool {
  every name: Name {
    if after.open_drills.row(name) is some(drill) {
      if before.open_drills.row(name) == drill {
        fits_new_hours(before, after, name, drill)
      } else {
        after.hours_allow(name, drill.started_at, drill.ends_at)
      }
    }
  }
}

spec fn fits_new_hours(before: State, after: State, component: Name, drill: Drill) -> Bool {
  fits_if_new(drill, before.component_hours.row(component), after.component_hours.row(component))
    and every task: Name {
      fits_if_new(
        drill,
        before.hours_of_affected(task, component),
        after.hours_of_affected(task, component),
      )
    }
}

spec fn fits_if_new(drill: Drill, was: Hours?, current: Hours?) -> Bool {
  hours = current else return true
  was == hours or hours.include_all(drill.started_at, drill.ends_at)
}

spec fn dates_are_saved_right(before: State, after: State) -> Bool {
  every name: Name {
    if after.tasks.row(name) is some(task) and before.tasks.row(name) != task {
      calendar.are_right(task.protected_dates, task.time_zone)
    }
  }
}

// The task's tolerance and list of components are as they were, and so is each of those components.
spec fn is_task_unchanged(before: State, after: State, name: Name) -> Bool {
  task = after.tasks.row(name) else return before.tasks.row(name) is none
  before.tasks.row(name) is some(was)
    and was.components == task.components
    and was.tolerance == task.tolerance
    and every component in task.components {
      after.components.row(component) == before.components.row(component)
    }
}

spec fn changes_outdate_results(before: State, after: State) -> Bool {
  every name: Name {
    if after.coverage.row(name) is some(known) and not is_task_unchanged(before, after, name) {
      every finding in known.findings { finding.has_changed_since }
    }
  }
}

// A result that's still to come can't be marked as outdated, so a change has to end its drill.
spec fn changes_end_drills(before: State, after: State) -> Bool {
  every drilled: Name {
    every name: Name {
      if after.monitors.row(drilled) is some(watched) and watched.monitor.watch(name) is not none {
        is_task_unchanged(before, after, name)
      }
    }
  }
}

// A result that could show as proven was there already, or is from a whole drill that has just
// ended.
pub spec fn results_are_earned(before: State, after: State, now: Moment) -> Bool {
  every name: Name {
    if after.coverage.row(name) is some(known) {
      every finding in known.findings {
        if finding.held_up and not finding.has_changed_since {
          before.has_result(name, finding)
            or (finding.found_at == now and before.has_shown(name, finding))
        }
      }
    }
  }
}

pub spec fn State.has_result(self, task: Name, finding: Finding) -> Bool {
  @coverage.row(task) is some(known) and known.findings.has(finding)
}

// The finding's drill is still open, and its monitor has seen the task through it.
pub spec fn State.has_shown(self, task: Name, finding: Finding) -> Bool {
  @open_drills.row(finding.component) is some(drill)
    and drill.id == finding.drill_id
    and drill.fault == finding.fault
    and @monitors.row(finding.component) is some(watched)
    and watched.monitor.has_proven(task)
}

pub proof fn new_state_is_safe() {
  claim State {}.drills_are_approved()
  claim State {}.drills_avoid_protected_dates()
  claim State {}.drills_obey_freeze()
  claim State {}.drills_share_no_task()
  claim State {}.monitors_match_drills()
  claim State {}.pulses_have_agents()
  claim State {}.pulses_have_valid_keys()
}
