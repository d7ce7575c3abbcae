// The stored data, and the rules that every change to it has to follow.
import server/saved_state { Tx }
import server/store
import ./coverage { Coverage, Finding }
import ./drill { Drill, Outcome }
import ./health { Pulse, Traffic }
import ./monitor { Monitor }
import ./names { Name }
import ./bidding { Bid }
import ./calendar
import ./catalog { Agent, Approval, Component, Fault, ServerId, Task }

// Operators run the portal. They manage accounts, but belong to no agency.
pub const operator_role = 1

// After a drill, its tasks are left alone for this long. The agent's lease runs out in that time,
// and the drill's failures leave the next one's baseline.
const rest_after_drill = 10m

pub data Person { agency: Name }

pub data TaskIndexes { component: store.Index<Name> }

pub TaskIndexes is store.Indexes<Name, Task> {
  fn add_keys(edit self, _name: Name, task: Task) {
    claim every name: Name {
      @component.has(name) == ((old @component).has(name) or task.components.has(name))
    }

    for component in task.components { @component.add(component) }
  }
}

pub data AgentIndexes { caller: store.Index<Text> }

pub AgentIndexes is store.Indexes<ServerId, Agent> {
  // This is the id that server/api_keys gives a caller who signs in with the key.
  fn add_keys(edit self, _server: ServerId, agent: Agent) {
    @caller.add_unique("key:{agent.key_id}")
  }
}

pub data DrillIndexes { id: store.Index<Text> }

pub DrillIndexes is store.Indexes<Name, Drill> {
  fn add_keys(edit self, _component: Name, drill: Drill) { @id.add_unique(drill.id) }
}

// An open drill's monitor, and the components whose servers' reports it needs.
pub data Watched { components: Frozen<Set<Name>>, monitor: Monitor }

pub data WatchedIndexes { over_at: store.Due }

pub WatchedIndexes is store.Indexes<Name, Watched> {
  fn add_keys(edit self, _component: Name, watched: Watched) {
    @over_at.add(watched.monitor.over_at())
  }
}

pub type State {
  pub people: store.Table<Text, Person> = store.Table(),  // by account id
  pub components: store.Table<Name, Component> = store.Table(),
  pub tasks: store.Table<Name, Task, store.InMemory, TaskIndexes> = store.Table(),
  pub agents: store.Table<ServerId, Agent, store.InMemory, AgentIndexes> = store.Table(),
  pub coverage: store.Table<Name, Coverage> = store.Table(),  // by task
  pub history: store.Table<Text, Outcome> = store.Table(),    // by drill id

  // By component, since each has at most one.
  pub open_drills: store.Table<Name, Drill, store.InMemory, DrillIndexes> = store.Table(),

  // By component and fault. `last_drilled` is when the last such drill ended.
  pub approvals: store.Table<(Name, Text), Approval> = store.Table(),
  pub last_drilled: store.Table<(Name, Text), Moment> = store.Table(),

  // The rest is out of date within seconds. It isn't saved, so reports don't wait for the disk.
  pub pulses: store.Table<ServerId, Pulse, store.Unsaved> = store.Table(),
  pub traffic: store.Table<Name, Traffic, store.Unsaved> = store.Table(),  // by task

  // By component.
  pub monitors: store.Table<Name, Watched, store.Unsaved, WatchedIndexes> = store.Table(),
  pub bids: store.Table<Name, Bid, store.Unsaved> = store.Table(),
}

pub State is store.Tables

pub const database = saved_state.Database<State>.new()

// The tasks that a drill on this component would affect, by name.
pub fn State.tasks_using(self, component: Name) -> List<(Name, Task)> {
  claim every name: Name {
    if @tasks.row(name) is some(task) and task.components.has(component) {
      result.has((name, task))
    }
  }

  claim every pair in result {
    @tasks.row(pair.0) == pair.1 and pair.1.components.has(component)
  }

  @tasks.all_with_key(it => it.component, component).to_list()
}

// An approval only counts while the person who gave it is in the agency that owns the component.
pub fn State.approval(self, component: Name, fault: Fault) -> Approval? {
  approval = try @approvals.get((component, fault.name))
  approver = try @people.get(approval.approved_by)
  if @components.get(component)?.agency == approver.agency { approval } else { none }
}

pub fn State.has_drilled_since(self, component: Name, fault: Fault, since: Moment) -> Bool {
  @last_drilled.get((component, fault.name)) is some(ended_at) and ended_at > since
}

pub fn State.is_resting(self, component: Name, now: Moment) -> Bool {
  Fault.all.any(fault => @has_drilled_since(component, fault, now - rest_after_drill))
}

// What must be true of the stored data after every change, in the words of NOTES.md.
pub spec fn State.drills_are_approved(self) -> Bool {
  every name: Name {
    if @open_drills.row(name) is some(drill) {
      @approvals.row((name, drill.fault.name)) is some(approval)
        and approval.approved_by == drill.approved_by
        and drill.ends_at <= approval.until
        and @people.row(drill.approved_by) is some(approver)
        and @components.row(name) is some(component)
        and approver.agency == component.agency
    }
  }
}

spec fn State.drills_avoid_protected_dates(self) -> Bool {
  every name: Name {
    if @open_drills.row(name) is some(drill) { @dates_allow(name, drill.started_at, drill.ends_at) }
  }
}

spec fn State.drills_share_no_task(self) -> Bool {
  every task_name: Name {
    every one: Name {
      every other: Name {
        if @tasks.row(task_name) is some(task)
            and task.components.has(one)
            and task.components.has(other)
            and @open_drills.row(one) is not none
            and @open_drills.row(other) is not none {
          one == other
        }
      }
    }
  }
}

// No task that depends on the component has a protected date in this time.
pub spec fn State.dates_allow(self, component: Name, starts: Moment, ends: Moment) -> Bool {
  every name: Name {
    if @tasks.row(name) is some(task) and task.components.has(component) {
      every period in task.protected_dates { ends <= period.starts or period.ends <= starts }
    }
  }
}

// No task that depends on the component is under a drill.
pub spec fn State.tasks_are_free(self, component: Name) -> Bool {
  every name: Name {
    if @tasks.row(name) is some(task) and task.components.has(component) {
      every other in task.components { @open_drills.row(other) is none }
    }
  }
}

// Each monitor follows its component's open drill. A restart leaves no monitors, so keeps this
// true.
pub spec fn State.monitors_match_drills(self) -> Bool {
  every name: Name {
    if @monitors.row(name) is some(watched) {
      @open_drills.row(name) is some(drill)
        and watched.monitor.drill_id == drill.id
        and watched.monitor.target == (name, drill.server)
        and watched.monitor.started_at == drill.started_at
        and watched.monitor.ends_at == drill.ends_at
        and @is_covered_by(watched, name)
    }
  }
}

// It watches just the tasks that depend on the component, each against a valid baseline and its
// own tolerance, and listens to every component behind them.
pub spec fn State.is_covered_by(self, watched: Watched, component: Name) -> Bool {
  every name: Name {
    if @tasks.row(name) is some(task) and task.components.has(component) {
      watched.monitor.watch(name) is some(watch)
        and watch.baseline.tolerance == task.tolerance
        and watch.baseline.before.is_baseline()
        and every other in task.components { watched.components.has(other) }
    } else {
      watched.monitor.watch(name) is none
    }
  }
}

// Only an enrolled server has a pulse, so one that was removed doesn't count as capacity.
spec fn State.pulses_have_agents(self) -> Bool {
  every server: ServerId {
    @pulses.row(server) is none or @agents.row(server) is not none
  }
}

// What the server said about its health, if that was in the last 15 seconds.
pub spec fn State.said_healthy(self, server: ServerId, now: Moment) -> Bool? {
  pulse = try @pulses.row(server)
  if pulse.heard_at <= now < pulse.heard_at + 15s { pulse.is_healthy } else { none }
}

pub spec fn is_distinct(servers: [ServerId]) -> Bool {
  every i in 0..servers.size {
    every j in 0..i { servers[i] != servers[j] }
  }
}

// These are different servers that are healthy, and the component could do without one of its own.
pub spec fn State.has_one_to_spare(
  self,
  component: Name,
  servers: [ServerId],
  now: Moment,
) -> Bool {
  is_distinct(servers)
    and (every server in servers { @said_healthy(server, now) == true })
    and @components.row(component) is some(listed)
    and listed.spare >= 1
    and servers.count(server => server.0 == component) - 1 >= listed.servers - listed.spare
}

// A drill that has just started took a healthy server that could be spared. No server behind its
// tasks is unhealthy, and it watches all those that are reporting.
pub spec fn State.has_started_safely(self, name: Name, now: Moment) -> Bool {
  opaque
  @open_drills.row(name) is some(drill)
    and @monitors.row(name) is some(watched)
    and drill.started_at == now
    and @said_healthy((name, drill.server), now) == true
    and (any servers: List<ServerId> { @has_one_to_spare(name, servers, now) })
    and every server: ServerId {
      if watched.components.has(server.0) and @said_healthy(server, now) is some(is_healthy) {
        is_healthy and watched.monitor.heard_from(server) == now
      }
    }
}

pub spec fn drills_start_safely(before: State, after: State, now: Moment) -> Bool {
  every name: Name {
    if after.open_drills.row(name) is some(drill) and before.open_drills.row(name) != drill {
      after.has_started_safely(name, now)
    }
  }
}

// These are about one change. An unhealthy report ends every drill that listens to its server.
spec fn bad_reports_end_drills(before: State, after: State, now: Moment) -> Bool {
  every server: ServerId {
    if after.pulses.row(server) is some(pulse)
        and not pulse.is_healthy
        and before.pulses.row(server) != pulse {
      every name: Name {
        if after.monitors.row(name) is some(watched) and watched.components.has(server.0) {
          watched.monitor.ending(now) is not none
        }
      }
    }
  }
}

// A drill's monitor is never swapped for a new one, and doesn't change at all once the drill's
// over.
spec fn drills_stay_over(before: State, after: State, now: Moment) -> Bool {
  every name: Name {
    if before.open_drills.row(name) is not none and after.monitors.row(name) is some(watched) {
      before.monitors.row(name) is some(was)
        and watched.monitor.continues(was.monitor)
        and (was.monitor.ending(now) is none or identical(watched.monitor, was.monitor))
    }
  }
}

spec fn dates_are_saved_right(before: State, after: State) -> Bool {
  every name: Name {
    if after.tasks.row(name) is some(task) and before.tasks.row(name) != task {
      calendar.are_right(task.protected_dates, task.time_zone)
    }
  }
}

// The task's tolerance and list of components are as they were, and so is each of those components.
spec fn is_task_unchanged(before: State, after: State, name: Name) -> Bool {
  task = after.tasks.row(name) else return before.tasks.row(name) is none
  before.tasks.row(name) is some(was)
    and was.components == task.components
    and was.tolerance == task.tolerance
    and every component in task.components {
      after.components.row(component) == before.components.row(component)
    }
}

spec fn changes_outdate_results(before: State, after: State) -> Bool {
  every name: Name {
    if after.coverage.row(name) is some(known) and not is_task_unchanged(before, after, name) {
      every finding in known.findings { finding.has_changed_since }
    }
  }
}

// A result that's still to come can't be marked as outdated, so a change has to end its drill.
spec fn changes_end_drills(before: State, after: State) -> Bool {
  every drilled: Name {
    every name: Name {
      if after.monitors.row(drilled) is some(watched) and watched.monitor.watch(name) is not none {
        is_task_unchanged(before, after, name)
      }
    }
  }
}

// A result that could show as proven was there already, or is from a whole drill that has just
// ended.
pub spec fn results_are_earned(before: State, after: State, now: Moment) -> Bool {
  every name: Name {
    if after.coverage.row(name) is some(known) {
      every finding in known.findings {
        if finding.held_up and not finding.has_changed_since {
          before.has_result(name, finding)
            or (finding.found_at == now and before.has_shown(name, finding))
        }
      }
    }
  }
}

pub spec fn State.has_result(self, task: Name, finding: Finding) -> Bool {
  @coverage.row(task) is some(known) and known.findings.has(finding)
}

pub spec fn State.has_shown(self, task: Name, finding: Finding) -> Bool {
  @open_drills.row(finding.component) is some(drill)
    and drill.id == finding.drill_id
    and drill.fault == finding.fault
    and @monitors.row(finding.component) is some(watched)
    and watched.monitor.has_proven(task)
}

pub proof fn new_state_is_safe() {
  claim State {}.drills_are_approved()
  claim State {}.drills_avoid_protected_dates()
  claim State {}.drills_share_no_task()
  claim State {}.monitors_match_drills()
  claim State {}.pulses_have_agents()
}

pub State is saved_state.Stored {
  keeps_members = true

  fn rules(before: State, after: State, edit tx: Tx) {
    // A new table won't compile until it's listed here. Give it a rule, or write `name: _`.
    State {
      people,
      components,
      tasks,
      approvals,
      agents,
      coverage: _,
      open_drills,
      history,
      monitors: _,
      last_drilled,
      pulses: _,
      bids: _,
      traffic: _,
    } = after

    by_operator = people.all_changes(before.people, (_, _, _) => tx.role >= operator_role)
    tx.guard_rule("only an operator says who is in an agency", by_operator)

    agency = before.people.get(tx.user_id)?.agency
    own_components = components.all_changes(before.components, (_, was, component) => {
      (was is none or was?.agency == agency) and (component is none or component?.agency == agency)
    })

    tx.guard_rule("only its agency changes a component", own_components)

    own_tasks = tasks.all_changes(before.tasks, (_, was, task) => {
      (was is none or was?.agency == agency) and (task is none or task?.agency == agency)
    })

    tx.guard_rule("only its agency changes a task", own_tasks)

    none_unknown = tasks.all_changes(before.tasks, (_, _, changed) => {
      task = changed else return true
      task.components.all(name => components.has(name))
    })

    none_removed = components.all_changes(before.components, (name, _, component) => {
      component is not none or after.tasks_using(name).is_empty()
    })

    tx.guard_rule("a task's components are listed", none_unknown and none_removed)

    own_approvals = approvals.all_changes(before.approvals, ((name, _), _, changed) => {
      approval = changed else return true
      approval.approved_by == tx.user_id
        and components.get(name) is some(component)
        and agency == component.agency
    })

    tx.guard_rule("only a component's agency approves its drills", own_approvals)

    own_agents = agents.all_changes(before.agents, ((name, _), _, _) => {
      before.components.get(name) is some(component) and agency == component.agency
    })

    tx.guard_rule("only a component's agency enrolls its agents", own_agents)

    // Each of the next three is tested as a drill starts. The one after them keeps it true.
    is_approved = open_drills.all_changes(before.open_drills, (name, _, changed) => {
      drill = changed else return true
      after.approval(name, drill.fault) is some(approval)
        and approval.approved_by == drill.approved_by
        and drill.ends_at <= min(approval.until, tx.now + 1s * approval.seconds)
    })

    tx.guard_rule("a drill is approved by its component's owner", is_approved)

    avoids_dates = open_drills.all_changes(before.open_drills, (name, _, changed) => {
      drill = changed else return true
      after.tasks_using(name).all(((_, task)) => {
        not calendar.is_protected(task.protected_dates, tx.now, drill.ends_at)
      })
    })

    tx.guard_rule("a drill avoids its tasks' protected dates", avoids_dates)

    is_alone = open_drills.all_changes(before.open_drills, (name, was, drill) => {
      drill is none
        or (was is none and after.tasks_using(name).all(((_, task)) => {
          task.components.all(other => {
            (other == name or not open_drills.has(other)) and not after.is_resting(other, tx.now)
          })
        }))
    })

    tx.guard_rule("a task has one drill at a time, and a rest after it", is_alone)

    tasks_are_fixed = tasks.all_changes(before.tasks, (_, _, changed) => {
      task = changed else return true
      not task.components.any(name => open_drills.has(name))
    })

    approvals_are_fixed = approvals.all_changes(before.approvals, ((name, fault), _, _) => {
      open_drills.get(name)?.fault.name != fault
    })

    approvers_are_fixed = people.all_changes(before.people, (id, _, _) => {
      open_drills.all().values().all(drill => drill.approved_by != id)
    })

    components_are_fixed =
      components.all_changes(before.components, (name, _, _) => not open_drills.has(name))
    tx.guard_rule(
      "what a drill was planned on doesn't change under it",
      tasks_are_fixed and approvals_are_fixed and approvers_are_fixed and components_are_fixed,
    )

    is_recorded = open_drills.all_changes(before.open_drills, (name, was, _) => {
      drill = was else return true
      history.has(drill.id) and last_drilled.get((name, drill.fault.name)) == tx.now
    })

    history_is_fixed = history.all_old_rows(before.history, _ => false)
    tx.guard_rule("a drill's end is recorded for good", is_recorded and history_is_fixed)

    if not tx.skips_proof {
      proved require if before.drills_are_approved() { after.drills_are_approved() }
      proved require if before.drills_avoid_protected_dates() {
        after.drills_avoid_protected_dates()
      }

      proved require if before.drills_share_no_task() { after.drills_share_no_task() }
      proved require if before.monitors_match_drills() { after.monitors_match_drills() }
      proved require if before.pulses_have_agents() { after.pulses_have_agents() }
      proved require drills_start_safely(before, after, tx.now)
      proved require changes_outdate_results(before, after)
      proved require if before.monitors_match_drills() { changes_end_drills(before, after) }
      proved require results_are_earned(before, after, tx.now)
      proved require dates_are_saved_right(before, after)
      proved require bad_reports_end_drills(before, after, tx.now)
      proved require drills_stay_over(before, after, tx.now)
    }
  }
}
