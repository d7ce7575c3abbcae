// The stored data, and the rules that every change to it has to follow. state_rules.stet has those
// that are checked as the service runs, and guarantees.stet those that are proved.
part guarantees, state_rules

import error
import server/http { Request }
import server/saved_state { Tx }
import server/store
import ./coverage { Coverage, Finding }
import ./drill { Drill, Outcome }
import ./health { Pulse, Traffic }
import ./hours { Hours }
import ./monitor { Monitor }
import ./names { Name }
import ./bidding { Bid }
import ./calendar
import ./catalog { Agent, Approval, Component, Fault, Freeze, ServerId, Task }

// Operators run the portal. They manage accounts, but belong to no agency.
pub const operator_role = 1

// After a drill, its tasks are left alone for this long. The agent's lease runs out in that time,
// and the drill's failures leave the next one's baseline.
const rest_after_drill = 10m

// A report has to reach every drill that watches its server, so this bounds the work of a round of
// reports, however the tasks share their components. See `watched_servers`.
pub const max_watched = 200_000

pub data Person { agency: Name }

pub data TaskIndexes { component: store.Index<Name> }

pub TaskIndexes is store.Indexes<Name, Task> {
  fn add_keys(edit self, _name: Name, task: Task) {
    claim every name: Name {
      @component.has(name) == ((old @component).has(name) or task.components.has(name))
    }

    for component in task.components { @component.add(component) }
  }
}

pub data AgentIndexes { caller: store.Index<Text> }

pub AgentIndexes is store.Indexes<ServerId, Agent> {
  // This is the id that server/api_keys gives a caller who signs in with the key.
  fn add_keys(edit self, _server: ServerId, agent: Agent) {
    @caller.add_unique("key:{agent.key_id}")
  }
}

pub data DrillIndexes { id: store.Index<Text> }

pub DrillIndexes is store.Indexes<Name, Drill> {
  fn add_keys(edit self, _component: Name, drill: Drill) { @id.add_unique(drill.id) }
}

pub data OutcomeIndexes { ended_at: store.Index<Moment> }

pub OutcomeIndexes is store.Indexes<Text, Outcome> {
  fn add_keys(edit self, _id: Text, outcome: Outcome) { @ended_at.add(outcome.ended_at) }
}

// An open drill's monitor, and the components whose servers' reports it needs. `began` is the
// drill's start by a clock that nobody can set.
pub data Watched { components: Frozen<Set<Name>>, monitor: Monitor, began: MonotonicTime }

pub data WatchedIndexes { over_at: store.Due }

pub WatchedIndexes is store.Indexes<Name, Watched> {
  fn add_keys(edit self, _component: Name, watched: Watched) {
    @over_at.add(watched.monitor.over_at())
  }
}

pub type State {
  pub people: store.Table<Text, Person> = store.Table(),  // by account id
  pub components: store.Table<Name, Component> = store.Table(),
  pub tasks: store.Table<Name, Task, store.InMemory, TaskIndexes> = store.Table(),
  pub agents: store.Table<ServerId, Agent, store.InMemory, AgentIndexes> = store.Table(),
  pub coverage: store.Table<Name, Coverage> = store.Table(),  // by task

  // These aren't part of a component's or a task's own row, since changing that ends its drills.
  pub component_hours: store.Table<Name, Hours> = store.Table(),
  pub task_hours: store.Table<Name, Hours> = store.Table(),

  // By drill id.
  pub history: store.Table<Text, Outcome, store.InMemory, OutcomeIndexes> = store.Table(),

  // By component, since each has at most one.
  pub open_drills: store.Table<Name, Drill, store.InMemory, DrillIndexes> = store.Table(),

  // By component and fault. `last_drilled` is when the last such drill ended.
  pub approvals: store.Table<(Name, Text), Approval> = store.Table(),
  pub last_drilled: store.Table<(Name, Text), Moment> = store.Table(),

  pub freeze: Freeze? = none,

  // The rest is out of date within seconds. It isn't saved, so reports don't wait for the disk.
  pub pulses: store.Table<ServerId, Pulse, store.Unsaved> = store.Table(),
  pub traffic: store.Table<Name, Traffic, store.Unsaved> = store.Table(),  // by task

  // By component.
  pub monitors: store.Table<Name, Watched, store.Unsaved, WatchedIndexes> = store.Table(),
  pub bids: store.Table<Name, Bid, store.Unsaved> = store.Table(),
}

pub State is store.Tables

pub const database = saved_state.Database<State>.new()

// A read that needs the time. The clock is read after the state, or a report that came in between
// would seem to be from the future, and its server silent.
pub fn read_with_time<T: Copy + Owned>(
  request: Request,
  view: pure fn(State, Moment) -> T fails error.Error,
) -> T {
  claim before Clock.now() { saved_state.Database.state returned _ }

  state = database.state()
  now = Clock.now()
  request.compute(() => view(state, now))
}

// The tasks that a drill on this component would affect, by name.
pub fn State.tasks_using(self, component: Name) -> List<(Name, Task)> {
  claim every name: Name {
    if @tasks.row(name) is some(task) and task.components.has(component) {
      result.has((name, task))
    }
  }

  claim every pair in result {
    @tasks.row(pair.0) == pair.1 and pair.1.components.has(component)
  }

  @tasks.all_with_key(it => it.component, component).to_list()
}

// An approval only counts while the person who gave it is in the agency that owns the component.
pub fn State.approval(self, component: Name, fault: Fault) -> Approval? {
  approval = try @approvals.get((component, fault.name))
  approver = try @people.get(approval.approved_by)
  if @components.get(component)?.agency == approver.agency { approval } else { none }
}

// How many servers the open drills watch. One counts once for each drill that watches it.
pub fn State.watched_servers(self) -> Int {
  var total = 0
  for row in @monitors.all() { total += row.value().monitor.server_count() }
  total
}

// An agent's key only works until the person who was shown it is removed.
pub fn State.is_revoked(self, agent: Agent) -> Bool { not @people.has(agent.enrolled_by) }

pub fn State.has_drilled_since(self, component: Name, fault: Fault, since: Moment) -> Bool {
  @last_drilled.get((component, fault.name)) is some(ended_at) and ended_at > since
}

pub fn State.is_resting(self, component: Name, now: Moment) -> Bool {
  Fault.all.any(fault => @has_drilled_since(component, fault, now - rest_after_drill))
}

// Whether one of the component's tasks has just had a drill, even on a component that it has left.
pub fn State.has_resting_task(self, component: Name, now: Moment) -> Bool {
  var resting = Set<Name>()
  for row in @history.all_by(it => it.ended_at).after(now - rest_after_drill).through(now) {
    resting.extend(row.value().drill.tasks)
  }

  @tasks.all_with_key(it => it.component, component).keys().any(name => resting.has(name))
}

pub State is saved_state.Stored {
  keeps_members = true

  fn rules(before: State, after: State, edit tx: Tx) {
    guard_change(before, after, edit tx)

    // These have to stand here, and not in a helper, to be proved of each route and job.
    if not tx.skips_proof {
      // Approval, protected dates, hours, one drill for each task, and the freeze.
      proved require if before.drills_are_approved() { after.drills_are_approved() }
      proved require if before.drills_avoid_protected_dates() {
        after.drills_avoid_protected_dates()
      }

      proved require drills_keep_hours(before, after)
      proved require if before.drills_share_no_task() { after.drills_share_no_task() }
      proved require if before.drills_obey_freeze() { after.drills_obey_freeze() }
      proved require dates_are_saved_right(before, after)

      // Expiry, and bad or missing reports. agent_calls.stet's claims build on these.
      proved require if before.monitors_match_drills() { after.monitors_match_drills() }
      proved require drills_watch_new_agents(before, after, tx.now)
      proved require bad_reports_end_drills(before, after, tx.now)
      proved require drills_stay_over(before, after, tx.now)

      // Spare capacity, and healthy servers at the start.
      proved require if before.pulses_have_agents() { after.pulses_have_agents() }
      proved require drills_start_safely(before, after, tx.now)

      // People who are removed.
      proved require if before.pulses_have_valid_keys() { after.pulses_have_valid_keys() }
      proved require if before.monitors_match_drills() {
        leavers_leave_none_unwatched(before, after)
      }

      // The map.
      proved require results_are_earned(before, after, tx.now)
      proved require changes_outdate_results(before, after)
      proved require if before.monitors_match_drills() { changes_end_drills(before, after) }
    }
  }
}
