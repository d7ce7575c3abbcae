// Starts and ends drills. Nothing else edits the open drills, their monitors or the history.
import tasks { cancel_when, is_canceled }
import server/http { Request, Response }
import server/jobs
import server/rules
import server/saved_state { Tx }
import ./bidding
import ./catalog { Fault, ServerId }
import ./coverage { Coverage, Finding }
import ./drill { Drill, Ending, Outcome }
import ./health { Report }
import ./hours { Hours }
import ./monitor { Monitor }
import ./names { Name }
import ./planner { Plan }
import ./refusals { Refusals, Refused }
import ./state { State, Watched, database, drills_start_safely, max_watched, results_are_earned }

// Starts a drill on this server, if one may start and is worth running.
pub fn try_start(edit state: State, edit tx: Tx, target: ServerId) {
  claim if (old state).monitors_match_drills() { state.monitors_match_drills() }
  claim drills_start_safely(old state, state, tx.now)

  (component, server) = target
  if health.condition(state.pulses.get(target), tx.now) is not :healthy { return }

  plan = bid(edit state, component, tx.now) else return

  drill = Drill {
    id: tx.new_id(),
    server,
    fault: plan.fault,
    approved_by: plan.approval.approved_by,
    started_at: tx.now,
    ends_at: plan.ends_at,
    tasks: plan.baselines.keys(),
  }

  servers = last_heard(state, plan.servers + [target])
  monitor = Monitor(drill.id, target, servers, plan.baselines, tx.now, plan.ends_at)
  tx.log_after_commit("drill {drill.id} started on {component}/{server}: {drill.fault}")
  watched = Watched { components: Frozen.of(plan.components), monitor, began: Clock.monotonic() }
  state.monitors.put(component, watched)
  state.open_drills.insert(component, drill)
}

fn last_heard(state: State, servers: [ServerId]) -> Map<ServerId, Moment> {
  claim every server in servers { result.get(server) == state.pulses.row(server)?.heard_at }

  var times = Map<ServerId, Moment>()
  for server in servers {
    times[server] = state.pulses.get(server)?.heard_at else panic("a healthy server has reported")
  }

  times
}

// Renews the component's bid, and returns its plan if the bid has won.
fn bid(edit state: State, component: Name, now: Moment) -> Plan? {
  earlier = state.bids.get(component)
  if earlier is some(last) and last.is_new(now) { return none }

  best = planner.best_plan(state, component, now)
  own = bidding.renew(earlier, best?.score else 0, now)
  state.bids.put(component, own)

  plan = try best
  rivals = plan.components.filter_map(name => state.bids.get(name))
  if own.wins(rivals, now) { plan } else { none }
}

// The components whose open drills affect a task that depends on this one.
pub fn drills_near(state: State, component: Name) -> List<Name> {
  claim every name: Name {
    result.has(name)
      == (state.monitors.row(name) is some(watched) and watched.components.has(component))
  }

  claim every i in 0..result.size { not result[..i].has(result[i]) }

  var drilled = List<Name>()
  for row in state.monitors.all() {
    if row.value().components.has(component) { drilled.push(row.key()) }
  }

  drilled
}

// Passes a report to each drill whose tasks depend on its server. This mustn't save anything: if
// the disk failed, a bad report would be undone, and the drill would go on. `record_endings` saves
// the end of a drill that's over.
pub fn hear(edit state: State, report: Report, now: Moment) {
  claim monitors_continue(old state, state, now)
  claim every name: Name {
    if not report.is_healthy
        and state.monitors.row(name) is some(watched)
        and watched.components.has(report.server.0) {
      watched.monitor.ending(now) is not none
    }
  }

  claim if not report.is_healthy { ends_drills_near(old state, state, report.server.0, now) }
  claim every name: Name {
    if (old state).monitors.row(name) is some(was) and was.components.has(report.server.0) {
      has_reached(old state, state, name, report, now)
    } else {
      identical(state.monitors.row(name), (old state).monitors.row(name))
    }
  }

  drilled = drills_near(state, report.server.0)
  for done, component in drilled {
    invariant every name: Name {
      if drilled[..done].has(name) {
        has_reached(old state, state, name, report, now)
      } else {
        identical(state.monitors.row(name), (old state).monitors.row(name))
      }
    }

    _ = state.monitors.update(component, watched => watched.monitor.hear(report, now))
  }
}

// Passes on only that one of the component's servers is unhealthy. Like `hear`, this mustn't save
// anything.
pub fn hear_unhealthy(edit state: State, component: Name, now: Moment) {
  claim monitors_continue(old state, state, now)
  claim monitors_hear_nothing(old state, state)
  claim ends_drills_near(old state, state, component, now)

  drilled = drills_near(state, component)
  for done, near in drilled {
    invariant every name: Name {
      if drilled[..done].has(name) {
        has_ended_badly(old state, state, name, now)
      } else {
        identical(state.monitors.row(name), (old state).monitors.row(name))
      }
    }

    _ = state.monitors.update(near, watched => watched.monitor.stop(:unhealthy_server, now))
  }
}

// Has each drill whose tasks depend on a newly enrolled server wait for its reports.
pub fn watch_server(edit state: State, server: ServerId, now: Moment) {
  claim every name: Name {
    if (old state).monitors.row(name) is some(was) and was.components.has(server.0) {
      has_joined(old state, state, name, server, now)
    } else {
      identical(state.monitors.row(name), (old state).monitors.row(name))
    }
  }

  drilled = drills_near(state, server.0)
  for done, component in drilled {
    invariant every name: Name {
      if drilled[..done].has(name) {
        has_joined(old state, state, name, server, now)
      } else {
        identical(state.monitors.row(name), (old state).monitors.row(name))
      }
    }

    _ = state.monitors.update(component, watched => watched.monitor.add_server(server, now))
  }
}

pub fn renew_lease(edit state: State, component: Name, now: Moment) -> Duration? {
  claim monitors_continue(old state, state, now)

  var watched = try state.monitors.get(component)
  lease = try watched.monitor.renew(now)
  state.monitors.put(component, watched)
  lease
}

// Records the end of each drill that a restart cut short, and then of each as its monitor ends it.
// This only keeps the records up to date. If it's late, no lease is any longer for it.
pub fn record_endings() {
  for component in database.state().open_drills.all().keys() {
    database.change(rules.no_caller(), (state, tx) => end_if_over(edit state, edit tx, component))
  }

  // A change can't ask what the disk refused, so the job starts again when a freeze comes or goes.
  while not is_canceled() {
    refused = Refusals.all()
    cancel_when(
      () => end_when_due(refused),
      () => refusals.wait_until_freeze_changes(refused.freeze),
    )
  }
}

fn end_when_due(refused: Refused) {
  jobs.when_due(
    database,
    state => state.monitors.times(it => it.over_at),
    (state, tx, name) => refused.apply_at_deadline(edit state, edit tx, name),
  )
}

// Use this in place of `database.write` for an edit that may end a drill. refusals.stet says why.
pub inline fn write(
  request: Request,
  caller: any saved_state.Author,
  change: saved_state.Edit<State, Response>,
) -> Response {
  refused = Refusals.all()
  database.write(request, caller, (state, tx) => {
    refused.apply_to_edit(edit state, edit tx)
    change(edit state, edit tx)
  })
}

// The same for an edit that sets hours.
pub inline fn write_hours(
  request: Request,
  caller: any saved_state.Author,
  change: saved_state.Edit<State, Response>,
) -> Response {
  refused = Refusals.all()
  database.write(request, caller, (state, tx) => {
    refused.apply_to_new_hours(edit state, edit tx)
    change(edit state, edit tx)
  })
}

// Monitors aren't saved, so an open drill without one has been through a restart.
pub fn own_ending(state: State, component: Name, now: Moment) -> Ending? {
  state.monitors.read(component, watched => watched.monitor.ending(now)) else some(:interrupted)
}

pub fn end_if_over(edit state: State, edit tx: Tx, component: Name) {
  if own_ending(state, component, tx.now) is some(ending) {
    end(edit state, edit tx, component, ending)
  }
}

// Ends the component's drill, if it has one. If that was already over, it keeps its own ending.
pub fn end(edit state: State, edit tx: Tx, component: Name, reason: Ending) {
  claim state.open_drills.row(component) is none
  claim state.open_drills.differs_only_at((old state).open_drills, component)
  claim only_ends_drills(old state, state, tx.now)
  claim silence_outdates_results(old state, state, component, tx.now)
  claim if (own_ending(old state, component, tx.now) else reason) is :frozen | :portal_changed {
    costs_nothing(old state, state)
  }

  claim if (old state).open_drills.row(component) is some(drill) {
    state.history.row(drill.id)?.ending == (own_ending(old state, component, tx.now) else reason)
  }

  drill = state.open_drills.get(component) else return
  ending = own_ending(state, component, tx.now) else reason
  comparisons =
    state.monitors.read(component, watched => watched.monitor.final_comparisons(tx.now)) else []

  if ending is :reports_missing {
    silent = state.monitors.read(component, watched => watched.monitor.silent_tasks()) else []
    doubt_results(edit state, silent, component, drill.fault)
  }

  tx.allow_when_full()
  tx.log_after_commit("drill {drill.id} ended: {ending}")
  state.open_drills.remove(component)
  state.monitors.remove(component)
  state.last_drilled.put((component, drill.fault.name), tx.now)
  if ending.withdraws_approval { state.approvals.remove((component, drill.fault.name)) }

  outcome = Outcome { component, drill, ending, ended_at: tx.now, comparisons }
  add_to_map(edit state, outcome)
  state.history.insert(drill.id, outcome)
}

// A drill was planned on the portal as it was, so an edit first calls one of the next seven.
pub fn end_drills_on(edit state: State, edit tx: Tx, components: [Name]) {
  claim every component in components { state.open_drills.row(component) is none }
  claim only_ends_drills(old state, state, tx.now)

  for component in components { end(edit state, edit tx, component, :portal_changed) }
}

pub fn end_drills_near(edit state: State, edit tx: Tx, component: Name) {
  claim state.open_drills.row(component) is none
  claim only_ends_drills(old state, state, tx.now)

  claim if (old state).monitors_match_drills() { state.no_drill_listens_to(component) }

  end_drills_on(edit state, edit tx, drills_near(state, component))

  // Just after a restart its own drill has no monitor, so isn't among those.
  end(edit state, edit tx, component, :portal_changed)
}

// Call this before a server is enrolled there. Drills that we couldn't keep up with would end as
// `reports_missing`, and lose their approvals.
pub fn end_drills_without_room(edit state: State, edit tx: Tx, component: Name) {
  claim only_ends_drills(old state, state, tx.now)

  near = drills_near(state, component)
  if state.watched_servers() + near.size > max_watched { end_drills_on(edit state, edit tx, near) }
}

// This looks at each drill once, however many components there are.
pub fn end_drills_near_any(edit state: State, edit tx: Tx, components: Set<Name>) {
  claim if (old state).monitors_match_drills() {
    every component in components { state.no_drill_listens_to(component) }
  }

  claim only_ends_drills(old state, state, tx.now)

  near = state.monitors.all().keys().filter(name => {
    state.monitors.read(name, watched => watched.components.has_any(components)) == true
  })

  end_drills_on(edit state, edit tx, near)
}

pub fn end_drills_approved_by(edit state: State, edit tx: Tx, person: Str) {
  claim every name: Name {
    if state.open_drills.row(name) is some(drill) { drill.approved_by != person }
  }

  claim only_ends_drills(old state, state, tx.now)

  theirs = state.open_drills.all().keys().filter(name => {
    state.open_drills.get(name) is some(drill) and drill.approved_by == person
  })

  end_drills_on(edit state, edit tx, theirs)
}

pub fn end_drill_of(edit state: State, edit tx: Tx, component: Name, fault: Fault) {
  if state.open_drills.get(component)?.fault == fault {
    end(edit state, edit tx, component, :portal_changed)
  }
}

pub fn end_drills_outside(edit state: State, edit tx: Tx, components: [Name], hours: Hours) {
  claim every component in components {
    if state.open_drills.row(component) is some(drill) {
      hours.include_all(drill.started_at, drill.ends_at)
    }
  }

  claim only_ends_drills(old state, state, tx.now)

  outside = components.filter(name => {
    state.open_drills.get(name) is some(drill) and not hours.allow(drill.started_at, drill.ends_at)
  })

  end_drills_on(edit state, edit tx, outside)
}

fn doubt_results(edit state: State, tasks: [Name], component: Name, fault: Fault) {
  claim every task: Name {
    every finding: Finding {
      if tasks.has(task) and finding.component == component and finding.fault == fault {
        finding.has_changed_since or not state.has_result(task, finding)
      } else {
        state.has_result(task, finding) == (old state).has_result(task, finding)
      }
    }
  }

  for task in tasks {
    _ = state.coverage.update(task, known => known.doubt(component, fault))
  }
}

fn add_to_map(edit state: State, outcome: Outcome) {
  claim if outcome.comparisons.all(it => it.verdict is :inconclusive) {
    identical(state.coverage, (old state).coverage)
  }

  claim every name: Name {
    if state.coverage.row(name) is some(known) {
      every finding in known.findings {
        not finding.held_up
          or (old state).has_result(name, finding)
          or (finding.component == outcome.component
            and finding.fault == outcome.drill.fault
            and finding.drill_id == outcome.drill.id
            and finding.found_at == outcome.ended_at
            and outcome.comparisons.any(it => it.task == name and it.verdict is :held_up))
      }
    }
  }

  for comparison in outcome.comparisons {
    if comparison.verdict is :inconclusive { continue }

    var known = state.coverage.get(comparison.task) else Coverage {}
    known.add(Finding {
      component: outcome.component,
      fault: outcome.drill.fault,
      held_up: comparison.verdict is :held_up,
      drill_id: outcome.drill.id,
      found_at: outcome.ended_at,
    })

    state.coverage.put(comparison.task, known)
  }
}

// The drills that are still open are as they were, and have kept their approvals and monitors.
pub spec fn only_ends_drills(before: State, after: State, now: Moment) -> Bool {
  (every name: Name {
    (after.open_drills.row(name) is none and after.monitors.row(name) is none)
      or (after.open_drills.row(name) == before.open_drills.row(name)
        and identical(after.monitors.row(name), before.monitors.row(name)))
  })
    and (if before.drills_are_approved() { after.drills_are_approved() })
    and results_are_earned(before, after, now)
}

pub spec fn costs_nothing(before: State, after: State) -> Bool {
  identical(after.approvals, before.approvals) and identical(after.coverage, before.coverage)
}

// If the component's drill ended for missing reports, each task that had by then gone 10 seconds
// without an attempt has no result for its fault that could show as proven. Other results stay.
spec fn silence_outdates_results(
  before: State,
  after: State,
  component: Name,
  now: Moment,
) -> Bool {
  drill = before.open_drills.row(component) else return true
  was = before.monitors.row(component) else return true
  if was.monitor.ending(now) != :reports_missing { return true }

  every task: Name {
    every finding: Finding {
      if finding.component == component
          and finding.fault == drill.fault
          and was.monitor.watch(task) is some(watch)
          and watch.heard_at + 10s <= was.monitor.over_at() {
        finding.has_changed_since or not after.has_result(task, finding)
      } else {
        after.has_result(task, finding) == before.has_result(task, finding)
      }
    }
  }
}

// No monitor has come or gone, and each follows what it did before. One that's over is unchanged.
pub spec fn monitors_continue(before: State, after: State, now: Moment) -> Bool {
  every name: Name {
    if before.monitors.row(name) is some(was) {
      after.monitors.row(name) is some(watched)
        and identical(watched.components, was.components)
        and watched.monitor.continues(was.monitor)
        and (was.monitor.ending(now) is none or identical(watched.monitor, was.monitor))
    } else {
      after.monitors.row(name) is none
    }
  }
}

// Each monitor has the counts that it had, and last heard from each server when it had before.
pub spec fn monitors_hear_nothing(before: State, after: State) -> Bool {
  every name: Name {
    if before.monitors.row(name) is some(was) and after.monitors.row(name) is some(watched) {
      watched.monitor.has_same_reports(was.monitor)
    }
  }
}

// If the component has a drill that was still going, it has heard the report just once.
pub spec fn has_reached(
  before: State,
  after: State,
  component: Name,
  report: Report,
  now: Moment,
) -> Bool {
  was = before.monitors.row(component) else return true
  watched = after.monitors.row(component) else return false
  if was.monitor.ending(now) is none {
    watched.monitor.has_heard(was.monitor, report, now)
  } else {
    identical(watched.monitor, was.monitor)
  }
}

// Each drill that listens to the component, and was still going, has ended badly.
pub spec fn ends_drills_near(before: State, after: State, component: Name, now: Moment) -> Bool {
  every name: Name {
    if before.monitors.row(name) is some(was) and was.components.has(component) {
      has_ended_badly(before, after, name, now)
    }
  }
}

// If the component has a drill that was still going, a bad report has ended it.
spec fn has_ended_badly(before: State, after: State, component: Name, now: Moment) -> Bool {
  if before.monitors.row(component) is some(was) and was.monitor.ending(now) is none {
    after.monitors.row(component) is some(watched)
      and watched.monitor.ending(now) is some(:server_unhealthy | :task_suffered)
  }
}

// If the component has a drill that was still going, it watches this server as well.
pub spec fn has_joined(
  before: State,
  after: State,
  component: Name,
  server: ServerId,
  now: Moment,
) -> Bool {
  was = before.monitors.row(component) else return true
  watched = after.monitors.row(component) else return false
  if was.monitor.ending(now) is not none { return identical(watched, was) }

  identical(watched.components, was.components)
    and watched.monitor.extends(was.monitor)
    and every other: ServerId {
      watched.monitor.heard_from(other)
        == (was.monitor.heard_from(other) else if other == server { some(now) } else { none })
    }
}
