// Ends drills. Nothing else closes an open drill, or adds to the history.
import tasks { cancel_when, is_canceled }
import server/http { Request, Response }
import server/jobs
import server/rules
import server/saved_state { Tx }
import ./catalog { Fault }
import ./coverage { Finding }
import ./drill { Ending, Outcome }
import ./hours { Hours }
import ./names { Name }
import ./refusals { Refusals, Refused }
import ./relay
import ./results
import ./state { State, database, max_watched, results_are_earned }

// Records the end of each drill that a restart cut short, and then of each as its monitor ends it.
// This only keeps the records up to date. If it's late, no lease is any longer for it.
pub fn record_endings() {
  for component in database.state().open_drills.all().keys() {
    database.change(rules.no_caller(), (state, tx) => end_if_over(edit state, edit tx, component))
  }

  // A change can't ask what the disk refused, so the job starts again when a freeze comes or goes.
  while not is_canceled() {
    refused = Refusals.all()
    cancel_when(
      () => end_when_due(refused),
      () => refusals.wait_until_freeze_changes(refused.freeze),
    )
  }
}

fn end_when_due(refused: Refused) {
  jobs.when_due(
    database,
    state => state.monitors.times(it => it.over_at),
    (state, tx, name) => refused.apply_at_deadline(edit state, edit tx, name),
  )
}

// Use this in place of `database.write` for an edit that may end a drill. refusals.stet says why.
pub inline fn write(
  request: Request,
  caller: any saved_state.Author,
  change: saved_state.Edit<State, Response>,
) -> Response {
  refused = Refusals.all()
  database.write(request, caller, (state, tx) => {
    refused.apply_to_edit(edit state, edit tx)
    change(edit state, edit tx)
  })
}

// The same for an edit that sets hours.
pub inline fn write_hours(
  request: Request,
  caller: any saved_state.Author,
  change: saved_state.Edit<State, Response>,
) -> Response {
  refused = Refusals.all()
  database.write(request, caller, (state, tx) => {
    refused.apply_to_new_hours(edit state, edit tx)
    change(edit state, edit tx)
  })
}

// Monitors aren't saved, so an open drill without one has been through a restart.
pub fn own_ending(state: State, component: Name, now: Moment) -> Ending? {
  state.monitors.read(component, watched => watched.monitor.ending(now)) else some(:interrupted)
}

pub fn end_if_over(edit state: State, edit tx: Tx, component: Name) {
  if own_ending(state, component, tx.now) is some(ending) {
    end(edit state, edit tx, component, ending)
  }
}

// Ends the component's drill, if it has one. If that was already over, it keeps its own ending.
pub fn end(edit state: State, edit tx: Tx, component: Name, reason: Ending) {
  claim state.open_drills.row(component) is none
  claim state.open_drills.differs_only_at((old state).open_drills, component)
  claim only_ends_drills(old state, state, tx.now)
  claim silence_outdates_results(old state, state, component, tx.now)
  claim if (own_ending(old state, component, tx.now) else reason) is :frozen | :portal_changed {
    costs_nothing(old state, state)
  }

  claim if (old state).open_drills.row(component) is some(drill) {
    state.history.row(drill.id)?.ending == (own_ending(old state, component, tx.now) else reason)
  }

  drill = state.open_drills.get(component) else return
  ending = own_ending(state, component, tx.now) else reason
  comparisons =
    state.monitors.read(component, watched => watched.monitor.final_comparisons(tx.now)) else []

  if ending is :reports_missing {
    silent = state.monitors.read(component, watched => watched.monitor.silent_tasks()) else []
    results.doubt(edit state, silent, component, drill.fault)
  }

  tx.allow_when_full()
  tx.log_after_commit("drill {drill.id} ended: {ending}")
  state.open_drills.remove(component)
  state.monitors.remove(component)
  state.last_drilled.put((component, drill.fault.name), tx.now)
  if ending.withdraws_approval { state.approvals.remove((component, drill.fault.name)) }

  outcome = Outcome { component, drill, ending, ended_at: tx.now, comparisons }
  results.add(edit state, outcome)
  state.history.insert(drill.id, outcome)
}

// A drill was planned on the portal as it was, so an edit first calls one of the next seven.
pub fn end_drills_on(edit state: State, edit tx: Tx, components: [Name]) {
  claim every component in components { state.open_drills.row(component) is none }
  claim only_ends_drills(old state, state, tx.now)

  for component in components { end(edit state, edit tx, component, :portal_changed) }
}

pub fn end_drills_near(edit state: State, edit tx: Tx, component: Name) {
  claim state.open_drills.row(component) is none
  claim only_ends_drills(old state, state, tx.now)

  claim if (old state).monitors_match_drills() { state.no_drill_watches(component) }

  end_drills_on(edit state, edit tx, relay.drills_watching(state, component))

  // Just after a restart its own drill has no monitor, so isn't among those.
  end(edit state, edit tx, component, :portal_changed)
}

// Call this before a server is enrolled there. Drills that we couldn't keep up with would end as
// `reports_missing`, and lose their approvals.
pub fn end_drills_without_room(edit state: State, edit tx: Tx, component: Name) {
  claim only_ends_drills(old state, state, tx.now)

  near = relay.drills_watching(state, component)
  if state.watched_servers() + near.size > max_watched { end_drills_on(edit state, edit tx, near) }
}

// This looks at each drill once, however many components there are.
pub fn end_drills_near_any(edit state: State, edit tx: Tx, components: Set<Name>) {
  claim if (old state).monitors_match_drills() {
    every component in components { state.no_drill_watches(component) }
  }

  claim only_ends_drills(old state, state, tx.now)

  near = state.monitors.all().keys().filter(name => {
    state.monitors.read(name, watched => watched.components.has_any(components)) == true
  })

  end_drills_on(edit state, edit tx, near)
}

pub fn end_drills_approved_by(edit state: State, edit tx: Tx, person: Str) {
  claim every name: Name {
    if state.open_drills.row(name) is some(drill) { drill.approved_by != person }
  }

  claim only_ends_drills(old state, state, tx.now)

  theirs = state.open_drills.all().keys().filter(name => {
    state.open_drills.get(name) is some(drill) and drill.approved_by == person
  })

  end_drills_on(edit state, edit tx, theirs)
}

pub fn end_drill_of(edit state: State, edit tx: Tx, component: Name, fault: Fault) {
  if state.open_drills.get(component)?.fault == fault {
    end(edit state, edit tx, component, :portal_changed)
  }
}

pub fn end_drills_outside(edit state: State, edit tx: Tx, components: [Name], hours: Hours) {
  claim every component in components {
    if state.open_drills.row(component) is some(drill) {
      hours.include_all(drill.started_at, drill.ends_at)
    }
  }

  claim only_ends_drills(old state, state, tx.now)

  outside = components.filter(name => {
    state.open_drills.get(name) is some(drill) and not hours.allow(drill.started_at, drill.ends_at)
  })

  end_drills_on(edit state, edit tx, outside)
}

// The drills that are still open are as they were, and have kept their approvals and monitors.
pub spec fn only_ends_drills(before: State, after: State, now: Moment) -> Bool {
  (every name: Name {
    (after.open_drills.row(name) is none and after.monitors.row(name) is none)
      or (after.open_drills.row(name) == before.open_drills.row(name)
        and identical(after.monitors.row(name), before.monitors.row(name)))
  })
    and (if before.drills_are_approved() { after.drills_are_approved() })
    and results_are_earned(before, after, now)
}

pub spec fn costs_nothing(before: State, after: State) -> Bool {
  identical(after.approvals, before.approvals) and identical(after.coverage, before.coverage)
}

// If the component's drill ended for missing reports, each task that had by then gone 10 seconds
// without an attempt has no result for its fault that could show as proven. Other results stay.
spec fn silence_outdates_results(
  before: State,
  after: State,
  component: Name,
  now: Moment,
) -> Bool {
  drill = before.open_drills.row(component) else return true
  was = before.monitors.row(component) else return true
  if was.monitor.ending(now) != :reports_missing { return true }

  every task: Name {
    every finding: Finding {
      if finding.component == component
          and finding.fault == drill.fault
          and was.monitor.watch(task) is some(watch)
          and watch.heard_at + 10s <= was.monitor.over_at() {
        finding.has_changed_since or not after.has_result(task, finding)
      } else {
        after.has_result(task, finding) == before.has_result(task, finding)
      }
    }
  }
}
