// Ends drills. Nothing else closes an open drill, or adds to the history.
import tasks { cancel_when, is_canceled }
import server/jobs
import server/rules
import server/saved_state { Tx }
import ./coverage { Finding }
import ./drill { Ending, Outcome }
import ./names { Name }
import ./refusals { Refusals, Refused }
import ./results
import ./state { State, database, results_are_earned }

// Records the end of each drill that a restart cut short, and then of each as its monitor ends it.
// This only keeps the records up to date. If it's late, no lease is any longer for it.
pub fn record_endings() {
  for component in database.state().open_drills.all().keys() {
    database.change(rules.no_caller(), (state, tx) => end_if_over(edit state, edit tx, component))
  }

  // A change can't ask what the disk refused, so the job starts again when a freeze comes or goes.
  while not is_canceled() {
    refused = Refusals.all()
    cancel_when(
      () => end_when_due(refused),
      () => refusals.wait_until_freeze_changes(refused.freeze),
    )
  }
}

fn end_when_due(refused: Refused) {
  jobs.when_due(
    database,
    state => state.monitors.times(it => it.over_at),
    (state, tx, name) => refused.apply_at_deadline(edit state, edit tx, name),
  )
}

// Monitors aren't saved, so an open drill without one has been through a restart.
pub fn own_ending(state: State, component: Name, now: Moment) -> Ending? {
  state.monitors.read(component, watched => watched.monitor.ending(now)) else some(:interrupted)
}

pub fn end_if_over(edit state: State, edit tx: Tx, component: Name) {
  if own_ending(state, component, tx.now) is some(ending) {
    end(edit state, edit tx, component, ending)
  }
}

// Ends the component's drill, if it has one. If that was already over, it keeps its own ending.
pub fn end(edit state: State, edit tx: Tx, component: Name, reason: Ending) {
  claim state.open_drills.row(component) is none
  claim state.open_drills.differs_only_at((old state).open_drills, component)
  claim only_ends_drills(old state, state, tx.now)
  claim silence_outdates_results(old state, state, component, tx.now)
  claim if (own_ending(old state, component, tx.now) else reason) is :frozen | :portal_changed {
    costs_nothing(old state, state)
  }

  claim if (old state).open_drills.row(component) is some(drill) {
    state.history.row(drill.id)?.ending == (own_ending(old state, component, tx.now) else reason)
  }

  drill = state.open_drills.get(component) else return
  ending = own_ending(state, component, tx.now) else reason
  comparisons =
    state.monitors.read(component, watched => watched.monitor.final_comparisons(tx.now)) else []

  if ending is :reports_missing {
    silent = state.monitors.read(component, watched => watched.monitor.silent_tasks()) else []
    results.doubt(edit state, silent, component, drill.fault)
  }

  tx.allow_when_full()
  tx.log_after_commit("drill {drill.id} ended: {ending}")
  state.open_drills.remove(component)
  state.monitors.remove(component)
  state.last_drilled.put((component, drill.fault.name), tx.now)
  if ending.withdraws_approval { state.approvals.remove((component, drill.fault.name)) }

  outcome = Outcome { component, drill, ending, ended_at: tx.now, comparisons }
  results.add(edit state, outcome)
  state.history.insert(drill.id, outcome)
}

// The drills that are still open are as they were, and have kept their approvals and monitors.
pub spec fn only_ends_drills(before: State, after: State, now: Moment) -> Bool {
  (every name: Name {
    (after.open_drills.row(name) is none and after.monitors.row(name) is none)
      or (after.open_drills.row(name) == before.open_drills.row(name)
        and identical(after.monitors.row(name), before.monitors.row(name)))
  })
    and (if before.drills_are_approved() { after.drills_are_approved() })
    and results_are_earned(before, after, now)
}

pub spec fn costs_nothing(before: State, after: State) -> Bool {
  identical(after.approvals, before.approvals) and identical(after.coverage, before.coverage)
}

// If the component's drill ended for missing reports, each task that had by then gone 10 seconds
// without an attempt has no result for its fault that could show as proven. Other results stay.
spec fn silence_outdates_results(
  before: State,
  after: State,
  component: Name,
  now: Moment,
) -> Bool {
  drill = before.open_drills.row(component) else return true
  was = before.monitors.row(component) else return true
  if was.monitor.ending(now) != :reports_missing { return true }

  every task: Name {
    every finding: Finding {
      if finding.component == component
          and finding.fault == drill.fault
          and was.monitor.watch(task) is some(watch)
          and watch.heard_at + 10s <= was.monitor.over_at() {
        finding.has_changed_since or not after.has_result(task, finding)
      } else {
        after.has_result(task, finding) == before.has_result(task, finding)
      }
    }
  }
}
