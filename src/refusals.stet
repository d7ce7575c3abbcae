// What becomes of a stop or a freeze that the disk refused. A stop is a person's, or that of a
// server which said that it's unhealthy.
//
// They're kept outside the store, which may then refuse even a change that saves nothing. A restart
// forgets them, but it also ends every drill. Until then, each kind of change applies them first:
//
// | Change     | A refused stop          | A refused freeze                               |
// |------------|-------------------------|------------------------------------------------|
// | a report   | stops its monitor       | stops the monitors that the report would reach |
// | a poll     | stops its monitor       | ends the drill of the poll's component         |
// | new hours  | stops its monitor       | ends every drill                               |
// | a freeze   | ends its drill          | keeps its time, and ends every drill           |
// | other edit | has no effect by itself | ends every drill                               |
// | a deadline | has no effect by itself | ends the drill that's due                      |
//
// A monitor that's stopped gives no more leases, and its drill's end is saved once the disk allows.
// Under a freeze, a poll applies only the freeze. That ends a drill as it stood when the freeze
// began, so one whose stop was refused before then still gets the stop's ending.
import tasks
import server/saved_state { Tx }
import ./catalog { Freeze, FreezeReason }
import ./endings { costs_nothing, only_ends_drills, own_ending }
import ./monitor { Cause }
import ./names { Name }
import ./relay
import ./state { State, results_are_earned }

data Stop { drill_id: Text, cause: Cause }

// `stops` has the last such drill on each component. Every report and poll takes a copy of this.
pub type Refused { stops: Frozen<Map<Name, Stop>>, pub readonly freeze: Freeze? = none }

pub fn Refused.new() -> Refused { Refused { stops: Frozen.of(Map()) } }

// Read this before the store, or a freeze that's saved in between would be found in neither.
pub locked port Refusals = Refused { all, hold_stop, hold_freeze, drop_freeze }

const freeze_changed = tasks.Notify.new()

fn Refused.all(self) -> Refused { self }

// A drill keeps its first cause, which may be the freeze.
fn Refused.hold_stop(edit self, component: Name, drill_id: Str, cause: Cause) {
  if @freeze is none and @cause_of(component, drill_id) is none {
    @stops.edit_value(stops => stops[component] = Stop { drill_id, cause })
  }
}

fn Refused.hold_freeze(edit self, reason: FreezeReason, since: Moment) {
  @freeze = Freeze { reason, since: @freeze?.since else since }
  freeze_changed.wake_all()
}

// Call this once a change has saved or lifted the freeze that it had `seen`. A later one stays.
fn Refused.drop_freeze(edit self, seen: Freeze?) {
  if @freeze == seen { @freeze = none }
  freeze_changed.wake_all()
}

pub fn wait_until_freeze_changes(seen: Freeze?) {
  _ = freeze_changed.wait_until(() => Refusals.all().freeze != seen)
}

fn Refused.cause_of(self, component: Name, drill_id: Str) -> Cause? {
  stop = try @stops.get(component)
  if stop.drill_id == drill_id { stop.cause } else { none }
}

pub spec fn Refused.has_stopped(self, drill_id: Str) -> Bool {
  any _, stop in @stops { stop.drill_id == drill_id }
}

// A report has to work while the disk is failing, so this saves nothing.
pub fn Refused.apply_to_report(self, edit state: State, component: Name, now: Moment) {
  @stop_monitors(edit state, now)
  if @freeze is not none { freeze_monitors_watching(edit state, component, now) }
}

pub fn Refused.apply_to_poll(self, edit state: State, edit tx: Tx, component: Name) {
  if @freeze is some(freeze) {
    @freeze_drill(edit state, edit tx, component, freeze.since)
  } else {
    @stop_monitors(edit state, tx.now)
  }
}

// Hours mustn't hide anything, so a drill that they leave out keeps the ending of its stop.
pub fn Refused.apply_to_new_hours(self, edit state: State, edit tx: Tx) {
  @apply_to_edit(edit state, edit tx)
  @stop_monitors(edit state, tx.now)
}

// The drills that a freeze ended would otherwise get the edit's ending, and might lose their
// approvals. A stop isn't applied, which is a limit that NOTES.md states.
pub fn Refused.apply_to_edit(self, edit state: State, edit tx: Tx) {
  if @freeze is some(freeze) { @freeze_drills(edit state, edit tx, freeze.since) }
}

// Ends the component's drill, now that it's due.
pub fn Refused.apply_at_deadline(self, edit state: State, edit tx: Tx, component: Name) {
  if @freeze is some(freeze) {
    @freeze_drill(edit state, edit tx, component, freeze.since)
  } else {
    endings.end_if_over(edit state, edit tx, component)
  }
}

// Freezes the portal and ends every drill. If it was frozen already, even by a freeze that the disk
// refused, it keeps that time.
pub fn Refused.save_freeze(self, edit state: State, edit tx: Tx, reason: FreezeReason) {
  earlier = @freeze else state.freeze
  freeze = Freeze { reason, since: earlier?.since else tx.now }
  @freeze_drills(edit state, edit tx, freeze.since)
  state.freeze = freeze
}

// A drill that's already over keeps its own ending.
fn Refused.stop_monitors(self, edit state: State, now: Moment) {
  claim if (old state).monitors_match_drills() { state.monitors_match_drills() }
  claim relay.monitors_continue(old state, state, now)
  claim every name: Name {
    if state.open_drills.row(name) is some(drill)
        and @has_stopped(drill.id)
        and state.monitors.row(name) is some(watched) {
      watched.monitor.ending(now) is not none
    }
  }

  claim every name: Name {
    every task: Name {
      if state.monitors.row(name) is some(watched) and watched.monitor.has_proven(task) {
        (old state).monitors.row(name) is some(was) and was.monitor.has_proven(task)
      }
    }
  }

  for _, stop in @stops {
    invariant every key, earlier in @stops {
      every name: Name {
        if not _rest.has(key)
            and state.open_drills.row(name)?.id == earlier.drill_id
            and state.monitors.row(name) is some(watched) {
          watched.monitor.ending(now) is not none
        }
      }
    }

    (component, _) = state.open_drills.find(it => it.id, stop.drill_id) else continue
    _ = state.monitors.update(component, watched => watched.monitor.stop(stop.cause, now))
  }
}

fn freeze_monitors_watching(edit state: State, component: Name, now: Moment) {
  claim relay.monitors_continue(old state, state, now)

  for drilled in relay.drills_watching(state, component) {
    _ = state.monitors.update(drilled, watched => watched.monitor.stop(:freeze, now))
  }
}

// Ends the component's drill as it stood when the portal was frozen, at `since`.
fn Refused.freeze_drill(self, edit state: State, edit tx: Tx, component: Name, since: Moment) {
  claim state.open_drills.row(component) is none
  claim only_ends_drills(old state, state, tx.now)

  // However late this is, a drill that was still going ends as frozen, at no cost.
  claim if (old state).open_drills.row(component) is some(drill)
      and own_ending(old state, component, since) is none
      and not @has_stopped(drill.id) {
    state.history.row(drill.id)?.ending == :frozen and costs_nothing(old state, state)
  }

  claim if (old state).open_drills.row(component) is some(drill)
      and own_ending(old state, component, tx.now) == :task_suffered {
    state.history.row(drill.id)?.ending == :task_suffered
  }

  drill = state.open_drills.get(component) else return
  cause = @cause_of(component, drill.id) else :freeze
  _ = state.monitors.update(component, watched => watched.monitor.stop(cause, since))
  endings.end(edit state, edit tx, component, cause.ending)
}

fn Refused.freeze_drills(self, edit state: State, edit tx: Tx, since: Moment) {
  claim every name: Name { state.open_drills.row(name) is none }
  claim only_ends_drills(old state, state, tx.now)

  // This is for the edit that follows.
  claim every later: State {
    if results_are_earned(state, later, tx.now) { results_are_earned(old state, later, tx.now) }
  }

  for component in state.open_drills.all().keys() {
    @freeze_drill(edit state, edit tx, component, since)
  }
}
