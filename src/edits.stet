// What an edit of the portal does to the open drills. Each was planned on the portal as it was, so
// an edit first ends those that it concerns, as `portal_changed`.
//
// To add an edit, save it through `write`, and begin it with the `before_` function that's named
// for what it changes.
import server/http { Request, Response }
import server/saved_state { Tx }
import ./catalog { Fault, ServerId, Task }
import ./endings { only_ends_drills }
import ./hours { Hours }
import ./names { Name }
import ./refusals { Refusals }
import ./relay
import ./state { State, database, max_watched }

// Use this in place of `database.write` for an edit that may end a drill. refusals.stet says why.
pub inline fn write(
  request: Request,
  caller: any saved_state.Author,
  change: saved_state.Edit<State, Response>,
) -> Response {
  refused = Refusals.all()
  database.write(request, caller, (state, tx) => {
    refused.apply_to_edit(edit state, edit tx)
    change(edit state, edit tx)
  })
}

// The same for an edit that sets hours.
pub inline fn write_hours(
  request: Request,
  caller: any saved_state.Author,
  change: saved_state.Edit<State, Response>,
) -> Response {
  refused = Refusals.all()
  database.write(request, caller, (state, tx) => {
    refused.apply_to_new_hours(edit state, edit tx)
    change(edit state, edit tx)
  })
}

// Ends the drills on the task's components. Call it with the task as it was, and as it will be.
pub fn before_changing_task(edit state: State, edit tx: Tx, task: Task) {
  end_drills_on(edit state, edit tx, task.components)
}

// Ends the component's own drill, and every other that watches it.
pub fn before_changing_component(edit state: State, edit tx: Tx, component: Name) {
  claim state.open_drills.row(component) is none
  claim only_ends_drills(old state, state, tx.now)
  claim if (old state).monitors_match_drills() { state.no_drill_watches(component) }

  end_drills_on(edit state, edit tx, relay.drills_watching(state, component))

  // Just after a restart its own drill has no monitor, so isn't among those.
  endings.end(edit state, edit tx, component, :portal_changed)
}

// Ends the component's drill if it's of this fault.
pub fn before_changing_approval(edit state: State, edit tx: Tx, component: Name, fault: Fault) {
  if state.open_drills.get(component)?.fault == fault {
    endings.end(edit state, edit tx, component, :portal_changed)
  }
}

// Ends the drills on these components that don't lie wholly within the new hours.
pub fn before_setting_hours(edit state: State, edit tx: Tx, components: [Name], hours: Hours) {
  claim every component in components {
    if state.open_drills.row(component) is some(drill) {
      hours.include_all(drill.started_at, drill.ends_at)
    }
  }

  claim only_ends_drills(old state, state, tx.now)

  outside = components.filter(name => {
    state.open_drills.get(name) is some(drill) and not hours.allow(drill.started_at, drill.ends_at)
  })

  end_drills_on(edit state, edit tx, outside)
}

// Ends the drills that would watch the new server, but only if we couldn't then keep up. They would
// otherwise end as `reports_missing`, and lose their approvals.
pub fn before_adding_agent(edit state: State, edit tx: Tx, component: Name) {
  claim only_ends_drills(old state, state, tx.now)

  watching = relay.drills_watching(state, component)
  if state.watched_servers() + watching.size > max_watched {
    end_drills_on(edit state, edit tx, watching)
  }
}

// Ends the drills that watch the agent's server. Giving it a new key removes the old agent too.
pub fn before_removing_agent(edit state: State, edit tx: Tx, server: ServerId) {
  before_changing_component(edit state, edit tx, server.0)
}

// Ends the drills that watch any of the components whose agents lose their keys. It looks at each
// drill once, however many components there are.
pub fn before_revoking_keys(edit state: State, edit tx: Tx, components: Set<Name>) {
  claim if (old state).monitors_match_drills() {
    every component in components { state.no_drill_watches(component) }
  }

  claim only_ends_drills(old state, state, tx.now)

  watching = state.monitors.all().keys().filter(name => {
    state.monitors.read(name, watched => watched.components.has_any(components)) == true
  })

  end_drills_on(edit state, edit tx, watching)
}

// Ends the drills that the person approved. `agents.silence_enrolled_by` deals with their keys.
pub fn before_removing_person(edit state: State, edit tx: Tx, person: Str) {
  claim every name: Name {
    if state.open_drills.row(name) is some(drill) { drill.approved_by != person }
  }

  claim only_ends_drills(old state, state, tx.now)

  theirs = state.open_drills.all().keys().filter(name => {
    state.open_drills.get(name) is some(drill) and drill.approved_by == person
  })

  end_drills_on(edit state, edit tx, theirs)
}

fn end_drills_on(edit state: State, edit tx: Tx, components: [Name]) {
  claim every component in components { state.open_drills.row(component) is none }
  claim only_ends_drills(old state, state, tx.now)

  for component in components { endings.end(edit state, edit tx, component, :portal_changed) }
}
