// Passes reports, new servers and polls on to the open drills' monitors. A drill *watches* a
// component if one of its tasks depends on it, so it watches the drilled one and usually others
// too.
//
// Nothing here may save anything. If the disk failed, a bad report would be undone, and the drill
// would go on. endings.stet saves the end of a drill that's over.
import ./catalog { ServerId }
import ./health { Report }
import ./names { Name }
import ./state { State }

// The components whose open drills watch this one.
pub fn drills_watching(state: State, component: Name) -> List<Name> {
  claim every name: Name {
    result.has(name)
      == (state.monitors.row(name) is some(watched) and watched.components.has(component))
  }

  claim every i in 0..result.size { not result[..i].has(result[i]) }

  var drilled = List<Name>()
  for row in state.monitors.all() {
    if row.value().components.has(component) { drilled.push(row.key()) }
  }

  drilled
}

// Passes a report to each drill that watches its server.
pub fn hear(edit state: State, report: Report, now: Moment) {
  claim monitors_continue(old state, state, now)
  claim every name: Name {
    if not report.is_healthy
        and state.monitors.row(name) is some(watched)
        and watched.components.has(report.server.0) {
      watched.monitor.ending(now) is not none
    }
  }

  claim if not report.is_healthy { ends_drills_watching(old state, state, report.server.0, now) }
  claim every name: Name {
    if (old state).monitors.row(name) is some(was) and was.components.has(report.server.0) {
      has_reached(old state, state, name, report, now)
    } else {
      identical(state.monitors.row(name), (old state).monitors.row(name))
    }
  }

  drilled = drills_watching(state, report.server.0)
  for done, component in drilled {
    invariant every name: Name {
      if drilled[..done].has(name) {
        has_reached(old state, state, name, report, now)
      } else {
        identical(state.monitors.row(name), (old state).monitors.row(name))
      }
    }

    _ = state.monitors.update(component, watched => watched.monitor.hear(report, now))
  }
}

// Passes on only that one of the component's servers is unhealthy.
pub fn hear_unhealthy(edit state: State, component: Name, now: Moment) {
  claim monitors_continue(old state, state, now)
  claim monitors_hear_nothing(old state, state)
  claim ends_drills_watching(old state, state, component, now)

  drilled = drills_watching(state, component)
  for done, watcher in drilled {
    invariant every name: Name {
      if drilled[..done].has(name) {
        has_ended_badly(old state, state, name, now)
      } else {
        identical(state.monitors.row(name), (old state).monitors.row(name))
      }
    }

    _ = state.monitors.update(watcher, watched => watched.monitor.stop(:unhealthy_server, now))
  }
}

// Has each drill whose tasks depend on a newly enrolled server wait for its reports.
pub fn watch_server(edit state: State, server: ServerId, now: Moment) {
  claim every name: Name {
    if (old state).monitors.row(name) is some(was) and was.components.has(server.0) {
      has_joined(old state, state, name, server, now)
    } else {
      identical(state.monitors.row(name), (old state).monitors.row(name))
    }
  }

  drilled = drills_watching(state, server.0)
  for done, component in drilled {
    invariant every name: Name {
      if drilled[..done].has(name) {
        has_joined(old state, state, name, server, now)
      } else {
        identical(state.monitors.row(name), (old state).monitors.row(name))
      }
    }

    _ = state.monitors.update(component, watched => watched.monitor.add_server(server, now))
  }
}

pub fn renew_lease(edit state: State, component: Name, now: Moment) -> Duration? {
  claim monitors_continue(old state, state, now)

  var watched = try state.monitors.get(component)
  lease = try watched.monitor.renew(now)
  state.monitors.put(component, watched)
  lease
}

// No monitor has come or gone, and each follows what it did before. One that's over is unchanged.
pub spec fn monitors_continue(before: State, after: State, now: Moment) -> Bool {
  every name: Name {
    if before.monitors.row(name) is some(was) {
      after.monitors.row(name) is some(watched)
        and identical(watched.components, was.components)
        and watched.monitor.continues(was.monitor)
        and (was.monitor.ending(now) is none or identical(watched.monitor, was.monitor))
    } else {
      after.monitors.row(name) is none
    }
  }
}

// Each monitor has the counts that it had, and last heard from each server when it had before.
pub spec fn monitors_hear_nothing(before: State, after: State) -> Bool {
  every name: Name {
    if before.monitors.row(name) is some(was) and after.monitors.row(name) is some(watched) {
      watched.monitor.has_same_reports(was.monitor)
    }
  }
}

// If the component has a drill that was still going, it has heard the report just once.
pub spec fn has_reached(
  before: State,
  after: State,
  component: Name,
  report: Report,
  now: Moment,
) -> Bool {
  was = before.monitors.row(component) else return true
  watched = after.monitors.row(component) else return false
  if was.monitor.ending(now) is none {
    watched.monitor.has_heard(was.monitor, report, now)
  } else {
    identical(watched.monitor, was.monitor)
  }
}

// Each drill that watches the component, and was still going, has ended badly.
pub spec fn ends_drills_watching(
  before: State,
  after: State,
  component: Name,
  now: Moment,
) -> Bool {
  every name: Name {
    if before.monitors.row(name) is some(was) and was.components.has(component) {
      has_ended_badly(before, after, name, now)
    }
  }
}

// If the component has a drill that was still going, a bad report has ended it.
spec fn has_ended_badly(before: State, after: State, component: Name, now: Moment) -> Bool {
  if before.monitors.row(component) is some(was) and was.monitor.ending(now) is none {
    after.monitors.row(component) is some(watched)
      and watched.monitor.ending(now) is some(:server_unhealthy | :task_suffered)
  }
}

// If the component has a drill that was still going, it watches this server as well.
pub spec fn has_joined(
  before: State,
  after: State,
  component: Name,
  server: ServerId,
  now: Moment,
) -> Bool {
  was = before.monitors.row(component) else return true
  watched = after.monitors.row(component) else return false
  if was.monitor.ending(now) is not none { return identical(watched, was) }

  identical(watched.components, was.components)
    and watched.monitor.extends(was.monitor)
    and every other: ServerId {
      watched.monitor.heard_from(other)
        == (was.monitor.heard_from(other) else if other == server { some(now) } else { none })
    }
}
