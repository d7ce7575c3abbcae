// When a drill could next start, going only by its approval, the protected dates and the hours.
import ./catalog { Fault }
import ./intervals { Interval }
import ./names { Name }
import ./state { State }

const look_ahead = 720h  // 30 days

pub fn next(state: State, component: Name, fault: Fault, now: Moment) -> Moment? {
  approval = try state.approval(component, fault)
  length = 1s * approval.seconds
  ahead = Interval { starts: now, ends: min(now + look_ahead + length, approval.until) }
  intervals.first_fit(closures(state, component, ahead), ahead, length)
}

// The times in `ahead` when the component can't be drilled, and perhaps some outside it.
fn closures(state: State, component: Name, ahead: Interval) -> List<Interval> {
  var closed = state.component_hours.read(component, hours => hours.closures(ahead)) else []
  for (name, task) in state.tasks_using(component) {
    closed.append(task.protected_dates.map(it => Interval { starts: it.starts, ends: it.ends }))
    closed.append(state.task_hours.read(name, hours => hours.closures(ahead)) else [])
  }

  closed
}
