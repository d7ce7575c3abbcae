// When a drill could next start, going only by its approval, the protected dates and the hours.
import ./catalog { Fault, Task }
import ./intervals { Interval, is_in_any }
import ./names { Name }
import ./state { State }

const look_ahead = 720h  // 30 days

spec fn is_closed_for_task(state: State, name: Name, task: Task, moment: Moment) -> Bool {
  (any dates in task.protected_dates { dates.starts <= moment < dates.ends })
    or (state.task_hours.row(name) is some(hours) and not hours.include(moment))
}

spec fn is_closed(state: State, component: Name, moment: Moment) -> Bool {
  (state.component_hours.row(component) is some(hours) and not hours.include(moment))
    or any name: Name {
      state.tasks.row(name) is some(task)
        and task.components.has(component)
        and is_closed_for_task(state, name, task, moment)
    }
}

spec fn could_start(state: State, component: Name, fault: Fault, starts: Moment) -> Bool {
  state.approval(component, fault) is some(approval)
    and approval.until - starts >= 1s * approval.seconds
    and every moment: Moment {
      if starts <= moment and moment - starts < 1s * approval.seconds {
        not is_closed(state, component, moment)
      }
    }
}

pub fn find(state: State, component: Name, fault: Fault, now: Moment) -> Moment? {
  claim if result is some(first) {
    now <= first <= now + 720h and could_start(state, component, fault, first)
  }

  claim every starts: Moment {
    if now <= starts <= now + 720h and could_start(state, component, fault, starts) {
      result is some(first) and first <= starts
    }
  }

  approval = try state.approval(component, fault)
  length = 1s * approval.seconds
  ahead = Interval { starts: now, ends: min(now + look_ahead + length, approval.until) }
  intervals.first_fit(closures(state, component, ahead), ahead, length)
}

// The times in `ahead` when the component can't be drilled, and perhaps some outside it.
fn closures(state: State, component: Name, ahead: Interval) -> List<Interval> {
  claim every moment: Moment {
    if ahead.has(moment) {
      is_in_any(result, moment) == is_closed(state, component, moment)
    }
  }

  own = state.component_hours.read(component, hours => hours.closures(ahead)) else []
  tasks = state.tasks_using(component)
  var closed = List<Interval>()
  for done, (name, task) in tasks {
    invariant every moment: Moment {
      if ahead.has(moment) {
        is_in_any(closed, moment)
          == any i in 0..done { is_closed_for_task(state, tasks[i].0, tasks[i].1, moment) }
      }
    }

    intervals.add_all(edit closed, task_closures(state, name, task, ahead))
  }

  intervals.add_all(edit closed, own)
  closed
}

fn task_closures(state: State, name: Name, task: Task, ahead: Interval) -> List<Interval> {
  claim every moment: Moment {
    if ahead.has(moment) {
      is_in_any(result, moment) == is_closed_for_task(state, name, task, moment)
    }
  }

  var closed = task.protected_dates.map(it => Interval { starts: it.starts, ends: it.ends })
  if state.task_hours.get(name) is some(hours) {
    intervals.add_all(edit closed, hours.closures(ahead))
  }

  closed
}
