// Edits the map, as drills end and components change.
import ./catalog { Fault }
import ./coverage { Coverage, Finding }
import ./drill { Outcome }
import ./names { Name }
import ./state { State }

// The tasks' attempts stopped in this drill, so they're no longer proven against it.
pub fn doubt(edit state: State, tasks: [Name], component: Name, fault: Fault) {
  claim every task: Name {
    every finding: Finding {
      if tasks.has(task) and finding.component == component and finding.fault == fault {
        finding.has_changed_since or not state.has_result(task, finding)
      } else {
        state.has_result(task, finding) == (old state).has_result(task, finding)
      }
    }
  }

  for task in tasks {
    _ = state.coverage.update(task, known => known.doubt(component, fault))
  }
}

pub fn add(edit state: State, outcome: Outcome) {
  claim if outcome.comparisons.all(it => it.verdict is :inconclusive) {
    identical(state.coverage, (old state).coverage)
  }

  claim every name: Name {
    if state.coverage.row(name) is some(known) {
      every finding in known.findings {
        not finding.held_up
          or (old state).has_result(name, finding)
          or (finding.component == outcome.component
            and finding.fault == outcome.drill.fault
            and finding.drill_id == outcome.drill.id
            and finding.found_at == outcome.ended_at
            and outcome.comparisons.any(it => it.task == name and it.verdict is :held_up))
      }
    }
  }

  for comparison in outcome.comparisons {
    if comparison.verdict is :inconclusive { continue }

    var known = state.coverage.get(comparison.task) else Coverage {}
    known.add(Finding {
      component: outcome.component,
      fault: outcome.drill.fault,
      held_up: comparison.verdict is :held_up,
      drill_id: outcome.drill.id,
      found_at: outcome.ended_at,
    })

    state.coverage.put(comparison.task, known)
  }
}

// Call this when the component changes, which outdates every result of the tasks that depend on it.
pub fn outdate(edit state: State, component: Name) {
  claim every name: Name {
    if state.tasks.row(name) is some(task) and task.components.has(component) {
      if state.coverage.row(name) is some(known) {
        every finding in known.findings { finding.has_changed_since }
      }
    } else {
      state.coverage.row(name) == (old state).coverage.row(name)
    }
  }

  tasks = state.tasks_using(component)
  for done, (name, task) in tasks {
    invariant every i in 0..done {
      if state.coverage.row(tasks[i].0) is some(known) {
        every finding in known.findings { finding.has_changed_since }
      }
    }

    _ = state.coverage.update(name, known => known.outdate(task.components))
  }
}
