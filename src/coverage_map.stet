// The route that shows what's proven, outdated, weak and untested.
import json { Json }
import server/http { Request, SignedIn }
import server/verbs { Verbs }
import ./catalog { Fault, Task }
import ./coverage { Coverage, Status }
import ./names { Name }
import ./state { State, read_with_time }

pub fn add_routes(edit router: http.Router<Text>) { router.read("GET /map", show) }

data Cell is Json { component: Name, fault: Fault, status: Status, drill: Text?, found_at: Moment? }
data TaskRow is Json { task: Name, agency: Name, results: List<Cell> }
data MapPage is Json { tasks: List<TaskRow>, next: Text? }

data Wanted is http.Query { from: Text = "" }

fn show(_: SignedIn<Text>, request: Request, wanted: Wanted) -> MapPage {
  read_with_time(request, (state, now) => {
    page =
      state.tasks.all().page(wanted.from, 100, (name, task) => task_row(state, name, task, now))
    MapPage { tasks: page.items, next: page.next }
  })
}

fn task_row(state: State, name: Name, task: Task, now: Moment) -> TaskRow {
  claim every cell in result.results {
    if cell.status is :proven {
      state.coverage.row(name) is some(stored) and any found in stored.findings {
        found.component == cell.component
          and found.fault == cell.fault
          and coverage.status(found, now) is :proven
      }
    }
  }

  known = state.coverage.get(name) else Coverage {}
  var results = List<Cell>()
  for component in task.components {
    for fault in Fault.all {
      finding = known.find(component, fault)
      status = coverage.status(finding, now)
      results.push(Cell {
        component,
        fault,
        status,
        drill: finding?.drill_id,
        found_at: finding?.found_at,
      })
    }
  }

  TaskRow { task: name, agency: task.agency, results }
}
