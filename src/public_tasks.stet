// The routes by which agencies list their public tasks, the components behind each, and its
// protected dates.
import error
import json { Json }
import time
import tzdata
import server/http { Request, Response, SignedIn }
import server/verbs { Verbs }
import ./access
import ./calendar { ProtectedDates }
import ./catalog { ComponentNames, Task, Tolerance, max_tasks }
import ./edits
import ./names { Name }
import ./state { database }

pub fn add_routes(edit router: http.Router<Text>) {
  router.read("GET /tasks", list)
  router.read("GET /tasks/:name", show)
  router.write("PUT /tasks/:name", save)
  router.write("DELETE /tasks/:name", remove)
}

data Dates is Json { first: time.Date, last: time.Date }

data TaskView is Json {
  name: Name,
  agency: Name,
  components: List<Name>,
  tolerance: Int,
  time_zone: Text,
  protected_dates: List<Dates>,
}

data TaskList is Json { tasks: List<TaskView> }

fn view(name: Name, task: Task) -> TaskView {
  Task { agency, components, tolerance, time_zone, protected_dates } = task
  dates = protected_dates.map(period => Dates { first: period.first, last: period.last })
  TaskView { name, agency, components, tolerance, time_zone, protected_dates: dates }
}

fn list(_: SignedIn<Text>, request: Request) -> TaskList {
  database.read(request, state => {
    TaskList { tasks: state.tasks.all().map(row => view(row.key(), row.value())) }
  })
}

fn show(_: SignedIn<Text>, request: Request, name: Name) -> TaskView {
  database.read(request, state => view(name, error.found(state.tasks.get(name))))
}

type DateList = List<Dates> where it.size <= 100, "must have at most 100 periods"

// The dates and their zone have no default, so that a form that forgets them can't remove a task's
// protection.
data TaskForm is Json {
  components: ComponentNames,
  time_zone: Text,
  protected_dates: DateList,
  tolerance: Tolerance = 2,
}

fn TaskForm.periods(self) -> List<ProtectedDates> {
  // Every period that was asked for is kept.
  claim if succeeds {
    result.size == @protected_dates.size and every i in 0..result.size {
      result[i].first == @protected_dates[i].first and result[i].last == @protected_dates[i].last
    }
  }

  claim if succeeds { calendar.are_right(result, @time_zone) }

  time_zone = error.check_field("time_zone", tzdata.load(@time_zone), "isn't a known time zone")
  @protected_dates.map(dates => {
    period = calendar.protect(dates.first, dates.last, time_zone)
    error.check_field("protected_dates", period, "has a last date that's before its first")
  })
}

fn save(caller: SignedIn<Text>, request: Request, name: Name, form: TaskForm) -> Response {
  var components = form.components.sorted()
  components.dedup()

  edits.write(request, caller, (state, tx) => {
    protected_dates = form.periods()
    agency = access.agency(state, tx.user_id)
    previous = state.tasks.get(name)
    if previous is some(listed) {
      access.check_owner(state, tx.user_id, listed.agency)
    } else if state.tasks.size() >= max_tasks {
      fail error.conflict("the portal has too many tasks", code: "quota")
    }

    if not components.all(component => state.components.has(component)) {
      fail error.conflict("one of the components isn't listed", code: "unknown_component")
    }

    TaskForm { tolerance, time_zone, .. } = form
    task = Task { agency, components, tolerance, time_zone, protected_dates }
    if previous != task {
      edits.before_changing_task(edit state, edit tx, task)
      if previous is some(listed) { edits.before_changing_task(edit state, edit tx, listed) }
    }

    if previous?.components != task.components or previous?.tolerance != tolerance {
      _ = state.coverage.update(name, known => known.outdate(components))
    }

    state.tasks.put(name, task)
    http.json_of(if previous is none { 201 } else { 200 }, view(name, task))
  })
}

fn remove(caller: SignedIn<Text>, request: Request, name: Name) -> Response {
  edits.write(request, caller, (state, tx) => {
    task = access.own_task(state, tx.user_id, name)
    edits.before_changing_task(edit state, edit tx, task)
    state.tasks.remove(name)
    state.task_hours.remove(name)
    state.coverage.remove(name)
    state.traffic.remove(name)
    http.empty(204)
  })
}
