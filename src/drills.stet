// The routes that show open and past drills, and stop one by hand.
import error
import json { Json }
import server/http { Request, Response, SignedIn }
import server/verbs { Verbs }
import ./access
import ./catalog { Fault }
import ./drill { Comparison, Drill, Ending, Outcome }
import ./edits
import ./endings
import ./names { Name }
import ./refusals { Refusals }
import ./state { State, database }

pub fn add_routes(edit router: http.Router<Text>) {
  router.read("GET /drills", list_open)
  router.read("GET /drills/:id", show)
  router.write("POST /drills/:id/stop", stop)
  router.read("GET /history", list_past)
}

data DrillView is Json {
  id: Text,
  component: Name,
  server: Name,
  fault: Fault,
  approved_by: Text,
  started_at: Moment,
  ends_at: Moment,
  tasks: List<Name>,
  comparisons: List<Comparison>,
  ending: Ending? = none,
  ended_at: Moment? = none,
}

fn view(component: Name, drill: Drill, take comparisons: List<Comparison>) -> DrillView {
  Drill { id, server, fault, approved_by, started_at, ends_at, tasks } = drill
  DrillView { id, component, server, fault, approved_by, started_at, ends_at, tasks, comparisons }
}

fn open_view(state: State, component: Name, drill: Drill) -> DrillView {
  so_far = state.monitors.read(component, watched => watched.monitor.comparisons(none))
  view(component, drill, so_far else [])
}

fn past_view(outcome: Outcome) -> DrillView {
  Outcome { component, drill, ending, ended_at, comparisons } = outcome
  DrillView { ..view(component, drill, comparisons), ending, ended_at }
}

data DrillList is Json { drills: List<DrillView>, next: Text? = none }

fn list_open(_: SignedIn<Text>, request: Request) -> DrillList {
  database.read(request, state => {
    DrillList {
      drills: state.open_drills.all().map(row => open_view(state, row.key(), row.value())),
    }
  })
}

fn show(_: SignedIn<Text>, request: Request, id: Str) -> DrillView {
  database.read(request, state => {
    if state.open_drills.find(it => it.id, id) is some((component, drill)) {
      return open_view(state, component, drill)
    }

    past_view(error.found(state.history.get(id)))
  })
}

fn stop(caller: SignedIn<Text>, request: Request, id: Str) -> Response {
  edits.write(request, caller, (state, tx) => {
    if state.history.has(id) {
      fail error.conflict("it's already over", code: "already_ended")
    }

    (component, _) = error.found(state.open_drills.find(it => it.id, id))
    access.check_may_stop(state, tx.user_id, tx.role, component)
    endings.end(edit state, edit tx, component, :stopped)
    outcome = state.history.get(id) else panic("a drill that has ended is in the history")
    http.json_of(200, past_view(outcome))
  }) catch failure {
    if failure.status < 500 { fail failure }

    // The drill has to stop even if the disk takes no writes.
    state = database.state()
    (component, _) = state.open_drills.find(it => it.id, id) else fail failure
    access.check_may_stop(state, caller.id, caller.role, component)
    Refusals.hold_stop(component, id, :person)
    http.empty(202)
  }
}

data Wanted is http.Query { from: Text = "" }

// Ids are in order of time, so this is newest first.
fn list_past(_: SignedIn<Text>, request: Request, wanted: Wanted) -> DrillList {
  database.read(request, state => {
    page = state.history.all().reversed().page(wanted.from, 50, (_, outcome) => past_view(outcome))
    DrillList { drills: page.items, next: page.next }
  })
}
