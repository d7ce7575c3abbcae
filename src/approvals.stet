// The routes by which a component's owner allows drills on it, and sees what they're waiting for.
import error
import json { Json }
import server/http { Request, Response, SignedIn }
import server/verbs { Verbs }
import ./access
import ./catalog { Approval, DrillSeconds, Fault }
import ./edits
import ./names { Name }
import ./next_opening
import ./planner { Obstacle }
import ./refusals { Refusals }
import ./state { State, database, read_with_time }

pub fn add_routes(edit router: http.Router<Text>) {
  router.read("GET /components/:name/approvals", list)
  router.read("GET /components/:name/readiness", readiness)
  router.write("PUT /components/:name/approvals/:fault", approve)
  router.write("DELETE /components/:name/approvals/:fault", withdraw)
}

data ApprovalView is Json { fault: Fault, seconds: Int, until: Moment, approved_by: Text }
data ApprovalList is Json { approvals: List<ApprovalView> }

fn view(fault: Fault, approval: Approval) -> ApprovalView {
  Approval { seconds, until, approved_by } = approval
  ApprovalView { fault, seconds, until, approved_by }
}

fn list(_: SignedIn<Text>, request: Request, name: Name) -> ApprovalList {
  database.read(request, state => {
    _ = error.found(state.components.get(name))
    approvals = Fault.all.filter_map(fault => view(fault, try state.approval(name, fault)))
    ApprovalList { approvals }
  })
}

data ApprovalForm is Json { seconds: DrillSeconds, until: Moment }

fn approve(
  caller: SignedIn<Text>,
  request: Request,
  name: Name,
  fault: Fault,
  form: ApprovalForm,
) -> Response {
  edits.write(request, caller, (state, tx) => {
    _ = access.own_component(state, tx.user_id, name)
    if form.until <= tx.now { fail error.bad_request("until must be in the future") }

    approval = Approval { seconds: form.seconds, until: form.until, approved_by: tx.user_id }
    edits.before_changing_approval(edit state, edit tx, name, fault)
    state.approvals.put((name, fault.name), approval)
    http.json_of(200, view(fault, approval))
  })
}

fn withdraw(caller: SignedIn<Text>, request: Request, name: Name, fault: Fault) -> Response {
  edits.write(request, caller, (state, tx) => {
    _ = access.own_component(state, tx.user_id, name)
    tx.allow_when_full()
    edits.before_changing_approval(edit state, edit tx, name, fault)
    state.approvals.remove((name, fault.name))
    http.empty(204)
  }) catch failure {
    if failure.status < 500 { fail failure }

    // The owner has to send it again, but its drill mustn't wait for that.
    state = database.state()
    _ = access.own_component(state, caller.id, name)
    if state.open_drills.get(name) is some(drill) and drill.fault == fault {
      Refusals.hold_stop(name, drill.id, :person)
    }

    fail failure
  }
}

// `tasks` are those that lack a baseline, if that's the obstacle.
data FaultReadiness is Json {
  fault: Fault,
  score: Int,
  obstacle: Obstacle?,
  tasks: List<Name>?,
  next_opening: Moment?,
}

data Readiness is Json { faults: List<FaultReadiness> }

fn readiness(_: SignedIn<Text>, request: Request, name: Name) -> Readiness {
  has_refused_freeze = Refusals.all().freeze is not none
  read_with_time(request, (state, now) => {
    _ = error.found(state.components.get(name))
    faults = Fault.all.map(fault => {
      score = planner.score(state, name, fault, now)
      found: Obstacle? = if has_refused_freeze {
        :frozen
      } else {
        obstacle(state, name, fault, now)
      }

      tasks = if found == :no_baseline {
        some(planner.tasks_without_baseline(state, name, now))
      } else {
        none
      }

      opening = next_opening.find(state, name, fault, now)
      FaultReadiness { fault, score, obstacle: found, tasks, next_opening: opening }
    })

    Readiness { faults }
  })
}

fn obstacle(state: State, name: Name, fault: Fault, now: Moment) -> Obstacle? {
  _ = planner.plan(state, name, fault, now) catch found { return found }
  none
}
