// The routes by which agencies list their components and spare capacity.
import error
import json { Json }
import server/http { Request, Response, SignedIn }
import server/saved_state { Tx }
import server/verbs { Verbs }
import ./access
import ./agents
import ./catalog { Component, Fault, Release, ServerCount, max_components }
import ./edits
import ./names { Name }
import ./results
import ./state { State, database, results_are_earned }

pub fn add_routes(edit router: http.Router<Text>) {
  router.read("GET /components", list)
  router.read("GET /components/:name", show)
  router.write("PUT /components/:name", save)
  router.write("DELETE /components/:name", remove)
}

data ComponentView is Json { name: Name, agency: Name, servers: Int, spare: Int, release: Text }
data ComponentList is Json { components: List<ComponentView> }

fn view(name: Name, component: Component) -> ComponentView {
  Component { agency, servers, spare, release } = component
  ComponentView { name, agency, servers, spare, release }
}

fn list(_: SignedIn<Text>, request: Request) -> ComponentList {
  database.read(request, state => {
    ComponentList { components: state.components.all().map(row => view(row.key(), row.value())) }
  })
}

fn show(_: SignedIn<Text>, request: Request, name: Name) -> ComponentView {
  database.read(request, state => view(name, error.found(state.components.get(name))))
}

data ComponentForm is Json { servers: ServerCount, spare: ServerCount, release: Release = "" }

fn save(caller: SignedIn<Text>, request: Request, name: Name, form: ComponentForm) -> Response {
  ComponentForm { servers, spare, release } = form
  if spare >= servers { fail error.bad_request("spare must be less than servers") }

  edits.write(request, caller, (state, tx) => {
    component = Component { agency: access.agency(state, tx.user_id), servers, spare, release }
    previous = state.components.get(name)
    if previous is some(listed) {
      access.check_owner(state, tx.user_id, listed.agency)
    } else if state.components.size() >= max_components {
      fail error.conflict("the portal has too many components", code: "quota")
    }

    if previous != component {
      edits.before_changing_component(edit state, edit tx, name)
      results.outdate(edit state, name)
    }

    state.components.put(name, component)
    http.json_of(if previous is none { 201 } else { 200 }, view(name, component))
  })
}

fn remove(caller: SignedIn<Text>, request: Request, name: Name) -> Response {
  edits.write(request, caller, (state, tx) => {
    _ = access.own_component(state, tx.user_id, name)
    if not state.tasks_using(name).is_empty() {
      fail error.conflict("a task still depends on it", code: "in_use")
    }

    unlist(edit state, edit tx, name)
    http.empty(204)
  })
}

fn unlist(edit state: State, edit tx: Tx, name: Name) {
  claim results_are_earned(old state, state, tx.now)

  agents.dismiss_all(edit state, edit tx, name)
  edits.before_changing_component(edit state, edit tx, name)
  for fault in Fault.all {
    state.approvals.remove((name, fault.name))
    state.last_drilled.remove((name, fault.name))
  }

  state.bids.remove(name)
  state.component_hours.remove(name)
  state.components.remove(name)
}
