// Who may do what. The agencies share one portal and depend on each other's components, so all of
// their people may read everything. Only the agency that listed something may change it.
import error
import ./catalog { Component, ServerId, Task }
import ./names { Name }
import ./state { State, operator_role }

// Returns the caller's agency. Operators have none, and are refused.
pub fn agency(state: State, user_id: Str) -> Name {
  person = state.people.get(user_id)
    else fail error.forbidden("only an agency's people may do this", code: "no_agency")
  person.agency
}

pub fn check_owner(state: State, user_id: Str, owner: Name) {
  if agency(state, user_id) != owner {
    fail error.forbidden("it belongs to another agency", code: "not_owner")
  }
}

pub fn own_component(state: State, user_id: Str, name: Name) -> Component {
  component = error.found(state.components.get(name))
  check_owner(state, user_id, component.agency)
  component
}

pub fn own_task(state: State, user_id: Str, name: Name) -> Task {
  task = error.found(state.tasks.get(name))
  check_owner(state, user_id, task.agency)
  task
}

// A drill may be stopped by an operator, by the component's agency, or by that of an affected task.
pub fn check_may_stop(state: State, user_id: Str, role: Int, component: Name) {
  if role >= operator_role { return }

  caller = agency(state, user_id)
  is_concerned = state.components.get(component)?.agency == caller
    or state.tasks_using(component).any(((_, task)) => task.agency == caller)
  if not is_concerned {
    fail error.forbidden("it doesn't affect your agency", code: "not_affected")
  }
}

pub fn has_revoked_key(state: State, caller_id: Str) -> Bool {
  state.agents.find(it => it.caller, caller_id) is some((_, agent)) and state.is_revoked(agent)
}

// Returns the server whose agent is calling. Its key may have been revoked since it signed in.
pub fn server(state: State, caller_id: Str) -> ServerId {
  claim if succeeds { state.has_valid_key(result) }

  (id, agent) = state.agents.find(it => it.caller, caller_id)
    else fail error.forbidden("only an enrolled agent may do this", code: "not_an_agent")
  if state.is_revoked(agent) { fail error.new(401) }
  id
}
