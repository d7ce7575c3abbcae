// Who may do what. The agencies share one portal and depend on each other's components, so all of
// their people may read everything. Only the agency that listed something may change it.
import error
import server/saved_state { Tx }
import ./catalog { Component, ServerId }
import ./names { Name }
import ./state { State, operator_role }

// Returns the caller's agency. Operators have none, and are refused.
pub fn agency(state: State, tx: Tx) -> Name {
  person = state.people.get(tx.user_id)
    else fail error.forbidden("only an agency's people may do this", code: "no_agency")
  person.agency
}

pub fn check_owner(state: State, tx: Tx, owner: Name) {
  if agency(state, tx) != owner {
    fail error.forbidden("it belongs to another agency", code: "not_owner")
  }
}

pub fn own_component(state: State, tx: Tx, name: Name) -> Component {
  component = error.found(state.components.get(name))
  check_owner(state, tx, component.agency)
  component
}

// A drill may be stopped by an operator, by the component's agency, or by that of an affected task.
pub fn check_may_stop(state: State, tx: Tx, component: Name) {
  if tx.role >= operator_role { return }

  caller = agency(state, tx)
  is_concerned = state.components.get(component)?.agency == caller
    or state.tasks_using(component).any(((_, task)) => task.agency == caller)
  if not is_concerned {
    fail error.forbidden("it doesn't affect your agency", code: "not_affected")
  }
}

// Returns the server whose agent is calling.
pub fn server(state: State, caller_id: Str) -> ServerId {
  (id, _) = state.agents.find(it => it.caller, caller_id)
    else fail error.forbidden("only an enrolled agent may do this", code: "not_an_agent")
  id
}
