// Who may do what. The agencies share one portal and depend on each other's components, so all of
// their people may read everything. Only the agency that listed something may change it.
import error
import server/saved_state { Tx }
import ./catalog { Component, ServerId }
import ./names { Name }
import ./state { State }

// Returns the caller's agency. Operators have none, and are refused.
pub fn agency(state: State, tx: Tx) -> Name {
  person = state.people.get(tx.user_id)
    else fail error.forbidden("only an agency's people may do this", code: "no_agency")
  person.agency
}

pub fn check_owner(state: State, tx: Tx, owner: Name) {
  if agency(state, tx) != owner {
    fail error.forbidden("it belongs to another agency", code: "not_owner")
  }
}

pub fn own_component(state: State, tx: Tx, name: Name) -> Component {
  component = error.found(state.components.get(name))
  check_owner(state, tx, component.agency)
  component
}

// Returns the server whose agent is calling.
pub fn server(state: State, caller_id: Str) -> ServerId {
  (id, _) = state.agents.find(it => it.caller, caller_id)
    else fail error.forbidden("only an enrolled agent may do this", code: "not_an_agent")
  id
}
