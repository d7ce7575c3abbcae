// The stored data, and the rules that every change to it has to follow.
import server/saved_state { Tx }
import server/store
import ./names { Name }
import ./catalog { Component }

// Operators run the portal. They manage accounts, but belong to no agency.
pub const operator_role = 1

pub data Person { agency: Name }

pub type State {
  pub people: store.Table<Text, Person> = store.Table(),  // by account id
  pub components: store.Table<Name, Component> = store.Table(),
}

pub State is store.Tables

pub const database = saved_state.Database<State>.new()

pub State is saved_state.Stored {
  keeps_members = true

  fn rules(before: State, after: State, edit tx: Tx) {
    // A new table won't compile until it's listed here. Give it a rule, or write `name: _`.
    State { people, components } = after

    by_operator = people.all_changes(before.people, (_, _, _) => tx.role >= operator_role)
    tx.guard_rule("only an operator says who is in an agency", by_operator)

    agency = before.people.get(tx.user_id)?.agency
    own_components = components.all_changes(before.components, (_, was, component) => {
      (was is none or was?.agency == agency) and (component is none or component?.agency == agency)
    })

    tx.guard_rule("only its agency changes a component", own_components)
  }
}
