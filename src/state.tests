// These tests break each rule in `State.rules` on purpose. The routes never do, so nothing else
// would notice if a rule were weakened or removed.

const now = Moment.from_seconds(1_800_000_000)

// Returns the name of the rule that this edit breaks, or "" if it's allowed.
fn broken_rule(before: State, user_id: Str, make_edit: fn(edit State)) -> Text {
  role = if user_id == "operator" { operator_role } else { 0 }
  var after = copy before, tx = saved_state.fake_tx(user_id, now, role)
  make_edit(edit after)
  saved_state.run_rules(before, after, edit tx)
  if tx.broken_rule is some(rule) { "{rule.text()}" } else { "" }
}

test "only an operator says who is in an agency" {
  ann = Person { agency: "motor" }
  expect broken_rule(State {}, "operator", state => state.people.put("ann", ann)) == ""
  expect broken_rule(State {}, "ann", state => state.people.put("ann", ann))
    == "only an operator says who is in an agency"
}
