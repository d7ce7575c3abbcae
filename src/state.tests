// These tests break each rule in `State.rules` on purpose. The routes never do, so nothing else
// would notice if a rule were weakened or removed.

const now = Moment.from_seconds(1_800_000_000)

// Returns the name of the rule that this edit breaks, or "" if it's allowed.
fn broken_rule(before: State, user_id: Str, make_edit: fn(edit State)) -> Text {
  role = if user_id == "operator" { operator_role } else { 0 }
  var after = copy before, tx = saved_state.fake_tx(user_id, now, role)
  make_edit(edit after)
  saved_state.run_rules(before, after, edit tx)
  if tx.broken_rule is some(rule) { "{rule.text()}" } else { "" }
}

test "only an operator says who is in an agency" {
  ann = Person { agency: "motor" }
  expect broken_rule(State {}, "operator", state => state.people.put("ann", ann)) == ""
  expect broken_rule(State {}, "ann", state => state.people.put("ann", ann))
    == "only an operator says who is in an agency"
}

const db = Component { agency: "motor", servers: 3, spare: 1, release: "" }

// Ann is in the agency that owns db, and Bo is in another.
fn portal() -> State {
  var state = State {}
  state.people.put("ann", Person { agency: "motor" })
  state.people.put("bo", Person { agency: "tax" })
  state.components.put("db", db)
  state
}

test "only its agency changes a component" {
  rule = "only its agency changes a component"
  taken = Component { ..db, agency: "tax" }
  expect broken_rule(portal(), "ann", state => state.components.remove("db")) == ""
  expect broken_rule(portal(), each("bo", "operator", ""), state => state.components.remove("db"))
    == rule
  expect broken_rule(portal(), each("ann", "bo"), state => state.components.put("db", taken))
    == rule
}

fn task_on(take components: List<Name>) -> Task {
  Task { agency: "tax", components, tolerance: 2, time_zone: "UTC", protected_dates: [] }
}

test "only its agency changes a task" {
  var before = portal()
  before.tasks.put("file", task_on(["db"]))
  expect broken_rule(before, "bo", state => state.tasks.remove("file")) == ""
  expect broken_rule(before, "ann", state => state.tasks.remove("file"))
    == "only its agency changes a task"
}

test "a task's components are listed" {
  rule = "a task's components are listed"
  var before = portal()
  before.tasks.put("file", task_on(["db"]))
  expect broken_rule(before, "bo", state => state.tasks.put("pay", task_on(["web"]))) == rule
  expect broken_rule(before, "ann", state => state.components.remove("db")) == rule
}

fn approve(edit state: State, approved_by: Str) {
  state.approvals.put(("db", "slow"), Approval { seconds: 60, until: now + 1h, approved_by })
}

test "only a component's agency approves its drills" {
  rule = "only a component's agency approves its drills"
  expect broken_rule(portal(), "ann", state => approve(edit state, "ann")) == ""
  expect broken_rule(portal(), "bo", state => approve(edit state, each("ann", "bo"))) == rule
  expect broken_rule(portal(), "ann", state => approve(edit state, "bo")) == rule
}

test "only a component's agency enrolls its agents" {
  agent = Agent { key_id: "1", enrolled_by: "ann" }
  expect broken_rule(portal(), "ann", state => state.agents.put(("db", "a"), agent)) == ""
  expect broken_rule(portal(), "bo", state => state.agents.put(("db", "a"), agent))
    == "only a component's agency enrolls its agents"
}
