// These tests break each rule in `State.rules` on purpose. The routes never do, so nothing else
// would notice if a rule were weakened or removed.

import time
import ./calendar { ProtectedDates }
import ./hours { ClockTime, Window }

const now = Moment.from_seconds(1_800_000_000)

// Returns the name of the rule that this edit breaks, or "" if it's allowed.
fn broken_rule(before: State, user_id: Str, make_edit: fn(edit State)) -> Text {
  role = if user_id == "operator" { operator_role } else { 0 }
  var after = copy before, tx = saved_state.fake_tx(user_id, now, role)
  make_edit(edit after)
  saved_state.run_rules(before, after, edit tx)
  if tx.broken_rule is some(rule) { "{rule.text()}" } else { "" }
}

test "only an operator says who is in an agency" {
  ann = Person { agency: "motor" }
  expect broken_rule(State {}, "operator", state => state.people.put("ann", ann)) == ""
  expect broken_rule(State {}, "ann", state => state.people.put("ann", ann))
    == "only an operator says who is in an agency"
}

test "only an operator changes the freeze" {
  freeze = Freeze { reason: "an outage", since: now }
  expect broken_rule(State {}, "operator", state => state.freeze = freeze) == ""
  expect broken_rule(State { freeze }, "ann", state => state.freeze = none)
    == "only an operator changes the freeze"
}

const db = Component { agency: "motor", servers: 3, spare: 1, release: "" }

// Ann is in the agency that owns db, and Bo is in another.
fn portal() -> State {
  var state = State {}
  state.people.put("ann", Person { agency: "motor" })
  state.people.put("bo", Person { agency: "tax" })
  state.components.put("db", db)
  state
}

test "only its agency changes a component" {
  rule = "only its agency changes a component"
  taken = Component { ..db, agency: "tax" }
  expect broken_rule(portal(), "ann", state => state.components.remove("db")) == ""
  expect broken_rule(portal(), each("bo", "operator", ""), state => state.components.remove("db"))
    == rule
  expect broken_rule(portal(), each("ann", "bo"), state => state.components.put("db", taken))
    == rule
}

fn task_on(take components: List<Name>) -> Task {
  Task { agency: "tax", components, tolerance: 2, time_zone: "UTC", protected_dates: [] }
}

test "only its agency changes a task" {
  var before = portal()
  before.tasks.put("file", task_on(["db"]))
  expect broken_rule(before, "bo", state => state.tasks.remove("file")) == ""
  expect broken_rule(before, "ann", state => state.tasks.remove("file"))
    == "only its agency changes a task"
}

test "only their agency changes hours" {
  rule = "only their agency changes hours"
  var before = portal()
  before.tasks.put("file", task_on(["db"]))
  window = Window { days: [:mon], from: ClockTime { minutes: 0 }, to: ClockTime { minutes: 60 } }
  hours = Hours { time_zone: "UTC", windows: [window] }
  expect broken_rule(before, "ann", state => state.component_hours.put("db", hours)) == ""
  expect broken_rule(before, "bo", state => state.component_hours.put("db", hours)) == rule
  expect broken_rule(before, "bo", state => state.task_hours.put("file", hours)) == ""
  expect broken_rule(before, "ann", state => state.task_hours.put("file", hours)) == rule
}

test "a task's components are listed" {
  rule = "a task's components are listed"
  var before = portal()
  before.tasks.put("file", task_on(["db"]))
  expect broken_rule(before, "bo", state => state.tasks.put("pay", task_on(["web"]))) == rule
  expect broken_rule(before, "ann", state => state.components.remove("db")) == rule
}

fn approve(edit state: State, approved_by: Str) {
  state.approvals.put(("db", "slow"), Approval { seconds: 60, until: now + 1h, approved_by })
}

test "only a component's agency approves its drills" {
  rule = "only a component's agency approves its drills"
  expect broken_rule(portal(), "ann", state => approve(edit state, "ann")) == ""
  expect broken_rule(portal(), "bo", state => approve(edit state, each("ann", "bo"))) == rule
  expect broken_rule(portal(), "ann", state => approve(edit state, "bo")) == rule
}

test "only a component's agency enrolls its agents" {
  agent = Agent { key_id: "1", enrolled_by: "ann" }
  expect broken_rule(portal(), "ann", state => state.agents.put(("db", "a"), agent)) == ""
  expect broken_rule(portal(), "bo", state => state.agents.put(("db", "a"), agent))
    == "only a component's agency enrolls its agents"
}

fn drill(length: Duration = 60s) -> Drill {
  Drill {
    id: "d1",
    server: "a",
    fault: :slow,
    approved_by: "ann",
    started_at: now,
    ends_at: now + length,
    tasks: ["file"],
  }
}

// A slow drill on db may start.
fn approved_portal() -> State {
  var state = portal()
  state.components.put("web", db)
  state.tasks.put("file", task_on(["db", "web"]))
  approve(edit state, "ann")
  state
}

// Returns the rule that starting that drill breaks, once `prepare` has edited the portal.
fn broken_by_start(prepare: fn(edit State), length: Duration = 60s) -> Text {
  var before = approved_portal()
  prepare(edit before)
  broken_rule(before, "key:1", state => state.open_drills.put("db", drill(length)))
}

test "a drill is approved by its component's owner" {
  rule = "a drill is approved by its component's owner"
  expect broken_by_start(_ => {}) == ""
  expect broken_by_start(_ => {}, 61s) == rule
  expect broken_by_start(state => state.approvals.clear()) == rule
  expect broken_by_start(state => state.people.put("ann", Person { agency: "tax" })) == rule
}

test "a drill avoids its tasks' protected dates" {
  day = time.date(now)
  period = ProtectedDates { first: day, last: day, starts: now + 59s, ends: now + 24h }
  task = Task { ..task_on(["db"]), protected_dates: [period] }
  expect broken_by_start(state => state.tasks.put("pay", task))
    == "a drill avoids its tasks' protected dates"
}

test "a task has one drill at a time, and a rest after it" {
  rule = "a task has one drill at a time, and a rest after it"
  other = Drill { ..drill(), id: "d0" }
  expect broken_by_start(state => state.open_drills.put(each("db", "web"), other)) == rule
  expect broken_by_start(state => state.last_drilled.put(("web", "missing"), now - 1m)) == rule
}

test "a task rests for ten minutes, even after a drill on a component that it no longer lists" {
  (task, ago, is_resting) = each(("file", 599s, true), ("file", 600s, false), ("pay", 1s, false))
  outcome = Outcome {
    component: "gone",
    drill: Drill { ..drill(), id: "d0", tasks: [task] },
    ending: :completed,
    ended_at: now - ago,
    comparisons: [],
  }

  expect broken_by_start(state => state.history.put("d0", outcome))
    == if is_resting { "a task has one drill at a time, and a rest after it" } else { "" }
}

// A monitor of this many servers.
fn watching(server_count: Int) -> Watched {
  var servers = Map<ServerId, Moment>()
  for number in 0..server_count { servers[("db", "{number}")] = now }
  monitor = Monitor("d1", ("db", "0"), servers, Map(), now, now + 60s)
  Watched { components: Frozen.of(Set()), monitor, began: Clock.monotonic() }
}

test "the drills watch no more servers than we can keep up with" {
  rule = "the drills watch no more servers than we can keep up with"
  var before = State {}
  most = watching(5_000)
  for number in 1..40 { before.monitors.put("own-{number}", most) }
  expect broken_rule(before, "", state => state.monitors.put("db", most)) == ""

  before.monitors.put("web", watching(1))
  expect broken_rule(before, "", state => state.monitors.put("db", most)) == rule

  before.monitors.put("db", watching(4_999))
  expect broken_rule(before, "", state => state.monitors.put("db", most)) == rule
}

fn drilling_portal() -> State {
  var state = approved_portal()
  state.open_drills.put("db", drill())
  state
}

test "what a drill was planned on doesn't change under it" {
  rule = "what a drill was planned on doesn't change under it"
  before = drilling_portal()
  expect broken_rule(before, "bo", state => state.tasks.put("pay", task_on(["db"]))) == rule
  expect broken_rule(before, "ann", state => state.approvals.remove(("db", "slow"))) == rule
  expect broken_rule(before, "operator", state => state.people.remove("ann")) == rule
  expect broken_rule(before, "ann", state => state.components.put("db", Component {
    ..db,
    spare: 0,
  })) == rule
}

test "a drill's end is recorded for good" {
  rule = "a drill's end is recorded for good"
  var before = drilling_portal()
  expect broken_rule(before, "", state => state.open_drills.remove("db")) == rule

  outcome = Outcome {
    component: "db",
    drill: drill(),
    ending: :stopped,
    ended_at: now,
    comparisons: [],
  }

  before.history.put("d0", outcome)
  expect broken_rule(before, "", state => state.history.remove("d0")) == rule
}
