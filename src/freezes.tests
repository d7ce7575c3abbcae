import json
import tasks
import server/scenarios { Reply, TestClient, kill, set_disk_fault, start, wait }
import ./fleet { Fleet }
import ./portal { hire, map_of, signed_in, with_server }

with scenarios

fn freeze(client: TestClient, reason: Str = "an outage") -> Reply {
  client.put("/freeze", json.object().put("reason", reason).finish())
}

// Adds a component that has a task of its own, and approves a drill on it.
fn add_service(edit fleet: Fleet, name: Str) {
  fleet.add_component(name)
  fleet.add_task(name, [name], "{name}/a")
  fleet.approve(name, "slow", 60)
}

// Returns a fleet that has drills on db and mail, and an operator.
fn drilling() -> (Fleet, TestClient) {
  var fleet = Fleet.two_agencies("01-11T15:00:00")
  add_service(edit fleet, "mail")
  operator = signed_in("operator")
  fleet.run(15s)
  expect fleet.faults() == ["db/a slow", "mail/a slow"]
  (fleet, operator)
}

fn ending_on(fleet: Fleet, component: Str) -> Text {
  history = json.parse(fleet.owner.get("/history").body)
  for drill in history.at("drills").items() {
    if drill.at("component").text() == component { return drill.at("ending").text() }
  }

  "none"
}

fn expect_frozen_at_no_cost(fleet: Fleet) {
  for component in ["db", "mail"] {
    expect ending_on(fleet, component) == "frozen"
    expect fleet.owner.get("/components/{component}/approvals").int_at("approvals.size") == 1
  }

  expect map_of(fleet.owner).all(line => line.ends_with("untested"))
}

test "only an operator freezes or lifts, and has to give a reason" {
  with_server(() => {
    (ann, operator) = (hire("ann", "motor"), signed_in("operator"))
    expect freeze(ann).status() == 403 and operator.delete("/freeze").status() == 204
    expect freeze(operator, "").status() == 400
      and freeze(operator, "é".repeat(201)).status() == 400
    expect ann.get("/freeze").body == `{"frozen":false}`

    reply = freeze(operator, "é".repeat(200))
    expect reply.status() == 200 and reply.json_at("frozen") == "true"
    expect ann.delete("/freeze").status() == 403 and ann.get("/freeze").body == reply.body
  })
}

test "a freeze ends every drill, outlasts a restart, and holds others back until it's lifted" {
  with_server(() => {
    var (fleet, operator) = drilling()
    since = freeze(operator).text_at("since")
    expect_frozen_at_no_cost(fleet)
    fleet.run(5s)
    expect fleet.faults().is_empty()
    for fault in ["slow", "missing"] { expect fleet.obstacle("db", fault) == "frozen" }

    second = freeze(operator, "a flood")
    expect second.text_at("reason") == "a flood" and second.text_at("since") == since
    kill()
    start([])
    expect fleet.owner.get("/freeze").body == second.body

    add_service(edit fleet, "maps")
    fleet.run(5m)
    expect fleet.faults().is_empty() and ending_on(fleet, "maps") == "none"
    expect operator.delete("/freeze").status() == 204
    fleet.run(15s)
    expect fleet.faults() == ["maps/a slow"] and fleet.obstacle("db", "slow") == "tried_recently"
  })
}

test "a freeze doesn't hide a weakness, even one that has yet to be saved" {
  with_server(() => {
    (fleet, operator) = drilling()
    if each(false, true) { set_disk_fault(:full) }
    fleet.report("db/b", failed: 500)
    wait(100ms)
    set_disk_fault(:ok)
    expect freeze(operator).status() == 200 and ending_on(fleet, "db") == "task_suffered"
    expect map_of(fleet.owner).has("renew db slow weak")
    expect fleet.owner.get("/components/db/approvals").int_at("approvals.size") == 0
  })
}

test "a poll that races with a freeze leaves no drill running" {
  with_server(() => {
    var fleet = Fleet.two_agencies("01-11T15:00:00")
    (operator, agent) = (signed_in("operator"), fleet.agent("db/a"))
    fleet.run(10s)
    fleet.report_all()
    _ = simulate(
      only: [],
      () => tasks.all(() => agent.post("/agent/poll", ""), () => freeze(operator)),
    )
    expect operator.get("/drills").int_at("drills.size") == 0
    expect fleet.poll("db/a").json_at("drill") == "null"
  })
}
