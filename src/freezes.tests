import json
import tasks
import server/scenarios { DiskFault, Reply, TestClient, kill, set_disk_fault, start, wait }
import ./fleet { Fleet }
import ./portal { approval_json, hire, map_of, report_json, signed_in, task_json, with_server }

with scenarios

fn freeze(client: TestClient, reason: Str = "an outage") -> Reply {
  client.put("/freeze", json.object().put("reason", reason).finish())
}

// Adds a component that has a task of its own, and approves a drill on it.
fn add_service(edit fleet: Fleet, name: Str) {
  fleet.add_component(name)
  fleet.add_task(name, [name], "{name}/a")
  fleet.approve(name, "slow", 60)
}

// Returns a fleet that has drills on db and mail, and an operator.
fn two_drills_and_operator() -> (Fleet, TestClient) {
  var fleet = Fleet.two_agencies("01-11T15:00:00")
  add_service(edit fleet, "mail")
  operator = signed_in("operator")
  (fleet.drilling(60, on: ["db", "mail"]), operator)
}

fn ending_on(fleet: Fleet, component: Str) -> Text {
  history = json.parse(fleet.owner.get("/history").body)
  for drill in history.at("drills").items() {
    if drill.at("component").text() == component { return drill.at("ending").text() }
  }

  "none"
}

fn expect_frozen_at_no_cost(fleet: Fleet) {
  for component in ["db", "mail"] {
    expect ending_on(fleet, component) == "frozen"
    expect fleet.approval_count(component) == 1
  }

  expect map_of(fleet.owner).all(line => line.ends_with("untested"))
}

test "only an operator freezes or lifts, and has to give a reason" {
  with_server(() => {
    (ann, operator) = (hire("ann", "motor"), signed_in("operator"))
    expect freeze(ann).status() == 403 and operator.delete("/freeze").status() == 204
    expect freeze(operator, "").status() == 400
      and freeze(operator, "é".repeat(201)).status() == 400
    expect ann.get("/freeze").body == `{"frozen":false}`

    reply = freeze(operator, "é".repeat(200))
    expect reply.status() == 200 and reply.json_at("frozen") == "true"
    expect ann.delete("/freeze").status() == 403 and ann.get("/freeze").body == reply.body
  })
}

test "a freeze ends every drill, outlasts a restart, and holds others back until it's lifted" {
  with_server(() => {
    var (fleet, operator) = two_drills_and_operator()
    since = freeze(operator).text_at("since")
    expect_frozen_at_no_cost(fleet)
    fleet.run(5s)
    expect fleet.faults().is_empty()
    for fault in ["slow", "missing"] { expect fleet.obstacle("db", fault) == "frozen" }

    second = freeze(operator, "a flood")
    expect second.text_at("reason") == "a flood" and second.text_at("since") == since
    kill()
    start([])
    expect fleet.owner.get("/freeze").body == second.body

    add_service(edit fleet, "maps")
    fleet.run(5m)
    expect fleet.faults().is_empty() and ending_on(fleet, "maps") == "none"
    expect operator.delete("/freeze").status() == 204
    fleet.run(15s)
    expect fleet.faults() == ["maps/a slow"] and fleet.obstacle("db", "slow") == "tried_recently"
  })
}

test "a freeze doesn't hide a weakness, even one that has yet to be saved" {
  with_server(() => {
    (fleet, operator) = two_drills_and_operator()
    if each(false, true) { set_disk_fault(:full) }
    fleet.report("db/b", failed: 500)
    wait(100ms)
    set_disk_fault(:ok)
    expect freeze(operator).status() == 200 and ending_on(fleet, "db") == "task_suffered"
    expect map_of(fleet.owner).has("renew db slow weak")
    expect fleet.approval_count() == 0
  })
}

test "failures that are reported after a freeze don't count against the drill that it ended" {
  with_server(() => {
    (fleet, operator) = two_drills_and_operator()
    expect freeze(operator).status() == 200
    fleet.report("db/b", failed: 500)
    expect_frozen_at_no_cost(fleet)
  })
}

test "a poll that races with a freeze leaves no drill running" {
  with_server(() => {
    var fleet = Fleet.two_agencies("01-11T15:00:00")
    (operator, agent) = (signed_in("operator"), fleet.agent("db/a"))
    fleet.run(10s)
    fleet.report_all()
    _ = simulate(
      only: [],
      () => tasks.all(() => agent.post("/agent/poll", ""), () => freeze(operator)),
    )
    expect operator.get("/drills").int_at("drills.size") == 0
    expect fleet.poll("db/a").json_at("drill") == "null"
  })
}

test "a freeze that the disk refuses holds until it's lifted, and reports don't change its endings" {
  with_server(() => {
    var (fleet, operator) = two_drills_and_operator()
    add_service(edit fleet, "maps")
    set_disk_fault(each(DiskFault.full, DiskFault.error))
    expect freeze(operator).status() >= 500 and operator.delete("/freeze").status() >= 500
    expect fleet.owner.get("/freeze").text_at("reason") == "an outage"
    expect fleet.obstacle("db", "missing") == "frozen"
    bad = report_json([("renew", 0, 500)], is_healthy: false)
    _ = fleet.agent("db/b").post("/agent/report", bad)
    expect fleet.poll("db/a").json_at("drill") == "null"

    set_disk_fault(:ok)
    wait(1s)
    fleet.run(30s)
    expect fleet.faults().is_empty() and ending_on(fleet, "maps") == "none"
    expect_frozen_at_no_cost(fleet)
    expect operator.delete("/freeze").status() == 204
    fleet.run(15s)
    expect fleet.faults() == ["maps/a slow"]

    // The job that records endings has forgotten the freeze too.
    wait(20s)
    expect ending_on(fleet, "maps") == "reports_missing"
  })
}

test "it costs no approval however long the disk is out, whatever comes first once it's back" {
  set_time_limit(120s)
  with_server(() => {
    (fleet, operator) = two_drills_and_operator()
    (ann, agent) = (fleet.owner, fleet.agent("db/a"))
    id = portal.drill_id(ann)
    set_disk_fault(each(DiskFault.full, DiskFault.error))
    expect freeze(operator).status() >= 500
    wait(20s)
    set_disk_fault(:ok)
    saturdays = portal.hours_json([portal.window_json("sat", "00:00", "24:00")])
    match each(0..10) {
      0 => expect agent.post("/agent/poll", "").json_at("drill") == "null"
      1 => expect agent.post("/agent/report", report_json()).status() == 200
      2 => expect operator.delete("/freeze").status() == 204
      3 => expect freeze(operator).status() == 200
      4 => expect ann.post("/drills/{id}/stop", "").status() == 409
      5 => expect ann.put("/tasks/renew", task_json(["db"])).status() == 200
      6 => expect ann.put("/components/db", `{"servers":3,"spare":1}`).status() == 200
      7 => expect ann.put("/components/db/hours", saturdays).status() == 200
      8 => expect ann.delete("/components/db/agents/b").status() == 204
      else => expect ann.put("/components/db/approvals/slow", approval_json(30)).status() == 200
    }

    wait(2m)
    expect_frozen_at_no_cost(fleet)
  })
}

test "a stop that couldn't be saved keeps its ending through a later freeze" {
  with_server(() => {
    (fleet, operator) = two_drills_and_operator()
    id = portal.drill_id(operator)
    set_disk_fault(:error)
    expect operator.post("/drills/{id}/stop", "").status() == 202
    if each(false, true) {
      expect freeze(operator).status() == 503
      wait(20s)
    }

    set_disk_fault(:ok)
    expect freeze(operator).status() == 200
    expect ending_on(fleet, "db") == "stopped" and ending_on(fleet, "mail") == "frozen"
  })
}

test "a refused freeze only outlasts a restart if it's sent again, and then keeps its time" {
  with_server(() => {
    operator = signed_in("operator")
    set_disk_fault(:full)
    expect freeze(operator).status() == 507
    held = operator.get("/freeze").body
    wait(1s)
    is_saved = each(false, true)
    if is_saved { set_disk_fault(:ok) }
    expect freeze(operator).status() == if is_saved { 200 } else { 507 }
    expect operator.get("/freeze").body == held

    kill()
    set_disk_fault(:ok)
    start([])
    expect operator.get("/freeze").body == if is_saved { held } else { `{"frozen":false}` }
  })
}

test "a lifting that's refused, or that repeats an earlier one, has no effect" {
  with_server(() => {
    operator = signed_in("operator")
    repeater = operator.with_header("idempotency-key", "k")
    expect freeze(operator).status() == 200
    set_disk_fault(:full)
    expect repeater.delete("/freeze").status() == 507
    expect operator.get("/freeze").json_at("frozen") == "true"
    set_disk_fault(:ok)
    expect repeater.delete("/freeze").status() == 204

    set_disk_fault(:full)
    expect freeze(operator).status() == 507
    set_disk_fault(:ok)
    expect repeater.delete("/freeze").status() == 204
    expect operator.get("/freeze").json_at("frozen") == "true"
  })
}

test "whatever fails, no poll gets a lease once the portal says that it's frozen" {
  set_time_limit(120s)
  with_server(() => {
    var (fleet, operator) = two_drills_and_operator()
    agent = fleet.agent("db/a")
    _ = simulate(() => tasks.all(() => freeze(operator), () => agent.post("/agent/poll", "")))

    // A crash or a lost request leaves it to be sent again.
    if operator.get("/freeze").json_at("frozen") == "false" { _ = freeze(operator) }
    wait(1s)
    fleet.run(5s)
    expect fleet.faults().is_empty() and operator.get("/drills").int_at("drills.size") == 0
  })
}
