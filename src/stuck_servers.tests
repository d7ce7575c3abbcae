// A server whose agent fails to undo a fault, and says so. The renew task depends on db, and db/b
// counts its attempts.
import json
import server/scenarios { kill, start, wait }
import ./fleet { Fleet, usual }
import ./portal { map_of, task_json, with_server }

with scenarios

// Runs a missing drill on db/a, which goes on naming it after it has completed. Returns its id.
fn Fleet.get_stuck(edit self) -> Text {
  @approve("db", "missing", 60)
  @run(15s)
  expect @faults() == ["db/a missing"] and not @entry("db", 0).contains(`"drill"`)
  id = @drill_id()
  @stuck["db/a"] = id
  @run(65s)
  expect @last_ending() == "completed"
  id
}

fn Fleet.rest(edit self) {
  wait(10m)
  @run(20s)
}

// A server's entry in the list of agents, as JSON.
fn Fleet.entry(self, component: Str, at: Int) -> Text {
  @owner.get("/components/{component}/agents").json_at("agents.{at}")
}

test "a server that's still under a fault holds drills back, until it names none" {
  with_server(() => {
    var fleet = Fleet.db_only()
    id = fleet.get_stuck()
    fleet.approve("db", "slow", 60)
    expect fleet.obstacle("db", "slow") == "task_resting"

    fleet.rest()
    expect fleet.faults().is_empty() and fleet.obstacle("db", "slow") == "fault_not_undone"
    entry = json.parse(fleet.entry("db", 0))
    expect entry.at("condition").text() == "healthy" and entry.at("drill").text() == id
    expect not fleet.entry("db", 1).contains(`"drill"`)
    expect map_of(fleet.owner).has("renew db missing proven")
    expect fleet.approval_count() == 2

    fleet.stuck.clear()
    fleet.run(10s)
    expect fleet.faults().is_empty() and not fleet.entry("db", 0).contains(`"drill"`)
    fleet.run(5s)
    expect fleet.faults() == ["db/a slow"]
  })
}

test "it holds back a drill on another component of its task, but not one that shares no task" {
  with_server(() => {
    var fleet = Fleet.db_only()
    for component in ["cache", "mail"] { fleet.add_component(component) }
    expect fleet.owner.put("/tasks/renew", task_json(["db", "cache"])).status() == 200
    fleet.add_task("write", ["mail"], "mail/b")
    _ = fleet.get_stuck()
    fleet.approve("cache", "slow", 60)
    fleet.rest()
    expect fleet.faults().is_empty() and fleet.obstacle("cache", "slow") == "fault_not_undone"

    fleet.approve("mail", "slow", 60)
    fleet.run(15s)
    expect fleet.faults() == ["mail/a slow"]
  })
}

test "so does a server that names any other drill that isn't open, even after a restart" {
  id = each("unknown", "", "x".repeat(200_000))
  with_server(() => {
    var fleet = Fleet.db_only()
    fleet.stuck["db/b"] = id
    fleet.approve("db", "slow")
    for _ in 0..2 {
      fleet.run(15s)
      expect fleet.faults().is_empty() and fleet.obstacle("db", "slow") == "fault_not_undone"
      expect json.parse(fleet.entry("db", 1)).at("drill").text() == id
      kill()
      start([])
    }
  })
}

test "a report that isn't taken doesn't show that the fault was undone" {
  (clock_error, status) = each((-9s, 200), (-1h, 400))
  with_server(() => {
    var fleet = Fleet.db_only()
    fleet.stuck["db/a"] = "d0"
    fleet.approve("db", "slow")
    fleet.run(5s)
    body = portal.report_json(clock_error: clock_error)
    expect fleet.agent("db/a").post("/agent/report", body).status() == status
    expect fleet.obstacle("db", "slow") == "fault_not_undone"
  })
}

test "an open drill goes on, though a server that it watches names an earlier one" {
  with_server(() => {
    var fleet = Fleet().drilling()
    fleet.stuck["web/b"] = "d0"
    fleet.run(35s)
    expect fleet.last_ending() == "completed" and map_of(fleet.owner).has("renew db slow proven")
  })
}

test "a server that names another component's open drill holds back its own, but isn't shown to" {
  with_server(() => {
    var fleet = Fleet.db_only(usual)
    fleet.add_component("mail")
    fleet.add_task("write", ["mail"], "mail/b")
    fleet = fleet.drilling(60)
    fleet.approve("mail", "slow", 60)
    fleet.stuck["mail/a"] = fleet.drill_id()
    fleet.run(20s)
    expect fleet.obstacle("mail", "slow") == "fault_not_undone"
    for at in 0..2 { expect not fleet.entry("mail", at).contains(`"drill"`) }

    expect portal.has_lease(fleet.poll("db/a")) and fleet.faults() == ["db/a slow"]
    expect fleet.owner.get("/history").int_at("drills.size") == 0
  })
}
