import server/scenarios { wait }
import ./fleet { Fleet, usual }
import ./portal { add_component, enrolled, has_lease, hire, report_json, task_json, with_server }

with scenarios

fn with_agent(scene: fn(scenarios.TestClient, scenarios.TestClient)) {
  with_server(() => {
    ann = hire("ann", "motor")
    for name in ["db", "web"] { add_component(ann, name) }
    expect ann.put("/tasks/renew", task_json(["db"])).status() == 201
    expect ann.put("/tasks/browse", task_json(["web"])).status() == 201
    scene(ann, enrolled(ann, "db", "a"))
  })
}

test "a server is as healthy as its last report, until that's 15 seconds old" {
  with_agent((ann, agent) => {
    expect ann.get("/components/db/agents").text_at("agents.0.condition") == "silent"
    for (is_healthy, condition) in [(false, "unhealthy"), (true, "healthy")] {
      wait(1s)
      expect agent.post("/agent/report", report_json(is_healthy: is_healthy)).status() == 200
      expect ann.get("/components/db/agents").text_at("agents.0.condition") == condition
    }

    wait(15s)
    expect ann.get("/components/db/agents").text_at("agents.0.condition") == "silent"
  })
}

test "a report counts once, and not at all if it's late" {
  with_agent((_, agent) => {
    body = report_json()
    expect agent.post("/agent/report", body).json_at("is_repeat") == "false"
    expect agent.post("/agent/report", body).json_at("is_repeat") == "true"
    late = report_json()
    wait(11s)
    expect agent.post("/agent/report", late).text_at("error") == "stale_report"
  })
}

test "an agent only speaks for the tasks that its component is behind" {
  with_agent((_, agent) => {
    body = report_json([("renew", 5, 0), ("browse", 0, 5), ("gone", 1, 0)])
    expect agent.post("/agent/report", body).json_at("ignored_tasks") == `["browse","gone"]`
  })
}

test "only a server's current key can report" {
  with_agent((ann, first) => {
    second = enrolled(ann, "db", "a")
    expect second.get("/agent").body == `{"component":"db","server":"a"}`
    expect ann.post("/agent/report", report_json()).status() == 401
    expect first.post("/agent/report", report_json()).status() == 401
    expect second.post("/agent/report", report_json()).status() == 200
    expect ann.delete("/tasks/renew").status() == 204
    expect ann.delete("/components/db").status() == 204
    expect second.post("/agent/report", report_json()).status() == 401
  })
}

test "a count over a million is refused with its whole report, even one that says unhealthy" {
  with_server(() => {
    var fleet = Fleet.db_only(usual).drilling(60)
    fleet.run(5s)
    too_many = report_json([("renew", 1_000_001, 0)], is_healthy: false)
    expect fleet.agent("db/b").post("/agent/report", too_many).status() == 400
    expect has_lease(fleet.poll("db/a"))

    most = report_json([("renew", 1_000_000, 0)])
    expect fleet.agent("db/b").post("/agent/report", most).status() == 200
    expect fleet.owner.get("/drills").json_at("drills.0.comparisons.0.during")
      == `{"succeeded":1000097,"failed":3}`
  })
}

test "failures count if they come with word that a server is unhealthy, but not just after it" {
  (unhealthy, ending, verdict, status) = each(
    ("db/b", "task_suffered", "suffered", "weak"),
    ("db/a", "server_unhealthy", "inconclusive", "untested"),
  )

  with_server(() => {
    var fleet = Fleet.db_only(usual).drilling(60)
    fleet.report("db/a", is_healthy: unhealthy != "db/a")
    fleet.report("db/b", succeeded: 0, failed: 100, is_healthy: unhealthy != "db/b")
    _ = fleet.poll("db/a")
    fleet.expect_outcome(ending, verdict, status)
  })
}
