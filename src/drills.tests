import server/scenarios { anonymous, wait }
import ./fleet { Fleet, usual }
import ./portal { add_component, enrolled, hire, report_json, signed_in, task_json, with_server }

with scenarios

test "a drill shows its task's success before and during it, and moves to the history" {
  with_server(() => {
    var fleet = Fleet().drilling()
    fleet.report("web/a", succeeded: 99, failed: 1)
    id = fleet.drill_id()
    open = fleet.owner.get("/drills/{id}")
    expect open.json_at("comparisons.0.before") == `{"succeeded":300,"failed":0}`
    expect open.json_at("comparisons.0.during") == `{"succeeded":99,"failed":1}`
    expect open.text_at("comparisons.0.verdict") == "inconclusive"

    fleet.run(35s)
    past = fleet.owner.get("/drills/{id}")
    expect past.text_at("ending") == "completed"
      and past.text_at("comparisons.0.verdict") == "held_up"
    expect fleet.owner.get("/drills").int_at("drills.size") == 0
    expect fleet.owner.get("/history").json_at("drills.0") == past.body
    expect fleet.owner.get("/drills/unknown").status() == 404
  })
}

test "a drill can be stopped by those whom it concerns, and by nobody else" {
  with_server(() => {
    var fleet = Fleet()
    (bo, cy) = (hire("bo", "tax"), hire("cy", "parks"))
    expect bo.put("/tasks/file", task_json(["db"])).status() == 201
    expect fleet.agent("db/b").post("/agent/report", report_json([("file", 50, 0)])).status() == 200
    wait(1s)
    fleet.approve("db", "missing")
    fleet.run(10s)
    expect fleet.agent("db/b").post("/agent/report", report_json([("file", 50, 0)])).status() == 200
    wait(1s)
    fleet.run(5s)

    path = "/drills/{portal.drill_id(bo)}/stop"
    expect cy.post(path, "").status() == 403
    allowed = [fleet.owner, bo, signed_in("operator")][each(0..3)]
    expect allowed.post(path, "").text_at("ending") == "stopped"
    expect allowed.post(path, "").text_at("error") == "already_ended"
    expect fleet.poll("db/a").json_at("drill") == "null"
    expect fleet.obstacle("db", "missing") == "not_approved"
  })
}

test "an agent with no part in a drill can't end it, feed it or take its lease" {
  with_server(() => {
    var fleet = Fleet().drilling()
    cy = hire("cy", "parks")
    add_component(cy, "trails")
    stranger = enrolled(cy, "trails", "a")
    id = portal.drill_id(cy)

    bad = report_json([("renew", 0, 50)], is_healthy: false, drill: id)
    expect stranger.post("/agent/report", bad).json_at("ignored_tasks") == `["renew"]`
    expect stranger.post("/agent/poll", "").json_at("drill") == "null"
    for client in [stranger, fleet.agent("db/a"), anonymous()] {
      expect client.post("/drills/{id}/stop", "").status() == 401
    }

    for client in [fleet.owner, signed_in("operator"), anonymous()] {
      expect client.post("/agent/report", bad).status() == 401
      expect client.post("/agent/poll", "").status() == 401
    }

    expect cy.get("/drills/{id}").json_at("comparisons.0.during") == `{"succeeded":0,"failed":0}`
    expect fleet.poll("db/a").text_at("drill.id") == id
  })
}

test "an open drill shows all of its counts, and those of its last 15 seconds" {
  with_server(() => {
    var fleet = Fleet.db_only(usual)
    fleet.begin_drill(60, "missing")
    expect not fleet.poll("db/a").contains("delay_ms")
    for second in 1..=24 {
      wait(1s)
      if second % 5 == 0 {
        fleet.report("db/a")
        for server in ["db/a", "db/b"] { _ = fleet.poll(server) }
      }

      failed = second / 6 - 1
      if second % 6 == 0 { fleet.report("db/b", 100 - failed, failed) }
    }

    open = fleet.owner.get("/drills")
    expect open.json_at("drills.0.comparisons.0.during") == `{"succeeded":394,"failed":6}`
    expect open.json_at("drills.0.comparisons.0.latest") == `{"succeeded":294,"failed":6}`
  })
}

test "the history comes in pages of 50 drills, the latest start first" {
  with_server(() => {
    var fleet = Fleet.db_only(usual), components: List<Text> = ["db"]
    for number in 1..=50 {
      name = "c{number}"
      fleet.add_component(name)
      fleet.add_task(name, [name], "{name}/b")
      components.push(name)
    }

    fleet.begin_drill(60, on: components.map(name => name[..]))
    ann = fleet.owner
    for component in components.reversed() {
      id = fleet.poll("{component}/a").text_at("drill.id")
      expect ann.post("/drills/{id}/stop", "").status() == 200
    }

    expect portal.pages_of(ann, "/history", "drills", "component")
      == [components[1..].reversed(), ["db"]]
  })
}
