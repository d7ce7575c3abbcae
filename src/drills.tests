import server/scenarios { wait }
import ./fleet { Fleet }
import ./portal { hire, report_json, signed_in, task_json, with_server }

with scenarios

test "a drill shows its task's success before and during it, and moves to the history" {
  with_server(() => {
    var fleet = Fleet.drilling()
    fleet.report("web/a", succeeded: 99, failed: 1)
    id = fleet.owner.get("/drills").text_at("drills.0.id")
    open = fleet.owner.get("/drills/{id}")
    expect open.json_at("comparisons.0.before") == `{"succeeded":300,"failed":0}`
    expect open.json_at("comparisons.0.during") == `{"succeeded":99,"failed":1}`
    expect open.text_at("comparisons.0.verdict") == "inconclusive"

    fleet.run(35s)
    past = fleet.owner.get("/drills/{id}")
    expect past.text_at("ending") == "completed"
      and past.text_at("comparisons.0.verdict") == "held_up"
    expect fleet.owner.get("/drills").int_at("drills.size") == 0
    expect fleet.owner.get("/history").json_at("drills.0") == past.body
    expect fleet.owner.get("/drills/unknown").status() == 404
  })
}

test "a drill can be stopped by those whom it concerns, and by nobody else" {
  with_server(() => {
    var fleet = Fleet()
    (bo, cy) = (hire("bo", "tax"), hire("cy", "parks"))
    expect bo.put("/tasks/file", task_json(["db"])).status() == 201
    expect fleet.agent("db/b").post("/agent/report", report_json([("file", 50, 0)])).status() == 200
    wait(1s)
    fleet.approve("db", "missing")
    fleet.run(10s)
    expect fleet.agent("db/b").post("/agent/report", report_json([("file", 50, 0)])).status() == 200
    wait(1s)
    fleet.run(5s)

    path = "/drills/{bo.get("/drills").text_at("drills.0.id")}/stop"
    expect cy.post(path, "").status() == 403
    allowed = [fleet.owner, bo, signed_in("operator")][each(0..3)]
    expect allowed.post(path, "").text_at("ending") == "stopped"
    expect allowed.post(path, "").text_at("error") == "already_ended"
    expect fleet.poll("db/a").json_at("drill") == "null"
    expect fleet.obstacle("db", "missing") == "not_approved"
  })
}
