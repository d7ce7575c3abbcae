import server/scenarios
import ./fleet { Fleet }
import ./portal { with_server }

with scenarios

test "a drill shows its task's success before and during it, and moves to the history" {
  with_server(() => {
    var fleet = Fleet.drilling()
    fleet.report("web/a", succeeded: 99, failed: 1)
    id = fleet.owner.get("/drills").text_at("drills.0.id")
    open = fleet.owner.get("/drills/{id}")
    expect open.json_at("comparisons.0.before") == `{"succeeded":100,"failed":0}`
    expect open.json_at("comparisons.0.during") == `{"succeeded":99,"failed":1}`
    expect open.text_at("comparisons.0.verdict") == "inconclusive"

    fleet.run(35s)
    past = fleet.owner.get("/drills/{id}")
    expect past.text_at("ending") == "completed"
      and past.text_at("comparisons.0.verdict") == "held_up"
    expect fleet.owner.get("/drills").int_at("drills.size") == 0
    expect fleet.owner.get("/history").json_at("drills.0") == past.body
    expect fleet.owner.get("/drills/unknown").status() == 404
  })
}
