import server/scenarios
import ./fleet { Fleet }
import ./portal { add_component, approval_json, hire, signed_in, task_json, with_server }

with scenarios

const slow = "/components/db/approvals/slow"

test "only the owner approves a drill, or withdraws its approval" {
  with_server(() => {
    ann = hire("ann", "motor")
    add_component(ann, "db")
    expect ann.put(slow, approval_json(60)).status() == 200
    for other in [hire("bo", "tax"), signed_in("operator")] {
      expect other.put(slow, approval_json(300)).status() == 403
      expect other.delete(slow).status() == 403
      expect other.get("/components/db/approvals").int_at("approvals.0.seconds") == 60
    }

    expect ann.delete(slow).status() == 204
    expect ann.get("/components/db/approvals").int_at("approvals.size") == 0
  })
}

test "an approval is for a short drill, a known fault and a time that hasn't passed" {
  with_server(() => {
    ann = hire("ann", "motor")
    add_component(ann, "db")
    expect ann.put(slow, approval_json(301)).status() == 400
    expect ann.put(slow, approval_json(29)).status() == 400
    expect ann.put(slow, approval_json(60, until: "2027-03-01T08:00:00Z")).status() == 400
    expect ann.put("/components/db/approvals/fire", approval_json(60)).status() == 404
  })
}

test "a component that's listed again doesn't inherit approvals" {
  with_server(() => {
    ann = hire("ann", "motor")
    add_component(ann, "db")
    expect ann.put(slow, approval_json(60)).status() == 200
    expect ann.delete("/components/db").status() == 204
    add_component(ann, "db")
    expect ann.get("/components/db/approvals").int_at("approvals.size") == 0
  })
}

test "an approval lapses when the person who gave it is removed" {
  with_server(() => {
    (ann, operator) = (hire("ann", "motor"), signed_in("operator"))
    add_component(ann, "db")
    id = ann.put(slow, approval_json(60)).text_at("approved_by")
    expect operator.delete("/people/{id}").status() == 204
    expect operator.get("/components/db/approvals").int_at("approvals.size") == 0
  })
}

test "an owner sees why a drill isn't starting" {
  with_server(() => {
    ann = hire("ann", "motor")
    add_component(ann, "db")
    expect ann.put("/tasks/renew", task_json(["db"], "2027-03-01")).status() == 201
    expect ann.put(slow, approval_json(60)).status() == 200
    reply = ann.get("/components/db/readiness")
    expect reply.json_at("faults.0")
      == `{"fault":"slow","score":2,"obstacle":"protected_dates",`
        + `"next_opening":"2027-03-02T00:00:00.000Z"}`
    expect reply.text_at("faults.1.obstacle") == "not_approved"
  })
}

test "an owner sees which tasks have no baseline, if that's the obstacle" {
  with_server(() => {
    var fleet = Fleet.db_only()
    (ann, bo) = (fleet.owner, hire("bo", "tax"))
    add_component(bo, "mail")
    for (task, component) in [("old-form", "db"), ("archive", "db"), ("write", "mail")] {
      expect bo.put("/tasks/{task}", task_json([component])).status() == 201
    }

    fleet.approve("db", "slow")
    fleet.run(5s)
    reply = ann.get("/components/db/readiness")
    expect fleet.readiness_while_open("db", "slow")
      == `{"fault":"slow","score":6,"obstacle":"no_baseline","tasks":["archive","old-form"]}`
    expect reply.json_at("faults.1") == `{"fault":"missing","score":6,"obstacle":"not_approved"}`

    // A task that's failing has none either.
    fleet.report("db/b", succeeded: 0, failed: 50)
    expect ann.get("/components/db/readiness").json_at("faults.0.tasks")
      == `["archive","old-form","renew"]`
  })
}
