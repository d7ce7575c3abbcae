import server/scenarios
import ./fleet { Fleet }
import ./portal { approval_json, hire, signed_in, task_json, with_server }

with scenarios

test "a drill ends when anything that it was planned on changes" {
  with_server(() => {
    // Lee enrolls the agents, so that removing Ann takes away only the approver.
    var fleet = Fleet()
    lee = hire("lee", "motor")
    for (component, server) in [("db", "a"), ("db", "b"), ("web", "a"), ("web", "b")] {
      fleet.plug_in("{component}/{server}", portal.enrolled(lee, component, server))
    }

    fleet = fleet.drilling()
    ann = fleet.owner
    ann_id = ann.get("/drills").text_at("drills.0.approved_by")
    reply = match each(0..10) {
      0 => ann.put("/tasks/renew", task_json(["db", "web"], "2027-03-01"))
      1 => ann.put("/tasks/renew", task_json(["web"]))
      2 => ann.delete("/tasks/renew")
      3 => hire("bo", "tax").put("/tasks/file", task_json(["db"]))
      4 => ann.put("/components/db", `{"servers":2,"spare":0}`)
      5 => ann.put("/components/web", `{"servers":2,"spare":1,"release":"v2"}`)
      6 => ann.delete("/components/db/approvals/slow")
      7 => ann.put("/components/db/approvals/slow", approval_json(30, "2027-03-01T09:00:20Z"))
      8 => ann.delete("/components/db/agents/b")
      else => signed_in("operator").delete("/people/{ann_id}")
    }

    expect reply.status() < 300
    expect fleet.poll("db/a").json_at("drill") == "null"
    expect signed_in("operator").get("/history").text_at("drills.0.ending") == "portal_changed"
  })
}

test "a drill goes on through edits that don't concern it" {
  with_server(() => {
    var fleet = Fleet().drilling()
    expect fleet.owner.put("/tasks/renew", task_json(["web", "db"])).status() == 200
    expect fleet.owner.put("/components/db", `{"servers":2,"spare":1}`).status() == 200
    fleet.approve("db", "missing")
    fleet.add_component("mail")
    fleet.add_task("write", ["mail"], "mail/a")
    fleet.run(35s)
    expect fleet.last_ending() == "completed"
  })
}
