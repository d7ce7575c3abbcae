import server/scenarios { kill, move_clock, power_loss, send_sigterm, start, wait }
import ./portal { approval_json, hire, map_of, report_json, signed_in, task_json, with_server }
import ./fleet { Fleet }

with scenarios

test "an approved drill runs on one server, expires, and proves its task" {
  with_server(() => {
    var fleet = Fleet()
    fleet.run(15s)
    expect fleet.faults().is_empty()

    fleet.approve("db", "slow")
    fleet.run(35s)
    expect fleet.faults() == ["db/a slow"]
    fleet.run(15s)
    expect fleet.faults().is_empty()
    expect map_of(fleet.owner).filter(line => not line.ends_with("untested"))
      == ["renew db slow proven"]

    // There's nothing left to learn from it until the result is outdated.
    wait(2h)
    fleet.run(15s)
    expect fleet.faults().is_empty()
    wait(720h, jumps: 2)
    fleet.owner = signed_in("ann")
    expect map_of(fleet.owner).has("renew db slow outdated")
    fleet.run(15s)
    expect fleet.faults().size == 1
  })
}

test "a drill proves nothing if its server only sometimes says that it's applying the fault" {
  with_server(() => {
    var fleet = Fleet().drilling()
    id = fleet.drill_id()
    confirmed: List<List<Int>> = [[2, 4], [2, 3, 4, 5], [1, 2, 4, 5], [1, 2, 3, 4]]
    rounds = confirmed[each(0..4)]
    for round in 1..=7 {
      body = report_json(drill: if rounds.has(round) { some(id) } else { none })
      expect fleet.agent("db/a").post("/agent/report", body).status() == 200
      for server in ["db/b", "web/a", "web/b"] { fleet.report(server) }
      _ = fleet.poll("db/a")
      wait(5s)
    }

    expect map_of(fleet.owner).has("renew db slow untested")
    expect fleet.last_ending() == "partial" and fleet.obstacle("db", "slow") == "tried_recently"
  })
}

test "a drill proves nothing if its lease ran out on the way, whatever its server says" {
  with_server(() => {
    var fleet = Fleet().drilling()
    first_missed = each(1, 3, 4)
    for round in 1..=7 {
      fleet.report_all()
      if not (first_missed <= round <= first_missed + 1) { _ = fleet.poll("db/a") }
      wait(5100ms)
    }

    expect map_of(fleet.owner).has("renew db slow untested")
    expect fleet.last_ending() == "partial"
  })
}

test "attempts from just before a drill don't prove a task that only failed under the fault" {
  with_server(() => {
    var fleet = Fleet().drilling()
    fleet.report("web/a", succeeded: 1000)
    for round in 1..=5 {
      for server in ["db/a", "db/b", "web/b"] { fleet.report(server) }
      if round % 2 == 0 { fleet.report("web/a", succeeded: 0, failed: 1) }
      _ = fleet.poll("db/a")
      wait(5s)
    }

    fleet.run(10s)
    expect fleet.last_ending() == "completed"
    expect map_of(fleet.owner).has("renew db slow untested")
  })
}

test "a drill that hurts a task ends at once, and isn't repeated without a new approval" {
  with_server(() => {
    var fleet = Fleet().drilling()
    fleet.report("web/a", succeeded: 80, failed: 20)
    expect fleet.poll("db/a").json_at("drill") == "null"
    expect map_of(fleet.owner).has("renew db slow weak")

    wait(2h)
    fleet.run(15s)
    expect fleet.faults().is_empty()
    fleet.approve("db", "slow")
    fleet.run(50s)
    expect map_of(fleet.owner).has("renew db slow proven")
  })
}

test "a drill ends when any server behind its task stops reporting" {
  with_server(() => {
    var fleet = Fleet().drilling()
    fleet.unplug(each("db/b", "web/a", "web/b"))
    fleet.run(20s)
    expect fleet.faults().is_empty() and fleet.obstacle("db", "slow") == "not_approved"
    expect map_of(fleet.owner).has("renew db slow untested")
  })
}

test "a poll that's repeated doesn't get an old lease again" {
  with_server(() => {
    var fleet = Fleet().drilling()
    agent = fleet.agent("db/a").with_header("idempotency-key", "k")
    expect agent.post("/agent/poll", "").int_at("drill.delay_ms") == 2000
    fleet.report("web/b", is_healthy: false)
    expect agent.post("/agent/poll", "").json_at("drill") == "null"
  })
}

test "a drill ends by itself when nobody calls at all" {
  with_server(() => {
    fleet = Fleet().drilling()
    wait(9s)
    expect fleet.owner.get("/drills").int_at("drills.size") == 1
    wait(2s)
    expect fleet.last_ending() == "reports_missing"
  })
}

test "a restart ends a drill, and its task still gets its rest" {
  with_server(() => {
    var fleet = Fleet().drilling()
    fleet.approve("web", "missing")
    match each(0..3) {
      0 => kill()
      1 => power_loss()
      else => send_sigterm()
    }

    start([])
    wait(1s)
    expect fleet.last_ending() == "interrupted"
    fleet.run(15s)
    expect fleet.faults().is_empty() and fleet.obstacle("web", "missing") == "task_resting"
  })
}

test "a task that moves to another component still gets its rest" {
  with_server(() => {
    var fleet = Fleet().drilling()
    fleet.run(35s)
    expect fleet.owner.put("/tasks/renew", task_json(["web"])).status() == 200
    fleet.approve("web", "missing")
    fleet.run(15s)
    expect fleet.faults().is_empty() and fleet.obstacle("web", "missing") == "task_resting"

    wait(10m)
    fleet.run(15s)
    expect fleet.faults() == ["web/a missing"]
  })
}

test "moving the clock either way doesn't lengthen a drill" {
  with_server(() => {
    var fleet = Fleet().drilling()
    move_clock(each(-1h, -50s, 1h))
    expect fleet.poll("db/a").json_at("drill") == "null"
  })
}

test "a clock that's set back ends a drill, even if it has caught up by the next poll" {
  with_server(() => {
    var fleet = Fleet().drilling()
    move_clock(-4s)
    fleet.run(5s)
    expect fleet.faults().is_empty() and fleet.last_ending() == "interrupted"
  })
}

type StepMs = Int where 0 <= it <= 4_900

test "no steps back of the clock add over a second to a drill" (steps: [StepMs; 8]) {
  set_time_limit(120s)
  with_server(() => {
    var fleet = Fleet().drilling()
    for round, step in steps {
      move_clock(-1ms * step)
      fleet.report_all()
      reply = fleet.poll("db/a")
      if reply.json_at("drill") == "null" { break }

      elapsed = 5s * (round + 1)
      expect elapsed + 1ms * reply.int_at("drill.lease_ms") <= 31s
      wait(5s)
    }
  })
}

test "a drill ends when anything that it was planned on changes" {
  with_server(() => {
    // Lee enrolls the agents, so that removing Ann takes away only the approver.
    var fleet = Fleet()
    lee = hire("lee", "motor")
    for (component, server) in [("db", "a"), ("db", "b"), ("web", "a"), ("web", "b")] {
      fleet.plug_in("{component}/{server}", portal.enrolled(lee, component, server))
    }

    fleet = fleet.drilling()
    ann = fleet.owner
    ann_id = ann.get("/drills").text_at("drills.0.approved_by")
    reply = match each(0..10) {
      0 => ann.put("/tasks/renew", task_json(["db", "web"], "2027-03-01"))
      1 => ann.put("/tasks/renew", task_json(["web"]))
      2 => ann.delete("/tasks/renew")
      3 => hire("bo", "tax").put("/tasks/file", task_json(["db"]))
      4 => ann.put("/components/db", `{"servers":2,"spare":0}`)
      5 => ann.put("/components/web", `{"servers":2,"spare":1,"release":"v2"}`)
      6 => ann.delete("/components/db/approvals/slow")
      7 => ann.put("/components/db/approvals/slow", approval_json(30, "2027-03-01T09:00:20Z"))
      8 => ann.delete("/components/db/agents/b")
      else => signed_in("operator").delete("/people/{ann_id}")
    }

    expect reply.status() < 300
    expect fleet.poll("db/a").json_at("drill") == "null"
    expect signed_in("operator").get("/history").text_at("drills.0.ending") == "portal_changed"
  })
}

test "a drill goes on through edits that don't concern it" {
  with_server(() => {
    var fleet = Fleet().drilling()
    expect fleet.owner.put("/tasks/renew", task_json(["web", "db"])).status() == 200
    expect fleet.owner.put("/components/db", `{"servers":2,"spare":1}`).status() == 200
    fleet.approve("db", "missing")
    fleet.add_component("mail")
    fleet.add_task("write", ["mail"], "mail/a")
    fleet.run(35s)
    expect fleet.last_ending() == "completed"
  })
}

test "a change behind a task outdates its result, but new protected dates don't" {
  with_server(() => {
    var fleet = Fleet().drilling()
    fleet.run(35s)
    ann = fleet.owner
    expect ann.put("/tasks/renew", task_json(["db", "web"], "2027-04-15")).status() == 200
    expect map_of(ann).has("renew db slow proven")

    reply = match each(0..3) {
      0 => ann.put("/components/web", `{"servers":2,"spare":1,"release":"v2"}`)
      1 => ann.put("/tasks/renew", task_json(["db"]))
      else => ann.put("/tasks/renew", task_json(["db", "web"], tolerance: 0))
    }

    expect reply.status() == 200 and map_of(ann).has("renew db slow outdated")
  })
}

test "drills go in order of what's untested, and side by side only on separate tasks" {
  with_server(() => {
    var fleet = Fleet()
    fleet.add_component("mail")
    fleet.add_task("browse", ["web"], "web/b")
    fleet.add_task("write", ["mail"], "mail/a")

    // db's agents poll first, but two tasks depend on web.
    for component in ["db", "web", "mail"] { fleet.approve(component, "missing") }
    fleet.run(15s)
    expect fleet.faults() == ["web/a missing", "mail/a missing"]
    fleet.run(35s)
    expect fleet.faults().is_empty()
    wait(10m)
    fleet.run(15s)
    expect fleet.faults() == ["db/a missing"]
  })
}

test "another agency's protected dates hold a drill back, by that task's own clock" {
  with_server(() => {
    var fleet = Fleet()

    // It's still 23:00 on February 28 in Honolulu.
    protected = task_json(["db"], "2027-02-28", "Pacific/Honolulu")
    bo = hire("bo", "tax")
    fleet.add_task_json(bo, "file", protected, "db/b")
    fleet.approve("db", "slow")
    fleet.run(20s)
    expect fleet.faults().is_empty() and fleet.obstacle("db", "slow") == "protected_dates"

    wait(1h)
    fleet.run(15s)
    expect fleet.faults() == ["db/a slow"]
  })
}
