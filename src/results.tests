// What a drill proves, and for how long. doubts.tests has what missing reports do to that.
import server/scenarios { wait }
import ./fleet { Fleet }
import ./portal { map_of, report_json, signed_in, task_json, with_server }

with scenarios

test "an approved drill runs on one server, expires, and proves its task" {
  with_server(() => {
    var fleet = Fleet()
    fleet.run(15s)
    expect fleet.faults().is_empty()

    fleet.approve("db", "slow")
    fleet.run(35s)
    expect fleet.faults() == ["db/a slow"]
    fleet.run(15s)
    expect fleet.faults().is_empty()
    expect map_of(fleet.owner).filter(line => not line.ends_with("untested"))
      == ["renew db slow proven"]

    // There's nothing left to learn from it until the result is outdated.
    wait(2h)
    fleet.run(15s)
    expect fleet.faults().is_empty()
    wait(720h, jumps: 2)
    fleet.owner = signed_in("ann")
    expect map_of(fleet.owner).has("renew db slow outdated")
    fleet.run(15s)
    expect fleet.faults().size == 1
  })
}

test "a drill proves nothing if its server only sometimes says that it's applying the fault" {
  with_server(() => {
    var fleet = Fleet().drilling()
    id = fleet.drill_id()
    confirmed: List<List<Int>> = [[2, 4], [2, 3, 4, 5], [1, 2, 4, 5], [1, 2, 3, 4]]
    rounds = confirmed[each(0..4)]
    for round in 1..=7 {
      body = report_json(drill: if rounds.has(round) { some(id) } else { none })
      expect fleet.agent("db/a").post("/agent/report", body).status() == 200
      for server in ["db/b", "web/a", "web/b"] { fleet.report(server) }
      _ = fleet.poll("db/a")
      wait(5s)
    }

    expect map_of(fleet.owner).has("renew db slow untested")
    expect fleet.last_ending() == "partial" and fleet.obstacle("db", "slow") == "tried_recently"
  })
}

test "a drill proves nothing if its lease ran out on the way, whatever its server says" {
  with_server(() => {
    var fleet = Fleet().drilling()
    first_missed = each(1, 3, 4)
    for round in 1..=7 {
      fleet.report_all()
      if not (first_missed <= round <= first_missed + 1) { _ = fleet.poll("db/a") }
      wait(5100ms)
    }

    expect map_of(fleet.owner).has("renew db slow untested")
    expect fleet.last_ending() == "partial"
  })
}

test "attempts from just before a drill don't prove a task that only failed under the fault" {
  with_server(() => {
    var fleet = Fleet().drilling()
    fleet.report("web/a", succeeded: 1000)
    for round in 1..=5 {
      for server in ["db/a", "db/b", "web/b"] { fleet.report(server) }
      if round % 2 == 0 { fleet.report("web/a", succeeded: 0, failed: 1) }
      _ = fleet.poll("db/a")
      wait(5s)
    }

    fleet.run(10s)
    expect fleet.last_ending() == "completed"
    expect map_of(fleet.owner).has("renew db slow untested")
  })
}

test "a change behind a task outdates its result, but new protected dates don't" {
  with_server(() => {
    var fleet = Fleet().drilling()
    fleet.run(35s)
    ann = fleet.owner
    expect ann.put("/tasks/renew", task_json(["db", "web"], "2027-04-15")).status() == 200
    expect map_of(ann).has("renew db slow proven")

    reply = match each(0..3) {
      0 => ann.put("/components/web", `{"servers":2,"spare":1,"release":"v2"}`)
      1 => ann.put("/tasks/renew", task_json(["db"]))
      else => ann.put("/tasks/renew", task_json(["db", "web"], tolerance: 0))
    }

    expect reply.status() == 200 and map_of(ann).has("renew db slow outdated")
  })
}
