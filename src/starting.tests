import server/scenarios { wait }
import ./fleet { Fleet }
import ./portal { hire, task_json, with_server }

with scenarios

test "a task that moves to another component still gets its rest" {
  with_server(() => {
    var fleet = Fleet().drilling()
    fleet.run(35s)
    expect fleet.owner.put("/tasks/renew", task_json(["web"])).status() == 200
    fleet.approve("web", "missing")
    fleet.run(15s)
    expect fleet.faults().is_empty() and fleet.obstacle("web", "missing") == "task_resting"

    wait(10m)
    fleet.run(15s)
    expect fleet.faults() == ["web/a missing"]
  })
}

test "drills go in order of what's untested, and side by side only on separate tasks" {
  with_server(() => {
    var fleet = Fleet()
    fleet.add_component("mail")
    fleet.add_task("browse", ["web"], "web/b")
    fleet.add_task("write", ["mail"], "mail/a")

    // db's agents poll first, but two tasks depend on web.
    for component in ["db", "web", "mail"] { fleet.approve(component, "missing") }
    fleet.run(15s)
    expect fleet.faults() == ["web/a missing", "mail/a missing"]
    fleet.run(35s)
    expect fleet.faults().is_empty()
    wait(10m)
    fleet.run(15s)
    expect fleet.faults() == ["db/a missing"]
  })
}

test "another agency's protected dates hold a drill back, by that task's own clock" {
  with_server(() => {
    var fleet = Fleet()

    // It's still 23:00 on February 28 in Honolulu.
    protected = task_json(["db"], "2027-02-28", "Pacific/Honolulu")
    bo = hire("bo", "tax")
    fleet.add_task_json(bo, "file", protected, "db/b")
    fleet.approve("db", "slow")
    fleet.run(20s)
    expect fleet.faults().is_empty() and fleet.obstacle("db", "slow") == "protected_dates"

    wait(1h)
    fleet.run(15s)
    expect fleet.faults() == ["db/a slow"]
  })
}
