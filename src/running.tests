import server/scenarios { wait }
import ./portal { map_of, with_server }
import ./fleet { Fleet }

with scenarios

test "an approved drill runs on one server, expires, and proves its task" {
  with_server(() => {
    var fleet = Fleet()
    fleet.run(15s)
    expect fleet.faults().is_empty()

    fleet.approve("db", "slow")
    fleet.run(25s)
    expect fleet.faults() == ["db/a slow"]
    fleet.run(15s)
    expect fleet.faults().is_empty()
    expect map_of(fleet.owner).filter(line => not line.ends_with("untested"))
      == ["renew db slow proven"]

    // There's nothing left to learn from it until the result is outdated.
    wait(2h)
    fleet.run(10s)
    expect fleet.faults().is_empty()
    wait(720h, jumps: 2)
    fleet.owner = portal.signed_in("ann")
    expect map_of(fleet.owner).has("renew db slow outdated")
    fleet.run(10s)
    expect fleet.faults().size == 1
  })
}

test "a drill that hurts a task ends at once, and isn't repeated without a new approval" {
  with_server(() => {
    var fleet = Fleet.drilling()
    fleet.report("web/a", succeeded: 80, failed: 20)
    expect fleet.poll("db/a").json_at("drill") == "null"
    expect map_of(fleet.owner).has("renew db slow weak")

    wait(2h)
    fleet.run(10s)
    expect fleet.faults().is_empty()
    fleet.approve("db", "slow")
    fleet.run(40s)
    expect map_of(fleet.owner).has("renew db slow proven")
  })
}

test "a drill ends when any server behind its task stops reporting" {
  with_server(() => {
    var fleet = Fleet.drilling()
    fleet.unplug(each("db/b", "web/a", "web/b"))
    fleet.run(20s)
    expect fleet.faults().is_empty() and fleet.obstacle("db", "slow") == "not_approved"
    expect map_of(fleet.owner).has("renew db slow untested")
  })
}

test "a poll that's repeated doesn't get an old lease again" {
  with_server(() => {
    var fleet = Fleet.drilling()
    agent = fleet.agent("db/a").with_header("idempotency-key", "k")
    expect agent.post("/agent/poll", "").int_at("drill.delay_ms") == 2000
    fleet.report("web/b", is_healthy: false)
    expect agent.post("/agent/poll", "").json_at("drill") == "null"
  })
}
