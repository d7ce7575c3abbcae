import server/scenarios { kill, move_clock, power_loss, send_sigterm, start, wait }
import ./fleet { Fleet }
import ./portal { map_of, with_server }

with scenarios

test "a drill that hurts a task ends at once, and isn't repeated without a new approval" {
  with_server(() => {
    var fleet = Fleet().drilling()
    fleet.report("web/a", succeeded: 80, failed: 20)
    expect fleet.poll("db/a").json_at("drill") == "null"
    expect map_of(fleet.owner).has("renew db slow weak")

    wait(2h)
    fleet.run(15s)
    expect fleet.faults().is_empty()
    fleet.approve("db", "slow")
    fleet.run(50s)
    expect map_of(fleet.owner).has("renew db slow proven")
  })
}

test "a drill ends when any server behind its task stops reporting" {
  with_server(() => {
    var fleet = Fleet().drilling()
    fleet.unplug(each("db/b", "web/a", "web/b"))
    fleet.run(20s)
    expect fleet.faults().is_empty() and fleet.obstacle("db", "slow") == "not_approved"
    expect map_of(fleet.owner).has("renew db slow untested")
  })
}

test "a poll that's repeated doesn't get an old lease again" {
  with_server(() => {
    var fleet = Fleet().drilling()
    agent = fleet.agent("db/a").with_header("idempotency-key", "k")
    expect agent.post("/agent/poll", "").int_at("drill.delay_ms") == 2000
    fleet.report("web/b", is_healthy: false)
    expect agent.post("/agent/poll", "").json_at("drill") == "null"
  })
}

test "a drill ends by itself when nobody calls at all" {
  with_server(() => {
    fleet = Fleet().drilling()
    wait(9s)
    expect fleet.owner.get("/drills").int_at("drills.size") == 1
    wait(2s)
    expect fleet.last_ending() == "reports_missing"
  })
}

test "a restart ends a drill, and its task still gets its rest" {
  with_server(() => {
    var fleet = Fleet().drilling()
    fleet.approve("web", "missing")
    match each(0..3) {
      0 => kill()
      1 => power_loss()
      else => send_sigterm()
    }

    start([])
    wait(1s)
    expect fleet.last_ending() == "interrupted"
    fleet.run(15s)
    expect fleet.faults().is_empty() and fleet.obstacle("web", "missing") == "task_resting"
  })
}

test "moving the clock either way doesn't lengthen a drill" {
  with_server(() => {
    var fleet = Fleet().drilling()
    move_clock(each(-1h, -50s, 1h))
    expect fleet.poll("db/a").json_at("drill") == "null"
  })
}

test "a clock that's set back ends a drill, even if it has caught up by the next poll" {
  with_server(() => {
    var fleet = Fleet().drilling()
    move_clock(-4s)
    fleet.run(5s)
    expect fleet.faults().is_empty() and fleet.last_ending() == "interrupted"
  })
}

type StepMs = Int where 0 <= it <= 4_900

test "no steps back of the clock add over a second to a drill" (steps: [StepMs; 8]) {
  set_time_limit(120s)
  with_server(() => {
    var fleet = Fleet().drilling()
    for round, step in steps {
      move_clock(-1ms * step)
      fleet.report_all()
      reply = fleet.poll("db/a")
      if reply.json_at("drill") == "null" { break }

      elapsed = 5s * (round + 1)
      expect elapsed + 1ms * reply.int_at("drill.lease_ms") <= 31s
      wait(5s)
    }
  })
}
