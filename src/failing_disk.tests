// Bad news while the disk takes no writes. freezes.tests has the freezes that it refuses.
import tasks
import server/scenarios { DiskFault, kill, set_disk_fault, start, wait }
import ./fleet { Fleet, usual }
import ./portal { has_lease, hire, with_server }

with scenarios

test "a drill doesn't wait for a server that the disk refused to enroll" {
  with_server(() => {
    var fleet = Fleet().drilling()
    set_disk_fault(:full)
    expect fleet.owner.put("/components/web/agents/c", "").status() == 507
    set_disk_fault(:ok)
    fleet.run(35s)
    expect fleet.last_ending() == "completed"
  })
}

test "a bad report ends a drill when the disk is full" {
  with_server(() => {
    var fleet = Fleet().drilling()
    set_disk_fault(:full)
    fleet.report("web/a", succeeded: 0, failed: 50)
    expect not has_lease(fleet.agent("db/a").post("/agent/poll", ""))

    set_disk_fault(:ok)
    wait(2m)
    expect fleet.last_ending() == "task_suffered"
  })
}

test "a stop or a withdrawal ends a drill when the disk takes no writes" {
  with_server(() => {
    var fleet = Fleet().drilling()
    id = fleet.drill_id()
    (fault, status) = each((DiskFault.full, 507), (DiskFault.error, 503))
    set_disk_fault(fault)
    if each(true, false) {
      expect fleet.owner.post("/drills/{id}/stop", "").status() == 202
    } else {
      expect fleet.owner.delete("/components/db/approvals/slow").status() == status
    }

    if each(true, false) {
      expect not has_lease(fleet.agent("db/a").post("/agent/poll", ""))
    }

    wait(1s)

    restarts = each(true, false)
    if restarts { kill() }
    set_disk_fault(:ok)
    if restarts { start([]) }
    expect not has_lease(fleet.agent("db/a").post("/agent/poll", ""))
    wait(2m)
    expect fleet.last_ending() == if restarts { "interrupted" } else { "stopped" }
    expect fleet.obstacle("db", "slow") == "not_approved"
  })
}

test "a full disk doesn't let anyone else stop a drill" {
  with_server(() => {
    var fleet = Fleet().drilling()
    cy = hire("cy", "parks")
    id = portal.drill_id(cy)
    fleet.approve("db", "missing")
    set_disk_fault(:full)
    expect cy.post("/drills/{id}/stop", "").status() == 403
    expect cy.delete("/components/db/approvals/slow").status() == 403
    expect fleet.owner.delete("/components/db/approvals/missing").status() == 507
    expect has_lease(fleet.poll("db/a"))
  })
}

test "a stop gets through while other people's writes are failing too" {
  with_server(() => {
    fleet = Fleet().drilling()
    id = fleet.drill_id()
    ann = fleet.owner
    fleet.approve("web", "slow")
    set_disk_fault(:full)
    replies = simulate(only: [], () => tasks.map_index(4, at => {
      if at == 0 { return ann.post("/drills/{id}/stop", "") }
      wait(1ms * at)
      ann.delete("/components/web/approvals/slow")
    }))

    expect replies[0].status() == 202
    expect not has_lease(fleet.agent("db/a").post("/agent/poll", ""))
  })
}

test "a stop that couldn't be saved withdraws the approval, even in the drill's last seconds" {
  with_server(() => {
    var fleet = Fleet().drilling()
    fleet.run(20s)
    fleet.report_all()
    id = fleet.poll("db/a").text_at("drill.id")
    set_disk_fault(:full)
    expect fleet.owner.post("/drills/{id}/stop", "").status() == 202
    set_disk_fault(:ok)
    wait(5s)
    fleet.run(5s)
    expect fleet.last_ending() == "stopped" and fleet.obstacle("db", "slow") == "not_approved"
  })
}

test "a stop that couldn't be saved keeps its ending through new hours, but not a new release" {
  saturdays = portal.hours_json([portal.window_json("sat", "00:00", "24:00")])
  (path, body, ending, approvals) = each<(Str, Text, Str, Int)>(
    ("/components/db/hours", saturdays, "stopped", 0),
    ("/tasks/renew/hours", saturdays, "stopped", 0),
    ("/components/db", `{"servers":2,"spare":1,"release":"2"}`, "portal_changed", 1),
  )

  with_server(() => {
    fleet = Fleet.db_only(usual).drilling(60)
    set_disk_fault(:full)
    expect fleet.owner.post("/drills/{fleet.drill_id()}/stop", "").status() == 202
    set_disk_fault(:ok)
    wait(2s)
    expect fleet.owner.put(path, body).status() == 200
    expect fleet.last_ending() == ending and fleet.approval_count() == approvals
  })
}

// The server reports once, `lag` after three writes that the disk refuses.
fn expect_word_gets_through(server: Str, clock_error: Duration, lag: Duration, is_full: Bool) {
  fleet = Fleet().drilling()
  (ann, agent) = (fleet.owner, fleet.agent(server))
  fleet.approve("web", "slow")
  bad = portal.report_json(is_healthy: false, clock_error: clock_error)
  set_disk_fault(if is_full { :full } else { :error })
  _ = simulate(only: [], () => tasks.map_index(4, at => {
    if at < 3 { return ann.delete("/components/web/approvals/slow") }
    wait(lag)
    agent.post("/agent/report", bad)
  }))

  set_disk_fault(:ok)
  wait(1s)
  expect not has_lease(fleet.agent("db/a").post("/agent/poll", ""))
  expect fleet.last_ending() == "server_unhealthy"
}

test "word that a server is unhealthy gets through while other people's writes are failing" {
  (clock_error, is_full) = (each(0s, -7s, -11s), each(true, false))
  with_server(() => expect_word_gets_through("web/b", clock_error, 0s, is_full))
}

const servers: List<Text> = ["db/a", "db/b", "web/a", "web/b"]

type ServerIndex = Int where 0 <= it <= 3
type LagMicros = Int where 0 <= it <= 5_000

test "it does so from any server, at any time" (
  at: ServerIndex,
  seconds_off: i8,
  lag: LagMicros,
  is_full: Bool,
) {
  set_time_limit(120s)
  with_server(() => expect_word_gets_through(servers[at], 1s * seconds_off, 1us * lag, is_full))
}
