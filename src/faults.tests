// Agents and people who act at the same time, and a service whose machine fails.
import tasks
import server/scenarios { DiskFault, Reply, kill, set_disk_fault, start, wait }
import ./fleet { Fleet }
import ./portal { hire, map_of, task_json, with_server }

with scenarios

const servers: List<Text> = ["db/a", "db/b", "web/a", "web/b"]

// Each of the four agents could start a drill on the one task.
fn contested() -> Fleet {
  var fleet = Fleet()
  for component in ["db", "web"] { fleet.approve(component, "missing") }
  fleet.run(10s)
  fleet.report_all()
  fleet
}

fn poll_together(fleet: Fleet) -> List<Reply> {
  clients = servers.map(server => fleet.agent(server))
  tasks.map_index(clients.size, at => clients[at].post("/agent/poll", ""))
}

fn has_lease(reply: Reply) -> Bool {
  reply.end is :status(200) and reply.json_at("drill") != "null"
}

test "of the agents that poll together, just one gets a drill" {
  with_server(() => {
    fleet = contested()
    expect simulate(only: [], () => poll_together(fleet)).count(has_lease) == 1
  })
}

test "a poll that races with new protected dates, or a withdrawal, leaves no drill running" {
  with_server(() => {
    var fleet = Fleet()
    fleet.approve("db", "slow")
    fleet.run(10s)
    fleet.report_all()
    (ann, agent, adds_dates) = (fleet.owner, fleet.agent("db/a"), each(true, false))
    (_, edited) = simulate(
      only: [],
      () => tasks.all(
        () => agent.post("/agent/poll", ""),
        () => {
          if adds_dates {
            ann.put("/tasks/renew", task_json(["db", "web"], "2027-03-01"))
          } else {
            ann.delete("/components/db/approvals/slow")
          }
        },
      ),
    )

    expect edited.status() < 300 and not poll_together(fleet).any(has_lease)
  })
}

test "a poll that races with the enrolling of a silent server proves nothing" {
  with_server(() => {
    var fleet = Fleet()
    fleet.approve("db", "slow")
    fleet.run(10s)
    fleet.report_all()
    (ann, agent) = (fleet.owner, fleet.agent("db/a"))
    (polled, enrolled) = simulate(
      only: [],
      () => tasks.all(
        () => agent.post("/agent/poll", ""),
        () => ann.put("/components/web/agents/c", ""),
      ),
    )

    expect enrolled.status() == 201 and has_lease(fleet.poll("db/a")) == has_lease(polled)
    wait(5s)
    fleet.run(40s)
    expect map_of(ann).has("renew db slow untested")
    if has_lease(polled) {
      expect fleet.last_ending() == "reports_missing"
    } else {
      expect fleet.obstacle("db", "slow") == "server_silent"
    }
  })
}

test "a drill doesn't wait for a server that the disk refused to enroll" {
  with_server(() => {
    var fleet = Fleet().drilling()
    set_disk_fault(:full)
    expect fleet.owner.put("/components/web/agents/c", "").status() == 507
    set_disk_fault(:ok)
    fleet.run(35s)
    expect fleet.last_ending() == "completed"
  })
}

test "whatever fails, a drill that was handed out is on record, and no second one joins it" {
  with_server(() => {
    fleet = contested()
    var replies = simulate(() => poll_together(fleet))
    for _ in 0..3 {
      wait(5s)
      fleet.report_all()
      replies += poll_together(fleet)
    }

    ids = Set.of(replies.filter(has_lease).map(it => it.text_at("drill.id")))
    expect ids.size <= 1
    for id in ids { expect fleet.owner.get("/drills/{id}").status() == 200 }
  })
}

test "whatever fails, a drill doesn't go on after a bad report" {
  with_server(() => {
    var fleet = Fleet().drilling()
    reporter = fleet.agent("web/a")
    bad = portal.report_json([("renew", 0, 50)])

    // An agent sends a report again until it's taken.
    reply = simulate(() => reporter.post("/agent/report", bad))
    if reply.end is not :status(200) { _ = reporter.post("/agent/report", bad) }
    expect fleet.poll("db/a").json_at("drill") == "null"
    wait(1s)
    expect fleet.obstacle("db", "slow") == "not_approved"
  })
}

test "a bad report ends a drill when the disk is full" {
  with_server(() => {
    var fleet = Fleet().drilling()
    set_disk_fault(:full)
    fleet.report("web/a", succeeded: 0, failed: 50)
    expect not has_lease(fleet.agent("db/a").post("/agent/poll", ""))

    set_disk_fault(:ok)
    wait(2m)
    expect fleet.last_ending() == "task_suffered"
  })
}

test "a stop or a withdrawal ends a drill when the disk takes no writes" {
  with_server(() => {
    var fleet = Fleet().drilling()
    id = fleet.owner.get("/drills").text_at("drills.0.id")
    (fault, status) = each((DiskFault.full, 507), (DiskFault.error, 503))
    set_disk_fault(fault)
    if each(true, false) {
      expect fleet.owner.post("/drills/{id}/stop", "").status() == 202
    } else {
      expect fleet.owner.delete("/components/db/approvals/slow").status() == status
    }

    if each(true, false) {
      expect not has_lease(fleet.agent("db/a").post("/agent/poll", ""))
    }

    wait(1s)

    restarts = each(true, false)
    if restarts { kill() }
    set_disk_fault(:ok)
    if restarts { start([]) }
    expect not has_lease(fleet.agent("db/a").post("/agent/poll", ""))
    wait(2m)
    expect fleet.last_ending() == if restarts { "interrupted" } else { "stopped" }
    expect fleet.obstacle("db", "slow") == "not_approved"
  })
}

test "a full disk doesn't let anyone else stop a drill" {
  with_server(() => {
    var fleet = Fleet().drilling()
    cy = hire("cy", "parks")
    id = cy.get("/drills").text_at("drills.0.id")
    fleet.approve("db", "missing")
    set_disk_fault(:full)
    expect cy.post("/drills/{id}/stop", "").status() == 403
    expect cy.delete("/components/db/approvals/slow").status() == 403
    expect fleet.owner.delete("/components/db/approvals/missing").status() == 507
    expect has_lease(fleet.poll("db/a"))
  })
}

test "a stop gets through while other people's writes are failing too" {
  with_server(() => {
    fleet = Fleet().drilling()
    id = fleet.owner.get("/drills").text_at("drills.0.id")
    ann = fleet.owner
    fleet.approve("web", "slow")
    set_disk_fault(:full)
    replies = simulate(only: [], () => tasks.map_index(4, at => {
      if at == 0 { return ann.post("/drills/{id}/stop", "") }
      wait(1ms * at)
      ann.delete("/components/web/approvals/slow")
    }))

    expect replies[0].status() == 202
    expect not has_lease(fleet.agent("db/a").post("/agent/poll", ""))
  })
}

test "whatever fails, a drill doesn't go on once a stop has been accepted" {
  with_server(() => {
    var fleet = Fleet().drilling()
    id = fleet.owner.get("/drills").text_at("drills.0.id")
    ann = fleet.owner
    reply = simulate(() => ann.post("/drills/{id}/stop", ""))
    if reply.end is not :status(200 | 202) { _ = ann.post("/drills/{id}/stop", "") }
    expect fleet.poll("db/a").json_at("drill") == "null"
    wait(1s)
    expect fleet.obstacle("db", "slow") == "not_approved"
  })
}

test "a stop that couldn't be saved withdraws the approval, even in the drill's last seconds" {
  with_server(() => {
    var fleet = Fleet().drilling()
    fleet.run(20s)
    fleet.report_all()
    id = fleet.poll("db/a").text_at("drill.id")
    set_disk_fault(:full)
    expect fleet.owner.post("/drills/{id}/stop", "").status() == 202
    set_disk_fault(:ok)
    wait(5s)
    fleet.run(5s)
    expect fleet.last_ending() == "stopped" and fleet.obstacle("db", "slow") == "not_approved"
  })
}

// The server reports once, `lag` after three writes that the disk refuses.
fn expect_word_gets_through(server: Str, clock_error: Duration, lag: Duration, is_full: Bool) {
  fleet = Fleet().drilling()
  (ann, agent) = (fleet.owner, fleet.agent(server))
  fleet.approve("web", "slow")
  bad = portal.report_json(is_healthy: false, clock_error: clock_error)
  set_disk_fault(if is_full { :full } else { :error })
  _ = simulate(only: [], () => tasks.map_index(4, at => {
    if at < 3 { return ann.delete("/components/web/approvals/slow") }
    wait(lag)
    agent.post("/agent/report", bad)
  }))

  set_disk_fault(:ok)
  wait(1s)
  expect not has_lease(fleet.agent("db/a").post("/agent/poll", ""))
  expect fleet.last_ending() == "server_unhealthy"
}

test "word that a server is unhealthy gets through while other people's writes are failing" {
  (clock_error, is_full) = (each(0s, -7s, -11s), each(true, false))
  with_server(() => expect_word_gets_through("web/b", clock_error, 0s, is_full))
}

type ServerIndex = Int where 0 <= it <= 3
type LagMicros = Int where 0 <= it <= 5_000

test "it does so from any server, at any time" (
  at: ServerIndex,
  seconds_off: i8,
  lag: LagMicros,
  is_full: Bool,
) {
  set_time_limit(120s)
  with_server(() => expect_word_gets_through(servers[at], 1s * seconds_off, 1us * lag, is_full))
}
