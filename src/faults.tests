// Agents and people who act at the same time, and a service whose machine fails.
import tasks
import server/scenarios { Reply, set_disk_fault, wait }
import ./fleet { Fleet }
import ./portal { task_json, with_server }

with scenarios

const servers: List<Text> = ["db/a", "db/b", "web/a", "web/b"]

// Each of the four agents could start a drill on the one task.
fn contested() -> Fleet {
  var fleet = Fleet()
  for component in ["db", "web"] { fleet.approve(component, "missing") }
  fleet.run(10s)
  fleet.report_all()
  fleet
}

fn poll_together(fleet: Fleet) -> List<Reply> {
  clients = servers.map(server => fleet.agent(server))
  tasks.map_index(clients.size, at => clients[at].post("/agent/poll", ""))
}

fn has_lease(reply: Reply) -> Bool {
  reply.end is :status(200) and reply.json_at("drill") != "null"
}

test "of the agents that poll together, just one gets a drill" {
  with_server(() => {
    fleet = contested()
    expect simulate(only: [], () => poll_together(fleet)).count(has_lease) == 1
  })
}

test "a poll that races with new protected dates, or a withdrawal, leaves no drill running" {
  with_server(() => {
    var fleet = Fleet()
    fleet.approve("db", "slow")
    fleet.run(10s)
    fleet.report_all()
    (ann, agent, adds_dates) = (fleet.owner, fleet.agent("db/a"), each(true, false))
    (_, edited) = simulate(
      only: [],
      () => tasks.all(
        () => agent.post("/agent/poll", ""),
        () => {
          if adds_dates {
            ann.put("/tasks/renew", task_json(["db", "web"], "2027-03-01"))
          } else {
            ann.delete("/components/db/approvals/slow")
          }
        },
      ),
    )

    expect edited.status() < 300 and not poll_together(fleet).any(has_lease)
  })
}

test "whatever fails, a drill that was handed out is on record, and no second one joins it" {
  with_server(() => {
    fleet = contested()
    var replies = simulate(() => poll_together(fleet))
    for _ in 0..3 {
      wait(5s)
      fleet.report_all()
      replies += poll_together(fleet)
    }

    ids = Set.of(replies.filter(has_lease).map(it => it.text_at("drill.id")))
    expect ids.size <= 1
    for id in ids { expect fleet.owner.get("/drills/{id}").status() == 200 }
  })
}

test "whatever fails, a drill doesn't go on after a bad report" {
  with_server(() => {
    var fleet = Fleet.drilling()
    reporter = fleet.agent("web/a")
    bad = portal.report_json([("renew", 0, 50)])

    // An agent sends a report again until it's taken.
    reply = simulate(() => reporter.post("/agent/report", bad))
    if reply.end is not :status(200) { _ = reporter.post("/agent/report", bad) }
    expect fleet.poll("db/a").json_at("drill") == "null"
    wait(1s)
    expect fleet.obstacle("db", "slow") == "not_approved"
  })
}

test "a bad report ends a drill when the disk is full" {
  with_server(() => {
    var fleet = Fleet.drilling()
    set_disk_fault(:full)
    fleet.report("web/a", succeeded: 0, failed: 50)
    expect not has_lease(fleet.agent("db/a").post("/agent/poll", ""))

    set_disk_fault(:ok)
    wait(2m)
    expect fleet.last_ending() == "task_suffered"
  })
}
