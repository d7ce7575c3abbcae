// Agents and people who act at the same time, and calls that are lost or meet a crash.
import tasks
import server/scenarios { Reply, wait }
import ./fleet { Fleet }
import ./portal { has_lease, map_of, task_json, with_server }

with scenarios

const servers: List<Text> = ["db/a", "db/b", "web/a", "web/b"]

// Each of the four agents could start a drill on the one task.
fn contested() -> Fleet {
  var fleet = Fleet()
  for component in ["db", "web"] { fleet.approve(component, "missing") }
  fleet.run(10s)
  fleet.report_all()
  fleet
}

fn poll_together(fleet: Fleet) -> List<Reply> {
  clients = servers.map(server => fleet.agent(server))
  tasks.map_index(clients.size, at => clients[at].post("/agent/poll", ""))
}

test "of the agents that poll together, just one gets a drill" {
  with_server(() => {
    fleet = contested()
    expect simulate(only: [], () => poll_together(fleet)).count(has_lease) == 1
  })
}

test "a poll that races with new protected dates, or a withdrawal, leaves no drill running" {
  with_server(() => {
    var fleet = Fleet()
    fleet.approve("db", "slow")
    fleet.run(10s)
    fleet.report_all()
    (ann, agent, adds_dates) = (fleet.owner, fleet.agent("db/a"), each(true, false))
    (_, edited) = simulate(
      only: [],
      () => tasks.all(
        () => agent.post("/agent/poll", ""),
        () => {
          if adds_dates {
            ann.put("/tasks/renew", task_json(["db", "web"], "2027-03-01"))
          } else {
            ann.delete("/components/db/approvals/slow")
          }
        },
      ),
    )

    expect edited.status() < 300 and not poll_together(fleet).any(has_lease)
  })
}

test "a poll that races with the enrolling of a silent server proves nothing" {
  with_server(() => {
    var fleet = Fleet()
    fleet.approve("db", "slow")
    fleet.run(10s)
    fleet.report_all()
    (ann, agent) = (fleet.owner, fleet.agent("db/a"))
    (polled, enrolled) = simulate(
      only: [],
      () => tasks.all(
        () => agent.post("/agent/poll", ""),
        () => ann.put("/components/web/agents/c", ""),
      ),
    )

    expect enrolled.status() == 201 and has_lease(fleet.poll("db/a")) == has_lease(polled)
    wait(5s)
    fleet.run(40s)
    expect map_of(ann).has("renew db slow untested")
    if has_lease(polled) {
      expect fleet.last_ending() == "reports_missing"
    } else {
      expect fleet.obstacle("db", "slow") == "server_silent"
    }
  })
}

test "whatever fails, a drill that was handed out is on record, and no second one joins it" {
  with_server(() => {
    fleet = contested()
    var replies = simulate(() => poll_together(fleet))
    for _ in 0..3 {
      wait(5s)
      fleet.report_all()
      replies += poll_together(fleet)
    }

    ids = Set.of(replies.filter(has_lease).map(it => it.text_at("drill.id")))
    expect ids.size <= 1
    for id in ids { expect fleet.owner.get("/drills/{id}").status() == 200 }
  })
}

test "whatever fails, a drill doesn't go on after a bad report" {
  with_server(() => {
    var fleet = Fleet().drilling()
    reporter = fleet.agent("web/a")
    bad = portal.report_json([("renew", 0, 50)])

    // An agent sends a report again until it's taken.
    reply = simulate(() => reporter.post("/agent/report", bad))
    if reply.end is not :status(200) { _ = reporter.post("/agent/report", bad) }
    expect fleet.poll("db/a").json_at("drill") == "null"
    wait(1s)
    expect fleet.obstacle("db", "slow") == "not_approved"
  })
}

test "whatever fails, a drill doesn't go on once a stop has been accepted" {
  with_server(() => {
    var fleet = Fleet().drilling()
    id = fleet.drill_id()
    ann = fleet.owner
    reply = simulate(() => ann.post("/drills/{id}/stop", ""))
    if reply.end is not :status(200 | 202) { _ = ann.post("/drills/{id}/stop", "") }
    expect fleet.poll("db/a").json_at("drill") == "null"
    wait(1s)
    expect fleet.obstacle("db", "slow") == "not_approved"
  })
}
