// What becomes of the agents that a person enrolled, once an operator removes that person.
import tasks
import server/scenarios { TestClient, kill, set_disk_fault, start }
import ./fleet { Fleet }
import ./portal { enrolled, hire, removal_of, remove_person, report_json, task_json, with_server }

with scenarios

fn statuses(agent: TestClient) -> List<Int> {
  replies = [
    agent.get("/agent"),
    agent.post("/agent/report", report_json()),
    agent.post("/agent/poll", ""),
  ]
  replies.map(reply => reply.status())
}

// How the list shows one of a component's agents, such as "silent true" if it's revoked.
fn shown(owner: TestClient, component: Str, at: Int) -> Text {
  reply = owner.get("/components/{component}/agents")
  "{reply.text_at("agents.{at}.condition")} {reply.json_at("agents.{at}.revoked")}"
}

fn with_b_enrolled_by_lee() -> Fleet {
  var fleet = Fleet.db_only()
  fleet.plug_in("db/b", enrolled(hire("lee", "motor"), "db", "b"))
  fleet
}

test "removing a person refuses their keys for good, and ends the drill that watches one" {
  with_server(() => {
    var fleet = with_b_enrolled_by_lee().drilling()
    remove_person("lee")
    expect statuses(fleet.agent("db/b")) == [401, 401, 401]
    expect statuses(fleet.agent("db/a")) == [200, 200, 200]

    ann = fleet.owner
    expect fleet.last_ending() == "portal_changed"
    expect ann.get("/components/db/approvals").text_at("approvals.0.fault") == "slow"
    expect shown(ann, "db", 0) == "healthy false" and shown(ann, "db", 1) == "silent true"

    kill()
    start([])
    _ = hire("lee", "motor")  // A new account of the same name doesn't bring them back either.
    expect statuses(fleet.agent("db/b")) == [401, 401, 401]
  })
}

test "a leaver's key gets the same replies as a replaced one" {
  with_server(() => {
    fleet = Fleet.db_only()
    leavers = enrolled(hire("lee", "motor"), "db", "b")
    remove_person("lee")
    (method, path, body) = each(
      ("GET", "/agent", ""),
      ("POST", "/agent/poll", ""),
      ("POST", "/agent/report", "malformed"),
      ("GET", "/components", ""),
    )

    (refusal, usual) =
      (leavers.call(method, path, body), fleet.agent("db/b").call(method, path, body))
    expect refusal.status() == 401 and refusal.body == usual.body
    expect refusal.header("www-authenticate") == usual.header("www-authenticate")
  })
}

test "a leaver's server holds a drill back at once, until it has a new key or no agent" {
  with_server(() => {
    var fleet = Fleet.db_only()
    ann = fleet.owner
    expect ann.put("/components/web", `{"servers":1,"spare":0}`).status() == 201
    expect ann.put("/tasks/renew", task_json(["db", "web"])).status() == 200
    fleet.plug_in("web/a", enrolled(hire("lee", "motor"), "web", "a"))
    fleet.approve("db", "slow")
    fleet.run(10s)

    remove_person("lee")
    fleet.unplug("web/a")
    expect fleet.obstacle("db", "slow") == "server_silent"
    fleet.run(20s)
    expect fleet.faults().is_empty() and ann.get("/history").int_at("drills.size") == 0

    if each(true, false) {
      expect ann.put("/components/web/agents/a", "").json_at("revoked") == "false"
      fleet.enroll("web", "a")
      expect shown(ann, "web", 0) == "silent false"
      expect fleet.obstacle("db", "slow") == "server_silent"
    } else {
      expect ann.delete("/components/web/agents/a").status() == 204
    }

    fleet.run(15s)
    expect fleet.faults() == ["db/a slow"]
  })
}

test "a drill goes on if the leaver's key was replaced, or is for a server that it doesn't watch" {
  with_server(() => {
    var fleet = with_b_enrolled_by_lee()
    fleet.enroll("db", "b")
    portal.add_component(fleet.owner, "mail")
    _ = enrolled(portal.signed_in("lee"), "mail", "a")
    fleet = fleet.drilling()
    remove_person("lee")
    fleet.run(35s)
    expect fleet.last_ending() == "completed"
  })
}

test "a removal that the disk refuses silences no server" {
  with_server(() => {
    var fleet = with_b_enrolled_by_lee().drilling()
    removal = removal_of("lee")
    set_disk_fault(:full)
    expect removal.send().status() == 507
    set_disk_fault(:ok)
    expect shown(fleet.owner, "db", 1) == "healthy false"
    fleet.run(35s)
    expect fleet.last_ending() == "completed"
  })
}

test "a report and a poll that race with the removal leave the server silent, and no drill" {
  with_server(() => {
    var fleet = with_b_enrolled_by_lee()
    fleet.approve("db", "slow")
    fleet.run(10s)
    calls = [
      removal_of("lee"),
      fleet.agent("db/b").new_request("POST", "/agent/report", report_json()),
      fleet.agent("db/a").new_request("POST", "/agent/poll", ""),
    ]

    replies = simulate(only: [], () => tasks.map_index(3, at => calls[at].send()))
    expect replies[0].status() == 204 and replies[1].status() is 200 | 401
    expect shown(fleet.owner, "db", 1) == "silent true"
    expect fleet.poll("db/a").json_at("drill") == "null"
  })
}
