import server/scenarios { checkpoint, count_writes_containing }
import ./fleet { Fleet, usual }
import ./portal { add_component, approval_json, enrolled, hire, signed_in, with_server }

with scenarios

test "only the owner enrolls and removes agents, and a server has just one" {
  with_server(() => {
    ann = hire("ann", "motor")
    add_component(ann, "db")
    for _ in 0..2 { _ = enrolled(ann, "db", "a") }
    for other in [hire("bo", "tax"), signed_in("operator")] {
      expect other.put("/components/db/agents/b", "").status() == 403
      expect other.delete("/components/db/agents/a").status() == 403
      expect other.get("/components/db/agents").int_at("agents.size") == 1
    }

    expect ann.delete("/components/db/agents/a").status() == 204
    expect ann.get("/components/db/agents").int_at("agents.size") == 0
  })
}

test "an agent's key can't be used on people's routes" {
  with_server(() => {
    ann = hire("ann", "motor")
    add_component(ann, "db")
    agent = enrolled(ann, "db", "a")
    expect agent.get("/components").status() == 401
    expect agent.put("/components/db/approvals/slow", approval_json(60)).status() == 401
  })
}

test "an agent's key is neither saved nor logged" {
  with_server(() => {
    ann = hire("ann", "motor")
    add_component(ann, "db")
    since = checkpoint()
    key = ann.with_header("idempotency-key", "k").put("/components/db/agents/a", "").text_at("key")
    expect count_writes_containing(key) == 0 and not since.was_logged(key)
  })
}

test "a new key for a server ends the drill that watches it, at no cost, and replaces the old" {
  with_server(() => {
    var fleet = Fleet.db_only(usual).drilling(60)
    _ = enrolled(fleet.owner, "db", "b")
    expect fleet.poll("db/a").json_at("drill") == "null"
    expect fleet.last_ending() == "portal_changed" and fleet.approval_count() == 1
    expect fleet.agent("db/b").post("/agent/report", portal.report_json()).status() == 401
  })
}
