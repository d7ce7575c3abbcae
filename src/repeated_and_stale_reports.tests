// Reports that aren't taken, because they're repeated, overtaken, too old or too far ahead.
import server/scenarios { wait }
import ./fleet { Fleet }
import ./portal { map_of, report_json, with_server }

with scenarios

// Sends a report of 500 failures that was measured this far from now, and so isn't taken.
fn send_untaken(fleet: Fleet, server: Str, offset: Duration, is_healthy: Bool) {
  body = report_json([("renew", 0, 500)], is_healthy, clock_error: offset)
  reply = fleet.agent(server).post("/agent/report", body)
  if -10s < offset < 10s {
    expect reply.status() == 200 and reply.body == `{"is_repeat":true,"ignored_tasks":[]}`
  } else {
    expect reply.status() == 400 and reply.text_at("error") == "stale_report"
  }
}

fn failures_in_drill(fleet: Fleet) -> Int {
  fleet.owner.get("/history").int_at("drills.0.comparisons.0.during.failed")
}

test "an untaken report that says unhealthy ends the drill, and does nothing else" {
  with_server(() => {
    var fleet = Fleet.db_only().drilling()
    fleet.run(10s)
    fleet.report_all()
    send_untaken(fleet, "db/b", each(-2s, -11s, 11s), is_healthy: false)
    expect fleet.poll("db/a").json_at("drill") == "null"
    expect fleet.last_ending() == "server_unhealthy" and failures_in_drill(fleet) == 0

    ann = fleet.owner
    expect ann.get("/components/db/approvals").int_at("approvals.size") == 0
    expect map_of(ann).has("renew db slow untested")
    expect ann.get("/components/db/agents").text_at("agents.1.condition") == "healthy"
  })
}

test "an untaken report changes nothing if it says healthy, or no drill watches its server" {
  (server, offset, is_healthy) =
    each(("db/b", -2s, true), ("db/b", -11s, true), ("db/b", 11s, true), ("mail/a", -2s, false))
  with_server(() => {
    var fleet = Fleet.db_only().drilling()
    fleet.add_component("mail")
    fleet.run(10s)
    fleet.report_all()
    send_untaken(fleet, server, offset, is_healthy)
    expect fleet.poll("db/a").text_at("drill.fault") == "slow"
    wait(5s)
    fleet.run(20s)
    expect fleet.last_ending() == "completed" and failures_in_drill(fleet) == 0
    expect map_of(fleet.owner).has("renew db slow proven")
  })
}

test "an untaken report that says unhealthy doesn't put off its server's silence" {
  with_server(() => {
    var fleet = Fleet.db_only().drilling()
    fleet.run(10s)
    fleet.report_all()
    wait(5s)
    send_untaken(fleet, "db/b", each(-7s, -11s, 11s), is_healthy: false)
    wait(10s)
    expect fleet.owner.get("/components/db/agents").text_at("agents.1.condition") == "silent"
  })
}
