// Several drills that watch one gateway. planner.tests checks how many may run at once, and
// slow/gateway.py that the service keeps up with that many.
import server/scenarios
import ./fleet { Fleet }
import ./portal { with_server }

with scenarios

test "one of a gateway's servers ends every drill behind it" {
  ending = each("server_unhealthy", "reports_missing")
  with_server(() => {
    var fleet = Fleet.db_only()
    fleet.add_component("gateway")
    for name in ["tax", "mail"] {
      fleet.add_component(name)
      fleet.add_task(name, [name, "gateway"], "{name}/b")
    }

    fleet = fleet.drilling(60, on: ["tax", "mail"])
    if ending == "server_unhealthy" { fleet.report("gateway/b", is_healthy: false) }
    fleet.unplug("gateway/b")
    fleet.run(5s)
    expect fleet.faults().size == if ending == "server_unhealthy" { 0 } else { 2 }
    fleet.run(10s)
    history = fleet.owner.get("/history")
    for at in 0..2 { expect history.text_at("drills.{at}.ending") == ending }
  })
}
