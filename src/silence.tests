// Enrolled servers that don't report.
import server/scenarios { kill, start }
import ./fleet { Fleet }
import ./portal { map_of, with_server }
import ./success { Tally }

with scenarios

// A db agent counts the attempts, so the task has a baseline whatever web's agents do.
fn counted_by_db() -> Fleet { Fleet(reporter: "db/b", tally: Tally { succeeded: 50 }) }

fn list_three_servers(fleet: Fleet, component: Str, spare: Int) {
  body = "\{\"servers\":3,\"spare\":{spare}}"
  expect fleet.owner.put("/components/{component}", body).status() == 200
}

fn approve_after_25s(edit fleet: Fleet) {
  fleet.run(25s)
  fleet.approve("db", "missing")
}

// No poll gets a drill for a minute, and the wait costs nothing.
fn expect_wait(edit fleet: Fleet, obstacle: Str) {
  ann = fleet.owner
  for _ in 0..12 {
    expect fleet.readiness_while_open("db", "missing")
      == "\{\"fault\":\"missing\",\"score\":2,\"obstacle\":\"{obstacle}\"}"
    fleet.run(5s)
    expect fleet.faults().is_empty()
  }

  expect ann.get("/history").int_at("drills.size") == 0
  expect ann.get("/components/db/approvals").text_at("approvals.0.fault") == "missing"
  expect map_of(ann).has("renew db missing untested")
}

fn expect_whole_drill(edit fleet: Fleet) {
  fleet.run(15s)
  expect fleet.faults() == ["db/a missing"]
  fleet.run(35s)
  expect fleet.last_ending() == "completed"
  expect map_of(fleet.owner).has("renew db missing proven")
}

test "no drill starts once the servers of another component behind its task fall silent" {
  with_server(() => {
    var fleet = counted_by_db()
    for server in ["web/a", "web/b"] {
      fleet.report(server)
      fleet.unplug(server)
    }

    approve_after_25s(edit fleet)
    expect_wait(edit fleet, "server_silent")
  })
}

test "a server that has never reported holds a drill back, until it does or its agent is removed" {
  with_server(() => {
    var fleet = counted_by_db()
    agent = fleet.agent("web/b")
    fleet.unplug("web/b")
    approve_after_25s(edit fleet)
    expect_wait(edit fleet, "server_silent")

    if each(true, false) {
      fleet.plug_in("web/b", agent)
    } else {
      expect fleet.owner.delete("/components/web/agents/b").status() == 204
    }

    expect_whole_drill(edit fleet)
  })
}

test "the drilled component's own silent server holds it back, even if that could be spared" {
  with_server(() => {
    (spare, obstacle) = each((2, "server_silent"), (1, "no_spare_capacity"))
    var fleet = counted_by_db()
    list_three_servers(fleet, "db", spare)
    fleet.enroll("db", "c")
    fleet.unplug("db/c")
    approve_after_25s(edit fleet)
    expect_wait(edit fleet, obstacle)
  })
}

test "a server with no agent owes no reports" {
  with_server(() => {
    var fleet = counted_by_db()
    list_three_servers(fleet, "db", 2)
    approve_after_25s(edit fleet)
    expect_whole_drill(edit fleet)
  })
}

test "an unhealthy server is shown before a silent one" {
  with_server(() => {
    (silent, unhealthy) = each(("web/a", "web/b"), ("web/b", "web/a"))
    var fleet = counted_by_db()
    fleet.unplug(silent)
    approve_after_25s(edit fleet)
    fleet.report(unhealthy, is_healthy: false)
    expect fleet.obstacle("db", "missing") == "server_unhealthy"
  })
}

test "a silent server that's behind none of a drill's tasks doesn't hold it back" {
  with_server(() => {
    var fleet = counted_by_db()
    fleet.add_component("mail")
    fleet.add_task("write", ["web", "mail"], "mail/a")
    fleet.unplug("mail/b")
    approve_after_25s(edit fleet)

    // Nor does a drill that would score higher, but is waiting for that server.
    if each(false, true) { fleet.approve("web", "missing") }
    expect_whole_drill(edit fleet)
  })
}

test "after a restart, no drill starts until every server behind its task has reported again" {
  with_server(() => {
    var fleet = counted_by_db()
    approve_after_25s(edit fleet)
    kill()
    start([])

    web = ["web/a", "web/b"].map(server => (server, fleet.agent(server)))
    for (server, _) in web { fleet.unplug(server) }
    fleet.run(5s)
    for (server, agent) in web {
      expect_wait(edit fleet, "server_silent")
      fleet.plug_in(server, agent)
    }

    expect_whole_drill(edit fleet)
  })
}

test "a server that's enrolled during a drill has to report, as the others do" {
  with_server(() => {
    var fleet = Fleet().drilling()
    component = each("db", "web")
    fleet.enroll(component, "c")
    if each(false, true) { fleet.report("{component}/c") }
    fleet.unplug("{component}/c")
    fleet.run(15s)
    expect fleet.faults() == ["db/a slow"]

    fleet.run(20s)
    expect map_of(fleet.owner).has("renew db slow untested")
    expect fleet.last_ending() == "reports_missing"
  })
}

test "the drill goes on if that server does report, or is behind none of its tasks" {
  with_server(() => {
    var fleet = Fleet().drilling()
    fleet.enroll(each("db", "web"), "c")
    fleet.add_component("mail")
    fleet.unplug("mail/a")
    fleet.run(35s)
    expect map_of(fleet.owner).has("renew db slow proven")
  })
}

test "a silence that began just before a drill ends it after 15 seconds, like any other" {
  with_server(() => {
    var fleet = Fleet()
    fleet.approve("db", "missing")
    fleet.run(5s)
    if each(true, false) { fleet.unplug("web/b") } else { fleet.tally = Tally {} }
    fleet.run(10s)
    expect fleet.faults() == ["db/a missing"]

    fleet.run(5s)
    expect fleet.faults().is_empty() and fleet.last_ending() == "reports_missing"
  })
}
