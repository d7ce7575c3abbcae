// What hours do to drills. next_opening.tests has what readiness says of when they next allow one.
import tasks
import server/scenarios { set_disk_fault, wait }
import ./fleet { Fleet }
import ./portal { hours_json, map_of, office_hours, set_clock, task_json, window_json, with_server }

with scenarios

fn saturdays() -> Text { hours_json([window_json("sat", "00:00", "24:00")]) }

fn set_hours(fleet: Fleet, body: Str, component: Str = "db") {
  expect fleet.owner.put("/components/{component}/hours", body).status() == 200
}

test "a drill waits for its component's hours, and not for those of others behind its tasks" {
  with_server(() => {
    var fleet = Fleet.two_agencies("01-09T15:00:00")
    set_hours(fleet, office_hours())
    if each(false, true) {
      fleet.add_component("web")
      set_hours(fleet, saturdays(), "web")
      expect fleet.owner.put("/tasks/renew", task_json(["db", "web"])).status() == 200
    }

    fleet.run(30s)
    expect fleet.faults().is_empty() and fleet.obstacle("db", "slow") == "outside_hours"
    expect fleet.obstacle("db", "missing") == "not_approved"

    set_clock("01-11T13:59:40")
    fleet.run(30s)
    expect fleet.faults().is_empty()
    fleet.run(5s)
    expect fleet.faults() == ["db/a slow"]
    fleet.run(65s)
    expect fleet.last_ending() == "completed"
  })
}

test "a drill has to be over by the time that any of its hours close" {
  with_server(() => {
    fleet = Fleet.two_agencies("01-11T21:00:00")
    path = each("/components/db/hours", "/tasks/renew/hours")
    expect fleet.owner.put(path, office_hours()).status() == 200
    set_clock("01-11T21:58:59.900")
    fleet.report_all()
    expect not fleet.readiness("db", "slow").contains("obstacle")
    set_clock("01-11T21:59:01")
    expect fleet.obstacle("db", "slow") == "outside_hours"
  })
}

// A drill that's approved at this time begins just after 10:00:30 in New York.
const monday_morning = "01-11T15:00:20"

test "a drill goes on under new hours that it fits, and later hours leave its results alone" {
  with_server(() => {
    var fleet = Fleet.two_agencies(monday_morning).drilling(60)
    fleet.run(15s)
    set_hours(fleet, office_hours())
    fleet.run(50s)
    expect fleet.last_ending() == "completed"
    proven = map_of(fleet.owner)
    expect proven.has("pay db slow proven") and proven.has("renew db slow proven")
    for path in ["/components/db/hours", "/tasks/renew/hours"] {
      expect fleet.owner.put(path, saturdays()).status() == 200 and map_of(fleet.owner) == proven
      expect fleet.owner.delete(path).status() == 204 and map_of(fleet.owner) == proven
    }
  })
}

test "new hours end a drill if they leave out any of it, and its approval stands" {
  with_server(() => {
    var fleet = Fleet.two_agencies(monday_morning).drilling(60)
    fleet.run(30s)
    (day, from, to) =
      each(("sat", "00:00", "24:00"), ("mon", "10:01", "17:00"), ("mon", "09:00", "10:01"))
    (name, path) = each(("bo", "/tasks/pay/hours"), ("ann", "/components/db/hours"))
    expect portal.signed_in(name).put(path, hours_json([window_json(day, from, to)])).status()
      == 200
    expect fleet.last_ending() == "portal_changed" and fleet.poll("db/a").json_at("drill") == "null"
    expect fleet.obstacle("db", "slow") == "tried_recently"
  })
}

test "new hours hide neither a weakness nor a stop that has yet to be saved" {
  with_server(() => {
    var fleet = Fleet.two_agencies(monday_morning).drilling(60)
    fleet.run(15s)
    id = fleet.drill_id()
    set_disk_fault(:full)
    suffers = each(true, false)
    if suffers { fleet.report("db/b", failed: 500) }
    expect fleet.owner.post("/drills/{id}/stop", "").status() == 202
    wait(100ms)
    set_disk_fault(:ok)
    set_hours(fleet, saturdays())
    expect fleet.last_ending() == if suffers { "task_suffered" } else { "stopped" }
    expect map_of(fleet.owner).has("renew db slow weak") == suffers
  })
}

test "failures that are reported after new hours don't count against the drill that they ended" {
  with_server(() => {
    var fleet = Fleet.two_agencies(monday_morning).drilling(60)
    fleet.run(15s)
    set_hours(fleet, saturdays())
    fleet.report("db/b", failed: 500)
    expect fleet.last_ending() == "portal_changed"
    expect map_of(fleet.owner).has("renew db slow untested")
    expect fleet.approval_count() == 1
  })
}

test "a poll that races with new hours leaves no drill running outside them" {
  with_server(() => {
    var fleet = Fleet.two_agencies("01-11T15:00:00")
    fleet.run(10s)
    fleet.report_all()
    (ann, agent) = (fleet.owner, fleet.agent("db/a"))
    (_, edited) = simulate(
      only: [],
      () => tasks.all(
        () => agent.post("/agent/poll", ""),
        () => ann.put("/tasks/renew/hours", saturdays()),
      ),
    )

    expect edited.status() == 200 and fleet.poll("db/a").json_at("drill") == "null"
  })
}
