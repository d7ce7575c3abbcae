import json
import time
import server/scenarios
import ./catalog { Approval, Component }
import ./fleet { Fleet }
import ./hours { ClockTime, Hours, Window }
import ./portal {
  approval_json, hours_json, office_hours, set_clock, signed_in, task_json, utc, window_json,
  with_server,
}
import ./state { Person }
import ./calendar

with scenarios

fn opening_of(fleet: Fleet, fault: Str = "slow") -> Moment? {
  json.decode<Opening>(fleet.readiness("db", fault)).next_opening
}

data Opening is json.Json { next_opening: Moment? }

fn fleet_with_hours(at: Str, body: Str) -> Fleet {
  fleet = Fleet.two_agencies(at)
  expect fleet.owner.put("/components/db/hours", body).status() == 200
  fleet
}

test "an approved fault's next opening is when its hours next have room for it" {
  with_server(() => {
    fleet = fleet_with_hours("01-09T15:00:00", office_hours())
    expect opening_of(fleet) == utc("01-11T14:00:00") and opening_of(fleet, "missing") is none
    set_clock("01-11T21:59:01")
    expect opening_of(fleet) == utc("01-12T14:00:00")
  })
}

test "it fits every agency's hours, the protected dates and the approval" {
  with_server(() => {
    fleet = fleet_with_hours("01-09T15:00:00", office_hours())
    (ann, bo) = (fleet.owner, signed_in("bo"))
    afternoons = hours_json([window_json("tue wed", "13:00", "18:00")], "America/Los_Angeles")
    protected = task_json(["db"], "2027-01-12", "America/New_York")
    slow = "/components/db/approvals/slow"
    steps: List<(scenarios.TestClient, Text, Text, Moment?)> = [
      (bo, "/tasks/pay/hours", afternoons, utc("01-12T21:00:00")),
      (ann, "/tasks/renew", protected, utc("01-13T21:00:00")),
      (ann, slow, approval_json(60, "2027-01-13T21:01:00Z"), utc("01-13T21:00:00")),
      (ann, slow, approval_json(60, "2027-01-13T21:00:30Z"), none),
      (ann, slow, approval_json(60), utc("01-13T21:00:00")),
      (bo, "/tasks/pay/hours", afternoons.replace("13:00", "14:00"), none),
    ]

    for (person, path, body, opening) in steps {
      expect person.put(path, body).status() == 200
      expect opening_of(fleet) == opening and fleet.obstacle("db", "slow") == "outside_hours"
    }

    set_clock("01-12T12:00:00")
    expect fleet.obstacle("db", "slow") == "protected_dates"
  })
}

test "a drill may run from one window into the next" {
  with_server(() => {
    windows = [window_json("fri", "22:00", "02:00"), window_json("sat", "02:00", "03:00")]
    fleet = fleet_with_hours("01-08T01:00:00", hours_json(windows, "UTC"))
    expect opening_of(fleet) == utc("01-08T22:00:00")
    set_clock("01-09T01:59:30")
    fleet.report_all()
    expect not fleet.readiness("db", "slow").contains("obstacle")
  })
}

test "an hour that the clocks skip has no opening, and one that they repeat has two" {
  (at, from, to, opening) = each(
    ("03-13T12:00:00", "02:00", "03:00", "03-21T06:00:00"),
    ("11-07T05:45:00", "01:00", "01:30", "11-07T06:00:00"),
  )

  with_server(() => {
    fleet = fleet_with_hours(at, hours_json([window_json("sun", from, to)]))
    expect opening_of(fleet) == utc(opening)
  })
}

test "an opening may be this very moment, or just 30 days ahead" {
  var state = State {}
  state.people.put("ann", Person { agency: "motor" })
  state.components.put("db", Component { agency: "motor", servers: 2, spare: 1, release: "" })
  until = utc("12-31T00:00:00")
  state.approvals.put(("db", "slow"), Approval { seconds: 60, until, approved_by: "ann" })
  window = Window {
    days: [:mon],
    from: ClockTime { minutes: 540 },
    to: ClockTime { minutes: 1020 },
  }

  state.component_hours.put("db", Hours { time_zone: "America/New_York", windows: [window] })
  now = utc("01-11T21:59:00")
  expect find(state, "db", :slow, now) == now
  expect find(state, "db", :slow, now + 1us) == utc("01-18T14:00:00")

  ends = utc("03-01T15:00:00")
  dates = calendar.ProtectedDates {
    first: time.date(now),
    last: time.date(ends),
    starts: now,
    ends,
  }

  state.tasks.put("pay", catalog.Task {
    agency: "tax",
    components: ["db"],
    tolerance: 2,
    time_zone: "UTC",
    protected_dates: [dates],
  })

  expect find(state, "db", :slow, ends - 720h) == ends
  expect find(state, "db", :slow, ends - 720h - 1us) is none
}
