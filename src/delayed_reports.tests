// What the map makes of reports that are delayed at any time in a drill, but still taken.
import server/scenarios { wait }
import ./fleet { Fleet }
import ./portal { report_json, with_server }
import ./success { Tally }

with scenarios

// The drill runs from second 0 to 30. web/a counts the task's attempts, and makes a report at each
// of these seconds.
const made_at = [-3, 2, 7, 12, 17, 22, 27, 32, 37, 42]

// How many seconds a report takes to get through, as when it has to be sent again.
type Delay = Int where 0 <= it <= 9

const good = Tally { succeeded: 100 }

// Returns the task's status afterward. `counts` gives those of the report that's made at a second.
fn status_after(
  counts: fn(Int) -> Tally,
  delays: [Delay; 10] = [0; 10],
  clock_error: Duration = 0s,
) -> Text {
  var fleet = Fleet()
  fleet.approve("db", "slow")
  counter = fleet.agent("web/a")
  fleet.unplug("web/a")
  for round in 0..2 {
    baseline = report_json([("renew", 100, 0)], clock_error: clock_error)
    expect counter.post("/agent/report", baseline).status() == 200
    if round == 0 { fleet.run(5s) } else { fleet.report_all() }
  }

  var unsent = Deque<(Int, Text)>()
  for second in -4..=45 {
    wait(1s)
    if made_at.find(second) is some(at) {
      Tally { succeeded, failed } = counts(second)
      made = report_json([("renew", succeeded, failed)], clock_error: clock_error)
      unsent.push_back((second + delays[at], made))
    }

    if second % 5 == 0 { fleet.report_all() }
    while unsent.first() is some((due, body)) and due <= second {
      expect counter.post("/agent/report", body).json_at("is_repeat") == "false"
      _ = unsent.pop_front()
    }

    if second >= 0 { _ = fleet.poll("db/a") }
    if second == 0 { expect fleet.faults() == ["db/a slow"] }
  }

  expect fleet.last_ending() is "completed" | "task_suffered"
  fleet.owner.get("/map").text_at("tasks.0.results.0.status")
}

fn collapse_at(bad_second: Int, second: Int) -> Tally {
  if second == bad_second { Tally { failed: 100 } } else { good }
}

// The report at second 2 counts attempts from before the drill.
fn quiet_in_drill(second: Int) -> Tally {
  if second <= 2 { good } else { Tally { succeeded: 1 } }
}

test "a late report doesn't complete a drill whose last seconds are still to be reported" {
  with_server(() => {
    expect status_after(second => collapse_at(32, second), [0, 0, 0, 0, 0, 0, 4, 0, 0, 0]) == "weak"
  })
}

test "a late report doesn't let attempts from before a drill prove its task" {
  with_server(() => {
    expect status_after(quiet_in_drill, [4, 0, 0, 0, 0, 0, 0, 0, 0, 0]) == "untested"
  })
}

type Round = Int where 1 <= it <= 7

test "no delays hide a collapse at any time in a drill" (delays: [Delay; 10], round: Round) {
  set_time_limit(120s)
  with_server(() => {
    expect status_after(second => collapse_at(made_at[round], second), delays) == "weak"
  })
}

test "no delays prove a task that was quiet in the drill" (delays: [Delay; 10]) {
  set_time_limit(120s)
  with_server(() => expect status_after(quiet_in_drill, delays) == "untested")
}

test "no delays keep a busy task from being proven" (delays: [Delay; 10]) {
  set_time_limit(120s)
  with_server(() => expect status_after(_ => good, delays) == "proven")
}

test "nor does an agent's clock that's nearly 10 seconds off" {
  clock_error = each(-9900ms, 9900ms)
  with_server(() => expect status_after(_ => good, clock_error: clock_error) == "proven")
}

test "two failures keep a quiet task from being proven, even in the drill's last seconds" {
  bad_second = each(17, 32)
  with_server(() => {
    status = status_after(second => Tally {
      succeeded: 5,
      failed: if second == bad_second { 2 } else { 0 },
    })

    expect status == "untested"
  })
}
