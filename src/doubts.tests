// What a drill that ends for missing reports does to the results that its tasks already have.
import server/scenarios { kill, start, wait }
import ./fleet { Fleet }
import ./portal { map_of, report_json, task_json, with_server }

with scenarios

fn report_attempts(fleet: Fleet, tasks: [Str]) {
  body = report_json(tasks.map(task => (task, 50, 0)))
  expect fleet.agent("db/b").post("/agent/report", body).status() == 200
}

// Like `Fleet.run`, with attempts at just these tasks.
fn run_with(edit fleet: Fleet, tasks: [Str], length: Duration) {
  for _ in 0..length.seconds() / 5 {
    report_attempts(fleet, tasks)
    fleet.report("db/a")
    _ = fleet.poll("db/a")
    wait(5s)
  }
}

// Proves renew and pay for both faults. Over an hour later, a third task is listed, and the fleet
// is returned 5 seconds into another slow drill.
fn drilling_again() -> Fleet {
  var fleet = Fleet.db_only()
  expect fleet.owner.put("/tasks/pay", task_json(["db"])).status() == 201
  for fault in ["slow", "missing"] {
    fleet.approve("db", fault)
    run_with(edit fleet, ["renew", "pay"], 50s)
    wait(31m)
  }

  expect fleet.owner.put("/tasks/file", task_json(["db"])).status() == 201
  run_with(edit fleet, ["renew", "pay", "file"], 15s)
  expect fleet.faults() == ["db/a slow"]
  fleet
}

test "a task whose attempts stop in a drill is outdated for that fault, until it's proven again" {
  with_server(() => {
    var fleet = drilling_again()
    run_with(edit fleet, ["pay"], 15s)
    expect fleet.last_ending() == "reports_missing"
    expected: List<Text> = [
      "file db slow untested",
      "file db missing untested",
      "pay db slow proven",
      "pay db missing proven",
      "renew db slow outdated",
      "renew db missing proven",
    ]

    expect map_of(fleet.owner) == expected
    kill()
    start([])
    expect map_of(fleet.owner) == expected

    wait(1h)
    fleet.approve("db", "slow")
    run_with(edit fleet, ["renew", "pay", "file"], 50s)
    expect map_of(fleet.owner).has("renew db slow proven")
  })
}
