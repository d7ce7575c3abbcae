// What a drill that ends for missing reports does to the results that its tasks already have.
import server/scenarios { kill, set_disk_fault, start, wait }
import ./fleet { Fleet }
import ./portal { map_of, task_json, with_server }

with scenarios

fn Fleet.count_only(edit self, tasks: [Str]) { @tasks["db/b"] = tasks.map(task => "{task}") }

// Proves renew and pay for both faults. Over an hour later, it lists a third task, which is
// untested.
fn with_proven_tasks() -> Fleet {
  var fleet = Fleet.db_only()
  expect fleet.owner.put("/tasks/pay", task_json(["db"])).status() == 201
  fleet.count_only(["renew", "pay"])
  for fault in ["slow", "missing"] {
    fleet.approve("db", fault)
    fleet.run(50s)
    wait(31m)
  }

  expect fleet.owner.put("/tasks/file", task_json(["db"])).status() == 201
  fleet.count_only(["renew", "pay", "file"])
  fleet
}

test "a task whose attempts stop in a drill is outdated for that fault, until it's proven again" {
  with_server(() => {
    var fleet = with_proven_tasks().drilling()
    fleet.count_only(["pay"])
    fleet.run(15s)
    expect fleet.last_ending() == "reports_missing"
    expected: List<Text> = [
      "file db slow untested",
      "file db missing untested",
      "pay db slow proven",
      "pay db missing proven",
      "renew db slow outdated",
      "renew db missing proven",
    ]

    expect map_of(fleet.owner) == expected
    kill()
    start([])
    expect map_of(fleet.owner) == expected

    wait(1h)
    fleet.approve("db", "slow")
    fleet.count_only(["renew", "pay", "file"])
    fleet.run(50s)
    expect map_of(fleet.owner).has("renew db slow proven")
  })
}

test "tasks are outdated if their component goes dark, even if their own server is the last to" {
  with_server(() => {
    var fleet = with_proven_tasks().drilling()
    fleet.report("db/a")
    wait(2s)
    keeps_counting = each(true, false)
    for round in 0..3 {
      if round == 0 or keeps_counting { fleet.report("db/b", 50) }
      wait(if round < 2 { 5s } else { 2s })
    }

    expect fleet.owner.get("/drills").int_at("drills.size") == 1
    wait(2s)
    expect fleet.last_ending() == "reports_missing"
    status = if keeps_counting { "proven" } else { "outdated" }
    for task in ["renew", "pay"] { expect map_of(fleet.owner).has("{task} db slow {status}") }
  })
}

// The last round with a report. Round 0 is just before the drill, and round 6 is its last.
type LastRound = Int where 0 <= it <= 6
data Silences { renew: LastRound, pay: LastRound, file: LastRound, server: LastRound }

// The calls themselves take a little time, so round 1 is just over 5 seconds after round 0.
fn time_of(round: Int) -> Duration {
  if round == 0 { 0s } else { 1001ms + 4s * round }
}

test "just the tasks that were silent for 10 seconds are outdated, however late that's saved" (
  last: Silences,
  is_saved_late: Bool,
) {
  set_time_limit(120s)
  with_server(() => {
    var fleet = with_proven_tasks().drilling()
    by_task: List<(Str, Int)> = [("renew", last.renew), ("pay", last.pay), ("file", last.file)]
    if is_saved_late { set_disk_fault(:full) }
    first_silence = min(min(last.renew, last.pay), min(last.file, last.server))
    for round in 1..=min(6, first_silence + 2) {
      fleet.count_only(by_task.filter(it => round <= it.1).map(it => it.0))
      fleet.report("db/b", 50)
      if round <= last.server { fleet.report("db/a") }
      _ = fleet.poll("db/a")
      wait(4s)
    }

    wait(1m)
    set_disk_fault(:ok)
    wait(2m)
    expect fleet.last_ending() == "reports_missing"
    map = map_of(fleet.owner)
    for (task, last_round) in by_task[..2] {
      silence = time_of(first_silence) + 15s - time_of(last_round)
      status = if silence >= 10s { "outdated" } else { "proven" }
      expect map.has("{task} db slow {status}") and map.has("{task} db missing proven")
    }
  })
}
