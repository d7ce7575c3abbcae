// The reports on either side of a drill's end. The renew task depends on db alone, and db/b counts
// its attempts. 5% of them may fail.
import server/scenarios { wait }
import ./chance { of_100, usual }
import ./fleet { Fleet }
import ./portal { report_json, with_server }
import ./success { Tally }

with scenarios

// One of db/b's reports. The times are from the drill's start, and by default are a late twelfth's.
data Sent { tally: Tally, made_at: Duration = 59.8s, arrives_at: Duration = 60.1s }

// Runs a drill of 60 seconds, in which db/b's first eleven reports, at 4.8, 9.8, … seconds, have
// the `earlier` counts. The `next` report comes at 64.8 seconds.
fn run_drill(earlier: Tally, last: Sent, next: Tally = usual, clock_error: Duration = 0s) -> Fleet {
  var fleet = Fleet.db_only()
  fleet.approve("db", "slow", 60)
  var began = portal.now() + 15s
  for round in -2..=13 {
    due = 5s * round - 0.2s
    Sent { tally, made_at, arrives_at } = if round == 12 {
      last
    } else {
      counts = if round <= 0 { usual } else if round < 12 { earlier } else { next }
      Sent { tally: counts, made_at: due, arrives_at: due }
    }

    wait(began + made_at - portal.now())
    body = report_json([("renew", tally.succeeded, tally.failed)], clock_error: clock_error)
    wait(arrives_at - made_at)
    expect fleet.agent("db/b").post("/agent/report", body).json_at("is_repeat") == "false"
    fleet.report("db/a")
    wait(0.2s)
    _ = fleet.poll("db/a")
    if round <= 0 { began = portal.now() - 5s * round }
    if 0 <= round < 12 { expect fleet.faults() == ["db/a slow"] }
  }

  fleet
}

fn Fleet.during(self) -> Tally {
  history = @owner.get("/history")
  Tally {
    succeeded: history.int_at("drills.0.comparisons.0.during.succeeded"),
    failed: history.int_at("drills.0.comparisons.0.during.failed"),
  }
}

test "a last report that's late still counts, and later successes don't make up for it" {
  (failed, next, clock_error) =
    each((7, usual, 0s), (7, usual, -1s), (16, Tally { succeeded: 300 }, 0s))
  last = Sent { tally: of_100(failed), arrives_at: each(60.1s, 59.9s) }
  with_server(() => {
    fleet = run_drill(of_100(5), last, next, clock_error)
    fleet.expect_outcome("completed", "inconclusive", "untested")
    expect fleet.during() == Tally { succeeded: 1145 - failed, failed: 55 + failed }
  })
}

test "a task that's just within its tolerance is proven, though its last report is late" {
  (earlier, last) =
    each<(Tally, Tally)>((of_100(5), of_100(5)), (of_100(6), Tally { succeeded: 400 }))
  with_server(() => {
    run_drill(earlier, Sent { tally: last }).expect_outcome("completed", "held_up", "proven")
  })
}

test "the last report counts toward the margin, even if it's late or reaches across the end" {
  (made_at, arrives_at) = each((59.8s, 60.1s), (60.1s, 60.1s), (59.8s, 59.9s))
  with_server(() => {
    run_drill(of_100(7), Sent { tally: of_100(7), made_at, arrives_at }).expect_weak()
  })
}
