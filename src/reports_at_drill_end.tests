// The reports on either side of a drill's end. The renew task depends on db alone, and db/b counts
// its attempts. 5% of them may fail.
import server/scenarios { wait }
import ./fleet { Fleet, of_100, usual }
import ./portal { with_server }
import ./success { Tally }

with scenarios

// One of db/b's reports. The times are from the drill's start, and by default are a late twelfth's.
data Sent { tally: Tally, made_at: Duration = 59.8s, arrives_at: Duration = 60.1s }

// Returns a fleet after a drill of 60 seconds, in which db/b's first eleven reports, at 4.8, 9.8, …
// seconds, have the `earlier` counts. The `next` report comes at 64.8 seconds.
fn after_reports(
  earlier: Tally,
  last: Sent,
  next: Tally = usual,
  clock_error: Duration = 0s,
) -> Fleet {
  var fleet = Fleet.db_only(usual)
  fleet.clock_errors["db/b"] = clock_error
  fleet.begin_drill(60)
  began = portal.now()
  for round in 1..=13 {
    expect round == 13 or fleet.faults() == ["db/a slow"]
    due = 5s * round - 0.2s
    on_time = Sent { tally: if round < 12 { earlier } else { next }, made_at: due, arrives_at: due }
    Sent { tally, made_at, arrives_at } = if round == 12 { last } else { on_time }

    // To the service, a report that was delayed is one whose clock is that much slower.
    wait(began + arrives_at - portal.now())
    fleet.clock_errors["db/b"] = clock_error - (arrives_at - made_at)
    fleet.play_round(tally)
  }

  fleet
}

fn Fleet.during(self) -> Tally {
  history = @owner.get("/history")
  Tally {
    succeeded: history.int_at("drills.0.comparisons.0.during.succeeded"),
    failed: history.int_at("drills.0.comparisons.0.during.failed"),
  }
}

test "a last report that's late still counts, and later successes don't make up for it" {
  (failed, next, clock_error) =
    each((7, usual, 0s), (7, usual, -1s), (16, Tally { succeeded: 300 }, 0s))
  last = Sent { tally: of_100(failed), arrives_at: each(60.1s, 59.9s) }
  with_server(() => {
    fleet = after_reports(of_100(5), last, next, clock_error)
    fleet.expect_outcome("completed", "inconclusive", "untested")
    expect fleet.during() == Tally { succeeded: 1145 - failed, failed: 55 + failed }
  })
}

test "a task that's just within its tolerance is proven, though its last report is late" {
  (earlier, last) =
    each<(Tally, Tally)>((of_100(5), of_100(5)), (of_100(6), Tally { succeeded: 400 }))
  with_server(() => {
    after_reports(earlier, Sent { tally: last }).expect_outcome("completed", "held_up", "proven")
  })
}

test "the last report counts toward the margin, even if it's late or reaches across the end" {
  (made_at, arrives_at) = each((59.8s, 60.1s), (60.1s, 60.1s), (59.8s, 59.9s))
  with_server(() => {
    after_reports(of_100(7), Sent { tally: of_100(7), made_at, arrives_at }).expect_weak()
  })
}
