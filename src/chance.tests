// How many failures are put down to chance. The renew task depends on db alone, and db/b counts its
// attempts.
import server/scenarios { wait }
import ./fleet { Fleet, of_100, usual }
import ./portal { with_server }
import ./success { Tally }

with scenarios

fn Fleet.is_drilling(self) -> Bool { @faults() == ["db/a slow"] }

test "failures that are exactly at the margin don't end a drill, and one more does" {
  (before, tolerance, at_margin) = each<(Tally, Int, Tally)>(
    (usual, 2, Tally { succeeded: 162, failed: 18 }),
    (of_100(0), 2, Tally { succeeded: 8, failed: 2 }),
    (Tally { succeeded: 970_000, failed: 30_000 }, 1, Tally { succeeded: 959_400, failed: 40_600 }),
  )
  extra = each(0, 1)
  with_server(() => {
    var fleet = Fleet.db_only(before, tolerance).drilling(60)
    Tally { succeeded, failed } = at_margin
    fleet.play_round(Tally { succeeded: succeeded - extra, failed: failed + extra })
    if extra == 0 { expect fleet.is_drilling() } else { fleet.expect_weak() }
  })
}

test "one bad report within the margin doesn't keep a task from being proven" {
  (round, bad) = each<(Int, Tally)>((1, Tally { succeeded: 162, failed: 18 }), (6, of_100(14)))
  with_server(() => {
    var fleet = Fleet.db_only(usual).drilling(60)
    fleet.run(5s * (round - 1))
    fleet.run(5s, bad)
    fleet.run(5s * (13 - round))
    fleet.expect_outcome("completed", "held_up", "proven")
  })
}

test "a task that's over its tolerance but within the margin is neither proven nor weak" {
  with_server(() => {
    var fleet = Fleet.db_only(usual).drilling(60)
    fleet.run(65s, of_100(6))
    fleet.expect_outcome("completed", "inconclusive", "untested")
  })
}

test "failures add up over the whole drill, though no 15 seconds are bad enough" {
  with_server(() => {
    var fleet = Fleet.db_only(usual).drilling(60)
    fleet.run(25s, of_100(8))
    expect fleet.is_drilling()
    fleet.play_round(of_100(8))
    fleet.expect_weak()
  })
}

test "the last 15 seconds have a margin of their own" {
  with_server(() => {
    var fleet = Fleet.db_only(usual).drilling(60)
    fleet.run(40s)
    expect fleet.is_drilling()
    fleet.play_round(of_100(30))
    fleet.expect_weak()
  })
}

test "a drill ends once a third of 20 or more attempts fail, though that's within the margin" {
  (tolerance, succeeded, failed, rounds) =
    each((10, 10, 10, 1), (10, 66, 33, 1), (2, 13, 7, 1), (10, 4, 2, 4))
  with_server(() => {
    var fleet = Fleet.db_only(of_100(10), tolerance).drilling(60)
    for _ in 0..rounds {
      expect fleet.is_drilling()
      fleet.run(5s, Tally { succeeded, failed })
    }

    fleet.expect_weak()
  })
}

test "so it does if they're only a third of its last 15 seconds" {
  with_server(() => {
    var fleet = Fleet.db_only(of_100(10), 10).drilling(60)
    fleet.run(25s)
    fleet.run(10s, Tally { succeeded: 6, failed: 3 })
    expect fleet.is_drilling()
    wait(1s)  // so that the last good report is plainly over 15 seconds old
    fleet.play_round(Tally { succeeded: 6, failed: 3 })
    fleet.expect_weak()
  })
}

test "but not at just under a third, or with fewer attempts" {
  (succeeded, failed) = each((67, 32), (10, 9))
  with_server(() => {
    var fleet = Fleet.db_only(of_100(10), 10).drilling(60)
    fleet.run(5s, Tally { succeeded, failed })
    fleet.run(60s)
    fleet.expect_outcome("completed", "held_up", "proven")
  })
}

test "a fall that could be chance still keeps a drill from starting" {
  with_server(() => {
    var fleet = Fleet.db_only(usual)
    fleet.run(2m)
    fleet.play_round(of_100(30))
    fleet.approve("db", "slow", 60)
    expect fleet.obstacle("db", "slow") == "no_baseline"
    expect fleet.readiness("db", "slow").contains(`"tasks":["renew"]`)
  })
}
