// A task that citizens can hardly reach in a drill. The renew task depends on db alone, and db/b
// counts its attempts.
import server/scenarios { wait }
import ./fleet { Fleet }
import ./portal { with_server }
import ./success { Tally }

with scenarios

// Returns a fleet after a missing drill of 60 seconds, which followed 24,000 attempts. Ten of its
// reports count toward the 20 attempts. The first of those has `first` successes, and every other
// in the drill has `rest`.
fn after_fall_to(first: Int, rest: Int) -> Fleet {
  var fleet = Fleet.db_only(Tally { succeeded: 1_000 })
  fleet.run(105s)
  fleet = fleet.drilling(60, "missing")
  expect fleet.owner.get("/drills").int_at("drills.0.comparisons.0.before.succeeded") == 24_000

  wait(0.1s)  // so that the twelfth report is plainly after the end
  for round in 1..=12 {
    expect fleet.faults() == ["db/a missing"]
    fleet.run(5s, Tally { succeeded: if round == 2 { first } else { rest } })
  }

  fleet
}

test "a task isn't proven by under a quarter of its usual traffic, but that costs nothing" {
  (first, rest) = each((2, 2), (119, 120))
  with_server(
    () => after_fall_to(first, rest).expect_outcome("completed", "inconclusive", "untested")
  )
}

test "a quarter is enough" {
  with_server(() => after_fall_to(120, 120).expect_outcome("completed", "held_up", "proven"))
}
