// How many failures are put down to chance. The renew task depends on db alone, and db/b counts its
// attempts.
import server/scenarios { wait }
import ./fleet { Fleet }
import ./portal { with_server }
import ./success { Tally }

with scenarios

fn of_100(failed: Int) -> Tally { Tally { succeeded: 100 - failed, failed } }

// With a tolerance of 2, this makes 5% of attempts expected to fail.
const usual = of_100(3)

// Each round comes 5 seconds after the last. Both servers report, and then both poll.
fn Fleet.play(edit self, tally: Tally, rounds: Int = 1) {
  for _ in 0..rounds {
    wait(5s)
    for server in ["db/a", "db/b"] { @report(server, tally.succeeded, tally.failed) }
    for server in ["db/a", "db/b"] { _ = @poll(server) }
  }
}

test "a fall that could be chance still keeps a drill from starting" {
  with_server(() => {
    var fleet = Fleet.db_only()
    fleet.play(usual, rounds: 24)
    fleet.play(of_100(30))
    fleet.approve("db", "slow", 60)
    expect fleet.obstacle("db", "slow") == "no_baseline"
    expect fleet.readiness("db", "slow").contains(`"tasks":["renew"]`)
  })
}
