// One drill, and the record of how it went.
import ./catalog { Fault }
import ./names { Name }
import ./success { Tally }

// A fault on one server of a component. `tasks` are those that depend on the component.
pub data Drill {
  id: Text,
  server: Name,
  fault: Fault,
  approved_by: Text,
  started_at: Moment,
  ends_at: Moment,
  tasks: List<Name>,
} where started_at < ends_at <= started_at + 5m

// Why a drill is over. After some endings, the owner has to approve the fault again, so that the
// service doesn't keep repeating what may have done harm.
pub table Ending   | withdraws_approval: Bool {
  completed        | false
  task_suffered    | true
  server_unhealthy | true
  reports_missing  | true
  stopped          | true   // by a person
  portal_changed   | false  // Something that it was planned on was edited.
  interrupted      | true   // This service restarted, or its clock was set back.
  partial          | false  // Its time is up, but the fault wasn't applied for all of it.
  frozen           | false  // An operator froze the whole portal.
}

pub type Verdict = held_up | suffered | inconclusive

// `during` is what was measured or reported while the drill ran. `latest` is its last 15 seconds or
// less, which may include reports that were made just after it.
pub data Comparison { task: Name, before: Tally, during: Tally, latest: Tally, verdict: Verdict }

// A drill that's over. It has no comparisons if a restart cut it short.
pub data Outcome {
  component: Name,
  drill: Drill,
  ending: Ending,
  ended_at: Moment,
  comparisons: List<Comparison>,
}
