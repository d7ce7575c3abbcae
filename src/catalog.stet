// What the agencies list about the portal.
import json { Json }
import ./calendar { ProtectedDates }
import ./names { Name }

pub const max_components = 1_000
pub const max_tasks = 1_000
pub const max_agents = 5_000

pub type ServerCount = Int where 0 <= it <= 1_000
pub type Release = Text where it.char_count() <= 100

// A group of servers that do the same job. It can lose `spare` of them and still do it. `release`
// is the agency's own label for what's deployed there.
pub data Component { agency: Name, servers: ServerCount, spare: ServerCount, release: Release }
  where spare < servers

pub type ComponentNames = List<Name> where 1 <= it.size <= 50, "must have 1 to 50 components"

// How many percentage points a task's success may fall by in a drill.
pub type Tolerance = Int where 0 <= it <= 10

// Something that citizens do on the portal, such as renewing a license.
pub data Task {
  agency: Name,
  components: ComponentNames,
  tolerance: Tolerance,
  time_zone: Text,
  protected_dates: List<ProtectedDates>,
}

// What a drill does to one server.
pub type Fault = slow | missing
pub Fault is Json

pub type DrillSeconds = Int where 30 <= it <= 300

// Allows drills of one fault on one component. Each lasts `seconds`, and is over by `until`.
pub data Approval { seconds: DrillSeconds, until: Moment, approved_by: Text }

// A component's name, and the name of one of its servers.
pub type ServerId = (Name, Name)

// The program on a server that reports its health and carries out drills. `key_id` identifies its
// key, and isn't a secret.
pub data Agent { key_id: Text, enrolled_by: Text }

pub type FreezeReason = Text where 1 <= it.char_count() <= 200, "must have 1 to 200 characters"

// An operator's order that no drill may run.
pub data Freeze { reason: FreezeReason, since: Moment }
