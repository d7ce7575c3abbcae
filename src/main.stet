// Tells a portal's servers when to rehearse a failure, and ends the drill when citizens' tasks
// begin to suffer. NOTES.md lists the rules that must always hold, and these enforce them:
// - Approval, protected dates, hours, one drill for each task, spare capacity, and waiting for
//   servers that are silent or under a fault (1 to 3, 6, 8, 9 and 12): planner.stet, with
//   calendar.stet, hours.stet and roll_call.stet. edits.stet ends a drill if its portal changes.
// - Expiry, bad or missing reports, and counting each attempt once, on its own side of a drill's
//   end (4, 5, 10 and 16): monitor.stet and watch.stet, through agent_calls.stet and relay.stet.
//   While the disk is failing, refusals.stet keeps bad news.
// - What counts as proven, with no margin (7): success.stet, watch.stet, results.stet and
//   coverage.stet.
// - What a removed person loses (11): `sign_in` and access.stet refuse their keys, and agents.stet
//   silences their servers.
// - The freeze, and that neither it nor hours cost anything (13 and 14): refusals.stet ends every
//   drill, even if the disk refused the freeze, and planner.stet starts none. endings.stet lets a
//   drill that was already over keep its own ending.
// - The margin for chance, which is never under 2 and excuses no collapse (5 and 15): success.stet.
// planner.stet and edits.stet also allow no more drills than this service can keep up with.
// `State.rules` holds every route to these rules, through state_rules.stet and guarantees.stet.

import cores
import settings
import system
import server/auth
import server/config
import server/http
import server/members
import server/saved_state
import ./access
import ./accounts
import ./agent_calls
import ./agents
import ./approvals
import ./components
import ./coverage_map
import ./drills
import ./endings
import ./freezes
import ./hours_routes
import ./public_tasks
import ./refusals { Refusals, Refused }
import ./state { database, operator_role }

fn add_routes(edit router: http.Router<Text>) {
  accounts.add_routes(edit router)
  components.add_routes(edit router)
  public_tasks.add_routes(edit router)
  hours_routes.add_routes(edit router)
  approvals.add_routes(edit router)
  agents.add_routes(edit router)
  agent_calls.add_routes(edit router)
  coverage_map.add_routes(edit router)
  drills.add_routes(edit router)
  freezes.add_routes(edit router)
  router.background(endings.record_endings)
  router.health("/healthz", () => true)
}

fn sign_in(request: http.SignInRequest) -> auth.SignIn<Text> {
  found = members.identify_caller(request, database.members())
  if found is :known(caller) and access.has_revoked_key(database.state(), caller.caller_id) {
    return :unknown
  }

  found
}

fn main() {
  system.private_file_modes()  // so that this machine's other users can't read what it saves
  host = settings.host("HOST") else "127.0.0.1"
  port = settings.port("PORT") else 8080
  http_config = http.Config { max_body: 65_536, staff_role: operator_role, logged_params: ["id"] }

  // Check the settings first, since opening the data may upgrade it, and that can't be undone.
  http_config.validate(host)
  with saved_state.Store = database.open(), Refusals = Refused() {
    members.add_admin_from_env("OPERATOR_NAME", "OPERATOR_PASSWORD", database, operator_role)
    cores.each(config.core_count(port), _ => {
      http.serve(
        host,
        port,
        http_config,
        sign_in,
        http.coded_errors,
        add_routes,
        store: database.upkeep(),
      )
    })
  }
}
