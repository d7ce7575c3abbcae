// Runs one drill with generated mishaps, and compares each lease and the outcome with a plain model
// of README.md's rules. The request search seldom gets this far, since its reports go stale.
import server/scenarios { kill, set_disk_fault, start, wait }
import ./fleet { Fleet }
import ./portal { map_of, report_json, task_json, with_server }

with scenarios

// The drill lasts 30 seconds. Rounds are 4 seconds apart, so none falls on one of its deadlines.
const round_seconds = 4
const last_round = 12

type Round = Int where 1 <= it <= 9
type Rounds = Int where 1 <= it <= 4

// db/a is drilled, and web/a counts the task's attempts.
table Server | path: Str {
  db_a       | "db/a"
  db_b       | "db/b"
  web_a      | "web/a"
  web_b      | "web/b"
}

// What an agent leaves out for a few rounds, which the drill may survive.
type Omission = report(Server) | drill_id | attempts | poll
data Slip { omits: Omission, first: Round, rounds: Rounds }
type Slips = List<Slip> where it.size <= 3

// What ends a drill at once.
table Blow       | ending: Str {
  failures       | "task_suffered"
  unhealthy      | "server_unhealthy"
  overtaken      | "server_unhealthy"
  too_old        | "server_unhealthy"
  too_new        | "server_unhealthy"
  stop           | "stopped"
  unsaved_stop   | "stopped"
  withdrawal     | "portal_changed"
  new_dates      | "portal_changed"
  new_release    | "portal_changed"
  new_hours      | "portal_changed"
  freeze         | "frozen"
  unsaved_freeze | "frozen"
  restart        | "interrupted"
}

// Times are in seconds from the drill's start.
type Model {
  servers_heard_at: List<Int> = [0, 0, 0, 0],
  task_heard_at: Int = 0,
  leased_until: Int = 10,
  is_whole: Bool = true,
  ending: Text? = none,
}

fn Model.all_heard_at(self) -> Int { min(@servers_heard_at.min() else 0, @task_heard_at) }

fn Model.end(edit self, ending: Str) {
  if @ending is none { @ending = ending }
}

fn Model.hear(edit self, server: Server, names_drill: Bool, has_attempts: Bool, now: Int) {
  if @ending is not none { return }

  if server is :db_a and not names_drill and now < 30 {
    @is_whole = false
  } else {
    @servers_heard_at[Int(server)] = now
  }

  if has_attempts { @task_heard_at = now }
  if @all_heard_at() > 30 {
    @end(if @is_whole and @leased_until == 30 { "completed" } else { "partial" })
  }
}

fn Model.lease_seconds(edit self, now: Int) -> Int? {
  if @ending is not none or now > 30 { return none }

  if now > @leased_until { @is_whole = false }
  @leased_until = min(30, min(now + 10, @all_heard_at() + 15))
  @leased_until - now
}

// Returns the reply's status.
fn say_unhealthy(fleet: Fleet, clock_error: Duration) -> Int {
  body = report_json(is_healthy: false, clock_error: clock_error)
  fleet.agent("web/b").post("/agent/report", body).status()
}

fn strike(fleet: Fleet, blow: Blow, id: Str) {
  ann = fleet.owner
  match blow {
    :failures => fleet.report("web/a", succeeded: 0, failed: 500)
    :unhealthy => fleet.report("web/b", is_healthy: false)
    :overtaken => expect say_unhealthy(fleet, -9s) == 200
    :too_old => expect say_unhealthy(fleet, -1h) == 400
    :too_new => expect say_unhealthy(fleet, 1h) == 400
    :stop => expect ann.post("/drills/{id}/stop", "").status() == 200
    :unsaved_stop => {
      set_disk_fault(:full)
      expect ann.post("/drills/{id}/stop", "").status() == 202
      set_disk_fault(:ok)
    }
    :withdrawal => expect ann.delete("/components/db/approvals/slow").status() == 204
    :new_dates =>
      expect ann.put("/tasks/renew", task_json(["db", "web"], "2027-03-01")).status() == 200
    :new_release =>
      expect ann.put("/components/web", `{"servers":2,"spare":1,"release":"2"}`).status() == 200
    :new_hours => expect ann.put("/tasks/renew/hours", portal.office_hours()).status() == 200
    :freeze | :unsaved_freeze => {
      operator = portal.signed_in("operator")
      if blow is :unsaved_freeze { set_disk_fault(:full) }
      status = if blow is :freeze { 200 } else { 507 }
      expect operator.put("/freeze", `{"reason":"an outage"}`).status() == status
      set_disk_fault(:ok)
      expect operator.delete("/freeze").status() == 204
    }
    :restart => {
      kill()
      start([])
    }
  }

  wait(1ms)  // so that the round's own reports aren't repeats
}

fn play(slips: [Slip], blow: (Round, Blow)?) {
  var fleet = Fleet(), model = Model {}
  fleet.approve("db", "slow")
  fleet.run(10s)
  fleet.report_all()
  id = fleet.poll("db/a").text_at("drill.id")
  began = portal.now()

  for round in 1..=last_round {
    now = round * round_seconds
    wait(began + 1s * now - portal.now())
    if now > model.all_heard_at() + 15 { model.end("reports_missing") }
    if blow is some((at, kind)) and at == round and model.ending is none {
      strike(fleet, kind, id)
      model.end(kind.ending)
    }

    omitted = slips.filter(it => it.first <= round < it.first + it.rounds).map(it => it.omits)
    for server in Server.all {
      if omitted.has(:report(server)) { continue }

      names_drill = server is :db_a and not omitted.has(:drill_id)
      has_attempts = server is :web_a and not omitted.has(:attempts)
      body = report_json(
        [("renew", if has_attempts { 100 } else { 0 }, 0)],
        drill: if names_drill { some(id) } else { none },
      )

      expect fleet.agent(server.path).post("/agent/report", body).status() == 200
      model.hear(server, names_drill, has_attempts, now)
    }

    if omitted.has(:poll) { continue }
    reply = fleet.poll("db/a")
    if model.lease_seconds(now) is some(seconds) {
      expect (reply.int_at("drill.lease_ms") + 500) / 1000 == seconds
    } else {
      expect reply.json_at("drill") == "null"
    }
  }

  wait(1s)
  ending = model.ending else panic("every drill is over by the last round")
  expect fleet.last_ending() == ending
  status = match ending {
    "completed" => "proven"
    "task_suffered" => "weak"
    else => "untested"
  }

  expect map_of(fleet.owner).has("renew db slow {status}")
  keeps_approval = ending is "completed" | "partial" | "frozen"
    or (ending == "portal_changed" and blow is not some((_, :withdrawal)))
  expect (fleet.obstacle("db", "slow") != "not_approved") == keeps_approval
}

test "a drill's leases and outcome agree with the model" (slips: Slips, blow: (Round, Blow)?) {
  set_time_limit(120s)
  with_server(() => play(slips, blow))
}

test "so do they with any one slip" {
  set_time_limit(120s)
  omits =
    each<Omission>(:report(:db_a), :report(:db_b), :report(:web_a), :drill_id, :attempts, :poll)
  slip = Slip { omits, first: each(1, 6), rounds: each(1..=3) }
  with_server(() => play([slip], none))
}

test "so do they with any one blow" {
  blow = (each<Round>(1, 8), each(Blow.all))
  with_server(() => play([], blow))
}
