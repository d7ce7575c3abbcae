// Fake agents for scenes, which follow the protocol in README.md. A scene takes one of three
// portals, in which each component has the servers a and b, and can spare one:
// - `Fleet()`: the renew task depends on db and web, and web/a counts its attempts.
// - `Fleet.db_only()`: renew depends on db alone, and db/b counts its attempts.
// - `Fleet.two_agencies()`: Ann's renew and Bo's pay depend on db, whose servers both count both.
//
// `play_round` has every agent report and poll, `run` does that every 5 seconds, and `drilling`
// runs until a drill is under way.
import json
import server/scenarios { Reply, TestClient, wait }
import ./portal { add_component, approval_json, enrolled, hire, report_json, task_json }
import ./success { Tally }

pub fn of_100(failed: Int) -> Tally { Tally { succeeded: 100 - failed, failed } }

// With a tolerance of 2, this makes 5% of attempts expected to fail.
pub const usual = of_100(3)

data Applied { drill_id: Text, fault: Text }

// The maps go by server, such as "db/a".
pub type Fleet {
  pub owner: TestClient,
  pub tally: Tally,  // what a round counts for each task, unless it's given another
  agents: Map<Text, TestClient> = Map(),
  applied: Map<Text, Applied> = Map(),
  pub tasks: Map<Text, List<Text>> = Map(),  // the tasks whose attempts a server counts
  pub stuck: Map<Text, Text> = Map(),  // the drill that a server names, whatever its polls say
  pub clock_errors: Map<Text, Duration> = Map(),
}

pub fn Fleet.new(reporter: Str = "web/a", tally: Tally = of_100(0)) -> Fleet {
  var fleet = Fleet { owner: hire("ann", "motor"), tally }
  for component in ["db", "web"] { fleet.add_component(component) }
  fleet.add_task("renew", ["db", "web"], reporter)
  fleet
}

pub fn Fleet.db_only(tally: Tally = Tally { succeeded: 50 }, tolerance: Int? = none) -> Fleet {
  var fleet = Fleet { owner: hire("ann", "motor"), tally }
  fleet.add_component("db")
  fleet.add_task_json(fleet.owner, "renew", task_json(["db"], tolerance: tolerance), "db/b")
  fleet
}

// It sets the clock to this time, and approves a slow drill of 60 seconds.
pub fn Fleet.two_agencies(at: Str) -> Fleet {
  portal.set_clock(at)
  var fleet = Fleet { owner: hire("ann", "motor"), tally: Tally { succeeded: 50 } }
  fleet.add_component("db")
  body = task_json(["db"], time_zone: "America/New_York")
  expect fleet.owner.put("/tasks/renew", body).status() == 201
  expect hire("bo", "tax").put("/tasks/pay", body).status() == 201
  for server in ["db/a", "db/b"] { fleet.tasks[server] = ["renew", "pay"] }
  fleet.approve("db", "slow", 60)
  fleet
}

// Approves a drill on each of these components, and stops at the round in which their a gets it.
pub fn Fleet.begin_drill(edit self, seconds: Int = 30, fault: Str = "slow", on: [Str] = ["db"]) {
  for component in on { @approve(component, fault, seconds) }
  @run(10s)
  @play_round()
  expect @faults() == on.map(component => "{component}/a {fault}")
}

// Returns the fleet 5 seconds into such a drill, when its next round is due.
pub fn Fleet.drilling(
  take self,
  seconds: Int = 30,
  fault: Str = "slow",
  on: [Str] = ["db"],
) -> Fleet {
  @begin_drill(seconds, fault, on)
  wait(5s)
  self
}

pub fn Fleet.add_component(edit self, name: Str) {
  add_component(@owner, name)
  for server in ["a", "b"] { @enroll(name, server) }
}

pub fn Fleet.enroll(edit self, component: Str, server: Str) {
  @plug_in("{component}/{server}", enrolled(@owner, component, server))
}

pub fn Fleet.add_task(edit self, name: Str, components: [Str], reporter: Str) {
  @add_task_json(@owner, name, task_json(components), reporter)
}

pub fn Fleet.add_task_json(edit self, owner: TestClient, name: Str, body: Str, reporter: Str) {
  expect owner.put("/tasks/{name}", body).status() == 201
  @tasks[reporter] = [name]
}

pub fn Fleet.approve(self, component: Str, fault: Str, seconds: Int = 30) {
  path = "/components/{component}/approvals/{fault}"
  expect @owner.put(path, approval_json(seconds)).status() == 200
}

pub fn Fleet.agent(self, server: Str) -> TestClient {
  @agents.get(server) else panic("no such agent")
}

pub fn Fleet.plug_in(edit self, server: Str, agent: TestClient) { @agents[server] = agent }

// The agent makes no more calls, so its lease isn't renewed.
pub fn Fleet.unplug(edit self, server: Str) {
  @agents.retain((name, _) => name != server)
  _ = @applied.swap_remove(server)
}

pub fn Fleet.report(
  self,
  server: Str,
  succeeded: Int = 100,
  failed: Int = 0,
  is_healthy: Bool = true,
) {
  var counts = List<(Str, Int, Int)>()
  for task in @tasks.get(server) else [] { counts.push((task, succeeded, failed)) }
  drill = @stuck.get(server) else @applied.get(server)?.drill_id
  body = report_json(counts, is_healthy, drill, @clock_errors.get(server) else 0s)
  expect @agent(server).post("/agent/report", body).json_at("is_repeat") == "false"
}

pub fn Fleet.poll(edit self, server: Str) -> Reply {
  reply = @agent(server).post("/agent/poll", "")
  if reply.json_at("drill") == "null" {
    _ = @applied.swap_remove(server)
  } else {
    expect 0 < reply.int_at("drill.lease_ms") <= 10_000
    @applied[server] = Applied {
      drill_id: reply.text_at("drill.id"),
      fault: reply.text_at("drill.fault"),
    }
  }

  reply
}

pub fn Fleet.report_all(self, tally: Tally? = none) {
  counted = tally else @tally
  for server in @agents.keys() { @report(server, counted.succeeded, counted.failed) }
}

// All the agents report, and then they all poll.
pub fn Fleet.play_round(edit self, tally: Tally? = none) {
  @report_all(tally)
  for server in @agents.keys() { _ = @poll(server) }
}

// Plays a round now, and another every 5 seconds until this much time has passed.
pub fn Fleet.run(edit self, length: Duration, tally: Tally? = none) {
  for _ in 0..length.seconds() / 5 {
    @play_round(tally)
    wait(5s)
  }
}

// The faults that the agents are applying, such as "db/a slow".
pub fn Fleet.faults(self) -> List<Text> { @applied.map((server, it) => "{server} {it.fault}") }

pub fn Fleet.drill_id(self) -> Text { portal.drill_id(@owner) }

// The fault's part of the reply, as JSON.
pub fn Fleet.readiness(self, component: Str, fault: Str) -> Text {
  at = if fault == "slow" { 0 } else { 1 }
  @owner.get("/components/{component}/readiness").json_at("faults.{at}")
}

// Expects the next opening to be now, and returns the rest of the fault's readiness.
pub fn Fleet.readiness_while_open(self, component: Str, fault: Str) -> Text {
  asked_at = portal.now()
  readiness = @readiness(component, fault)
  opening = json.parse(readiness).at("next_opening").decode<Moment>()
  expect asked_at <= opening < portal.now() + 1ms
  readiness.replace(",\"next_opening\":\"{opening}\"", "")
}

pub fn Fleet.obstacle(self, component: Str, fault: Str) -> Text {
  json.parse(@readiness(component, fault)).at("obstacle").text()
}

// How the newest of the past drills ended.
pub fn Fleet.last_ending(self) -> Text { @owner.get("/history").text_at("drills.0.ending") }

pub fn Fleet.approval_count(self, component: Str = "db") -> Int {
  @owner.get("/components/{component}/approvals").int_at("approvals.size")
}

// What came of the one drill that was approved on db, for the renew task.
pub fn Fleet.expect_outcome(self, ending: Str, verdict: Str, status: Str) {
  expect @faults().is_empty() and @last_ending() == ending
  history = @owner.get("/history")
  expect history.text_at("drills.0.comparisons.0.verdict") == verdict
  expect portal.map_of(@owner).has("renew db {history.text_at("drills.0.fault")} {status}")
  expect @approval_count() == if ending == "completed" { 1 } else { 0 }
}

pub fn Fleet.expect_weak(self) { @expect_outcome("task_suffered", "suffered", "weak") }
