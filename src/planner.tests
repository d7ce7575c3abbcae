import time
import server/saved_state
import ./calendar { ProtectedDates }
import ./catalog { Agent, Component }
import ./coverage { Coverage, Finding }
import ./drill { Drill }
import ./edits
import ./endings
import ./health { Pulse, Traffic }
import ./relay
import ./starting
import ./state { Person }
import ./success { Tally }

const now = Moment.from_seconds(1_800_000_000)

fn State.add_task(edit self, name: Name, take components: List<Name>) {
  task = Task { agency: "tax", components, tolerance: 2, time_zone: "UTC", protected_dates: [] }
  @tasks.put(name, task)
  var traffic = Traffic()
  traffic.add(Tally { succeeded: 100 }, now)
  @traffic.put(name, traffic)
}

fn State.enroll(edit self, server: ServerId) {
  @agents.put(server, Agent { key_id: "{server}", enrolled_by: "ann" })
}

fn State.hear(
  edit self,
  server: ServerId,
  is_healthy: Bool,
  at: Moment = now,
  drill: Text? = none,
) {
  @enroll(server)
  @pulses.put(server, Pulse { is_healthy, measured_at: at, heard_at: at, drill })
}

fn State.approve(edit self, component: Name, fault: Fault, until: Moment = now + 1h) {
  @approvals.put((component, fault.name), Approval { seconds: 60, until, approved_by: "ann" })
}

// A slow drill on db may start. Two tasks depend on db, and one of them also on web.
fn ready() -> State {
  var state = State {}
  state.people.put("ann", Person { agency: "motor" })
  for name in ["db", "web", "mail"] {
    state.components.put(name, Component { agency: "motor", servers: 2, spare: 1, release: "" })
    for server in ["a", "b"] { state.hear((name, server), true) }
  }

  state.add_task("file", ["db"])
  state.add_task("renew", ["db", "web"])
  state.add_task("write", ["mail"])
  state.approve("db", :slow)
  state
}

fn State.obstacle_of(self, component: Name, at: Moment) -> Obstacle? {
  _ = plan(self, component, :slow, at) catch obstacle { return obstacle }
  none
}

fn obstacle_after(change: fn(edit State)) -> Obstacle? {
  var state = ready()
  change(edit state)
  state.obstacle_of("db", now)
}

test "a plan watches every server behind the component's tasks, and no others" {
  state = ready()
  planned = plan(state, "db", :slow, now)
  expect planned.servers == [("db", "a"), ("db", "b"), ("web", "a"), ("web", "b")]
  expect planned.baselines.keys() == ["file", "renew"] and planned.ends_at == now + 60s
}

test "the approval has to be for this fault, and to last the whole drill" {
  expect plan(ready(), "db", :missing, now) fails :not_approved
  expect obstacle_after(state => state.approve("db", :slow, now + 60s)) is none
  expect obstacle_after(state => state.approve("db", :slow, now + 59s)) == :not_approved
  expect obstacle_after(state => state.people.remove("ann")) == :not_approved
}

fn State.protect(edit self, name: Name, starts: Moment) {
  day = time.date(starts)
  period = ProtectedDates { first: day, last: day, starts, ends: starts + 24h }
  _ = @tasks.update(name, task => task.protected_dates.push(period))
}

test "a drill can't run into the protected dates of any of its tasks" {
  task = each("file", "renew")
  expect obstacle_after(state => state.protect(task, now + 59s)) == :protected_dates
  expect obstacle_after(state => state.protect(task, now + 60s)) is none
  expect obstacle_after(state => state.protect("write", now)) is none
}

test "a task has one drill at a time, and then ten minutes' rest" {
  drill = Drill {
    id: "d1",
    server: "a",
    fault: :missing,
    approved_by: "ann",
    started_at: now,
    ends_at: now + 1m,
    tasks: [],
  }

  expect obstacle_after(state => state.open_drills.put(each("db", "web"), drill)) == :task_in_drill
  expect obstacle_after(state => state.open_drills.put("mail", drill)) is none
  expect obstacle_after(state => state.last_drilled.put(("web", "slow"), now - 9m)) == :task_resting
  expect obstacle_after(state => state.last_drilled.put(("web", "slow"), now - 10m)) is none
  expect obstacle_after(state => state.last_drilled.put(("db", "slow"), now - 59m))
    == :tried_recently
}

test "only healthy servers count as capacity" {
  expect obstacle_after(state => state.hear(("db", "b"), true, now - 15s)) == :no_spare_capacity
  expect obstacle_after(state => state.hear(("web", "b"), true, now - 15s)) == :server_silent
  expect obstacle_after(state => state.hear(("web", "b"), false)) == :server_unhealthy
  expect obstacle_after(state => state.hear(("mail", "b"), false)) is none

  no_spare = Component { agency: "motor", servers: 1, spare: 0, release: "" }
  expect obstacle_after(state => state.components.put("db", no_spare)) == :no_spare_capacity
}

expect obstacle_after(state => state.traffic.remove("renew")) == :no_baseline

table Standing    | is_silent: Bool {
  no_agent        | false
  healthy         | false
  nearly_silent   | false
  unhealthy       | false
  stuck           | false
  was_stuck       | true
  never_heard     | true
  was_healthy     | true
  was_unhealthy   | true
  from_the_future | true
}

fn State.set_standing(edit self, server: ServerId, standing: Standing) {
  @pulses.remove(server)
  match standing {
    :no_agent => @agents.remove(server)
    :healthy => @hear(server, true)
    :nearly_silent => @hear(server, true, now - 14_999ms)
    :unhealthy => @hear(server, false)
    :stuck => @hear(server, true, drill: "d0")
    :was_stuck => @hear(server, true, now - 15s, "d0")
    :never_heard => @enroll(server)
    :was_healthy => @hear(server, true, now - 15s)
    :was_unhealthy => @hear(server, false, now - 15s)
    :from_the_future => @hear(server, true, now + 1h)
  }
}

type Group = db | web | mail
type Member = a | b | c
type Spare = Int where 0 <= it <= 2
type Standings = List<((Group, Member), Standing)> where it.size <= 4

// Each component has three servers, which are healthy unless `standings` says otherwise.
fn expect_right_obstacle(standings: Standings, spare: Spare, has_baseline: Bool) {
  by_server = Map.of_pairs(standings)
  found = obstacle_after(state => {
    state.add_task("write", ["web", "mail"])
    if not has_baseline { state.traffic.remove("renew") }
    for group in Group.all {
      state.components.put(group.name, Component {
        agency: "motor",
        servers: 3,
        spare,
        release: "",
      })

      for member in Member.all {
        state.set_standing((group.name, member.name), by_server.get((group, member)) else :healthy)
      }
    }
  })

  down = by_server.count(((group, _), it) => group is :db and (it.is_silent or it is :no_agent))
  expected = if by_server.any(((group, _), it) => group is not :mail and it is :unhealthy) {
    "server_unhealthy"
  } else if down >= spare {
    "no_spare_capacity"
  } else if not has_baseline {
    "no_baseline"
  } else if by_server.any(((group, _), it) => group is not :mail and it.is_silent) {
    "server_silent"
  } else if by_server.any(((group, _), it) => group is not :mail and it is :stuck) {
    "fault_not_undone"
  } else {
    "none"
  }

  expect (found?.name else "none") == expected
}

test "any mix of servers gives the right obstacle" (standings: Standings, spare: Spare) {
  for has_baseline in [true, false] { expect_right_obstacle(standings, spare, has_baseline) }
}

test "so does any one server, however it stands" {
  server = (each(Group.all), each(Member.all))
  expect_right_obstacle([(server, each(Standing.all))], each<Spare>(1, 2), each(true, false))
}

fn State.prove_task(edit self, task: Name, found_at: Moment) {
  finding = Finding { component: "db", fault: :slow, held_up: true, drill_id: "d1", found_at }
  @coverage.put(task, Coverage { findings: [finding] })
}

test "an untested task counts twice as much as an outdated one, and a proven one not at all" {
  var state = ready()
  expect score(state, "db", :slow, now) == 4
  state.prove_task("file", now - 800h)
  expect score(state, "db", :slow, now) == 3
  for task in ["file", "renew"] { state.prove_task(task, now) }
  expect plan(state, "db", :slow, now) fails :nothing_to_test
}

test "of a component's faults, the less tested goes first" {
  var state = ready()
  state.approve("db", :missing)
  expect best_plan(state, "db", now)?.fault == :slow
  state.prove_task("file", now)
  expect best_plan(state, "db", now)?.fault == :missing
}

// Each task depends on the gateway, and on a component of its own, whose slow drill is approved.
fn behind_gateway(tasks: Int, gateway_servers: Int) -> State {
  var state = State {}
  state.people.put("ann", Person { agency: "motor" })
  for number in 0..gateway_servers { state.hear(("gateway", "{number}"), true) }
  for number in 0..tasks {
    name = "own-{number}"
    state.components.put(name, Component { agency: "motor", servers: 2, spare: 1, release: "" })
    for server in ["a", "b"] { state.hear((name, server), true) }
    state.add_task(name, [name, "gateway"])
    state.approve(name, :slow)
  }

  state
}

// Expects that the change breaks none of `State.rules`.
fn State.change(edit self, at: Moment, change: fn(edit State, edit saved_state.Tx)) {
  before = copy self
  var tx = saved_state.fake_tx("ann", at, 0)
  change(edit self, edit tx)
  saved_state.run_rules(before, self, edit tx)
  expect tx.broken_rule.map(rule => "{rule.text()}") == none
}

// Every component bids, and then polls again when its wait is over.
fn State.start_all(edit self) {
  for at in [now, now + 10s] {
    @change(at, (state, tx) => {
      for name in state.components.all().keys() {
        starting.try_start(edit state, edit tx, (name, "a"))
      }
    })
  }
}

test "as many drills start as the service can keep up with, and the rest wait" {
  set_time_limit(120s)
  (tasks, gateway_servers, started) =
    each((999, 1_000, 99), (45, 4_910, 20), (201, 498, 200), (999, 0, 999))
  var state = behind_gateway(tasks, gateway_servers)
  state.start_all()
  expect state.open_drills.size() == started and state.approvals.size() == tasks
}

test "a drill that waits is service_busy unless anything else holds it back, until there's room" {
  set_time_limit(120s)
  var state = behind_gateway(21, 4_958)
  state.start_all()
  later = now + 10s
  expect state.obstacle_of("own-9", later) == :service_busy

  state.hear(("own-9", "b"), true, drill: "d0")
  expect state.obstacle_of("own-9", later) == :fault_not_undone

  state.hear(("own-9", "b"), true)
  state.change(later, (portal, tx) => endings.end(edit portal, edit tx, "own-0", :portal_changed))
  expect state.obstacle_of("own-9", later) is none
}

test "new servers end the drills that watch them only when there's no room, and at no cost" {
  set_time_limit(120s)
  var state = behind_gateway(400, 248)
  state.start_all()
  for number in 248..=498 {
    expect state.open_drills.size() == 400
    state.change(now + 10s, (portal, tx) => {
      edits.before_adding_agent(edit portal, edit tx, "gateway")
      relay.watch_server(edit portal, ("gateway", "{number}"), tx.now)
    })
  }

  expect state.history.all().values().count(it => it.ending is :portal_changed) == 400
  expect state.approvals.size() == 400
}
