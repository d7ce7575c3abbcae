// The routes that agents call.
import error
import json { Json }
import server/http { Request, Response, SignedIn }
import server/rules
import server/saved_state { Tx }
import server/verbs { Verbs }
import ./access
import ./catalog { Fault, ServerId }
import ./endings
import ./health { Pulse, Report, Traffic }
import ./names { Name }
import ./refusals { Refusals, Refused }
import ./relay
import ./starting
import ./state { State, database, drills_start_safely, results_are_earned }
import ./success { Tally }

pub fn add_routes(edit router: http.Router<Text>) {
  router.with(http.Options { caller_kinds: ["team_key"], max_body: 262_144 }, group => {
    group.read("GET /agent", identify)
    group.write("POST /agent/report", report)
    group.write("POST /agent/poll", poll)
  })
}

data Identity is Json { component: Name, server: Name }

// Lets an agent check that it was given its own server's key, before it breaks anything.
fn identify(caller: SignedIn<Text>) -> Identity {
  (component, server) = access.server(database.state(), caller.id)
  Identity { component, server }
}

type ReportedCount = Int where 0 <= it <= 1_000_000

data Counts is Json { succeeded: ReportedCount, failed: ReportedCount }

data ReportForm is Json {
  measured_at: Moment,
  healthy: Bool,
  drill: Text? = none,
  tasks: Map<Name, Counts> = Map(),
}

data Receipt is Json { is_repeat: Bool = false, ignored_tasks: List<Name> = [] }

// A repeat is known by its `measured_at`, so no idempotency key has to be stored for each report.
fn report(caller: SignedIn<Text>, form: ReportForm) -> Receipt {
  claim before take_report(_, _, taken, _) { identical(taken, form) }

  refused = Refusals.all()
  receipt = database.change(caller, (state, tx) => {
    claim if succeeds { take_report returned _ }
    claim if fails { take_report never called }  // since failing would undo what it did
    claim before take_report(_, server, _, now) {
      now == old tx.now
        and last access.server(caller_id: old tx.user_id) returned found
        and found == server
    }

    server = access.server(state, tx.user_id)
    refused.apply_to_report(edit state, server.0, tx.now)
    take_report(edit state, server, form, tx.now)
  }) catch failure {
    if failure.status >= 500 and not form.healthy { stop_without_store(caller) }
    fail failure
  }

  // This comes after the change, since even a stale report can end a drill.
  receipt else fail error.bad_request(
    "measured_at must be within 10 seconds of now",
    code: "stale_report",
  )
}

// The agent has to send its report again, but the drills that watch its server mustn't wait for
// that.
fn stop_without_store(caller: SignedIn<Text>) {
  state = database.state()
  (component, _) = access.server(state, caller.id)
  for name in relay.drills_watching(state, component) {
    drill = state.open_drills.get(name) else panic("a monitor's drill is open")
    Refusals.hold_stop(name, drill.id, :unhealthy_server)
  }
}

// Returns none if the report is stale.
fn take_report(edit state: State, server: ServerId, form: ReportForm, now: Moment) -> Receipt? {
  claim (result is not none) == (now - 10s <= form.measured_at <= now + 10s)
  claim if result?.is_repeat == true {
    (old state).pulses.row(server) is some(last) and form.measured_at <= last.measured_at
  }

  claim if result?.is_repeat == false {
    state.pulses.row(server) is some(pulse)
      and pulse.is_healthy == form.healthy
      and pulse.measured_at == form.measured_at
      and pulse.heard_at == now
      and pulse.drill == form.drill
  }

  // No report is taken twice, unless our clock has gone back.
  claim if (old state).pulses.row(server) is some(last) and last.heard_at <= now {
    form.measured_at > last.measured_at or result?.is_repeat != false
  }

  claim state.pulses.differs_only_at((old state).pulses, server)
  claim relay.monitors_continue(old state, state, now)

  // It reaches every drill that affects a task which depends on this server.
  claim if result?.is_repeat == false and (old state).monitors_match_drills() {
    every name: Name {
      every drilled: Name {
        if state.tasks.row(name) is some(task)
            and task.components.has(server.0)
            and task.components.has(drilled) {
          relay.has_reached(old state, state, drilled, form.as_report(old state, server), now)
        }
      }
    }
  }

  // Taken or not, word that the server is unhealthy ends the drills that watch it.
  claim if not form.healthy { relay.ends_drills_watching(old state, state, server.0, now) }

  // One that isn't taken adds to no count, and doesn't pass for word from its server.
  claim if result?.is_repeat != false {
    identical(state, State { ..old state, monitors: state.monitors })
      and relay.monitors_hear_nothing(old state, state)
  }

  is_timely = health.is_timely(form.measured_at, now)
  is_repeat = state.pulses.get(server) is some(last) and last.supersedes(form.measured_at, now)
  if is_repeat or not is_timely {
    // A struggling server is just the one whose reports come late.
    if not form.healthy { relay.hear_unhealthy(edit state, server.0, now) }
    return if is_timely { Receipt { is_repeat } } else { none }
  }

  heard = form.as_report(state, server)
  record(edit state, heard, now)
  relay.hear(edit state, heard, now)
  Receipt { ignored_tasks: form.tasks.keys().filter(name => not heard.tasks.has(name)) }
}

// A task may have just been removed, which is no reason to lose the rest of the report.
fn ReportForm.as_report(self, state: State, server: ServerId) -> Report {
  claim result.server == server and result.is_healthy == @healthy and result.drill == @drill
  claim result.measured_at == @measured_at

  // Its attempts go back to the report before, by whichever clock puts that earlier.
  claim result.since == state.pulses.row(server).map(last => min(last.measured_at, last.heard_at))
  claim every name: Name {
    if @tasks.get(name) is some(counts)
        and state.tasks.row(name) is some(task)
        and task.components.has(server.0) {
      result.tasks.get(name) is some(tally)
        and tally.succeeded == counts.succeeded
        and tally.failed == counts.failed
    } else {
      not result.tasks.has(name)
    }
  }

  var tasks = Map<Name, Tally>()
  for name, counts in @tasks {
    if state.tasks.read(name, task => task.components.has(server.0)) == true {
      tasks[name] = Tally { succeeded: counts.succeeded, failed: counts.failed }
    }
  }

  since = state.pulses.get(server).map(last => min(last.measured_at, last.heard_at))
  Report { server, is_healthy: @healthy, measured_at: @measured_at, drill: @drill, since, tasks }
}

fn record(edit state: State, heard: Report, now: Moment) {
  Report { server, is_healthy, measured_at, drill, .. } = heard
  state.pulses.put(server, Pulse { is_healthy, measured_at, heard_at: now, drill })
  for name, tally in heard.tasks {
    var traffic = state.traffic.get(name) else Traffic()
    traffic.add(tally, now)
    state.traffic.put(name, traffic)
  }
}

// It's the same in every slow drill, so that their results can be compared.
const slow_delay_ms = 2_000

data Order is Json { id: Text, fault: Fault, delay_ms: Int?, lease_ms: Int, ends_at: Moment }
data PollReply { drill: Order? }
PollReply is Json { writes_null = true }

// A stored reply would give out a lease for a drill that has ended, so every poll is answered anew.
fn poll(caller: SignedIn<Text>, request: Request) -> Response {
  refused = Refusals.all()
  database.write(request, rules.caller(caller).ignore_idempotency_key(), (state, tx) => {
    claim if succeeds {
      last take_poll returned reply and identical(result, http.json_of(200, reply))
    }

    claim before take_poll(_, _, server, _, _) {
      last access.server(caller_id: old tx.user_id) returned found and found == server
    }

    server = access.server(state, tx.user_id)
    is_clock_set_back = is_time_paused(tx.now) or has_lost_time(state, server.0)
    http.json_of(200, take_poll(edit state, edit tx, server, refused, is_clock_set_back))
  }) catch failure {
    if failure.status < 500 or refused.freeze is none { fail failure }

    // After an error, the agent would keep its fault on until its lease ran out.
    http.json_of(200, PollReply { drill: none })
  }
}

fn take_poll(
  edit state: State,
  edit tx: Tx,
  server: ServerId,
  refused: Refused,
  is_clock_set_back: Bool,
) -> PollReply {
  claim if result.drill is some(order) and (old state).monitors_match_drills() {
    order.is_allowed(state, server, tx.now)
  }

  claim if (old state).monitors_match_drills() { state.monitors_match_drills() }
  claim drills_start_safely(old state, state, tx.now)
  claim results_are_earned(old state, state, tx.now)
  claim if is_clock_set_back { result.drill is none }

  // In a freeze, whether it's saved or not, there's no lease and no drill starts.
  claim if refused.freeze is not none
      or (state.freeze is not none and (old state).drills_obey_freeze()) {
    result.drill is none and state.open_drills.row(server.0) is none
  }

  // A drill that's over, or whose stop couldn't be saved, gives no more leases.
  claim if (old state).open_drills.row(server.0) is some(drill) {
    was = (old state).monitors.row(server.0)
    is_going = was is some(watched) and watched.monitor.ending(tx.now) is none
    if refused.has_stopped(drill.id) or not is_going { result.drill is none }
  }

  refused.apply_to_poll(edit state, edit tx, server.0)
  if refused.freeze is not none { return PollReply { drill: none } }

  if is_clock_set_back {
    endings.end(edit state, edit tx, server.0, :interrupted)
  } else if state.open_drills.has(server.0) {
    endings.end_if_over(edit state, edit tx, server.0)
  } else {
    starting.try_start(edit state, edit tx, server)
  }

  PollReply { drill: order_for(edit state, server, tx.now) }
}

// The order is for this server's own open drill, and its lease is over before that drill is, and
// before any of its reports would be missing. It's the lease that the monitor has noted.
spec fn Order.is_allowed(self, state: State, server: ServerId, now: Moment) -> Bool {
  until = now + 1ms * @lease_ms
  state.open_drills.row(server.0) is some(drill)
    and drill.id == @id
    and drill.server == server.1
    and drill.fault == @fault
    and @lease_ms <= 10_000
    and drill.started_at <= now <= until <= drill.ends_at <= drill.started_at + 5m
    and state.monitors.row(server.0) is some(watched)
    and watched.monitor.is_calm(until)
    and watched.monitor.leased_until - until < 1ms
}

// If the clock is set back by up to a minute, the store's time stands still until it catches up. A
// drill would then neither expire nor notice missing reports.
fn is_time_paused(store_time: Moment) -> Bool { Clock.now() < store_time - 1s }

// Whether the clock has been set back by a second in all since the component's drill began. It may
// have caught up between two polls, but the drill would still last that much longer.
fn has_lost_time(state: State, component: Name) -> Bool {
  (began, started_at) =
    state.monitors.read(component, it => (it.began, it.monitor.started_at)) else return false

  // In this order, a delay between the two readings can't look like a step back.
  elapsed = Clock.monotonic() - began
  Clock.now() <= started_at + elapsed - 1s
}

fn order_for(edit state: State, server: ServerId, now: Moment) -> Order? {
  claim if (old state).monitors_match_drills() { state.monitors_match_drills() }
  claim every name: Name {
    if (old state).has_started_safely(name, now) { state.has_started_safely(name, now) }
  }

  claim if result is some(order) and (old state).monitors_match_drills() {
    order.is_allowed(state, server, now)
  }

  // It's only refused if the server has no drill that's still going.
  claim (result is not none)
    == ((old state).open_drills.row(server.0)?.server == server.1
      and (old state).monitors.row(server.0) is some(was)
      and was.monitor.ending(now) is none
      and now < was.monitor.ends_at)

  drill = try state.open_drills.get(server.0)
  if drill.server != server.1 { return none }

  lease = try relay.renew_lease(edit state, server.0, now)
  delay_ms = if drill.fault is :slow { some(slow_delay_ms) } else { none }
  Order { id: drill.id, fault: drill.fault, delay_ms, lease_ms: lease.ms(), ends_at: drill.ends_at }
}
