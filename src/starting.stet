// Starts a drill when one of its component's agents polls. planner.stet decides whether it may
// start, and bidding.stet whether it's the one to.
import server/saved_state { Tx }
import ./bidding
import ./catalog { ServerId }
import ./drill { Drill }
import ./health
import ./monitor { Monitor }
import ./names { Name }
import ./planner { Plan }
import ./state { State, Watched, drills_start_safely }

// Starts a drill on this server, if one may start and is worth running.
pub fn try_start(edit state: State, edit tx: Tx, target: ServerId) {
  claim if (old state).monitors_match_drills() { state.monitors_match_drills() }
  claim drills_start_safely(old state, state, tx.now)

  (component, server) = target
  if health.condition(state.pulses.get(target), tx.now) is not :healthy { return }

  plan = bid(edit state, component, tx.now) else return

  drill = Drill {
    id: tx.new_id(),
    server,
    fault: plan.fault,
    approved_by: plan.approval.approved_by,
    started_at: tx.now,
    ends_at: plan.ends_at,
    tasks: plan.baselines.keys(),
  }

  servers = last_heard(state, plan.servers + [target])
  monitor = Monitor(drill.id, target, servers, plan.baselines, tx.now, plan.ends_at)
  tx.log_after_commit("drill {drill.id} started on {component}/{server}: {drill.fault}")
  watched = Watched { components: Frozen.of(plan.components), monitor, began: Clock.monotonic() }
  state.monitors.put(component, watched)
  state.open_drills.insert(component, drill)
}

fn last_heard(state: State, servers: [ServerId]) -> Map<ServerId, Moment> {
  claim every server in servers { result.get(server) == state.pulses.row(server)?.heard_at }

  var times = Map<ServerId, Moment>()
  for server in servers {
    times[server] = state.pulses.get(server)?.heard_at else panic("a healthy server has reported")
  }

  times
}

// Renews the component's bid, and returns its plan if the bid has won.
fn bid(edit state: State, component: Name, now: Moment) -> Plan? {
  earlier = state.bids.get(component)
  if earlier is some(last) and last.is_new(now) { return none }

  best = planner.best_plan(state, component, now)
  own = bidding.renew(earlier, best?.score else 0, now)
  state.bids.put(component, own)

  plan = try best
  rivals = plan.components.filter_map(name => state.bids.get(name))
  if own.wins(rivals, now) { plan } else { none }
}
