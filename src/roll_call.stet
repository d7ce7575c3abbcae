// Finds out how the servers behind a drill's tasks stand: which are healthy, and whether any is
// unhealthy, silent or still under a fault.
import ./catalog { ServerId }
import ./health
import ./names { Name }
import ./state { State, is_distinct }

pub data UnhealthyServer {}

// What the servers that have reported at all last said. An agent's `healthy` leaves its fault out.
pub type RollCall {
  pub healthy: List<ServerId>,
  pub readonly has_fault: Bool,
  has_fallen_silent: Bool,
}

// A crashed server can't say that it's unhealthy, so each enrolled one has to have been heard from.
// It may have fallen silent, or never have reported. Looking for the second kind is slow on a large
// portal, so that waits until it's asked for, and is skipped if every agent has reported.
pub fn RollCall.has_silent_server(self, state: State, components: Set<Name>) -> Bool {
  @has_fallen_silent or (has_unheard_agent(state) and has_absent_agent(state, components, @healthy))
}

// Goes through the last reports of these components' servers. It fails with the first that's
// unhealthy, since the rest then don't matter.
pub fn check_health_and_faults(state: State, components: Set<Name>, now: Moment) -> RollCall {
  claim if succeeds { is_distinct(result.healthy) } else { fails UnhealthyServer {} }
  claim if succeeds {
    every server: ServerId {
      result.healthy.has(server)
          == (components.has(server.0) and state.said_healthy(server, now) == true)
        and not (components.has(server.0) and state.said_healthy(server, now) == false)
    }
  }

  claim if succeeds {
    result.has_fallen_silent
      == any server: ServerId { components.has(server.0) and fell_silent(state, server, now) }
  }

  claim if succeeds {
    result.has_fault
      == any server: ServerId { components.has(server.0) and is_under_fault(state, server) }
  }

  var servers = List<ServerId>(), has_fallen_silent = false, has_fault = false
  for component in components {
    invariant has_fault == any server: ServerId {
      components.has(server.0) and not _rest.has(server.0) and is_under_fault(state, server)
    }

    invariant has_fallen_silent == any server: ServerId {
      components.has(server.0) and not _rest.has(server.0) and fell_silent(state, server, now)
    }

    invariant every server: ServerId {
      servers.has(server)
        == (components.has(server.0)
          and not _rest.has(server.0)
          and state.said_healthy(server, now) == true)
    }

    found = check_component(state, component, now)
    if found.has_fallen_silent { has_fallen_silent = true }
    if found.has_fault { has_fault = true }
    servers.append(found.healthy)
  }

  RollCall { healthy: servers, has_fallen_silent, has_fault }
}

// The same for one component.
fn check_component(state: State, component: Name, now: Moment) -> RollCall {
  claim if succeeds { is_distinct(result.healthy) } else { fails UnhealthyServer {} }
  claim if succeeds {
    every server: ServerId {
      result.healthy.has(server)
          == (server.0 == component and state.said_healthy(server, now) == true)
        and not (server.0 == component and state.said_healthy(server, now) == false)
    }
  }

  claim if succeeds {
    result.has_fallen_silent
      == any server: ServerId { server.0 == component and fell_silent(state, server, now) }
  }

  claim if succeeds {
    result.has_fault
      == any server: ServerId { server.0 == component and is_under_fault(state, server) }
  }

  pulses = state.pulses.all().under(component).to_list()
  var servers = List<ServerId>(), has_fallen_silent = false, has_fault = false
  for done, (server, pulse) in pulses {
    invariant every found in servers {
      any i in 0..done { pulses[i].0 == found }
    }

    invariant every found in servers {
      found.0 == component and state.said_healthy(found, now) == true
    }

    invariant every i in 0..done {
      state.said_healthy(pulses[i].0, now) is none or servers.has(pulses[i].0)
    }

    invariant has_fallen_silent == any i in 0..done { fell_silent(state, pulses[i].0, now) }
    invariant has_fault == any i in 0..done { is_under_fault(state, pulses[i].0) }

    prove state.pulses.row(server) == pulse
    prove (health.condition(pulse, now) is :silent) == (state.said_healthy(server, now) is none)
    if pulse.drill is not none { has_fault = true }
    match health.condition(pulse, now) {
      :healthy => servers.push(server)
      :unhealthy => fail UnhealthyServer {}
      :silent => has_fallen_silent = true
    }
  }

  RollCall { healthy: servers, has_fallen_silent, has_fault }
}

// Whether any agent of the portal hasn't reported since it was enrolled, or since a restart.
fn has_unheard_agent(state: State) -> Bool {
  claim if state.pulses_have_agents() and not result {
    every server: ServerId {
      state.agents.row(server) is none or state.pulses.row(server) is not none
    }
  } by {
    pigeonhole(state.pulses.contents().keys(), server => server, state.agents.contents().keys())
  }

  state.agents.size() > state.pulses.size()
}

// Whether one of these components' agents isn't among the `healthy`. They're only counted, since
// looking each one up would double a large portal's time to plan.
fn has_absent_agent(state: State, components: Set<Name>, healthy: [ServerId]) -> Bool {
  spec are_enrolled = is_distinct(healthy)
    and every server in healthy { state.is_enrolled_in(components, server) }
  claim if are_enrolled {
    result == any server: ServerId {
      state.is_enrolled_in(components, server) and not healthy.has(server)
    }
  }

  var agent_count = 0
  spec var enrolled: [ServerId] = []
  for name in components {
    invariant min(agent_count, 1 << 50) == min(enrolled.size, 1 << 50) and is_distinct(enrolled)
    invariant every server: ServerId {
      enrolled.has(server) == (state.is_enrolled_in(components, server) and not _rest.has(server.0))
    }

    agent_count += count_agents(state, name)
    spec enrolled += enrolled_in(state, name)
  }

  prove if are_enrolled and agent_count <= healthy.size {
    every server in enrolled { healthy.has(server) }
  } by {
    pigeonhole(healthy, server => server, enrolled)
  }

  prove if (every server in enrolled { healthy.has(server) }) { agent_count <= healthy.size } by {
    pigeonhole(enrolled, server => server, healthy)
  }

  agent_count > healthy.size
}

fn count_agents(state: State, component: Name) -> Int {
  claim result == min(enrolled_in(state, component).size, 1 << 50)  // where the store's counts stop

  state.agents.all().under(component).count()
}

spec fn enrolled_in(state: State, component: Name) -> [ServerId] {
  claim is_distinct(result)
  claim every server: ServerId {
    result.has(server) == (server.0 == component and state.agents.row(server) is not none)
  }

  state.agents.contents().filter((server, _) => server.0 == component).keys()
}

spec fn is_under_fault(state: State, server: ServerId) -> Bool {
  state.pulses.row(server) is some(pulse) and pulse.drill is not none
}

spec fn fell_silent(state: State, server: ServerId, now: Moment) -> Bool {
  state.pulses.row(server) is not none and state.said_healthy(server, now) is none
}
