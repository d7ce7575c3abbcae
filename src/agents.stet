// The routes by which a component's owner enrolls an agent for each of its servers.
import error
import json { Json }
import server/api_keys
import server/auth
import server/http { Request, Response, SignedIn }
import server/saved_state { Tx }
import server/verbs { Verbs }
import ./access
import ./catalog { Agent, ServerId, max_agents }
import ./edits
import ./endings
import ./health { Condition }
import ./names { Name }
import ./relay
import ./state { State, read_with_time }

pub fn add_routes(edit router: http.Router<Text>) {
  router.read("GET /components/:name/agents", list)
  router.write("PUT /components/:name/agents/:server", enroll)
  router.write("DELETE /components/:name/agents/:server", remove)
}

// `drill` is one that isn't open, but whose fault the server last said that it's under.
data AgentView is Json {
  server: Name,
  enrolled_by: Text,
  condition: Condition,
  revoked: Bool,
  drill: Text? = none,
}

data AgentList is Json { agents: List<AgentView> }

fn list(_: SignedIn<Text>, request: Request, name: Name) -> AgentList {
  read_with_time(request, (state, now) => {
    _ = error.found(state.components.get(name))
    agents = state.agents.all().under(name).map(row => {
      pulse = state.pulses.get(row.key())
      condition = health.condition(pulse, now)
      agent = row.value()
      revoked = state.is_revoked(agent)
      drill = if pulse?.drill is some(id) and not is_open(state, id) { some(id) } else { none }
      AgentView { server: row.key().1, enrolled_by: agent.enrolled_by, condition, revoked, drill }
    })

    AgentList { agents }
  })
}

fn is_open(state: State, drill_id: Str) -> Bool {
  state.open_drills.find(it => it.id, drill_id) is not none
}

// A server has one agent, so that it's never counted twice as capacity. Enrolling it again replaces
// its key. The reply is the only place where the key is shown.
fn enroll(caller: SignedIn<Text>, request: Request, name: Name, server: Name) -> Response {
  token = auth.new_token()
  edits.write(request, caller, (state, tx) => {
    _ = access.own_component(state, tx.user_id, name)
    if state.agents.has((name, server)) {
      dismiss(edit state, edit tx, (name, server))
    } else if state.agents.size() >= max_agents {
      fail error.conflict("the portal has too many agents", code: "quota")
    } else {
      edits.before_adding_agent(edit state, edit tx, name)
    }

    key = api_keys.add(edit tx, caller, server, token, rights: :team(team((name, server))))
    state.agents.insert((name, server), Agent { key_id: key.id, enrolled_by: tx.user_id })
    relay.watch_server(edit state, (name, server), tx.now)
    view = AgentView { server, enrolled_by: tx.user_id, condition: :silent, revoked: false }
    http.json_of(201, view).with_token("key", token)
  })
}

fn remove(caller: SignedIn<Text>, request: Request, name: Name, server: Name) -> Response {
  edits.write(request, caller, (state, tx) => {
    _ = access.own_component(state, tx.user_id, name)
    _ = error.found(state.agents.get((name, server)))
    dismiss(edit state, edit tx, (name, server))
    http.empty(204)
  })
}

// To server/api_keys, each server is a team that has one key. A name has no slash.
fn team(server: ServerId) -> Text { "{server.0}/{server.1}" }

fn dismiss(edit state: State, edit tx: Tx, server: ServerId) {
  claim endings.only_ends_drills(old state, state, tx.now)

  edits.before_removing_agent(edit state, edit tx, server)
  api_keys.revoke_team_keys(edit tx, team(server))
  state.agents.remove(server)
  state.pulses.remove(server)
}

pub fn dismiss_all(edit state: State, edit tx: Tx, component: Name) {
  claim endings.only_ends_drills(old state, state, tx.now)
  claim every server: ServerId {
    (state.agents.row(server) is none and state.pulses.row(server) is none)
      or (state.agents.row(server) == (old state).agents.row(server)
        and state.pulses.row(server) == (old state).pulses.row(server))
  }

  for server in state.agents.all().under(component).keys() { dismiss(edit state, edit tx, server) }
}

// Call this as a person is removed, which revokes the keys that they were shown. Those servers stay
// enrolled, so that they hold drills back.
pub fn silence_enrolled_by(edit state: State, edit tx: Tx, person: Str) {
  claim endings.only_ends_drills(old state, state, tx.now)
  claim every server: ServerId {
    is_theirs = state.agents.row(server)?.enrolled_by == person
    state.pulses.row(server) == if is_theirs { none } else { (old state).pulses.row(server) }
  }

  claim if (old state).monitors_match_drills() {
    every server: ServerId {
      if state.agents.row(server)?.enrolled_by == person { state.no_drill_watches(server.0) }
    }
  }

  theirs =
    state.agents.all().keys().filter(server => state.agents.get(server)?.enrolled_by == person)
  edits.before_revoking_keys(edit state, edit tx, Set.of(theirs.map(server => server.0)))
  for done, server in theirs {
    invariant every other: ServerId {
      state.pulses.row(other)
        == if theirs[..done].has(other) { none } else { (old state).pulses.row(other) }
    }

    state.pulses.remove(server)
  }
}
