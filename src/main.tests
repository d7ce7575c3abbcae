// Tests that find every route by themselves. If one can't make a route work, send that route a
// request in the set-up.
import server/access_test { Customer }
import server/request_search
import server/scenarios
import ./portal {
  add_component, approval_json, enrolled, report_json, hire, task_json, signed_in, with_server,
}

with scenarios

fn set_up_agency(name: Str) -> Customer {
  same_password = "\{\"old_password\":\"{name} password\",\"password\":\"{name} password\"}"
  expect hire(name, name).put("/password", same_password).status() == 200
  (person, spare) = (signed_in(name), signed_in(name))
  add_component(person, name)
  add_component(person, "{name}-unused")
  expect person.put("/tasks/{name}", task_json([name], "2027-04-15")).status() == 201
  expect person.put("/components/{name}/approvals/slow", approval_json(30)).status() == 200
  agent = enrolled(person, name, "a")
  other = enrolled(person, name, "b")

  // The third poll starts a drill.
  for round in 0..3 {
    if round > 0 { scenarios.wait(5s) }
    expect agent.post("/agent/report", report_json([(name, 50, 0)])).status() == 200
    expect other.post("/agent/report", report_json()).status() == 200
    expect (agent.post("/agent/poll", "").json_at("drill") != "null") == (round == 2)
  }

  Customer {
    people: [person, agent],
    staff: [signed_in("operator")],
    staff_only: ["/people/*"],
    leavers: [(spare, spare.new_request("POST", "/logout", ""))],
  }
}

test "each route refuses those who may not use it" {
  set_time_limit(5m)

  // The agencies share one portal, so they all see what each has listed, and a task may depend on
  // any agency's component.
  access_test.run(with_server, set_up_agency, [
    :shared("GET /*"),
    :shared("PUT /tasks/:name"),
    // A copy of a report goes stale within seconds, so agent_calls.tests covers this route.
    :untested("POST /agent/report"),
    // A drill can only be stopped once, and soon ends by itself, so drills.tests covers this one.
    :untested("POST /drills/:id/stop"),
  ])
}

test "no sequence of requests breaks a rule" (seed: request_search.Seed) {
  // Reports only change what's in memory, and so do most polls.
  request_search.run(with_server, seed, set_up_agency, except: [
    "POST /agent/report", "POST /agent/poll",
  ])
}
