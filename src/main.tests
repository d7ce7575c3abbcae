// Tests that find every route by themselves. If one can't make a route work, send that route a
// request in the set-up.
import server/access_test { Customer }
import server/request_search
import server/scenarios { TestClient }
import ./portal {
  add_component, approval_json, enrolled, report_json, hire, task_json, signed_in, with_server,
  hours_json, window_json,
}

with scenarios

// Lists a component and its task with their hours, approves a drill, and returns its two agents.
fn set_up_service(person: TestClient, name: Str) -> (TestClient, TestClient) {
  add_component(person, name)
  expect person.put("/tasks/{name}", task_json([name], "2027-04-15")).status() == 201
  expect person.put("/components/{name}/approvals/slow", approval_json(30)).status() == 200
  hours = hours_json([window_json("mon", "09:00", "24:00")], "UTC")
  for kind in ["components", "tasks"] {
    expect person.put("/{kind}/{name}/hours", hours).status() == 200
  }

  (enrolled(person, name, "a"), enrolled(person, name, "b"))
}

// Leaves one drill stopped, and one that the next poll will start. With `leaves_one_open`, a third
// is under way.
fn set_up_agency(name: Str, leaves_one_open: Bool) -> Customer {
  same_password = "\{\"old_password\":\"{name} password\",\"password\":\"{name} password\"}"
  expect hire(name, name).put("/password", same_password).status() == 200
  (person, spare) = (signed_in(name), signed_in(name))
  operator = signed_in("operator")
  expect operator.put("/freeze", `{"reason":"an outage"}`).status() == 200
  expect operator.delete("/freeze").status() == 204
  add_component(person, "{name}-unused")
  withdrawn = "/components/{name}-unused/approvals/missing"
  expect person.put(withdrawn, approval_json(30)).status() == 200
  expect person.delete(withdrawn).status() == 204
  services: List<Text> = ["{name}-stopped", "{name}", "{name}-next"]
  agents = services.map(service => set_up_service(person, service))

  // The third poll starts a drill.
  var drill_ids = List<Text>()
  for round in 0..3 {
    if round > 0 { scenarios.wait(5s) }
    for at, (agent, other) in agents {
      expect agent.post("/agent/report", report_json([(services[at], 50, 0)])).status() == 200
      expect other.post("/agent/report", report_json()).status() == 200
      if round < 2 {
        expect agent.post("/agent/poll", "").json_at("drill") == "null"
      } else if at == 0 or (at == 1 and leaves_one_open) {
        drill_ids.push(agent.post("/agent/poll", "").text_at("drill.id"))
      }
    }
  }

  expect person.post("/drills/{drill_ids[0]}/stop", "").status() == 200
  Customer {
    people: [person, agents[1].0, agents[2].0],
    staff: [operator],
    staff_only: ["/people/*", "PUT DELETE /freeze"],
    leavers: [(spare, spare.new_request("POST", "/logout", ""))],
  }
}

// The access test has the others try the set-up's own stop, since a stop only works once.
fn set_up_for_access(name: Str) -> Customer { set_up_agency(name, leaves_one_open: false) }
fn set_up_for_search(name: Str) -> Customer { set_up_agency(name, leaves_one_open: true) }

test "each route refuses those who may not use it" {
  set_time_limit(5m)

  // The agencies share one portal, so they all see what each has listed, and a task may depend on
  // any agency's component.
  access_test.run(with_server, set_up_for_access, [:shared("GET /*"), :shared("PUT /tasks/:name")])
}

test "no sequence of requests breaks a rule" (seed: request_search.Seed) {
  set_time_limit(120s)

  // The search sends reports too, but they only change what's in memory.
  request_search.run(
    with_server,
    seed,
    set_up_for_search,
    except: ["POST /agent/report"],
    requests: 1_100,
  )
}
