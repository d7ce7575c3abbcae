import server/scenarios { anonymous, kill, start }
import server/two_worlds
import ./portal {
  add_component, enrolled, hire, signed_in, person_json, task_json, try_login, with_server,
}

with scenarios

test "only an operator adds a person, whose account survives a crash" {
  with_server(() => {
    ann = hire("ann", "motor")
    expect ann.post("/people", person_json("bo", "tax")).status() == 403
    expect anonymous().post("/people", person_json("bo", "tax")).status() == 401
    expect signed_in("operator").post("/people", person_json("ann", "tax")).status() == 409
    expect signed_in("operator").post("/people", person_json("bo", "Tax Office")).status() == 400

    kill()
    start([])
    expect try_login("ann", "ann password").status() == 200
    expect try_login("bo", "bo password").status() == 401
  })
}

test "a person who's removed is signed out" {
  with_server(() => {
    (ann, operator) = (hire("ann", "motor"), signed_in("operator"))
    id = operator.get("/people").text_at("people.0.id")
    expect ann.delete("/people/{id}").status() == 403
    expect operator.delete("/people/{id}").status() == 204
    expect ann.get("/tasks").status() == 401
    expect operator.get("/people").int_at("people.size") == 0
  })
}

test "a person replaces the password that the operator gave them" {
  with_server(() => {
    ann = hire("ann", "motor")
    change = `{"old_password":"ann password","password":"only ann knows"}`
    expect ann.put("/password", change).status() == 200
    expect try_login("ann", "ann password").status() == 401
    expect try_login("ann", "only ann knows").status() == 200
  })
}

test "only operators can tell who has an account" {
  two_worlds.run(with_server, worlds => {
    (ann, operator) = (hire("ann", "motor"), signed_in("operator"))
    add_component(ann, "db")
    _ = worlds.secretly(
      owner: operator,
      outsiders: [ann, enrolled(ann, "db", "a"), anonymous()],
      () => operator.post("/people", person_json("bo", "tax")),
    )

    expect try_login("bo", "a wrong password").status() == 401
    expect ann.put("/tasks/bo", task_json(["db"])).status() == 201
    for path in ["/tasks/bo/hours", "/components/db/hours"] {
      expect ann.put(path, portal.office_hours()).status() == 200
    }
  })
}
