import server/scenarios { anonymous, kill, start }
import ./portal { hire, signed_in, person_json, try_login, with_server }

with scenarios

test "only an operator adds a person, whose account survives a crash" {
  with_server(() => {
    ann = hire("ann", "motor")
    expect ann.post("/people", person_json("bo", "tax")).status() == 403
    expect anonymous().post("/people", person_json("bo", "tax")).status() == 401
    expect signed_in("operator").post("/people", person_json("ann", "tax")).status() == 409
    expect signed_in("operator").post("/people", person_json("bo", "Tax Office")).status() == 400

    kill()
    start([])
    expect try_login("ann", "ann password").status() == 200
    expect try_login("bo", "bo password").status() == 401
  })
}
