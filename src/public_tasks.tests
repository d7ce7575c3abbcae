import json
import server/scenarios
import ./portal { add_component, hire, signed_in, task_json, with_server }

with scenarios

test "a task may depend on another agency's component, which then can't be removed" {
  with_server(() => {
    (ann, bo) = (hire("ann", "motor"), hire("bo", "identity"))
    add_component(ann, "db")
    add_component(bo, "login")
    listed = ann.put("/tasks/renew", task_json(["login", "db", "login"], "2027-04-15"))
    expect listed.status() == 201 and listed.json_at("components") == `["db","login"]`
    expect bo.get("/tasks").json_at("tasks.0.protected_dates")
      == `[{"first":"2027-04-15","last":"2027-04-15"}]`

    expect bo.delete("/components/login").text_at("error") == "in_use"
    expect ann.delete("/tasks/renew").status() == 204
    expect bo.delete("/components/login").status() == 204
  })
}

test "nobody else can remove a task or its protected dates" {
  with_server(() => {
    ann = hire("ann", "motor")
    add_component(ann, "db")
    expect ann.put("/tasks/renew", task_json(["db"], "2027-04-15")).status() == 201
    for other in [hire("bo", "tax"), signed_in("operator")] {
      expect other.put("/tasks/renew", task_json(["db"])).status() == 403
      expect other.delete("/tasks/renew").status() == 403
    }
  })
}

test "a task that makes no sense is refused" {
  with_server(() => {
    ann = hire("ann", "motor")
    add_component(ann, "db")
    good = task_json(["db"], "2027-04-15")
    bad = [
      task_json([]),
      task_json(["db"], "2027-04-15", "Mars/Olympus"),
      good.replace(`"last":"2027-04-15"`, `"last":"2027-04-14"`),
      good.replace("04-15", "02-30"),
      `{"components":["db"],"time_zone":"UTC"}`,
    ]
    for body in bad { expect ann.put("/tasks/renew", body).status() == 400 }
    expect ann.put("/tasks/renew", task_json(["web"])).text_at("error") == "unknown_component"
    expect ann.get("/tasks/renew").status() == 404
  })
}

test "a task may have 50 components, 100 protected periods and a tolerance of 10, and no more" {
  (extra, status) = each((0, 201), (1, 400))
  with_server(() => {
    ann = hire("ann", "motor")
    names = List<Text>.filled_by(50 + extra, number => "c{number}")
    for name in names { add_component(ann, name) }
    days = List<Text>.filled_by(100 + extra, number => "{2030 + number}-04-15")
    periods = days.map(day => json.object().put("first", day).put("last", day).finish())
    bodies: List<Text> = [
      task_json(names.map(name => name[..])),
      "\{\"components\":[\"c0\"],\"time_zone\":\"UTC\",\"protected_dates\":[{periods.join(",")}]}",
      task_json(["c0"], tolerance: 10 + extra),
    ]

    for at, body in bodies { expect ann.put("/tasks/t{at}", body).status() == status }
  })
}
