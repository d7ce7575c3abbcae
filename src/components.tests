import json
import server/scenarios
import ./portal { hire, signed_in, with_server }

with scenarios

test "an agency lists, changes and removes a component" {
  with_server(() => {
    ann = hire("ann", "motor")
    expect ann.put("/components/db", `{"servers":3,"spare":1}`).status() == 201
    expect ann.put("/components/db", `{"servers":4,"spare":2,"release":"v2"}`).status() == 200
    expect ann.get("/components").json_at("components")
      == `[{"name":"db","agency":"motor","servers":4,"spare":2,"release":"v2"}]`
    expect ann.delete("/components/db").status() == 204
    expect ann.get("/components/db").status() == 404
  })
}

test "a component needs at least one server that isn't spare" {
  with_server(() => {
    ann = hire("ann", "motor")
    for body in [`{"servers":2,"spare":2}`, `{"servers":0,"spare":0}`, `{"servers":2,"spare":-1}`] {
      expect ann.put("/components/db", body).status() == 400
    }
  })
}

test "other agencies and operators see a component, but can't change it" {
  with_server(() => {
    expect hire("ann", "motor").put("/components/db", `{"servers":3,"spare":1}`).status() == 201
    for other in [hire("bo", "tax"), signed_in("operator")] {
      expect other.put("/components/db", `{"servers":3,"spare":2}`).status() == 403
      expect other.delete("/components/db").status() == 403
      expect other.get("/components/db").int_at("spare") == 1
    }
  })
}

test "a release may have 100 characters, however many bytes they take" {
  (length, status) = each((100, 201), (101, 400))
  with_server(() => {
    body = json.object().put("servers", 2).put("spare", 1).put("release", "é".repeat(length))
    expect hire("ann", "motor").put("/components/db", body.finish()).status() == status
  })
}
