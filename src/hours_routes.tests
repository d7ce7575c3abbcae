import server/scenarios { TestClient, kill, start }
import ./portal {
  add_component, hire, hours_json, office_hours, signed_in, task_json, window_json, with_server,
}

with scenarios

// Ann owns the component db, and Bo owns the task pay.
fn ann_and_bo() -> (TestClient, TestClient) {
  (ann, bo) = (hire("ann", "motor"), hire("bo", "tax"))
  add_component(ann, "db")
  expect bo.put("/tasks/pay", task_json(["db"])).status() == 201
  (ann, bo)
}

test "everyone reads hours as they were sent, and only their owner changes them" {
  with_server(() => {
    (ann, bo) = ann_and_bo()
    sent =
      hours_json([window_json("sun mon", "22:00", "00:00"), window_json("mon", "00:00", "24:00")])
    for (path, owner, stranger) in [
      ("/components/db/hours", ann, bo),
      ("/tasks/pay/hours", bo, ann),
    ] {
      expect owner.get(path).body == `{}`
      reply = owner.put(path, sent)
      expect reply.status() == 200 and reply.body == sent
      for other in [stranger, signed_in("operator")] {
        expect other.put(path, office_hours()).status() == 403
        expect other.delete(path).status() == 403
        expect other.get(path).body == sent
      }

      for _ in 0..2 { expect owner.delete(path).status() == 204 }
      expect owner.get(path).body == `{}`
    }
  })
}

test "what isn't listed has no hours" {
  with_server(() => {
    (ann, _) = ann_and_bo()
    for path in ["/tasks/db/hours", "/components/pay/hours"] {
      expect ann.get(path).status() == 404 and ann.delete(path).status() == 404
      expect ann.put(path, office_hours()).status() == 404
    }
  })
}

test "hours in any other form are refused, and change nothing" {
  with_server(() => {
    (ann, _) = ann_and_bo()
    monday = window_json("mon", "09:00", "17:00")
    most = hours_json(List.filled(20, monday))
    expect ann.put("/components/db/hours", most).status() == 200
    refused: List<Text> = [
      `{}`,
      hours_json([]),
      hours_json(List.filled(21, monday)),
      hours_json([monday], "Mars/Base"),
      hours_json([window_json("", "09:00", "17:00")]),
      hours_json([window_json("mon mon", "09:00", "17:00")]),
      hours_json([window_json("Mon", "09:00", "17:00")]),
      hours_json([window_json("mon", "9:00", "17:00")]),
      hours_json([window_json("mon", "24:00", "17:00")]),
      hours_json([window_json("mon", "09:00", "09:00")]),
      hours_json([`{"days":["mon"],"from":"09:00"}`]),
      hours_json([`{"days":[{"mon":[]}],"from":"09:00","to":"17:00"}`]),
      hours_json([`{"days":["mon"],"from":{"minutes":1},"to":"17:00"}`]),
      hours_json([`{"days":["mon"],"from":"09:00","to":"17:00","note":""}`]),
    ]

    for body in refused { expect ann.put("/components/db/hours", body).status() == 400 }
    expect ann.get("/components/db/hours").body == most
  })
}

test "hours last until their task or component is removed" {
  with_server(() => {
    (ann, bo) = ann_and_bo()
    paths = ["/components/db/hours", "/tasks/pay/hours"]
    expect ann.put(paths[0], office_hours()).status() == 200
    expect bo.put(paths[1], office_hours()).status() == 200
    expect ann.put("/components/db", `{"servers":2,"spare":1,"release":"2"}`).status() == 200
    expect bo.put("/tasks/pay", task_json(["db"], "2027-04-15")).status() == 200
    expect ann.delete("/components/db/approvals/slow").status() == 204
    kill()
    start([])
    for path in paths { expect ann.get(path).body == office_hours() }

    expect bo.delete("/tasks/pay").status() == 204 and ann.delete("/components/db").status() == 204
    add_component(ann, "db")
    expect bo.put("/tasks/pay", task_json(["db"])).status() == 201
    for path in paths { expect ann.get(path).body == `{}` }
  })
}
