// Helpers for tests that run the real server on a simulated network, disk and clock. Each scene
// begins just after 09:00 UTC on 2027-03-01.
import json
import server/scenarios { Reply, TestClient, anonymous, as_user }
import ./main

pub fn with_server(scene: fn()) {
  settings = ["OPERATOR_NAME=operator", "OPERATOR_PASSWORD=operator password"]
  scenarios.run(main.main, settings: settings, scene)
}

pub fn try_login(name: Str, password: Str) -> Reply {
  anonymous().post("/login", json.object().put("name", name).put("password", password).finish())
}

pub fn signed_in(name: Str) -> TestClient {
  as_user(name).with_login(try_login(name, "{name} password"))
}

pub fn person_json(name: Str, agency: Str) -> Text {
  json.object().put("name", name).put("password", "{name} password").put("agency", agency).finish()
}

// Has the operator add a person, and signs them in.
pub fn hire(name: Str, agency: Str) -> TestClient {
  expect signed_in("operator").post("/people", person_json(name, agency)).status() == 201
  signed_in(name)
}
