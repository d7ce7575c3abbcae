// Helpers for tests that run the real server on a simulated network, disk and clock. Each scene
// begins just after 09:00 UTC on 2027-03-01.
import json
import time
import server/scenarios { Reply, TestClient, anonymous, as_user, checkpoint }
import ./main

pub fn with_server(scene: fn()) {
  settings = ["OPERATOR_NAME=operator", "OPERATOR_PASSWORD=operator password"]
  scenarios.run(main.main, settings: settings, scene)
}

pub fn try_login(name: Str, password: Str) -> Reply {
  anonymous().post("/login", json.object().put("name", name).put("password", password).finish())
}

pub fn signed_in(name: Str) -> TestClient {
  as_user(name).with_login(try_login(name, "{name} password"))
}

pub fn person_json(name: Str, agency: Str) -> Text {
  json.object().put("name", name).put("password", "{name} password").put("agency", agency).finish()
}

// Has the operator add a person, and signs them in.
pub fn hire(name: Str, agency: Str) -> TestClient {
  expect signed_in("operator").post("/people", person_json(name, agency)).status() == 201
  signed_in(name)
}

// Returns the operator's request to remove a person.
pub fn removal_of(name: Str) -> scenarios.Call {
  id = try_login(name, "{name} password").text_at("id")
  signed_in("operator").new_request("DELETE", "/people/{id}", "")
}

pub fn remove_person(name: Str) { expect removal_of(name).send().status() == 204 }

// Lists a component that has two servers, and can spare one.
pub fn add_component(owner: TestClient, name: Str) {
  expect owner.put("/components/{name}", `{"servers":2,"spare":1}`).status() == 201
}

data Dates is json.Json { first: Text, last: Text }

pub fn task_json(
  components: [Str],
  protected_date: Str? = none,
  time_zone: Str = "UTC",
  tolerance: Int? = none,
) -> Text {
  var dates = List<Dates>()
  if protected_date is some(date) { dates.push(Dates { first: date, last: date }) }
  var task = json.object()
    .put("components", components.map(name => "{name}"))
    .put("time_zone", time_zone)
    .put("protected_dates", dates)
  if tolerance is some(points) { task = task.put("tolerance", points) }
  task.finish()
}

pub fn approval_json(seconds: Int, until: Str = "2028-01-01T00:00:00Z") -> Text {
  json.object().put("seconds", seconds).put("until", until).finish()
}

// `days` are separated by spaces.
pub fn window_json(days: Str, from: Str, to: Str) -> Text {
  json.object()
    .put("days", days.words().map(day => "{day}"))
    .put("from", from)
    .put("to", to)
    .finish()
}

pub fn hours_json(windows: [Text], time_zone: Str = "America/New_York") -> Text {
  "\{\"time_zone\":\"{time_zone}\",\"windows\":[{windows.join(",")}]}"
}

pub fn office_hours() -> Text {
  hours_json([window_json("mon tue wed thu fri", "09:00", "17:00")])
}

// Enrolls a server's agent, and returns a client that has its key.
pub fn enrolled(owner: TestClient, component: Str, server: Str) -> TestClient {
  reply = owner.put("/components/{component}/agents/{server}", "")
  as_user("{component}-{server}").with_login(reply, token_at: "key")
}

pub fn now() -> Moment { Moment.from_ms(checkpoint().at) }

// A time in 2027, such as "01-09T15:00:00".
pub fn utc(text: Str) -> Moment { time.parse("2027-{text}Z") else panic("not a time") }

pub fn set_clock(text: Str) { scenarios.move_clock(utc(text) - now()) }

// Each of `counts` is a task, with how many attempts succeeded and failed.
pub fn report_json(
  counts: [(Str, Int, Int)] = [],
  is_healthy: Bool = true,
  drill: Text? = none,
  clock_error: Duration = 0s,
) -> Text {
  var tasks = json.object()
  for (task, succeeded, failed) in counts {
    tasks = tasks.object(task, json.object().put("succeeded", succeeded).put("failed", failed))
  }

  json.object()
    .put("measured_at", "{now() + clock_error}")
    .put("healthy", is_healthy)
    .put("drill", drill)
    .object("tasks", tasks)
    .finish()
}

// The id of the first open drill, by its component's name.
pub fn drill_id(client: TestClient) -> Text { client.get("/drills").text_at("drills.0.id") }

pub fn has_lease(poll: Reply) -> Bool {
  poll.end is :status(200) and poll.json_at("drill") != "null"
}

// Follows each reply's `next` until there's none. Returns one field of each item, page by page.
pub fn pages_of(client: TestClient, path: Str, items: Str, field: Str) -> List<List<Text>> {
  var pages = List<List<Text>>(), query = ""
  loop {
    page = json.parse(client.get("{path}{query}").body)
    pages.push(page.at(items).items().map(item => item.at(field).text()))
    next = page.at("next").opt_text() else return pages
    query = "?from={next.percent_encode()}"
  }
}

// Returns a line for each result on the map, such as "renew db slow proven".
pub fn map_of(client: TestClient) -> List<Text> {
  page = json.parse(client.get("/map").body)
  var lines = List<Text>()
  for row in page.at("tasks").items() {
    for cell in row.at("results").items() {
      words = ["component", "fault", "status"].map(field => cell.at(field).text())
      lines.push("{row.at("task").text()} {words.join(" ")}")
    }
  }

  lines
}
