const start = Moment.from_seconds(1_800_000_000)

fn finding(component: Name, held_up: Bool) -> Finding {
  Finding { component, fault: :slow, held_up, drill_id: "d1", found_at: start }
}

test "a result is proven for 30 days" {
  expect status(finding("db", true), start + 720h) is :proven
  expect status(finding("db", true), start + 720h + 1ms) is :outdated
  expect status(finding("db", true), start - 1h) is :outdated
}

test "a weakness outlasts time and changes, until a drill passes" {
  var coverage = Coverage {}
  coverage.add(finding("db", false))
  coverage.outdate(["db"])
  coverage.doubt("db", :slow)
  expect status(coverage.find("db", :slow), start + 9000h) is :weak
  coverage.add(finding("db", true))
  expect status(coverage.find("db", :slow), start) is :proven
  expect status(coverage.find("db", :missing), start) is :untested
}

test "a change outdates every result, and drops those for components that have gone" {
  var coverage = Coverage { findings: [finding("db", true), finding("web", true)] }
  coverage.outdate(["db", "cache"])
  expect status(coverage.find("db", :slow), start) is :outdated
  expect status(coverage.find("web", :slow), start) is :untested
}
