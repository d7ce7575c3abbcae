// Tests that find every route by themselves. If one can't make a route work, send that route a
// request in the set-up.
import server/access_test { Customer }
import server/request_search
import server/scenarios
import ./portal { hire, signed_in, with_server }

with scenarios

fn set_up_agency(name: Str) -> Customer {
  Customer { people: [hire(name, name)], staff: [signed_in("operator")], staff_only: ["/people/*"] }
}

test "each route refuses those who may not use it" {
  set_time_limit(5m)
  access_test.run(with_server, set_up_agency)
}

test "no sequence of requests breaks a rule" (seed: request_search.Seed) {
  request_search.run(with_server, seed, set_up_agency)
}
