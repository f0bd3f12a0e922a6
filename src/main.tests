// Tests that find every route by themselves, including any that's added later.
import server/access_test { Customer }
import server/request_search
import server/scenarios
import ./scenes { log_in, operator, shares_body, sign_up, with_server }

fn set_up_institution(name: Str) -> Customer {
  (olga, person) = (operator(), sign_up(name))
  expect olga.put("/institutions/{name}", shares_body(2)).status() == 201
  Customer { people: [person], staff: [olga], staff_only: ["PUT /institutions/:institution"] }
}

test "each route keeps institutions apart" with scenarios {
  set_time_limit(5m)
  access_test.run(with_server, set_up_institution)
}

test "no sequence of requests breaks a rule" (seed: request_search.Seed) with scenarios {
  request_search.run(with_server, seed, set_up_institution)
}
