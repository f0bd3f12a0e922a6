// Tests that find every route by themselves, including any that's added later.
import server/access_test { Customer }
import server/request_search
import server/scenarios
import ./scenes {
  add_institution, add_lab, correct_outage, march, operator, record_outage, shares_body, sign_up,
  with_server,
}

// Each institution has a day in March to itself.
fn date_for(name: Str) -> Int {
  11 + (access_test.names.find(name) else panic("it's one of the two"))
}

// Shows the tests a change of password that works.
fn sign_up_and_renew(name: Str) -> scenarios.TestClient {
  body = "old_password={name}+password&new_password={name}+password"
  scenarios.as_user(name).with_login(sign_up(name).post("/password", body, :form))
}

fn set_up_institution(name: Str) -> Customer {
  (olga, manager, spare) =
    (operator(), sign_up("{name}-manager"), sign_up_and_renew("{name}-spare"))
  add_institution(olga, name, 2)
  expect olga.put("/institutions/{name}/managers/{name}-manager", "").status() == 204
  lab = add_lab(manager, name, "{name}-lab", shares: 5)
  spare_seat = "{lab.path}/researchers/{name}-spare"
  expect manager.put(spare_seat, "").status() == 204
  expect lab.ask(60, march(10, "09:00"), march(10, "12:00")).status() == 201

  // One request takes over from another, and a third is left waiting.
  asked = [0, 1, 2].map(_ => lab.ask_for_hours(date_for(name), 9, 10))
  expect lab.cancel(asked[0]).status() == 200

  outage = record_outage(olga, date_for(name), "08:00", "08:30")
  correct_outage(olga, outage, date_for(name), "08:00", "09:00")

  // A session loses an hour, and some of that is made up.
  lost = lab.ask_for_hours(date_for(name), 14, 15)
  _ = record_outage(olga, date_for(name), "14:00", "15:00")
  (from, to) = (march(date_for(name), "16:00"), march(date_for(name), "20:00"))
  expect lab.make_up(lost, 5, from, to).status() == 201

  Customer {
    people: [manager, lab.client],
    staff: [olga],
    staff_only: [
      "GET /operators",
      "PATCH /policy",
      "POST PUT DELETE /outages/*",
      "PUT /institutions/:institution",
      "PUT DELETE /institutions/:institution/managers/:person",
    ],
    refused: [(lab.client, "PUT DELETE /institutions/*")],
    leavers: [(spare, manager.new_request("DELETE", spare_seat, ""))],
  }
}

// A bump rightly shows in another team's replies, where it would look like a leak. Turning bumps
// off lets the test go on checking those routes. privacy.tests has them on.
fn set_up_without_bumps(name: Str) -> Customer {
  expect operator().patch("/policy", `{"max_bumps":0}`).status() == 200
  set_up_institution(name)
}

// Adds a second team, which wins one of the first one's bookings at its second try.
fn set_up_with_rivals(name: Str) -> Customer {
  var customer = set_up_institution(name)
  (manager, date) = (customer.people[0], date_for(name))
  rival = add_lab(manager, name, "{name}-rival")
  wanted = rival.ask_for_hours(date, 9, 10)
  expect manager.put(rival.path, shares_body(50)).status() == 200
  expect rival.retry(wanted).text_at("status") == "booked"

  // This one is left waiting for free time that's too near for the warning, so a retry books it.
  hour = date - 1
  asked = [0, 1].map(_ => rival.ask_for_hours(1, hour, hour + 1))
  expect rival.cancel(asked[0]).status() == 200
  customer.people.push(rival.client)
  customer
}

test "each route keeps institutions apart" with scenarios {
  set_time_limit(5m)
  access_test.run(with_server, set_up_without_bumps, [
    // A person may work with several institutions.
    :shared_input("PUT /institutions/:institution/teams/:team/researchers/:person", "person"),
    // Partners share one machine.
    :shared_reply("GET /calendar"),
    :shared_reply("GET /institutions"),
    :shared_reply("GET /operators"),
    :shared_reply("GET /outages"),
    :shared_reply("GET /policy"),
    // An entitlement and a rank depend on the others'. standings.tests has who may see these, and
    // privacy.tests shows that they say nothing of another institution's teams.
    :shared_reply("GET /institutions/:institution/teams"),
    :shared_reply("GET /institutions/:institution/teams/:team"),
    // One team's request or cancellation may move another's session.
    :shared_table("sessions"),
    :shared_table("notices"),
    :shared_table("team_minutes"),
    :shared_table("institution_minutes"),
    // Trying these would make the test's own people operators. operators.tests has scenes for them.
    :untested("/operators/:person"),
  ])
}

test "no sequence of requests breaks a rule" (seed: request_search.Seed) with scenarios {
  set_time_limit(120s)
  request_search.run(with_server, seed, set_up_with_rivals)
}
