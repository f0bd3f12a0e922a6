// Tests that find every route by themselves, including any that's added later.
import server/access_test { Customer }
import server/request_search
import server/scenarios
import ./scenes {
  march, add_institution, add_lab, log_in, operator, shares_body, sign_up, with_server,
}

fn set_up_institution(name: Str) -> Customer {
  (olga, manager, spare) = (operator(), sign_up("{name}-manager"), sign_up("{name}-spare"))
  add_institution(olga, name, 2)
  expect olga.put("/institutions/{name}/managers/{name}-manager", "").status() == 204
  lab = add_lab(manager, name, "{name}-lab", shares: 5)
  spare_seat = "{lab.path}/researchers/{name}-spare"
  expect manager.put(spare_seat, "").status() == 204
  expect lab.ask(60, march(10, "09:00"), march(10, "12:00")).status() == 201

  Customer {
    people: [manager, lab.client],
    staff: [olga],
    staff_only: [
      "PATCH /policy",
      "PUT /institutions/:institution",
      "PUT DELETE /institutions/:institution/managers/:person",
    ],
    refused: [(lab.client, "PUT DELETE /institutions/*")],
    leavers: [(spare, manager.new_request("DELETE", spare_seat, ""))],
  }
}

test "each route keeps institutions apart" with scenarios {
  set_time_limit(5m)
  access_test.run(with_server, set_up_institution, [
    // A person may work with several institutions.
    :shared_input("PUT /institutions/:institution/teams/:team/researchers/:person", "person"),
    // Partners share one machine.
    :shared_reply("GET /calendar"),
    :shared_reply("GET /institutions"),
    :shared_reply("GET /policy"),
    // An entitlement and a rank depend on the others'. standings.tests has who may see these.
    :shared_reply("GET /institutions/:institution/teams"),
    :shared_reply("GET /institutions/:institution/teams/:team"),
    // One team's request or cancellation may move another's session.
    :shared_table("sessions"),
    :shared_table("team_minutes"),
    :shared_table("institution_minutes"),
    // Trying these would make the test's own people operators. people.tests has a scene for them.
    :untested("/operators/*"),
  ])
}

test "no sequence of requests breaks a rule" (seed: request_search.Seed) with scenarios {
  request_search.run(with_server, seed, set_up_institution)
}
