// Managers and researchers. operators.tests has the operators.
import server/scenarios
import ./scenes {
  Lab, add_partner, add_institution, add_lab, operator, shares_body, sign_up, with_server,
}

test "a manager runs their own institution's teams, until they're removed" with scenarios {
  with_server(() => {
    (olga, mia) = (operator(), sign_up("mia"))
    for name in ["north", "south"] { add_institution(olga, name, 1) }
    expect olga.put("/institutions/north/managers/mia", "").status() == 204
    expect mia.get("/me").text_at("manages.0") == "north"
    expect mia.get("/institutions/north/managers").json_at("people") == `["mia"]`

    optics = add_lab(mia, "north", "optics")
    expect optics.client.get("/me").text_at("teams.0.team") == "optics"
    expect optics.client.get("{optics.path}/researchers").json_at("people") == `["optics"]`
    expect optics.client.put(optics.path, shares_body(9)).status() == 403
    expect mia.put("/institutions/south/teams/ions", shares_body(1)).status() == 403
    expect mia.put("{optics.path}/researchers/nobody", "").status() == 404

    expect mia.delete("{optics.path}/researchers/optics").status() == 204
    expect optics.client.get("{optics.path}/researchers").status() == 403
    expect olga.delete("/institutions/north/managers/mia").status() == 204
    expect mia.put(optics.path, shares_body(9)).status() == 403
  })
}

test "a researcher who's removed can't repeat or cancel her request, which her team keeps"
    with scenarios {
  with_server(() => {
    olga = operator()
    optics = add_partner(olga, "north", "optics")
    ann = Lab { ..optics, client: sign_up("ann") }
    expect olga.put("{optics.path}/researchers/ann", "").status() == 204
    keyed = Lab { ..ann, client: ann.client.with_header("idempotency-key", "once") }
    (held, repeat) = (keyed.ask_for_hours(21, 9, 10), keyed.ask_for_hours(21, 9, 10))
    expect held.status() == 201 and repeat.status() == 201 and repeat.body == held.body

    expect olga.delete("{optics.path}/researchers/ann").status() == 204
    expect keyed.ask_for_hours(21, 9, 10).status() == 409 and ann.cancel(held).status() == 403
    sessions = optics.client.get("{optics.path}/sessions")
    expect sessions.int_at("items.size") == 1 and sessions.text_at("items.0.status") == "booked"
    expect optics.cancel(held).text_at("status") == "canceled"
  })
}
