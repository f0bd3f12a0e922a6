import server/scenarios { anonymous }
import ./scenes {
  Lab, add_partner, add_institution, add_lab, operator, shares_body, sign_up, with_server,
}

test "a manager runs their own institution's teams, until they're removed" with scenarios {
  with_server(() => {
    (olga, mia) = (operator(), sign_up("mia"))
    for name in ["north", "south"] { add_institution(olga, name, 1) }
    expect olga.put("/institutions/north/managers/mia", "").status() == 204
    expect mia.get("/me").text_at("manages.0") == "north"
    expect mia.get("/institutions/north/managers").json_at("people") == `["mia"]`

    optics = add_lab(mia, "north", "optics")
    expect optics.client.get("/me").text_at("teams.0.team") == "optics"
    expect optics.client.get("{optics.path}/researchers").json_at("people") == `["optics"]`
    expect optics.client.put(optics.path, shares_body(9)).status() == 403
    expect mia.put("/institutions/south/teams/ions", shares_body(1)).status() == 403
    expect mia.put("{optics.path}/researchers/nobody", "").status() == 404

    expect mia.delete("{optics.path}/researchers/optics").status() == 204
    expect optics.client.get("{optics.path}/researchers").status() == 403
    expect olga.delete("/institutions/north/managers/mia").status() == 204
    expect mia.put(optics.path, shares_body(9)).status() == 403
  })
}

test "a researcher who's removed can't repeat or cancel her request, which her team keeps"
    with scenarios {
  with_server(() => {
    olga = operator()
    optics = add_partner(olga, "north", "optics")
    ann = Lab { ..optics, client: sign_up("ann") }
    expect olga.put("{optics.path}/researchers/ann", "").status() == 204
    keyed = Lab { ..ann, client: ann.client.with_header("idempotency-key", "once") }
    (held, repeat) = (keyed.ask_for_hours(21, 9, 10), keyed.ask_for_hours(21, 9, 10))
    expect held.status() == 201 and repeat.status() == 201 and repeat.body == held.body

    expect olga.delete("{optics.path}/researchers/ann").status() == 204
    expect keyed.ask_for_hours(21, 9, 10).status() == 409 and ann.cancel(held).status() == 403
    sessions = optics.client.get("{optics.path}/sessions")
    expect sessions.int_at("items.size") == 1 and sessions.text_at("items.0.status") == "booked"
    expect optics.cancel(held).text_at("status") == "canceled"
  })
}

test "the first operator appoints and dismisses others, who can't dismiss her" with scenarios {
  with_server(() => {
    (olga, otto) = (operator(), sign_up("otto"))
    expect otto.put("/operators/otto", "").status() == 403
    expect otto.delete("/operators/otto").status() == 403
    expect olga.put("/operators/otto", "").status() == 204
    add_institution(otto, "north", 1)
    expect otto.delete("/operators/olga").status() == 403
    expect olga.delete("/operators/otto").status() == 204
    expect otto.put("/institutions/north", shares_body(2)).status() == 403
  })
}

test "nobody joins under an email address, which a manager couldn't add" with scenarios {
  with_server(() => {
    reply = anonymous().post("/join", `{"name":"ann@example.com","password":"a long password"}`)
    expect reply.status() == 400 and reply.text_at("error") == "bad_name"
  })
}
