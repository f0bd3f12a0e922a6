import server/scenarios { day, move_clock }
import ./scenes { add_institution, add_lab, add_partner, operator, shares_body, with_server }

test "groups are ranked by use for each share, and old use fades" with scenarios {
  with_server(() => {
    olga = operator()
    add_institution(olga, "north", 3)
    optics = add_lab(olga, "north", "optics", shares: 2)
    lasers = add_lab(olga, "north", "lasers")
    ions = add_partner(olga, "south", "ions")
    _ = optics.ask_for_hours(2, 0, 4)
    _ = ions.ask_for_hours(2, 4, 6)

    standing = optics.client.get(optics.path)
    expect standing.json_at("institution")
      == `{"name":"north","rank":1,"shares":3,`
        + `"entitlement_percent":75,"recent_minutes":0,"booked_minutes":240,"minutes_per_share":80}`
    expect standing.json_at("team")
      == `{"name":"optics","rank":2,"shares":2,`
        + `"entitlement_percent":50,"recent_minutes":0,"booked_minutes":240,"minutes_per_share":120}`
    expect ions.client.get("/institutions").text_at("items.1.name") == "south"
    expect lasers.client.get("/institutions/north/teams").text_at("items.0.name") == "lasers"
    expect ions.client.get("/institutions/north/teams").status() == 403
    expect ions.client.get(optics.path).status() == 403
    expect lasers.client.get(optics.path).status() == 403

    move_clock(day * 15)
    later = optics.client.get(optics.path)
    expect later.json_at("team.recent_minutes") == "120"
      and later.json_at("team.booked_minutes") == "0"
  })
}

test "splitting a team leaves every institution's standing as it was" with scenarios {
  with_server(() => {
    olga = operator()
    optics = add_partner(olga, "north", "optics")
    _ = add_partner(olga, "south", "ions")
    expect olga.put(optics.path, shares_body(4)).status() == 200
    _ = optics.ask_for_hours(2, 0, 4)
    before = olga.get("/institutions").body

    split = "{optics.path}/split"
    expect optics.client.post(split, `{"name":"lasers","shares":1}`).status() == 403
    expect olga.post(split, `{"name":"lasers","shares":4}`).text_at("error") == "too_few_shares"
    expect olga.post(split, `{"name":"optics","shares":1}`).text_at("error") == "taken"
    expect olga.post(split, `{"name":"lasers","shares":1}`).status() == 201

    expect olga.get("/institutions").body == before
    teams = olga.get("/institutions/north/teams")
    expect teams.json_at("items.0.entitlement_percent") == "12.5"
    expect teams.json_at("items.1.entitlement_percent") == "37.5"
  })
}

test "institutions that tie share a rank, and entitlements are rounded down" with scenarios {
  with_server(() => {
    olga = operator()
    optics = add_partner(olga, "north", "optics")
    for name in ["south", "west"] { add_institution(olga, name, 1) }
    _ = optics.ask_for_hours(21, 9, 10)

    standings = olga.get("/institutions")
    expect standings.int_at("items.size") == 3
    for at, (name, rank) in [("south", 1), ("west", 1), ("north", 3)] {
      expect standings.text_at("items.{at}.name") == name
      expect standings.int_at("items.{at}.rank") == rank
      expect standings.json_at("items.{at}.entitlement_percent") == "33.3333"
    }
  })
}
