import server/scenarios { move_clock }
import ./scenes { add_partner, march, operator, outage_body, record_outage_between, with_server }

test "lost minutes stop counting, even if outages overlap or are recorded late" with scenarios {
  with_server(() => {
    olga = operator()
    optics = add_partner(olga, "north", "optics")
    session = optics.ask_for_hours(2, 9, 11)
    move_clock(24h * 15)
    expect optics.client.get(optics.path).int_at("team.recent_minutes") == 60

    first = record_outage_between(olga, march(1, "23:00"), "2027-03-02T09:29:01Z")
    expect first.text_at("end") == march(2, "09:30")
    _ = scenes.record_outage(olga, 2, "09:20", "10:00")
    expect optics.latest(session).int_at("lost_minutes") == 60
    standing = optics.client.get(optics.path)
    expect standing.int_at("team.recent_minutes") == 30
      and standing.int_at("institution.recent_minutes") == 30
    expect optics.notices().int_at("items.0.lost_minutes") == 60
    expect optics.client.get("/outages").int_at("items.size") == 2

    scenes.withdraw_outage(olga, first)
    expect optics.latest(session).int_at("lost_minutes") == 40
  })
}

test "a planned outage keeps those with nowhere to go, and takes no bookings until it's shortened"
    with scenarios {
  with_server(() => {
    olga = operator()
    (optics, ions) = (add_partner(olga, "north", "optics"), add_partner(olga, "south", "ions"))
    _ = optics.ask_for_hours(2, 0, 20)
    held = optics.ask_for_hours(21, 9, 10)
    outage = record_outage_between(olga, march(21, "00:00"), march(22, "00:00"))
    expect optics.latest(held).text_at("status") == "booked"
    expect ions.ask_for_hours(21, 9, 10).text_at("status") == "waiting"
    wanted = ions.ask_for_hours(21, 12, 13)
    expect wanted.text_at("status") == "waiting"

    scenes.correct_outage(olga, outage, 21, "00:00", "09:15")
    expect ions.latest(wanted).text_at("status") == "booked"
    expect optics.latest(held).int_at("lost_minutes") == 15
  })
}

test "an outage with impossible times is refused" with scenarios {
  with_server(() => {
    olga = operator()
    for (start, end, code) in [
      (march(2, "09:00"), march(2, "09:00"), "bad_times"),
      ("0000-01-01T00:00:00Z", "0000-01-02T00:00:00Z", "bad_times"),
      (march(1, "00:00"), "2027-04-01T00:01:00Z", "too_long"),
      ("9999-12-31T00:00:00Z", "9999-12-31T23:59:59Z", "too_far_ahead"),
    ] {
      expect olga.post("/outages", outage_body(start, end)).text_at("error") == code
    }
  })
}

test "outages are listed latest first, in pages, and one that's withdrawn is gone" with scenarios {
  with_server(() => {
    olga = operator()
    outages = [5, 9, 7].map(date => scenes.record_outage(olga, date, "09:00", "10:00"))
    first = olga.get("/outages?limit=2")
    expect first.json_at("items") == "[{outages[1].body},{outages[2].body}]"
    rest = olga.get("/outages?limit=2&cursor={first.text_at("next")}")
    expect rest.json_at("items") == "[{outages[0].body}]" and rest.json_at("next") == "null"
    for limit in [0, 201] { expect olga.get("/outages?limit={limit}").status() == 400 }

    scenes.withdraw_outage(olga, outages[0])
    path = "/outages/{outages[0].text_at("id")}"
    expect olga.put(path, outage_body(march(5, "09:00"), march(5, "11:00"))).status() == 404
    expect olga.delete(path).status() == 404
  })
}

test "an outage may end 366 days ahead, and not a second later" with scenarios {
  with_server(() => {
    (olga, start) = (operator(), "2028-03-01T08:00:00Z")
    _ = record_outage_between(olga, start, "2028-03-01T09:00:00Z")
    refused = olga.post("/outages", outage_body(start, "2028-03-01T09:00:01Z"))
    expect refused.status() == 400 and refused.text_at("error") == "too_far_ahead"
  })
}
