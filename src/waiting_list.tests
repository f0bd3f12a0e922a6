// Who gets time when it comes free.
import server/scenarios
import ./scenes {
  add_institution, add_lab, add_partner, march, operator, record_outage_between, with_server,
  withdraw_outage,
}

test "canceled time goes to the best ranked request, and not the oldest" with scenarios {
  with_server(() => {
    olga = operator()
    (optics, ions) = (add_partner(olga, "north", "optics"), add_partner(olga, "south", "ions"))
    traps = add_partner(olga, "west", "traps")
    _ = ions.ask_for_hours(9, 0, 1)
    held = optics.ask_for_hours(2, 9, 10)
    (older, newer) = (ions.ask_for_hours(2, 9, 10), traps.ask_for_hours(2, 9, 10))

    expect optics.cancel(held).text_at("status") == "canceled"
    expect ions.latest(older).text_at("status") == "waiting"
    expect traps.latest(newer).text_at("status") == "booked"
    expect optics.client.get(optics.path).int_at("team.booked_minutes") == 30  // It was late.
  })
}

test "institutions take turns, however many teams each has" with scenarios {
  with_server(() => {
    olga = operator()
    (optics, ions) = (add_partner(olga, "north", "optics"), add_partner(olga, "south", "ions"))
    north = [optics, add_lab(olga, "north", "lasers"), add_lab(olga, "north", "lenses")]
    _ = ions.ask_for_hours(9, 0, 2)  // This matches what north is charged for canceling.
    held = optics.ask_for_hours(2, 10, 14)
    for lab in north[..] + [ions, ions, ions] {
      _ = lab.ask(60, march(2, "10:00"), march(2, "14:00"))
    }

    _ = optics.cancel(held)
    calendar = olga.get("/calendar")
    for at, name in ["north", "south", "north", "south"] {
      expect calendar.text_at("items.{at}.institution") == name
    }
  })
}

test "freed time is joined to the free time beside it" with scenarios {
  with_server(() => {
    optics = add_partner(operator(), "north", "optics")
    held = optics.ask(5, march(2, "23:55"), march(3, "00:00"))
    whole_day = optics.ask(1440, march(2, "00:00"), march(3, "00:00"))
    _ = optics.cancel(held)
    expect optics.start_of(whole_day) == march(2, "00:00")
  })
}

test "a split doesn't decide a tie between institutions" with scenarios {
  is_split = each(false, true)
  with_server(() => {
    olga = operator()
    add_institution(olga, "north", 1)
    optics = add_lab(olga, "north", "optics", shares: 4)
    lasers = add_lab(olga, "north", "lasers", shares: 2)
    (ions, traps) = (add_partner(olga, "south", "ions"), add_partner(olga, "west", "traps"))
    _ = [optics.ask_for_hours(9, 0, 1), lasers.ask_for_hours(9, 1, 2), ions.ask_for_hours(9, 2, 4)]
    held = traps.ask_for_hours(2, 9, 10)
    _ = [lasers, ions, optics].map(lab => lab.ask_for_hours(2, 9, 10))

    // This puts lasers, which has the oldest request, ahead of optics, which has the newest.
    if is_split {
      expect olga.post("{optics.path}/split", `{"name":"lenses","shares":3}`).status() == 201
    }

    _ = traps.cancel(held)
    expect olga.get("/calendar").text_at("items.0.institution") == "north"
    expect olga.get(optics.path).int_at("team.booked_minutes") == if is_split { 60 } else { 120 }
  })
}

test "which request uses an institution's turn is its own affair, even after a split"
    with scenarios {
  is_split = each(false, true)
  with_server(() => {
    olga = operator()
    (optics, ions) = (add_partner(olga, "north", "optics"), add_partner(olga, "south", "ions"))
    half = optics.second_team(olga, is_split)
    _ = optics.ask_for_hours(5, 9, 10)
    _ = ions.ask_for_hours(6, 9, 10)

    (from, to) = (march(21, "09:00"), march(21, "11:00"))
    outage = record_outage_between(olga, from, to)
    for (lab, minutes) in [(optics, 60), (half, 120), (ions, 60)] { _ = lab.ask(minutes, from, to) }
    withdraw_outage(olga, outage)
    expect optics.institution_minutes() == if is_split { 180 } else { 120 }
  })
}
