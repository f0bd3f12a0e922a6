// Displacement and cancellation, as the teams see them.
import tasks
import server/scenarios { day, move_clock }
import ./scenes { Lab, add_lab, add_partner, march, operator, shares_body, with_server }

test "an underserved team takes a distant booking, whose team is moved and told why"
    with scenarios {
  with_server(() => {
    olga = operator()
    (optics, ions) = (add_partner(olga, "north", "optics"), add_partner(olga, "south", "ions"))
    _ = optics.ask_for_hours(2, 0, 10)
    held = optics.ask(60, march(21, "09:00"), march(25, "09:00"))
    expect ions.ask_for_hours(21, 9, 10).text_at("status") == "booked"

    moved = optics.latest(held)
    expect moved.text_at("slot.start") == march(21, "10:00") and moved.int_at("bumps") == 1
    notices = optics.notices()
    expect notices.text_at("items.0.kind") == "booked"
    expect notices.text_at("items.1.session") == held.text_at("id")
    expect notices.text_at("items.1.slot.start") == march(21, "09:00")
    expect notices.json_at("items.1.reason")
      == `{"compared":"institutions","by":"south",`
        + `"your_minutes_per_share":660,"their_minutes_per_share":60,"needed_percent":139}`
    expect Lab { ..optics, client: ions.client }.notices().status() == 403
  })
}

test "a booking is safe once it's in the protected period" with scenarios {
  with_server(() => {
    olga = operator()
    (optics, ions) = (add_partner(olga, "north", "optics"), add_partner(olga, "south", "ions"))
    _ = optics.ask_for_hours(9, 0, 20)
    held = optics.ask_for_hours(4, 9, 10)
    expect held.json_at("is_protected") == "false"
    move_clock(day)
    expect optics.latest(held).json_at("is_protected") == "true"
    expect ions.ask_for_hours(4, 9, 10).text_at("status") == "waiting"
  })
}

test "a request is bumped no more than the set number of times" with scenarios {
  with_server(() => {
    olga = operator()
    expect olga.patch("/policy", `{"max_bumps":2}`).status() == 200
    (optics, ions) = (add_partner(olga, "north", "optics"), add_partner(olga, "south", "ions"))
    _ = optics.ask_for_hours(2, 0, 20)
    held = optics.ask(60, march(21, "09:00"), march(22, "09:00"))
    statuses = [9, 10, 11].map(hour => ions.ask_for_hours(21, hour, hour + 1).text_at("status"))
    expect statuses == ["booked", "waiting", "booked"] and optics.latest(held).int_at("bumps") == 1

    // The other bump is for its own institution.
    lasers = add_lab(olga, "north", "lasers", shares: 100)
    statuses_within =
      [10, 12].map(hour => lasers.ask_for_hours(21, hour, hour + 1).text_at("status"))
    expect statuses_within == ["booked", "waiting"] and optics.latest(held).int_at("bumps") == 2
  })
}

test "a team that's split off wins nothing from other institutions" with scenarios {
  with_server(() => {
    olga = operator()
    (optics, ions) = (add_partner(olga, "north", "optics"), add_partner(olga, "south", "ions"))
    _ = optics.ask_for_hours(2, 0, 10)
    _ = optics.ask_for_hours(20, 9, 10)
    _ = ions.ask_for_hours(21, 0, 10)
    fresh = add_lab(olga, "north", "fresh", shares: 1_000_000)
    expect fresh.ask_for_hours(21, 9, 10).text_at("status") == "waiting"

    // Inside its own institution, it does rank first.
    expect fresh.ask_for_hours(20, 9, 10).text_at("status") == "booked"
    expect optics.notices().text_at("items.0.reason.by") == "fresh"
  })
}

test "a waiting request can try again when standings have changed" with scenarios {
  with_server(() => {
    olga = operator()
    (optics, ions) = (add_partner(olga, "north", "optics"), add_partner(olga, "south", "ions"))
    held = optics.ask_for_hours(21, 9, 10)
    wanted = ions.ask_for_hours(21, 9, 10)
    expect ions.retry(wanted).text_at("status") == "waiting"

    expect olga.put("/institutions/south", shares_body(2)).status() == 200
    expect optics.retry(wanted).status() == 403
    expect ions.retry(wanted).text_at("status") == "booked"
    expect ions.retry(wanted).text_at("error") == "not_waiting"
    expect optics.latest(held).text_at("status") == "waiting"
  })
}

test "when two challenge one booking at once, it's bumped once" with scenarios {
  with_server(() => {
    olga = operator()
    optics = add_partner(olga, "north", "optics")
    rivals = [add_partner(olga, "south", "ions"), add_partner(olga, "west", "traps")]
    _ = optics.ask_for_hours(2, 0, 10)
    held = optics.ask_for_hours(21, 9, 10)
    replies = simulate(only: [], () => tasks.map_index(2, i => rivals[i].ask_for_hours(21, 9, 10)))
    expect replies.count(reply => reply.text_at("status") == "booked") == 1
    expect optics.latest(held).int_at("bumps") == 1
  })
}

test "whatever fails, a displacement is saved whole, and a retry doesn't repeat it" with scenarios {
  with_server(() => {
    olga = operator()
    (optics, ions) = (add_partner(olga, "north", "optics"), add_partner(olga, "south", "ions"))
    _ = optics.ask_for_hours(2, 0, 10)
    held = optics.ask(60, march(21, "09:00"), march(22, "09:00"))
    keyed = Lab { ..ions, client: ions.client.with_header("idempotency-key", "once") }
    first = simulate(() => keyed.ask_for_hours(21, 9, 10))

    saved = ions.client.get("{ions.path}/sessions").int_at("items.size")
    if first.end is :status(201) { expect saved == 1 }
    expect optics.latest(held).int_at("bumps") == saved

    expect keyed.ask_for_hours(21, 9, 10).text_at("status") == "booked"
    expect ions.client.get(ions.path).int_at("team.booked_minutes") == 60
    expect optics.latest(held).int_at("bumps") == 1
    expect optics.notices().int_at("items.size") == 2
  })
}
