// Displacement, as the teams see it. displacement.tests has the arithmetic.
import tasks
import server/scenarios { TestClient, day, move_clock }
import ./scenes {
  Lab, add_institution, add_lab, add_partner, add_strong_rival, march, operator, record_outage,
  shares_body, with_server,
}

// ## Who may bump whom

test "an underserved team takes a distant booking, whose team is moved and told why"
    with scenarios {
  with_server(() => {
    olga = operator()
    (optics, ions) = (add_partner(olga, "north", "optics"), add_partner(olga, "south", "ions"))
    _ = optics.ask_for_hours(2, 0, 10)
    held = optics.ask(60, march(21, "09:00"), march(25, "09:00"))
    expect ions.ask_for_hours(21, 9, 10).text_at("status") == "booked"

    moved = optics.latest(held)
    expect moved.text_at("slot.start") == march(21, "10:00") and moved.int_at("bumps") == 1
    notices = optics.notices()
    expect notices.text_at("items.0.kind") == "booked"
    expect notices.text_at("items.1.session") == held.text_at("id")
    expect notices.text_at("items.1.slot.start") == march(21, "09:00")
    expect notices.json_at("items.1.reason")
      == `{"compared":"institutions","by":"south",`
        + `"your_minutes_per_share":660,"their_minutes_per_share":60,"needed_percent":139}`
    expect Lab { ..optics, client: ions.client }.notices().status() == 403
  })
}

test "a booking is safe once it's in the protected period" with scenarios {
  with_server(() => {
    olga = operator()
    (optics, ions) = (add_partner(olga, "north", "optics"), add_partner(olga, "south", "ions"))
    _ = optics.ask_for_hours(9, 0, 20)
    held = optics.ask_for_hours(4, 9, 10)
    expect held.json_at("is_protected") == "false"
    move_clock(day)
    expect optics.latest(held).json_at("is_protected") == "true"
    expect ions.ask_for_hours(4, 9, 10).text_at("status") == "waiting"
  })
}

test "a waiting request can try again when standings have changed" with scenarios {
  with_server(() => {
    olga = operator()
    (optics, ions) = (add_partner(olga, "north", "optics"), add_partner(olga, "south", "ions"))
    held = optics.ask_for_hours(21, 9, 10)
    wanted = ions.ask_for_hours(21, 9, 10)
    expect ions.retry(wanted).text_at("status") == "waiting"

    expect olga.put("/institutions/south", shares_body(2)).status() == 200
    expect optics.retry(wanted).status() == 403
    expect ions.retry(wanted).text_at("status") == "booked"
    expect ions.retry(wanted).text_at("error") == "not_waiting"
    expect optics.latest(held).text_at("status") == "waiting"
  })
}

test "a new team wins nothing from other institutions, whether it's added or split off"
    with scenarios {
  is_split = each(false, true)
  with_server(() => {
    olga = operator()
    (optics, ions) = (add_partner(olga, "north", "optics"), add_partner(olga, "south", "ions"))
    _ = optics.ask_for_hours(2, 0, 10)
    _ = optics.ask_for_hours(20, 9, 10)
    _ = ions.ask_for_hours(21, 0, 10)
    fresh = if is_split {
      optics.split_off(olga, "fresh")
    } else {
      add_lab(olga, "north", "fresh", shares: 1_000_000)
    }

    expect fresh.ask_for_hours(21, 9, 10).text_at("status") == "waiting"

    // Inside its own institution, it does rank first.
    expect fresh.ask_for_hours(20, 9, 10).text_at("status") == "booked"
    expect optics.notices().text_at("items.0.reason.by") == "fresh"
  })
}

test "a team that's split off starts with no people and no use, and can bump the original"
    with scenarios {
  with_server(() => {
    olga = operator()
    add_institution(olga, "north", 1)
    optics = add_lab(olga, "north", "optics", shares: 4)
    _ = optics.ask_for_hours(21, 9, 10)
    expect olga.post("{optics.path}/split", `{"name":"lasers","shares":3}`).status() == 201
    lasers = Lab { ..optics, path: "/institutions/north/teams/lasers" }
    expect olga.get("{lasers.path}/researchers").json_at("people") == "[]"
    expect olga.get(lasers.path).int_at("team.booked_minutes") == 0
    expect lasers.ask_for_hours(21, 9, 10).status() == 403

    expect olga.put("{lasers.path}/researchers/optics", "").status() == 204
    expect lasers.ask_for_hours(21, 9, 10).text_at("status") == "booked"
    notices = optics.notices()
    expect notices.text_at("items.0.reason.compared") == "teams"
    expect notices.text_at("items.0.reason.by") == "lasers"
    expect notices.text_at("items.0.message")
      == "Displaced by lasers. Counting this time, your team had 60 minutes of use per share, and"
        + " theirs had 20. This far ahead, a booking gives way at 139% of the other's use."
  })
}

// ## How often a request may be bumped

test "a request is bumped no more than the set number of times" with scenarios {
  with_server(() => {
    olga = operator()
    expect olga.patch("/policy", `{"max_bumps":2}`).status() == 200
    (optics, ions) = (add_partner(olga, "north", "optics"), add_partner(olga, "south", "ions"))
    _ = optics.ask_for_hours(2, 0, 20)
    held = optics.ask(60, march(21, "09:00"), march(22, "09:00"))
    statuses = [9, 10, 11].map(hour => ions.ask_for_hours(21, hour, hour + 1).text_at("status"))
    expect statuses == ["booked", "waiting", "booked"] and optics.latest(held).int_at("bumps") == 1

    // The other bump is for its own institution.
    lasers = add_lab(olga, "north", "lasers", shares: 100)
    statuses_within =
      [10, 12].map(hour => lasers.ask_for_hours(21, hour, hour + 1).text_at("status"))
    expect statuses_within == ["booked", "waiting"] and optics.latest(held).int_at("bumps") == 2
  })
}

// North has one share, and south has 100.
data Labs { optics: Lab, half: Lab, ions: Lab }

fn set_up(olga: TestClient, is_split: Bool = true) -> Labs {
  optics = add_partner(olga, "north", "optics")
  Labs { optics, half: optics.second_team(olga, is_split), ions: add_strong_rival(olga) }
}

test "a split team can't use up the bumps that are for other institutions" with scenarios {
  is_split = each(false, true)
  with_server(() => {
    Labs { optics, half, ions } = set_up(operator(), is_split)
    held = optics.ask(60, march(21, "09:00"), march(21, "12:00"))
    expect held.text_at("slot.start") == march(21, "09:00")
    first = half.ask_for_hours(21, 9, 10)
    if is_split { expect optics.start_of(held) == march(21, "10:00") }

    second = half.ask_for_hours(21, 10, 11)
    if is_split { expect second.text_at("status") == "waiting" }
    expect half.cancel(second).status() == 200 and half.cancel(first).status() == 200

    for hour in [11, 9, 10] {
      expect ions.ask_for_hours(21, hour, hour + 1).text_at("status") == "booked"
    }

    lost = optics.latest(held)
    expect lost.text_at("status") == "waiting" and lost.int_at("bumps") == 2
    expect optics.institution_minutes() == 0
  })
}

test "other institutions can't use the bump that's for a request's own" with scenarios {
  with_server(() => {
    Labs { optics, half, ions } = set_up(operator())
    held = optics.ask(60, march(21, "09:00"), march(21, "13:00"))
    statuses = [9, 10, 11].map(hour => ions.ask_for_hours(21, hour, hour + 1).text_at("status"))
    expect statuses == ["booked", "booked", "waiting"]

    expect half.ask_for_hours(21, 11, 12).text_at("status") == "booked"
    moved = optics.latest(held)
    expect moved.text_at("slot.start") == march(21, "12:00") and moved.int_at("bumps") == 3
  })
}

test "if a request may be bumped once, that's for other institutions" with scenarios {
  with_server(() => {
    olga = operator()
    expect olga.patch("/policy", `{"max_bumps":1}`).status() == 200
    Labs { optics, half, ions } = set_up(olga)
    held = optics.ask(60, march(21, "09:00"), march(21, "13:00"))
    expect half.ask_for_hours(21, 9, 10).text_at("status") == "waiting"
    expect ions.ask_for_hours(21, 9, 10).text_at("status") == "booked"
    expect optics.latest(held).int_at("bumps") == 1
  })
}

test "no bump takes the total over a limit that has been lowered" with scenarios {
  with_server(() => {
    olga = operator()
    Labs { optics, half, ions } = set_up(olga)
    held = optics.ask(60, march(21, "09:00"), march(21, "13:00"))
    expect half.ask_for_hours(21, 9, 10).text_at("status") == "booked"
    expect olga.patch("/policy", `{"max_bumps":1}`).status() == 200
    expect ions.ask_for_hours(21, 10, 11).text_at("status") == "waiting"
    expect optics.latest(held).int_at("bumps") == 1
  })
}

test "a bump counts even if the winner cancels, which costs it nothing" with scenarios {
  with_server(() => {
    olga = operator()
    add_institution(olga, "west", 100)
    (optics, ally) = (add_partner(olga, "north", "optics"), add_strong_rival(olga))
    held = optics.ask_for_hours(21, 9, 19)
    for _ in 0..2 { _ = ally.cancel(ally.ask_for_hours(21, 9, 10)) }
    expect optics.latest(held).int_at("bumps") == 2 and ally.institution_minutes() == 0
    expect add_lab(olga, "west", "traps").ask_for_hours(21, 9, 10).text_at("status") == "waiting"
  })
}

// ## The minutes that a challenger is judged on

// The holder's minutes per share, the challenger's and the margin, from the team's latest notice.
fn Lab.figures(self) -> [Int; 3] {
  notices = @notices()
  [
    notices.int_at("items.0.reason.your_minutes_per_share"),
    notices.int_at("items.0.reason.their_minutes_per_share"),
    notices.int_at("items.0.reason.needed_percent"),
  ]
}

test "five minutes are judged as the ten hours that they would displace" with scenarios {
  with_server(() => {
    olga = operator()
    (optics, ions) = (add_partner(olga, "north", "optics"), add_partner(olga, "south", "ions"))
    held = optics.ask_for_hours(21, 9, 19)
    expect ions.ask(595, march(21, "09:05"), march(21, "19:00")).text_at("status") == "waiting"
    short = ions.ask(5, march(21, "09:00"), march(21, "09:05"))
    expect short.text_at("status") == "waiting"

    expect olga.put("/institutions/south", shares_body(2)).status() == 200
    expect ions.retry(short).text_at("status") == "booked"
    expect optics.latest(held).text_at("status") == "waiting"
    expect optics.figures() == [600, 300, 139]
  })
}

test "a challenger is judged on all that it displaces, whoever holds it" with scenarios {
  with_server(() => {
    olga = operator()
    holders = [add_partner(olga, "north", "optics"), add_partner(olga, "west", "traps")]
    add_institution(olga, "south", 2)
    ions = add_lab(olga, "south", "ions")
    _ = [holders[0].ask_for_hours(21, 9, 14), holders[1].ask_for_hours(21, 14, 19)]
    short = ions.ask(10, march(21, "13:55"), march(21, "14:05"))
    expect short.text_at("status") == "waiting"

    expect olga.put("/institutions/south", shares_body(3)).status() == 200
    expect ions.retry(short).text_at("status") == "booked"
    expect holders[0].figures() == [300, 200, 139] and holders[1].figures() == [300, 200, 138]
    expect ions.institution_minutes() == 10
  })
}

test "a challenger isn't judged on displaced minutes that are in an outage" with scenarios {
  with_server(() => {
    olga = operator()
    (optics, ions) = (add_partner(olga, "north", "optics"), add_partner(olga, "south", "ions"))
    _ = [optics.ask_for_hours(2, 0, 1), optics.ask_for_hours(21, 9, 19)]
    _ = record_outage(olga, 21, "11:00", "19:00")
    expect ions.ask(5, march(21, "09:00"), march(21, "09:05")).text_at("status") == "booked"
    expect optics.figures() == [180, 120, 139]
  })
}

// ## Races and faults

test "when two challenge one booking at once, it's bumped once" with scenarios {
  with_server(() => {
    olga = operator()
    optics = add_partner(olga, "north", "optics")
    rivals = [add_partner(olga, "south", "ions"), add_partner(olga, "west", "traps")]
    _ = optics.ask_for_hours(2, 0, 10)
    held = optics.ask_for_hours(21, 9, 10)
    replies = simulate(only: [], () => tasks.map_index(2, i => rivals[i].ask_for_hours(21, 9, 10)))
    expect replies.count(reply => reply.text_at("status") == "booked") == 1
    expect optics.latest(held).int_at("bumps") == 1
  })
}

test "whatever fails, a displacement is saved whole, and a retry doesn't repeat it" with scenarios {
  with_server(() => {
    olga = operator()
    (optics, ions) = (add_partner(olga, "north", "optics"), add_partner(olga, "south", "ions"))
    _ = optics.ask_for_hours(2, 0, 10)
    held = optics.ask(60, march(21, "09:00"), march(22, "09:00"))
    keyed = Lab { ..ions, client: ions.client.with_header("idempotency-key", "once") }
    first = simulate(() => keyed.ask_for_hours(21, 9, 10))

    saved = ions.client.get("{ions.path}/sessions").int_at("items.size")
    if first.end is :status(201) { expect saved == 1 }
    expect optics.latest(held).int_at("bumps") == saved

    expect keyed.ask_for_hours(21, 9, 10).text_at("status") == "booked"
    expect ions.client.get(ions.path).int_at("team.booked_minutes") == 60
    expect optics.latest(held).int_at("bumps") == 1
    expect optics.notices().int_at("items.size") == 2
  })
}
