// Who may cancel a session, and what that costs. waiting_list.tests has who gets the freed time.
import tasks
import server/scenarios { Reply, day, kill, move_clock, start }
import ./scenes {
  Lab, add_lab, add_partner, add_strong_rival, correct_outage, log_in, march, operator,
  record_outage, record_outage_between, set_warning, sign_up, wait_for_freed_hours, with_server,
  withdraw_outage,
}

// ## Who may cancel, and who is told

test "only its own team cancels a session, and only before it starts" with scenarios {
  with_server(() => {
    olga = operator()
    optics = add_partner(olga, "north", "optics")
    session = optics.ask_for_hours(1, 10, 11)
    expect add_lab(olga, "north", "lasers").cancel(session).status() == 403
    expect Lab { ..optics, client: olga }.cancel(session).status() == 403
    move_clock(1h)
    expect optics.cancel(session).text_at("error") == "not_open"
  })
}

test "a session that's canceled twice at once frees its time once" with scenarios {
  with_server(() => {
    optics = add_partner(operator(), "north", "optics")
    asked = [0, 1, 2].map(_ => optics.ask_for_hours(2, 9, 10))
    statuses = simulate(only: [], () => tasks.map_index(2, _ => optics.cancel(asked[0]).status()))
    expect statuses.has(200) and statuses.has(409)
    expect asked.map(each => optics.latest(each).text_at("status"))
      == ["canceled", "booked", "waiting"]
    expect optics.notices().int_at("items.size") == 2
    expect optics.notices().text_at("items.1.kind") == "canceled"
  })
}

test "a team is told who canceled its booking, even if they've left since" with scenarios {
  with_server(() => {
    (olga, ann) = (operator(), sign_up("ann"))
    optics = add_partner(olga, "north", "optics")
    expect olga.put("/institutions/north/managers/ann", "").status() == 204
    held = optics.ask_for_hours(21, 9, 10)
    expect ann.put("{optics.path}/researchers/ann", "").status() == 204
    expect Lab { ..optics, client: ann }.cancel(held).status() == 200
    expect ann.delete("{optics.path}/researchers/ann").status() == 204

    notices = optics.notices()
    expect notices.int_at("items.size") == 1 and notices.text_at("items.0.kind") == "canceled"
    expect notices.text_at("items.0.session") == held.text_at("id")
    expect notices.text_at("items.0.by") == "ann"
    expect notices.json_at("items.0.slot") == held.json_at("slot")
  })
}

test "canceling a waiting request gives a notice with no slot, and a refusal gives none"
    with scenarios {
  with_server(() => {
    olga = operator()
    optics = add_partner(olga, "north", "optics")
    (held, wanted) = (optics.ask_for_hours(1, 10, 11), optics.ask_for_hours(1, 10, 11))
    expect Lab { ..optics, client: olga }.cancel(wanted).status() == 403
    expect optics.cancel(wanted).status() == 200 and optics.cancel(wanted).status() == 409
    move_clock(1h)
    expect optics.cancel(held).status() == 409

    notices = optics.notices()
    expect notices.int_at("items.size") == 1 and notices.text_at("items.0.by") == "optics"
    expect not notices.contains(`"slot"`)
  })
}

// ## Charges for canceling late

fn cost_of_canceling(lab: Lab, session: Reply) -> Int {
  lab.cancel(session).int_at("charged_minutes")
}

test "a late cancellation leaves half of the use, once, and that outlasts a restart"
    with scenarios {
  with_server(() => {
    optics = add_partner(operator(), "north", "optics")
    held = optics.ask_for_hours(2, 10, 12)
    expect held.int_at("charged_minutes") == 0
    canceled = optics.cancel(held)
    expect canceled.status() == 200 and canceled.text_at("status") == "canceled"
    expect canceled.json_at("slot") == "null" and canceled.int_at("charged_minutes") == 60

    for is_restarted in [false, true] {
      if is_restarted {
        kill()
        start([])
      }

      expect optics.cancel(held).status() == 409 and optics.latest(held).body == canceled.body
      expect optics.client.get(optics.path).int_at("team.booked_minutes") == 60
      expect optics.institution_minutes() == 60
      expect optics.client.get("/calendar").int_at("items.size") == 0
      expect optics.notices().int_at("items.size") == 1
    }

    expect cost_of_canceling(optics, optics.ask(5, march(2, "10:00"), march(2, "10:05"))) == 2
  })
}

test "only a booking that's protected is charged" with scenarios {
  (from, to, charge) = each(("09:00", "10:00", 30), ("09:01", "10:01", 0))
  with_server(() => {
    olga = operator()
    (optics, ions) = (add_partner(olga, "north", "optics"), add_partner(olga, "south", "ions"))
    held = optics.ask(60, march(3, from), march(3, to))
    wanted = ions.ask(60, march(3, from), march(3, to))
    expect wanted.text_at("status") == "waiting" and cost_of_canceling(ions, wanted) == 0
    expect cost_of_canceling(optics, held) == charge
    expect optics.institution_minutes() == charge and ions.institution_minutes() == 0
  })
}

test "a charge counts on the day that the session would have started, and then fades"
    with scenarios {
  with_server(() => {
    optics = add_partner(operator(), "north", "optics")
    held = optics.ask(120, march(2, "23:00"), march(3, "01:00"))
    _ = optics.cancel(held)
    move_clock(38h + 59m)
    before_midnight = optics.client.get(optics.path)
    expect before_midnight.int_at("institution.booked_minutes") == 60
    expect before_midnight.int_at("institution.recent_minutes") == 0

    move_clock(day * 14)
    later = Lab { ..optics, client: log_in("optics") }
    expect later.client.get(later.path).int_at("institution.recent_minutes") == 30
    expect later.institution_minutes() == 0 and later.charged(held) == 60
  })
}

test "a charge counts when its own time is handed out, and stays whoever gets that" with scenarios {
  (south_minutes, until, winner, north_minutes) =
    each((40, "09:40", "south", 60), (80, "10:20", "north", 180))

  with_server(() => {
    olga = operator()
    (optics, ions) = (add_partner(olga, "north", "optics"), add_partner(olga, "south", "ions"))
    _ = ions.ask(south_minutes, march(21, "09:00"), march(21, until))
    held = optics.ask_for_hours(2, 10, 12)
    for lab in [optics, ions] {
      expect lab.ask_for_hours(2, 10, 12).text_at("status") == "waiting"
    }

    expect cost_of_canceling(optics, held) == 60
    expect olga.get("/calendar").text_at("items.0.institution") == winner
    expect optics.institution_minutes() == north_minutes
  })
}

test "a new protected period doesn't change which cancellations were late" with scenarios {
  with_server(() => {
    olga = operator()
    optics = add_partner(olga, "north", "optics")
    early = optics.ask_for_hours(4, 9, 11)
    expect cost_of_canceling(optics, early) == 0
    expect olga.patch("/policy", `{"protected_hours":96}`).status() == 200
    expect optics.charged(early) == 0

    late = optics.ask_for_hours(4, 9, 11)
    expect cost_of_canceling(optics, late) == 60
    expect olga.patch("/policy", `{"protected_hours":48}`).status() == 200
    expect optics.charged(late) == 60 and optics.institution_minutes() == 60
  })
}

test "a charge can cost a team a distant booking" with scenarios {
  with_server(() => {
    olga = operator()
    (optics, ions) = (add_partner(olga, "north", "optics"), add_partner(olga, "south", "ions"))
    _ = optics.ask_for_hours(21, 9, 10)
    wanted = ions.ask_for_hours(21, 9, 10)
    expect wanted.text_at("status") == "waiting"
    _ = optics.cancel(optics.ask_for_hours(2, 10, 12))
    expect ions.retry(wanted).text_at("status") == "booked"
    expect optics.notices().json_at("items.0.reason")
      == `{"compared":"institutions","by":"south",`
        + `"your_minutes_per_share":120,"their_minutes_per_share":60,"needed_percent":139}`
  })
}

test "time that's canceled a minute before it starts can be booked at once" with scenarios {
  with_server(() => {
    olga = operator()
    (optics, ions) = (add_partner(olga, "north", "optics"), add_partner(olga, "south", "ions"))
    held = optics.ask(1_440, march(1, "09:01"), march(2, "09:01"))
    expect cost_of_canceling(optics, held) == 720
    expect ions.ask(1_440, march(1, "09:01"), march(2, "09:01")).text_at("status") == "booked"
  })
}

test "a booking from the waiting list is charged after the warning, on its slot's day"
    with scenarios {
  with_server(() => {
    olga = operator()
    (optics, ions) = (add_partner(olga, "north", "optics"), add_partner(olga, "south", "ions"))
    _ = ions.ask(120, march(1, "22:00"), march(2, "00:00"))
    in_the_way = ions.ask_for_hours(2, 0, 1)
    wanted = optics.ask(60, march(1, "22:00"), march(2, "01:00"))
    _ = ions.cancel(in_the_way)
    move_clock(12h)
    expect cost_of_canceling(optics, wanted) == 30
    move_clock(12h)
    expect optics.institution_minutes() == 30
  })
}

test "lost minutes aren't charged, and a make-up is charged like any other session" with scenarios {
  with_server(() => {
    olga = operator()
    optics = add_partner(olga, "north", "optics")
    lost = optics.ask_for_hours(2, 10, 12)
    _ = record_outage(olga, 2, "10:00", "11:15")
    expect cost_of_canceling(optics, optics.make_up_hour(lost, 21, 9)) == 0
    expect cost_of_canceling(optics, optics.make_up_hour(lost, 2, 15)) == 30
    expect optics.owed(lost) == 75
    expect cost_of_canceling(optics, lost) == 22 and optics.institution_minutes() == 52
  })
}

test "an outage that's recorded afterward isn't charged either, until it's withdrawn"
    with scenarios {
  with_server(() => {
    olga = operator()
    optics = add_partner(olga, "north", "optics")
    held = optics.ask_for_hours(1, 10, 12)
    expect cost_of_canceling(optics, held) == 60
    move_clock(4h)
    outage = record_outage(olga, 1, "09:00", "13:00")
    expect optics.charged(held) == 0 and optics.institution_minutes() == 0

    correct_outage(olga, outage, 1, "11:59", "13:00")
    expect optics.charged(held) == 59 and optics.institution_minutes() == 59
    expect optics.latest(held).int_at("lost_minutes") == 0 and optics.owed(held) == 0

    withdraw_outage(olga, outage)
    expect optics.charged(held) == 60 and optics.institution_minutes() == 60
    expect optics.notices().int_at("items.size") == 1
  })
}

test "correcting or withdrawing the outage that a team canceled for doesn't raise its charge"
    with scenarios {
  with_server(() => {
    olga = operator()
    optics = add_partner(olga, "north", "optics")
    held = optics.ask_for_hours(2, 10, 12)
    outage = record_outage(olga, 2, "10:00", "11:00")
    expect cost_of_canceling(optics, held) == 30
    correct_outage(olga, outage, 2, "10:00", "10:10")
    expect optics.charged(held) == 30
    withdraw_outage(olga, outage)
    expect optics.charged(held) == 30 and optics.institution_minutes() == 30
  })
}

test "a correction lowers a charge before the time that it frees is handed out" with scenarios {
  with_server(() => {
    olga = operator()
    (optics, ions) = (add_partner(olga, "north", "optics"), add_partner(olga, "south", "ions"))
    _ = ions.ask(40, march(21, "09:00"), march(21, "09:40"))
    _ = optics.cancel(optics.ask_for_hours(2, 10, 12))
    outage = record_outage(olga, 5, "09:00", "10:00")
    (older, newer) = (ions.ask_for_hours(5, 9, 10), optics.ask_for_hours(5, 9, 10))
    correct_outage(olga, outage, 2, "10:00", "11:00")
    expect optics.latest(newer).text_at("status") == "booked"
    expect ions.latest(older).text_at("status") == "waiting"
  })
}

test "a session that's canceled late twice at once is charged once" with scenarios {
  with_server(() => {
    optics = add_partner(operator(), "north", "optics")
    held = optics.ask_for_hours(2, 10, 12)
    statuses = simulate(only: [], () => tasks.map_index(2, _ => optics.cancel(held).status()))
    expect statuses.sorted() == [200, 409] and optics.institution_minutes() == 60
  })
}

test "whatever fails, a cancellation and its charge are saved together" with scenarios {
  with_server(() => {
    optics = add_partner(operator(), "north", "optics")
    held = optics.ask_for_hours(2, 10, 12)
    reply = simulate(() => optics.cancel(held))
    is_canceled = optics.latest(held).text_at("status") == "canceled"
    if reply.end is :status(200) { expect is_canceled }
    expect (optics.charged(held), optics.institution_minutes())
      == if is_canceled { (60, 60) } else { (0, 120) }
  })
}

// ## Declining a time that the service chose

test "declining a move is free, even after a restart" with scenarios {
  with_server(() => {
    olga = operator()
    optics = add_partner(olga, "north", "optics")
    repair = record_outage_between(olga, march(1, "09:00"), march(21, "09:00"))
    held = optics.ask(600, march(1, "09:00"), march(22, "00:00"))
    expect held.text_at("slot.start") == march(21, "09:00")
    withdraw_outage(olga, repair)
    _ = record_outage(olga, 21, "09:05", "09:06")
    expect optics.start_of(held) == march(1, "21:00")

    kill()
    start([])
    move_clock(11h + 59m)
    expect cost_of_canceling(optics, held) == 0 and optics.institution_minutes() == 0
  })
}

test "declining a booking from the waiting list is free, by the warning at that moment"
    with scenarios {
  (delay, warning, charge) =
    each((11h + 59m, 12, 0), (12h, 12, 60), (11h + 59m, 11, 60), (12h, 13, 0), (0s, 0, 60))

  with_server(() => {
    olga = operator()
    move_clock(30s)  // The count starts at the whole minute.
    (optics, wanted) = wait_for_freed_hours(olga, 2, 10, 12)
    expect optics.latest(wanted).text_at("status") == "booked"
    move_clock(delay - 20s)
    set_warning(olga, warning)
    expect cost_of_canceling(optics, wanted) == charge

    // Neither a new warning nor an outage that comes and goes changes that.
    set_warning(olga, 0)
    withdraw_outage(olga, record_outage(olga, 2, "10:00", "11:00"))
    expect optics.charged(wanted) == charge and optics.institution_minutes() == charge
  })
}

test "a slot that a team takes by its own retry is charged" with scenarios {
  with_server(() => {
    (optics, wanted) = wait_for_freed_hours(operator(), 1, 12, 14)
    expect optics.latest(wanted).text_at("status") == "waiting"
    expect optics.retry(wanted).text_at("status") == "booked"
    expect cost_of_canceling(optics, wanted) == 60
  })
}

test "each new slot from the service starts the count again" with scenarios {
  with_server(() => {
    olga = operator()
    optics = add_partner(olga, "north", "optics")
    held = optics.ask(60, march(4, "00:00"), march(4, "06:00"))
    _ = record_outage(olga, 4, "00:00", "01:00")
    move_clock(10h)
    _ = record_outage(olga, 4, "01:00", "02:00")
    move_clock(11h)
    expect optics.start_of(held) == march(4, "02:00")
    expect optics.latest(held).json_at("is_protected") == "true"
    expect cost_of_canceling(optics, held) == 0
  })
}

test "a bumped team may decline its new time, unless it took that by a retry" with scenarios {
  (is_retried, charge) = each((false, 0), (true, 30))
  with_server(() => {
    olga = operator()
    optics = add_partner(olga, "north", "optics")
    ions = add_strong_rival(olga)
    held = optics.ask(60, march(4, "00:00"), march(4, "02:00"))
    _ = ions.ask_for_hours(4, 0, 1)
    expect optics.start_of(held) == march(4, "01:00")
    set_warning(olga, 168)
    if is_retried {
      _ = ions.cancel(ions.ask_for_hours(4, 1, 2))
      expect optics.retry(held).text_at("slot.start") == march(4, "01:00")
    }

    move_clock(24h)
    expect cost_of_canceling(optics, held) == charge
  })
}

// README.md lists this among the known limits.
test "a team's next request may decline the slot that its last one declined" with scenarios {
  with_server(() => {
    optics = add_partner(operator(), "north", "optics")
    for request in List.filled_by(5, _ => optics.ask_for_hours(3, 10, 12)) {
      expect optics.start_of(request) == march(3, "10:00")
      expect cost_of_canceling(optics, request) == 0
      move_clock(11h + 59m)
    }
  })
}
