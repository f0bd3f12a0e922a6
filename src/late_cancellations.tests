// What it costs a team to cancel inside the protected period.
import tasks
import server/scenarios { day, kill, move_clock, start }
import ./scenes {
  Lab, add_partner, correct_outage, log_in, march, operator, record_outage, with_server,
  withdraw_outage,
}

fn cost_of_canceling(lab: Lab, session: scenarios.Reply) -> Int {
  lab.cancel(session).int_at("charged_minutes")
}

test "a late cancellation leaves half of the use, once, and that outlasts a restart"
    with scenarios {
  with_server(() => {
    optics = add_partner(operator(), "north", "optics")
    held = optics.ask_for_hours(2, 10, 12)
    expect held.int_at("charged_minutes") == 0
    canceled = optics.cancel(held)
    expect canceled.status() == 200 and canceled.text_at("status") == "canceled"
    expect canceled.json_at("slot") == "null" and canceled.int_at("charged_minutes") == 60

    for is_restarted in [false, true] {
      if is_restarted {
        kill()
        start([])
      }

      expect optics.cancel(held).status() == 409 and optics.latest(held).body == canceled.body
      expect optics.client.get(optics.path).int_at("team.booked_minutes") == 60
      expect optics.institution_minutes() == 60
      expect optics.client.get("/calendar").int_at("items.size") == 0
      expect optics.notices().int_at("items.size") == 1
    }

    expect cost_of_canceling(optics, optics.ask(5, march(2, "10:00"), march(2, "10:05"))) == 2
  })
}

test "only a booking that's protected is charged" with scenarios {
  (from, to, charge) = each(("09:00", "10:00", 30), ("09:01", "10:01", 0))
  with_server(() => {
    olga = operator()
    (optics, ions) = (add_partner(olga, "north", "optics"), add_partner(olga, "south", "ions"))
    held = optics.ask(60, march(3, from), march(3, to))
    wanted = ions.ask(60, march(3, from), march(3, to))
    expect wanted.text_at("status") == "waiting" and cost_of_canceling(ions, wanted) == 0
    expect cost_of_canceling(optics, held) == charge
    expect optics.institution_minutes() == charge and ions.institution_minutes() == 0
  })
}

test "a charge counts on the day that the session would have started, and then fades"
    with scenarios {
  with_server(() => {
    optics = add_partner(operator(), "north", "optics")
    held = optics.ask(120, march(2, "23:00"), march(3, "01:00"))
    _ = optics.cancel(held)
    move_clock(38h + 59m)
    before_midnight = optics.client.get(optics.path)
    expect before_midnight.int_at("institution.booked_minutes") == 60
    expect before_midnight.int_at("institution.recent_minutes") == 0

    move_clock(day * 14)
    later = Lab { ..optics, client: log_in("optics") }
    expect later.client.get(later.path).int_at("institution.recent_minutes") == 30
    expect later.institution_minutes() == 0 and later.charged(held) == 60
  })
}

test "a charge counts when its own time is handed out, and stays whoever gets that" with scenarios {
  (south_minutes, until, winner, north_minutes) =
    each((40, "09:40", "south", 60), (80, "10:20", "north", 180))

  with_server(() => {
    olga = operator()
    (optics, ions) = (add_partner(olga, "north", "optics"), add_partner(olga, "south", "ions"))
    _ = ions.ask(south_minutes, march(21, "09:00"), march(21, until))
    held = optics.ask_for_hours(2, 10, 12)
    for lab in [optics, ions] {
      expect lab.ask_for_hours(2, 10, 12).text_at("status") == "waiting"
    }

    expect cost_of_canceling(optics, held) == 60
    expect olga.get("/calendar").text_at("items.0.institution") == winner
    expect optics.institution_minutes() == north_minutes
  })
}

test "a new protected period doesn't change which cancellations were late" with scenarios {
  with_server(() => {
    olga = operator()
    optics = add_partner(olga, "north", "optics")
    early = optics.ask_for_hours(4, 9, 11)
    expect cost_of_canceling(optics, early) == 0
    expect olga.patch("/policy", `{"protected_hours":96}`).status() == 200
    expect optics.charged(early) == 0

    late = optics.ask_for_hours(4, 9, 11)
    expect cost_of_canceling(optics, late) == 60
    expect olga.patch("/policy", `{"protected_hours":48}`).status() == 200
    expect optics.charged(late) == 60 and optics.institution_minutes() == 60
  })
}

test "a charge can cost a team a distant booking" with scenarios {
  with_server(() => {
    olga = operator()
    (optics, ions) = (add_partner(olga, "north", "optics"), add_partner(olga, "south", "ions"))
    _ = optics.ask_for_hours(21, 9, 10)
    wanted = ions.ask_for_hours(21, 9, 10)
    expect wanted.text_at("status") == "waiting"
    _ = optics.cancel(optics.ask_for_hours(2, 10, 12))
    expect ions.retry(wanted).text_at("status") == "booked"
    expect optics.notices().json_at("items.0.reason")
      == `{"compared":"institutions","by":"south",`
        + `"your_minutes_per_share":120,"their_minutes_per_share":60,"needed_percent":139}`
  })
}

test "time that's canceled a minute before it starts can be booked at once" with scenarios {
  with_server(() => {
    olga = operator()
    (optics, ions) = (add_partner(olga, "north", "optics"), add_partner(olga, "south", "ions"))
    held = optics.ask(1_440, march(1, "09:01"), march(2, "09:01"))
    expect cost_of_canceling(optics, held) == 720
    expect ions.ask(1_440, march(1, "09:01"), march(2, "09:01")).text_at("status") == "booked"
  })
}

test "a booking from the waiting list is charged after the warning, on its slot's day"
    with scenarios {
  with_server(() => {
    olga = operator()
    (optics, ions) = (add_partner(olga, "north", "optics"), add_partner(olga, "south", "ions"))
    _ = ions.ask(120, march(1, "22:00"), march(2, "00:00"))
    in_the_way = ions.ask_for_hours(2, 0, 1)
    wanted = optics.ask(60, march(1, "22:00"), march(2, "01:00"))
    _ = ions.cancel(in_the_way)
    move_clock(12h)
    expect cost_of_canceling(optics, wanted) == 30
    move_clock(12h)
    expect optics.institution_minutes() == 30
  })
}

test "lost minutes aren't charged, and a make-up is charged like any other session" with scenarios {
  with_server(() => {
    olga = operator()
    optics = add_partner(olga, "north", "optics")
    lost = optics.ask_for_hours(2, 10, 12)
    _ = record_outage(olga, 2, "10:00", "11:15")
    expect cost_of_canceling(optics, optics.make_up_hour(lost, 21, 9)) == 0
    expect cost_of_canceling(optics, optics.make_up_hour(lost, 2, 15)) == 30
    expect optics.owed(lost) == 75
    expect cost_of_canceling(optics, lost) == 22 and optics.institution_minutes() == 52
  })
}

test "an outage that's recorded afterward isn't charged either, until it's withdrawn"
    with scenarios {
  with_server(() => {
    olga = operator()
    optics = add_partner(olga, "north", "optics")
    held = optics.ask_for_hours(1, 10, 12)
    expect cost_of_canceling(optics, held) == 60
    move_clock(4h)
    outage = record_outage(olga, 1, "09:00", "13:00")
    expect optics.charged(held) == 0 and optics.institution_minutes() == 0

    correct_outage(olga, outage, 1, "11:59", "13:00")
    expect optics.charged(held) == 59 and optics.institution_minutes() == 59
    expect optics.latest(held).int_at("lost_minutes") == 0 and optics.owed(held) == 0

    withdraw_outage(olga, outage)
    expect optics.charged(held) == 60 and optics.institution_minutes() == 60
    expect optics.notices().int_at("items.size") == 1
  })
}

test "correcting or withdrawing the outage that a team canceled for doesn't raise its charge"
    with scenarios {
  with_server(() => {
    olga = operator()
    optics = add_partner(olga, "north", "optics")
    held = optics.ask_for_hours(2, 10, 12)
    outage = record_outage(olga, 2, "10:00", "11:00")
    expect cost_of_canceling(optics, held) == 30
    correct_outage(olga, outage, 2, "10:00", "10:10")
    expect optics.charged(held) == 30
    withdraw_outage(olga, outage)
    expect optics.charged(held) == 30 and optics.institution_minutes() == 30
  })
}

test "a correction lowers a charge before the time that it frees is handed out" with scenarios {
  with_server(() => {
    olga = operator()
    (optics, ions) = (add_partner(olga, "north", "optics"), add_partner(olga, "south", "ions"))
    _ = ions.ask(40, march(21, "09:00"), march(21, "09:40"))
    _ = optics.cancel(optics.ask_for_hours(2, 10, 12))
    outage = record_outage(olga, 5, "09:00", "10:00")
    (older, newer) = (ions.ask_for_hours(5, 9, 10), optics.ask_for_hours(5, 9, 10))
    correct_outage(olga, outage, 2, "10:00", "11:00")
    expect optics.latest(newer).text_at("status") == "booked"
    expect ions.latest(older).text_at("status") == "waiting"
  })
}

test "a session that's canceled late twice at once is charged once" with scenarios {
  with_server(() => {
    optics = add_partner(operator(), "north", "optics")
    held = optics.ask_for_hours(2, 10, 12)
    statuses = simulate(only: [], () => tasks.map_index(2, _ => optics.cancel(held).status()))
    expect statuses.sorted() == [200, 409] and optics.institution_minutes() == 60
  })
}

test "whatever fails, a cancellation and its charge are saved together" with scenarios {
  with_server(() => {
    optics = add_partner(operator(), "north", "optics")
    held = optics.ask_for_hours(2, 10, 12)
    reply = simulate(() => optics.cancel(held))
    is_canceled = optics.latest(held).text_at("status") == "canceled"
    if reply.end is :status(200) { expect is_canceled }
    expect (optics.charged(held), optics.institution_minutes())
      == if is_canceled { (60, 60) } else { (0, 120) }
  })
}
