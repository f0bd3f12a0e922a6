// A team may decline a time that the service chose, for free, until the warning has passed.
import server/scenarios { Reply, TestClient, kill, move_clock, start }
import ./scenes {
  add_partner, add_strong_rival, march, operator, record_outage, record_outage_between, set_warning,
  wait_for_freed_hours, with_server, withdraw_outage,
}

test "declining a move is free, even after a restart" with scenarios {
  with_server(() => {
    olga = operator()
    optics = add_partner(olga, "north", "optics")
    repair = record_outage_between(olga, march(1, "09:00"), march(21, "09:00"))
    held = optics.ask(600, march(1, "09:00"), march(22, "00:00"))
    expect held.text_at("slot.start") == march(21, "09:00")
    withdraw_outage(olga, repair)
    _ = record_outage(olga, 21, "09:05", "09:06")
    expect optics.start_of(held) == march(1, "21:00")

    kill()
    start([])
    move_clock(11h + 59m)
    expect optics.cancel(held).int_at("charged_minutes") == 0 and optics.institution_minutes() == 0
  })
}

test "declining a booking from the waiting list is free, by the warning at that moment"
    with scenarios {
  (delay, warning, charge) =
    each((11h + 59m, 12, 0), (12h, 12, 60), (11h + 59m, 11, 60), (12h, 13, 0), (0s, 0, 60))

  with_server(() => {
    olga = operator()
    move_clock(30s)  // The count starts at the whole minute.
    (optics, wanted) = wait_for_freed_hours(olga, 2, 10, 12)
    expect optics.latest(wanted).text_at("status") == "booked"
    move_clock(delay - 20s)
    set_warning(olga, warning)
    expect optics.cancel(wanted).int_at("charged_minutes") == charge

    // Neither a new warning nor an outage that comes and goes changes that.
    set_warning(olga, 0)
    withdraw_outage(olga, record_outage(olga, 2, "10:00", "11:00"))
    expect optics.charged(wanted) == charge and optics.institution_minutes() == charge
  })
}

test "a slot that a team takes by its own retry is charged" with scenarios {
  with_server(() => {
    (optics, wanted) = wait_for_freed_hours(operator(), 1, 12, 14)
    expect optics.latest(wanted).text_at("status") == "waiting"
    expect optics.retry(wanted).text_at("status") == "booked"
    expect optics.cancel(wanted).int_at("charged_minutes") == 60
  })
}

test "each new slot from the service starts the count again" with scenarios {
  with_server(() => {
    olga = operator()
    optics = add_partner(olga, "north", "optics")
    held = optics.ask(60, march(4, "00:00"), march(4, "06:00"))
    _ = record_outage(olga, 4, "00:00", "01:00")
    move_clock(10h)
    _ = record_outage(olga, 4, "01:00", "02:00")
    move_clock(11h)
    expect optics.start_of(held) == march(4, "02:00")
    expect optics.latest(held).json_at("is_protected") == "true"
    expect optics.cancel(held).int_at("charged_minutes") == 0
  })
}

test "a bumped team may decline its new time, unless it took that by a retry" with scenarios {
  (is_retried, charge) = each((false, 0), (true, 30))
  with_server(() => {
    olga = operator()
    optics = add_partner(olga, "north", "optics")
    ions = add_strong_rival(olga)
    held = optics.ask(60, march(4, "00:00"), march(4, "02:00"))
    _ = ions.ask_for_hours(4, 0, 1)
    expect optics.start_of(held) == march(4, "01:00")
    set_warning(olga, 168)
    if is_retried {
      _ = ions.cancel(ions.ask_for_hours(4, 1, 2))
      expect optics.retry(held).text_at("slot.start") == march(4, "01:00")
    }

    move_clock(24h)
    expect optics.cancel(held).int_at("charged_minutes") == charge
  })
}

// README.md lists this among the known limits.
test "a team's next request may decline the slot that its last one declined" with scenarios {
  with_server(() => {
    optics = add_partner(operator(), "north", "optics")
    for request in List.filled_by(5, _ => optics.ask_for_hours(3, 10, 12)) {
      expect optics.start_of(request) == march(3, "10:00")
      expect optics.cancel(request).int_at("charged_minutes") == 0
      move_clock(11h + 59m)
    }
  })
}
