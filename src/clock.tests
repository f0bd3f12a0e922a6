// What happens when the machine's clock is set back.
import server/scenarios { kill, move_clock, start }
import ./scenes { add_partner, correct_outage, march, operator, record_outage, with_server }

test "setting the clock back reopens no session, even after a restart" with scenarios {
  is_restarted = each(false, true)
  with_server(() => {
    olga = operator()
    optics = add_partner(olga, "north", "optics")
    (lost, noon) = (optics.ask_for_hours(1, 10, 11), optics.ask_for_hours(1, 12, 13))
    _ = record_outage(olga, 1, "10:00", "11:00")
    expired = optics.make_up_hour(lost, 1, 12)
    move_clock(5h)
    expect optics.make_up_hour(lost, 1, 15).text_at("status") == "booked"

    move_clock(-3h)
    if is_restarted {
      kill()
      start([])
    }

    expect optics.latest(expired).text_at("status") == "expired" and optics.owed(lost) == 0
    expect optics.latest(noon).text_at("status") == "finished"
    expect optics.cancel(noon).status() == 409
    expect optics.ask(30, march(1, "00:00"), march(1, "18:00")).text_at("slot.start")
      == march(1, "14:01")
  })
}

test "a clock that's over 24 hours behind is followed" with scenarios {
  (jump, date) = each((24h, 2), (24h + 1m, 1))
  with_server(() => {
    olga = operator()
    (optics, ions) = (add_partner(olga, "north", "optics"), add_partner(olga, "south", "ions"))
    move_clock(jump)
    _ = optics.ask_for_hours(21, 9, 10)
    move_clock(-jump)
    first = ions.ask(60, march(1, "00:00"), march(4, "00:00"))
    expect first.text_at("slot.start") == march(date, "09:01")

    // That request is now the last change, so coming within 24 hours of the jump does nothing.
    move_clock(2m)
    expect ions.latest(first).text_at("status") == if date == 1 { "running" } else { "booked" }
  })
}

test "only a change to a session, an outage or the policy holds the present" with scenarios {
  with_server(() => {
    olga = operator()
    optics = add_partner(olga, "north", "optics")
    (noon, outage) = (optics.ask_for_hours(1, 12, 13), record_outage(olga, 2, "09:00", "10:00"))
    waiting = optics.ask_for_hours(2, 9, 10)
    move_clock(5h)
    _ = add_partner(operator(), "south", "ions")
    expect optics.retry(waiting).text_at("status") == "waiting"
      and optics.cancel(noon).status() == 409
    expect olga.patch("/policy", `{"max_bumps":3}`).status() == 200
    correct_outage(olga, outage, 2, "09:00", "10:00")
    move_clock(-3h)
    expect optics.latest(noon).text_at("status") == "booked"
  })
}
