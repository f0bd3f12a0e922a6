// How bookings are moved out of the way of an outage.
import server/scenarios
import ./scenes {
  add_partner, correct_outage, march, operator, record_outage, record_outage_between, with_server,
  withdraw_outage,
}

test "a booking is moved out of an outage with no bump, before the waiting list is served"
    with scenarios {
  max_bumps = each(3, 0)
  with_server(() => {
    olga = operator()
    expect olga.patch("/policy", "\{\"max_bumps\":{max_bumps}}").status() == 200
    (optics, ions) = (add_partner(olga, "north", "optics"), add_partner(olga, "south", "ions"))
    held = optics.ask(120, march(21, "09:00"), march(21, "18:00"))
    wanted = ions.ask_for_hours(21, 9, 10)
    expect held.text_at("slot.start") == march(21, "09:00")
      and wanted.text_at("status") == "waiting"

    outage = record_outage(olga, 21, "10:00", "12:00")
    (moved, notices) = (optics.latest(held), optics.notices())
    expect moved.text_at("slot.start") == march(21, "12:00")
    expect moved.int_at("bumps") == 0 and moved.int_at("lost_minutes") == 0
    expect notices.int_at("items.size") == 1 and notices.text_at("items.0.kind") == "moved"
    expect notices.text_at("items.0.session") == held.text_at("id")
    expect notices.json_at("items.0.from") == held.json_at("slot")
    expect notices.json_at("items.0.slot") == moved.json_at("slot")
    expect ions.start_of(wanted) == march(21, "09:00")

    withdraw_outage(olga, outage)
    expect optics.start_of(held) == march(21, "12:00")
      and ions.start_of(wanted) == march(21, "09:00")
  })
}

test "bookings are moved in order of start, and one that has no room left stays" with scenarios {
  with_server(() => {
    olga = operator()
    (optics, ions) = (add_partner(olga, "north", "optics"), add_partner(olga, "south", "ions"))
    asked = [optics, ions].map(lab => lab.ask(120, march(21, "09:00"), march(21, "15:00")))
    _ = record_outage(olga, 21, "10:30", "11:30")
    expect optics.start_of(asked[0]) == march(21, "13:00")
    expect ions.start_of(asked[1]) == march(21, "11:00")
    expect ions.latest(asked[1]).int_at("lost_minutes") == 30 and ions.owed(asked[1]) == 30
    expect ions.notices().text_at("items.0.kind") == "outage"
  })
}

test "a move may use the rest of its own slot, or time that an earlier move left" with scenarios {
  with_server(() => {
    olga = operator()
    optics = add_partner(olga, "north", "optics")
    held = optics.ask(120, march(21, "09:00"), march(21, "15:00"))
    _ = record_outage(olga, 21, "08:00", "09:30")
    expect optics.start_of(held) == march(21, "09:30")

    asked =
      [120, 30, 30, 60].map(minutes => optics.ask(minutes, march(22, "09:00"), march(22, "18:00")))
    _ = record_outage(olga, 22, "10:00", "12:30")
    expect asked.map(each => optics.start_of(each))
      == ["13:00", "09:00", "09:30", "15:00"].map(clock => march(22, clock))
  })
}

test "a booking inside the protected period isn't moved" with scenarios {
  (from, start, lost) = each(("09:00", "09:00", 30), ("09:01", "09:30", 0))
  with_server(() => {
    olga = operator()
    optics = add_partner(olga, "north", "optics")
    held = optics.ask(60, march(3, from), march(3, "18:00"))
    _ = record_outage(olga, 3, "09:00", "09:30")
    expect optics.start_of(held) == march(3, start)
    expect optics.latest(held).int_at("lost_minutes") == lost and optics.owed(held) == lost
  })
}

test "a correction moves a booking to the earliest time that gives warning" with scenarios {
  with_server(() => {
    olga = operator()
    optics = add_partner(olga, "north", "optics")
    outage = record_outage_between(olga, march(1, "09:00"), march(21, "09:00"))
    held = optics.ask(600, march(1, "00:00"), march(22, "00:00"))
    expect held.text_at("slot.start") == march(21, "09:00")
    correct_outage(olga, outage, 21, "09:00", "10:00")
    expect optics.start_of(held) == march(1, "21:00")
  })
}

test "a booking that had no room only moves when its outage is corrected" with scenarios {
  with_server(() => {
    olga = operator()
    (optics, ions) = (add_partner(olga, "north", "optics"), add_partner(olga, "south", "ions"))
    held = optics.ask(60, march(21, "09:00"), march(21, "11:00"))
    in_the_way = ions.ask_for_hours(21, 10, 11)
    outage = record_outage(olga, 21, "09:00", "10:00")
    expect ions.cancel(in_the_way).status() == 200
    scenarios.kill()
    scenarios.start([])
    expect optics.start_of(held) == march(21, "09:00")

    correct_outage(olga, outage, 21, "09:00", "10:00")
    expect optics.start_of(held) == march(21, "10:00") and optics.institution_minutes() == 60
    expect optics.notices().int_at("items.size") == 2
    expect optics.notices().text_at("items.0.kind") == "moved"
  })
}
