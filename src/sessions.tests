import tasks
import server/scenarios { move_clock }
import ./scenes { add_partner, march, operator, sign_up, with_server }

test "a request gets the earliest free time in its window, or else waits" with scenarios {
  with_server(() => {
    optics = add_partner(operator(), "north", "optics")
    (from, to) = (march(5, "09:00"), march(5, "11:30"))
    first = optics.ask(60, from, to)
    expect first.status() == 201 and first.text_at("slot.start") == from
    expect optics.ask(90, from, to).text_at("slot.start") == march(5, "10:00")
    third = optics.ask(5, from, to)
    expect third.text_at("status") == "waiting" and third.json_at("slot") == "null"

    page = optics.client.get("{optics.path}/sessions?limit=2")
    expect page.text_at("items.0.id") == third.text_at("id")
    rest = optics.client.get("{optics.path}/sessions?cursor={page.text_at("next")}")
    expect rest.int_at("items.size") == 1 and rest.text_at("items.0.id") == first.text_at("id")

    move_clock(96h)
    expect optics.latest(first).text_at("status") == "running"
    expect optics.latest(third).text_at("status") == "waiting"
    move_clock(145m)
    expect optics.latest(first).text_at("status") == "finished"
    expect optics.latest(third).text_at("status") == "expired"
  })
}

test "a window is whole minutes that haven't begun, within a year" with scenarios {
  with_server(() => {
    optics = add_partner(operator(), "north", "optics")
    past = optics.ask(5, "0000-01-01T00:00:00Z", march(1, "09:06"))
    expect past.text_at("slot.start") == march(1, "09:01")
    zoned = optics.ask(5, "2027-03-02T10:00:01+01:00", march(3, "00:00"))
    expect zoned.text_at("slot.start") == march(2, "09:01")

    expect optics.ask(5, march(1, "09:00"), march(1, "09:05")).text_at("error")
      == "window_too_short"
    expect optics.ask(5, march(9, "09:00"), march(8, "09:00")).text_at("error")
      == "window_too_short"
    expect optics.ask(5, march(9, "09:00"), "9999-12-31T23:59:59Z").text_at("error")
      == "too_far_ahead"
    for minutes in [4, 1441] {
      expect optics.ask(minutes, march(2, "00:00"), march(9, "00:00")).status() == 400
    }
  })
}

test "a window may end in the minute that's 366 days ahead, and no later" with scenarios {
  with_server(() => {
    optics = add_partner(operator(), "north", "optics")
    last = optics.ask(60, march(21, "09:00"), "2028-03-01T09:00:59Z")
    expect last.status() == 201 and last.text_at("finish_by") == "2028-03-01T09:00:00Z"
    expect optics.ask(60, march(21, "09:00"), "2028-03-01T09:01:00Z").text_at("error")
      == "too_far_ahead"
  })
}

test "other partners see that the machine is taken, and strangers see nothing" with scenarios {
  with_server(() => {
    olga = operator()
    (optics, ions) = (add_partner(olga, "north", "optics"), add_partner(olga, "south", "ions"))
    session = optics.ask_for_hours(5, 9, 11)
    calendar = ions.client.get("/calendar?from={march(5, "10:59")}")
    expect calendar.text_at("items.0.institution") == "north" and not calendar.contains("optics")
    expect ions.client.get("/calendar?from={march(5, "11:00")}").int_at("items.size") == 0
    expect ions.latest(session).status() == 403
    expect sign_up("sam").get("/calendar").status() == 403
  })
}

test "the calendar starts at the present, unless it's asked for an earlier time" with scenarios {
  with_server(() => {
    optics = add_partner(operator(), "north", "optics")
    _ = optics.ask_for_hours(1, 10, 11)
    move_clock(1h + 59m)
    running = optics.client.get("/calendar")
    expect running.text_at("items.0.start") == march(1, "10:00")
    move_clock(1m)
    expect optics.client.get("/calendar").int_at("items.size") == 0
    expect optics.client.get("/calendar?from={march(1, "00:00")}").body == running.body
  })
}

test "the calendar's pages miss nothing, and their cursors hold only a time" with scenarios {
  with_server(() => {
    olga = operator()
    optics = add_partner(olga, "north", "optics")
    for hour in [9, 10, 11, 14] { _ = optics.ask_for_hours(5, hour, hour + 1) }
    first = olga.get("/calendar?limit=2")
    expect first.int_at("items.size") == 2 and first.text_at("next") == march(5, "11:00")

    second = olga.get("/calendar?limit=2&from={march(5, "00:00")}&cursor={first.text_at("next")}")
    expect second.text_at("items.0.start") == march(5, "11:00")
    expect second.text_at("items.1.start") == march(5, "14:00") and second.json_at("next") == "null"
    expect olga.get("/calendar?limit=2&cursor=nonsense").body == first.body
  })
}

test "when several ask for one hour at once, just one gets it" with scenarios {
  with_server(() => {
    olga = operator()
    labs = [add_partner(olga, "north", "optics"), add_partner(olga, "south", "ions")]
    replies = simulate(only: [], () => tasks.map_index(4, i => labs[i % 2].ask_for_hours(5, 9, 10)))
    expect replies.count(reply => reply.text_at("status") == "booked") == 1
    expect olga.get("/calendar").int_at("items.size") == 1
  })
}
