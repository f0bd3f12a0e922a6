// How much warning a team gets when the service books its request by itself.
import tasks
import server/scenarios { TestClient, move_clock }
import ./scenes {
  add_partner, add_strong_rival, march, operator, record_outage_between, set_warning,
  wait_for_freed_hours, with_server, withdraw_outage,
}

// Optics gets 09:00 on the 21st, though all the time before that then becomes free. Ions bumps it.
// Returns where it's moved to.
fn start_after_bump(olga: TestClient) -> Text {
  (optics, ions) = (add_partner(olga, "north", "optics"), add_strong_rival(olga))
  outage = record_outage_between(olga, march(1, "09:00"), march(21, "09:00"))
  held = optics.ask(600, march(1, "00:00"), march(22, "00:00"))
  withdraw_outage(olga, outage)
  expect optics.start_of(held) == march(21, "09:00")

  expect ions.ask_for_hours(21, 9, 10).text_at("status") == "booked"
  optics.start_of(held)
}

test "a bumped booking is moved no nearer than twelve hours from now" with scenarios {
  with_server(() => { expect start_after_bump(operator()) == march(1, "21:00") })
}

test "with no warning set, a bumped booking is moved as near as the next minute" with scenarios {
  with_server(() => {
    olga = operator()
    set_warning(olga, 0)
    expect start_after_bump(olga) == march(1, "09:01")
  })
}

test "a shorter warning serves the waiting list at once, and a longer one moves nothing"
    with scenarios {
  with_server(() => {
    olga = operator()
    (optics, wanted) = wait_for_freed_hours(olga, 1, 12, 13)
    expect optics.latest(wanted).text_at("status") == "waiting"
    set_warning(olga, 4)
    expect optics.latest(wanted).text_at("status") == "waiting"
    set_warning(olga, 3)
    expect optics.start_of(wanted) == march(1, "12:00")
    set_warning(olga, 168)
    expect optics.start_of(wanted) == march(1, "12:00")
    expect optics.notices().int_at("items.size") == 1
    expect optics.notices().text_at("items.0.kind") == "booked"
  })
}

test "a team's own retry needs no warning, until its request expires" with scenarios {
  minutes = each(0, 179, 180)
  with_server(() => {
    (optics, wanted) = wait_for_freed_hours(operator(), 1, 12, 13)
    expect optics.latest(wanted).text_at("status") == "waiting"
    move_clock(1m * minutes)
    _ = optics.retry(wanted)
    expect optics.latest(wanted).text_at("status")
      == if minutes < 180 { "booked" } else { "expired" }
  })
}

test "a retry and a shorter warning at the same time book a request once" with scenarios {
  with_server(() => {
    olga = operator()
    (optics, wanted) = wait_for_freed_hours(olga, 1, 12, 13)
    expect optics.latest(wanted).text_at("status") == "waiting"
    statuses = simulate(only: [], () => tasks.map_index(2, i => {
      if i == 0 {
        optics.retry(wanted).status()
      } else {
        olga.patch("/policy", `{"warning_hours":0}`).status()
      }
    }))

    expect statuses[1] == 200 and optics.institution_minutes() == 60
    expect (statuses[0], optics.notices().int_at("items.size")) is (200, 0) | (409, 1)
  })
}

test "a shorter warning reaches all the time that it opens" with scenarios {
  with_server(() => {
    olga = operator()
    optics = add_partner(olga, "north", "optics")
    set_warning(olga, 168)
    outage = record_outage_between(olga, march(1, "09:00"), march(10, "00:00"))
    first = optics.ask(5, march(1, "09:01"), march(1, "09:06"))
    last = optics.ask(1_440, march(8, "08:59"), march(9, "08:59"))
    withdraw_outage(olga, outage)
    expect optics.institution_minutes() == 0

    set_warning(olga, 0)
    for session in [first, last] { expect optics.latest(session).text_at("status") == "booked" }
  })
}

test "a request that can't be given warning doesn't decide whose turn it is" with scenarios {
  with_server(() => {
    olga = operator()
    (optics, ions) = (add_partner(olga, "north", "optics"), add_partner(olga, "south", "ions"))
    outage = record_outage_between(olga, march(1, "12:00"), march(2, "12:00"))
    _ = optics.ask_for_hours(1, 12, 13)
    (older, newer) = (ions.ask_for_hours(2, 9, 10), optics.ask_for_hours(2, 9, 10))
    withdraw_outage(olga, outage)
    expect ions.latest(older).text_at("status") == "booked"
    expect optics.latest(newer).text_at("status") == "waiting" and optics.institution_minutes() == 0
  })
}
