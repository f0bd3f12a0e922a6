// How much warning a team gets when the service books its request by itself.
import server/scenarios { TestClient }
import ./scenes {
  Lab, add_institution, add_lab, add_partner, march, operator, outage_body, with_server,
}

// Optics gets 09:00 on the 21st, though all the time before that then becomes free. Ions bumps it.
// Returns where it's moved to.
fn start_after_bump(olga: TestClient) -> Text {
  add_institution(olga, "south", 100)
  (optics, ions) = (add_partner(olga, "north", "optics"), add_lab(olga, "south", "ions"))
  outage = olga.post("/outages", outage_body(march(1, "09:00"), march(21, "09:00")))
  held = optics.ask(600, march(1, "00:00"), march(22, "00:00"))
  expect olga.delete("/outages/{outage.text_at("id")}").status() == 204
  expect optics.latest(held).text_at("slot.start") == march(21, "09:00")

  expect ions.ask_for_hours(21, 9, 10).text_at("status") == "booked"
  optics.latest(held).text_at("slot.start")
}

test "a bumped booking is moved no nearer than twelve hours from now" with scenarios {
  with_server(() => { expect start_after_bump(operator()) == march(1, "21:00") })
}
