// What the service does today in the cases that NOTES.md puts to the owner. These aren't rules, so
// change a scene when its question is answered.
import server/scenarios
import ./scenes {
  Lab, add_institution, add_lab, add_partner, march, operator, outage_body, shares_body,
  with_server,
}

test "a split can spend an institution's turn on a longer request" with scenarios {
  is_split = each(false, true)
  with_server(() => {
    olga = operator()
    (optics, ions) = (add_partner(olga, "north", "optics"), add_partner(olga, "south", "ions"))
    half = optics.second_team(olga, is_split)
    _ = optics.ask_for_hours(5, 9, 10)
    _ = ions.ask_for_hours(6, 9, 10)

    (from, to) = (march(21, "09:00"), march(21, "11:00"))
    outage = olga.post("/outages", outage_body(from, to))
    for (lab, minutes) in [(optics, 60), (half, 120), (ions, 60)] { _ = lab.ask(minutes, from, to) }
    expect olga.delete("/outages/{outage.text_at("id")}").status() == 204
    expect optics.institution_minutes() == if is_split { 180 } else { 120 }
  })
}

test "an ally can make a booking safe from other institutions, at no cost" with scenarios {
  with_server(() => {
    olga = operator()
    for name in ["south", "west"] { add_institution(olga, name, 100) }
    (optics, ally) = (add_partner(olga, "north", "optics"), add_lab(olga, "south", "ions"))
    held = optics.ask_for_hours(21, 9, 19)
    for _ in 0..2 { _ = ally.cancel(ally.ask_for_hours(21, 9, 10)) }
    expect optics.latest(held).int_at("bumps") == 2 and ally.institution_minutes() == 0
    expect add_lab(olga, "west", "traps").ask_for_hours(21, 9, 10).text_at("status") == "waiting"
  })
}
