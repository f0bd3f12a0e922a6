import ./spans { Span }

test "use only ever fades, and halves in each half-life, for every half-life and age" {
  for days in 1..=90 {
    half_life = HalfLife(days)
    expect weight(-400, half_life) == full_weight and weight(0, half_life) == full_weight
    for age in 0..20 * days {
      expect 0 <= weight(age + 1, half_life) <= weight(age, half_life)
      expect weight(age + days, half_life) == weight(age, half_life) / 2
    }
  }
}

fn booked(team: TeamId, start: Int, minutes: Int) -> Session {
  slot = Span { start, end: start + minutes }
  Session {
    team,
    requested_by: "",
    requested_at: Moment.epoch(),
    minutes,
    window: slot,
    status: :booked(slot),
  }
}

test "an institution's use is its teams' faded and booked minutes" {
  optics = TeamId { institution: "north", name: "optics" }
  lasers = TeamId { institution: "north", name: "lasers" }
  var state = State {}
  save_session(edit state, "a", booked(optics, 0, 100))
  save_session(edit state, "b", booked(optics, 14 * day, 100))
  save_session(edit state, "c", booked(lasers, 90 * day, 40))
  save_session(edit state, "d", booked(TeamId { institution: "north-2", name: "optics" }, day, 5))

  now = 28 * day
  expect of_team(state, optics, now) == Use { recent: 75 * full_weight }
  expect of_institution(state, "north", now)
    == Use { recent: 75 * full_weight, booked: 40 * full_weight }

  save_session(edit state, "c", Session { ..state.session("c"), status: :waiting })
  expect of_team(state, lasers, now) == Use {}
  expect of_institution(state, "north", 300 * day) == Use {}
}
