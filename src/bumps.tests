// How often a request may be bumped, and by whom.
import server/scenarios { TestClient }
import ./scenes { Lab, add_institution, add_lab, add_partner, march, operator, with_server }

// North has one share, and south has 100.
data Labs { optics: Lab, half: Lab, ions: Lab }

fn set_up(olga: TestClient, is_split: Bool = true) -> Labs {
  optics = add_partner(olga, "north", "optics")
  add_institution(olga, "south", 100)
  Labs { optics, half: optics.second_team(olga, is_split), ions: add_lab(olga, "south", "ions") }
}

test "a split team can't use up the bumps that are for other institutions" with scenarios {
  is_split = each(false, true)
  with_server(() => {
    Labs { optics, half, ions } = set_up(operator(), is_split)
    held = optics.ask(60, march(21, "09:00"), march(21, "12:00"))
    expect held.text_at("slot.start") == march(21, "09:00")
    first = half.ask_for_hours(21, 9, 10)
    if is_split {
      expect optics.latest(held).text_at("slot.start") == march(21, "10:00")
    }

    second = half.ask_for_hours(21, 10, 11)
    if is_split { expect second.text_at("status") == "waiting" }
    expect half.cancel(second).status() == 200 and half.cancel(first).status() == 200

    for hour in [11, 9, 10] {
      expect ions.ask_for_hours(21, hour, hour + 1).text_at("status") == "booked"
    }

    lost = optics.latest(held)
    expect lost.text_at("status") == "waiting" and lost.int_at("bumps") == 2
    expect optics.institution_minutes() == 0
  })
}

test "other institutions can't use the bump that's for a request's own" with scenarios {
  with_server(() => {
    Labs { optics, half, ions } = set_up(operator())
    held = optics.ask(60, march(21, "09:00"), march(21, "13:00"))
    statuses = [9, 10, 11].map(hour => ions.ask_for_hours(21, hour, hour + 1).text_at("status"))
    expect statuses == ["booked", "booked", "waiting"]

    expect half.ask_for_hours(21, 11, 12).text_at("status") == "booked"
    moved = optics.latest(held)
    expect moved.text_at("slot.start") == march(21, "12:00") and moved.int_at("bumps") == 3
  })
}

test "if a request may be bumped once, that's for other institutions" with scenarios {
  with_server(() => {
    olga = operator()
    expect olga.patch("/policy", `{"max_bumps":1}`).status() == 200
    Labs { optics, half, ions } = set_up(olga)
    held = optics.ask(60, march(21, "09:00"), march(21, "13:00"))
    expect half.ask_for_hours(21, 9, 10).text_at("status") == "waiting"
    expect ions.ask_for_hours(21, 9, 10).text_at("status") == "booked"
    expect optics.latest(held).int_at("bumps") == 1
  })
}

test "no bump takes the total over a limit that has been lowered" with scenarios {
  with_server(() => {
    olga = operator()
    Labs { optics, half, ions } = set_up(olga)
    held = optics.ask(60, march(21, "09:00"), march(21, "13:00"))
    expect half.ask_for_hours(21, 9, 10).text_at("status") == "booked"
    expect olga.patch("/policy", `{"max_bumps":1}`).status() == 200
    expect ions.ask_for_hours(21, 10, 11).text_at("status") == "waiting"
    expect optics.latest(held).int_at("bumps") == 1
  })
}
