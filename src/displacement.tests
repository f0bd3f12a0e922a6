import ./spans { day }

expect needed_advantage(Policy {}, 2 * day) == 400
expect needed_advantage(Policy {}, 4 * day) == 255
expect needed_advantage(Policy {}, 20 * day) == 139
expect needed_advantage(Policy {}, 366 * day) == 111

fn hour_at(start: Int, bumps: Size = 0, internal_bumps: Size = 0) -> Held {
  slot = Span { start, end: start + hour }
  Held { slot, counted_minutes: hour, bumps, internal_bumps, contest: 0, is_make_up: false }
}

// A team with no use asks for an hour that these bookings cover. Their holder has as many shares.
fn against(holder_minutes: Size, held: [Held], is_internal: Bool = false) -> Challenge {
  sides = Contest {
    is_internal,
    challenger: Standing { use: 0, shares: 1 },
    holder: Standing { use: holder_minutes * full_weight, shares: 1 },
  }

  window = Span { start: held[0].slot.start, end: held[held.size - 1].slot.end }
  Challenge { policy: Policy {}, now: 0, window, minutes: hour, held, contests: [sides] }
}

fn wins(challenge: Challenge) -> Bool { challenge.best_plan() is not none }

test "the advantage that's needed grows as the date nears" {
  expect wins(against(84, [hour_at(20 * day)])) and not wins(against(83, [hour_at(20 * day)]))
  expect wins(against(153, [hour_at(4 * day)])) and not wins(against(152, [hour_at(4 * day)]))
}

test "no advantage displaces a booking in the protected period" {
  expect wins(against(1_000_000, [hour_at(2 * day + 1)]))
  expect not wins(against(1_000_000, [hour_at(each(-30, 1, 2 * day))]))
}

test "no advantage displaces a make-up, so a booking beside it gives way" {
  make_up = Held { ..hour_at(300 * day), is_make_up: true }
  expect not wins(against(1_000_000, [make_up]))
  expect against(1_000_000, [make_up, hour_at(300 * day + hour)]).best_plan()?.slot.start
    == 300 * day + hour
}

test "a booking is bumped twice at most by other institutions, and once by its own" {
  (outside, internal_bumps) = (each(0..=3), each(0..=1))
  held = [hour_at(9 * day, bumps: outside + internal_bumps, internal_bumps)]
  expect wins(against(1_000, held)) == (outside < 2)
  expect wins(against(1_000, held, is_internal: true)) == (internal_bumps == 0 and outside < 3)
}

test "each booking is judged without the others that its holder would lose" {
  held = [hour_at(20 * day), hour_at(20 * day + hour)]
  expect not wins(Challenge { ..against(226, held), minutes: 2 * hour })
  expect wins(Challenge { ..against(227, held), minutes: 2 * hour })
}

test "a short request is judged on all that it displaces, and a long one on its own length" {
  held = [hour_at(20 * day)]
  expect wins(Challenge { ..against(84, held), minutes: 5 })
  expect not wins(Challenge { ..against(83, held), minutes: 5 })

  window = Span { start: 20 * day, end: 20 * day + 2 * hour }
  expect wins(Challenge { ..against(167, held), window, minutes: 2 * hour })
  expect not wins(Challenge { ..against(166, held), window, minutes: 2 * hour })
}

test "the slot that displaces the fewest is chosen, and then the earliest" {
  start = 20 * day
  held = [0, 60, 120, 240, 360].map(offset => hour_at(start + offset))
  plan = Challenge { ..against(1_000, held), minutes: 2 * hour }.best_plan()
  expect plan is some(Plan { slot, bumps })
    and slot.start == start + 120
    and bumps.map(bump => bump.booking) == [2]
}
