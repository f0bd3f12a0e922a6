// How a team claims back the minutes that it loses to outages.
import random
import tasks
import time
import server/scenarios { Reply, TestClient, move_clock }
import ./spans { day }
import ./scenes {
  Lab, add_lab, add_partner, add_strong_rival, correct_outage, march, operator, record_outage,
  record_outage_between, with_server, withdraw_outage,
}

test "a team makes up no more than it's owed, within 30 days" with scenarios {
  with_server(() => {
    olga = operator()
    (optics, ions) = (add_partner(olga, "north", "optics"), add_partner(olga, "south", "ions"))
    lost = optics.ask_for_hours(1, 10, 12)
    expect lost.json_at("makes_up") == "null" and lost.int_at("owed_minutes") == 0
    move_clock(4h)
    _ = record_outage(olga, 1, "10:30", "12:00")
    expect optics.owed(lost) == 90

    (from, to) = (march(1, "00:00"), march(31, "12:00"))
    expect optics.make_up(lost, 91, from, to).status() == 409
    expect optics.make_up(lost, 60, from, march(31, "12:01")).status() == 409
    expect optics.client.get("{optics.path}/sessions").int_at("items.size") == 1

    made = optics.make_up(lost, 60, from, each(march(31, "12:00"), "2027-03-31T12:00:59Z"))
    expect made.status() == 201 and made.text_at("slot.start") == march(1, "13:01")
    expect made.text_at("makes_up") == lost.text_at("id")
    expect optics.owed(lost) == 30 and optics.institution_minutes() == 90
    expect optics.make_up(lost, 31, from, to).status() == 409

    expect optics.cancel(made).text_at("makes_up") == lost.text_at("id")
    expect optics.owed(lost) == 90
    expect ions.make_up(lost, 60, from, to).status() == 403
  })
}

test "less than five minutes can't be made up, until another outage adds to them" with scenarios {
  with_server(() => {
    olga = operator()
    optics = add_partner(olga, "north", "optics")
    lost = optics.ask_for_hours(2, 10, 11)
    _ = record_outage(olga, 2, "10:00", "10:04")
    expect optics.owed(lost) == 4
    expect optics.notices().text_at("items.0.message")
      == "Outages now cover 4 of its minutes, which don't count as use."

    (from, to) = (march(5, "09:00"), march(5, "10:00"))
    expect optics.make_up(lost, 4, from, to).status() == 400
    refused = optics.make_up(lost, 5, from, to)
    expect refused.status() == 409 and refused.text_at("error") == "not_owed"

    _ = record_outage(olga, 2, "10:59", "11:00")
    expect optics.make_up(lost, 5, from, to).status() == 201 and optics.owed(lost) == 0
  })
}

test "a long repair doesn't use up the 30 days, and withdrawing it takes nothing back"
    with scenarios {
  with_server(() => {
    olga = operator()
    optics = add_partner(olga, "north", "optics")
    lost = optics.ask_for_hours(2, 10, 12)
    (now, repaired) = (march(1, "09:00"), "2027-04-05T09:00:00Z")
    _ = record_outage_between(olga, now, march(21, "09:00"))
    second = record_outage_between(olga, march(20, "09:00"), repaired)
    expect optics.owed(lost) == 120

    refused = optics.make_up(lost, 120, now, "2027-05-05T09:01:00Z")
    expect refused.status() == 409 and refused.text_at("error") == "too_late"
    made = optics.make_up(lost, 120, now, "2027-05-05T09:00:00Z")
    expect made.status() == 201 and made.text_at("slot.start") == repaired

    withdraw_outage(olga, second)
    expect optics.latest(made).body == made.body
    expect optics.cancel(made).text_at("makes_up") == lost.text_at("id")
  })
}

// The lost slot ends at noon on 2 March, and these minutes are counted from then.
fn after_slot(minute: Int, seconds: Int = 0) -> Text {
  noon = time.parse(march(2, "12:00")) else panic("it's a time")
  time.format(noon + 1m * minute + 1s * seconds)
}

// The last minute that has no more than 30 days of working time before it.
fn last_finish(outages: [(Int, Int)]) -> Int {
  var minute = 0, working = 0
  loop {
    if not outages.any(((start, end)) => start <= minute < end) { working += 1 }
    if working > 30 * day { return minute }
    minute += 1
  }
}

test "whatever the outages, a team has just 30 days of working time for a make-up" (seed: Int)
    with scenarios {
  set_time_limit(120s)
  with_server(() => {
    olga = operator()
    optics = add_partner(olga, "north", "optics")
    lost = optics.ask_for_hours(2, 10, 12)
    var rng = random.new(seed), outages = List<(Int, Int)>(), start = -120, length = 120
    for _ in 0..6 {
      _ = record_outage_between(olga, after_slot(start), after_slot(start + length))
      outages.push((start, start + length))
      last = last_finish(outages)
      expect optics.make_up(lost, 5, after_slot(0), after_slot(last + 1)).text_at("error")
        == "too_late"
      expect optics.make_up(lost, 5, after_slot(0), after_slot(last, 59 * rng.below(2))).status()
        == 201

      // The next one starts or ends near the slot, the deadline or this outage, or else anywhere.
      edge = [0, last, start, start + length, rng.below(last)][rng.below(5)]
      length = [1, 2, 1 + rng.below(31 * day), 31 * day][rng.below(4)]
      start = edge - length * rng.below(2) + rng.below(3) - 1
    }
  })
}

// Optics holds 09:00 to 11:00 on the 21st, and loses the time from 09:00 `until` then.
data Loss { optics: Lab, lost: Reply, outage: Reply }

fn lose_time(olga: TestClient, until: Str) -> Loss {
  optics = add_partner(olga, "north", "optics")
  lost = optics.ask_for_hours(21, 9, 11)
  Loss { optics, lost, outage: record_outage(olga, 21, "09:00", until) }
}

test "a make-up is refused as a cancellation or a new request would be" with scenarios {
  with_server(() => {
    olga = operator()
    Loss { optics, lost, .. } = lose_time(olga, "10:00")
    for other in [add_lab(olga, "north", "lasers"), Lab { ..optics, client: olga }] {
      expect other.make_up_hour(lost, 22, 9).status() == 403
    }

    body = `{"minutes":5,"finish_by":"2027-03-22T00:00:00Z"}`
    expect optics.client.post("/sessions/nothing/make-up", body).status() == 404
    expect optics.make_up(lost, 4, march(22, "09:00"), march(22, "10:00")).status() == 400

    // These two would get 409, if they were otherwise sound.
    expect optics.make_up(lost, 61, march(22, "09:00"), march(22, "10:00")).text_at("error")
      == "window_too_short"
    expect optics.make_up(lost, 60, march(22, "09:00"), "2029-01-01T00:00:00Z").text_at("error")
      == "too_far_ahead"

    waiting = optics.ask_for_hours(21, 9, 10)
    expect optics.make_up_hour(waiting, 22, 9).text_at("error") == "not_owed"
  })
}

test "a finished make-up stays live, and the minutes that it loses may be made up in turn"
    with scenarios {
  with_server(() => {
    olga = operator()
    Loss { optics, lost, .. } = lose_time(olga, "10:00")
    first = optics.make_up_hour(lost, 1, 10)
    move_clock(4h)
    expect optics.latest(first).text_at("status") == "finished" and optics.owed(lost) == 0

    _ = record_outage(olga, 1, "10:00", "11:00")
    expect optics.owed(first) == 60 and optics.owed(lost) == 0
    expect optics.make_up_hour(first, 2, 10).text_at("makes_up") == first.text_at("id")
    expect optics.owed(first) == 0
  })
}

test "an outage moves a make-up, but not a booking that has a live one" with scenarios {
  with_server(() => {
    olga = operator()
    (optics, ions) = (add_partner(olga, "north", "optics"), add_partner(olga, "south", "ions"))
    lost = optics.ask(60, march(21, "09:00"), march(21, "11:00"))
    in_the_way = ions.ask_for_hours(21, 10, 11)
    outage = record_outage(olga, 21, "09:00", "10:00")
    made = optics.make_up(lost, 60, march(21, "15:00"), march(21, "18:00"))
    _ = ions.cancel(in_the_way)
    correct_outage(olga, outage, 21, "09:00", "10:00")
    expect optics.start_of(lost) == march(21, "09:00")

    _ = record_outage(olga, 21, "15:00", "15:30")
    expect optics.start_of(made) == march(21, "15:30") and optics.owed(lost) == 0
    _ = optics.cancel(made)
    correct_outage(olga, outage, 21, "09:00", "10:00")
    expect optics.start_of(lost) == march(21, "10:00") and optics.owed(lost) == 0
  })
}

test "when several claim the same minutes at once, just one gets them" with scenarios {
  with_server(() => {
    Loss { optics, lost, .. } = lose_time(operator(), "10:00")
    statuses = simulate(
      only: [],
      () => tasks.map_index(3, i => optics.make_up_hour(lost, 22, 9 + i).status()),
    )
    expect statuses.sorted() == [201, 409, 409] and optics.owed(lost) == 0
  })
}

test "when less is lost, make-ups become ordinary for good, newest first" with scenarios {
  with_server(() => {
    olga = operator()
    Loss { optics, lost, outage } = lose_time(olga, "11:00")
    oldest = optics.make_up_hour(lost, 22, 9)
    booked = optics.make_up(lost, 50, march(22, "10:00"), march(22, "11:00"))
    waiting = optics.make_up(lost, 10, march(22, "09:00"), march(22, "10:00"))

    // The newest would fit beside the oldest, but it goes first.
    correct_outage(olga, outage, 21, "09:00", "10:10")
    notices = optics.notices()
    expect optics.owed(lost) == 10 and notices.text_at("items.2.kind") == "outage"
    for at, ended in [booked, waiting] {
      expect notices.text_at("items.{at}.kind") == "make_up_ended"
      expect notices.text_at("items.{at}.session") == ended.text_at("id")
      expect optics.latest(ended).json_at("slot") == ended.json_at("slot")
    }

    expect notices.json_at("items.0.slot") == booked.json_at("slot")
    expect not notices.json_at("items.1").contains("slot")

    correct_outage(olga, outage, 21, "09:00", "11:00")
    expect optics.owed(lost) == 60
    expect [oldest, booked, waiting].map(each => optics.latest(each).json_at("makes_up"))
      == [lost.json_at("id"), "null", "null"]
  })
}

test "canceling a session leaves its make-up booked, as an ordinary request" with scenarios {
  with_server(() => {
    Loss { optics, lost, .. } = lose_time(operator(), "10:00")
    made = optics.make_up_hour(lost, 21, 15)
    expect optics.cancel(lost).int_at("owed_minutes") == 0
    expect optics.start_of(made) == march(21, "15:00")
    expect optics.latest(made).json_at("makes_up") == "null"
    expect optics.notices().text_at("items.0.kind") == "make_up_ended"
  })
}

test "a session that's bumped has lost nothing, so its make-up becomes ordinary" with scenarios {
  with_server(() => {
    olga = operator()
    Loss { optics, lost, .. } = lose_time(olga, "10:00")
    made = optics.make_up_hour(lost, 21, 12)
    expect add_strong_rival(olga).ask_for_hours(21, 10, 11).text_at("status") == "booked"
    expect optics.latest(lost).int_at("bumps") == 1 and optics.owed(lost) == 0
    expect optics.start_of(made) == march(21, "12:00")
    expect optics.latest(made).json_at("makes_up") == "null"
    expect optics.notices().text_at("items.0.kind") == "make_up_ended"
    expect optics.charged(lost) == 0 and optics.charged(made) == 0
  })
}

test "one withdrawal ends a make-up that it also hit, and that one's own make-up" with scenarios {
  with_server(() => {
    olga = operator()
    Loss { optics, lost, outage } = lose_time(olga, "10:00")
    first = optics.make_up_hour(lost, 21, 12)
    correct_outage(olga, outage, 21, "09:00", "13:00")
    second = optics.make_up_hour(first, 21, 15)
    withdraw_outage(olga, outage)
    for made in [first, second] { expect optics.latest(made).json_at("makes_up") == "null" }
    expect optics.institution_minutes() == 240
  })
}

test "a make-up that races a withdrawal is refused, or else becomes ordinary" with scenarios {
  with_server(() => {
    olga = operator()
    Loss { optics, lost, outage } = lose_time(olga, "10:00")
    replies = simulate(only: [], () => tasks.map_index(2, i => {
      if i == 0 {
        optics.make_up_hour(lost, 22, 9)
      } else {
        olga.delete("/outages/{outage.text_at("id")}")
      }
    }))

    expect replies[1].status() == 204 and optics.owed(lost) == 0
    expect (replies[0].status(), optics.institution_minutes()) is (201, 180) | (409, 120)
  })
}

test "a booked make-up can't be displaced, until it becomes ordinary" with scenarios {
  with_server(() => {
    olga = operator()
    Loss { optics, lost, outage } = lose_time(olga, "11:00")
    ions = add_strong_rival(olga)
    (first, second) = (optics.make_up_hour(lost, 21, 12), optics.make_up_hour(lost, 21, 13))
    expect second.text_at("status") == "booked" and second.json_at("is_protected") == "false"
    wanted = ions.ask_for_hours(21, 13, 14)
    expect wanted.text_at("status") == "waiting"

    correct_outage(olga, outage, 21, "09:00", "10:30")
    expect optics.start_of(second) == march(21, "13:00")
    expect optics.latest(second).json_at("makes_up") == "null" and optics.owed(lost) == 30
    expect optics.notices().text_at("items.0.kind") == "make_up_ended"

    expect ions.retry(wanted).text_at("status") == "booked"
    expect optics.latest(second).text_at("status") == "waiting"
    expect ions.ask_for_hours(21, 12, 13).text_at("status") == "waiting"
    expect optics.start_of(first) == march(21, "12:00")
  })
}

test "a make-up needs the usual margin to displace anyone" with scenarios {
  (hours, status) = each((2, "waiting"), (3, "booked"))
  with_server(() => {
    olga = operator()
    Loss { optics, lost, .. } = lose_time(olga, "10:00")
    ions = add_partner(olga, "south", "ions")
    for hour in 0..hours { _ = ions.ask_for_hours(22, hour, hour + 1) }
    expect optics.make_up_hour(lost, 22, 0).text_at("status") == status
  })
}

// Ions waits for an hour that traps holds, and then optics does too, for a make-up.
data Queued { loss: Loss, made: Reply, traps: Lab, held: Reply, ions: Lab, wanted: Reply }

fn wait_for_held_hour(olga: TestClient) -> Queued {
  loss = lose_time(olga, "10:00")
  (ions, traps) = (add_strong_rival(olga), add_partner(olga, "west", "traps"))
  (held, wanted) = (traps.ask_for_hours(2, 12, 13), ions.ask_for_hours(2, 12, 13))
  made = loss.optics.make_up_hour(loss.lost, 2, 12)
  expect made.status() == 201 and made.text_at("status") == "waiting"
  Queued { loss, made, traps, held, ions, wanted }
}

test "a make-up goes first on the waiting list, unless it has ended" with scenarios {
  is_withdrawn = each(false, true)
  with_server(() => {
    olga = operator()
    Queued { loss, made, traps, held, ions, wanted } = wait_for_held_hour(olga)
    if is_withdrawn { withdraw_outage(olga, loss.outage) }
    _ = traps.cancel(held)
    expect [loss.optics.latest(made), ions.latest(wanted)].map(each => each.text_at("status"))
      == if is_withdrawn { ["waiting", "booked"] } else { ["booked", "waiting"] }
  })
}

test "a make-up that expires leaves its minutes owed again" with scenarios {
  with_server(() => {
    olga = operator()
    Queued { loss, made, .. } = wait_for_held_hour(olga)
    Loss { optics, lost, outage } = loss
    move_clock(27h - 1m)
    expect optics.owed(lost) == 0
    move_clock(1m)
    expect optics.latest(made).text_at("status") == "expired" and optics.owed(lost) == 60

    withdraw_outage(olga, outage)
    expect optics.latest(made).text_at("makes_up") == lost.text_at("id")
  })
}

test "a make-up ends before the time that its outage gives back is handed out" with scenarios {
  with_server(() => {
    olga = operator()
    Loss { optics, lost, outage } = lose_time(olga, "11:00")
    ions = add_strong_rival(olga)
    correct_outage(olga, outage, 21, "09:00", "12:00")
    (wanted, made) = (ions.ask_for_hours(21, 11, 12), optics.make_up_hour(lost, 21, 11))
    withdraw_outage(olga, outage)
    expect ions.latest(wanted).text_at("status") == "booked"
    expect optics.latest(made).text_at("status") == "waiting"
  })
}

test "make-ups take turns in the usual order, and what they get counts against the rest"
    with scenarios {
  with_server(() => {
    olga = operator()
    (optics, ions) = (add_partner(olga, "north", "optics"), add_partner(olga, "south", "ions"))
    (north_lost, south_lost) = (optics.ask_for_hours(21, 9, 11), ions.ask_for_hours(21, 11, 13))
    _ = record_outage(olga, 21, "09:30", "13:00")
    outage = record_outage(olga, 22, "09:00", "13:00")

    // North has had 30 minutes and south none, until south makes up two hours and north one.
    (from, to) = (march(22, "09:00"), march(22, "13:00"))
    for lab in [ions, optics] { _ = lab.ask(60, from, to) }
    _ = [optics.make_up(north_lost, 60, from, to), ions.make_up(south_lost, 120, from, to)]
    withdraw_outage(olga, outage)
    calendar = olga.get("/calendar?from={from}")
    for at, name in ["south", "north", "north"] {
      expect calendar.text_at("items.{at}.institution") == name
    }
  })
}
