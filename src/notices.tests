// The exact form of each kind of notice. The tests of each subject say when one is due.
import server/scenarios { Reply }
import ./scenes {
  add_partner, add_strong_rival, march, operator, record_outage, with_server, withdraw_outage,
}

// The JSON for the hour that starts then, on 21 March.
fn hour_at(hour: Int) -> Text {
  `{"start":"` + march(21, "{hour}:00") + `","end":"` + march(21, "{hour + 1}:00") + `"}`
}

test "each kind of notice has its own fields and message" with scenarios {
  with_server(() => {
    olga = operator()
    optics = add_partner(olga, "north", "optics")
    held = optics.ask(60, march(21, "10:00"), march(21, "13:00"))
    _ = add_strong_rival(olga).ask_for_hours(21, 10, 11)
    _ = record_outage(olga, 21, "11:00", "12:00")
    outage = record_outage(olga, 21, "12:00", "13:00")
    made = optics.make_up_hour(held, 21, 15)
    withdraw_outage(olga, outage)
    _ = optics.cancel(made)

    due: List<(Reply, Text, Int, Text)> = [
      (
        held,
        "bumped",
        10,
        `"Displaced by south. Counting this time, your institution had 60 minutes of use per share,`
          + ` and theirs had 0.6. This far ahead, a booking gives way at 138% of the other's use.",`
          + `"reason":{"compared":"institutions","by":"south",`
          + `"your_minutes_per_share":60,"their_minutes_per_share":0.6,"needed_percent":138}`,
      ),
      (held, "booked", 11, `"Booked in free time, from the waiting list."`),
      (
        held,
        "moved",
        12,
        `"Moved out of an outage, to free time in its window. This isn't a bump.","from":`
          + hour_at(11),
      ),
      (
        held,
        "outage",
        12,
        `"Outages now cover 60 of its minutes, which don't count as use.","lost_minutes":60`,
      ),
      (
        held,
        "outage",
        12,
        `"Outages now cover 0 of its minutes, which don't count as use.","lost_minutes":0`,
      ),
      (
        made,
        "make_up_ended",
        15,
        `"Its minutes are no longer owed, so it's now an ordinary request."`,
      ),
      (made, "canceled", 15, `"Canceled by optics.","by":"optics"`),
    ]

    notices = optics.notices()
    expect notices.int_at("items.size") == due.size
    for at, (session, kind, hour, rest) in due {
      expect notices.json_at("items.{due.size - 1 - at}")
        == "\{\"number\":{at + 1},\"at\":\"{march(1, "09:00")}\",\"session\":{session.json_at("id")},"
          + "\"kind\":\"{kind}\",\"slot\":{hour_at(hour)},\"message\":{rest}}"
    }
  })
}
