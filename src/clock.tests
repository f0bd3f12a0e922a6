// What happens when the machine's clock is set back.
import json
import random
import time
import server/scenarios { Reply, TestClient, kill, move_clock, start }
import ./scenes {
  Lab, add_partner, correct_outage, march, operator, outage_body, record_outage, with_server,
}

test "setting the clock back reopens no session, even after a restart" with scenarios {
  is_restarted = each(false, true)
  with_server(() => {
    olga = operator()
    optics = add_partner(olga, "north", "optics")
    (lost, noon) = (optics.ask_for_hours(1, 10, 11), optics.ask_for_hours(1, 12, 13))
    _ = record_outage(olga, 1, "10:00", "11:00")
    expired = optics.make_up_hour(lost, 1, 12)
    move_clock(5h)
    expect optics.make_up_hour(lost, 1, 15).text_at("status") == "booked"

    move_clock(-3h)
    if is_restarted {
      kill()
      start([])
    }

    expect optics.latest(expired).text_at("status") == "expired" and optics.owed(lost) == 0
    expect optics.latest(noon).text_at("status") == "finished"
    expect optics.cancel(noon).status() == 409
    expect optics.ask(30, march(1, "00:00"), march(1, "18:00")).text_at("slot.start")
      == march(1, "14:01")
  })
}

test "a clock that's over 24 hours behind is followed" with scenarios {
  (jump, date) = each((24h, 2), (24h + 1m, 1))
  with_server(() => {
    olga = operator()
    (optics, ions) = (add_partner(olga, "north", "optics"), add_partner(olga, "south", "ions"))
    move_clock(jump)
    _ = optics.ask_for_hours(21, 9, 10)
    move_clock(-jump)
    first = ions.ask(60, march(1, "00:00"), march(4, "00:00"))
    expect first.text_at("slot.start") == march(date, "09:01")

    // That request is now the last change, so coming within 24 hours of the jump does nothing.
    move_clock(2m)
    expect ions.latest(first).text_at("status") == if date == 1 { "running" } else { "booked" }
  })
}

test "only a change to a session, an outage or the policy holds the present" with scenarios {
  with_server(() => {
    olga = operator()
    optics = add_partner(olga, "north", "optics")
    (noon, outage) = (optics.ask_for_hours(1, 12, 13), record_outage(olga, 2, "09:00", "10:00"))
    waiting = optics.ask_for_hours(2, 9, 10)
    move_clock(5h)
    _ = add_partner(operator(), "south", "ions")
    expect optics.retry(waiting).text_at("status") == "waiting"
      and optics.cancel(noon).status() == 409
    expect olga.patch("/policy", `{"max_bumps":3}`).status() == 200
    correct_outage(olga, outage, 2, "09:00", "10:00")
    move_clock(-3h)
    expect optics.latest(noon).text_at("status") == "booked"
  })
}

// A history's `minute` is the true time, counted from its start. `replies` has all that it was
// sent.
data History {
  olga: TestClient,
  labs: List<Lab>,
  minute: Int = 0,
  sessions: List<(Lab, Reply)> = [],
  outages: List<Text> = [],
  replies: List<Text> = [],
}

fn History.time_in(self, minutes: Int) -> Text {
  began = time.parse(march(1, "09:00")) else panic("it's a time")
  time.format(began + 1m * (@minute + minutes))
}

fn History.session_ids(self) -> List<Text> { @sessions.map(((_, reply)) => reply.text_at("id")) }

// Ids are random, so they're numbered.
fn History.note(edit self, reply: Reply) {
  var body = copy reply.body
  for at, id in @session_ids() + @outages { body = body.replace(id, "{at}") }
  @replies.push("{reply.status()} {body}")
}

// An action that doesn't always save a change may be refused.
table Action      | always_saves: Bool {
  ask             | true
  record_outage   | true
  change_policy   | true
  make_up         | false
  cancel          | false
  retry           | false
  correct_outage  | false
  withdraw_outage | false
}

// Takes one of these actions, at random.
fn History.act(edit self, edit rng: random.Rng, actions: [Action]) {
  (from, minutes) = (rng.below(300) - 60, 5 + rng.below(60))
  (not_before, finish_by) = (@time_in(from), @time_in(max(from, 1) + minutes + rng.below(2) * 200))
  (lab, session) = copy rng.choice(@sessions.last_items(4)) else panic("it starts with one")
  outage = "/outages/{rng.choice(@outages) else "none"}"
  asker = copy @labs[rng.below(2)]
  action = actions[rng.below(actions.size)]
  reply = match action {
    :ask => asker.ask(minutes, not_before, finish_by)
    :record_outage => @olga.post("/outages", outage_body(not_before, finish_by))
    :change_policy => @olga.patch(
      "/policy",
      json.object()
        .put("near_advantage_percent", 500 + @replies.size)
        .put("warning_hours", rng.below(2))
        .finish(),
    )
    :make_up => lab.make_up(session, 5, not_before, finish_by)
    :cancel => lab.cancel(session)
    :retry => lab.retry(session)
    :correct_outage => @olga.put(outage, outage_body(not_before, finish_by))
    :withdraw_outage => @olga.delete(outage)
  }

  if action.always_saves { expect reply.status() < 300 }
  if reply.status() == 201 {
    match action {
      :ask => @sessions.push((asker, reply))
      :make_up => @sessions.push((lab, reply))
      :record_outage => @outages.push(reply.text_at("id"))
      else => panic("no other action creates anything")
    }
  }

  @note(reply)
}

// This finds the routes by itself, including any that's added later.
fn History.read_everything(edit self) {
  for (method, pattern) in scenarios.served_routes() {
    if method != "GET" { continue }
    path = pattern.replace(":institution", "north").replace(":team", "optics")
    for each in scenarios.fill_in_path(path, @session_ids().last_items(3)) {
      @note(@olga.get(each))
    }
  }
}

// In each round, time passes and something is changed. The clock may then be wrong for the rest.
fn replies_to_history(seed: Int, is_set_back: Bool) -> List<Text> {
  var replies = List<Text>()
  with_server(() => {
    olga = operator()
    labs: List<Lab> = [add_partner(olga, "north", "optics"), add_partner(olga, "south", "ions")]
    expect olga.patch("/policy", `{"protected_hours":1}`).status() == 200
    var rng = random.new(seed)
    var history = History { olga, labs, sessions: [(labs[0], labs[0].ask_for_hours(1, 10, 11))] }
    for _ in 0..8 {
      passed = rng.below(if rng.chance(0.2) { 1_440 } else { 120 })
      history.minute += passed
      move_clock(1m * passed)
      history.act(edit rng, Action.all.filter(action => action.always_saves))

      step = 1m * [1, 1 + rng.below(1_440), 1_440][rng.below(3)]
      if is_set_back { move_clock(-step) }
      if rng.chance(0.2) { start([]) }
      for _ in 0..5 { history.act(edit rng, Action.all) }
      history.read_everything()
      if is_set_back { move_clock(step) }
    }

    replies = history.replies
  })

  replies
}

test "no reply shows that the clock was set back by up to 24 hours" (seed: Int) with scenarios {
  set_time_limit(120s)
  (right, shown) =
    (replies_to_history(seed, is_set_back: false), replies_to_history(seed, is_set_back: true))
  for at, reply in right { expect shown[at] == reply }
}
