// Helpers for the tests that run the real server on a simulated network, disk and clock.
import json
import server/scenarios { Reply, TestClient, anonymous, as_user }
import ./main

pub fn with_server(scene: fn()) {
  scenarios.run(
    main.main,
    settings: ["OPERATOR_NAME=olga", "OPERATOR_PASSWORD=olga password"],
    scene,
  )
}

// A time in March 2027. Each scene starts just after 09:00 on the 1st.
pub fn march(date: Int, clock: Str) -> Text { "2027-03-{date.zero_pad(2)}T{clock}:00Z" }

// ## People and teams

pub fn sign_up(name: Str) -> TestClient {
  as_user(name).with_login(anonymous().post("/join", "name={name}&password={name}+password", :form))
}

pub fn log_in(name: Str) -> TestClient {
  as_user(name)
    .with_login(anonymous().post("/login", "name={name}&password={name}+password", :form))
}

pub fn operator() -> TestClient { log_in("olga") }

pub fn shares_body(shares: Int) -> Text { "\{\"shares\":{shares}}" }

// A researcher, and the path of their team.
pub data Lab { client: TestClient, path: Text }

pub fn add_institution(olga: TestClient, name: Str, shares: Int) {
  expect olga.put("/institutions/{name}", shares_body(shares)).status() == 201
}

// Adds a team with one researcher, who is named after it.
pub fn add_lab(manager: TestClient, institution: Str, team: Str, shares: Int = 1) -> Lab {
  (client, path) = (sign_up(team), "/institutions/{institution}/teams/{team}")
  expect manager.put(path, shares_body(shares)).status() == 201
  expect manager.put("{path}/researchers/{team}", "").status() == 204
  Lab { client, path }
}

// Sets up an institution with one share, and one team.
pub fn add_partner(olga: TestClient, institution: Str, team: Str) -> Lab {
  add_institution(olga, institution, 1)
  add_lab(olga, institution, team)
}

// South has 100 shares, so its team, ions, beats anyone who may be displaced.
pub fn add_strong_rival(olga: TestClient) -> Lab {
  add_institution(olga, "south", 100)
  add_lab(olga, "south", "ions")
}

// Gives this team 100 shares, and splits off 99 of them to a new one that has the same researcher.
pub fn Lab.split_off(self, olga: TestClient, name: Str) -> Lab {
  expect olga.put(@path, shares_body(100)).status() == 200
  split = olga.post("{@path}/split", json.object().put("name", name).put("shares", 99).finish())
  expect split.status() == 201
  path = "/institutions/{split.text_at("institution")}/teams/{name}"
  expect olga.put("{path}/researchers/{@client.name}", "").status() == 204
  Lab { client: @client, path }
}

// Returns a team to make more requests: either one that's split off from this one, or the same one.
pub fn Lab.second_team(self, olga: TestClient, is_split: Bool) -> Lab {
  if is_split { @split_off(olga, "half") } else { self }
}

// ## Sessions

fn request_body(minutes: Int, not_before: Str, finish_by: Str) -> Text {
  json.object()
    .put("minutes", minutes)
    .put("not_before", not_before)
    .put("finish_by", finish_by)
    .finish()
}

pub fn Lab.ask(self, minutes: Int, not_before: Str, finish_by: Str) -> Reply {
  @client.post("{@path}/sessions", request_body(minutes, not_before, finish_by))
}

// Asks for exactly these hours of a day in March.
pub fn Lab.ask_for_hours(self, date: Int, from: Int, to: Int) -> Reply {
  @ask((to - from) * 60, march(date, "{from.zero_pad(2)}:00"), march(date, "{to.zero_pad(2)}:00"))
}

pub fn Lab.make_up(self, lost: Reply, minutes: Int, not_before: Str, finish_by: Str) -> Reply {
  @client.post(
    "/sessions/{lost.text_at("id")}/make-up",
    request_body(minutes, not_before, finish_by),
  )
}

// Asks for exactly the hour that starts then, as a make-up.
pub fn Lab.make_up_hour(self, lost: Reply, date: Int, from: Int) -> Reply {
  @make_up(
    lost,
    60,
    march(date, "{from.zero_pad(2)}:00"),
    march(date, "{(from + 1).zero_pad(2)}:00"),
  )
}

pub fn Lab.cancel(self, session: Reply) -> Reply {
  @client.post("/sessions/{session.text_at("id")}/cancel", "")
}

pub fn Lab.retry(self, session: Reply) -> Reply {
  @client.post("/sessions/{session.text_at("id")}/retry", "")
}

// Optics waits for some hours that ions holds, and then ions cancels them late. Returns optics and
// its request.
pub fn wait_for_freed_hours(olga: TestClient, date: Int, from: Int, to: Int) -> (Lab, Reply) {
  (optics, ions) = (add_partner(olga, "north", "optics"), add_partner(olga, "south", "ions"))
  held = ions.ask_for_hours(date, from, to)
  wanted = optics.ask_for_hours(date, from, to)
  canceled = ions.cancel(held)
  expect canceled.status() == 200 and canceled.int_at("charged_minutes") == (to - from) * 30
  (optics, wanted)
}

// ## What a team is shown

// Looks up the session that an earlier reply was about.
pub fn Lab.latest(self, session: Reply) -> Reply {
  @client.get("/sessions/{session.text_at("id")}")
}

pub fn Lab.start_of(self, session: Reply) -> Text { @latest(session).text_at("slot.start") }

pub fn Lab.owed(self, session: Reply) -> Int { @latest(session).int_at("owed_minutes") }

pub fn Lab.charged(self, session: Reply) -> Int { @latest(session).int_at("charged_minutes") }

pub fn Lab.notices(self) -> Reply { @client.get("{@path}/notices") }

pub fn Lab.institution_minutes(self) -> Int {
  @client.get(@path).int_at("institution.booked_minutes")
}

// ## Outages and the policy

pub fn outage_body(start: Str, end: Str) -> Text {
  json.object().put("start", start).put("end", end).put("reason", "the fridge warmed up").finish()
}

pub fn record_outage_between(olga: TestClient, start: Str, end: Str) -> Reply {
  outage = olga.post("/outages", outage_body(start, end))
  expect outage.status() == 201
  outage
}

// An outage between two times of a day in March.
pub fn record_outage(olga: TestClient, date: Int, from: Str, to: Str) -> Reply {
  record_outage_between(olga, march(date, from), march(date, to))
}

pub fn correct_outage(olga: TestClient, outage: Reply, date: Int, from: Str, to: Str) {
  body = outage_body(march(date, from), march(date, to))
  expect olga.put("/outages/{outage.text_at("id")}", body).status() == 200
}

pub fn withdraw_outage(olga: TestClient, outage: Reply) {
  expect olga.delete("/outages/{outage.text_at("id")}").status() == 204
}

pub fn set_warning(olga: TestClient, hours: Int) {
  expect olga.patch("/policy", "\{\"warning_hours\":{hours}}").status() == 200
}
