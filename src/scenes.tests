// Helpers for the tests that run the real server on a simulated network, disk and clock.
import server/scenarios { TestClient, anonymous, as_user }
import ./main

pub fn with_server(scene: fn()) {
  scenarios.run(
    main.main,
    settings: ["OPERATOR_NAME=olga", "OPERATOR_PASSWORD=olga password"],
    scene,
  )
}

pub fn sign_up(name: Str) -> TestClient {
  as_user(name).with_login(anonymous().post("/join", "name={name}&password={name}+password", :form))
}

pub fn log_in(name: Str) -> TestClient {
  as_user(name)
    .with_login(anonymous().post("/login", "name={name}&password={name}+password", :form))
}

pub fn operator() -> TestClient { log_in("olga") }

pub fn shares_body(shares: Int) -> Text { "\{\"shares\":{shares}}" }

// A researcher, and the path of their team.
pub data Lab { client: TestClient, path: Text }

pub fn add_institution(olga: TestClient, name: Str, shares: Int) {
  expect olga.put("/institutions/{name}", shares_body(shares)).status() == 201
}

// Adds a team with one researcher, who is named after it.
pub fn add_lab(manager: TestClient, institution: Str, team: Str, shares: Int = 1) -> Lab {
  (client, path) = (sign_up(team), "/institutions/{institution}/teams/{team}")
  expect manager.put(path, shares_body(shares)).status() == 201
  expect manager.put("{path}/researchers/{team}", "").status() == 204
  Lab { client, path }
}
