// Who may appoint and dismiss operators, and how the machine is taken back from a thief.
import server/scenarios { TestClient, as_user, start }
import ./scenes { log_in, operator, shares_body, with_server }

fn restart_with(name: Str) {
  start(["OPERATOR_NAME={name}", "OPERATOR_PASSWORD={name} password"])
}

fn appoint(by: TestClient, name: Str) -> Int { by.put("/operators/{name}", "").status() }
fn dismiss(by: TestClient, name: Str) -> Int { by.delete("/operators/{name}").status() }

fn is_operator(client: TestClient) -> Bool { client.get("/me").json_at("is_operator") == "true" }

fn steal_from_olga() -> TestClient {
  body = "old_password=olga+password&new_password=a+stolen+secret"
  as_user("thief").with_login(operator().post("/password", body, :form))
}

test "a new founder takes the machine back from a thief, for good" with scenarios {
  with_server(() => {
    thief = steal_from_olga()
    restart_with("nina")
    nina = log_in("nina")
    expect dismiss(thief, "nina") == 403 and dismiss(nina, "nina") == 403
    expect dismiss(nina, "olga") == 204
    expect thief.put("/institutions/north", shares_body(1)).status() == 403

    restart_with("olga")
    expect is_operator(nina) and not is_operator(thief)
  })
}
