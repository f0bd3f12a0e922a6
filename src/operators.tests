// Who may appoint and dismiss operators, and how the machine is taken back from a thief.
import json
import random
import tasks
import server/members
import server/saved_state
import server/scenarios { TestClient, anonymous, as_user, start }
import ./main
import ./state { database }
import ./scenes {
  add_institution, add_partner, log_in, operator, shares_body, sign_up, with_server,
}

fn restart_with(name: Str) {
  start(["OPERATOR_NAME={name}", "OPERATOR_PASSWORD={name} password"])
}

fn appoint(by: TestClient, name: Str) -> Int { by.put("/operators/{name}", "").status() }
fn dismiss(by: TestClient, name: Str) -> Int { by.delete("/operators/{name}").status() }

fn is_operator(client: TestClient) -> Bool { client.get("/me").json_at("is_operator") == "true" }

fn operators(client: TestClient) -> Text { client.get("/operators").json_at("people") }

fn steal_from_olga() -> TestClient {
  body = "old_password=olga+password&new_password=a+stolen+secret"
  as_user("thief").with_login(operator().post("/password", body, :form))
}

test "a founder appoints and dismisses operators, who can't dismiss her" with scenarios {
  with_server(() => {
    (olga, otto) = (operator(), sign_up("otto"))
    expect appoint(otto, "otto") == 403
    expect dismiss(otto, "otto") == 403
    expect appoint(olga, "otto") == 204
    add_institution(otto, "north", 1)
    expect dismiss(otto, "olga") == 403
    expect dismiss(olga, "otto") == 204
    expect otto.put("/institutions/north", shares_body(2)).status() == 403
  })
}

test "a new founder takes the machine back from a thief, for good" with scenarios {
  with_server(() => {
    thief = steal_from_olga()
    restart_with("nina")
    nina = log_in("nina")
    expect dismiss(thief, "nina") == 403 and dismiss(nina, "nina") == 403
    expect dismiss(nina, "olga") == 204
    expect thief.put("/institutions/north", shares_body(1)).status() == 403

    restart_with("olga")
    expect is_operator(nina) and not is_operator(thief)
    expect operators(nina) == `["nina"]`
    expect appoint(nina, "olga") == 204 and is_operator(thief)
    _ = sign_up("spare")
    expect appoint(thief, "spare") == 403 and dismiss(thief, "spare") == 403
  })
}

test "a dismissed operator can't come back through a spare account" with scenarios {
  with_server(() => {
    (olga, eve, spare) = (operator(), sign_up("eve"), sign_up("spare"))
    expect appoint(olga, "eve") == 204 and appoint(eve, "spare") == 403
    expect operators(olga) == `["eve","olga"]` and operators(eve) == `["eve","olga"]`

    // This saves just what Eve's appointment did in earlier releases.
    expect appoint(olga, "spare") == 204 and operators(olga) == `["eve","olga","spare"]`
    expect dismiss(olga, "eve") == 204 and appoint(spare, "eve") == 403
    expect operators(spare) == `["olga","spare"]`
  })
}

test "a dismissed operator keeps their other parts, which don't show them the operators"
    with scenarios {
  with_server(() => {
    (olga, eve) = (operator(), sign_up("eve"))
    expect appoint(olga, "eve") == 204
    optics = add_partner(eve, "north", "optics")
    for seat in ["/institutions/north/managers/eve", "{optics.path}/researchers/eve"] {
      expect eve.put(seat, "").status() == 204
    }

    expect dismiss(olga, "eve") == 204
    expect eve.get("/me").body
      == `{"is_operator":false,"manages":["north"],"teams":[{"institution":"north","team":"optics"}]}`
    for client in [eve, optics.client] { expect client.get("/operators").status() == 403 }
    expect anonymous().get("/operators").status() == 401
  })
}

test "a thief who races their dismissal appoints nobody unseen, and stays dismissed"
    with scenarios {
  with_server(() => {
    (thief, spare) = (steal_from_olga(), sign_up("spare"))
    restart_with("nina")
    nina = log_in("nina")
    statuses = simulate(only: [], () => tasks.map_index(3, i => match i {
      0 => dismiss(nina, "olga")
      1 => appoint(thief, "spare")
      else => appoint(spare, "olga")
    }))

    expect (statuses[0], statuses[1], statuses[2]) is (204, 204 | 403, 403)
    expect operators(nina) == if statuses[1] == 204 { `["nina","spare"]` } else { `["nina"]` }
  })
}

// Earlier releases gave every founder role 2.
fn earlier_or_this_release() -> u8 {
  if Env.get("EARLIER") is none { return main.main() }
  with saved_state.Store = database.open() {
    members.add_admin_from_env("EARLIER", "PASSWORD", database, role: 2)
  }

  0
}

test "a new founder outranks those in saved data, who stay each other's equals" with scenarios {
  scenarios.run(() => earlier_or_this_release() catch _ { 1 }, autostart: false, () => {
    for name in ["olga", "otto"] {
      expect scenarios.run_command("DATA=data EARLIER={name} PASSWORD='{name} password'").exit_code
        == 0
    }

    restart_with("otto")
    (thief, otto) = (steal_from_olga(), log_in("otto"))
    expect dismiss(thief, "otto") == 403 and dismiss(otto, "olga") == 403

    restart_with("nina")
    expect dismiss(thief, "nina") == 403
    for name in ["olga", "otto"] { expect dismiss(log_in("nina"), name) == 204 }
    expect not is_operator(thief) and not is_operator(otto)
  })
}

const names: List<Text> = ["olga", "nina", "pia", "eve", "spare"]

// Who should have which part, by README.md's words. The founders are oldest first.
data Office { clients: Map<Text, TestClient>, founders: List<Text>, operators: Set<Text> }

fn Office.restart(edit self, name: Str) {
  restart_with(name)
  if @clients.has(name) { return }
  @clients[name] = log_in(name)
  @founders.push(name)
  _ = @operators.add(name)
}

fn Office.due_status(self, by: Str, name: Str) -> Int {
  rank = @founders.find(by) else return 403
  if not @clients.has(name) { return 404 }
  if @founders[rank..].has(name) { 403 } else { 204 }
}

fn Office.try_to_appoint(edit self, by: Str, name: Str) {
  due = @due_status(by, name)
  expect appoint(@clients[by], name) == due
  if due == 204 { _ = @operators.add(name) }
}

fn Office.try_to_dismiss(edit self, by: Str, name: Str) {
  due = @due_status(by, name)
  expect dismiss(@clients[by], name) == due
  if due != 204 { return }
  @founders.retain(founder => founder != name)
  _ = @operators.swap_remove(name)
}

test "after any history, the operators are those whom the founders chose" (seed: Int)
    with scenarios {
  set_time_limit(120s)
  with_server(() => {
    var rng = random.new(seed)
    var office = Office {
      clients: Map.of_pairs([
        ("olga", operator()),
        ("eve", sign_up("eve")),
        ("spare", sign_up("spare")),
      ]),
      founders: ["olga"],
      operators: Set.of(["olga"]),
    }

    for _ in 0..30 {
      people = if rng.chance(0.5) { office.founders } else { office.clients.keys() }
      by = copy rng.choice(people) else panic("the last founder stays")
      name = names[rng.below(names.size)]
      match rng.below(5) {
        0 => office.restart(name)
        1 | 2 => office.try_to_appoint(by, name)
        else => office.try_to_dismiss(by, name)
      }

      expect operators(office.clients[office.founders[0]])
        == json.encode(office.operators.keys().sorted())
      for person, client in office.clients {
        expect is_operator(client) == office.operators.has(person)
      }
    }
  })
}
