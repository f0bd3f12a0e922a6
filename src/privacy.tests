// How an institution is divided is for its own people to see. Each scene is played in two worlds
// that differ only in south's teams, with bumps turned on, and north must be sent the same in both.
//
// Every name and id in a scene is then tried in every route, so these have as few as they can.
import server/scenarios { TestClient }
import server/two_worlds { Worlds }
import ./scenes { Lab, add_institution, operator, record_outage, shares_body, sign_up, with_server }

// Adds someone who manages an institution of that name.
fn add_manager(olga: TestClient, name: Str, shares: Int) -> TestClient {
  add_institution(olga, name, shares)
  manager = sign_up(name)
  expect olga.put("/institutions/{name}/managers/{name}", "").status() == 204
  manager
}

// The manager is its researcher, and so sees all that anyone in the institution does.
fn add_own_lab(manager: TestClient, institution: Str, team: Str, shares: Int) -> Lab {
  path = "/institutions/{institution}/teams/{team}"
  expect manager.put(path, shares_body(shares)).status() == 201
  expect manager.put("{path}/researchers/{institution}", "").status() == 204
  Lab { client: manager, path }
}

// North has one team, and south has two.
data Partners { north: Lab, south: TestClient, optics: Lab, ions: Lab }

fn set_up(north_shares: Int, south_shares: Int) -> Partners {
  olga = operator()
  (north, south) =
    (add_manager(olga, "north", north_shares), add_manager(olga, "south", south_shares))
  Partners {
    north: add_own_lab(north, "north", "optics", shares: 7),
    south,
    optics: add_own_lab(south, "south", "optics", shares: 1),
    ions: add_own_lab(south, "south", "ions", shares: 7),
  }
}

// Everyone wants this hour.
fn Lab.compete(self) -> scenarios.Reply { @ask_for_hours(21, 9, 10) }

fn Partners.either_competes(self, edit worlds: Worlds) {
  _ = worlds.secretly_either(
    @south,
    [@north.client],
    () => @optics.compete(),
    () => @ions.compete(),
  )
}

fn Lab.split(self, name: Str) -> scenarios.Reply {
  @client.post("{@path}/split", "\{\"name\":\"{name}\",\"shares\":1}")
}

test "a bumped team can't tell which of another institution's teams bumped it" with scenarios {
  set_time_limit(5m)
  two_worlds.run(with_server, worlds => {
    partners = set_up(north_shares: 1, south_shares: 7)
    held = partners.north.compete()
    partners.either_competes(edit worlds)
    expect partners.north.latest(held).int_at("bumps") == 1
  })
}

test "a team can't tell which of another institution's teams it bumped" with scenarios {
  set_time_limit(5m)
  two_worlds.run(with_server, worlds => {
    partners = set_up(north_shares: 7, south_shares: 1)
    partners.either_competes(edit worlds)
    expect partners.north.compete().text_at("status") == "booked"
  })
}

test "other institutions can't tell that one has split a team" with scenarios {
  set_time_limit(5m)
  two_worlds.run(with_server, worlds => {
    Partners { north, south, ions, .. } = set_up(north_shares: 1, south_shares: 7)
    _ = worlds.secretly(south, [north.client], () => ions.split("traps"))
    held = north.compete()
    _ = ions.compete()
    expect north.latest(held).int_at("bumps") == 1
    expect north.split("traps").status() == 201  // The name isn't taken, whatever south has done.
  })
}

test "a team can't tell which of another institution's teams its make-up bumped" with scenarios {
  set_time_limit(5m)
  two_worlds.run(with_server, worlds => {
    partners = set_up(north_shares: 7, south_shares: 1)
    lost = partners.north.ask_for_hours(20, 9, 11)
    _ = record_outage(operator(), 20, "09:00", "11:00")
    partners.either_competes(edit worlds)
    expect partners.north.make_up_hour(lost, 21, 9).text_at("status") == "booked"
  })
}
