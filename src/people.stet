// The routes that make someone an operator, a manager or a researcher. A path's :person is the name
// that they joined with.
import error
import json { Json }
import server/http { Request, Response, SignedIn, Staff }
import server/members
import server/saved_state { Tx }
import server/verbs { Verbs }
import ./access
import ./roles { founder_role, operator_role }
import ./state { Name, Seat, TeamId, database }

pub fn add_routes(edit router: http.Router<Text>) {
  router.read("GET /me", show_me)
  router.read("GET /operators", list_operators)
  router.write("PUT /operators/:person", add_operator)
  router.write("DELETE /operators/:person", remove_operator)
  router.read("GET /institutions/:institution/managers", list_managers)
  router.write("PUT /institutions/:institution/managers/:person", add_manager)
  router.write("DELETE /institutions/:institution/managers/:person", remove_manager)
  router.read("GET /institutions/:institution/teams/:team/researchers", list_researchers)
  router.write("PUT /institutions/:institution/teams/:team/researchers/:person", add_researcher)
  router.write(
    "DELETE /institutions/:institution/teams/:team/researchers/:person",
    remove_researcher,
  )
}

fn member_id(tx: Tx, person: Str) -> Text { error.found(tx.members.by_name(person)).id }

data TeamName is Json { institution: Text, team: Text }
data Me is Json { is_operator: Bool, manages: List<Text>, teams: List<TeamName> }

fn show_me(caller: SignedIn<Text>, request: Request) -> Me {
  database.read(request, state => Me {
    is_operator: access.is_operator(caller),
    manages: state.managers.all_with_key(it => it.member, caller.id).keys().map(key => key.0),
    teams: state.researchers
      .all_with_key(it => it.member, caller.id)
      .keys()
      .map(((team, _)) => { TeamName { institution: team.institution, team: team.name } }),
  })
}

// A new founder outranks everyone, and so can dismiss one whose account was stolen. This does
// nothing if the name is taken.
pub fn add_founder_from_env() {
  var role = founder_role
  for member in database.members().list().items { role = max(role, member.role + 1) }
  members.add_admin_from_env("OPERATOR_NAME", "OPERATOR_PASSWORD", database, role)
}

// A founder who's appointed stays one.
fn add_operator(caller: Staff<Text>, request: Request, person: Str) -> Response {
  change_role(caller, request, person, role => max(role, operator_role))
}

fn remove_operator(caller: Staff<Text>, request: Request, person: Str) -> Response {
  change_role(caller, request, person, _ => 0)
}

// server/members refuses this with 403, unless the caller outranks the person.
fn change_role(
  caller: Staff<Text>,
  request: Request,
  person: Str,
  new_role: pure fn(Int) -> Int,
) -> Response {
  database.write(request, caller, (_, tx) => {
    access.check_is_founder(tx)
    member = error.found(tx.members.by_name(person))
    members.set_role(edit tx, member.id, new_role(member.role), members.as_staff(caller), database)
    http.empty(204)
  })
}

data People is Json { people: List<Text> }

fn people_named(ids: [Text]) -> People {
  accounts = database.members()
  names = ids.map(id => (accounts.get(id) else panic("accounts are never removed")).name)
  People { people: names.sorted() }
}

// Roles have no index, so this reads every account.
fn list_operators(_: Staff<Text>, request: Request) -> People {
  accounts = database.members()
  request.compute(() => {
    operators = accounts.list().items.filter(member => member.role >= operator_role)
    People { people: operators.map(member => member.name).sorted() }
  })
}

fn list_managers(caller: SignedIn<Text>, request: Request, institution: Name) -> People {
  people_named(database.read(request, state => {
    access.check_manages(state, caller, institution)
    state.managers.all().under(institution).keys().map(key => key.1)
  }))
}

fn add_manager(caller: Staff<Text>, request: Request, institution: Name, person: Str) -> Response {
  database.write(request, caller, (state, tx) => {
    if not state.institutions.has(institution) { fail error.not_found() }
    state.managers.put((institution, member_id(tx, person)), Seat { since: tx.now })
    http.empty(204)
  })
}

fn remove_manager(
  caller: Staff<Text>,
  request: Request,
  institution: Name,
  person: Str,
) -> Response {
  database.write(request, caller, (state, tx) => {
    id = member_id(tx, person)
    if not state.managers.has((institution, id)) { fail error.not_found() }
    state.managers.remove((institution, id))
    tx.withhold_stored_responses(id)
    http.empty(204)
  })
}

fn list_researchers(
  caller: SignedIn<Text>,
  request: Request,
  institution: Name,
  team: Name,
) -> People {
  people_named(database.read(request, state => {
    team_id = TeamId { institution, name: team }
    access.check_sees_team(state, caller, team_id)
    state.researchers.all().under(team_id).keys().map(key => key.1)
  }))
}

fn add_researcher(
  caller: SignedIn<Text>,
  request: Request,
  institution: Name,
  team: Name,
  person: Str,
) -> Response {
  database.write(request, caller, (state, tx) => {
    access.check_manages(state, caller, institution)
    team_id = TeamId { institution, name: team }
    if not state.teams.has(team_id) { fail error.not_found() }
    state.researchers.put((team_id, member_id(tx, person)), Seat { since: tx.now })
    http.empty(204)
  })
}

fn remove_researcher(
  caller: SignedIn<Text>,
  request: Request,
  institution: Name,
  team: Name,
  person: Str,
) -> Response {
  database.write(request, caller, (state, tx) => {
    access.check_manages(state, caller, institution)
    (team_id, id) = (TeamId { institution, name: team }, member_id(tx, person))
    if not state.researchers.has((team_id, id)) { fail error.not_found() }
    state.researchers.remove((team_id, id))
    tx.withhold_stored_responses(id)
    http.empty(204)
  })
}
