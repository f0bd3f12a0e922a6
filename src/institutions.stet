// The routes by which operators divide the machine among institutions, and managers divide an
// institution's part among its teams.
import error
import json { Json }
import server/http { Request, Response, SignedIn, Staff }
import server/verbs { Verbs }
import ./access
import ./state { Institution, Name, Shares, State, Team, TeamId, database }

pub fn add_routes(edit router: http.Router<Text>) {
  router.write("PUT /institutions/:institution", set_shares)
  router.write("PUT /institutions/:institution/teams/:team", set_team_shares)
  router.write("POST /institutions/:institution/teams/:team/split", split_team)
}

data NewShares is Json { shares: Shares }
data InstitutionView is Json { institution: Text, shares: Int }

fn set_shares(
  caller: Staff<Text>,
  request: Request,
  institution: Name,
  new: NewShares,
) -> Response {
  database.write(request, caller, (state, _) => {
    status: u16 = if state.institutions.has(institution) { 200 } else { 201 }
    state.institutions.put(institution, Institution { shares: new.shares })
    http.json_of(status, InstitutionView { institution, shares: new.shares })
  })
}

data TeamView is Json { institution: Text, team: Text, shares: Int }

fn set_team_shares(
  caller: SignedIn<Text>,
  request: Request,
  institution: Name,
  team: Name,
  new: NewShares,
) -> Response {
  database.write(request, caller, (state, _) => {
    access.check_manages(state, caller, institution)
    id = TeamId { institution, name: team }
    status: u16 = if state.teams.has(id) { 200 } else { 201 }
    state.teams.put(id, Team { shares: new.shares })
    http.json_of(status, TeamView { institution, team, shares: new.shares })
  })
}

data NewTeam is Json { name: Name, shares: Shares }

fn split_team(
  caller: SignedIn<Text>,
  request: Request,
  institution: Name,
  team: Name,
  new: NewTeam,
) -> Response {
  database.write(request, caller, (state, _) => {
    access.check_manages(state, caller, institution)
    split(edit state, TeamId { institution, name: team }, new.name, new.shares)
    http.json_of(201, TeamView { institution, team: new.name, shares: new.shares })
  })
}

// Moves some of a team's shares to a new team. Its people, sessions and use stay where they are.
pub fn split(edit state: State, team: TeamId, name: Name, shares: Shares) {
  // No institution's shares or use change, and the teams have as many shares as they had.
  claim identical(state, State { ..old state, teams: state.teams })
  claim state.teams.sum_change(old state.teams, each => each.shares) == 0

  // The shares go to a new team of the same institution, and no other team's change.
  spec offshoot = TeamId { institution: team.institution, name }
  claim if succeeds {
    shares_of(state, team) == shares_of(old state, team) - shares
      and shares_of(state, offshoot) == shares
  }

  claim every other: TeamId {
    if fails or (other != team and other != offshoot) {
      shares_of(state, other) == shares_of(old state, other)
    }
  }

  // It's only refused if the name is taken, or the team would have no shares left.
  claim succeeds == (shares_of(old state, offshoot) == 0 and shares < shares_of(old state, team))

  whole = error.found(state.teams.get(team))
  new_id = TeamId { institution: team.institution, name }
  if state.teams.has(new_id) { fail error.conflict("that team exists", code: "taken") }
  kept = Shares.of(whole.shares - shares)
    else fail error.conflict("the team has to keep at least one share", code: "too_few_shares")

  state.teams.put(team, Team { shares: kept })
  state.teams.insert(new_id, Team { shares })
}

// This is 0 if there's no such team.
spec fn shares_of(state: State, team: TeamId) -> Int { state.teams.row(team)?.shares else 0 }
