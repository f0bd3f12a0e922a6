// The routes by which operators divide the machine among institutions, and managers divide an
// institution's part among its teams.
import json { Json }
import server/http { Request, Response, SignedIn, Staff }
import server/verbs { Verbs }
import ./access
import ./state { Institution, Name, Shares, Team, TeamId, database }

pub fn add_routes(edit router: http.Router<Text>) {
  router.write("PUT /institutions/:institution", set_shares)
  router.write("PUT /institutions/:institution/teams/:team", set_team_shares)
}

data NewShares is Json { shares: Shares }
data InstitutionView is Json { institution: Text, shares: Int }

fn set_shares(
  caller: Staff<Text>,
  request: Request,
  institution: Name,
  new: NewShares,
) -> Response {
  database.write(request, caller, (state, _) => {
    status: u16 = if state.institutions.has(institution) { 200 } else { 201 }
    state.institutions.put(institution, Institution { shares: new.shares })
    http.json_of(status, InstitutionView { institution, shares: new.shares })
  })
}

data TeamView is Json { institution: Text, team: Text, shares: Int }

fn set_team_shares(
  caller: SignedIn<Text>,
  request: Request,
  institution: Name,
  team: Name,
  new: NewShares,
) -> Response {
  database.write(request, caller, (state, _) => {
    access.check_manages(state, caller, institution)
    id = TeamId { institution, name: team }
    status: u16 = if state.teams.has(id) { 200 } else { 201 }
    state.teams.put(id, Team { shares: new.shares })
    http.json_of(status, TeamView { institution, team, shares: new.shares })
  })
}
