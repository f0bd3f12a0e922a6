// Who may do what. Handlers don't test the caller themselves.
//
// Each check fails with 403 for someone who lacks the right, and only then with 404 if the
// institution or the team doesn't exist.
import error
import server/http { SignedIn }
import server/saved_state { Tx }
import ./roles { founder_role, operator_role }
import ./state { State, TeamId }

pub fn is_operator(caller: SignedIn<Text>) -> Bool { caller.role >= operator_role }

// Only founders appoint and dismiss operators, so nobody can leave a way back in.
pub fn check_is_founder(tx: Tx) {
  if tx.role < founder_role { fail error.forbidden() }
}

fn manages(state: State, caller: SignedIn<Text>, institution: Str) -> Bool {
  is_operator(caller) or state.managers.has((institution, caller.id))
}

// Managers set their teams' shares, and say who is in each team.
pub fn check_manages(state: State, caller: SignedIn<Text>, institution: Str) {
  if not manages(state, caller, institution) { fail error.forbidden() }
  if not state.institutions.has(institution) { fail error.not_found() }
}

// How an institution is divided is for its own people to see.
pub fn check_belongs_to(state: State, caller: SignedIn<Text>, institution: Str) {
  seats = state.researchers.all_with_key(it => it.member, caller.id).keys()
  if not seats.any(((team, _)) => team.institution == institution) {
    check_manages(state, caller, institution)
  }
}

// A team's own records are for its researchers, and for those who manage it.
pub fn check_sees_team(state: State, caller: SignedIn<Text>, team: TeamId) {
  if not state.researchers.has((team, caller.id)) { check_manages(state, caller, team.institution) }
  if not state.teams.has(team) { fail error.not_found() }
}

// Only a team's own researchers act on its sessions. Not even an operator does.
pub fn check_works_in(state: State, tx: Tx, team: TeamId) {
  if not state.researchers.has((team, tx.user_id)) { fail error.forbidden() }
}

// What's known about the whole machine is for anyone who has a part in it.
pub fn check_is_partner(state: State, caller: SignedIn<Text>) {
  seats = state.managers.count_by(it => it.member, caller.id)
    + state.researchers.count_by(it => it.member, caller.id)

  if seats == 0 and not is_operator(caller) { fail error.forbidden() }
}
