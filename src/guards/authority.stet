// Who may change what.
part of guards

fn Change.is_by_operator(self) -> Bool { @role >= operator_role }

pub fn Change.only_founders_set_roles(self) -> Bool { @role >= founder_role or not @sets_roles }

pub fn Change.only_operators_set_policy(self) -> Bool {
  @is_by_operator() or @after.policy == @before.policy
}

pub fn Change.only_operators_set_outages(self) -> Bool {
  @after.outages.all_changes(@before.outages, (_, _, _) => @is_by_operator())
}

pub fn Change.only_operators_set_institutions(self) -> Bool {
  @after.institutions.all_changes(@before.institutions, (_, _, _) => @is_by_operator())
    and @after.managers.all_changes(@before.managers, (_, _, _) => @is_by_operator())
}

pub fn Change.only_managers_set_teams(self) -> Bool {
  @is_by_operator()
    or (@after.teams.all_changes(@before.teams, (team, _, _) => {
      @before.managers.has((team.institution, @user))
    })
      and @after.researchers.all_changes(@before.researchers, ((team, _), _, _) => {
        @before.managers.has((team.institution, @user))
      }))
}

// The rules on who acts for a team, and on how it loses a booking, all rest on this one.
pub fn Change.keeps_teams(self) -> Bool {
  @after.sessions.all_changes(@before.sessions, (_, was, is_now) => {
    if was is some(earlier) and is_now is some(session) {
      session.team == earlier.team
    } else {
      true
    }
  })
}

pub fn Change.only_researchers_ask(self) -> Bool {
  @after.sessions.all_changes(@before.sessions, (_, was, is_now) => {
    session = is_now else return true
    not asks_anew(was, session) or @before.researchers.has((session.team, @user))
  })
}

// Changing a request, or bringing back one that was canceled, is asking too.
fn asks_anew(was: Session?, is_now: Session) -> Bool {
  earlier = was else return true
  is_now.minutes != earlier.minutes
    or is_now.window != earlier.window
    or (earlier.status is :canceled and is_now.status is not :canceled)
}

pub fn Change.only_researchers_cancel(self) -> Bool {
  @after.sessions.all_changes(@before.sessions, (_, was, changed) => {
    session = changed else return false
    session.status is not :canceled
      or @before.researchers.has((session.team, @user))
      or differs_only_in_charge(was, session)
  })
}

// An operator's outage may change a charge, and the rule on lost minutes says to what.
fn differs_only_in_charge(was: Session?, is_now: Session) -> Bool {
  earlier = was else return false
  earlier.canceled_late is not none
    and is_now.canceled_late == earlier.canceled_late
    and is_now == Session { ..earlier, charged_minutes: is_now.charged_minutes }
}
