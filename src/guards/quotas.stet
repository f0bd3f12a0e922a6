// How much may be stored.
part of guards

pub fn Change.limits_institutions(self) -> Bool { @after.institutions.size() <= 100 }

pub fn Change.limits_teams(self) -> Bool {
  @after.teams.all_changes(@before.teams, (team, _, _) => {
    @after.teams.count_by(it => it.institution, team.institution) <= 200
  })
}

pub fn Change.limits_researchers(self) -> Bool {
  @after.researchers.all_changes(@before.researchers, ((team, _), _, _) => {
    @after.researchers.count_under(team) <= 1_000
  })
}

// This and the next are for whole institutions, since splitting a team would double a team's quota.
pub fn Change.limits_open_requests(self) -> Bool {
  @after.sessions.all_new_values(
    @before.sessions,
    session => session.team.institution,
    name => {
      @after.sessions.all_by(it => it.open_until).under(name).after((name, @now)).count() <= 1_000
    },
  )
}

pub fn Change.limits_daily_requests(self) -> Bool {
  @after.sessions.all_new_values(
    @before.sessions,
    session => session.team.institution,
    name => {
      @after.sessions.count_by(it => it.day_requested, (name, @now.floor_div(day))) <= 2_000
    },
  )
}
