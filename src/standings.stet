// The routes that show how each group's use compares with its entitlement.
import json { Json }
import server/http { Request, SignedIn }
import server/verbs { Verbs }
import ./access
import ./fairness { Entitlement, Standing, whole_machine }
import ./state { Name, Shares, State, TeamId, read_at_present }
import ./usage { Use, shown_minutes, shown_minutes_per_share }

pub fn add_routes(edit router: http.Router<Text>) {
  router.read("GET /institutions", list_institutions)
  router.read("GET /institutions/:institution/teams", list_teams)
  router.read("GET /institutions/:institution/teams/:team", show_team)
}

data Group { name: Text, shares: Shares, use: Use }

fn Group.standing(self) -> Standing { Standing { use: @use.total(), shares: @shares } }

// `rank` is 1 for the peer who is served first, and peers who tie have the same one.
data StandingView is Json {
  name: Text,
  rank: Int,
  shares: Int,
  entitlement_percent: F64,
  recent_minutes: F64,
  booked_minutes: F64,
  minutes_per_share: F64,
}

data Ranked { entitlement: Entitlement, view: StandingView }

fn rank(whole: Entitlement, peers: [Group]) -> List<Ranked> {
  entitlements = fairness.divide(whole, peers.map(peer => peer.shares))
  var ranked = List<Ranked>()
  for at, group in peers {
    view = StandingView {
      name: group.name,
      rank: 1 + peers.count(peer => peer.standing().ranks_before(group.standing())),
      shares: group.shares,
      entitlement_percent: F64(entitlements[at]) * 100.0 / F64(whole_machine),
      recent_minutes: shown_minutes(group.use.recent),
      booked_minutes: shown_minutes(group.use.booked),
      minutes_per_share: shown_minutes_per_share(group.standing()),
    }

    ranked.push(Ranked { entitlement: entitlements[at], view })
  }

  ranked.sort_by(each => each.view.rank)
  ranked
}

fn rank_institutions(state: State, now: Int) -> List<Ranked> {
  groups = state.institutions.all().to_list().map(((name, institution)) => {
    Group { name, shares: institution.shares, use: usage.of_institution(state, name, now) }
  })

  rank(whole_machine, groups)
}

// The institutions' standings and entitlements are the same, whatever their teams are and have
// used.
pub proof fn teams_are_hidden(state: State, other: State, now: Int) {
  require identical(state.institutions, other.institutions)
    and identical(state.institution_minutes, other.institution_minutes)
    and state.policy == other.policy
  claim if rank_institutions(state, now) returns shown
      and rank_institutions(other, now) returns also_shown {
    identical(shown, also_shown)
  }
}

fn rank_teams(state: State, institution: Ranked, now: Int) -> List<Ranked> {
  teams = state.teams.all_with_key(it => it.institution, institution.view.name).to_list()
  groups = teams.map(((id, team)) => {
    Group { name: id.name, shares: team.shares, use: usage.of_team(state, id, now) }
  })

  rank(institution.entitlement, groups)
}

fn named(peers: [Ranked], name: Str) -> Ranked {
  peers.first_where(peer => peer.view.name == name) else panic("the access check found this group")
}

data Standings is Json { items: List<StandingView> }

fn list_institutions(caller: SignedIn<Text>, request: Request) -> Standings {
  read_at_present(request, (state, now) => {
    access.check_is_partner(state, caller)
    Standings { items: rank_institutions(state, now).map(each => each.view) }
  })
}

fn list_teams(caller: SignedIn<Text>, request: Request, institution: Name) -> Standings {
  read_at_present(request, (state, now) => {
    access.check_belongs_to(state, caller, institution)
    parent = named(rank_institutions(state, now), institution)
    Standings { items: rank_teams(state, parent, now).map(each => each.view) }
  })
}

// The first counts against other institutions, and the second against the institution's own teams.
data TeamStanding is Json { institution: StandingView, team: StandingView }

fn show_team(
  caller: SignedIn<Text>,
  request: Request,
  institution: Name,
  team: Name,
) -> TeamStanding {
  read_at_present(request, (state, now) => {
    access.check_sees_team(state, caller, TeamId { institution, name: team })
    parent = named(rank_institutions(state, now), institution)
    TeamStanding {
      institution: parent.view,
      team: named(rank_teams(state, parent, now), team).view,
    }
  })
}
