// How much of the machine each team and institution has had, with old use fading.
//
// The State keeps their minutes by day, so adding them up takes no longer when there are more
// sessions. A session counts on the day that it starts.
import server/store
import ./calendar_rules { only_saves_sessions }
import ./fairness { Standing }
import ./policy { HalfLife }
import ./spans { day }
import ./state { Session, State, TeamId }

// Use is weighed in integers, so that every comparison is exact. This is one minute, unfaded.
pub const full_weight = 1 << 16

// After this many half-lives, nothing is left of `full_weight`.
const half_lives_kept = 17

// What a minute counts for when it's `age` days old. That halves in each half-life, and falls
// evenly from one halving to the next.
fn weight(age: Int, half_life: HalfLife) -> Int {
  if age <= 0 { return full_weight }
  if age >= half_lives_kept * half_life { return 0 }
  unhalved = full_weight - full_weight * (age % half_life) / (2 * half_life)
  unhalved >> (age / half_life)
}

// Weighed minutes. `recent` is from before today, and `booked` is from today on.
pub data Use { recent: Int = 0, booked: Int = 0 }

pub fn Use.total(self) -> Int { @recent + @booked }

// Replies show use as minutes, to six places. Nothing is decided from those.
pub fn shown_minutes(weighed: Int) -> F64 { shown(F64(weighed) / F64(full_weight)) }

pub fn shown_minutes_per_share(standing: Standing) -> F64 {
  shown(F64(standing.use) / F64(full_weight * standing.shares))
}

fn shown(minutes: F64) -> F64 { (minutes * 1e6).round() / 1e6 }

pub fn of_team(state: State, team: TeamId, now: Int) -> Use {
  add_up(state.team_minutes, team, now.floor_div(day), state.policy.half_life_days)
}

pub fn of_institution(state: State, institution: Str, now: Int) -> Use {
  add_up<Text>(
    state.institution_minutes,
    institution,
    now.floor_div(day),
    state.policy.half_life_days,
  )
}

// A team's use and shares as they count against a rival: its own if they're of one institution, and
// otherwise its institution's.
pub spec fn standing_against(state: State, team: TeamId, rival: TeamId, now: Int) -> (Int, Int)? {
  (today, half_life) = (now.floor_div(day), state.policy.half_life_days)
  if team.institution == rival.institution {
    if add_up(state.team_minutes, team, today, half_life) returns use {
      return (use.recent + use.booked, (try state.teams.row(team)).shares)
    }
  } else if add_up(state.institution_minutes, team.institution, today, half_life) returns use {
    return (use.recent + use.booked, (try state.institutions.row(team.institution)).shares)
  }

  none
}

pub fn team_standing(state: State, team: TeamId, now: Int) -> Standing {
  row = state.teams.get(team) else panic("teams are never removed")
  Standing { use: of_team(state, team, now).total(), shares: row.shares }
}

pub fn institution_standing(state: State, institution: Str, now: Int) -> Standing {
  row = state.institutions.get(institution) else panic("institutions are never removed")
  Standing { use: of_institution(state, institution, now).total(), shares: row.shares }
}

fn add_up<K: store.SavedKey>(
  minutes: store.Table<(K, Int), Int>,
  owner: K,
  today: Int,
  half_life: HalfLife,
) -> Use {
  var use = Use {}
  for row in minutes.all()
      .after((owner, today - half_lives_kept * half_life))
      .through((owner, Int.max_value())) {
    age = today - row.key().1
    weighed = row.value() * weight(age, half_life)
    if age > 0 { use.recent += weighed } else { use.booked += weighed }
  }

  use
}

// Saves a session, and keeps the daily minutes in step. Every change to one goes through here.
pub fn save_session(edit state: State, id: Str, take session: Session) {
  claim state.sessions.row(id) == old session
    and state.sessions.differs_only_at(old state.sessions, id)
  claim only_saves_sessions(old state, state)

  if state.sessions.get(id) is some(earlier) {
    count(edit state, earlier, -earlier.counted_minutes())
  }

  count(edit state, session, session.counted_minutes())
  state.sessions.put(id, session)
}

fn count(edit state: State, session: Session, minutes: Int) {
  if minutes == 0 { return }
  add_to(edit state.team_minutes, (session.team, session.counted_day()), minutes)
  add_to(edit state.institution_minutes, (session.team.institution, session.counted_day()), minutes)
}

fn add_to<K: store.SavedKey>(edit totals: store.Table<K, Int>, key: K, minutes: Int) {
  total = (totals.get(key) else 0) + minutes
  if total == 0 { totals.remove(key) } else { totals.put(key, total) }
}
