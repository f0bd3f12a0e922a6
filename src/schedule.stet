// Decides when each requested session runs. `now` is always the current minute, which has already
// begun, so the first that can be booked is the one after it.
import ./spans { FreeTime, Span }
import ./state { Session, State, Status, TeamId, longest_session }
import ./usage { institution_standing, save_session, team_standing }
import ./waiting_list { InstitutionLine, TeamLine, Wish }

// Saves a new request. It's booked in the earliest free time in its window, or else it waits.
pub fn add(edit state: State, id: Str, take session: Session, now: Int) {
  require session.status is :waiting and session.window.start > now

  var free = free_time(state, session.window)
  if free.take_slot(session.window, session.minutes) is some(slot) {
    session.status = :booked(slot)
  }

  save_session(edit state, id, session)
}

pub fn cancel(edit state: State, id: Str, now: Int) {
  require state.session(id).is_open(now)

  freed = state.session(id).slot()
  set_status(edit state, id, :canceled)
  if freed is some(slot) { offer(edit state, slot, now) }
}

fn set_status(edit state: State, id: Str, status: Status) {
  save_session(edit state, id, Session { ..state.session(id), status })
}

// Offers time that has just been freed to the requests that are waiting. None of them had room
// before, so any slot that one gets now overlaps `freed`, and only the time near it is searched.
fn offer(edit state: State, freed: Span, now: Int) {
  near = spans.between(max(freed.start - longest_session, now + 1), freed.end + longest_session)
    else return
  free = free_time(state, near)
  var wishes = List<(TeamId, Wish)>()
  for row in state.sessions.all_by(it => it.last_start).from(near.start) {
    session = row.value()
    window = session.window.shared_with(near) else continue
    if free.has_room(window, session.minutes) {
      wishes.push((session.team, Wish { id: row.key(), window, minutes: session.minutes }))
    }
  }

  for (id, slot) in waiting_list.serve(line_up(state, wishes, now), free) {
    set_status(edit state, id, :booked(slot))
  }
}

fn line_up(state: State, take wishes: List<(TeamId, Wish)>, now: Int) -> List<InstitutionLine> {
  wishes.sort_by(((_, wish)) => wish.id[..])
  var by_team = Map<TeamId, Deque<Wish>>()
  for (team, wish) in take wishes { by_team.get_or_insert(team, Deque()).push_back(wish) }

  var lines = Map<Text, InstitutionLine>()
  for team, team_wishes in by_team {
    edit line = lines.get_or_insert_by(team.institution, () => {
      InstitutionLine { standing: institution_standing(state, team.institution, now), teams: [] }
    })

    line.teams.push(TeamLine { standing: team_standing(state, team, now), wishes: team_wishes })
  }

  lines.values()
}

fn free_time(state: State, range: Span) -> FreeTime {
  FreeTime(range, state.bookings_in(range).map(booking => booking.slot))
}
