// Decides when each requested session runs. `now` is always the current minute, which has already
// begun, so the first that can be booked is the one after it.
import ./displacement { Challenge, Contender, Contest, Held, Reason }
import ./spans { FreeTime, Span }
import ./state {
  Booking, Displacement, Event, Length, Notice, Outage, Session, State, Status, TeamId,
  longest_session,
}
import ./usage { institution_standing, save_session, team_standing }
import ./waiting_list { WaitingList, Wish }

pub fn add(edit state: State, id: Str, take session: Session, now: Int) {
  save_session(edit state, id, session)
  place(edit state, id, now)
}

// Books a waiting request in the earliest free time in its window. If there's none, it displaces
// other bookings if it may, and otherwise goes on waiting.
pub fn place(edit state: State, id: Str, now: Int) {
  require state.session(id).status is :waiting and state.session(id).is_open(now)

  session = state.session(id)
  window = Span { start: max(session.window.start, now + 1), end: session.window.end }
  var free = free_time(state, window)
  if free.take_slot(window, session.minutes) is some(slot) {
    return set_status(edit state, id, :booked(slot))
  }

  bookings = state.bookings_in(window)
  plan = challenge_by(state, session, window, bookings, now).best_plan() else return
  for bump in plan.bumps {
    displace(edit state, bookings[bump.booking], session.team, bump.reason, now)
  }

  set_status(edit state, id, :booked(plan.slot))

  // Those that were bumped may only take free time, so that one request can't set off a chain.
  bumped = plan.bumps.map(bump => bookings[bump.booking])
  freed = spans.hull(plan.slot, bumped.map(booking => booking.slot))
  offer(edit state, freed, now, bumped: bumped.map(booking => booking.id))
}

fn displace(edit state: State, booking: Booking, by: TeamId, reason: Reason, now: Int) {
  Booking { id, slot, session } = booking
  save_session(edit state, id, Session {
    ..session,
    status: :waiting,
    lost_minutes: 0,
    bumps: session.bumps + 1,
  })

  notify(edit state, id, :bumped(Displacement { from: slot, by, reason }), now)
}

fn challenge_by(
  state: State,
  session: Session,
  window: Span,
  bookings: [Booking],
  now: Int,
) -> Challenge {
  challenger = contender(state, session.team, now)
  var held = List<Held>(), contests = List<Contest>(), positions = Map<TeamId, Size>()
  for booking in bookings {
    // Another institution is one rival, whichever of its teams holds the booking.
    holder = booking.session.team
    rival = if holder.institution == session.team.institution {
      holder
    } else {
      TeamId { ..holder, name: "" }
    }

    if not positions.has(rival) {
      positions[rival] = contests.size
      contests.push(displacement.contest(challenger, contender(state, holder, now)))
    }

    held.push(Held {
      slot: booking.slot,
      counted_minutes: booking.session.counted_minutes(),
      bumps: booking.session.bumps,
      contest: positions[rival],
    })
  }

  outages = state.outages_in(window)
  Challenge { policy: state.policy, now, window, minutes: session.minutes, held, contests, outages }
}

fn contender(state: State, team: TeamId, now: Int) -> Contender {
  Contender {
    institution: team.institution,
    institution_standing: institution_standing(state, team.institution, now),
    team_standing: team_standing(state, team, now),
  }
}

pub fn cancel(edit state: State, id: Str, now: Int) {
  require state.session(id).is_open(now)

  freed = state.session(id).slot()
  set_status(edit state, id, :canceled)
  if freed is some(slot) { offer(edit state, slot, now) }
}

// Records or corrects an outage, or withdraws it if `outage` is none. No booking is moved.
pub fn set_outage(edit state: State, id: Str, outage: Outage?, now: Int) {
  earlier = state.outages.get(id)
  if outage is some(row) {
    state.outages.put(id, row)
    recount_lost(edit state, row.span, now)
  } else {
    state.outages.remove(id)
  }

  if earlier is some(row) {
    recount_lost(edit state, row.span, now)
    offer(edit state, row.span, now)
  }
}

fn recount_lost(edit state: State, range: Span, now: Int) {
  for booking in state.bookings_in(range) {
    Booking { id, slot, session } = booking
    lost_minutes = spans.covered_minutes(slot, state.outages_in(slot))
    if lost_minutes == session.lost_minutes { continue }
    save_session(edit state, id, Session { ..session, lost_minutes })
    notify(edit state, id, :outage(slot, lost_minutes), now)
  }
}

// A new slot is never in an outage, so nothing of it is lost.
fn set_status(edit state: State, id: Str, status: Status) {
  save_session(edit state, id, Session { ..state.session(id), status, lost_minutes: 0 })
}

fn notify(edit state: State, id: Str, take event: Event, now: Int) {
  team = state.session(id).team
  state.notices.insert((team, state.notices.count_under(team) + 1), Notice {
    session: id,
    at: now,
    event,
  })
}

// Offers time that has just been freed to the requests that are waiting. Those that were just
// `bumped` search their whole windows. None of the others had room before, so any slot that one of
// them gets overlaps `freed`, and they only search the time near it.
fn offer(edit state: State, freed: Span, now: Int, bumped: [Text] = []) {
  near = Span { start: freed.start - longest_session, end: freed.end + longest_session }
  searched = spans.hull(near, bumped.map(id => state.session(id).window))
  range = spans.between(max(searched.start, now + 1), searched.end) else return
  free = free_time(state, range)
  bumped_ids = Set.of(bumped)

  var candidates = List<Candidate>()
  for row in state.sessions.all_by(it => it.last_start).from(range.start) {
    Session { team, window: wanted, minutes, .. } = row.value()
    window = wanted.shared_with(if bumped_ids.has(row.key()) { range } else { near }) else continue
    if free.has_room(window, minutes) {
      candidates.push(Candidate { id: row.key(), team, window, minutes })
    }
  }

  // Ids sort in the order that the sessions were requested.
  candidates.sort_by(candidate => candidate.id[..])
  for (at, slot) in line_up(state, candidates, now).serve(free) {
    set_status(edit state, candidates[at].id, :booked(slot))
    notify(edit state, candidates[at].id, :booked(slot), now)
  }
}

// A waiting request, and the part of its window that it searches.
data Candidate { id: Text, team: TeamId, window: Span, minutes: Length }

fn line_up(state: State, candidates: [Candidate], now: Int) -> WaitingList {
  var wishes = List<Wish>(), institutions = Map<Text, Size>(), teams = Map<TeamId, Size>()
  for Candidate { team, window, minutes, .. } in candidates {
    wishes.push(Wish {
      institution: number_of(edit institutions, team.institution),
      team: number_of(edit teams, team),
      window,
      minutes,
    })
  }

  WaitingList {
    wishes,
    institutions: institutions.keys().map(name => institution_standing(state, name, now)),
    teams: teams.keys().map(team => team_standing(state, team, now)),
  }
}

// Numbers keys from 0, in the order that they're first seen.
fn number_of<K: Key + Copy + Owned>(edit numbers: Map<K, Size>, key: K) -> Size {
  if numbers.get(key) is some(number) { return number }
  numbers[key] = numbers.size
  numbers.size - 1
}

fn free_time(state: State, range: Span) -> FreeTime {
  FreeTime(range, state.bookings_in(range).map(booking => booking.slot) + state.outages_in(range))
}
