// What's true of every stored calendar, in the terms that the claims use. None of this runs.
// `State.rules` proves that every route keeps it.
part proofs/make_ups

import ./displacement { margin }
import ./spans { Span }
import ./state { MakeUp, Outage, Session, State, TeamId }
import ./usage { full_weight, standing_against }

pub spec fn is_valid(state: State) -> Bool {
  has_no_overlap(state) and counts_outages(state) and use_adds_up(state)
}

pub proof fn new_state_is_valid(now: Int) {
  claim is_valid(State {}) and covers_make_ups(State {}, now)
}

// This and `takes_over` read `contents()`, since `row` makes a rule prove that the id isn't huge.
pub spec fn slot_of(state: State, id: Text) -> Span? {
  if state.sessions.contents().get(id)?.status is some(:booked(slot)) { slot } else { none }
}

// Whether a session was canceled late, and its slot overlapped the range.
pub spec fn is_charged_in(state: State, id: Text, range: Span) -> Bool {
  state.sessions.row(id)?.canceled_late is some(late) and late.slot.overlaps(range)
}

// Nobody else is booked during a session.
pub spec fn has_no_overlap(state: State) -> Bool {
  every one: Text {
    every other: Text {
      if one != other
          and slot_of(state, one) is some(mine)
          and slot_of(state, other) is some(theirs) {
        mine.end <= theirs.start or theirs.end <= mine.start
      }
    }
  }
}

// Each session counts for just those of its minutes that are in no outage. One that was canceled
// late counts for half of those, or for its first charge if that's less.
pub spec fn counts_outages(state: State) -> Bool {
  every id: Text { is_counted(state, id) }
}

pub spec fn is_counted(state: State, id: Text) -> Bool {
  session = state.sessions.row(id) else return true
  if session.canceled_late is some(late) {
    down = minutes_down(state.outages.contents(), late.slot.start, late.slot.end)
    return session.counted_minutes() == min(late.first_charge, (session.minutes - down) / 2)
  }

  :booked(slot) = session.status else return session.counted_minutes() == 0
  session.counted_minutes()
    == slot.end - slot.start - minutes_down(state.outages.contents(), slot.start, slot.end)
}

pub spec fn minutes_down(outages: SpecMap<Text, Outage>, start: Int, end: Int) -> Int {
  claim result >= 0
  decreases end - start

  if end <= start { return 0 }
  minutes_down(outages, start, end - 1) + if is_down(outages, end - 1) { 1 } else { 0 }
}

pub spec fn is_down(outages: SpecMap<Text, Outage>, minute: Int) -> Bool {
  any id: Text {
    outages.get(id) is some(outage) and outage.span.start <= minute < outage.span.end
  }
}

// Each day's total, for a team and for an institution, is what its sessions count for.
pub spec fn use_adds_up(state: State) -> Bool {
  teams_add_up = every key: (TeamId, Int) {
    (state.team_minutes.row(key) else 0)
      == state.sessions.sum(each => minutes_if(each, (each.team, each.counted_day()) == key))
  }

  teams_add_up and every key: (Text, Int) {
    (state.institution_minutes.row(key) else 0) == state.sessions.sum(
      each => minutes_if(each, (each.team.institution, each.counted_day()) == key)
    )
  }
}

spec fn minutes_if(session: Session, is_included: Bool) -> Int {
  if is_included { session.counted_minutes() } else { 0 }
}

// No session's live make-ups add up to more minutes than it lost.
pub spec fn covers_make_ups(state: State, now: Int) -> Bool {
  every id: Text { is_covered(state, id, now) }
}

pub spec fn is_covered(state: State, id: Text, now: Int) -> Bool { still_owed(state, id, now) >= 0 }

pub spec fn still_owed(state: State, id: Text, now: Int) -> Int {
  sessions = state.sessions.contents()
  (sessions.get(id)?.lost_minutes else 0) - minutes_claimed(sessions, id, now)
}

pub spec fn minutes_claimed(sessions: SpecMap<Text, Session>, id: Text, now: Int) -> Int {
  sessions.entry_list().sum(entry => claim_on(entry.value, id, now))
}

// A session's minutes, if it makes up that one and is neither canceled nor expired.
pub spec fn claim_on(row: Session?, id: Text, now: Int) -> Int {
  session = row else return 0
  is_expired = session.status is :waiting and session.window.end <= now + session.minutes
  if session.makes_up != id or session.status is :canceled or is_expired {
    0
  } else {
    session.minutes
  }
}

// Any booking that's lost, other than by being canceled, goes to a request that beats its holder.
// It's counted as a bump, and as an internal one just if they're of one institution.
pub spec fn loses_only_by_margin(before: State, after: State, now: Int) -> Bool {
  every id: Text {
    if slot_of(before, id) is some(slot)
        and slot_of(after, id) != slot
        and after.sessions.row(id)?.status != :canceled {
      any winner: Text { takes_over(before, after, winner, id, now) }
    }
  }
}

// The same, except that a booking may also be moved out of an outage.
pub spec fn loses_only_by_margin_or_move(before: State, after: State, now: Int) -> Bool {
  every id: Text {
    if slot_of(before, id) is some(slot)
        and slot_of(after, id) != slot
        and after.sessions.row(id)?.status != :canceled {
      escapes_outage(before, after, id)
        or any winner: Text { takes_over(before, after, winner, id, now) }
    }
  }
}

// Whether a booking has left a slot that an outage overlaps for a whole one in the same window, and
// hasn't been charged a bump for that.
pub spec fn escapes_outage(before: State, after: State, id: Text) -> Bool {
  was = before.sessions.contents().get(id) else return false
  is_now = after.sessions.contents().get(id) else return false
  was.status is :booked(from)
    and is_now.status is :booked(slot)
    and not is_up(after, from)
    and is_up(after, slot)
    and was.window.contains(slot)
    and slot.start + was.minutes == slot.end
    and is_now.bumps == was.bumps
}

pub spec fn takes_over(before: State, after: State, winner: Text, loser: Text, now: Int) -> Bool {
  challenger = after.sessions.contents().get(winner) else return false
  holder = before.sessions.contents().get(loser) else return false
  is_internal = challenger.team.institution == holder.team.institution
  slot_of(before, winner) is none
    and after.sessions.contents().get(loser) is some(bumped)
    and bumped.bumps == holder.bumps + 1
    and bumped.internal_bumps == holder.internal_bumps + (if is_internal { 1 } else { 0 })
    and challenger.status is :booked(won)
    and holder.status is :booked(lost)
    and won.overlaps(lost)
    and beats(
      before,
      challenger.team,
      judged_minutes(before, challenger, won),
      holder.team,
      lost,
      now,
    )
}

// A challenger is counted with all the time that it displaces, if that's more than it asks for.
pub spec fn judged_minutes(state: State, challenger: Session, won: Span) -> Int {
  max(challenger.minutes, minutes_booked_over(state.sessions.contents(), won))
}

// All the minutes, outside outages, of the bookings that overlap the span.
pub spec fn minutes_booked_over(sessions: SpecMap<Text, Session>, span: Span) -> Int {
  sessions.entry_list().sum(entry => minutes_if_over(entry.value, span))
}

pub spec fn minutes_if_over(session: Session, span: Span) -> Int {
  minutes_if(session, session.status is :booked(slot) and slot.overlaps(span))
}

// Whether the holder has had more for each share than the challenger would with those minutes, by
// the margin for the holder's slot.
pub spec fn beats(
  state: State,
  challenger: TeamId,
  minutes: Int,
  holder: TeamId,
  slot: Span,
  now: Int,
) -> Bool {
  opaque

  (our_use, our_shares) = standing_against(state, challenger, holder, now) else return false
  (their_use, their_shares) = standing_against(state, holder, challenger, now) else return false
  their_use * our_shares * 100
    >= (our_use + minutes * full_weight) * their_shares * margin(state.policy, slot.start - now)
}

// Whether no booking overlaps the span.
pub spec fn is_unbooked(state: State, span: Span) -> Bool { is_unbooked_except(state, span, none) }

pub spec fn is_unbooked_except(state: State, span: Span, ignored: Text?) -> Bool {
  every id: Text {
    if id != ignored and slot_of(state, id) is some(slot) { not slot.overlaps(span) }
  }
}

// Whether no outage overlaps the span.
pub spec fn is_up(state: State, span: Span) -> Bool {
  every id: Text {
    if state.outages.row(id) is some(outage) { not outage.span.overlaps(span) }
  }
}

// Whether all that differs is the sessions, their notices and their use, which still adds up.
pub spec fn only_saves_sessions(before: State, after: State) -> Bool {
  identical(after, State {
    ..before,
    sessions: after.sessions,
    team_minutes: after.team_minutes,
    institution_minutes: after.institution_minutes,
    notices: after.notices,
  }) and if use_adds_up(before) { use_adds_up(after) }
}
