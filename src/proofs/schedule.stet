// What each of the scheduler's steps may do to one session, for the claims that link them.
part of schedule

// Whether a session is as it was, except that a make-up may have become an ordinary request.
spec fn is_kept(before: State, after: State, id: Text) -> Bool {
  if after.sessions.row(id) == before.sessions.row(id) { return true }
  was = before.sessions.row(id) else return false
  is_now = after.sessions.row(id) else return false
  was.makes_up is not none
    and is_now.makes_up is none
    and was.status is not :canceled
    and is_now.status == was.status
    and is_now.lost_minutes == was.lost_minutes
    and is_now.given_at == was.given_at
    and is_same_request(was, is_now)
    and has_same_bumps(was, is_now)
}

// Whether a session is kept, or was waiting and is now booked clear of outages.
spec fn is_kept_or_booked(before: State, after: State, id: Text) -> Bool {
  if is_kept(before, after, id) { return true }
  was = before.sessions.row(id) else return false
  is_now = after.sessions.row(id) else return false
  was.status is :waiting
    and is_now.status is :booked(slot)
    and is_up(before, slot)
    and is_now.lost_minutes == 0
    and is_same_request(was, is_now)
    and has_same_bumps(was, is_now)
}

// Whether any new slot that a session has is in the future, by the warning that's now set, and is
// dated so that it may be declined.
spec fn is_warned_and_dated(before: State, after: State, id: Text, now: Int) -> Bool {
  if slot_of(after, id) is some(slot) and slot_of(before, id) != slot {
    slot.start > now
      and slot.start - now >= after.policy.warning_hours * 60
      and after.sessions.row(id)?.given_at == now
  }
}

spec fn is_same_request(was: Session, is_now: Session) -> Bool {
  is_now.team == was.team
    and is_now.minutes == was.minutes
    and is_now.window == was.window
    and (is_now.makes_up == was.makes_up or is_now.makes_up is none)
}

spec fn has_same_bumps(was: Session, is_now: Session) -> Bool {
  is_now.bumps == was.bumps and is_now.internal_bumps == was.internal_bumps
}

spec fn has_one_more_bump(was: Session, is_now: Session, by: TeamId) -> Bool {
  is_internal = by.institution == was.team.institution
  is_now.bumps == was.bumps + 1
    and is_now.internal_bumps == was.internal_bumps + if is_internal { 1 } else { 0 }
}

// Whether a booking that could be bumped was, and is now waiting or is booked at another time.
spec fn is_bumped(before: State, after: State, id: Text, by: TeamId, now: Int) -> Bool {
  was = before.sessions.row(id) else return false
  is_now = after.sessions.row(id) else return false
  was.status is :booked(from)
    and may_be_bumped(before, was, by, now)
    and is_same_request(was, is_now)
    and has_one_more_bump(was, is_now, by)
    and is_now.lost_minutes == 0
    and (is_now.status is :waiting
      or (is_now.status is :booked(slot) and slot != from and is_up(before, slot)))
}

spec fn may_be_bumped(state: State, session: Session, by: TeamId, now: Int) -> Bool {
  is_internal = by.institution == session.team.institution
  session.status is :booked(slot)
    and slot.start > now + state.policy.protected_hours * 60
    and session.makes_up is none
    and bumps_left(state.policy, session.bumps, session.internal_bumps, is_internal) > 0
}

// Whether a booking that wasn't protected has been moved out of an outage, with the set warning.
spec fn is_moved(before: State, after: State, id: Text, now: Int) -> Bool {
  was = before.sessions.row(id) else return false
  is_now = after.sessions.row(id) else return false
  was.status is :booked(from)
    and from.start > now + before.policy.protected_hours * 60
    and escapes_outage(before, after, id)
    and is_warned_and_dated(before, after, id, now)
    and is_same_request(was, is_now)
    and has_same_bumps(was, is_now)
}

spec fn is_left_or_moved(before: State, after: State, id: Text, now: Int) -> Bool {
  after.sessions.row(id) == before.sessions.row(id)
    or (is_moved(before, after, id, now) and after.sessions.row(id)?.lost_minutes == 0)
}

proof fn clear_slot_is_counted(state: State, id: Text) {
  claim if slot_of(state, id) is some(slot)
      and is_up(state, slot)
      and state.sessions.row(id)?.lost_minutes == 0 {
    is_counted(state, id)
  }
}

// A change that leaves the outages alone keeps the counts, if it books nothing in one.
proof fn still_counted(before: State, after: State) {
  require identical(before.outages, after.outages)
  require every id: Text {
    is_kept(before, after, id)
      or if slot_of(after, id) is some(slot) {
        is_up(before, slot) and after.sessions.row(id)?.lost_minutes == 0
      } else {
        after.sessions.row(id)?.canceled_late is none
      }
  }

  claim if counts_outages(before) { counts_outages(after) }

  prove every id: Text {
    if is_counted(before, id) { is_counted(after, id) }
  }
}

spec fn is_victim(victims: [Victim], id: Text) -> Bool {
  any victim in victims { victim.booking.id == id }
}

spec fn are_ordinary(victims: [Victim]) -> Bool {
  every victim in victims { victim.booking.session.makes_up is none }
}

spec fn is_displaced_if_listed(
  before: State,
  after: State,
  victims: [Victim],
  by: TeamId,
  id: Text,
) -> Bool {
  if not is_victim(victims, id) { return is_kept(before, after, id) }
  is_now = after.sessions.row(id) else return false
  is_now.status is :waiting and any victim in victims {
    victim.booking.id == id
      and is_same_request(victim.booking.session, is_now)
      and has_one_more_bump(victim.booking.session, is_now, by)
  }
}

// Whether a contest is between these two teams, and has their stored standings.
spec fn is_between(
  state: State,
  contest: Contest?,
  challenger: TeamId,
  holder: TeamId,
  now: Int,
) -> Bool {
  contest is some(sides)
    and sides.is_internal == (challenger.institution == holder.institution)
    and standing_against(state, challenger, holder, now)
      == (sides.challenger.use, sides.challenger.shares)
    and standing_against(state, holder, challenger, now) == (sides.holder.use, sides.holder.shares)
}

// The stored minutes over a span are those of a list that has each booking there once.
proof fn bookings_add_up(
  sessions: SpecMap<Text, Session>,
  bookings: [Booking],
  held: [Held],
  span: Span,
) {
  require are_in_order(bookings) and held.size == bookings.size
  require every at, booking in bookings {
    sessions.get(booking.id) == booking.session
      and booking.session.status == :booked(booking.slot)
      and held[at].slot == booking.slot
      and held[at].counted_minutes == booking.session.counted_minutes()
  }

  require every id: Text {
    if sessions.get(id)?.status is some(:booked(slot)) and slot.overlaps(span) {
      any booking in bookings { booking.id == id }
    }
  }

  claim minutes_booked_over(sessions, span)
    == held.sum(each => if each.slot.overlaps(span) { each.counted_minutes } else { 0 })
  decreases bookings.size

  if bookings.last() is some(last) {
    rest = bookings.size - 1
    bookings_add_up(sessions.without(last.id), bookings[..rest], held[..rest], span)
  }
}

// Adding a request that's waiting leaves the minutes over a span as they were.
proof fn waiting_adds_nothing(
  before: SpecMap<Text, Session>,
  after: SpecMap<Text, Session>,
  added: Text,
  span: Span,
) {
  require before.get(added) is none and after.get(added)?.status == :waiting
  require every id: Text { id == added or after.get(id) == before.get(id) }
  claim minutes_booked_over(after, span) == minutes_booked_over(before, span)
  decreases before.size()

  id = before.entry_list().last()?.key else added
  if id != added {
    waiting_adds_nothing(before.without(id), after.without(id), added, span)
  }
}

spec fn is_recorded(state: State, outage: Span) -> Bool {
  any id: Text { state.outages.row(id)?.span == outage }
}

// Whether the outage overlaps the session's slot, or the one that it gave up late.
spec fn is_booked_or_charged_in(state: State, id: Text, outage: Outage?) -> Bool {
  outage is some(row) and (is_booked_in(state, id, row.span) or is_charged_in(state, id, row.span))
}

spec fn is_booked_in(state: State, id: Text, range: Span) -> Bool {
  slot_of(state, id) is some(slot) and slot.overlaps(range)
}

// Whether a session is where it was, or was waiting and is now booked. Its lost minutes or its
// charge may have been recounted.
spec fn is_kept_booked_or_recounted(before: State, after: State, id: Text) -> Bool {
  was = before.sessions.row(id) else return after.sessions.row(id) is none
  is_now = after.sessions.row(id) else return false
  if was.status is :canceled { return is_now == was or is_recharged(was, is_now) }
  is_same_request(was, is_now)
    and has_same_bumps(was, is_now)
    and ((is_now.status == was.status and is_now.given_at == was.given_at)
      or (was.status is :waiting and is_now.status is :booked(_)))
}

// Whether a session that was canceled late is as it was, apart from its charge.
spec fn is_recharged(was: Session, is_now: Session) -> Bool {
  was.canceled_late is not none
    and is_now.canceled_late == was.canceled_late
    and is_now.status is :canceled
    and is_now.makes_up == was.makes_up
    and is_now.requested_by == was.requested_by
    and is_now.requested_at == was.requested_at
    and is_same_request(was, is_now)
    and has_same_bumps(was, is_now)
}

spec fn is_left_or_recharged(before: State, after: State, id: Text) -> Bool {
  after.sessions.row(id) == before.sessions.row(id)
    or (before.sessions.row(id) is some(was)
      and after.sessions.row(id) is some(is_now)
      and is_recharged(was, is_now))
}

// Whether a new request is an ordinary one, or asks for no more than is owed.
spec fn is_owed(state: State, session: Session, now: Int) -> Bool {
  if session.makes_up is some(lost) { session.minutes <= still_owed(state, lost, now) }
}
