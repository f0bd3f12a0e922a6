// Decides when each requested session runs. `now` is always the current minute, which has already
// begun, so the first that can be booked is the one after it.
part takeovers, moves, offers, proofs/schedule

import ./calendar_rules {
  beats, covers_make_ups, is_covered, lists_claims, list_bounds_total, minutes_claimed, still_owed,
  totals_fall, totals_gain, counts_outages, has_no_overlap, is_charged_in, is_counted, is_unbooked,
  is_unbooked_except, is_up, is_valid, judged_minutes, escapes_outage, minutes_booked_over,
  minutes_if_over, loses_only_by_margin, minutes_down, only_saves_sessions, slot_of, takes_over,
  use_adds_up,
}
import ./displacement { Challenge, Contender, Contest, Held, Reason, bumps_left, is_protected }
import ./policy { Policy }
import ./spans { FreeTime, Span, hour }
import ./state {
  Booking, Displacement, Event, LateCancellation, Length, Notice, Outage, Queue, Session, State,
  TeamId, are_in_order, longest_session, make_up_period,
}
import ./usage { institution_standing, save_session, standing_against, team_standing }
import ./waiting_list { WaitingList, Wish }

// Saves a new request, and places it.
pub fn add(edit state: State, id: Str, take session: Session, now: Int) {
  require not state.sessions.has(id) and session.status is :waiting
  claim if is_valid(old state) {
    is_valid(state) and loses_only_by_margin(old state, state, now)
  }

  claim only_saves_sessions(old state, state)
  claim if is_valid(old state) {
    state.sessions.row(id) is some(added)
      and is_same_request(old session, added)
      and has_same_bumps(old session, added)
      and added.status is not :canceled
      and added.given_at is none
  }

  claim every other: Text {
    if is_valid(old state) and other != id {
      is_kept_or_booked(old state, state, other)
        or is_bumped(old state, state, other, old session.team, now)
    }
  }

  claim every other: Text {
    if has_no_overlap(old state) and other != id { is_warned(old state, state, other, now) }
  }

  claim if is_valid(old state)
      and covers_make_ups(old state, now)
      and is_owed(old state, old session, now) {
    covers_make_ups(state, now)
  }

  save_session(edit state, id, session)
  proof totals_gain(old state, state, id, now)
  prove if covers_make_ups(old state, now) and is_owed(old state, old session, now) {
    covers_make_ups(state, now)
  }

  proof still_counted(old state, state)
  prove identical(state, State { ..old state, sessions: state.sessions })
  prove every span: Span {
    minutes_booked_over(state.sessions.contents(), span)
      == minutes_booked_over((old state).sessions.contents(), span)
  } by {
    waiting_adds_nothing((old state).sessions.contents(), state.sessions.contents(), id, span)
  }

  spec saved = state
  place(edit state, id, now)
  prove every other: Text {
    if takes_over(saved, state, id, other, now) { takes_over(old state, state, id, other, now) }
  }
}

// Books a waiting request in the earliest free time in its window. If there's none, it displaces
// other bookings if it may, and otherwise goes on waiting.
pub fn place(edit state: State, id: Str, now: Int) {
  require state.session(id).status is :waiting and state.session(id).is_open(now)
  claim only_saves_sessions(old state, state)
  claim if has_no_overlap(old state) { has_no_overlap(state) }
  claim if is_valid(old state) { loses_only_by_margin(old state, state, now) }
  claim if is_valid(old state) { counts_outages(state) } by {
    if has_no_overlap(old state) { still_counted(old state, state) }
  }

  claim every other: Text {
    if has_no_overlap(old state) {
      is_kept_or_booked(old state, state, other)
        or ((old state).sessions.row(id) is some(request)
          and is_bumped(old state, state, other, request.team, now)
          and takes_over(old state, state, id, other, now))
    }
  }

  claim every other: Text {
    if has_no_overlap(old state) and other != id { is_warned(old state, state, other, now) }
  }

  // A slot that a team takes by itself can't be declined.
  claim if has_no_overlap(old state) { state.sessions.row(id)?.given_at is none }
  claim if has_no_overlap(old state) and covers_make_ups(old state, now) {
    covers_make_ups(state, now)
  }

  session = state.session(id)
  window = Span { start: max(session.window.start, now + 1), end: session.window.end }
  var free = free_time(state, window)
  if free.take_slot(window, session.minutes) is some(slot) {
    book(edit state, id, slot, given_at: none)
    proof totals_fall(old state, state, now)
    return
  }

  Takeover { slot, victims } = find_takeover(state, session, window, now) else return
  displace_all(edit state, victims, session.team, now)
  prove if has_no_overlap(old state) { is_unbooked(state, slot) and has_no_overlap(state) }
  spec cleared = state
  book(edit state, id, slot, given_at: none)
  proof if has_no_overlap(old state) { totals_fall(cleared, state, now) }
  prove if has_no_overlap(old state) and covers_make_ups(old state, now) {
    covers_make_ups(state, now)
  }

  prove slot_of(state, id) == slot

  // Those that were bumped may only take free time, so that one request can't set off a chain.
  freed = spans.hull(slot, victims.map(victim => victim.booking.slot))
  offer(edit state, [freed], now, bumped: victims.map(victim => victim.booking.id))
}

// Frees a session's time. If that's late, it's charged before the waiting list is served.
pub fn cancel(edit state: State, id: Str, by: Str, now: Int) {
  require state.session(id).is_open(now)
  claim only_saves_sessions(old state, state)
  claim if has_no_overlap(old state) { has_no_overlap(state) }
  claim if counts_outages(old state) { counts_outages(state) }

  claim every other: Text { other == id or is_kept_or_booked(old state, state, other) }
  claim every other: Text { is_warned(old state, state, other, now) }
  claim (old state).sessions.row(id) is some(was)
    and state.sessions.row(id) is some(is_now)
    and is_now.status is :canceled
    and is_same_request(was, is_now)
    and has_same_bumps(was, is_now)
    and is_now.canceled_late == late_cancellation(state.policy, was, now)
  claim if covers_make_ups(old state, now) { covers_make_ups(state, now) }

  // Canceling is free unless the session is protected, and then it costs no more than half.
  claim (old state).sessions.row(id) is some(was)
    and state.sessions.row(id) is some(is_now)
    and 2 * is_now.counted_minutes() <= was.counted_minutes() <= was.minutes
    and if is_now.counted_minutes() > 0 {
      was.status is :booked(slot) and slot.start <= now + state.policy.protected_hours * 60
    }

  // Nor does it cost anything to decline a time that the service chose, within the warning.
  claim if (old state).sessions.row(id)?.given_at is some(given)
      and now < given + state.policy.warning_hours * 60 {
    state.sessions.row(id) is some(is_now)
      and is_now.canceled_late is none
      and is_now.counted_minutes() == 0
  }

  session = state.session(id)
  (freed, canceled_late) = (session.slot(), late_cancellation(state.policy, session, now))
  save_session(edit state, id, Session {
    ..session,
    status: :canceled,
    lost_minutes: 0,
    given_at: none,
    canceled_late,
    charged_minutes: canceled_late?.first_charge else 0,
  })

  notify(edit state, id, :canceled(by, freed), now)
  end_unowed_make_ups(edit state, id, now)
  proof totals_fall(old state, state, now)
  prove if covers_make_ups(old state, now) { covers_make_ups(state, now) }
  if freed is some(slot) { offer(edit state, [slot], now) }
}

// Returns none if canceling the session now is free.
fn late_cancellation(policy: Policy, session: Session, now: Int) -> LateCancellation? {
  slot = try session.slot()
  if not is_protected(policy, slot, now) { return none }
  if session.given_at is some(given) and now - given < policy.warning_hours * hour { return none }
  LateCancellation { slot, first_charge: session.counted_minutes() / 2 }
}

// A shorter warning opens more time to the waiting list. No booking is moved.
pub fn set_policy(edit state: State, policy: Policy, now: Int) {
  claim state.policy == policy
  claim if covers_make_ups(old state, now) { covers_make_ups(state, now) }
  claim if is_valid(old state) { is_valid(state) }
  claim every id: Text {
    is_unmoved(old state, state, id) and is_warned(old state, state, id, now)
  }

  opened = spans.between(earliest_offer(policy, now), earliest_offer(state.policy, now))
  state.policy = policy
  if opened is some(span) { offer(edit state, [span], now) }
}

// Records or corrects an outage, or withdraws it if `outage` is none. The bookings that it now
// overlaps are moved where they can be, before the waiting list is served.
pub fn set_outage(edit state: State, id: Str, outage: Outage?, now: Int) {
  claim state.policy == old state.policy
  claim if has_no_overlap(old state) and covers_make_ups(old state, now) {
    covers_make_ups(state, now)
  }

  claim if use_adds_up(old state) { use_adds_up(state) }
  claim if has_no_overlap(old state) { has_no_overlap(state) }
  claim every other: Text {
    is_unmoved(old state, state, other)
      or (outage is not none and is_moved(old state, state, other, now))
  }

  claim every other: Text { is_warned(old state, state, other, now) }
  claim if counts_outages(old state) { counts_outages(state) }

  earlier = state.outages.get(id)
  if outage is some(row) { state.outages.put(id, row) } else { state.outages.remove(id) }

  // Only the bookings that overlap the outage, as it was or as it is, can be miscounted now.
  prove every other: Text {
    if is_counted(old state, other)
        and not is_hit(state, other, earlier)
        and not is_hit(state, other, outage) {
      is_counted(state, other)
    }
  }

  var freed = List<Span>()
  if outage is some(row) {
    freed = move_out(edit state, row.span, now)
    recount_lost(edit state, row.span, now)
    recount_charges(edit state, row.span)
  }

  if earlier is some(row) {
    recount_lost(edit state, row.span, now)
    recount_charges(edit state, row.span)
    freed.push(row.span)
  }

  prove if counts_outages(old state) { counts_outages(state) }
  offer(edit state, freed, now)
}

fn recount_lost(edit state: State, range: Span, now: Int) {
  claim only_saves_sessions(old state, state)
  claim every id: Text {
    is_unmoved(old state, state, id) and slot_of(state, id) == slot_of(old state, id)
  }

  claim every id: Text {
    if is_counted(old state, id) or is_in(old state, id, range) { is_counted(state, id) }
  }

  claim if covers_make_ups(old state, now) { covers_make_ups(state, now) }

  bookings = state.bookings_in(range)
  for at, booking in bookings {
    invariant if covers_make_ups(old state, now) { covers_make_ups(state, now) }
    invariant every id: Text {
      if is_counted(old state, id) { is_counted(state, id) }
    }

    invariant every done in bookings[..at] { is_counted(state, done.id) }
    invariant every id: Text {
      is_unmoved(old state, state, id) and slot_of(state, id) == slot_of(old state, id)
    }

    // The booking's own copy of its session is out of date, if it's a make-up that has just ended.
    Booking { id, slot, .. } = booking
    (session, lost_minutes) = (state.session(id), minutes_lost(state, slot))
    if lost_minutes == session.lost_minutes { continue }
    spec uncounted = state
    save_session(edit state, id, Session { ..session, lost_minutes })
    notify(edit state, id, :outage(slot, lost_minutes), now)
    end_unowed_make_ups(edit state, id, now)
    proof totals_fall(uncounted, state, now)
  }
}

// An outage is often recorded after a cancellation, and its minutes mustn't count then either. But
// no charge grows past the first, since a team may have canceled because of an outage.
fn recount_charges(edit state: State, range: Span) {
  claim only_saves_sessions(old state, state)
  claim if has_no_overlap(old state) { has_no_overlap(state) }
  claim every id: Text {
    is_unmoved(old state, state, id) and slot_of(state, id) == slot_of(old state, id)
  }

  claim every id: Text {
    if is_counted(old state, id) or is_charged_in(old state, id, range) { is_counted(state, id) }
  }

  claim every now: Int {
    if covers_make_ups(old state, now) { covers_make_ups(state, now) }
  } by {
    totals_fall(old state, state, now)
  }

  ids = state.canceled_late_in(range)
  for at, id in ids {
    invariant only_saves_sessions(old state, state)
    invariant every other: Text { is_left_or_recharged(old state, state, other) }
    invariant every other: Text {
      if is_counted(old state, other) { is_counted(state, other) }
    }

    invariant every done in ids[..at] { is_counted(state, done) }

    session = state.session(id)
    late = session.canceled_late else panic("it was canceled late")
    charged_minutes = min(late.first_charge, (session.minutes - minutes_lost(state, late.slot)) / 2)
    if charged_minutes == session.charged_minutes { continue }
    save_session(edit state, id, Session { ..session, charged_minutes })
  }
}

// Turns a session's live make-ups into ordinary requests, newest first, until the rest fit in the
// minutes that it has lost. Call this wherever those may have fallen.
fn end_unowed_make_ups(edit state: State, id: Str, now: Int) {
  claim only_saves_sessions(old state, state)
  claim every other: Text { is_kept(old state, state, other) }
  claim is_covered(state, id, now)

  lost_minutes = state.session(id).lost_minutes
  var live = state.live_make_ups(id, now), claimed = live.sum(make_up => make_up.minutes)
  while claimed > lost_minutes {
    // The list goes on having every live make-up, so once its total fits, theirs does.
    invariant lists_claims(state.sessions.contents(), live, id, now)
    invariant claimed == live.sum(make_up => make_up.minutes)

    newest = live.pop() else panic("some make-up claims those minutes")
    claimed -= newest.minutes
    session = state.session(newest.id)
    save_session(edit state, newest.id, Session { ..session, makes_up: none })
    notify(edit state, newest.id, :make_up_ended(session.slot()), now)
  }

  proof list_bounds_total(state.sessions.contents(), live, id, now)
}

// Whether a make-up of the `lost` slot would be allowed to finish too long after it.
pub fn is_too_late(state: State, lost: Span, finish_by: Int) -> Bool {
  claim result
    == (finish_by - lost.end - minutes_down(state.outages.contents(), lost.end, finish_by)
      > 30 * 1_440)

  if finish_by <= lost.end + make_up_period { return false }
  delay = Span { start: lost.end, end: finish_by }
  delay.minutes() - minutes_lost(state, delay) > make_up_period
}

fn minutes_lost(state: State, slot: Span) -> Int {
  claim result == minutes_down(state.outages.contents(), slot.start, slot.end)

  spans.covered_minutes(slot, state.outages_in(slot))
}

// A new slot is never in an outage, so nothing of it is lost.
fn book(edit state: State, id: Str, slot: Span, given_at: Int?) {
  save_session(edit state, id, Session {
    ..state.session(id),
    status: :booked(slot),
    lost_minutes: 0,
    given_at,
  })
}

fn notify(edit state: State, id: Str, take event: Event, now: Int) {
  claim identical(state, State { ..old state, notices: state.notices })

  team = state.session(id).team
  state.notices.insert((team, state.notices.count_under(team) + 1), Notice {
    session: id,
    at: now,
    event,
  })
}

// A session that's `moving` isn't in its own way.
fn free_time(state: State, range: Span, moving: Text? = none) -> FreeTime {
  claim every slot: Span {
    if result.is_free(slot) {
      range.contains(slot) and is_unbooked_except(state, slot, moving) and is_up(state, slot)
    }
  }

  var bookings = state.bookings_in(range)
  bookings.retain(booking => booking.id != moving)
  FreeTime(range, bookings.map(booking => booking.slot) + state.outages_in(range))
}
