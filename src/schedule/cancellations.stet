// Cancels sessions, and charges for those that are canceled late.
part of schedule

// Frees a session's time. If that's late, it's charged before the waiting list is served.
// allow(slow-guard): its `require` only looks up one session.
pub fn cancel(edit state: State, id: Str, by: Str, now: Int) {
  require state.session(id).is_open(now)
  claim only_saves_sessions(old state, state)
  claim if has_no_overlap(old state) { has_no_overlap(state) }
  claim if counts_outages(old state) { counts_outages(state) }

  claim every other: Text { other == id or is_kept_or_booked(old state, state, other) }
  claim every other: Text { is_warned_and_dated(old state, state, other, now) }
  claim (old state).sessions.row(id) is some(was)
    and state.sessions.row(id) is some(is_now)
    and is_now.status is :canceled
    and is_same_request(was, is_now)
    and has_same_bumps(was, is_now)
    and is_now.canceled_late == late_cancellation(state.policy, was, now)
  claim if covers_make_ups(old state, now) { covers_make_ups(state, now) }

  // Canceling is free unless the session is protected, and then it costs no more than half.
  claim (old state).sessions.row(id) is some(was)
    and state.sessions.row(id) is some(is_now)
    and 2 * is_now.counted_minutes() <= was.counted_minutes() <= was.minutes
    and if is_now.counted_minutes() > 0 {
      was.status is :booked(slot) and slot.start <= now + state.policy.protected_hours * 60
    }

  // Nor does it cost anything to decline a time that the service chose, within the warning.
  claim if (old state).sessions.row(id)?.given_at is some(given)
      and now < given + state.policy.warning_hours * 60 {
    state.sessions.row(id) is some(is_now)
      and is_now.canceled_late is none
      and is_now.counted_minutes() == 0
  }

  session = state.session(id)
  (freed, canceled_late) = (session.slot(), late_cancellation(state.policy, session, now))
  save_session(edit state, id, Session {
    ..without_slot(session),
    status: :canceled,
    canceled_late,
    charged_minutes: canceled_late?.first_charge else 0,
  })

  notify(edit state, id, :canceled(by, freed), now)
  end_unowed_make_ups(edit state, id, now)
  proof totals_fall(old state, state, now)
  prove if covers_make_ups(old state, now) { covers_make_ups(state, now) }
  if freed is some(slot) { offer(edit state, [slot], now) }
}

// Returns none if canceling the session now is free.
fn late_cancellation(policy: Policy, session: Session, now: Int) -> LateCancellation? {
  slot = try session.slot()
  if not is_protected(policy, slot, now) { return none }
  if session.given_at is some(given) and now - given < policy.warning_hours * hour { return none }
  LateCancellation { slot, first_charge: session.counted_minutes() / 2 }
}

// An outage is often recorded after a cancellation, and its minutes mustn't count then either. But
// no charge grows past the first, since a team may have canceled because of an outage.
fn recount_charges(edit state: State, range: Span) {
  claim only_saves_sessions(old state, state)
  claim if has_no_overlap(old state) { has_no_overlap(state) }
  claim every id: Text {
    is_kept_booked_or_recounted(old state, state, id)
      and slot_of(state, id) == slot_of(old state, id)
  }

  claim every id: Text {
    if is_counted(old state, id) or is_charged_in(old state, id, range) { is_counted(state, id) }
  }

  claim every now: Int {
    if covers_make_ups(old state, now) { covers_make_ups(state, now) }
  } by {
    totals_fall(old state, state, now)
  }

  ids = state.canceled_late_in(range)
  for at, id in ids {
    invariant only_saves_sessions(old state, state)
    invariant every other: Text { is_left_or_recharged(old state, state, other) }
    invariant every other: Text {
      if is_counted(old state, other) { is_counted(state, other) }
    }

    invariant every done in ids[..at] { is_counted(state, done) }

    session = state.session(id)
    late = session.canceled_late else panic("it was canceled late")
    charged_minutes =
      min(late.first_charge, (session.minutes - minutes_in_outages(state, late.slot)) / 2)
    if charged_minutes == session.charged_minutes { continue }
    save_session(edit state, id, Session { ..session, charged_minutes })
  }
}
