// Finds a slot for a request that a team makes or retries.
part of schedule

// Saves a new request, and places it.
// allow(slow-guard): its `require` only looks up one session.
pub fn add(edit state: State, id: Str, take session: Session, now: Int) {
  require not state.sessions.has(id) and session.status is :waiting
  claim if is_valid(old state) {
    is_valid(state) and loses_only_by_margin(old state, state, now)
  }

  claim only_saves_sessions(old state, state)
  claim if is_valid(old state) {
    state.sessions.row(id) is some(added)
      and is_same_request(old session, added)
      and has_same_bumps(old session, added)
      and added.status is not :canceled
      and added.given_at is none
  }

  claim every other: Text {
    if is_valid(old state) and other != id {
      is_kept_or_booked(old state, state, other)
        or is_bumped(old state, state, other, old session.team, now)
    }
  }

  claim every other: Text {
    if has_no_overlap(old state) and other != id {
      is_warned_and_dated(old state, state, other, now)
    }
  }

  claim if is_valid(old state)
      and covers_make_ups(old state, now)
      and is_owed(old state, old session, now) {
    covers_make_ups(state, now)
  }

  save_session(edit state, id, session)
  proof totals_gain(old state, state, id, now)
  prove if covers_make_ups(old state, now) and is_owed(old state, old session, now) {
    covers_make_ups(state, now)
  }

  proof still_counted(old state, state)
  prove identical(state, State { ..old state, sessions: state.sessions })
  prove every span: Span {
    minutes_booked_over(state.sessions.contents(), span)
      == minutes_booked_over((old state).sessions.contents(), span)
  } by {
    waiting_adds_nothing((old state).sessions.contents(), state.sessions.contents(), id, span)
  }

  spec saved = state
  place(edit state, id, now)
  prove every other: Text {
    if takes_over(saved, state, id, other, now) { takes_over(old state, state, id, other, now) }
  }
}

// Books a waiting request in the earliest free time in its window. If there's none, it displaces
// other bookings if it may, and otherwise goes on waiting.
// allow(slow-guard): its `require` only looks up one session.
pub fn place(edit state: State, id: Str, now: Int) {
  require state.session(id).status is :waiting and state.session(id).is_open(now)
  claim only_saves_sessions(old state, state)
  claim if has_no_overlap(old state) { has_no_overlap(state) }
  claim if is_valid(old state) { loses_only_by_margin(old state, state, now) }
  claim if is_valid(old state) { counts_outages(state) } by {
    if has_no_overlap(old state) { still_counted(old state, state) }
  }

  claim every other: Text {
    if has_no_overlap(old state) {
      is_kept_or_booked(old state, state, other)
        or ((old state).sessions.row(id) is some(request)
          and is_bumped(old state, state, other, request.team, now)
          and takes_over(old state, state, id, other, now))
    }
  }

  claim every other: Text {
    if has_no_overlap(old state) and other != id {
      is_warned_and_dated(old state, state, other, now)
    }
  }

  // A slot that a team takes by itself can't be declined.
  claim if has_no_overlap(old state) { state.sessions.row(id)?.given_at is none }
  claim if has_no_overlap(old state) and covers_make_ups(old state, now) {
    covers_make_ups(state, now)
  }

  session = state.session(id)
  window = Span { start: max(session.window.start, now + 1), end: session.window.end }
  var free = free_time(state, window)
  if free.take_slot(window, session.minutes) is some(slot) {
    book(edit state, id, slot, given_at: none)
    proof totals_fall(old state, state, now)
    return
  }

  Takeover { slot, victims } = find_takeover(state, session, window, now) else return
  displace_all(edit state, victims, session.team, now)
  prove if has_no_overlap(old state) { is_unbooked(state, slot) and has_no_overlap(state) }
  spec cleared = state
  book(edit state, id, slot, given_at: none)
  proof if has_no_overlap(old state) { totals_fall(cleared, state, now) }
  prove if has_no_overlap(old state) and covers_make_ups(old state, now) {
    covers_make_ups(state, now)
  }

  prove slot_of(state, id) == slot

  // Those that were bumped may only take free time, so that one request can't set off a chain.
  freed = spans.hull(slot, victims.map(victim => victim.booking.slot))
  offer(edit state, [freed], now, bumped: victims.map(victim => victim.booking.id))
}
