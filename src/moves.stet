// Moves bookings out of an outage's way. A move only takes free time, and isn't a bump.
part of schedule

// Moves each booking that the outage overlaps, if it may move and its window has room. Returns the
// old slots that reach outside the outage, since those have left some time free.
fn move_out(edit state: State, outage: Span, now: Int) -> List<Span> {
  claim only_saves_sessions(old state, state)
  claim if has_no_overlap(old state) { has_no_overlap(state) }
  claim every id: Text {
    state.sessions.row(id) == (old state).sessions.row(id) or is_moved(old state, state, id, now)
  }

  bookings = state.bookings_in(outage).filter(booking => may_move(state, booking, now))
  windows = spans.hull(outage, bookings.map(booking => booking.session.window))
  range =
    spans.between(max(windows.start, earliest_offer(state.policy, now)), windows.end) else return []

  var left = List<Span>(), free = FreeTime(range, [range]), was_inside = false
  for Booking { id, slot: from, session } in bookings {
    // A booking that's all inside the outage holds no usable time, and leaves none. So a run of
    // them shares one look at the calendar, and only the first and the last can need their own.
    is_inside = outage.contains(from)
    if not (is_inside and was_inside) { free = free_time(state, range, moving: id) }
    was_inside = is_inside

    slot = free.take_slot(session.window, session.minutes) else continue
    set_status(edit state, id, :booked(slot))
    notify(edit state, id, :moved(from, slot), now)
    if not is_inside { left.push(from) }
  }

  left
}

// One that has begun is protected too.
fn may_move(state: State, booking: Booking, now: Int) -> Bool {
  not is_protected(state.policy, booking.slot, now)
    and state.live_make_ups(booking.id, now).is_empty()
}
