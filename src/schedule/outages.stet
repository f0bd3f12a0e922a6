// Saves an outage, moves bookings out of its way, and recounts the minutes of those that stay. A
// move only takes free time, and isn't a bump.
part of schedule

// Records or corrects an outage, or withdraws it if `outage` is none. The bookings that it now
// overlaps are moved where they can be, before the waiting list is served.
pub fn set_outage(edit state: State, id: Str, outage: Outage?, now: Int) {
  claim state.policy == old state.policy
  claim if has_no_overlap(old state) and covers_make_ups(old state, now) {
    covers_make_ups(state, now)
  }

  claim if use_adds_up(old state) { use_adds_up(state) }
  claim if has_no_overlap(old state) { has_no_overlap(state) }
  claim every other: Text {
    is_kept_booked_or_recounted(old state, state, other)
      or (outage is not none and is_moved(old state, state, other, now))
  }

  claim every other: Text { is_warned_and_dated(old state, state, other, now) }
  claim if counts_outages(old state) { counts_outages(state) }

  earlier = state.outages.get(id)
  if outage is some(row) { state.outages.put(id, row) } else { state.outages.remove(id) }

  // Only the bookings that overlap the outage, as it was or as it is, can be miscounted now.
  prove every other: Text {
    if is_counted(old state, other)
        and not is_booked_or_charged_in(state, other, earlier)
        and not is_booked_or_charged_in(state, other, outage) {
      is_counted(state, other)
    }
  }

  var freed = List<Span>()
  if outage is some(row) {
    freed = move_out(edit state, row.span, now)
    recount_lost(edit state, row.span, now)
    recount_charges(edit state, row.span)
  }

  if earlier is some(row) {
    recount_lost(edit state, row.span, now)
    recount_charges(edit state, row.span)
    freed.push(row.span)
  }

  prove if counts_outages(old state) { counts_outages(state) }
  offer(edit state, freed, now)
}

// Moves each booking that the outage overlaps, if it may move and its window has room. Returns the
// old slots that reach outside the outage, since those have left some time free.
fn move_out(edit state: State, outage: Span, now: Int) -> List<Span> {
  proved require is_recorded(state, outage)
  claim only_saves_sessions(old state, state)
  claim if has_no_overlap(old state) { has_no_overlap(state) }
  claim every id: Text { is_left_or_moved(old state, state, id, now) }
  claim every id: Text {
    is_counted(state, id) or state.sessions.row(id) == (old state).sessions.row(id)
  } by {
    clear_slot_is_counted(state, id)
  }

  claim if has_no_overlap(old state) and covers_make_ups(old state, now) {
    covers_make_ups(state, now)
  } by {
    totals_fall(old state, state, now)
  }

  bookings = state.bookings_in(outage).filter(booking => may_move(state, booking, now))
  windows = spans.hull(outage, bookings.map(booking => booking.session.window))
  range =
    spans.between(max(windows.start, earliest_offer(state.policy, now)), windows.end) else return []

  // `free` is the latest look at the calendar. There's none yet, so the first booking takes one.
  var left = List<Span>(), free = FreeTime.empty(), was_inside = false
  prove if has_no_overlap(state) { are_in_order(bookings) }
  prove every booking in bookings {
    state.sessions.row(booking.id) == booking.session
      and booking.session.status == :booked(booking.slot)
      and booking.slot.start > now + state.policy.protected_hours * 60
      and not is_up(state, booking.slot)
      and minutes_claimed(state.sessions.contents(), booking.id, now) <= 0
  }

  for at, booking in bookings {
    invariant every id: Text {
      state.sessions.row(id) == (old state).sessions.row(id)
        or minutes_claimed((old state).sessions.contents(), id, now) <= 0
    }

    invariant every id: Text { is_left_or_moved(old state, state, id, now) }
    invariant every slot: Span {
      if free.is_free(slot) { range.contains(slot) and is_up(old state, slot) }
    }

    invariant if has_no_overlap(old state) {
      has_no_overlap(state)
        and every i in at..bookings.size { slot_of(state, bookings[i].id) == bookings[i].slot }
    }

    invariant every slot: Span {
      if has_no_overlap(old state) and was_inside and free.is_free(slot) {
        is_unbooked(state, slot)
      }
    }

    Booking { id, slot: from, session } = booking

    // A booking that's all inside the outage holds no usable time, and leaves none. So a run of
    // them shares one look at the calendar, and only the first and the last can need their own.
    is_inside = outage.contains(from)
    if not (is_inside and was_inside) { free = free_time(state, range, moving: id) }
    was_inside = is_inside

    slot = free.take_slot(session.window, session.minutes) else continue
    prove if has_no_overlap(old state) { is_unbooked_except(state, slot, id) }
    book(edit state, id, slot, given_at: now)
    prove is_moved(old state, state, id, now)
    notify(edit state, id, :moved(from, slot), now)
    if not is_inside { left.push(from) }
  }

  left
}

// One that has begun is protected too.
fn may_move(state: State, booking: Booking, now: Int) -> Bool {
  claim if result { booking.slot.start > now + state.policy.protected_hours * 60 }
  claim if result {
    minutes_claimed(state.sessions.contents(), booking.id, now) <= 0
  }

  not is_protected(state.policy, booking.slot, now)
    and state.live_make_ups(booking.id, now).is_empty()
}

fn recount_lost(edit state: State, range: Span, now: Int) {
  claim only_saves_sessions(old state, state)
  claim every id: Text {
    is_kept_booked_or_recounted(old state, state, id)
      and slot_of(state, id) == slot_of(old state, id)
  }

  claim every id: Text {
    if is_counted(old state, id) or is_booked_in(old state, id, range) { is_counted(state, id) }
  }

  claim if covers_make_ups(old state, now) { covers_make_ups(state, now) }

  bookings = state.bookings_in(range)
  for at, booking in bookings {
    invariant if covers_make_ups(old state, now) { covers_make_ups(state, now) }
    invariant every id: Text {
      if is_counted(old state, id) { is_counted(state, id) }
    }

    invariant every done in bookings[..at] { is_counted(state, done.id) }
    invariant every id: Text {
      is_kept_booked_or_recounted(old state, state, id)
        and slot_of(state, id) == slot_of(old state, id)
    }

    // The booking's own copy of its session is out of date, if it's a make-up that has just ended.
    Booking { id, slot, .. } = booking
    (session, lost_minutes) = (state.session(id), minutes_in_outages(state, slot))
    if lost_minutes == session.lost_minutes { continue }
    spec uncounted = state
    save_session(edit state, id, Session { ..session, lost_minutes })
    notify(edit state, id, :outage(slot, lost_minutes), now)
    end_unowed_make_ups(edit state, id, now)
    proof totals_fall(uncounted, state, now)
  }
}
