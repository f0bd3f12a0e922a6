// Finds sessions and outages by their indexes. The claims say that none is missed.
part of state

pub data MakeUp { id: Text, minutes: Length }

// A session's live make-ups, oldest first.
pub fn State.live_make_ups(self, id: Str, now: Int) -> List<MakeUp> {
  require now < Int.max_value()
  claim every make_up in result {
    @sessions.row(make_up.id) is some(session)
      and session.makes_up == id
      and session.status is not :canceled
  }

  claim lists_claims(@sessions.contents(), result, id, now)

  rows = @sessions.all_by(it => it.live_until).under(id).after((id, now))
  keys = rows.keys()
  prove every key in keys {
    @sessions.row(key) is some(session)
      and session.makes_up == id
      and session.status is not :canceled
  }

  prove every key: Text {
    if calendar_rules.claim_on(@sessions.contents().get(key), id, now) > 0 { keys.has(key) }
  }

  keys.sorted().map(key => MakeUp { id: key, minutes: @session(key).minutes })
}

pub fn State.owed_minutes(self, id: Str, now: Int) -> Int {
  claim result <= still_owed(self, id, now)

  live = @live_make_ups(id, now)
  proof calendar_rules.list_bounds_total(@sessions.contents(), live, id, now)
  @session(id).lost_minutes - live.sum(make_up => make_up.minutes)
}

pub data Booking { id: Text, slot: Span, session: Session }

// The bookings that overlap `range`, in order.
pub fn State.bookings_in(self, range: Span) -> List<Booking> {
  claim every booking in result {
    @sessions.row(booking.id) == booking.session
      and booking.session.status == :booked(booking.slot)
      and booking.slot.overlaps(range)
  }

  claim every id: Text {
    if slot_of(self, id) is some(slot) and slot.overlaps(range) {
      any booking in result { booking.id == id }
    }
  }

  claim if has_no_overlap(self) { are_in_order(result) }

  ids = @sessions
    .all_by(it => it.start)
    .after(range.start - longest_session)
    .before(range.end)
    .keys()
  prove every id: Text {
    if slot_of(self, id) is some(slot) and slot.overlaps(range) { ids.has(id) }
  }

  prove every j in 0..ids.size {
    every i in 0..j { start_of(self, ids[i]) <= start_of(self, ids[j]) }
  }

  var found = List<Booking>()
  for at, id in ids {
    invariant every booking in found {
      @sessions.row(booking.id) == booking.session
        and booking.session.status == :booked(booking.slot)
        and booking.slot.overlaps(range)
    }

    invariant every i in 0..at {
      if slot_of(self, ids[i]) is some(slot) and slot.overlaps(range) {
        any booking in found { booking.id == ids[i] }
      }
    }

    invariant every booking in found {
      at > 0 and booking.slot.start <= start_of(self, ids[at - 1])
    }

    invariant if has_no_overlap(self) { are_in_order(found) }

    session = @session(id)
    if session.status is :booked(slot) and slot.overlaps(range) {
      // The store doesn't claim this, and the proof of their order needs it.
      if found.last() is some(last) and last.id == id { panic("the index gives each session once") }
      prove if has_no_overlap(self) and found.last() is some(last) {
        slot_of(self, last.id) == last.slot
          and slot_of(self, id) == slot
          and last.slot.end <= slot.start
      }

      found.push(Booking { id, slot, session })
    }
  }

  found
}

spec fn start_of(state: State, id: Text) -> Int { slot_of(state, id)?.start else 0 }

pub spec fn are_in_order(bookings: [Booking]) -> Bool {
  every later in 0..bookings.size {
    every earlier in 0..later { bookings[earlier].slot.end <= bookings[later].slot.start }
  }
}

// The sessions that were canceled late, and whose slots overlapped `range`.
pub fn State.canceled_late_in(self, range: Span) -> List<Text> {
  claim every id: Text {
    if is_charged_in(self, id, range) { result.has(id) }
  }

  ids = @sessions
    .all_by(it => it.late_start)
    .after(range.start - longest_session)
    .before(range.end)
    .keys()
  prove every id: Text {
    if is_charged_in(self, id, range) { ids.has(id) }
  }

  var found = List<Text>()
  for at, id in ids {
    invariant every done in ids[..at] {
      if is_charged_in(self, done, range) { found.has(done) }
    }

    if @session(id).canceled_late is some(late) and late.slot.overlaps(range) { found.push(id) }
  }

  found
}

// The outages that overlap `range`.
pub fn State.outages_in(self, range: Span) -> List<Span> {
  claim every span in result {
    span.overlaps(range) and any id: Text { @outages.row(id)?.span == span }
  }

  claim every id: Text {
    if @outages.row(id) is some(outage) and outage.span.overlaps(range) { result.has(outage.span) }
  }

  var found = List<Span>()
  for number in range.first_day()..range.last_day() + 1 {
    invariant every span in found {
      span.overlaps(range) and any id: Text { @outages.row(id)?.span == span }
    }

    invariant every id: Text {
      if @outages.row(id) is some(outage)
          and outage.span.overlaps(range)
          and max(range.first_day(), outage.span.first_day()) < number {
        found.has(outage.span)
      }
    }

    for row in @outages.all_with_key(it => it.day, number) {
      span = row.value().span
      is_new = number == max(range.first_day(), span.first_day())
      if is_new and span.overlaps(range) { found.push(span) }
    }
  }

  found
}
