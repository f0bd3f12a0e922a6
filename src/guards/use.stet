// What counts as use, and that its daily totals add up.
part of guards

// Either a session or an outage may be what changed.
pub fn Change.leaves_out_lost_minutes(self) -> Bool {
  @after.sessions.all_changes(@before.sessions, (_, _, changed) => {
    if changed is some(session) { counts_working_minutes(@after, session) } else { true }
  })
    and @after.outages.all_changes(@before.outages, (_, was, is_now) => {
      is_counted_rightly(@after, was) and is_counted_rightly(@after, is_now)
    })
}

fn is_counted_rightly(state: State, outage: Outage?) -> Bool {
  span = outage?.span else return true
  state.bookings_in(span).all(booking => counts_working_minutes(state, booking.session))
    and state.canceled_late_in(span).all(id => counts_working_minutes(state, state.session(id)))
}

fn counts_working_minutes(state: State, session: Session) -> Bool {
  if session.canceled_late is some(late) {
    // These may overlap by the thousand, so going minute by minute would be too slow.
    down = spans.covered_minutes(late.slot, state.outages_in(late.slot))
    return session.counted_minutes() == min(late.first_charge, (session.minutes - down) / 2)
  }

  slot = session.slot() else return session.counted_minutes() == 0
  outages = state.outages_in(slot)
  var working = 0
  for minute in slot.start..slot.end {
    if not outages.any(outage => outage.start <= minute < outage.end) { working += 1 }
  }

  session.counted_minutes() == working
}

pub fn Change.team_use_adds_up(self) -> Bool {
  @after.sessions.totals_match(
    @before.sessions,
    key: session => (session.team, session.counted_day()),
    amount: session => session.counted_minutes(),
    totals: @after.team_minutes,
    totals_before: @before.team_minutes,
    total: minutes => minutes,
  )
}

pub fn Change.institution_use_adds_up(self) -> Bool {
  @after.sessions.totals_match(
    @before.sessions,
    key: session => (session.team.institution, session.counted_day()),
    amount: session => session.counted_minutes(),
    totals: @after.institution_minutes,
    totals_before: @before.institution_minutes,
    total: minutes => minutes,
  )
}
