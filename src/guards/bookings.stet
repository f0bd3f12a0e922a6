// Where a booking may be, and when it can no longer be touched.
part of guards

pub fn Change.keeps_bookings_apart(self) -> Bool {
  @after.sessions.all_new_values(
    @before.sessions,
    session => session.slot(),
    slot => {
      if slot is some(span) { is_alone(@after, span) } else { true }
    },
  )
}

// Whether no other booking starts during this one, and the one before it has ended.
fn is_alone(state: State, slot: Span) -> Bool {
  starts_inside = state.sessions.all_by(it => it.start).from(slot.start).before(slot.end).count()
  previous = state.sessions.all_by(it => it.start).before(slot.start).reversed().limit(1).values()
  starts_inside == 1
    and previous.all(session => session.slot() is some(span) and span.end <= slot.start)
}

pub fn Change.avoids_outages(self) -> Bool {
  @after.sessions.all_new_values(
    @before.sessions,
    session => session.slot(),
    slot => {
      if slot is some(span) { @after.outages_in(span).is_empty() } else { true }
    },
  )
}

pub fn Change.spares_protected(self) -> Bool {
  protected_until = @now + @before.policy.protected_hours * 60
  @after.sessions.all_changes(@before.sessions, (_, was, is_now) => {
    if lost_slot(was, is_now) is some(slot) { slot.start > protected_until } else { true }
  })
}

// Otherwise a team could erase its use, by canceling a session that it has had.
pub fn Change.keeps_begun(self) -> Bool {
  @after.sessions.all_changes(@before.sessions, (_, was, is_now) => {
    slot = was?.slot() else return true
    slot.start > @now or is_now?.status == :booked(slot)
  })
}

// What had begun or expired by the last change stays so. This goes by the clock itself, and not by
// `State.present`, so that it checks that too.
pub fn Change.reopens_nothing(self) -> Bool {
  last = minute_of(@before.changed_at else return true)
  last - @clock > day or @after.sessions.all_changes(@before.sessions, (_, was, is_now) => {
    earlier = was else return true
    earlier.is_open(last)
      or (is_now is some(session)
        and session.status == earlier.status
        and not session.is_open(last))
  })
}
