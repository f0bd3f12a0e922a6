// The warning that the service gives when it chooses a slot, and the time to decline that.
part of guards

// Nobody is moved to a time without the warning, or booked there by anyone but their own team.
pub fn Change.gives_warning(self) -> Bool {
  @after.sessions.all_changes(@before.sessions, (_, was, is_now) => {
    session = is_now else return true
    slot = session.slot() else return true
    was?.slot() == slot
      or has_warning(@after.policy, slot, @now)
      or (was?.slot() is none and @before.researchers.has((session.team, @user)))
  })
}

fn has_warning(policy: Policy, slot: Span, now: Int) -> Bool {
  slot.start > now and slot.start >= now + policy.warning_hours * 60
}

// A new slot is dated, unless the team took it by itself. The date then stays while the slot does.
pub fn Change.dates_given_slots(self) -> Bool {
  @after.sessions.all_changes(@before.sessions, (_, was, is_now) => {
    session = is_now else return true
    slot = session.slot() else return true
    if was?.slot() == slot { return session.given_at == was?.given_at }
    if session.given_at is some(given) { return given == @now }
    was?.slot() is none and @before.researchers.has((session.team, @user))
  })
}

// `gives_warning` and `dates_given_slots` can't tell a retry from a booking that the team's own
// cancellation set off.
pub fn Change.warns_and_dates_offers(self) -> Bool {
  @after.notices.all_changes(@before.notices, (_, _, added) => {
    notice = added else return true
    :booked(slot) = notice.event else return true
    has_warning(@after.policy, slot, @now) and @after.sessions.get(notice.session)?.given_at == @now
  })
}
