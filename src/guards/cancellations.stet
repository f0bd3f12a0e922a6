// What a cancellation costs, and who is told of it.
part of guards

// Canceling a booking inside the protected period costs half of its use, unless the service gave it
// that slot less than the warning ago. Nothing else is charged, and no later change makes a
// cancellation late, or free.
pub fn Change.charges_late_cancellations(self) -> Bool {
  protected_until = @now + @before.policy.protected_hours * 60
  @after.sessions.all_changes(@before.sessions, (_, was, is_now) => {
    session = is_now else return true
    if session.status is :canceled
        and was is some(earlier)
        and earlier.status is :booked(slot)
        and slot.start <= protected_until
        and not is_declined(@before.policy, earlier, @now) {
      session.canceled_late
        == LateCancellation { slot, first_charge: (earlier.minutes - earlier.lost_minutes) / 2 }
    } else {
      session.canceled_late == was?.canceled_late
    }
  })
}

fn is_declined(policy: Policy, session: Session, now: Int) -> Bool {
  session.given_at is some(given) and given > now - policy.warning_hours * 60
}

pub fn Change.tells_of_cancellations(self) -> Bool {
  @after.sessions.all_changes(@before.sessions, (id, was, is_now) => {
    (earlier, session) = (was else return true, is_now else return true)
    if session.status is not :canceled or earlier.status is :canceled { return true }
    due = Notice { session: id, at: @now, event: :canceled(@user, earlier.slot()) }
    last = (session.team, @before.notices.count_under(session.team))
    @after.notices.all().under(session.team).after(last).values().has(due)
  })
}
