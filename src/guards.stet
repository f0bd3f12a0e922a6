// What each rule in state/rules.stet tests. Every rule is a method of `Change` that says whether it
// holds. They don't call the scheduler, so that a slip there can't be in its check too.
part guards/authority
part guards/bookings
part guards/cancellations
part guards/moves
part guards/bumps
part guards/make_ups
part guards/warning
part guards/use
part guards/quotas

import server/saved_state { Tx }
import ./displacement { Contest }
import ./fairness { Standing }
import ./policy { Policy }
import ./roles { founder_role, operator_role }
import ./spans { Span, day }
import ./state {
  Booking, Displacement, LateCancellation, Notice, Outage, Session, State, TeamId, make_up_period,
}
import ./times { minute_of }
import ./usage { full_weight, institution_standing, team_standing }

// All that a rule may go by. Both times are minutes.
pub data Change {
  before: read State,
  after: read State,
  user: Text,
  role: Int,
  sets_roles: Bool,  // whether it gives any account a role
  now: Int,          // the present
  clock: Int,        // what the clock shows, which may be earlier
}

pub fn Change.new(before: State, after: State, tx: Tx) -> Change {
  from before, after

  Change {
    before,
    after,
    user: tx.user_id,
    role: tx.role,
    sets_roles: not tx.members.new_roles().is_empty(),
    now: before.present_minute(tx.now),
    clock: minute_of(tx.now),
  }
}

// ## How a session lost its slot, for the rules in several parts

// The slot that a change took from a session, other than by canceling it.
fn lost_slot(was: Session?, is_now: Session?) -> Span? {
  slot = try (try was).slot()
  if is_now?.status == :booked(slot) or is_now?.status == :canceled { none } else { slot }
}

// The slots that a session went from and to, if it was moved without a bump.
fn move_of(was: Session?, is_now: Session?) -> (Span, Span)? {
  (from, to) = (try lost_slot(was, is_now), try is_now?.slot())
  if is_now?.bumps == was?.bumps { (from, to) } else { none }
}

// The slot that a session lost in any other way, which has to pass all the rules on bumps.
fn bumped_from(was: Session?, is_now: Session?) -> Span? {
  if move_of(was, is_now) is none { lost_slot(was, is_now) } else { none }
}
