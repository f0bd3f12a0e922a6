// Decides when each requested session runs. `now` is always the current minute, which has already
// begun, so the first that can be booked is the one after it.
import ./spans { FreeTime, Span }
import ./state { Session, State }
import ./usage { save_session }

// Saves a new request. It's booked in the earliest free time in its window, or else it waits.
pub fn add(edit state: State, id: Str, take session: Session, now: Int) {
  require session.status is :waiting and session.window.start > now

  var free = free_time(state, session.window)
  if free.take_slot(session.window, session.minutes) is some(slot) {
    session.status = :booked(slot)
  }

  save_session(edit state, id, session)
}

fn free_time(state: State, range: Span) -> FreeTime {
  FreeTime(range, state.bookings_in(range).map(booking => booking.slot))
}
