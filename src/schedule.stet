// Decides when each requested session runs. Each part does one job, and this file has the steps
// that they share. `now` is always the current minute, which has already begun, so the first that
// can be booked is the one after it.
part schedule/requests
part schedule/takeovers
part schedule/offers
part schedule/cancellations
part schedule/outages
part schedule/make_ups
part proofs/schedule

import ./calendar_rules {
  beats, covers_make_ups, is_covered, lists_claims, list_bounds_total, minutes_claimed, still_owed,
  totals_fall, totals_gain, counts_outages, has_no_overlap, is_charged_in, is_counted, is_unbooked,
  is_unbooked_except, is_up, is_valid, judged_minutes, escapes_outage, minutes_booked_over,
  minutes_if_over, loses_only_by_margin, minutes_down, only_saves_sessions, slot_of, takes_over,
  use_adds_up,
}
import ./displacement { Challenge, Contender, Contest, Held, Reason, bumps_left, is_protected }
import ./policy { Policy }
import ./spans { FreeTime, Span, hour }
import ./state {
  Booking, Displacement, Event, LateCancellation, Length, Notice, Outage, Queue, Session, State,
  TeamId, are_in_order, longest_session, make_up_period,
}
import ./usage { institution_standing, save_session, standing_against, team_standing }
import ./waiting_list { WaitingList, Wish }

fn minutes_in_outages(state: State, slot: Span) -> Int {
  claim result == minutes_down(state.outages.contents(), slot.start, slot.end)

  spans.covered_minutes(slot, state.outages_in(slot))
}

// A new slot is never in an outage, so nothing of it is lost.
fn book(edit state: State, id: Str, slot: Span, given_at: Int?) {
  save_session(edit state, id, Session {
    ..state.session(id),
    status: :booked(slot),
    lost_minutes: 0,
    given_at,
  })
}

// The session as it is once its slot has gone, with all that depended on that slot cleared.
fn without_slot(session: Session) -> Session {
  Session { ..session, status: :waiting, lost_minutes: 0, given_at: none }
}

fn notify(edit state: State, id: Str, take event: Event, now: Int) {
  claim identical(state, State { ..old state, notices: state.notices })

  team = state.session(id).team
  state.notices.insert((team, state.notices.count_under(team) + 1), Notice {
    session: id,
    at: now,
    event,
  })
}

// A session that's `moving` isn't in its own way.
fn free_time(state: State, range: Span, moving: Text? = none) -> FreeTime {
  claim every slot: Span {
    if result.is_free(slot) {
      range.contains(slot) and is_unbooked_except(state, slot, moving) and is_up(state, slot)
    }
  }

  var bookings = state.bookings_in(range)
  bookings.retain(booking => booking.id != moving)
  FreeTime(range, bookings.map(booking => booking.slot) + state.outages_in(range))
}
