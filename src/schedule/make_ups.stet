// Decides when a make-up may be asked for, and when it becomes an ordinary request.
part of schedule

pub type MakeUpRefusal = not_owed | too_late

// Returns none if this request may claim back minutes that the session `lost` is owed.
pub fn refusal_of_make_up(state: State, lost: Str, request: Session, now: Int) -> MakeUpRefusal? {
  claim if result is none { request.minutes <= still_owed(state, lost, now) }

  if request.minutes > state.owed_minutes(lost, now) { return :not_owed }
  slot = state.session(lost).slot() else panic("only a booking loses minutes")
  if is_too_late(state, slot, request.window.end) { :too_late } else { none }
}

// Whether a make-up of the `lost` slot would be allowed to finish too long after it.
fn is_too_late(state: State, lost: Span, finish_by: Int) -> Bool {
  claim result
    == (finish_by - lost.end - minutes_down(state.outages.contents(), lost.end, finish_by)
      > 30 * 1_440)

  if finish_by <= lost.end + make_up_period { return false }
  delay = Span { start: lost.end, end: finish_by }
  delay.minutes() - minutes_in_outages(state, delay) > make_up_period
}

// Turns a session's live make-ups into ordinary requests, newest first, until the rest fit in the
// minutes that it has lost. Call this wherever those may have fallen.
fn end_unowed_make_ups(edit state: State, id: Str, now: Int) {
  claim only_saves_sessions(old state, state)
  claim every other: Text { is_kept(old state, state, other) }
  claim is_covered(state, id, now)

  lost_minutes = state.session(id).lost_minutes
  var live = state.live_make_ups(id, now), claimed = live.sum(make_up => make_up.minutes)
  while claimed > lost_minutes {
    // The list goes on having every live make-up, so once its total fits, theirs does.
    invariant lists_claims(state.sessions.contents(), live, id, now)
    invariant claimed == live.sum(make_up => make_up.minutes)

    newest = live.pop() else panic("some make-up claims those minutes")
    claimed -= newest.minutes
    session = state.session(newest.id)
    save_session(edit state, newest.id, Session { ..session, makes_up: none })
    notify(edit state, newest.id, :make_up_ended(session.slot()), now)
  }

  proof list_bounds_total(state.sessions.contents(), live, id, now)
}
