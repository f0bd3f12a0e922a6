// The routes by which researchers ask for time, and see what they've been given.
import error
import json { Json }
import time { Timestamp }
import server/http { Created, Reply, Request, Response, SignedIn }
import server/verbs { Verbs }
import ./access
import ./displacement { is_protected }
import ./paging { Paged, Wanted }
import ./schedule
import ./spans { Span, day }
import ./state {
  Length, Name, Session, State, TeamId, database, horizon, longest_session, read_at_present,
}
import ./times { SpanView, minute_from, minute_of, span_view, timestamp }

pub fn add_routes(edit router: http.Router<Text>) {
  router.write("POST /institutions/:institution/teams/:team/sessions", request_session)
  router.read("GET /institutions/:institution/teams/:team/sessions", list_sessions)
  router.read("GET /sessions/:id", show_session)
  router.write("POST /sessions/:id/cancel", cancel_session)
  router.write("POST /sessions/:id/retry", retry_session)
  router.write("POST /sessions/:id/make-up", request_make_up)
  router.read("GET /calendar", show_calendar)
}

type Phase = waiting | expired | booked | running | finished | canceled

fn phase(session: Session, now: Int) -> Phase {
  match session.status {
    :waiting => if session.is_open(now) { :waiting } else { :expired }
    :canceled => :canceled
    :booked(slot) => if now < slot.start {
      :booked
    } else if now < slot.end {
      :running
    } else {
      :finished
    }
  }
}

data SessionView {
  id: Text,
  institution: Text,
  team: Text,
  minutes: Int,
  not_before: Timestamp,
  finish_by: Timestamp,
  status: Phase,
  slot: SpanView?,
  is_protected: Bool,
  bumps: Int,
  lost_minutes: Int,
  owed_minutes: Int,
  makes_up: Text?,
  charged_minutes: Int,
}

SessionView is Json { writes_null = true }

fn view(state: State, id: Str, session: Session, now: Int) -> SessionView {
  SessionView {
    id,
    institution: session.team.institution,
    team: session.team.name,
    minutes: session.minutes,
    not_before: timestamp(session.window.start),
    finish_by: timestamp(session.window.end),
    status: phase(session, now),
    slot: session.slot().map(slot => span_view(slot)),
    is_protected: session.slot() is some(slot) and is_protected(state.policy, slot, now),
    bumps: session.bumps,
    lost_minutes: session.lost_minutes,
    owed_minutes: state.owed_minutes(id, now),
    makes_up: session.makes_up,
    charged_minutes: session.charged_minutes,
  }
}

data NewSession is Json { minutes: Length, not_before: Moment?, finish_by: Moment }

// The whole minutes that the researcher asked for and that haven't begun.
fn NewSession.window(self, now: Int) -> Span {
  start = if @not_before is some(moment) { max(minute_from(moment), now + 1) } else { now + 1 }
  end = minute_of(@finish_by)
  error.check(end - start >= @minutes, "the session can't finish in time", code: "window_too_short")
  error.check(end <= now + horizon, "finish_by is over 366 days away", code: "too_far_ahead")
  Span { start, end }
}

fn NewSession.checked(self, team: TeamId, requested_by: Str, requested_at: Moment) -> Session {
  window = @window(minute_of(requested_at))
  Session { team, requested_by, requested_at, minutes: @minutes, window }
}

fn add_request(edit state: State, id: Str, take session: Session, now: Int) -> Response {
  schedule.add(edit state, id, session, now)
  Created(view(state, id, state.session(id), now)).respond()
}

fn request_session(
  caller: SignedIn<Text>,
  request: Request,
  institution: Name,
  team: Name,
  new: NewSession,
) -> Response {
  database.write(request, caller, (state, tx) => {
    team_id = TeamId { institution, name: team }
    access.check_works_in(state, tx, team_id)
    present = state.present(tx.now)
    session = new.checked(team_id, tx.user_id, present)
    add_request(edit state, tx.new_id(), session, minute_of(present))
  })
}

// Claims back minutes that the session `id` lost to outages.
fn request_make_up(caller: SignedIn<Text>, request: Request, id: Str, new: NewSession) -> Response {
  database.write(request, caller, (state, tx) => {
    (lost, present) = (error.found(state.sessions.get(id)), state.present(tx.now))
    access.check_works_in(state, tx, lost.team)
    make_up = Session { ..new.checked(lost.team, tx.user_id, present), makes_up: id }
    now = minute_of(present)
    if schedule.refusal_of_make_up(state, id, make_up, now) is some(refusal) {
      fail make_up_error(refusal)
    }

    add_request(edit state, tx.new_id(), make_up, now)
  })
}

fn make_up_error(refusal: schedule.MakeUpRefusal) -> error.Error {
  match refusal {
    :not_owed => error.conflict("the session isn't owed that many minutes", code: "not_owed")
    :too_late => error.conflict(
      "finish_by is over 30 days after the session's slot, not counting outages",
      code: "too_late",
    )
  }
}

fn list_sessions(
  caller: SignedIn<Text>,
  request: Request,
  institution: Name,
  team: Name,
  wanted: Wanted,
) -> Paged<SessionView> {
  read_at_present(request, (state, now) => {
    team_id = TeamId { institution, name: team }
    access.check_sees_team(state, caller, team_id)
    rows = state.sessions.all_with_key(it => it.team, team_id).reversed()
    paging.reply(
      rows.page(wanted.cursor, wanted.limit, (id, session) => view(state, id, session, now))
    )
  })
}

fn show_session(caller: SignedIn<Text>, request: Request, id: Str) -> SessionView {
  read_at_present(request, (state, now) => {
    session = error.found(state.sessions.get(id))
    access.check_sees_team(state, caller, session.team)
    view(state, id, session, now)
  })
}

fn cancel_session(caller: SignedIn<Text>, request: Request, id: Str) -> Response {
  database.write(request, caller, (state, tx) => {
    (session, now) = (error.found(state.sessions.get(id)), state.present_minute(tx.now))
    access.check_works_in(state, tx, session.team)
    if not session.is_open(now) {
      fail error.conflict("the session has begun, expired or been canceled", code: "not_open")
    }

    schedule.cancel(edit state, id, tx.user_id, now)
    http.json_of(200, view(state, id, state.session(id), now))
  })
}

// Lets a waiting request try again to displace a booking, by today's standings.
fn retry_session(caller: SignedIn<Text>, request: Request, id: Str) -> Response {
  database.write(request, caller, (state, tx) => {
    (session, now) = (error.found(state.sessions.get(id)), state.present_minute(tx.now))
    access.check_works_in(state, tx, session.team)
    if phase(session, now) is not :waiting {
      fail error.conflict("the session isn't waiting", code: "not_waiting")
    }

    schedule.place(edit state, id, now)
    http.json_of(200, view(state, id, state.session(id), now))
  })
}

data CalendarQuery is http.Query { from: Moment?, cursor: Text = "", limit: paging.PageSize = 50 }

// Every partner sees when the machine is taken and by which institution, but not by which team.
data CalendarEntry is Json { start: Timestamp, end: Timestamp, institution: Text }

fn show_calendar(
  caller: SignedIn<Text>,
  request: Request,
  query: CalendarQuery,
) -> Paged<CalendarEntry> {
  read_at_present(request, (state, now) => {
    access.check_is_partner(state, caller)

    // The store's cursor would give away a session's id, so this one is when the last entry ends.
    first = query.from.map(moment => minute_of(moment)) else now
    from = max(first, time.parse(query.cursor).map(moment => minute_of(moment)) else first)
    rows = state.sessions.all_by(it => it.start).after(from - longest_session)
    page = rows.page("", query.limit, (_, session) => {
      slot = try session.slot()
      if slot.end <= from { return none }
      CalendarEntry {
        start: timestamp(slot.start),
        end: timestamp(slot.end),
        institution: session.team.institution,
      }
    })

    next: Text? = if page.next is not none and page.items.last() is some(last) {
      "{last.end}"
    } else {
      none
    }

    Paged { items: page.items, next }
  })
}
