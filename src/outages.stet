// The routes by which operators record when the machine was down, or is going to be.
import error
import json { Json }
import time { Timestamp }
import server/http { Created, Reply, Request, Response, SignedIn, Staff }
import server/verbs { Verbs }
import ./access
import ./paging { Paged, Wanted }
import ./schedule
import ./spans { Span, day }
import ./state { Outage, database, horizon }
import ./times { minute_from, minute_of, timestamp }

pub fn add_routes(edit router: http.Router<Text>) {
  router.read("GET /outages", list_outages)
  router.write("POST /outages", record_outage)
  router.write("PUT /outages/:id", correct_outage)
  router.write("DELETE /outages/:id", withdraw_outage)
}

// This bounds how many sessions one change moves or recounts. A longer outage is recorded in parts.
const longest_outage = 31 * day

type Explanation = Text where 1 <= it.size <= 1_000

data NewOutage is Json { start: Moment, end: Moment, reason: Explanation }

// A minute is lost if any of it is.
fn NewOutage.checked(self, now: Int) -> Outage {
  error.check(@start < @end, "an outage has to end after it starts", code: "bad_times")
  span = Span { start: minute_of(@start), end: minute_from(@end) }
  error.check(span.start >= 0, "start is before 1970", code: "bad_times")
  error.check(span.end <= now + horizon, "end is over 366 days away", code: "too_far_ahead")
  error.check(
    span.minutes() <= longest_outage,
    "record over 31 days as several outages",
    code: "too_long",
  )
  Outage { span, reason: @reason }
}

data OutageView is Json { id: Text, start: Timestamp, end: Timestamp, reason: Text }

fn view(id: Str, outage: Outage) -> OutageView {
  OutageView {
    id,
    start: timestamp(outage.span.start),
    end: timestamp(outage.span.end),
    reason: outage.reason,
  }
}

fn list_outages(caller: SignedIn<Text>, request: Request, wanted: Wanted) -> Paged<OutageView> {
  database.read(request, state => {
    access.check_is_partner(state, caller)
    rows = state.outages.all_by(it => it.start).reversed()
    paging.reply(rows.page(wanted.cursor, wanted.limit, (id, outage) => view(id, outage)))
  })
}

fn record_outage(caller: Staff<Text>, request: Request, new: NewOutage) -> Response {
  database.write(request, caller, (state, tx) => {
    (id, now) = (tx.new_id(), state.present_minute(tx.now))
    outage = new.checked(now)
    schedule.set_outage(edit state, id, outage, now)
    Created(view(id, outage)).respond()
  })
}

fn correct_outage(caller: Staff<Text>, request: Request, id: Str, new: NewOutage) -> Response {
  database.write(request, caller, (state, tx) => {
    if not state.outages.has(id) { fail error.not_found() }
    now = state.present_minute(tx.now)
    outage = new.checked(now)
    schedule.set_outage(edit state, id, outage, now)
    http.json_of(200, view(id, outage))
  })
}

fn withdraw_outage(caller: Staff<Text>, request: Request, id: Str) -> Response {
  database.write(request, caller, (state, tx) => {
    if not state.outages.has(id) { fail error.not_found() }
    schedule.set_outage(edit state, id, none, state.present_minute(tx.now))
    http.empty(204)
  })
}
