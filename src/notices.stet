// The route that tells a team what has happened to its sessions, and why.
import format { Flat }
import json { Json }
import time { Timestamp }
import server/http { Request, SignedIn }
import server/members { Members }
import server/verbs { Verbs }
import ./access
import ./paging { Paged, Wanted }
import ./state { Displacement, Event, Name, Notice, TeamId, database }
import ./times { SpanView, span_view, timestamp }
import ./usage { shown_minutes_per_share }

pub fn add_routes(edit router: http.Router<Text>) {
  router.read("GET /institutions/:institution/teams/:team/notices", list_notices)
}

type Compared = institutions | teams

// `by` is the winning institution, or the winning team if it's of the same institution.
data ReasonView is Json {
  compared: Compared,
  by: Text,
  your_minutes_per_share: F64,
  their_minutes_per_share: F64,
  needed_percent: Int,
}

fn reason_view(bump: Displacement) -> ReasonView {
  sides = bump.reason.contest
  ReasonView {
    compared: if sides.is_internal { :teams } else { :institutions },
    by: if sides.is_internal { bump.by.name } else { bump.by.institution },
    your_minutes_per_share: shown_minutes_per_share(sides.holder),
    their_minutes_per_share: shown_minutes_per_share(sides.challenger),
    needed_percent: bump.reason.needed,
  }
}

// A team that's bumped by another institution is told the same, whichever of its teams won.
pub proof fn winning_team_is_hidden(bump: Displacement, name: Name) {
  require not bump.reason.contest.is_internal
  claim identical(
    reason_view(bump),
    reason_view(Displacement { ..bump, by: TeamId { ..bump.by, name } }),
  )
}

fn ReasonView.sentence(self) -> Text {
  group = if @compared is :teams { "team" } else { "institution" }
  "Displaced by {@by}. Counting this time, your {group} had {@your_minutes_per_share} minutes of use"
    + " per share, and theirs had {@their_minutes_per_share}. This far ahead, a booking gives way at"
    + " {@needed_percent}% of the other's use."
}

type Kind = bumped | booked | outage | canceled | moved | make_up_ended

// The fields that depend on what happened.
data EventView is Json {
  kind: Kind,
  slot: SpanView?,
  message: Text,
  from: SpanView? = none,
  reason: ReasonView? = none,
  lost_minutes: Int? = none,
  by: Text? = none,
}

fn event_view(event: Event, accounts: Members) -> EventView {
  match event {
    :bumped(bump) => {
      reason = reason_view(bump)
      EventView { kind: :bumped, slot: span_view(bump.from), message: reason.sentence(), reason }
    }
    :booked(slot) => EventView {
      kind: :booked,
      slot: span_view(slot),
      message: "Booked in free time, from the waiting list.",
    }
    :outage(slot, lost_minutes) => EventView {
      kind: :outage,
      slot: span_view(slot),
      message: "Outages now cover {lost_minutes} of its minutes, which don't count as use.",
      lost_minutes,
    }
    :canceled(by, slot) => {
      name = (accounts.get(by) else panic("accounts are never removed")).name
      EventView {
        kind: :canceled,
        slot: slot.map(span => span_view(span)),
        message: "Canceled by {name}.",
        by: name,
      }
    }
    :moved(from, slot) => EventView {
      kind: :moved,
      slot: span_view(slot),
      message: "Moved out of an outage, to free time in its window. This isn't a bump.",
      from: span_view(from),
    }
    :make_up_ended(slot) => EventView {
      kind: :make_up_ended,
      slot: slot.map(span => span_view(span)),
      message: "Its minutes are no longer owed, so it's now an ordinary request.",
    }
  }
}

data NoticeView is Json { number: Int, at: Timestamp, session: Text, event: Flat<EventView> }

fn view(number: Int, notice: Notice, accounts: Members) -> NoticeView {
  event = Flat(event_view(notice.event, accounts))
  NoticeView { number, at: timestamp(notice.at), session: notice.session, event }
}

fn list_notices(
  caller: SignedIn<Text>,
  request: Request,
  institution: Name,
  team: Name,
  wanted: Wanted,
) -> Paged<NoticeView> {
  page = database.read(request, state => {
    team_id = TeamId { institution, name: team }
    access.check_sees_team(state, caller, team_id)
    rows = state.notices.all().under(team_id).reversed()
    rows.page(wanted.cursor, wanted.limit, ((_, number), notice) => (number, copy notice))
  })

  // The accounts are read last, so that they have everyone whom those notices name.
  accounts = database.members()
  Paged {
    items: page.items.map(((number, notice)) => view(number, notice, accounts)),
    next: page.next,
  }
}
