// The route that tells a team what has happened to its sessions, and why.
import json { Json }
import time { Timestamp }
import server/http { Request, SignedIn }
import server/members { Members }
import server/verbs { Verbs }
import ./access
import ./paging { Paged, Wanted }
import ./spans { Span }
import ./state { Displacement, Name, Notice, TeamId, database }
import ./times { SpanView, span_view, timestamp }
import ./usage { shown_minutes_per_share }

pub fn add_routes(edit router: http.Router<Text>) {
  router.read("GET /institutions/:institution/teams/:team/notices", list_notices)
}

type Compared = institutions | teams

// `by` is the winning institution, or the winning team if it's of the same institution.
data ReasonView is Json {
  compared: Compared,
  by: Text,
  your_minutes_per_share: F64,
  their_minutes_per_share: F64,
  needed_percent: Int,
}

fn reason_view(bump: Displacement) -> ReasonView {
  sides = bump.reason.contest
  ReasonView {
    compared: if sides.is_internal { :teams } else { :institutions },
    by: if sides.is_internal { bump.by.name } else { bump.by.institution },
    your_minutes_per_share: shown_minutes_per_share(sides.holder),
    their_minutes_per_share: shown_minutes_per_share(sides.challenger),
    needed_percent: bump.reason.needed,
  }
}

// A team that's bumped by another institution is told the same, whichever of its teams won.
pub proof fn winning_team_is_hidden(bump: Displacement, name: Name) {
  require not bump.reason.contest.is_internal
  claim identical(
    reason_view(bump),
    reason_view(Displacement { ..bump, by: TeamId { ..bump.by, name } }),
  )
}

fn ReasonView.sentence(self) -> Text {
  group = if @compared is :teams { "team" } else { "institution" }
  "Displaced by {@by}. Counting this time, your {group} had {@your_minutes_per_share} minutes of use"
    + " per share, and theirs had {@their_minutes_per_share}. This far ahead, a booking gives way at"
    + " {@needed_percent}% of the other's use."
}

type Kind = bumped | booked | outage | canceled | moved | make_up_ended

data NoticeView is Json {
  number: Int,
  at: Timestamp,
  session: Text,
  kind: Kind,
  slot: SpanView?,
  message: Text,
  from: SpanView? = none,
  reason: ReasonView? = none,
  lost_minutes: Int? = none,
  by: Text? = none,
}

// The fields that every kind of notice has.
fn NoticeView.new(
  number: Int,
  notice: Notice,
  kind: Kind,
  slot: Span?,
  take message: Text,
) -> NoticeView {
  NoticeView {
    number,
    at: timestamp(notice.at),
    session: notice.session,
    kind,
    slot: slot.map(span => span_view(span)),
    message,
  }
}

fn view(number: Int, notice: Notice, accounts: Members) -> NoticeView {
  match notice.event {
    :bumped(bump) => {
      reason = reason_view(bump)
      NoticeView { ..NoticeView(number, notice, :bumped, bump.from, reason.sentence()), reason }
    }
    :booked(slot) => {
      message = "Booked in free time, from the waiting list."
      NoticeView(number, notice, :booked, slot, message)
    }
    :outage(slot, lost_minutes) => {
      message = "Outages now cover {lost_minutes} of its minutes, which don't count as use."
      NoticeView { ..NoticeView(number, notice, :outage, slot, message), lost_minutes }
    }
    :canceled(by, slot) => {
      name = (accounts.get(by) else panic("accounts are never removed")).name
      NoticeView { ..NoticeView(number, notice, :canceled, slot, "Canceled by {name}."), by: name }
    }
    :moved(from, slot) => {
      message = "Moved out of an outage, to free time in its window. This isn't a bump."
      NoticeView { ..NoticeView(number, notice, :moved, slot, message), from: span_view(from) }
    }
    :make_up_ended(slot) => {
      message = "Its minutes are no longer owed, so it's now an ordinary request."
      NoticeView(number, notice, :make_up_ended, slot, message)
    }
  }
}

fn list_notices(
  caller: SignedIn<Text>,
  request: Request,
  institution: Name,
  team: Name,
  wanted: Wanted,
) -> Paged<NoticeView> {
  page = database.read(request, state => {
    team_id = TeamId { institution, name: team }
    access.check_sees_team(state, caller, team_id)
    rows = state.notices.all().under(team_id).reversed()
    rows.page(wanted.cursor, wanted.limit, ((_, number), notice) => (number, copy notice))
  })

  // The accounts are read last, so that they have everyone whom those notices name.
  accounts = database.members()
  Paged {
    items: page.items.map(((number, notice)) => view(number, notice, accounts)),
    next: page.next,
  }
}
