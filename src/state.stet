// The stored data. state/rules.stet has the rules that every change to it has to pass.
part state/present, state/queries, state/rules

import error
import server/http
import server/saved_state { Tx }
import server/store
import ./calendar_rules {
  covers_make_ups, is_valid, loses_only_by_margin_or_move, has_no_overlap, is_charged_in,
  lists_claims, slot_of, still_owed,
}
import ./displacement { Reason }
import ./guards { Change }
import ./policy { Policy }
import ./spans { Span, day }
import ./times { minute_of }

// The name of an institution or a team, which is also its part of a URL.
pub type Name = Text
  where 1 <= it.size <= 64 and it.bytes.all(byte => byte is 'a'..='z' | '0'..='9' | '-'),
    "must be 1 to 64 lower-case letters, digits or hyphens"

// Shares are relative: 3 against 1 is three quarters.
pub type Shares = Int where 1 <= it <= 1_000_000

pub data Institution { shares: Shares }

pub data TeamId { institution: Text, name: Text }
pub TeamId is Ordered

// A team's shares divide its institution's part of the machine, and mean nothing outside it.
pub data Team { shares: Shares }

pub data TeamIndexes { institution: store.Index<Text> }

pub TeamIndexes is store.Indexes<TeamId, Team> {
  fn add_keys(edit self, id: TeamId, _team: Team) { @institution.add(id.institution) }
}

// A person's place as an institution's manager, or as a team's researcher. Its key ends with their
// member id.
pub data Seat { since: Moment }

pub data ManagerIndexes { member: store.Index<Text> }

pub ManagerIndexes is store.Indexes<(Text, Text), Seat> {
  fn add_keys(edit self, key: (Text, Text), _seat: Seat) { @member.add(key.1) }
}

pub data ResearcherIndexes { member: store.Index<Text> }

pub ResearcherIndexes is store.Indexes<(TeamId, Text), Seat> {
  fn add_keys(edit self, key: (TeamId, Text), _seat: Seat) { @member.add(key.1) }
}

// How far ahead a session or an outage may end.
pub const horizon = 366 * day

pub const longest_session = day

// How long after the end of a session's slot its make-ups may finish, not counting outages.
pub const make_up_period = 30 * day

pub type Length = Int where 5 <= it <= longest_session

pub type Status = waiting | booked(Span) | canceled

// The slot that a session gave up inside the protected period, and what it was charged then.
pub data LateCancellation { slot: Span, first_charge: Size }

// A request for `minutes` in a row, anywhere in `window`.
pub data Session {
  team: TeamId,
  requested_by: Text,
  requested_at: Moment,
  minutes: Length,
  window: Span,
  status: Status = :waiting,
  bumps: Size = 0,
  internal_bumps: Size = 0,  // those of its bumps that came from its own institution
  lost_minutes: Size = 0,    // the part of its slot that's in an outage
  makes_up: Text? = none,    // the session whose lost minutes it claims back
  canceled_late: LateCancellation? = none,
  charged_minutes: Size = 0,  // the first charge, or less if outages have come since
  given_at: Int? = none,      // the minute in which it got its slot, if the service chose that
}
  where if status is :booked(slot) {
    window.contains(slot) and slot.start + minutes == slot.end and lost_minutes <= minutes
  } else {
    lost_minutes == 0 and given_at is none
  },
    if canceled_late is some(late) {
      status is :canceled
        and late.slot.start + minutes == late.slot.end
        and charged_minutes <= late.first_charge <= minutes / 2
    } else {
      charged_minutes == 0
    }

pub fn Session.slot(self) -> Span? {
  claim every span: Span { (result == span) == (@status == :booked(span)) }

  if @status is :booked(slot) { slot } else { none }
}

pub fn Session.outside_bumps(self) -> Int { @bumps - @internal_bumps }

pub fn Session.last_start(self) -> Int { @window.end - @minutes }

// Whether it's still to come: booked and not begun, or waiting with time left to start.
pub fn Session.is_open(self, now: Int) -> Bool {
  match @status {
    :waiting => @last_start() > now
    :booked(slot) => slot.start > now
    :canceled => false
  }
}

// Whether it's neither canceled nor expired.
pub fn Session.is_live(self, now: Int) -> Bool { @status is :booked(_) or @is_open(now) }

// What the session adds to its team's use, and on which day since 1970.
pub fn Session.counted_minutes(self) -> Int {
  if @status is :booked(_) { @minutes - @lost_minutes } else { @charged_minutes }
}

pub fn Session.counted_day(self) -> Int {
  claim if @status is :booked(slot) { result * 1_440 <= slot.start < (result + 1) * 1_440 }
  claim if @canceled_late is some(late) { result * 1_440 <= late.slot.start < (result + 1) * 1_440 }

  (@slot() else @canceled_late?.slot else @window).first_day()
}

// The waiting list has two queues, and make-ups go first.
pub type Queue = make_ups | ordinary

fn Session.queue(self) -> Queue {
  if @makes_up is none { :ordinary } else { :make_ups }
}

pub data SessionIndexes {
  team: store.Index<TeamId>,
  start: store.Index<Int>,                  // only those that are booked
  last_start: store.Index<(Int, Int)>,      // only those that are waiting, by queue
  open_until: store.Index<(Text, Int)>,     // by institution
  day_requested: store.Index<(Text, Int)>,  // by institution
  live_until: store.Index<(Text, Int)>,     // only make-ups, by the session that they make up
  late_start: store.Index<Int>,             // only those that were canceled late
}

pub SessionIndexes is store.Indexes<Text, Session> {
  fn add_keys(edit self, _id: Text, session: Session) {
    @team.add(session.team)
    institution = session.team.institution
    @day_requested.add((institution, minute_of(session.requested_at).floor_div(day)))
    match session.status {
      :booked(slot) => {
        @start.add(slot.start)
        @open_until.add((institution, slot.start))
        if session.makes_up is some(lost) { @live_until.add((lost, Int.max_value())) }
      }
      :waiting => {
        @last_start.add((Int(session.queue()), session.last_start()))
        @open_until.add((institution, session.last_start()))
        if session.makes_up is some(lost) { @live_until.add((lost, session.last_start())) }
      }
      :canceled => if session.canceled_late is some(late) { @late_start.add(late.slot.start) }
    }
  }
}

// Outages may overlap.
pub data Outage { span: Span, reason: Text }

pub data OutageIndexes {
  start: store.Index<Int>,
  day: store.Index<Int>,  // each day that it touches
}

pub OutageIndexes is store.Indexes<Text, Outage> {
  fn add_keys(edit self, _id: Text, outage: Outage) {
    claim every number: Int {
      @day.has(number)
        == ((old @day).has(number) or outage.span.first_day() <= number <= outage.span.last_day())
    }

    @start.add(outage.span.start)
    for number in outage.span.first_day()..=outage.span.last_day() { @day.add(number) }
  }
}

pub data Displacement { from: Span, by: TeamId, reason: Reason }

// A cancellation is `by` a member's id, and has a slot if the session was booked.
pub type Event =
  | bumped(Displacement)
  | booked(Span)
  | outage(slot: Span, lost_minutes: Size)
  | canceled(by: Text, slot: Span?)
  | moved(from: Span, slot: Span)
  | make_up_ended(slot: Span?)

// Tells a team what happened to one of its sessions, and in which minute.
pub data Notice { session: Text, at: Int, event: Event }

pub data NoticeIndexes {
  bumped_session: store.Index<Text>,
  moved_session: store.Index<Text>,
  ended_make_up: store.Index<Text>,
}

pub NoticeIndexes is store.Indexes<(TeamId, Int), Notice> {
  fn add_keys(edit self, _key: (TeamId, Int), notice: Notice) {
    if notice.event is :bumped(_) { @bumped_session.add(notice.session) }
    if notice.event is :moved(_, _) { @moved_session.add(notice.session) }
    if notice.event is :make_up_ended(_) { @ended_make_up.add(notice.session) }
  }
}

pub type State {
  pub policy: Policy = Policy {},
  pub institutions: store.Table<Text, Institution> = store.Table(),
  pub teams: store.Table<TeamId, Team, store.InMemory, TeamIndexes> = store.Table(),
  pub managers: store.Table<(Text, Text), Seat, store.InMemory, ManagerIndexes> = store.Table(),
  pub researchers: store.Table<(TeamId, Text), Seat, store.InMemory, ResearcherIndexes> =
    store.Table(),
  // Ids sort in the order that the sessions were requested.
  pub sessions: store.Table<Text, Session, store.InMemory, SessionIndexes> = store.Table(),
  // The sessions' counted minutes, added up by day.
  pub team_minutes: store.Table<(TeamId, Int), Int> = store.Table(),
  pub institution_minutes: store.Table<(Text, Int), Int> = store.Table(),
  pub outages: store.Table<Text, Outage, store.InMemory, OutageIndexes> = store.Table(),
  // Each team's are numbered from 1.
  pub notices: store.Table<(TeamId, Int), Notice, store.InMemory, NoticeIndexes> = store.Table(),
  // When a session, an outage or the policy was last changed.
  pub changed_at: Moment? = none,
}

pub State is store.Tables

// For an id that came from the store, and not from a caller.
pub fn State.session(self, id: Str) -> Session {
  @sessions.get(id) else panic("sessions are never removed")
}

pub const database = saved_state.Database<State>.new()
