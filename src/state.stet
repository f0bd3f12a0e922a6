// The stored data. guards.stet has the rules that every change to it has to pass.
import server/saved_state { Tx }
import server/store
import ./displacement { Reason }
import ./guards
import ./policy { Policy }
import ./spans { Span, day }

// The name of an institution or a team, which is also its part of a URL.
pub type Name = Text
  where 1 <= it.size <= 64 and it.bytes.all(byte => byte is 'a'..='z' | '0'..='9' | '-'),
    "must be 1 to 64 lower-case letters, digits or hyphens"

// Shares are relative: 3 against 1 is three quarters.
pub type Shares = Int where 1 <= it <= 1_000_000

pub data Institution { shares: Shares }

pub data TeamId { institution: Text, name: Text }
pub TeamId is Ordered

// A team's shares divide its institution's part of the machine, and mean nothing outside it.
pub data Team { shares: Shares }

pub data TeamIndexes { institution: store.Index<Text> }

pub TeamIndexes is store.Indexes<TeamId, Team> {
  fn add_keys(edit self, id: TeamId, _team: Team) { @institution.add(id.institution) }
}

// A person's place as an institution's manager, or as a team's researcher. Its key ends with their
// member id.
pub data Seat { since: Moment }

pub data ManagerIndexes { member: store.Index<Text> }

pub ManagerIndexes is store.Indexes<(Text, Text), Seat> {
  fn add_keys(edit self, key: (Text, Text), _seat: Seat) { @member.add(key.1) }
}

pub data ResearcherIndexes { member: store.Index<Text> }

pub ResearcherIndexes is store.Indexes<(TeamId, Text), Seat> {
  fn add_keys(edit self, key: (TeamId, Text), _seat: Seat) { @member.add(key.1) }
}

pub const longest_session = day

pub type Length = Int where 5 <= it <= longest_session

pub type Status = waiting | booked(Span) | canceled

// A request for `minutes` in a row, anywhere in `window`.
pub data Session {
  team: TeamId,
  requested_by: Text,
  requested_at: Moment,
  minutes: Length,
  window: Span,
  status: Status = :waiting,
  bumps: Size = 0,
} where if status is :booked(slot) { window.contains(slot) and slot.start + minutes == slot.end }

pub fn Session.slot(self) -> Span? {
  if @status is :booked(slot) { slot } else { none }
}

pub fn Session.last_start(self) -> Int { @window.end - @minutes }

// Whether it's still to come: booked and not begun, or waiting with time left to start.
pub fn Session.is_open(self, now: Int) -> Bool {
  match @status {
    :waiting => @last_start() > now
    :booked(slot) => slot.start > now
    :canceled => false
  }
}

// What the session adds to its team's use, and on which day since 1970.
pub fn Session.counted_minutes(self) -> Int {
  if @status is :booked(_) { @minutes } else { 0 }
}

pub fn Session.counted_day(self) -> Int { (@slot() else @window).start.floor_div(day) }

pub data SessionIndexes {
  team: store.Index<TeamId>,
  start: store.Index<Int>,       // only those that are booked
  last_start: store.Index<Int>,  // only those that are waiting
}

pub SessionIndexes is store.Indexes<Text, Session> {
  fn add_keys(edit self, _id: Text, session: Session) {
    @team.add(session.team)
    if session.status is :booked(slot) { @start.add(slot.start) }
    if session.status is :waiting { @last_start.add(session.last_start()) }
  }
}

pub data Displacement { from: Span, by: TeamId, reason: Reason }

pub type Event = bumped(Displacement) | booked(Span)

// Tells a team what happened to one of its sessions, and in which minute.
pub data Notice { session: Text, at: Int, event: Event }

pub data NoticeIndexes { bumped_session: store.Index<Text> }

pub NoticeIndexes is store.Indexes<(TeamId, Int), Notice> {
  fn add_keys(edit self, _key: (TeamId, Int), notice: Notice) {
    if notice.event is :bumped(_) { @bumped_session.add(notice.session) }
  }
}

pub type State {
  pub policy: Policy = Policy {},
  pub institutions: store.Table<Text, Institution> = store.Table(),
  pub teams: store.Table<TeamId, Team, store.InMemory, TeamIndexes> = store.Table(),
  pub managers: store.Table<(Text, Text), Seat, store.InMemory, ManagerIndexes> = store.Table(),
  pub researchers: store.Table<(TeamId, Text), Seat, store.InMemory, ResearcherIndexes> =
    store.Table(),
  // Ids sort in the order that the sessions were requested.
  pub sessions: store.Table<Text, Session, store.InMemory, SessionIndexes> = store.Table(),
  // The sessions' counted minutes, added up by day.
  pub team_minutes: store.Table<(TeamId, Int), Int> = store.Table(),
  pub institution_minutes: store.Table<(Text, Int), Int> = store.Table(),
  // Each team's are numbered from 1.
  pub notices: store.Table<(TeamId, Int), Notice, store.InMemory, NoticeIndexes> = store.Table(),
}

pub State is store.Tables

// For an id that came from the store, and not from a caller.
pub fn State.session(self, id: Str) -> Session {
  @sessions.get(id) else panic("sessions are never removed")
}

pub data Booking { id: Text, slot: Span, session: Session }

// The bookings that overlap `range`, in order.
pub fn State.bookings_in(self, range: Span) -> List<Booking> {
  var found = List<Booking>()
  for row in @sessions
      .all_by(it => it.start)
      .after(range.start - longest_session)
      .before(range.end) {
    session = row.value()
    if session.status is :booked(slot) and slot.overlaps(range) {
      found.push(Booking { id: row.key(), slot, session })
    }
  }

  found
}

pub const database = saved_state.Database<State>.new()

pub const operator_role = 1

pub State is saved_state.Stored {
  keeps_members = true

  fn rules(before: State, after: State, edit tx: Tx) {
    // A new table won't compile until it's listed here, and then it needs a rule.
    State {
      policy: _,
      institutions: _,
      teams: _,
      managers: _,
      researchers: _,
      sessions: _,
      team_minutes: _,
      institution_minutes: _,
      notices: _,
    } = after

    guards.guard_authority(before, after, edit tx)
    guards.guard_bookings(before, after, edit tx)
    guards.guard_bumps(before, after, edit tx)
    guards.guard_use(before, after, edit tx)
    guards.guard_quotas(before, after, edit tx)
  }
}
