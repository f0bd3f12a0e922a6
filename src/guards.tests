// These tests break each rule in `State.rules` on purpose. The routes never do, so nothing else
// would notice if a rule were weakened or removed.
import server/members
import ./displacement { Reason }
import ./state { Event, Notice, Institution, Seat, Status, Team, database }
import ./usage { save_session }

const optics = TeamId { institution: "north", name: "optics" }
const ions = TeamId { institution: "south", name: "ions" }
const seat = Seat { since: Moment.epoch() }

// An hour's booking for optics. The rules run at minute 0.
fn booked_at(start: Int) -> Session {
  Session {
    team: optics,
    requested_by: "ann",
    requested_at: Moment.epoch(),
    minutes: 60,
    window: Span { start: -1_000, end: 100_000 },
    status: :booked(Span { start, end: start + 60 }),
  }
}

// Mia manages north, and Ann is in its team, which has three bookings. Bo and Olga are in south's
// team, which is waiting for one.
fn example_state() -> State {
  var state = State {}
  state.institutions.put("north", Institution { shares: 1 })
  state.teams.put(optics, Team { shares: 1 })
  state.managers.put(("north", "mia"), seat)
  state.researchers.put((optics, "ann"), seat)
  state.institutions.put("south", Institution { shares: 1 })
  state.teams.put(ions, Team { shares: 1 })
  state.researchers.put((ions, "bo"), seat)
  state.researchers.put((ions, "olga"), seat)
  save_session(edit state, "wish", Session { ..booked_at(0), team: ions, status: :waiting })
  save_session(edit state, "far", booked_at(10_000))
  save_session(edit state, "near", booked_at(48 * 60))
  save_session(edit state, "worn", Session { ..booked_at(20_000), bumps: 3 })
  state
}

// Returns the rule that this edit of the example breaks, or "" if it breaks none. Olga is an
// operator.
fn broken_rule(who: Str, make_edit: fn(edit State)) -> Text {
  broken_rule_from(example_state(), who, make_edit)
}

fn broken_rule_from(before: State, who: Str, make_edit: fn(edit State)) -> Text {
  role = if who == "olga" { operator_role } else { 0 }
  var after = copy before, tx = saved_state.fake_tx(who, Moment.epoch(), role)
  make_edit(edit after)
  saved_state.run_rules(before, after, edit tx)
  if tx.broken_rule is some(rule) { "{rule.text()}" } else { "" }
}

test "only a founder appoints or dismisses operators" {
  (role, given) = (each(0, operator_role, founder_role, founder_role + 1), each(0, operator_role))
  var tx = saved_state.fake_tx("olga", Moment.epoch(), role)
  eve = members.add_account(edit tx, "eve", members.no_password(), database)
  members.set_role(edit tx, eve.id, given, members.allowed_by_app(), database)
  saved_state.run_rules(State {}, State {}, edit tx)
  expect (tx.broken_rule is none) == (role > operator_role)
}

fn add_institutions(edit state: State, count: Int) {
  for number in 0..count {
    state.institutions.put("new-{number}", Institution { shares: 1 })
  }
}

test "only an operator changes an institution's shares or managers" {
  expect broken_rule("mia", state => state.managers.put(("north", "ann"), seat))
    .contains("operator")
  expect broken_rule("olga", state => add_institutions(edit state, 1)) == ""
  expect broken_rule("mia", state => add_institutions(edit state, 1)).contains("only an operator")
}

test "there are at most 100 institutions" {
  expect broken_rule("olga", state => add_institutions(edit state, 98)) == ""
  expect broken_rule("olga", state => add_institutions(edit state, 99)).contains("too many")
}

fn add_teams(edit state: State, institution: Str, count: Int) {
  for number in 0..count {
    state.teams.put(TeamId { institution, name: "new-{number}" }, Team { shares: 1 })
  }
}

fn add_researchers(edit state: State, count: Int) {
  for number in 0..count { state.researchers.put((optics, "new-{number}"), seat) }
}

test "only an operator or an institution's manager changes its teams" {
  expect broken_rule("mia", state => add_teams(edit state, "north", 1)) == ""
  expect broken_rule("mia", state => add_teams(edit state, "south", 1)).contains("manager")
  expect broken_rule("ann", state => add_teams(edit state, "north", 1)).contains("manager")
  expect broken_rule("ann", state => add_researchers(edit state, 1)).contains("manager")
}

test "teams and researchers have quotas" {
  expect broken_rule("mia", state => add_teams(edit state, "north", 199)) == ""
  expect broken_rule("mia", state => add_teams(edit state, "north", 200)).contains("too many")
  expect broken_rule("mia", state => add_researchers(edit state, 999)) == ""
  expect broken_rule("mia", state => add_researchers(edit state, 1_000)).contains("too many")
}

fn book(edit state: State, start: Int) { save_session(edit state, "new", booked_at(start)) }

test "only a team's researchers ask for time in its name" {
  expect broken_rule("ann", state => book(edit state, 500)) == ""
  expect broken_rule(each("mia", "olga"), state => book(edit state, 500)).contains("researchers")
}

test "no two bookings overlap" {
  expect broken_rule("ann", state => book(edit state, each(9_940, 10_060))) == ""
  expect broken_rule("ann", state => book(edit state, each(9_941, 10_000, 10_059)))
    .contains("overlap")
}

fn book_wish(edit state: State, start: Int, given_at: Int? = 0) {
  save_session(edit state, "wish", Session { ..booked_at(start), team: ions, given_at })
}

test "only a team books its own request with less than the set warning" {
  expect broken_rule("ann", state => book_wish(edit state, 720)) == ""
  expect broken_rule("ann", state => book_wish(edit state, 719)).contains("warning")
  expect broken_rule("bo", state => book_wish(edit state, 1)) == ""
}

test "a bumped session gets the warning, even if one of its own researchers bumped it" {
  var before = example_state()
  before.researchers.put((optics, "bo"), seat)
  start = each(719, 720)
  rule = broken_rule_from(before, "bo", state => {
    bump(edit state, "far")
    save_session(edit state, "far", Session { ..booked_at(start), bumps: 1, given_at: 0 })
  })

  expect if start == 720 { rule == "" } else { rule.contains("warning") }
}

test "the waiting list gives the set warning, even to the team that set it off" {
  start = each(719, 720)
  rule = broken_rule("bo", state => {
    book_wish(edit state, start)
    notify(edit state, ions, "wish", :booked(Span { start, end: start + 60 }))
  })

  expect if start == 720 { rule == "" } else { rule.contains("waiting list gives") }
}

test "only an operator changes the policy" {
  expect broken_rule("olga", state => state.policy.half_life_days = 1) == ""
  expect broken_rule("mia", state => state.policy.half_life_days = 1).contains("policy")
}

test "use adds up" {
  expect broken_rule("ann", state => state.team_minutes.clear()).contains("a team's use")
  expect broken_rule("ann", state => state.institution_minutes.clear())
    .contains("institution's use")
  expect broken_rule("ann", state => state.sessions.put("new", booked_at(500))).contains("adds up")
}

fn cancel_silently(edit state: State, id: Str, canceled_late: LateCancellation? = none) {
  save_session(edit state, id, Session {
    ..state.session(id),
    status: :canceled,
    lost_minutes: 0,
    given_at: none,
    canceled_late,
    charged_minutes: canceled_late?.first_charge else 0,
  })
}

fn notify(edit state: State, team: TeamId, id: Str, take event: Event) {
  number = state.notices.count_under(team) + 1
  state.notices.insert((team, number), Notice { session: id, at: 0, event })
}

// The notice says that Ann did it.
fn cancel(edit state: State, id: Str, canceled_late: LateCancellation? = none) {
  session = state.session(id)
  cancel_silently(edit state, id, canceled_late)
  notify(edit state, session.team, id, :canceled("ann", session.slot()))
}

// The charge for the hour that starts then.
fn late_at(start: Int, charge: Size = 30) -> LateCancellation {
  LateCancellation { slot: Span { start, end: start + 60 }, first_charge: charge }
}

test "a late cancellation is charged half of its use, for its own slot" {
  expect broken_rule("ann", state => cancel(edit state, "near", late_at(2_880))) == ""
  expect broken_rule("ann", state => cancel(edit state, "near")).contains("is charged half")
  wrong = each(late_at(2_880, charge: 29), late_at(2_879))
  expect broken_rule("ann", state => cancel(edit state, "near", wrong)).contains("is charged half")
}

test "a waiting request, or a booking that isn't yet protected, isn't charged" {
  var before = example_state()
  session = each(booked_at(2_881), Session { ..booked_at(0), status: :waiting })
  save_session(edit before, "near", session)
  expect broken_rule_from(before, "ann", state => cancel(edit state, "near")) == ""
  expect broken_rule_from(before, "ann", state => cancel(edit state, "near", late_at(2_881)))
    .contains("no other is")
}

fn redate(edit state: State, id: Str, given_at: Int?) {
  save_session(edit state, id, Session { ..state.session(id), given_at })
}

test "a slot from the service isn't charged until the warning has passed" {
  var before = example_state()
  (given_at, is_charged) = (each(0, -719, -720), each(false, true))
  redate(edit before, "near", given_at)
  charge: LateCancellation? = if is_charged { late_at(2_880) } else { none }
  rule = broken_rule_from(before, "ann", state => cancel(edit state, "near", charge))
  expect if is_charged == (given_at == -720) {
    rule == ""
  } else {
    rule.contains("is charged half")
  }
}

test "each slot from the service starts the time to decline it, and nothing else does" {
  expect broken_rule("bo", state => book_wish(edit state, 720, given_at: none)) == ""
  wrong: Int? = each(none, -1, 1)
  rule = match each(0..4) {
    0 => broken_rule("ann", state => book_wish(edit state, 720, given_at: wrong))
    1 => broken_rule("bo", state => {
      book_wish(edit state, 720, given_at: wrong)
      notify(edit state, ions, "wish", :booked(Span { start: 720, end: 780 }))
    })
    2 => broken_rule("olga", state => {
      move_out(edit state, "far")
      redate(edit state, "far", wrong)
    })
    else => broken_rule("ann", state => redate(edit state, "near", 0))
  }

  expect rule.contains("time to decline")
}

test "no later change makes a cancellation late, or free" {
  var before = example_state()
  cancel(edit before, "near", late_at(2_880))
  cancel(edit before, "far")
  expect broken_rule_from(before, "ann", state => cancel_silently(edit state, "near"))
    .contains("is charged half")
  expect broken_rule_from(
    before,
    "ann",
    state => cancel_silently(edit state, "far", late_at(10_000)),
  ).contains("no other is")
}

test "a team is told of every cancellation, with the right session, person and slot" {
  rule = broken_rule("ann", state => {
    slot = state.session("far").slot()
    cancel_silently(edit state, "far")
    match each(0..5) {
      0 => notify(edit state, ions, "far", :canceled("ann", slot))
      1 => notify(edit state, optics, "near", :canceled("ann", slot))
      2 => notify(edit state, optics, "far", :canceled("mia", slot))
      3 => notify(edit state, optics, "far", :canceled("ann", none))
      else => {}
    }
  })

  expect rule.contains("every cancellation")
}

test "only a team's researchers cancel its sessions" {
  expect broken_rule("ann", state => cancel(edit state, "far")) == ""
  expect broken_rule(each("mia", "olga"), state => cancel(edit state, "far")).contains("cancel")
  expect broken_rule("ann", state => state.sessions.remove("far")).contains("cancel")
}

test "a session that has begun isn't canceled, which would erase its use" {
  var before = example_state()
  start = each(-500, -30, 0, 1)
  book(edit before, start)
  rule = broken_rule_from(before, "ann", state => cancel(edit state, "new", late_at(start)))
  expect if start > 0 { rule == "" } else { rule.contains("has begun") }
}

test "a clock that's set back by up to 24 hours reopens no session" {
  var before = example_state()
  (last, id) = (each(day, day + 1), each("new", "wish"))
  before.changed_at = Moment.from_seconds(last * 60)
  book(edit before, day)
  before.researchers.put((ions, "ann"), seat)
  save_session(edit before, "wish", Session {
    ..before.session("wish"),
    window: Span { start: 0, end: day + 60 },
  })

  var after = copy before
  cancel(edit after, id)
  change = Change(before, after, saved_state.fake_tx("ann", Moment.epoch(), 0))
  expect change.reopens_nothing() == (last > day)
  rule = broken_rule_from(before, "ann", state => cancel(edit state, id))
  if last == day {
    expect rule.contains(if id == "new" { "has begun" } else { "reopens" })
  }
}

test "no team takes over another's session, whether to use it or to cancel it" {
  rule = broken_rule("bo", state => {
    id = each("near", "worn")
    save_session(edit state, id, Session { ..state.session(id), team: ions })
    if each(false, true) { cancel(edit state, id) }
  })

  expect rule.contains("stays with the team")
}

type Rewording = minutes | window | revival

test "only a team's researchers change what it asked for, or bring back what it canceled" {
  var before = example_state(), reworded = before.session("wish")
  match each(Rewording.all) {
    :minutes => reworded.minutes += 1
    :window => reworded.window.end += 1
    :revival => cancel(edit before, "wish")
  }

  expect broken_rule_from(before, "bo", state => save_session(edit state, "wish", reworded)) == ""
  expect broken_rule_from(before, "ann", state => save_session(edit state, "wish", reworded))
    .contains("ask for time")
}

fn move(edit state: State, id: Str, bumps: Size) {
  save_session(edit state, id, Session { ..booked_at(50_000), bumps, given_at: 0 })
}

// Gives the start of a booking to the request that's waiting, and returns the true account of that.
fn take_over(edit state: State, id: Str, minutes: Int = 60) -> Displacement {
  session = state.session(id)
  from = session.slot() else panic("it's booked")
  move(edit state, id, session.bumps + 1)
  status: Status = :booked(Span { start: from.start, end: from.start + minutes })
  save_session(edit state, "wish", Session { ..state.session("wish"), minutes, status })
  contest = Contest {
    is_internal: false,
    challenger: Standing { use: max(minutes, 60) * full_weight, shares: 1 },
    holder: Standing { use: 180 * full_weight, shares: 1 },
  }

  Displacement {
    from,
    by: ions,
    reason: Reason { contest, needed: 110 + 290 * 2_880 / from.start },
  }
}

fn tell(edit state: State, id: Str, take account: Displacement, team: TeamId = optics) {
  notify(edit state, team, id, :bumped(account))
}

fn bump(edit state: State, id: Str, minutes: Int = 60) {
  account = take_over(edit state, id, minutes)
  tell(edit state, id, account)
}

test "a session inside the protected period isn't displaced, though its team may cancel it" {
  expect broken_rule("olga", state => bump(edit state, "far")) == ""
  expect broken_rule("olga", state => bump(edit state, "near")).contains("protected")
  expect broken_rule("ann", state => cancel(edit state, "near", late_at(2_880))) == ""
}

test "a booked make-up is never displaced, even by a change that ends it" {
  var before = example_state()
  save_session(edit before, "far", Session { ..before.session("far"), makes_up: "near" })
  expect broken_rule_from(before, "bo", state => bump(edit state, "far"))
    .contains("never displaced")
}

test "every bump is counted and explained, and none is over the limit" {
  expect broken_rule("olga", state => move(edit state, "far", bumps: 0)).contains("counted")
  expect broken_rule("olga", state => bump(edit state, "worn")).contains("over the limit")
  expect broken_rule("olga", state => move(edit state, "far", bumps: 1)).contains("told")
}

// Gives "far" earlier bumps, each with its notice.
fn state_after_bumps(outside: Size, internal_bumps: Size) -> State {
  var state = example_state(), scratch = example_state()
  bumps = outside + internal_bumps
  save_session(edit state, "far", Session { ..state.session("far"), bumps, internal_bumps })
  account = take_over(edit scratch, "far")
  for _ in 0..bumps { tell(edit state, "far", account) }
  state
}

fn count_as_internal(edit state: State, id: Str, internal_bumps: Size) {
  save_session(edit state, id, Session { ..state.session(id), internal_bumps })
}

test "other institutions only use their own part of a request's bumps" {
  expect broken_rule_from(state_after_bumps(1, 0), "bo", state => bump(edit state, "far")) == ""
  expect broken_rule_from(state_after_bumps(2, 0), "bo", state => bump(edit state, "far"))
    .contains("its own part")

  rule = broken_rule_from(state_after_bumps(2, 0), "bo", state => {
    bump(edit state, "far")
    count_as_internal(edit state, "far", 1)
  })

  expect rule.contains("the side that made it")
}

test "an institution has one bump of its own request, unless the limit is 1" {
  (limit, earlier) = each((3, 1), (1, 0))
  var before = state_after_bumps(0, earlier)
  before.policy.max_bumps = limit
  rule = broken_rule_from(before, "bo", state => {
    bump(edit state, "far")
    count_as_internal(edit state, "far", earlier + 1)
  })

  expect rule.contains("its own part")
}

test "a bump isn't moved to the other side afterward" {
  internal = each(0..=1)
  before = state_after_bumps(1 - internal, internal)
  expect broken_rule_from(
    before,
    "ann",
    state => count_as_internal(edit state, "far", 1 - internal),
  ).contains("its own part")
}

// North has had 180 minutes, and this far ahead that has to be 193% of what south wins.
test "a booking is only lost to a group that's worse served, by the margin" {
  expect broken_rule("bo", state => bump(edit state, "far", minutes: 93)) == ""
  expect broken_rule("bo", state => bump(edit state, "far", minutes: each(94, 180, 500)))
    .contains("margin")
}

// South has had 34 minutes. It beats north by the margin with 59 more, but not with 60.
test "a challenger is counted with all the time that it displaces" {
  var before = example_state()
  used = Span { start: 30_000, end: 30_034 }
  save_session(edit before, "used", Session {
    ..booked_at(0),
    team: ions,
    minutes: 34,
    status: :booked(used),
  })

  expect broken_rule_from(before, "bo", state => bump(edit state, "far", minutes: each(5, 59)))
    .contains("margin")
  expect broken_rule("bo", state => bump(edit state, "far", minutes: 5)) == ""
}

test "a booking is only lost to a request that needs its time" {
  rule = broken_rule("bo", state => {
    bump(edit state, "far")
    save_session(edit state, "wish", Session { ..booked_at(each(9_940, 10_060)), team: ions })
  })

  expect rule.contains("only lost to")
}

test "another institution's team is judged by its institution's standing" {
  fresh = TeamId { institution: "south", name: "fresh" }
  var before = example_state()
  before.teams.put(fresh, Team { shares: 1_000 })
  before.researchers.put((fresh, "bo"), seat)
  save_session(edit before, "used", Session { ..booked_at(30_000), team: ions })
  save_session(edit before, "wish", Session { ..before.session("wish"), team: fresh })
  expect broken_rule_from(before, "bo", state => bump(edit state, "far")).contains("margin")
}

type Lie =
  | slot
  | winner
  | kind
  | their_use
  | your_use
  | your_shares
  | too_little_use
  | margin
  | team

test "the notice of a bump gives the true reason" {
  rule = broken_rule("bo", state => {
    var account = take_over(edit state, "far"), team = optics
    match each(Lie.all) {
      :slot => account.from.end += 1
      :winner => account.by = optics
      :kind => account.reason.contest.is_internal = true
      :their_use => account.reason.contest.challenger.use -= 1
      :your_use => account.reason.contest.holder.use += 1
      :your_shares => account.reason.contest.holder.shares += 1
      :too_little_use => account.reason.contest.holder.use = 0
      :margin => account.reason.needed -= 1
      :team => team = ions
    }

    tell(edit state, "far", account, team)
  })

  expect rule.contains("true reason")
}

test "only a team's researchers displace others in its name" {
  expect broken_rule(each("ann", "mia"), state => bump(edit state, "far"))
    .contains("displace others")
}

fn add_outage(edit state: State, start: Int) {
  state.outages.put("power", Outage { span: Span { start, end: start + 20 }, reason: "power" })
}

fn lose(edit state: State, id: Str, lost_minutes: Size) {
  save_session(edit state, id, Session { ..state.session(id), lost_minutes })
}

test "only an operator records outages" {
  expect broken_rule("olga", state => add_outage(edit state, 100)) == ""
  expect broken_rule("mia", state => add_outage(edit state, 100)).contains("records outages")
}

test "minutes lost to outages don't count as use, and all others do" {
  expect broken_rule("olga", state => add_outage(edit state, 9_990)).contains("minutes lost")
  expect broken_rule("olga", state => lose(edit state, "far", 10)).contains("minutes lost")
  expect broken_rule("olga", state => {
    add_outage(edit state, 9_990)
    lose(edit state, "far", 10)
  }) == ""
}

fn recharge(edit state: State, id: Str, charged_minutes: Size) {
  save_session(edit state, id, Session { ..state.session(id), charged_minutes })
}

test "a charge leaves out the minutes of a later outage, and no others" {
  var before = example_state()
  cancel(edit before, "near", late_at(2_880))
  (has_outage, charge) = (each(false, true), each(19, 20, 21, 30))
  rule = broken_rule_from(before, "olga", state => {
    if has_outage { add_outage(edit state, 2_890) }
    if charge != 30 { recharge(edit state, "near", charge) }
  })

  is_right = charge == if has_outage { 20 } else { 30 }
  expect if is_right { rule == "" } else { rule.contains("minutes lost") }
}

test "an operator changes nothing of a canceled session but its charge" {
  var before = example_state()
  cancel(edit before, "near", late_at(2_880))
  rule = broken_rule_from(before, "olga", state => {
    add_outage(edit state, 2_890)
    save_session(edit state, "near", Session {
      ..state.session("near"),
      charged_minutes: 20,
      requested_by: "olga",
    })
  })

  expect rule.contains("researchers cancel")
}

test "nothing new is booked in an outage" {
  rule = broken_rule("olga", state => {
    add_outage(edit state, 50_000)
    bump(edit state, "far")
    lose(edit state, "far", 20)
  })

  expect rule.contains("nothing new")
}

// Puts an outage over the start of a booking and moves it, and returns the true account of that.
fn escape(edit state: State, id: Str) -> Event {
  from = state.session(id).slot() else panic("it's booked")
  add_outage(edit state, from.start)
  slot = Span { start: 50_000, end: 50_060 }
  save_session(edit state, id, Session {
    ..state.session(id),
    status: :booked(slot),
    lost_minutes: 0,
    given_at: 0,
  })

  :moved(from, slot)
}

fn move_out(edit state: State, id: Str) {
  account = escape(edit state, id)
  notify(edit state, optics, id, account)
}

test "a move out of an outage needs no bump, but spares the protected period" {
  before = each(example_state(), state_after_bumps(2, 1))
  expect broken_rule_from(before, "olga", state => move_out(edit state, "far")) == ""
  expect broken_rule("olga", state => move_out(edit state, "near")).contains("protected")
}

test "only an operator's change moves a booking out of an outage, and it stays whole" {
  var before = state_after_outage()
  before.researchers.put((optics, "olga"), seat)
  expect broken_rule_from(before, "ann", state => move_out(edit state, "far")).contains("a move is")

  rule = broken_rule_from(before, "olga", state => {
    move_out(edit state, "far")
    var session = state.session("far")
    if each(false, true) {
      session.window.end += 1
    } else {
      session = Session {
        ..session,
        minutes: 5,
        status: :booked(Span { start: 50_000, end: 50_005 }),
      }
    }

    save_session(edit state, "far", session)
  })

  expect rule.contains("a move is")
}

test "a team is told of every move, with the right session and slots" {
  rule = broken_rule("olga", state => {
    account = escape(edit state, "far")
    match each(0..4) {
      0 => notify(edit state, ions, "far", account)
      1 => notify(edit state, optics, "near", account)
      2 => notify(
        edit state,
        optics,
        "far",
        :moved(Span { start: 0, end: 60 }, Span { start: 50_000, end: 50_060 }),
      )
      else => {}
    }
  })

  expect rule.contains("every move")
}

// "far" has lost 20 minutes.
fn state_after_outage() -> State {
  var state = example_state()
  add_outage(edit state, 10_000)
  lose(edit state, "far", 20)
  state
}

// A make-up of "far" that's waiting, and may finish as late as it's allowed to.
fn make_up(minutes: Int) -> Session {
  window = Span { start: 1, end: 10_060 + 30 * day }
  Session { ..booked_at(0), minutes, window, status: :waiting, makes_up: "far" }
}

test "a session's live make-ups add up to no more than it lost" {
  var before = state_after_outage()
  save_session(edit before, "live", make_up(10))
  save_session(edit before, "canceled", Session { ..make_up(10), status: :canceled })
  save_session(edit before, "expired", Session {
    ..make_up(10),
    window: Span { start: -9, end: 10 },
  })

  expect broken_rule_from(before, "ann", state => save_session(edit state, "new", make_up(10)))
    == ""
  expect broken_rule_from(before, "ann", state => save_session(edit state, "new", make_up(11)))
    .contains("no more than it lost")
}

test "a make-up is a new request by the team that lost the time, within 30 days outside outages" {
  var before = state_after_outage(), session = make_up(10)
  before.researchers.put((ions, "ann"), seat)
  match each(0..5) {
    0 => session.team = ions
    1 => session.window.end += 1
    2 => session.makes_up = "nothing"
    3 => save_session(edit before, "new", make_up(5))
    else => save_session(edit before, "new", Session { ..session, makes_up: none })
  }

  expect broken_rule_from(before, "ann", state => save_session(edit state, "new", session))
    .contains("a make-up is a new request")
}

test "the minutes of outages after the lost slot don't count toward its 30 days" {
  var before = state_after_outage(), session = make_up(10)
  before.outages.put("repair", Outage {
    span: Span { start: 30_000, end: 30_100 },
    reason: "repair",
  })

  extra = each(100, 101)
  session.window.end += extra
  rule = broken_rule_from(before, "ann", state => save_session(edit state, "new", session))
  expect if extra == 100 { rule == "" } else { rule.contains("within 30 days") }
}

fn end_make_up(edit state: State, id: Str) {
  save_session(edit state, id, Session { ..state.session(id), makes_up: none })
}

test "a make-up ends just when its session's lost minutes fall, and its team is told" {
  var before = state_after_outage()
  save_session(edit before, "live", make_up(10))
  (falls, ends, told, expected) = each(
    (true, true, optics, ""),
    (true, true, ions, "its team is told"),
    (false, true, optics, "only ends when"),
    (true, false, optics, "no more than it lost"),
  )

  rule = broken_rule_from(before, "ann", state => {
    if falls { cancel(edit state, "far") }
    if ends { end_make_up(edit state, "live") }
    notify(edit state, told, "live", :make_up_ended(none))
  })

  expect if expected.is_empty() { rule == "" } else { rule.contains(expected) }
}

test "a booking that has a live make-up isn't moved" {
  var before = state_after_outage()
  save_session(edit before, "live", make_up(10))
  expect broken_rule_from(before, "olga", state => move_out(edit state, "far"))
    .contains("isn't moved")
}

fn add_requests(edit state: State, count: Int, status: Status) {
  for number in 0..count {
    state.sessions.insert("new-{number}", Session { ..booked_at(0), status })
  }
}

test "an institution's requests have quotas" {
  expect broken_rule("ann", state => add_requests(edit state, 997, :waiting)) == ""
  expect broken_rule("ann", state => add_requests(edit state, 998, :waiting))
    .contains("too many sessions")
  expect broken_rule("ann", state => add_requests(edit state, 1_997, :canceled)) == ""
  expect broken_rule("ann", state => add_requests(edit state, 1_998, :canceled)).contains("today")
}
