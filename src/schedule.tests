// Runs random histories through the scheduler and through a plain model, and compares them after
// every step.
import random
import server/saved_state
import ./fairness { Standing }
import ./institutions
import ./model { Model, Request, Why }
import ./policy { Policy }
import ./roles { operator_role }
import ./state { Institution, Seat, Team }

// A history's blocks are two hours long, so that it reaches the longest session and many midnights,
// or one minute, so that it reaches every edge. `reach` is how far ahead its requests may start.
// The other columns are in blocks too.
table Scale | block_minutes: Int | reach: Int | lengths: [Int; 8]           | slacks: [Int; 6] {
  hours     | 120                | 24         | [1, 1, 1, 2, 2, 3, 4, 12]   | [0, 0, 1, 3, 8, 40]
  minutes   | 1                  | 200        | [5, 5, 5, 6, 9, 14, 20, 45] | [0, 0, 1, 3, 8, 40]
}

type Both { scale: Scale, model: Model, state: State = State {} }

fn Both.team_id(self, team: Size) -> TeamId {
  TeamId { institution: "i{@model.institution_of[team]}", name: "t{team}" }
}

fn session_id(at: Size) -> Text { at.zero_pad(4) }

fn Both.blocks(self, from: Int, to: Int) -> Span {
  Span { start: from * @scale.block_minutes, end: to * @scale.block_minutes }
}

fn Both.now(self) -> Int { @model.now() }

fn Both.copy_shares(edit self) {
  for at, shares in @model.institution_shares {
    @state.institutions.put("i{at}", Institution { shares })
  }

  for at, shares in @model.team_shares { @state.teams.put(@team_id(at), Team { shares }) }
}

fn Both.seat_ann(edit self, team: Size) {
  @state.researchers.put((@team_id(team), "ann"), Seat { since: Moment.epoch() })
}

fn Both.new(scale: Scale) -> Both {
  protected_hours = if scale is :hours { 6 } else { 1 }
  warning_hours = if scale is :hours { 0 } else { 1 }
  policy = Policy { half_life_days: 1, protected_hours, max_bumps: 3, warning_hours }
  var both = Both { scale, model: Model { block_minutes: scale.block_minutes, policy } }
  both.state.policy = policy
  both.copy_shares()
  for team in 0..6 { both.seat_ann(team) }
  both
}

// The last block that's inside the protected period.
fn Both.last_protected(self) -> Int {
  (@now() + @model.policy.protected_hours * 60) / @scale.block_minutes
}

// The block in which the warning runs out.
fn Both.first_warned(self) -> Int {
  (@now() + @model.policy.warning_hours * 60) / @scale.block_minutes
}

// The starts of the bookings that begin in this block or later.
fn Both.starts_from(self, block: Int) -> List<Int> {
  @model.requests.filter_map(each => each.start).filter(start => start >= block)
}

// Draws the start of something that's `length` blocks long. Half of the time, one of its ends is at
// most a block from an end of a booking, an outage, the warning or the protected period.
fn Both.draw_start(self, edit rng: random.Rng, earliest: Int, length: Int) -> Int {
  var edges: List<Int> = [@last_protected(), @first_warned()]
  for (from, to) in @model.outages { edges.extend([from, to]) }
  for request in @model.requests {
    if (request.start else request.late_start) is some(start) {
      edges.extend([start, start + request.length])
    }
  }

  edges.retain(edge => edge >= earliest)
  if rng.chance(0.5) {
    return earliest + rng.below(@model.next + @scale.reach - earliest)
  }

  max(earliest, edges[rng.below(edges.size)] - length * rng.below(2) + rng.below(3) - 1)
}

fn Both.ask(edit self, team: Size, length: Int, from: Int, to: Int, makes_up: Size? = none) {
  at = @model.requests.size
  @model.requests.push(Request { team, length, from, to, makes_up })
  @model.place(at)
  session = Session {
    team: @team_id(team),
    requested_by: "ann",
    requested_at: Moment.epoch(),
    minutes: length * @scale.block_minutes,
    window: @blocks(from, to),
    makes_up: makes_up.map(lost => session_id(lost)),
  }

  add(edit @state, session_id(at), session, @now())
}

fn Both.draw_team(self, edit rng: random.Rng) -> Size { rng.below(@model.team_shares.size) }

fn Both.ask_anywhere(edit self, edit rng: random.Rng) {
  (team, length) = (@draw_team(edit rng), @scale.lengths[rng.below(8)])
  from = @draw_start(edit rng, @model.next, length)
  @ask(team, length, from, from + length + @scale.slacks[rng.below(6)])
}

// Claims back some or all of what a session is owed, if one is owed enough. Half of the time, it
// wants the last booking's time, so that it's likely to wait.
fn Both.make_up(edit self, edit rng: random.Rng) {
  (shortest, block_minutes) = (@scale.lengths[0], @scale.block_minutes)
  owed =
    List.filled_by(@model.requests.size, at => (Size(at), @model.owed_minutes(at) / block_minutes))
  (lost, most) = rng.choice(owed.filter(((_, blocks)) => blocks >= shortest)) else return
  length = min(@scale.lengths[rng.below(8)], most)
  last = @starts_from(@model.next).max()
  from = if last is some(start) and rng.chance(0.5) {
    start
  } else {
    @draw_start(edit rng, @model.next, length)
  }

  to = from + length + @scale.slacks[rng.below(4)]
  slot = @state.session(session_id(lost)).slot() else panic("it's booked")
  if to * block_minutes <= slot.end + 30 * 1_440 {
    @ask(@model.requests[lost].team, length, from, to, makes_up: lost)
  }
}

// Waits until the nearest booking is the last that's protected or the first that isn't, and then
// asks for its time.
fn Both.challenge_at_edge(edit self, edit rng: random.Rng) {
  edge = @last_protected() + rng.below(2)
  start = @starts_from(edge).min() else return
  @model.next += start - edge
  length = @scale.lengths[0]
  if start >= @model.next { @ask(@draw_team(edit rng), length, start, start + length) }
}

// Asks for the start of the last booking, or for time just after that.
fn Both.ask_for_booked_time(edit self, edit rng: random.Rng) {
  start = @starts_from(@model.next).max() else return
  (length, slack) = (@scale.lengths[0], rng.below(3))
  @ask(@draw_team(edit rng), length, start, start + length + slack)
}

fn Both.cancel_or_retry(edit self, at: Size, is_retry: Bool) {
  request = copy @model.requests[at]
  is_open =
    not request.is_canceled and (request.start else request.to - request.length) >= @model.next
  expect @state.session(session_id(at)).is_open(@now()) == is_open
  if not is_open { return }

  if is_retry and request.start is none {
    @model.place(at)
    place(edit @state, session_id(at), @now())
  } else {
    @model.cancel(at)
    cancel(edit @state, session_id(at), "ann", @now())
  }
}

// Waits until some booking has just the set warning, or a block more or less, and then cancels it.
fn Both.cancel_at_edge(edit self, edit rng: random.Rng) {
  edge = @first_warned() + rng.below(3) - 1
  start = @starts_from(edge).min() else return
  @model.next += start - edge
  at = @model.requests.find_where(each => each.start == start) else panic("it's one of them")
  @cancel_or_retry(at, is_retry: false)
}

// Cancels the nearest booking that may still be declined, in the last minute for that or the next.
fn Both.decline(edit self, edit rng: random.Rng) {
  warning = @model.policy.warning_hours * 60
  (start, deadline) = @model.requests
      .filter_map(each => (try each.start, (try each.given_at) + warning))
      .filter(((_, deadline)) => deadline > @now())
      .min()
    else return
  @model.next += (deadline - rng.below(2) - @now()) / @scale.block_minutes
  at = @model.requests.find_where(each => each.start == start) else panic("it's one of them")
  @cancel_or_retry(at, is_retry: false)
}

// Cancels a booking that's in the window of the newest make-up that's waiting.
fn Both.clear_way_for_make_up(edit self) {
  Request { from, to, .. } = @model.requests.last_where(
    each => each.makes_up is not none and each.start is none and not each.is_canceled
  ) else return
  at = @model.requests.find_where(
    each => each.start is some(start) and start < to and start + each.length > from
  ) else return
  @cancel_or_retry(at, is_retry: false)
}

// Records, corrects or withdraws one of three outages, in the past or the future.
fn Both.change_outage(edit self, edit rng: random.Rng) {
  (at, length) = (rng.below(3), [0, 1, 2, @scale.lengths[5], @scale.lengths[6]][rng.below(5)])
  @put_outage(at, @draw_start(edit rng, @model.next - @scale.reach / 2, length), length)
}

// Asks for time with room to move, at the end of the protected period or well after it.
fn Both.ask_with_room(edit self, edit rng: random.Rng) {
  from = @last_protected() + [0, 1, @scale.reach, @scale.reach][rng.below(4)]
  length = @scale.lengths[rng.below(6)]
  @ask(@draw_team(edit rng), length, from, from + length + @scale.slacks[4 + rng.below(2)])
}

// Puts an outage over some of a booking that's no nearer than the end of the protected period.
fn Both.hit_booking(edit self, edit rng: random.Rng) {
  starts = @starts_from(@last_protected())
  start = rng.choice(starts) else return
  @put_outage(rng.below(3), start + rng.below(@scale.lengths[0] + 1), @scale.lengths[rng.below(7)])
}

// Puts an outage over some of a slot that was canceled late.
fn Both.hit_charge(edit self, edit rng: random.Rng) {
  start = rng.choice(@model.requests.filter_map(each => each.late_start)) else return
  @put_outage(rng.below(3), start + rng.below(@scale.lengths[0] + 1), @scale.lengths[rng.below(7)])
}

// A length of 0 withdraws it.
fn Both.put_outage(edit self, at: Size, from: Int, length: Int) {
  @model.outages.grow_to(3, (0, 0))
  @model.outages[at] = (from, from + length)
  @model.move_out(from, from + length)
  outage: Outage? = if length == 0 {
    none
  } else {
    Outage { span: @blocks(from, from + length), reason: "test" }
  }

  set_outage(edit @state, "{at}", outage, @now())
}

fn Both.change_shares(edit self, edit rng: random.Rng) {
  @model.institution_shares[rng.below(3)] = 1 + rng.below(if rng.chance(0.5) { 9 } else { 99 })
  team = @draw_team(edit rng)
  @model.team_shares[team] = 1 + rng.below(9)
  @copy_shares()
}

fn Both.split_team(edit self, edit rng: random.Rng) {
  (team, new_team) = (@draw_team(edit rng), @model.team_shares.size)
  if @model.team_shares[team] == 1 { return }
  shares = 1 + rng.below(@model.team_shares[team] - 1)
  @model.team_shares[team] -= shares
  @model.team_shares.push(shares)
  @model.institution_of.push(@model.institution_of[team])
  institutions.split(edit @state, @team_id(team), "t{new_team}", shares) catch e { panic("{e}") }
  @seat_ann(new_team)
}

fn Both.change_policy(edit self, edit rng: random.Rng) {
  far = [101, 110, 200][rng.below(3)]
  @model.policy = Policy {
    half_life_days: [1, 1, 2, 3, 14][rng.below(5)],
    protected_hours: if @scale is :hours { 1 + rng.below(12) } else { [1, 1, 1, 2][rng.below(4)] },
    max_bumps: [0, 1, 2, 2, 3, 3, 4, 5][rng.below(8)],
    near_advantage_percent: far + [1, 50, 290][rng.below(3)],
    far_advantage_percent: far,
    // Any other warning would end inside a block of two hours.
    warning_hours: if @scale is :hours { 0 } else { rng.below(4) },
  }

  set_policy(edit @state, @model.policy, @now())
}

// Takes an hour off the warning, if that gives a waiting request its time.
fn Both.shorten_warning(edit self) {
  if @model.policy.warning_hours == 0 { return }
  var tried = copy @model
  tried.policy.warning_hours -= 1
  tried.settle()
  if tried.requests == @model.requests { return }
  @model.policy = tried.policy
  set_policy(edit @state, @model.policy, @now())
}

// Now and then it waits for days, so that use fades at either scale.
fn Both.wait(edit self, edit rng: random.Rng) {
  @model.next += 1 + rng.below(if rng.chance(0.1) { 6_000 / @scale.block_minutes } else { 8 })
}

// How often each kind of step is drawn, compared with the others.
table Step              | weight: Size {
  ask_anywhere          | 11
  cancel_or_retry       | 4
  change_outage         | 2
  change_shares         | 2
  split_team            | 1
  change_policy         | 2
  challenge_at_edge     | 4
  cancel_at_edge        | 2
  ask_for_booked_time   | 2
  ask_with_room         | 3
  hit_booking           | 3
  make_up               | 6
  hit_charge            | 2
  clear_way_for_make_up | 4
  decline               | 5
  shorten_warning       | 2
  wait                  | 2
}

// This has each step as many times as its weight.
const step_deck: List<Step> = Step.all.flat_map(step => List.filled(step.weight, step))

// A history grows with the deck, so that adding a kind of step makes no other one rarer. At just
// over six draws for each card, five histories reach all the cases that the last test asks for.
const history_length = step_deck.size * 25 / 4

fn Both.take_step(edit self, edit rng: random.Rng) {
  match step_deck[rng.below(step_deck.size)] {
    :ask_anywhere => @ask_anywhere(edit rng)
    :cancel_or_retry => if @model.requests.size > 0 {
      @cancel_or_retry(rng.below(@model.requests.size), is_retry: rng.chance(0.5))
    }
    :change_outage => @change_outage(edit rng)
    :change_shares => @change_shares(edit rng)
    :split_team => @split_team(edit rng)
    :change_policy => @change_policy(edit rng)
    :challenge_at_edge => @challenge_at_edge(edit rng)
    :cancel_at_edge => @cancel_at_edge(edit rng)
    :ask_for_booked_time => @ask_for_booked_time(edit rng)
    :ask_with_room => @ask_with_room(edit rng)
    :hit_booking => @hit_booking(edit rng)
    :make_up => @make_up(edit rng)
    :hit_charge => @hit_charge(edit rng)
    :clear_way_for_make_up => @clear_way_for_make_up()
    :decline => @decline(edit rng)
    :shorten_warning => @shorten_warning()
    :wait => @wait(edit rng)
  }

  @model.settle()
}

fn Both.last_reason(self, id: Str) -> Why? {
  notice = try @state.notices.all_with_key(it => it.bumped_session, id).values().last()
  :bumped(bump) = notice.event else return none
  Contest { holder, challenger, .. } = bump.reason.contest
  Why {
    holder: (holder.use, holder.shares),
    challenger: (challenger.use, challenger.shares),
    needed: bump.reason.needed,
  }
}

fn Both.compare(self) {
  for at, request in @model.requests {
    session = @state.session(session_id(at))
    expect session.slot() == request.start.map(start => @blocks(start, start + request.length))
    expect session.bumps == request.bumps and session.internal_bumps == request.sibling_bumps
    expect @last_reason(session_id(at)) == request.last_reason
    expect @state.notices.count_by(it => it.moved_session, session_id(at)) == request.moves
    expect session.makes_up == request.makes_up.map(lost => session_id(lost))
    expect @state.owed_minutes(session_id(at), @now()) == @model.owed_minutes(at)
    expect session.charged_minutes == @model.charged_minutes(request)
    expect session.counted_minutes()
      == @model.working_minutes(request) + @model.charged_minutes(request)
  }

  for team, shares in @model.team_shares {
    (id, institution) = (@team_id(team), @model.institution_of[team])
    expect team_standing(@state, id, @now()) == Standing { use: @model.team_use(team), shares }
    expect institution_standing(@state, id.institution, @now()) == Standing {
      use: @model.institution_use(institution),
      shares: @model.institution_shares[institution],
    }
  }
}

// How often a history met the cases that it's meant to.
data Tally {
  bumps: Int = 0,
  bumps_at_edge: Int = 0,
  single_minutes_lost: Int = 0,
  splits: Int = 0,
  offers_at_edge: Int = 0,
  offers_on_shorter_warning: Int = 0,
  moves: Int = 0,
  make_ups_ended: Int = 0,
  make_ups_served: Int = 0,
  charges: Int = 0,
  charges_lowered: Int = 0,
  charges_restored: Int = 0,
  declines: Int = 0,
}

fn Tally.add_step(edit self, before: Both, after: Both) {
  @splits += after.model.team_shares.size - before.model.team_shares.size
  for at, was in before.model.requests {
    if after.state.session(session_id(at)).lost_minutes == 1 { @single_minutes_lost += 1 }
    if after.model.requests[at].start is some(start) and was.start != start {
      if start == after.first_warned() { @offers_at_edge += 1 }
      if after.first_warned() < before.first_warned() { @offers_on_shorter_warning += 1 }
    }

    if after.model.requests[at].makes_up != was.makes_up { @make_ups_ended += 1 }
    if was.start is none
        and after.model.requests[at] is Request { start: some(_), makes_up: some(_), .. } {
      @make_ups_served += 1
    }

    rise = after.model.charged_minutes(after.model.requests[at]) - before.model.charged_minutes(was)
    if rise < 0 { @charges_lowered += 1 }
    if rise > 0 and was.is_canceled { @charges_restored += 1 }
    if rise > 0 and not was.is_canceled { @charges += 1 }

    if was.start is some(start)
        and start <= after.last_protected()
        and after.model.requests[at] is Request { is_canceled: true, late_start: none, .. } {
      @declines += 1
    }

    @moves += after.model.requests[at].moves - was.moves
    if after.model.requests[at].bumps == was.bumps { continue }
    @bumps += 1
    if was.start == after.last_protected() + 1 { @bumps_at_edge += 1 }
  }
}

fn run_history(scale: Scale, seed: Int, edit tally: Tally) {
  var rng = random.new(seed), both = Both(scale)
  for _ in 0..history_length {
    before = copy both
    both.take_step(edit rng)
    both.compare()
    tally.add_step(before, both)

    moment = Moment.from_seconds(both.now() * 60 + 59 * rng.below(2))
    var tx = saved_state.fake_tx("ann", moment, operator_role)
    saved_state.run_rules(before.state, both.state, edit tx)
    expect tx.broken_rule is none
  }
}

fn tally_of(scale: Scale, seeds: [Int]) -> Tally {
  var tally = Tally {}
  for seed in seeds { run_history(scale, seed, edit tally) }
  tally
}

test "the scheduler agrees with a plain model over days, and breaks no rule" (seed: Int) {
  set_time_limit(120s)
  _ = tally_of(:hours, [seed])
}

test "the scheduler agrees with a plain model to the minute, and breaks no rule" (seed: Int) {
  set_time_limit(120s)
  _ = tally_of(:minutes, [seed])
}

test "those histories often reach each of the cases that they aim at" {
  set_time_limit(120s)
  scale = each(Scale.all)
  tally = tally_of(scale, [1, 2, 3, 4, 5])
  expect tally.bumps >= 25 and tally.bumps_at_edge >= 5 and tally.splits >= 5
  expect tally.moves >= 5 and tally.make_ups_ended >= 5 and tally.make_ups_served >= 2
  expect tally.charges >= 5 and tally.charges_lowered >= 5 and tally.charges_restored >= 2
  expect scale is :hours or tally.declines >= 5
  expect scale is :hours or tally.single_minutes_lost >= 5
  expect scale is :hours or (tally.offers_at_edge >= 3 and tally.offers_on_shorter_warning >= 3)
}
