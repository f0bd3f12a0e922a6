// Runs random histories through the scheduler and through a plain model, and compares them after
// every step.
import random
import server/saved_state
import ./model { Model, Request, block_minutes, institution_of }
import ./policy { Policy }
import ./state { Institution, Seat, Team, operator_role }

type Both { state: State = State {}, model: Model = Model {} }

fn team_id(team: Size) -> TeamId {
  TeamId { institution: "i{institution_of(team)}", name: "t{team}" }
}

fn session_id(at: Size) -> Text { at.zero_pad(4) }

fn blocks(from: Int, to: Int) -> Span {
  Span { start: from * block_minutes, end: to * block_minutes }
}

fn Both.now(self) -> Int { @model.next * block_minutes - 1 }

fn Both.copy_shares(edit self) {
  for at, shares in @model.institution_shares {
    @state.institutions.put("i{at}", Institution { shares })
  }

  for at, shares in @model.team_shares { @state.teams.put(team_id(at), Team { shares }) }
}

fn Both.new() -> Both {
  var both = Both {}
  both.state.policy = Policy { half_life_days: 1, protected_hours: 6, max_bumps: 2 }
  both.copy_shares()
  for team in 0..6 {
    both.state.researchers.put((team_id(team), "ann"), Seat { since: Moment.epoch() })
  }

  both
}

fn Both.ask(edit self, edit rng: random.Rng) {
  (team, length) = (rng.below(6), [1, 1, 1, 2, 2, 3, 4, 12][rng.below(8)])
  from = @model.next + rng.below(24)
  to = from + length + [0, 0, 1, 3, 8, 40][rng.below(6)]
  at = @model.requests.size
  @model.requests.push(Request { team, length, from, to })
  @model.place(at)
  session = Session {
    team: team_id(team),
    requested_by: "ann",
    requested_at: Moment.epoch(),
    minutes: length * block_minutes,
    window: blocks(from, to),
  }

  add(edit @state, session_id(at), session, @now())
}

fn Both.cancel_or_retry(edit self, at: Size, is_retry: Bool) {
  request = copy @model.requests[at]
  is_open =
    not request.is_canceled and (request.start else request.to - request.length) >= @model.next
  expect @state.session(session_id(at)).is_open(@now()) == is_open
  if not is_open { return }

  if is_retry and request.start is none {
    @model.place(at)
    place(edit @state, session_id(at), @now())
  } else {
    @model.requests[at] = Request { ..request, start: none, is_canceled: true }
    cancel(edit @state, session_id(at), @now())
  }
}

// Records, corrects or withdraws one of three outages, in the past or the future.
fn Both.change_outage(edit self, edit rng: random.Rng) {
  (at, from, length) = (rng.below(3), @model.next + rng.below(36) - 12, rng.below(5))
  @model.outages.grow_to(3, (0, 0))
  @model.outages[at] = (from, from + length)
  outage: Outage? = if length == 0 {
    none
  } else {
    Outage { span: blocks(from, from + length), reason: "test" }
  }

  set_outage(edit @state, "{at}", outage, @now())
}

fn Both.take_step(edit self, edit rng: random.Rng) {
  match rng.below(20) {
    0..=10 => @ask(edit rng)
    11..=14 => if @model.requests.size > 0 {
      @cancel_or_retry(rng.below(@model.requests.size), rng.chance(0.5))
    }
    15 | 16 => @change_outage(edit rng)
    17 => {
      @model.institution_shares[rng.below(3)] = 1 + rng.below(9)
      @model.team_shares[rng.below(6)] = 1 + rng.below(9)
      @copy_shares()
    }
    else => @model.next += 1 + rng.below(8)
  }

  @model.settle()
}

fn Both.compare(self) {
  for at, request in @model.requests {
    session = @state.session(session_id(at))
    expect session.slot() == request.start.map(start => blocks(start, start + request.length))
    expect session.bumps == request.bumps
  }

  for team in 0..6 {
    id = team_id(team)
    expect team_standing(@state, id, @now()).use == @model.team_use(team)
    expect institution_standing(@state, id.institution, @now()).use
      == @model.institution_use(institution_of(team))
  }
}

// Returns how many bumps the history had.
fn run_history(seed: Int) -> Int {
  var rng = random.new(seed), both = Both()
  for _ in 0..120 {
    before = copy both.state
    both.take_step(edit rng)
    both.compare()

    var tx = saved_state.fake_tx("ann", Moment.from_seconds(both.now() * 60), operator_role)
    saved_state.run_rules(before, both.state, edit tx)
    expect tx.broken_rule is none
  }

  both.model.requests.sum(request => request.bumps)
}

test "the scheduler agrees with a plain model, and breaks no rule" (seed: Int) {
  set_time_limit(120s)
  _ = run_history(seed)
}

test "those histories have plenty of bumps" {
  expect [1, 2, 3, 4, 5].sum(seed => run_history(seed)) >= 25
}
