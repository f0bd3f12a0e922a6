// A slow, plain scheduler, written from README.md's words. It calls none of the real one's code.
//
// Its time is counted in blocks, which may be as short as a minute, and it tries every block.
import ./policy { Policy }

pub data Request {
  team: Size,
  length: Int,
  from: Int,
  to: Int,
  start: Int? = none,
  is_canceled: Bool = false,
  bumps: Int = 0,
  sibling_bumps: Int = 0,
  last_reason: Why? = none,
  moves: Int = 0,
  makes_up: Size? = none,
  late_start: Int? = none,  // where it was booked, if it was canceled late
  first_charge: Int = 0,
  given_at: Int? = none,  // when the service chose its start, unless its team did
}

// Each side is its use and its shares.
pub data Why { holder: (Int, Int), challenger: (Int, Int), needed: Int }

// `next` is the first block that hasn't begun, and it's a minute away. An outage is a first block
// and the one after its last.
pub data Model {
  block_minutes: Int,
  policy: Policy,
  institution_shares: List<Int> = [3, 2, 1],
  team_shares: List<Int> = [1, 2, 1, 1, 1, 1],
  institution_of: List<Size> = [0, 0, 0, 1, 1, 2],
  requests: List<Request> = [],
  outages: List<(Int, Int)> = [],
  next: Int = 1,
}

pub fn Model.now(self) -> Int { @next * @block_minutes - 1 }

fn Request.is_in(self, from: Int, to: Int) -> Bool {
  @start is some(start) and max(start, from) < min(start + @length, to)
}

fn Model.is_down(self, from: Int, to: Int) -> Bool {
  @outages.any(((start, end)) => max(start, from) < min(end, to))
}

pub fn Model.working_minutes(self, request: Request) -> Int {
  start = request.start else return 0
  var minutes = 0
  for block in start..start + request.length {
    if not @is_down(block, block + 1) { minutes += @block_minutes }
  }

  minutes
}

pub fn Model.charged_minutes(self, request: Request) -> Int {
  had_it_stayed = Request { ..request, start: request.late_start }
  min(request.first_charge, @working_minutes(had_it_stayed) / 2)
}

pub fn Model.cancel(edit self, at: Size) {
  request = copy @requests[at]
  @requests[at] = Request { ..request, start: none, is_canceled: true }
  if request.given_at is some(given) and @now() < given + @policy.warning_hours * 60 { return }
  if request.start is some(start) and @lead(start) <= @policy.protected_hours * 60 {
    @requests[at].late_start = start
    @requests[at].first_charge = @working_minutes(request) / 2
  }
}

// In 65,536ths of a minute.
fn Model.use_of(self, request: Request) -> Int {
  start = request.start else request.late_start else return 0
  age = max(@now() / 1440 - start * @block_minutes / 1440, 0)
  half_life = @policy.half_life_days
  var weight = 65_536 - 32_768 * (age % half_life) / half_life
  for _ in 0..age / half_life { weight /= 2 }
  (@working_minutes(request) + @charged_minutes(request)) * weight
}

pub fn Model.team_use(self, team: Size) -> Int {
  @requests.sum(request => if request.team == team { @use_of(request) } else { 0 })
}

pub fn Model.institution_use(self, institution: Size) -> Int {
  @requests.sum(request => if @institution_of[request.team] == institution {
    @use_of(request)
  } else {
    0
  })
}

// A team's use and shares, as they count against another team.
fn Model.standing(self, team: Size, against: Size) -> (Int, Int) {
  own = @institution_of[team]
  if own == @institution_of[against] { return (@team_use(team), @team_shares[team]) }
  (@institution_use(own), @institution_shares[own])
}

// For each start that's clear of outages, the requests that are in the way.
fn Model.options(self, request: Request) -> List<(Int, List<Size>)> {
  var found = List<(Int, List<Size>)>()
  for start in max(request.from, @next)..=request.to - request.length {
    if @is_down(start, start + request.length) { continue }
    var in_the_way = List<Size>()
    for at, other in @requests {
      if other.is_in(start, start + request.length) { in_the_way.push(at) }
    }

    found.push((start, in_the_way))
  }

  found
}

// Where the service may book a request by itself.
fn Model.free_start(self, request: Request) -> Int? {
  (start, _) = try @options(request).first_where(((start, in_the_way)) => {
    in_the_way.is_empty() and @lead(start) >= @policy.warning_hours * 60
  })

  start
}

// How many minutes away a block is.
pub fn Model.lead(self, block: Int) -> Int { block * @block_minutes - @now() }

fn Model.are_siblings(self, one: Request, other: Request) -> Bool {
  @institution_of[one.team] == @institution_of[other.team]
}

fn Model.has_bump_for(self, held: Request, challenger: Request) -> Bool {
  if held.bumps >= @policy.max_bumps { return false }
  if @policy.max_bumps == 1 { return not @are_siblings(held, challenger) }
  if @are_siblings(held, challenger) { return held.sibling_bumps == 0 }
  held.bumps - held.sibling_bumps < @policy.max_bumps - 1
}

// Returns none if the victim may not be bumped.
fn Model.why_bump(self, request: Request, victim: Size, victims: [Size]) -> Why? {
  held = @requests[victim]
  (lead, protected) = (@lead(held.start else panic("it's booked")), @policy.protected_hours * 60)
  if lead <= protected or not @has_bump_for(held, request) { return none }
  if held.makes_up is not none { return none }

  var without = copy self
  for other in victims {
    if other != victim { without.requests[other].start = none }
  }

  (their_use, their_shares) = without.standing(held.team, against: request.team)
  (our_use, our_shares) = @standing(request.team, against: held.team)
  (near, far) = (@policy.near_advantage_percent, @policy.far_advantage_percent)
  needed = far + (near - far) * protected / lead
  displaced = victims.sum(other => @working_minutes(@requests[other]))
  with_slot = our_use + max(request.length * @block_minutes, displaced) * 65_536
  if their_use * our_shares * 100 < with_slot * their_shares * needed { return none }
  Why { holder: (their_use, their_shares), challenger: (with_slot, our_shares), needed }
}

pub fn Model.place(edit self, at: Size) {
  request = copy @requests[at]
  (start, victims) = @options(request)
      .sorted_by(((start, victims)) => (victims.size, start))
      .first_where(
        ((_, victims)) => victims.all(victim => @why_bump(request, victim, victims) is not none)
      )
    else return

  reasons = victims.map(victim => @why_bump(request, victim, victims))
  for number, victim in victims {
    @requests[victim].last_reason = reasons[number]
    @requests[victim].start = none
    @requests[victim].bumps += 1
    if @are_siblings(@requests[victim], request) { @requests[victim].sibling_bumps += 1 }
  }

  @requests[at].start = start
  @requests[at].given_at = none
}

// A request's make-ups that are neither canceled nor expired, oldest first.
fn Model.live_make_ups(self, lost: Size) -> List<Size> {
  var found = List<Size>()
  for at, request in @requests {
    is_expired = request.start is none and request.to - request.length < @next
    if request.makes_up == lost and not request.is_canceled and not is_expired { found.push(at) }
  }

  found
}

pub fn Model.owed_minutes(self, at: Size) -> Int {
  request = @requests[at]
  lost = if request.start is none {
    0
  } else {
    request.length * @block_minutes - @working_minutes(request)
  }

  lost - @live_make_ups(at).sum(make_up => @requests[make_up].length * @block_minutes)
}

fn Model.end_make_ups(edit self) {
  for lost in @requests.filter_map(request => request.makes_up) {
    while @owed_minutes(lost) < 0 {
      newest = @live_make_ups(lost).max() else panic("it has one")
      @requests[newest].makes_up = none
    }
  }
}

// Moves the bookings that overlap an outage's blocks, where they can be.
pub fn Model.move_out(edit self, from: Int, to: Int) {
  var hit = List<(Int, Size)>()
  for at, request in @requests {
    if request.start is some(start) and request.is_in(from, to) { hit.push((start, at)) }
  }

  for (start, at) in hit.sorted() {
    if start < @next or @lead(start) <= @policy.protected_hours * 60 { continue }
    if not @live_make_ups(at).is_empty() { continue }
    @requests[at].start = none
    if @free_start(@requests[at]) is some(free) {
      @requests[at].start = free
      @requests[at].given_at = @now()
      @requests[at].moves += 1
    } else {
      @requests[at].start = start
    }
  }
}

// Whether the first request is ahead of the second on the waiting list.
fn Model.is_ahead(self, first: Size, second: Size) -> Bool {
  (one, other) = (@requests[first].team, @requests[second].team)
  (use, shares) = @standing(one, against: other)
  (other_use, other_shares) = @standing(other, against: one)
  (use * other_shares, first) < (other_use * shares, second)
}

fn Model.first_of(self, candidates: [Size]) -> Size? {
  try candidates.first_where(at => candidates.all(other => other == at or @is_ahead(at, other)))
}

fn Model.made_in(self, institution: Size, candidates: [Size]) -> List<Size> {
  candidates.filter(at => @institution_of[@requests[at].team] == institution)
}

// Ends the make-ups that are no longer owed, and then books waiting requests until none has room.
pub fn Model.settle(edit self) {
  @end_make_ups()
  loop {
    var ready = List<Size>()
    for at, request in @requests {
      if request.start is none and not request.is_canceled and @free_start(request) is not none {
        ready.push(at)
      }
    }

    make_ups = ready.filter(at => @requests[at].makes_up is not none)
    if not make_ups.is_empty() { ready = make_ups }

    // An institution's oldest request decides its turn, and then its teams' ranks decide its
    // choice.
    oldest = [0, 1, 2].filter_map(institution => @made_in(institution, ready).min())
    leader = @requests[@first_of(oldest) else return].team
    winner = @first_of(@made_in(@institution_of[leader], ready)) else panic("it has a request")
    @requests[winner].start = @free_start(@requests[winner])
    @requests[winner].given_at = @now()
  }
}
