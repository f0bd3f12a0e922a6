// Hands free time to the requests that are waiting, worst served first.
//
// The institution that ranks first goes first, and within it the team that ranks first. A tie goes
// to whichever has the oldest request that fits. Each booking counts as use at once, so the order
// can change as it goes.
import ./fairness { Standing }
import ./spans { FreeTime, Span }
import ./state { Length }
import ./usage { full_weight }

// `institution` and `team` are positions in the lists of a `WaitingList`.
pub data Wish { institution: Size, team: Size, window: Span, minutes: Length }

// The wishes are oldest first, and each is known by its position.
pub data WaitingList { wishes: List<Wish>, institutions: List<Standing>, teams: List<Standing> }

// Returns the slot for each wish that gets one. None of the others fits in what's left.
pub fn WaitingList.serve(self, take free: FreeTime) -> List<(Size, Span)> {
  var turns = Turns(@wishes, @institutions, free), lines = @team_lines()
  var served = List<(Size, Span)>()
  while turns.next() is some(oldest) {
    at = choose_wish(edit lines[@wishes[oldest].institution], turns)
    served.push((at, turns.grant(at)))
  }

  served
}

// A group's place in line, where `oldest` is its oldest wish.
data Place { standing: Standing, oldest: Size }

fn Place.is_before(self, other: Place) -> Bool {
  @standing.ranks_before(other.standing)
    or (not other.standing.ranks_before(@standing) and @oldest < other.oldest)
}

// ## Between institutions

// `searched` is how far each institution's search for its oldest wish has got. Free time only
// shrinks, so a search never has to go back.
type Turns {
  wishes: List<Wish>,
  standings: List<Standing>,
  free: FreeTime,
  is_served: List<Bool>,
  searched: List<Size>,
}

fn Turns.new(
  take wishes: List<Wish>,
  take standings: List<Standing>,
  take free: FreeTime,
) -> Turns {
  is_served = List.filled(wishes.size, false)
  searched = List.filled(standings.size, Size(0))
  Turns { wishes, standings, free, is_served, searched }
}

fn Turns.is_ready(self, at: Size) -> Bool {
  not @is_served[at] and @free.has_room(@wishes[at].window, @wishes[at].minutes)
}

// Finds the institution whose turn it is, and returns its oldest wish that fits.
fn Turns.next(edit self) -> Size? {
  var best: Place? = none
  for institution in 0..@standings.size {
    standing = @standings[institution]
    if best is some(leader) and leader.standing.ranks_before(standing) { continue }
    place = Place { standing, oldest: @oldest_ready(institution) else continue }
    if best is some(leader) and leader.is_before(place) { continue }
    best = place
  }

  best?.oldest
}

fn Turns.oldest_ready(edit self, institution: Size) -> Size? {
  for at in @searched[institution]..@wishes.size {
    if @wishes[at].institution == institution and @is_ready(at) {
      @searched[institution] = at
      return at
    }
  }

  @searched[institution] = @wishes.size
  none
}

fn Turns.grant(edit self, at: Size) -> Span {
  require not @is_served[at]

  wish = @wishes[at]
  slot = @free.take_slot(wish.window, wish.minutes) else panic("the wish has room")
  @is_served[at] = true
  @standings[wish.institution].use += wish.minutes * full_weight
  slot
}

// ## Within an institution

// A team that has wishes left, which are oldest first.
data TeamLine { standing: Standing, wishes: Deque<Size> }

fn TeamLine.place(self) -> Place { Place { standing: @standing, oldest: @wishes[0] } }

fn goes_first(team: TeamLine, other: TeamLine) -> Bool { team.place().is_before(other.place()) }

// Each institution's teams.
fn WaitingList.team_lines(self) -> List<Heap<TeamLine>> {
  var teams = @teams.map(standing => TeamLine { standing, wishes: Deque() })
  for at, wish in @wishes { teams[wish.team].wishes.push_back(at) }

  var lines = @institutions.map(_ => Heap<TeamLine>())
  for team in take teams {
    oldest = team.wishes.first() else continue
    lines[@wishes[oldest].institution].push(team, goes_first)
  }

  lines
}

// Removes the wish that an institution spends its turn on, and counts it against its team. Those
// that are ahead of it have no room, and never will.
fn choose_wish(edit teams: Heap<TeamLine>, turns: Turns) -> Size {
  loop {
    var team = teams.pop(goes_first) else panic("the institution has a wish that fits")
    at = team.wishes.pop_front() else panic("a team in line has a wish")
    is_ready = turns.is_ready(at)
    if is_ready { team.standing.use += turns.wishes[at].minutes * full_weight }
    if not team.wishes.is_empty() { teams.push(team, goes_first) }
    if is_ready { return at }
  }
}
