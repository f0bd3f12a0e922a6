// Hands free time to the requests that are waiting, worst served first.
//
// The institution that ranks first goes first, and within it the team that ranks first. A tie goes
// to whichever has the oldest request that fits. Each booking counts as use at once, so the order
// can change as it goes.
import ./fairness { Standing }
import ./spans { FreeTime, Span }
import ./state { Length }
import ./usage { full_weight }

// `institution` and `team` are positions in the lists of a `WaitingList`.
pub data Wish { institution: Size, team: Size, window: Span, minutes: Length }

spec fn Wish.is_met_by(self, slot: Span) -> Bool {
  @window.contains(slot) and slot.start + @minutes == slot.end
}

spec fn are_distinct(served: [(Size, Span)]) -> Bool {
  every j in 0..served.size {
    every i in 0..j {
      served[i].0 != served[j].0 and not served[i].1.overlaps(served[j].1)
    }
  }
}

// The wishes are oldest first, and each is known by its position.
pub data WaitingList { wishes: List<Wish>, institutions: List<Standing>, teams: List<Standing> }

// Returns the slot for each wish that gets one. None of the others fits in what's left.
pub fn WaitingList.serve(self, take free: FreeTime) -> List<(Size, Span)> {
  // Each slot was free, and is what was wished for.
  claim every (at, slot) in result {
    at < @wishes.size and @wishes[at].is_met_by(slot) and (old free).is_free(slot)
  }

  // No wish gets two slots, and no time goes to two wishes.
  claim are_distinct(result)

  var turns = Turns(@wishes, @institutions, free), lines = @team_lines()
  var served = List<(Size, Span)>()
  while turns.next() is some(oldest) {
    invariant turns.wishes == @wishes and are_distinct(served)
    invariant every (at, slot) in served {
      at < @wishes.size
        and turns.is_served[at]
        and @wishes[at].is_met_by(slot)
        and (old free).is_free(slot)
    }

    invariant every other: Span {
      if turns.free.is_free(other) {
        (old free).is_free(other) and every (_, slot) in served { not other.overlaps(slot) }
      }
    }

    at = choose_wish(edit lines[@wishes[oldest].institution], turns)
    served.push((at, turns.grant(at)))
  }

  served
}

// A group's place in line, where `oldest` is its oldest wish.
data Place { standing: Standing, oldest: Size }

fn Place.is_before(self, other: Place) -> Bool {
  @standing.ranks_before(other.standing)
    or (not other.standing.ranks_before(@standing) and @oldest < other.oldest)
}

// ## Between institutions

// `searched` is how far each institution's search for its oldest wish has got. Free time only
// shrinks, so a search never has to go back.
type Turns {
  wishes: List<Wish>,
  standings: List<Standing>,
  free: FreeTime,
  is_served: List<Bool>,
  searched: List<Size>,
}
  claim @is_served.size == @wishes.size and @searched.size == @standings.size
  claim every wish in @wishes { wish.institution < @standings.size }
  claim every at, wish in @wishes {
    if at < @searched[wish.institution] {
      @is_served[at] or not @free.fits(wish.window, wish.minutes)
    }
  }

spec fn Turns.is_waiting(self, at: Int) -> Bool {
  0 <= at < @wishes.size
    and not @is_served[at]
    and @free.fits(@wishes[at].window, @wishes[at].minutes)
}

// The order between two wishes' institutions: less use for each share, and then age. Nothing here
// is about teams.
spec fn Turns.is_ahead(self, first: Int, second: Int) -> Bool {
  one = @standings[@wishes[first].institution]
  other = @standings[@wishes[second].institution]
  one.use * other.shares < other.use * one.shares
    or (one.use * other.shares == other.use * one.shares and first <= second)
}

fn Turns.new(
  take wishes: List<Wish>,
  take standings: List<Standing>,
  take free: FreeTime,
) -> Turns {
  require wishes.all(wish => wish.institution < standings.size)

  is_served = List.filled(wishes.size, false)
  searched = List.filled(standings.size, Size(0))
  Turns { wishes, standings, free, is_served, searched }
}

fn Turns.is_ready(self, at: Size) -> Bool {
  not @is_served[at] and @free.has_room(@wishes[at].window, @wishes[at].minutes)
}

// Finds the institution whose turn it is, and returns its oldest wish that fits.
fn Turns.next(edit self) -> Size? {
  // However the institutions are divided, only one answer meets these.
  claim every other in 0..@wishes.size {
    if @is_waiting(other) {
      result is some(at) and @is_waiting(at) and @is_ahead(at, other)
    }
  }

  claim if result is some(at) { @is_waiting(at) }
  claim identical(self, Turns { ..old self, searched: @searched })

  var best: Place? = none
  for institution in 0..@standings.size {
    invariant if best is some(leader) {
      @is_waiting(leader.oldest)
        and leader.standing == @standings[@wishes[leader.oldest].institution]
    }

    invariant every other in 0..@wishes.size {
      if @is_waiting(other) and @wishes[other].institution < institution {
        best is some(leader) and @is_ahead(leader.oldest, other)
      }
    }

    standing = @standings[institution]
    if best is some(leader) and leader.standing.ranks_before(standing) { continue }
    place = Place { standing, oldest: @oldest_ready(institution) else continue }
    if best is some(leader) and leader.is_before(place) { continue }
    best = place
  }

  best?.oldest
}

fn Turns.oldest_ready(edit self, institution: Size) -> Size? {
  claim identical(self, Turns { ..old self, searched: @searched })
  claim if result is some(at) { @is_waiting(at) and @wishes[at].institution == institution }
  claim every other in 0..@wishes.size {
    if @is_waiting(other) and @wishes[other].institution == institution {
      result is some(at) and at <= other
    }
  }

  for at in @searched[institution]..@wishes.size {
    if @wishes[at].institution == institution and @is_ready(at) {
      @searched[institution] = at
      return at
    }
  }

  @searched[institution] = @wishes.size
  none
}

fn Turns.grant(edit self, at: Size) -> Span {
  require not @is_served[at]
  claim @wishes == old @wishes and @is_served == (old @is_served).with_item_at(at, true)
  claim @wishes[at].is_met_by(result) and (old @free).is_free(result)
  claim every other: Span {
    if @free.is_free(other) { (old @free).is_free(other) and not other.overlaps(result) }
  }

  // The minutes count against the institution, whichever of its teams has them, and against no
  // other.
  claim @standings.size == old @standings.size
  claim every institution, was in old @standings {
    @standings[institution].shares == was.shares
      and @standings[institution].use
        == was.use
          + if institution == @wishes[at].institution {
            @wishes[at].minutes * full_weight
          } else {
            0
          }
  }

  wish = @wishes[at]
  slot = @free.take_slot(wish.window, wish.minutes) else panic("the wish has room")
  @is_served[at] = true
  @standings[wish.institution].use += wish.minutes * full_weight
  slot
}

// ## Within an institution

// A team that has wishes left, which are oldest first.
data TeamLine { standing: Standing, wishes: Deque<Size> }

fn TeamLine.place(self) -> Place { Place { standing: @standing, oldest: @wishes[0] } }

fn goes_first(team: TeamLine, other: TeamLine) -> Bool { team.place().is_before(other.place()) }

// Each institution's teams.
fn WaitingList.team_lines(self) -> List<Heap<TeamLine>> {
  var teams = @teams.map(standing => TeamLine { standing, wishes: Deque() })
  for at, wish in @wishes { teams[wish.team].wishes.push_back(at) }

  var lines = @institutions.map(_ => Heap<TeamLine>())
  for team in take teams {
    oldest = team.wishes.first() else continue
    lines[@wishes[oldest].institution].push(team, goes_first)
  }

  lines
}

// Removes the wish that an institution spends its turn on, and counts it against its team. Those
// that are ahead of it have no room, and never will.
fn choose_wish(edit teams: Heap<TeamLine>, turns: Turns) -> Size {
  loop {
    var team = teams.pop(goes_first) else panic("the institution has a wish that fits")
    at = team.wishes.pop_front() else panic("a team in line has a wish")
    is_ready = turns.is_ready(at)
    if is_ready { team.standing.use += turns.wishes[at].minutes * full_weight }
    if not team.wishes.is_empty() { teams.push(team, goes_first) }
    if is_ready { return at }
  }
}
