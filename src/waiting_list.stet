// Hands free time to the requests that are waiting, worst served first.
//
// The institution that ranks first goes first, and within it the team that ranks first. Ties go to
// the older request. Each booking counts as use at once, so the order can change as it goes.
import ./fairness { Standing }
import ./spans { FreeTime, Span }
import ./state { Length }
import ./usage { full_weight }

// Ids sort in the order that the sessions were requested.
pub data Wish { id: Text, window: Span, minutes: Length }

// The wishes are oldest first.
pub data TeamLine { standing: Standing, wishes: Deque<Wish> }
pub data InstitutionLine { standing: Standing, teams: List<TeamLine> }

// Returns the slot for each request that gets one. None of the others fits in what's left.
pub fn serve(take lines: List<InstitutionLine>, take free: FreeTime) -> List<(Text, Span)> {
  var served = List<(Text, Span)>()
  while next_turn(edit lines, free) is some(turn) {
    edit line = lines[turn.institution]
    edit team = line.teams[turn.team]
    wish = team.wishes.pop_front() else panic("a team whose turn it is has a wish")
    slot = free.take_slot(wish.window, wish.minutes) else panic("its wish has room")
    team.standing.use += wish.minutes * full_weight
    line.standing.use += wish.minutes * full_weight
    served.push((wish.id, slot))
  }

  served
}

// A request's place in line.
data Place { standing: Standing, id: Str }

fn Place.is_before(self, other: Place) -> Bool {
  @standing.ranks_before(other.standing)
    or (not other.standing.ranks_before(@standing) and @id < other.id)
}

data Turn { institution: Size, team: Size }

fn next_turn(edit lines: List<InstitutionLine>, free: FreeTime) -> Turn? {
  var best: Turn? = none
  for at in 0..lines.size {
    if best is some(leader)
        and lines[leader.institution].standing.ranks_before(lines[at].standing) {
      continue
    }

    turn = Turn { institution: at, team: lines[at].next_team(free) else continue }
    if best is some(leader) and place_of(lines, leader).is_before(place_of(lines, turn)) {
      continue
    }

    best = turn
  }

  best
}

fn place_of(lines: [InstitutionLine], turn: Turn) -> Place {
  line = lines[turn.institution]
  Place { standing: line.standing, id: line.teams[turn.team].wishes[0].id }
}

// Finds the team whose first wish the institution would book next. Free time only shrinks, so
// wishes that have no room are dropped on the way.
fn InstitutionLine.next_team(edit self, free: FreeTime) -> Size? {
  loop {
    at = try first_in_line(@teams)
    wish = @teams[at].wishes[0]
    if free.has_room(wish.window, wish.minutes) { return at }
    _ = @teams[at].wishes.pop_front()
  }
}

fn first_in_line(teams: [TeamLine]) -> Size? {
  var best: Size? = none
  for at, team in teams {
    if team.wishes.is_empty() { continue }
    if best is some(leader) and teams[leader].place().is_before(team.place()) { continue }
    best = at
  }

  best
}

fn TeamLine.place(self) -> Place { Place { standing: @standing, id: @wishes[0].id } }
