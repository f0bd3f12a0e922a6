// Hands free time to the requests that are waiting, worst served first.
//
// The institution that ranks first goes first, and within it the team that ranks first. Ties go to
// the older request. Each booking counts as use at once, so the order can change as it goes.
import ./fairness { Standing }
import ./spans { FreeTime, Span }
import ./state { Length }
import ./usage { full_weight }

// Ids sort in the order that the sessions were requested.
pub data Wish { id: Text, window: Span, minutes: Length }

// A request's place in line.
data Place { standing: Standing, id: Str }

fn Place.is_before(self, other: Place) -> Bool {
  @standing.ranks_before(other.standing)
    or (not other.standing.ranks_before(@standing) and @id < other.id)
}

// The wishes are oldest first.
data TeamLine { standing: Standing, wishes: Deque<Wish> }

fn TeamLine.place(self) -> Place { Place { standing: @standing, id: @wishes[0].id } }

fn goes_first(team: TeamLine, other: TeamLine) -> Bool { team.place().is_before(other.place()) }

// It only holds the teams that have a wish left.
pub type InstitutionLine { standing: Standing, teams: Heap<TeamLine> = Heap() }

pub fn InstitutionLine.new(standing: Standing) -> InstitutionLine { InstitutionLine { standing } }

pub fn InstitutionLine.add_team(edit self, standing: Standing, take wishes: Deque<Wish>) {
  if not wishes.is_empty() { @teams.push(TeamLine { standing, wishes }, goes_first) }
}

fn InstitutionLine.next_wish(self) -> read Wish? { (try @teams.peek()).wishes.first() }

fn InstitutionLine.place(self) -> Place {
  Place { standing: @standing, id: (@next_wish() else panic("the line has a wish")).id }
}

// Removes the next wish, and counts the minutes that it was given.
fn InstitutionLine.advance(edit self, minutes: Size) {
  TeamLine { standing, wishes } = @teams.pop(goes_first) else panic("the line has a wish")
  var rest = take wishes
  _ = rest.pop_front()
  @standing.use += minutes * full_weight
  @add_team(Standing { ..standing, use: standing.use + minutes * full_weight }, rest)
}

// Free time only shrinks, so a wish that has no room can be dropped for good. Returns false if none
// is left.
fn InstitutionLine.skip_to_room(edit self, free: FreeTime) -> Bool {
  while @next_wish() is some(wish) {
    if free.has_room(wish.window, wish.minutes) { return true }
    @advance(0)
  }

  false
}

// Returns the slot for each request that gets one. None of the others fits in what's left.
pub fn serve(take lines: List<InstitutionLine>, take free: FreeTime) -> List<(Text, Span)> {
  var served = List<(Text, Span)>()
  while next_turn(edit lines, free) is some(at) {
    wish = lines[at].next_wish() else panic("the line has a wish")
    slot = free.take_slot(wish.window, wish.minutes) else panic("its wish has room")
    served.push((wish.id, slot))
    lines[at].advance(slot.minutes())
  }

  served
}

fn next_turn(edit lines: List<InstitutionLine>, free: FreeTime) -> Size? {
  var best: Size? = none
  for at in 0..lines.size {
    if best is some(leader) and lines[leader].standing.ranks_before(lines[at].standing) { continue }
    if not lines[at].skip_to_room(free) { continue }
    if best is some(leader) and lines[leader].place().is_before(lines[at].place()) { continue }
    best = at
  }

  best
}
