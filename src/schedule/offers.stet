// Puts the stored requests and standings to waiting_list.stet, and books what it hands out.
part of schedule

// Offers time that has just been freed to the requests that are waiting. Those that were just
// `bumped` search their whole windows. None of the others had room before, so any slot that one of
// them gets overlaps some of `freed`, and they only search the time near that.
fn offer(edit state: State, freed: [Span], now: Int, bumped: [Text] = []) {
  claim only_saves_sessions(old state, state)
  claim if has_no_overlap(old state) { has_no_overlap(state) }
  claim every id: Text { is_kept_or_booked(old state, state, id) }
  claim every id: Text { is_warned_and_dated(old state, state, id, now) }
  claim if counts_outages(old state) { counts_outages(state) }
  claim if covers_make_ups(old state, now) { covers_make_ups(state, now) }
  claim every id: Text {
    if slot_of(state, id) is some(slot) and slot_of(old state, id) is none {
      is_unbooked(old state, slot)
    }
  }

  // Free time only shrinks, so no make-up fits again once the others start taking turns.
  offer_to(edit state, :make_ups, freed, now, bumped)
  offer_to(edit state, :ordinary, freed, now, bumped)
}

fn offer_to(edit state: State, queue: Queue, freed: [Span], now: Int, bumped: [Text]) {
  claim only_saves_sessions(old state, state)
  claim if has_no_overlap(old state) { has_no_overlap(state) }
  claim every id: Text { is_kept_or_booked(old state, state, id) }
  claim every id: Text { is_warned_and_dated(old state, state, id, now) }
  claim if counts_outages(old state) { counts_outages(state) } by {
    still_counted(old state, state)
  }

  claim every id: Text {
    if slot_of(state, id) is some(slot) and slot_of(old state, id) is none {
      is_unbooked(old state, slot)
    }
  }

  claim if covers_make_ups(old state, now) { covers_make_ups(state, now) } by {
    totals_fall(old state, state, now)
  }

  offers = find_offers(state, queue, freed, now, bumped)
  for at, (id, slot) in offers {
    invariant every other: Text { is_kept_or_booked(old state, state, other) }
    invariant every other: Text {
      if slot_of(state, other) is some(given) and slot_of(old state, other) is none {
        any i in 0..at { offers[i].1 == given }
      }
    }

    prove is_unbooked(state, slot)
    book(edit state, id, slot, given_at: now)
    notify(edit state, id, :booked(slot), now)
  }
}

// A shorter warning opens more time to the waiting list. No booking is moved.
pub fn set_policy(edit state: State, policy: Policy, now: Int) {
  claim state.policy == policy
  claim if covers_make_ups(old state, now) { covers_make_ups(state, now) }
  claim if is_valid(old state) { is_valid(state) }
  claim every id: Text {
    is_kept_booked_or_recounted(old state, state, id)
      and is_warned_and_dated(old state, state, id, now)
  }

  opened = spans.between(earliest_offer(policy, now), earliest_offer(state.policy, now))
  state.policy = policy
  if opened is some(span) { offer(edit state, [span], now) }
}

// The first minute at which the service may book a request by itself.
fn earliest_offer(policy: Policy, now: Int) -> Int { now + max(policy.warning_hours * hour, 1) }

fn find_offers(
  state: State,
  queue: Queue,
  freed: [Span],
  now: Int,
  bumped: [Text],
) -> List<(Text, Span)> {
  claim every (id, slot) in result {
    state.sessions.row(id)?.status == :waiting and is_unbooked(state, slot) and is_up(state, slot)
  }

  claim every (_, slot) in result { slot.start >= earliest_offer(state.policy, now) }

  claim every j in 0..result.size {
    every i in 0..j { not result[i].1.overlaps(result[j].1) }
  }

  whole = spans.hull(freed.first() else return [], freed)
  near = Span { start: whole.start - longest_session, end: whole.end + longest_session }
  bumped_windows = bumped.map(id => state.session(id).window)
  searched = spans.hull(near, bumped_windows)
  start = max(searched.start, earliest_offer(state.policy, now))
  range = spans.between(start, searched.end) else return []
  waiting = state.sessions
    .all_by(it => it.last_start)
    .from((Int(queue), range.start))
    .through((Int(queue), Int.max_value()))
  if waiting.count() == 0 { return [] }

  var free = free_time(state, range)
  free.keep_around(freed + bumped_windows)
  bumped_ids = Set.of(bumped)

  var candidates = List<Candidate>()
  for row in waiting {
    invariant every candidate in candidates { state.sessions.row(candidate.id)?.status == :waiting }

    Session { team, window: wanted, minutes, .. } = row.value()
    window = wanted.shared_with(if bumped_ids.has(row.key()) { range } else { near }) else continue
    if free.has_room(window, minutes) {
      candidates.push(Candidate { id: row.key(), team, window, minutes })
    }
  }

  // Ids sort in the order that the sessions were requested.
  candidates.sort_by(candidate => candidate.id[..])
  line_up(state, candidates, now).serve(free).map(((at, slot)) => (copy candidates[at].id, slot))
}

// A waiting request, and the part of its window that it searches.
data Candidate { id: Text, team: TeamId, window: Span, minutes: Length }

fn line_up(state: State, candidates: [Candidate], now: Int) -> WaitingList {
  var wishes = List<Wish>(), institutions = Map<Text, Size>(), teams = Map<TeamId, Size>()
  for Candidate { team, window, minutes, .. } in candidates {
    wishes.push(Wish {
      institution: number_of(edit institutions, team.institution),
      team: number_of(edit teams, team),
      window,
      minutes,
    })
  }

  WaitingList {
    wishes,
    institutions: institutions.keys().map(name => institution_standing(state, name, now)),
    teams: teams.keys().map(team => team_standing(state, team, now)),
  }
}

// Numbers keys from 0, in the order that they're first seen.
fn number_of<K: Key + Copy + Owned>(edit numbers: Map<K, Size>, key: K) -> Size {
  if numbers.get(key) is some(number) { return number }
  numbers[key] = numbers.size
  numbers.size - 1
}
