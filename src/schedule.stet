// Decides when each requested session runs. `now` is always the current minute, which has already
// begun, so the first that can be booked is the one after it.
import ./calendar_rules {
  counts_outages, is_counted, is_valid, minutes_down, still_counted, use_adds_up, beats,
  loses_only_by_margin, takes_over, has_no_overlap, only_saves_sessions, is_bumped,
  is_kept_or_booked, is_same_request, is_unbooked, is_up, may_be_bumped, slot_of,
}
import ./displacement { Challenge, Contender, Contest, Held, Reason }
import ./spans { FreeTime, Span }
import ./state {
  Booking, Displacement, Event, Length, Notice, Outage, Session, State, Status, TeamId,
  longest_session,
}
import ./usage { institution_standing, save_session, standing_against, team_standing }
import ./waiting_list { WaitingList, Wish }

pub fn add(edit state: State, id: Str, take session: Session, now: Int) {
  require not state.sessions.has(id) and session.status is :waiting
  claim if is_valid(old state) {
    is_valid(state) and loses_only_by_margin(old state, state, now)
  }

  claim only_saves_sessions(old state, state)
  claim if is_valid(old state) {
    state.sessions.row(id) is some(added)
      and is_same_request(old session, added)
      and added.bumps == old session.bumps
      and added.status is not :canceled
  }

  claim every other: Text {
    if is_valid(old state) and other != id {
      is_kept_or_booked(old state, state, other) or is_bumped(old state, state, other, now)
    }
  }

  save_session(edit state, id, session)
  proof still_counted(old state, state)
  prove identical(state, State { ..old state, sessions: state.sessions })
  spec saved = state
  place(edit state, id, now)
  prove every other: Text {
    if takes_over(saved, state, id, other, now) { takes_over(old state, state, id, other, now) }
  }
}

// Books a waiting request in the earliest free time in its window. If there's none, it displaces
// other bookings if it may, and otherwise goes on waiting.
pub fn place(edit state: State, id: Str, now: Int) {
  require state.session(id).status is :waiting and state.session(id).is_open(now)
  claim only_saves_sessions(old state, state)
  claim if has_no_overlap(old state) { has_no_overlap(state) }
  claim if is_valid(old state) { loses_only_by_margin(old state, state, now) }
  claim if is_valid(old state) { counts_outages(state) } by {
    if has_no_overlap(old state) { still_counted(old state, state) }
  }

  claim every other: Text {
    if has_no_overlap(old state) {
      is_kept_or_booked(old state, state, other)
        or (is_bumped(old state, state, other, now)
          and takes_over(old state, state, id, other, now))
    }
  }

  session = state.session(id)
  window = Span { start: max(session.window.start, now + 1), end: session.window.end }
  var free = free_time(state, window)
  if free.take_slot(window, session.minutes) is some(slot) {
    return set_status(edit state, id, :booked(slot))
  }

  Takeover { slot, victims } = find_takeover(state, session, window, now) else return
  displace_all(edit state, victims, session.team, now)
  prove if has_no_overlap(old state) { is_unbooked(state, slot) and has_no_overlap(state) }
  set_status(edit state, id, :booked(slot))
  prove slot_of(state, id) == slot

  // Those that were bumped may only take free time, so that one request can't set off a chain.
  freed = spans.hull(slot, victims.map(victim => victim.booking.slot))
  offer(edit state, freed, now, bumped: victims.map(victim => victim.booking.id))
}

data Victim { booking: Booking, reason: Reason }
data Takeover { slot: Span, victims: List<Victim> }

spec fn is_victim(victims: [Victim], id: Text) -> Bool {
  any victim in victims { victim.booking.id == id }
}

fn find_takeover(state: State, session: Session, window: Span, now: Int) -> Takeover? {
  claim if has_no_overlap(state) and result is some(found) {
    is_up(state, found.slot)
      and (every victim in found.victims {
        state.sessions.row(victim.booking.id) == victim.booking.session
          and victim.booking.session.status == :booked(victim.booking.slot)
          and victim.booking.slot.overlaps(found.slot)
          and may_be_bumped(state, victim.booking.session, now)
          and beats(
            state, session.team, session.minutes, victim.booking.session.team, victim.booking.slot,
            now,
          )
      })
      and every id: Text {
        if slot_of(state, id) is some(slot) and slot.overlaps(found.slot) {
          is_victim(found.victims, id)
        }
      }
  }

  bookings = state.bookings_in(window)
  challenge = challenge_by(state, session, window, bookings, now)
  prove if has_no_overlap(state) { challenge.is_in_order() }
  plan = try challenge.best_plan()
  prove every at, held in challenge.held {
    if has_no_overlap(state) and held.slot.overlaps(plan.slot) {
      beats(state, session.team, session.minutes, bookings[at].session.team, held.slot, now)
    }
  } by {
    displacement.alone_is_easier(challenge, plan.slot, held)
  }

  victims = plan.bumps.map(bump => Victim { booking: bookings[bump.booking], reason: bump.reason })
  prove every at, booking in bookings {
    if has_no_overlap(state) and booking.slot.overlaps(plan.slot) { is_victim(victims, booking.id) }
  } by {
    prove victims[at - plan.bumps[0].booking].booking == booking
  }

  Takeover { slot: plan.slot, victims }
}

fn displace_all(edit state: State, victims: [Victim], by: TeamId, now: Int) {
  claim only_saves_sessions(old state, state)
  claim every id: Text { is_displaced_if_listed(old state, state, victims, id) }

  for at, victim in victims {
    invariant every id: Text { is_displaced_if_listed(old state, state, victims[..at], id) }

    displace(edit state, victim.booking, by, victim.reason, now)
  }
}

spec fn is_displaced_if_listed(before: State, after: State, victims: [Victim], id: Text) -> Bool {
  if not is_victim(victims, id) { return after.sessions.row(id) == before.sessions.row(id) }
  is_now = after.sessions.row(id) else return false
  is_now.status is :waiting and any victim in victims {
    victim.booking.id == id
      and is_same_request(victim.booking.session, is_now)
      and is_now.bumps == victim.booking.session.bumps + 1
  }
}

fn displace(edit state: State, booking: Booking, by: TeamId, reason: Reason, now: Int) {
  Booking { id, slot, session } = booking
  save_session(edit state, id, Session {
    ..session,
    status: :waiting,
    lost_minutes: 0,
    bumps: session.bumps + 1,
  })

  notify(edit state, id, :bumped(Displacement { from: slot, by, reason }), now)
}

fn challenge_by(
  state: State,
  session: Session,
  window: Span,
  bookings: [Booking],
  now: Int,
) -> Challenge {
  claim result.policy == state.policy
    and result.now == now
    and result.window == window
    and result.minutes == session.minutes
  claim every slot: Span {
    if window.contains(slot) and spans.is_clear(slot, result.outages) { is_up(state, slot) }
  }

  claim result.held.size == bookings.size
  claim every at, held in result.held {
    held.slot == bookings[at].slot and held.bumps == bookings[at].session.bumps
  }

  claim every at, held in result.held {
    is_between(
      state,
      result.contests.get(held.contest),
      session.team,
      bookings[at].session.team,
      now,
    )
  }

  challenger = contender(state, session.team, now)
  var held = List<Held>(), contests = List<Contest>(), positions = Map<TeamId, Size>()
  for done, booking in bookings {
    invariant held.size == done

    invariant every at, each in held {
      is_between(state, contests.get(each.contest), session.team, bookings[at].session.team, now)
    }

    invariant every rival, position in positions {
      is_between(state, contests.get(position), session.team, rival, now)
    }

    // Another institution is one rival, whichever of its teams holds the booking.
    holder = booking.session.team
    rival = if holder.institution == session.team.institution {
      holder
    } else {
      TeamId { ..holder, name: "" }
    }

    if not positions.has(rival) {
      positions[rival] = contests.size
      contests.push(displacement.contest(challenger, contender(state, holder, now)))
    }

    held.push(Held {
      slot: booking.slot,
      counted_minutes: booking.session.counted_minutes(),
      bumps: booking.session.bumps,
      contest: positions[rival],
    })
  }

  outages = state.outages_in(window)
  Challenge { policy: state.policy, now, window, minutes: session.minutes, held, contests, outages }
}

spec fn is_between(
  state: State,
  contest: Contest?,
  challenger: TeamId,
  holder: TeamId,
  now: Int,
) -> Bool {
  contest is some(sides)
    and standing_against(state, challenger, holder, now)
      == (sides.challenger.use, sides.challenger.shares)
    and standing_against(state, holder, challenger, now) == (sides.holder.use, sides.holder.shares)
}

fn contender(state: State, team: TeamId, now: Int) -> Contender {
  Contender {
    institution: team.institution,
    institution_standing: institution_standing(state, team.institution, now),
    team_standing: team_standing(state, team, now),
  }
}

pub fn cancel(edit state: State, id: Str, now: Int) {
  require state.session(id).is_open(now)
  claim only_saves_sessions(old state, state)
  claim if has_no_overlap(old state) { has_no_overlap(state) }
  claim if counts_outages(old state) { counts_outages(state) }

  claim every other: Text { other == id or is_kept_or_booked(old state, state, other) }
  claim (old state).sessions.row(id) is some(was)
    and state.sessions.row(id) is some(is_now)
    and is_now.status is :canceled
    and is_same_request(was, is_now)
    and is_now.bumps == was.bumps

  freed = state.session(id).slot()
  set_status(edit state, id, :canceled)
  if freed is some(slot) { offer(edit state, slot, now) }
}

// Records or corrects an outage, or withdraws it if `outage` is none. No booking is moved.
pub fn set_outage(edit state: State, id: Str, outage: Outage?, now: Int) {
  claim state.policy == old state.policy
  claim if use_adds_up(old state) { use_adds_up(state) }
  claim if has_no_overlap(old state) { has_no_overlap(state) }
  claim every other: Text { is_unmoved(old state, state, other) }
  claim if counts_outages(old state) { counts_outages(state) }

  earlier = state.outages.get(id)
  if outage is some(row) { state.outages.put(id, row) } else { state.outages.remove(id) }

  // Only the bookings that overlap the outage, as it was or as it is, can be miscounted now.
  prove every other: Text {
    if is_counted(old state, other)
        and not is_hit(state, other, earlier)
        and not is_hit(state, other, outage) {
      is_counted(state, other)
    }
  }

  if outage is some(row) { recount_lost(edit state, row.span, now) }
  if earlier is some(row) {
    recount_lost(edit state, row.span, now)
    offer(edit state, row.span, now)
  }
}

spec fn is_hit(state: State, id: Text, outage: Outage?) -> Bool {
  outage is some(row) and is_in(state, id, row.span)
}

spec fn is_in(state: State, id: Text, range: Span) -> Bool {
  slot_of(state, id) is some(slot) and slot.overlaps(range)
}

spec fn is_unmoved(before: State, after: State, id: Text) -> Bool {
  was = before.sessions.row(id) else return after.sessions.row(id) is none
  is_now = after.sessions.row(id) else return false
  if was.status is :canceled { return is_now == was }
  is_same_request(was, is_now)
    and is_now.bumps == was.bumps
    and (is_now.status == was.status or (was.status is :waiting and is_now.status is :booked(_)))
}

fn recount_lost(edit state: State, range: Span, now: Int) {
  claim only_saves_sessions(old state, state)
  claim every id: Text {
    is_unmoved(old state, state, id) and slot_of(state, id) == slot_of(old state, id)
  }

  claim every id: Text {
    if is_counted(old state, id) or is_in(old state, id, range) { is_counted(state, id) }
  }

  bookings = state.bookings_in(range)
  for at, booking in bookings {
    invariant every id: Text {
      if is_counted(old state, id) { is_counted(state, id) }
    }

    invariant every done in bookings[..at] { is_counted(state, done.id) }
    invariant every id: Text {
      is_unmoved(old state, state, id) and slot_of(state, id) == slot_of(old state, id)
    }

    Booking { id, slot, session } = booking
    lost_minutes = minutes_lost(state, slot)
    if lost_minutes == state.session(id).lost_minutes { continue }
    save_session(edit state, id, Session { ..session, lost_minutes })
    notify(edit state, id, :outage(slot, lost_minutes), now)
  }
}

fn minutes_lost(state: State, slot: Span) -> Int {
  claim result == minutes_down(state.outages.contents(), slot.start, slot.end)

  spans.covered_minutes(slot, state.outages_in(slot))
}

// A new slot is never in an outage, so nothing of it is lost.
fn set_status(edit state: State, id: Str, status: Status) {
  save_session(edit state, id, Session { ..state.session(id), status, lost_minutes: 0 })
}

fn notify(edit state: State, id: Str, take event: Event, now: Int) {
  claim identical(state, State { ..old state, notices: state.notices })

  team = state.session(id).team
  state.notices.insert((team, state.notices.count_under(team) + 1), Notice {
    session: id,
    at: now,
    event,
  })
}

// Offers time that has just been freed to the requests that are waiting. Those that were just
// `bumped` search their whole windows. None of the others had room before, so any slot that one of
// them gets overlaps `freed`, and they only search the time near it.
fn offer(edit state: State, freed: Span, now: Int, bumped: [Text] = []) {
  claim only_saves_sessions(old state, state)
  claim if has_no_overlap(old state) { has_no_overlap(state) }
  claim every id: Text { is_kept_or_booked(old state, state, id) }
  claim if counts_outages(old state) { counts_outages(state) } by {
    still_counted(old state, state)
  }

  claim every id: Text {
    if slot_of(state, id) is some(slot) and slot_of(old state, id) is none {
      is_unbooked(old state, slot)
    }
  }

  offers = find_offers(state, freed, now, bumped)
  for at, (id, slot) in offers {
    invariant every other: Text { is_kept_or_booked(old state, state, other) }
    invariant every other: Text {
      if slot_of(state, other) is some(given) and slot_of(old state, other) is none {
        any i in 0..at { offers[i].1 == given }
      }
    }

    prove is_unbooked(state, slot)
    set_status(edit state, id, :booked(slot))
    notify(edit state, id, :booked(slot), now)
  }
}

fn find_offers(state: State, freed: Span, now: Int, bumped: [Text]) -> List<(Text, Span)> {
  claim every (id, slot) in result {
    state.sessions.row(id)?.status == :waiting and is_unbooked(state, slot) and is_up(state, slot)
  }

  claim every j in 0..result.size {
    every i in 0..j { not result[i].1.overlaps(result[j].1) }
  }

  near = Span { start: freed.start - longest_session, end: freed.end + longest_session }
  searched = spans.hull(near, bumped.map(id => state.session(id).window))
  range = spans.between(max(searched.start, now + 1), searched.end) else return []
  free = free_time(state, range)
  bumped_ids = Set.of(bumped)

  var candidates = List<Candidate>()
  for row in state.sessions.all_by(it => it.last_start).from(range.start) {
    invariant every candidate in candidates { state.sessions.row(candidate.id)?.status == :waiting }

    Session { team, window: wanted, minutes, .. } = row.value()
    window = wanted.shared_with(if bumped_ids.has(row.key()) { range } else { near }) else continue
    if free.has_room(window, minutes) {
      candidates.push(Candidate { id: row.key(), team, window, minutes })
    }
  }

  // Ids sort in the order that the sessions were requested.
  candidates.sort_by(candidate => candidate.id[..])
  line_up(state, candidates, now).serve(free).map(((at, slot)) => (copy candidates[at].id, slot))
}

// A waiting request, and the part of its window that it searches.
data Candidate { id: Text, team: TeamId, window: Span, minutes: Length }

fn line_up(state: State, candidates: [Candidate], now: Int) -> WaitingList {
  var wishes = List<Wish>(), institutions = Map<Text, Size>(), teams = Map<TeamId, Size>()
  for Candidate { team, window, minutes, .. } in candidates {
    wishes.push(Wish {
      institution: number_of(edit institutions, team.institution),
      team: number_of(edit teams, team),
      window,
      minutes,
    })
  }

  WaitingList {
    wishes,
    institutions: institutions.keys().map(name => institution_standing(state, name, now)),
    teams: teams.keys().map(team => team_standing(state, team, now)),
  }
}

// Numbers keys from 0, in the order that they're first seen.
fn number_of<K: Key + Copy + Owned>(edit numbers: Map<K, Size>, key: K) -> Size {
  if numbers.get(key) is some(number) { return number }
  numbers[key] = numbers.size
  numbers.size - 1
}

fn free_time(state: State, range: Span) -> FreeTime {
  claim every slot: Span {
    if result.is_free(slot) { is_unbooked(state, slot) and is_up(state, slot) }
  }

  FreeTime(range, state.bookings_in(range).map(booking => booking.slot) + state.outages_in(range))
}
