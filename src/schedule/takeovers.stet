// Puts the stored bookings and standings to displacement.stet, and carries out its plan.
part of schedule

data Victim { booking: Booking, reason: Reason }
data Takeover { slot: Span, victims: List<Victim> }

// Returns none unless there's a slot in the window whose bookings may all be displaced.
fn find_takeover(state: State, session: Session, window: Span, now: Int) -> Takeover? {
  claim if has_no_overlap(state) and result is some(found) {
    is_up(state, found.slot)
      and (every victim in found.victims {
        state.sessions.row(victim.booking.id) == victim.booking.session
          and victim.booking.session.status == :booked(victim.booking.slot)
          and victim.booking.slot.overlaps(found.slot)
          and may_be_bumped(state, victim.booking.session, session.team, now)
          and beats(
            state,
            session.team,
            judged_minutes(state, session, found.slot),
            victim.booking.session.team,
            victim.booking.slot,
            now,
          )
      })
      and every id: Text {
        if slot_of(state, id) is some(slot) and slot.overlaps(found.slot) {
          is_victim(found.victims, id)
        }
      }
  }

  bookings = state.bookings_in(window)
  challenge = challenge_by(state, session, window, bookings, now)
  prove if has_no_overlap(state) { challenge.is_in_order() }
  plan = try challenge.best_plan()
  spec judged = judged_minutes(state, session, plan.slot)
  prove if has_no_overlap(state) {
    judged == max(session.minutes, challenge.displaced(plan.slot))
  } by {
    bookings_add_up(state.sessions.contents(), bookings, challenge.held, plan.slot)
  }

  prove every at, held in challenge.held {
    if has_no_overlap(state) and held.slot.overlaps(plan.slot) {
      beats(state, session.team, judged, bookings[at].session.team, held.slot, now)
    }
  } by {
    displacement.alone_is_easier(challenge, plan.slot, held)
  }

  victims = plan.bumps.map(bump => Victim { booking: bookings[bump.booking], reason: bump.reason })
  prove every at, booking in bookings {
    if has_no_overlap(state) and booking.slot.overlaps(plan.slot) { is_victim(victims, booking.id) }
  } by {
    prove victims[at - plan.bumps[0].booking].booking == booking
  }

  Takeover { slot: plan.slot, victims }
}

fn challenge_by(
  state: State,
  session: Session,
  window: Span,
  bookings: [Booking],
  now: Int,
) -> Challenge {
  claim result.policy == state.policy
    and result.now == now
    and result.window == window
    and result.minutes == session.minutes
  claim every slot: Span {
    if window.contains(slot) and spans.is_clear(slot, result.outages) { is_up(state, slot) }
  }

  claim result.held.size == bookings.size
  claim every at, held in result.held {
    held.slot == bookings[at].slot
      and held.counted_minutes == bookings[at].session.counted_minutes()
      and held.bumps == bookings[at].session.bumps
      and held.internal_bumps == bookings[at].session.internal_bumps
      and held.is_make_up == (bookings[at].session.makes_up is not none)
  }

  claim every at, held in result.held {
    is_between(
      state,
      result.contests.get(held.contest),
      session.team,
      bookings[at].session.team,
      now,
    )
  }

  challenger = contender(state, session.team, now)
  var held = List<Held>(), contests = List<Contest>(), positions = Map<TeamId, Size>()
  for done, booking in bookings {
    invariant held.size == done

    invariant every at, each in held {
      is_between(state, contests.get(each.contest), session.team, bookings[at].session.team, now)
    }

    invariant every rival, position in positions {
      is_between(state, contests.get(position), session.team, rival, now)
    }

    // Another institution is one rival, whichever of its teams holds the booking.
    holder = booking.session.team
    rival = if holder.institution == session.team.institution {
      holder
    } else {
      TeamId { ..holder, name: "" }
    }

    if not positions.has(rival) {
      positions[rival] = contests.size
      contests.push(displacement.contest(challenger, contender(state, holder, now)))
    }

    held.push(Held {
      slot: booking.slot,
      counted_minutes: booking.session.counted_minutes(),
      bumps: booking.session.bumps,
      internal_bumps: booking.session.internal_bumps,
      contest: positions[rival],
      is_make_up: booking.session.makes_up is not none,
    })
  }

  outages = state.outages_in(window)
  Challenge { policy: state.policy, now, window, minutes: session.minutes, held, contests, outages }
}

fn contender(state: State, team: TeamId, now: Int) -> Contender {
  Contender {
    institution: team.institution,
    institution_standing: institution_standing(state, team.institution, now),
    team_standing: team_standing(state, team, now),
  }
}

fn displace_all(edit state: State, victims: [Victim], by: TeamId, now: Int) {
  claim only_saves_sessions(old state, state)
  claim every id: Text { is_displaced_if_listed(old state, state, victims, by, id) }
  claim if covers_make_ups(old state, now) and are_ordinary(victims) { covers_make_ups(state, now) }

  for at, victim in victims {
    invariant if covers_make_ups(old state, now) and are_ordinary(victims) {
      covers_make_ups(state, now)
    }

    invariant every id: Text {
      is_displaced_if_listed(old state, state, victims[..at], by, id)
    }

    displace(edit state, victim.booking, by, victim.reason, now)
  }
}

fn displace(edit state: State, booking: Booking, by: TeamId, reason: Reason, now: Int) {
  claim if covers_make_ups(old state, now) and booking.session.makes_up is none {
    covers_make_ups(state, now)
  } by {
    totals_fall(old state, state, now)
  }

  Booking { id, slot, session } = booking
  is_internal = by.institution == session.team.institution
  save_session(edit state, id, Session {
    ..without_slot(session),
    bumps: session.bumps + 1,
    internal_bumps: session.internal_bumps + if is_internal { 1 } else { 0 },
  })

  notify(edit state, id, :bumped(Displacement { from: slot, by, reason }), now)
  end_unowed_make_ups(edit state, id, now)
}
