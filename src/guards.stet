// The rules that every change has to pass, whichever route made it. A change that breaks one saves
// nothing. They don't call the scheduler, so that a slip there can't be in its check too.
import server/saved_state { Tx }
import ./displacement { Contest }
import ./fairness { Standing }
import ./policy { Policy }
import ./roles { founder_role, operator_role }
import ./spans { Span, day }
import ./state {
  Booking, Displacement, LateCancellation, Notice, Outage, Session, State, TeamId, make_up_period,
}
import ./times { minute_of }
import ./usage { full_weight, institution_standing, team_standing }

pub fn guard_authority(before: State, after: State, edit tx: Tx) {
  by_operator = tx.role >= operator_role
  tx.guard_rule(
    "only a founder appoints or dismisses operators",
    tx.role >= founder_role or tx.members.new_roles().is_empty(),
  )

  tx.guard_rule("only an operator changes the policy", by_operator or after.policy == before.policy)
  tx.guard_rule(
    "only an operator records outages",
    after.outages.all_changes(before.outages, (_, _, _) => by_operator),
  )

  tx.guard_rule(
    "only an operator changes an institution's shares or managers",
    after.institutions.all_changes(before.institutions, (_, _, _) => by_operator)
      and after.managers.all_changes(before.managers, (_, _, _) => by_operator),
  )

  tx.guard_rule(
    "only an operator or an institution's manager changes its teams",
    by_operator
      or (after.teams.all_changes(before.teams, (team, _, _) => {
        before.managers.has((team.institution, tx.user_id))
      })
        and after.researchers.all_changes(before.researchers, ((team, _), _, _) => {
          before.managers.has((team.institution, tx.user_id))
        })),
  )
}

// The rules on who acts for a team, and on how it loses a booking, all rest on this one.
pub fn keeps_teams(before: State, after: State) -> Bool {
  after.sessions.all_changes(before.sessions, (_, was, is_now) => {
    if was is some(earlier) and is_now is some(session) {
      session.team == earlier.team
    } else {
      true
    }
  })
}

pub fn only_researchers_ask(before: State, after: State, user: Str) -> Bool {
  after.sessions.all_changes(before.sessions, (_, was, is_now) => {
    session = is_now else return true
    not asks_anew(was, session) or before.researchers.has((session.team, user))
  })
}

// Changing a request, or bringing back one that was canceled, is asking too.
fn asks_anew(was: Session?, is_now: Session) -> Bool {
  earlier = was else return true
  is_now.minutes != earlier.minutes
    or is_now.window != earlier.window
    or (earlier.status is :canceled and is_now.status is not :canceled)
}

pub fn only_researchers_cancel(before: State, after: State, user: Str) -> Bool {
  after.sessions.all_changes(before.sessions, (_, was, changed) => {
    session = changed else return false
    session.status is not :canceled
      or before.researchers.has((session.team, user))
      or differs_only_in_charge(was, session)
  })
}

// An operator's outage may change a charge, and the rule on lost minutes says to what.
fn differs_only_in_charge(was: Session?, is_now: Session) -> Bool {
  earlier = was else return false
  earlier.canceled_late is not none
    and is_now.canceled_late == earlier.canceled_late
    and is_now == Session { ..earlier, charged_minutes: is_now.charged_minutes }
}

// Canceling a booking inside the protected period costs half of its use, unless the service gave it
// that slot less than the warning ago. Nothing else is charged, and no later change makes a
// cancellation late, or free.
pub fn charges_late_cancellations(before: State, after: State, now: Int) -> Bool {
  protected_until = now + before.policy.protected_hours * 60
  after.sessions.all_changes(before.sessions, (_, was, is_now) => {
    session = is_now else return true
    if session.status is :canceled
        and was is some(earlier)
        and earlier.status is :booked(slot)
        and slot.start <= protected_until
        and not is_declined(before.policy, earlier, now) {
      session.canceled_late
        == LateCancellation { slot, first_charge: (earlier.minutes - earlier.lost_minutes) / 2 }
    } else {
      session.canceled_late == was?.canceled_late
    }
  })
}

fn is_declined(policy: Policy, session: Session, now: Int) -> Bool {
  session.given_at is some(given) and given > now - policy.warning_hours * 60
}

// A new slot is dated, unless the team took it by itself. The date then stays while the slot does.
pub fn dates_given_slots(before: State, after: State, user: Str, now: Int) -> Bool {
  after.sessions.all_changes(before.sessions, (_, was, is_now) => {
    session = is_now else return true
    slot = session.slot() else return true
    if was?.slot() == slot { return session.given_at == was?.given_at }
    if session.given_at is some(given) { return given == now }
    was?.slot() is none and before.researchers.has((session.team, user))
  })
}

pub fn guard_bookings(before: State, after: State, edit tx: Tx) {
  tx.guard_rule(
    "no two bookings overlap",
    after.sessions.all_new_values(
      before.sessions,
      session => session.slot(),
      slot => {
        if slot is some(span) { is_alone(after, span) } else { true }
      },
    ),
  )

  // `gives_warning` and `dates_given_slots` can't tell a retry from a booking that the team's own
  // cancellation set off.
  now = before.present_minute(tx.now)
  tx.guard_rule(
    "the waiting list gives the set warning, and the time to decline",
    after.notices.all_changes(before.notices, (_, _, added) => {
      notice = added else return true
      :booked(slot) = notice.event else return true
      has_warning(after.policy, slot, now) and after.sessions.get(notice.session)?.given_at == now
    }),
  )
}

// Nobody is moved to a time without the warning, or booked there by anyone but their own team.
pub fn gives_warning(before: State, after: State, user: Str, now: Int) -> Bool {
  after.sessions.all_changes(before.sessions, (_, was, is_now) => {
    session = is_now else return true
    slot = session.slot() else return true
    was?.slot() == slot
      or has_warning(after.policy, slot, now)
      or (was?.slot() is none and before.researchers.has((session.team, user)))
  })
}

fn has_warning(policy: Policy, slot: Span, now: Int) -> Bool {
  slot.start > now and slot.start >= now + policy.warning_hours * 60
}

// Whether no other booking starts during this one, and the one before it has ended.
fn is_alone(state: State, slot: Span) -> Bool {
  starts_inside = state.sessions.all_by(it => it.start).from(slot.start).before(slot.end).count()
  previous = state.sessions.all_by(it => it.start).before(slot.start).reversed().limit(1).values()
  starts_inside == 1
    and previous.all(session => session.slot() is some(span) and span.end <= slot.start)
}

pub fn spares_protected(before: State, after: State, now: Int) -> Bool {
  protected_until = now + before.policy.protected_hours * 60
  after.sessions.all_changes(before.sessions, (_, was, is_now) => {
    if lost_slot(was, is_now) is some(slot) { slot.start > protected_until } else { true }
  })
}

pub fn spares_make_ups(before: State, after: State) -> Bool {
  after.sessions.all_changes(before.sessions, (_, was, is_now) => {
    was?.makes_up is none or bumped_from(was, is_now) is none
  })
}

// Otherwise a team could erase its use, by canceling a session that it has had.
pub fn keeps_begun(before: State, after: State, now: Int) -> Bool {
  after.sessions.all_changes(before.sessions, (_, was, is_now) => {
    slot = was?.slot() else return true
    slot.start > now or is_now?.status == :booked(slot)
  })
}

// What had begun or expired by the last change stays so. This goes by the clock itself, and not by
// `State.present`, so that it checks that too.
pub fn reopens_nothing(before: State, after: State, clock: Int) -> Bool {
  last = minute_of(before.changed_at else return true)
  last - clock > day or after.sessions.all_changes(before.sessions, (_, was, is_now) => {
    earlier = was else return true
    earlier.is_open(last)
      or (is_now is some(session)
        and session.status == earlier.status
        and not session.is_open(last))
  })
}

pub fn counts_bumps(before: State, after: State) -> Bool {
  after.sessions.all_changes(before.sessions, (_, was, is_now) => {
    (earlier, bumps) = (was?.bumps else 0, is_now?.bumps else 0)
    if bumped_from(was, is_now) is none {
      bumps == earlier
    } else {
      bumps == earlier + 1 <= before.policy.max_bumps
    }
  })
}

// If the limit is 2 or more, one bump is for the request's own institution. The rest are for
// others.
pub fn divides_bumps(before: State, after: State) -> Bool {
  own_part = if before.policy.max_bumps >= 2 { 1 } else { 0 }
  after.sessions.all_changes(before.sessions, (_, was, is_now) => {
    session = is_now else return true
    stays_within(was?.internal_bumps else 0, session.internal_bumps, own_part)
      and stays_within(
        was?.outside_bumps() else 0,
        session.outside_bumps(),
        before.policy.max_bumps - own_part,
      )
  })
}

// A count may be over its part already, if the limit was lowered.
fn stays_within(was: Int, is_now: Int, part: Int) -> Bool { is_now == was or was < is_now <= part }

pub fn guard_notices(before: State, after: State, edit tx: Tx) {
  tx.guard_rule(
    "a team is told of every bump",
    after.notices.all_old_rows(before.notices, _ => false)
      and after.sessions.all_changes(before.sessions, (id, _, session) => {
        after.notices.count_by(it => it.bumped_session, id) == session?.bumps
      }),
  )

  (user, now) = (copy tx.user_id, before.present_minute(tx.now))
  tx.guard_rule(
    "a team is told of every cancellation, and who made it",
    after.sessions.all_changes(before.sessions, (id, was, is_now) => {
      (earlier, session) = (was else return true, is_now else return true)
      if session.status is not :canceled or earlier.status is :canceled { return true }
      due = Notice { session: id, at: now, event: :canceled(user, earlier.slot()) }
      last = (session.team, before.notices.count_under(session.team))
      after.notices.all().under(session.team).after(last).values().has(due)
    }),
  )
}

// The slot that a change took from a session, other than by canceling it.
fn lost_slot(was: Session?, is_now: Session?) -> Span? {
  slot = try (try was).slot()
  if is_now?.status == :booked(slot) or is_now?.status == :canceled { none } else { slot }
}

// The slots that a session went from and to, if it was moved without a bump.
fn move_of(was: Session?, is_now: Session?) -> (Span, Span)? {
  (from, to) = (try lost_slot(was, is_now), try is_now?.slot())
  if is_now?.bumps == was?.bumps { (from, to) } else { none }
}

// The slot that a session lost in any other way, which has to pass all the rules on bumps.
fn bumped_from(was: Session?, is_now: Session?) -> Span? {
  if move_of(was, is_now) is none { lost_slot(was, is_now) } else { none }
}

// Other rules keep a move out of the protected period, and its new slot free, whole and in time.
pub fn guard_moves(before: State, after: State, edit tx: Tx) {
  by_operator = tx.role >= operator_role
  tx.guard_rule(
    "a move is counted as a bump, unless an operator's change takes it out of an outage",
    after.sessions.all_changes(before.sessions, (_, was, is_now) => {
      (from, _) = move_of(was, is_now) else return true
      by_operator
        and not after.outages_in(from).is_empty()
        and is_now?.minutes == was?.minutes
        and is_now?.window == was?.window
    }),
  )

  now = before.present_minute(tx.now)
  tx.guard_rule(
    "a booking that has a live make-up isn't moved",
    after.sessions.all_changes(before.sessions, (id, was, is_now) => {
      move_of(was, is_now) is none or before.live_make_ups(id, now).is_empty()
    }),
  )

  tx.guard_rule(
    "a team is told of every move",
    after.sessions.all_changes(before.sessions, (id, was, is_now) => {
      (team, (from, to)) = (was?.team else return true, move_of(was, is_now) else return true)
      added = after.notices
        .all_with_key(it => it.moved_session, id)
        .under(team)
        .after((team, before.notices.count_under(team)))
      added.values() == [Notice { session: id, at: now, event: :moved(from, to) }]
    }),
  )
}

pub fn guard_make_ups(before: State, after: State, edit tx: Tx) {
  now = before.present_minute(tx.now)
  tx.guard_rule(
    "a make-up is a new request, by the team that lost the time, and ends within 30 days of that",
    after.sessions.all_changes(before.sessions, (_, was, is_now) => {
      session = is_now else return true
      id = session.makes_up else return true
      if was?.makes_up == id and not asks_anew(was, session) { return true }
      lost = before.sessions.get(id) else return false
      was is none
        and lost.team == session.team
        and lost.slot() is some(slot)
        and is_in_make_up_period(before, slot, session.window.end)
    }),
  )

  tx.guard_rule(
    "a session's live make-ups add up to no more than it lost",
    after.sessions.all_changes(before.sessions, (id, was, is_now) => {
      if has_lost_less(before, after, id) and not has_lost_enough(after, id, now) { return false }
      lost = is_now?.makes_up else return true
      was?.is_live(now) == true or has_lost_enough(after, lost, now)
    }),
  )

  tx.guard_rule(
    "a make-up only ends when its session's lost minutes fall, and its team is told",
    after.sessions.all_changes(before.sessions, (id, was, is_now) => {
      (lost, session) = (was?.makes_up else return true, is_now else return true)
      session.makes_up is not none
        or (has_lost_less(before, after, lost)
          and after.notices.all_with_key(it => it.ended_make_up, id).under(session.team).count()
            == 1)
    }),
  )
}

fn is_in_make_up_period(state: State, lost: Span, finish_by: Int) -> Bool {
  delay = spans.between(lost.end, finish_by) else return true
  delay.minutes() <= make_up_period
    or spans.gaps(delay, state.outages_in(delay)).sum(gap => gap.minutes()) <= make_up_period
}

fn lost_minutes(state: State, id: Str) -> Int { state.sessions.get(id)?.lost_minutes else 0 }

fn has_lost_less(before: State, after: State, id: Str) -> Bool {
  lost_minutes(after, id) < lost_minutes(before, id)
}

fn has_lost_enough(state: State, id: Str, now: Int) -> Bool {
  state.live_make_ups(id, now).sum(make_up => make_up.minutes) <= lost_minutes(state, id)
}

pub fn guard_contests(before: State, after: State, edit tx: Tx) {
  now = before.present_minute(tx.now)
  tx.guard_rule(
    "a booking is only lost to a group that's worse served, by the margin",
    after.sessions.all_changes(before.sessions, (_, was, is_now) => {
      (holder, slot) = (was?.team else return true, bumped_from(was, is_now) else return true)
      newcomers(before, after, slot).any(winner => {
        is_won(
          contest_between(before, winner, holder, now),
          percent_needed(before.policy, slot, now),
        )
      })
    }),
  )

  tx.guard_rule(
    "the notice of a bump gives the true reason",
    after.notices.all_changes(before.notices, ((team, _), _, added) => {
      notice = added else return true
      :bumped(bump) = notice.event else return true
      was = before.sessions.get(notice.session)
      was?.team == team
        and bumped_from(was, after.sessions.get(notice.session)) == bump.from
        and newcomers(before, after, bump.from)
          .any(winner => is_explained(before, bump, winner, team, now))
    }),
  )

  tx.guard_rule(
    "a bump comes out of the part of the side that made it",
    after.notices.all_changes(before.notices, ((team, _), _, added) => {
      notice = added else return true
      :bumped(bump) = notice.event else return true
      (was, is_now) = (before.sessions.get(notice.session), after.sessions.get(notice.session))
      (is_now?.internal_bumps != was?.internal_bumps) == (bump.by.institution == team.institution)
    }),
  )

  tx.guard_rule(
    "only a team's researchers displace others in its name",
    after.notices.all_changes(before.notices, (_, _, notice) => {
      if notice?.event is some(:bumped(bump)) {
        before.researchers.has((bump.by, tx.user_id))
      } else {
        true
      }
    }),
  )
}

// The sessions that this change booked in some of the slot, and that had no booking before.
fn newcomers(before: State, after: State, slot: Span) -> List<Booking> {
  after.bookings_in(slot).filter(booking => before.sessions.get(booking.id)?.slot() is none)
}

// The standings before the change, where the winner's counts the time that it won, or all that it
// displaced if that's more.
fn contest_between(before: State, winner: Booking, holder: TeamId, now: Int) -> Contest {
  is_internal = winner.session.team.institution == holder.institution
  displaced = before.bookings_in(winner.slot).sum(booking => booking.session.counted_minutes())
  var challenger = standing_of(before, winner.session.team, is_internal, now)
  challenger.use += max(winner.session.minutes, displaced) * full_weight
  Contest { is_internal, challenger, holder: standing_of(before, holder, is_internal, now) }
}

fn standing_of(state: State, team: TeamId, is_internal: Bool, now: Int) -> Standing {
  if is_internal {
    team_standing(state, team, now)
  } else {
    institution_standing(state, team.institution, now)
  }
}

fn percent_needed(policy: Policy, slot: Span, now: Int) -> Int {
  (near, far) = (policy.near_advantage_percent, policy.far_advantage_percent)
  far + (near - far) * policy.protected_hours * 60 / max(slot.start - now, 1)
}

fn is_won(sides: Contest, percent: Int) -> Bool {
  i128(sides.holder.use) * sides.challenger.shares * 100
    >= i128(sides.challenger.use) * sides.holder.shares * percent
}

// The notice may give less use for the holder, since it leaves out the other bookings that were
// lost.
fn is_explained(
  before: State,
  bump: Displacement,
  winner: Booking,
  holder: TeamId,
  now: Int,
) -> Bool {
  (told, real) = (bump.reason.contest, contest_between(before, winner, holder, now))
  bump.by == winner.session.team
    and told.is_internal == real.is_internal
    and told.challenger == real.challenger
    and told.holder.shares == real.holder.shares
    and told.holder.use <= real.holder.use
    and bump.reason.needed == percent_needed(before.policy, bump.from, now)
    and is_won(told, bump.reason.needed)
}

pub fn guard_outages(before: State, after: State, edit tx: Tx) {
  // Either a session or an outage may be what changed.
  tx.guard_rule(
    "minutes lost to outages don't count as use",
    after.sessions.all_changes(before.sessions, (_, _, changed) => {
      if changed is some(session) { counts_working_minutes(after, session) } else { true }
    })
      and after.outages.all_changes(before.outages, (_, was, is_now) => {
        is_counted_rightly(after, was) and is_counted_rightly(after, is_now)
      }),
  )

  tx.guard_rule(
    "nothing new is booked in an outage",
    after.sessions.all_new_values(
      before.sessions,
      session => session.slot(),
      slot => {
        if slot is some(span) { after.outages_in(span).is_empty() } else { true }
      },
    ),
  )
}

fn is_counted_rightly(state: State, outage: Outage?) -> Bool {
  span = outage?.span else return true
  state.bookings_in(span).all(booking => counts_working_minutes(state, booking.session))
    and state.canceled_late_in(span).all(id => counts_working_minutes(state, state.session(id)))
}

fn counts_working_minutes(state: State, session: Session) -> Bool {
  if session.canceled_late is some(late) {
    // These may overlap by the thousand, so going minute by minute would be too slow.
    down = spans.covered_minutes(late.slot, state.outages_in(late.slot))
    return session.counted_minutes() == min(late.first_charge, (session.minutes - down) / 2)
  }

  slot = session.slot() else return session.counted_minutes() == 0
  outages = state.outages_in(slot)
  var working = 0
  for minute in slot.start..slot.end {
    if not outages.any(outage => outage.start <= minute < outage.end) { working += 1 }
  }

  session.counted_minutes() == working
}

pub fn guard_use(before: State, after: State, edit tx: Tx) {
  tx.guard_rule(
    "a team's use adds up",
    after.sessions.totals_match(
      before.sessions,
      key: session => (session.team, session.counted_day()),
      amount: session => session.counted_minutes(),
      totals: after.team_minutes,
      totals_before: before.team_minutes,
      total: minutes => minutes,
    ),
  )

  tx.guard_rule(
    "an institution's use adds up",
    after.sessions.totals_match(
      before.sessions,
      key: session => (session.team.institution, session.counted_day()),
      amount: session => session.counted_minutes(),
      totals: after.institution_minutes,
      totals_before: before.institution_minutes,
      total: minutes => minutes,
    ),
  )
}

// A request may run into these, so each has a message, which is sent with 409.
pub fn guard_quotas(before: State, after: State, edit tx: Tx) {
  tx.guard_rule(
    "there are at most 100 institutions",
    after.institutions.size() <= 100,
    message: "There are too many institutions.",
  )

  tx.guard_rule(
    "an institution has at most 200 teams",
    after.teams.all_changes(before.teams, (team, _, _) => {
      after.teams.count_by(it => it.institution, team.institution) <= 200
    }),
    message: "The institution has too many teams.",
  )

  tx.guard_rule(
    "a team has at most 1,000 researchers",
    after.researchers.all_changes(before.researchers, ((team, _), _, _) => {
      after.researchers.count_under(team) <= 1_000
    }),
    message: "The team has too many researchers.",
  )

  // These are for whole institutions, since splitting a team would double a team's quota.
  now = before.present_minute(tx.now)
  tx.guard_rule(
    "an institution has at most 1,000 open requests",
    after.sessions.all_new_values(
      before.sessions,
      session => session.team.institution,
      name => {
        after.sessions.all_by(it => it.open_until).under(name).after((name, now)).count() <= 1_000
      },
    ),
    message: "The institution has too many sessions that are waiting or still to come.",
  )

  tx.guard_rule(
    "an institution makes at most 2,000 requests a day",
    after.sessions.all_new_values(
      before.sessions,
      session => session.team.institution,
      name => {
        after.sessions.count_by(it => it.day_requested, (name, now.floor_div(day))) <= 2_000
      },
    ),
    message: "The institution has made too many requests today.",
  )
}
