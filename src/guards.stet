// What each rule in state/rules.stet tests. Every rule is a method of `Change` that says whether it
// holds. They don't call the scheduler, so that a slip there can't be in its check too.
import server/saved_state { Tx }
import ./displacement { Contest }
import ./fairness { Standing }
import ./policy { Policy }
import ./roles { founder_role, operator_role }
import ./spans { Span, day }
import ./state {
  Booking, Displacement, LateCancellation, Notice, Outage, Session, State, TeamId, make_up_period,
}
import ./times { minute_of }
import ./usage { full_weight, institution_standing, team_standing }

// All that a rule may go by. Both times are minutes.
pub data Change {
  before: read State,
  after: read State,
  user: Text,
  role: Int,
  sets_roles: Bool,  // whether it gives any account a role
  now: Int,          // the present
  clock: Int,        // what the clock shows, which may be earlier
}

pub fn Change.new(before: State, after: State, tx: Tx) -> Change {
  from before, after

  Change {
    before,
    after,
    user: tx.user_id,
    role: tx.role,
    sets_roles: not tx.members.new_roles().is_empty(),
    now: before.present_minute(tx.now),
    clock: minute_of(tx.now),
  }
}

// The slot that a change took from a session, other than by canceling it.
fn lost_slot(was: Session?, is_now: Session?) -> Span? {
  slot = try (try was).slot()
  if is_now?.status == :booked(slot) or is_now?.status == :canceled { none } else { slot }
}

// The slots that a session went from and to, if it was moved without a bump.
fn move_of(was: Session?, is_now: Session?) -> (Span, Span)? {
  (from, to) = (try lost_slot(was, is_now), try is_now?.slot())
  if is_now?.bumps == was?.bumps { (from, to) } else { none }
}

// The slot that a session lost in any other way, which has to pass all the rules on bumps.
fn bumped_from(was: Session?, is_now: Session?) -> Span? {
  if move_of(was, is_now) is none { lost_slot(was, is_now) } else { none }
}

// ## Who may change what

fn Change.is_by_operator(self) -> Bool { @role >= operator_role }

pub fn Change.only_founders_set_roles(self) -> Bool { @role >= founder_role or not @sets_roles }

pub fn Change.only_operators_set_policy(self) -> Bool {
  @is_by_operator() or @after.policy == @before.policy
}

pub fn Change.only_operators_set_outages(self) -> Bool {
  @after.outages.all_changes(@before.outages, (_, _, _) => @is_by_operator())
}

pub fn Change.only_operators_set_institutions(self) -> Bool {
  @after.institutions.all_changes(@before.institutions, (_, _, _) => @is_by_operator())
    and @after.managers.all_changes(@before.managers, (_, _, _) => @is_by_operator())
}

pub fn Change.only_managers_set_teams(self) -> Bool {
  @is_by_operator()
    or (@after.teams.all_changes(@before.teams, (team, _, _) => {
      @before.managers.has((team.institution, @user))
    })
      and @after.researchers.all_changes(@before.researchers, ((team, _), _, _) => {
        @before.managers.has((team.institution, @user))
      }))
}

// The rules on who acts for a team, and on how it loses a booking, all rest on this one.
pub fn Change.keeps_teams(self) -> Bool {
  @after.sessions.all_changes(@before.sessions, (_, was, is_now) => {
    if was is some(earlier) and is_now is some(session) {
      session.team == earlier.team
    } else {
      true
    }
  })
}

pub fn Change.only_researchers_ask(self) -> Bool {
  @after.sessions.all_changes(@before.sessions, (_, was, is_now) => {
    session = is_now else return true
    not asks_anew(was, session) or @before.researchers.has((session.team, @user))
  })
}

// Changing a request, or bringing back one that was canceled, is asking too.
fn asks_anew(was: Session?, is_now: Session) -> Bool {
  earlier = was else return true
  is_now.minutes != earlier.minutes
    or is_now.window != earlier.window
    or (earlier.status is :canceled and is_now.status is not :canceled)
}

pub fn Change.only_researchers_cancel(self) -> Bool {
  @after.sessions.all_changes(@before.sessions, (_, was, changed) => {
    session = changed else return false
    session.status is not :canceled
      or @before.researchers.has((session.team, @user))
      or differs_only_in_charge(was, session)
  })
}

// An operator's outage may change a charge, and the rule on lost minutes says to what.
fn differs_only_in_charge(was: Session?, is_now: Session) -> Bool {
  earlier = was else return false
  earlier.canceled_late is not none
    and is_now.canceled_late == earlier.canceled_late
    and is_now == Session { ..earlier, charged_minutes: is_now.charged_minutes }
}

// ## Bookings

pub fn Change.keeps_bookings_apart(self) -> Bool {
  @after.sessions.all_new_values(
    @before.sessions,
    session => session.slot(),
    slot => {
      if slot is some(span) { is_alone(@after, span) } else { true }
    },
  )
}

// Whether no other booking starts during this one, and the one before it has ended.
fn is_alone(state: State, slot: Span) -> Bool {
  starts_inside = state.sessions.all_by(it => it.start).from(slot.start).before(slot.end).count()
  previous = state.sessions.all_by(it => it.start).before(slot.start).reversed().limit(1).values()
  starts_inside == 1
    and previous.all(session => session.slot() is some(span) and span.end <= slot.start)
}

pub fn Change.avoids_outages(self) -> Bool {
  @after.sessions.all_new_values(
    @before.sessions,
    session => session.slot(),
    slot => {
      if slot is some(span) { @after.outages_in(span).is_empty() } else { true }
    },
  )
}

pub fn Change.spares_protected(self) -> Bool {
  protected_until = @now + @before.policy.protected_hours * 60
  @after.sessions.all_changes(@before.sessions, (_, was, is_now) => {
    if lost_slot(was, is_now) is some(slot) { slot.start > protected_until } else { true }
  })
}

// Otherwise a team could erase its use, by canceling a session that it has had.
pub fn Change.keeps_begun(self) -> Bool {
  @after.sessions.all_changes(@before.sessions, (_, was, is_now) => {
    slot = was?.slot() else return true
    slot.start > @now or is_now?.status == :booked(slot)
  })
}

// What had begun or expired by the last change stays so. This goes by the clock itself, and not by
// `State.present`, so that it checks that too.
pub fn Change.reopens_nothing(self) -> Bool {
  last = minute_of(@before.changed_at else return true)
  last - @clock > day or @after.sessions.all_changes(@before.sessions, (_, was, is_now) => {
    earlier = was else return true
    earlier.is_open(last)
      or (is_now is some(session)
        and session.status == earlier.status
        and not session.is_open(last))
  })
}

// ## Cancellations

// Canceling a booking inside the protected period costs half of its use, unless the service gave it
// that slot less than the warning ago. Nothing else is charged, and no later change makes a
// cancellation late, or free.
pub fn Change.charges_late_cancellations(self) -> Bool {
  protected_until = @now + @before.policy.protected_hours * 60
  @after.sessions.all_changes(@before.sessions, (_, was, is_now) => {
    session = is_now else return true
    if session.status is :canceled
        and was is some(earlier)
        and earlier.status is :booked(slot)
        and slot.start <= protected_until
        and not is_declined(@before.policy, earlier, @now) {
      session.canceled_late
        == LateCancellation { slot, first_charge: (earlier.minutes - earlier.lost_minutes) / 2 }
    } else {
      session.canceled_late == was?.canceled_late
    }
  })
}

fn is_declined(policy: Policy, session: Session, now: Int) -> Bool {
  session.given_at is some(given) and given > now - policy.warning_hours * 60
}

pub fn Change.tells_of_cancellations(self) -> Bool {
  @after.sessions.all_changes(@before.sessions, (id, was, is_now) => {
    (earlier, session) = (was else return true, is_now else return true)
    if session.status is not :canceled or earlier.status is :canceled { return true }
    due = Notice { session: id, at: @now, event: :canceled(@user, earlier.slot()) }
    last = (session.team, @before.notices.count_under(session.team))
    @after.notices.all().under(session.team).after(last).values().has(due)
  })
}

// ## Moves

// Other rules keep a move out of the protected period, and its new slot free, whole and in time.
pub fn Change.only_moves_out_of_outages(self) -> Bool {
  @after.sessions.all_changes(@before.sessions, (_, was, is_now) => {
    (from, _) = move_of(was, is_now) else return true
    @is_by_operator()
      and not @after.outages_in(from).is_empty()
      and is_now?.minutes == was?.minutes
      and is_now?.window == was?.window
  })
}

pub fn Change.only_moves_without_make_ups(self) -> Bool {
  @after.sessions.all_changes(@before.sessions, (id, was, is_now) => {
    move_of(was, is_now) is none or @before.live_make_ups(id, @now).is_empty()
  })
}

pub fn Change.tells_of_moves(self) -> Bool {
  @after.sessions.all_changes(@before.sessions, (id, was, is_now) => {
    (team, (from, to)) = (was?.team else return true, move_of(was, is_now) else return true)
    added = @after.notices
      .all_with_key(it => it.moved_session, id)
      .under(team)
      .after((team, @before.notices.count_under(team)))
    added.values() == [Notice { session: id, at: @now, event: :moved(from, to) }]
  })
}

// ## Bumps

pub fn Change.spares_make_ups(self) -> Bool {
  @after.sessions.all_changes(@before.sessions, (_, was, is_now) => {
    was?.makes_up is none or bumped_from(was, is_now) is none
  })
}

pub fn Change.counts_bumps(self) -> Bool {
  @after.sessions.all_changes(@before.sessions, (_, was, is_now) => {
    (earlier, bumps) = (was?.bumps else 0, is_now?.bumps else 0)
    if bumped_from(was, is_now) is none {
      bumps == earlier
    } else {
      bumps == earlier + 1 <= @before.policy.max_bumps
    }
  })
}

// If the limit is 2 or more, one bump is for the request's own institution. The rest are for
// others.
pub fn Change.divides_bumps(self) -> Bool {
  own_part = if @before.policy.max_bumps >= 2 { 1 } else { 0 }
  @after.sessions.all_changes(@before.sessions, (_, was, is_now) => {
    session = is_now else return true
    stays_within(was?.internal_bumps else 0, session.internal_bumps, own_part)
      and stays_within(
        was?.outside_bumps() else 0,
        session.outside_bumps(),
        @before.policy.max_bumps - own_part,
      )
  })
}

// A count may be over its part already, if the limit was lowered.
fn stays_within(was: Int, is_now: Int, part: Int) -> Bool { is_now == was or was < is_now <= part }

pub fn Change.tells_of_bumps(self) -> Bool {
  @after.notices.all_old_rows(@before.notices, _ => false)
    and @after.sessions.all_changes(@before.sessions, (id, _, session) => {
      @after.notices.count_by(it => it.bumped_session, id) == session?.bumps
    })
}

pub fn Change.only_bumps_by_margin(self) -> Bool {
  @after.sessions.all_changes(@before.sessions, (_, was, is_now) => {
    (holder, slot) = (was?.team else return true, bumped_from(was, is_now) else return true)
    newcomers(@before, @after, slot).any(winner => {
      is_won(
        contest_between(@before, winner, holder, @now),
        percent_needed(@before.policy, slot, @now),
      )
    })
  })
}

// The sessions that this change booked in some of the slot, and that had no booking before.
fn newcomers(before: State, after: State, slot: Span) -> List<Booking> {
  after.bookings_in(slot).filter(booking => before.sessions.get(booking.id)?.slot() is none)
}

// The standings before the change, where the winner's counts the time that it won, or all that it
// displaced if that's more.
fn contest_between(before: State, winner: Booking, holder: TeamId, now: Int) -> Contest {
  is_internal = winner.session.team.institution == holder.institution
  displaced = before.bookings_in(winner.slot).sum(booking => booking.session.counted_minutes())
  var challenger = standing_of(before, winner.session.team, is_internal, now)
  challenger.use += max(winner.session.minutes, displaced) * full_weight
  Contest { is_internal, challenger, holder: standing_of(before, holder, is_internal, now) }
}

fn standing_of(state: State, team: TeamId, is_internal: Bool, now: Int) -> Standing {
  if is_internal {
    team_standing(state, team, now)
  } else {
    institution_standing(state, team.institution, now)
  }
}

fn percent_needed(policy: Policy, slot: Span, now: Int) -> Int {
  (near, far) = (policy.near_advantage_percent, policy.far_advantage_percent)
  far + (near - far) * policy.protected_hours * 60 / max(slot.start - now, 1)
}

fn is_won(sides: Contest, percent: Int) -> Bool {
  i128(sides.holder.use) * sides.challenger.shares * 100
    >= i128(sides.challenger.use) * sides.holder.shares * percent
}

pub fn Change.gives_true_reasons(self) -> Bool {
  @after.notices.all_changes(@before.notices, ((team, _), _, added) => {
    notice = added else return true
    :bumped(bump) = notice.event else return true
    was = @before.sessions.get(notice.session)
    was?.team == team
      and bumped_from(was, @after.sessions.get(notice.session)) == bump.from
      and newcomers(@before, @after, bump.from)
        .any(winner => is_explained(@before, bump, winner, team, @now))
  })
}

// The notice may give less use for the holder, since it leaves out the other bookings that were
// lost.
fn is_explained(
  before: State,
  bump: Displacement,
  winner: Booking,
  holder: TeamId,
  now: Int,
) -> Bool {
  (told, real) = (bump.reason.contest, contest_between(before, winner, holder, now))
  bump.by == winner.session.team
    and told.is_internal == real.is_internal
    and told.challenger == real.challenger
    and told.holder.shares == real.holder.shares
    and told.holder.use <= real.holder.use
    and bump.reason.needed == percent_needed(before.policy, bump.from, now)
    and is_won(told, bump.reason.needed)
}

pub fn Change.counts_bumps_by_side(self) -> Bool {
  @after.notices.all_changes(@before.notices, ((team, _), _, added) => {
    notice = added else return true
    :bumped(bump) = notice.event else return true
    (was, is_now) = (@before.sessions.get(notice.session), @after.sessions.get(notice.session))
    (is_now?.internal_bumps != was?.internal_bumps) == (bump.by.institution == team.institution)
  })
}

pub fn Change.only_researchers_displace(self) -> Bool {
  @after.notices.all_changes(@before.notices, (_, _, notice) => {
    if notice?.event is some(:bumped(bump)) {
      @before.researchers.has((bump.by, @user))
    } else {
      true
    }
  })
}

// ## Make-ups

pub fn Change.only_adds_valid_make_ups(self) -> Bool {
  @after.sessions.all_changes(@before.sessions, (_, was, is_now) => {
    session = is_now else return true
    id = session.makes_up else return true
    if was?.makes_up == id and not asks_anew(was, session) { return true }
    lost = @before.sessions.get(id) else return false
    was is none
      and lost.team == session.team
      and lost.slot() is some(slot)
      and is_in_make_up_period(@before, slot, session.window.end)
  })
}

fn is_in_make_up_period(state: State, lost: Span, finish_by: Int) -> Bool {
  delay = spans.between(lost.end, finish_by) else return true
  delay.minutes() <= make_up_period
    or spans.gaps(delay, state.outages_in(delay)).sum(gap => gap.minutes()) <= make_up_period
}

pub fn Change.keeps_make_ups_covered(self) -> Bool {
  @after.sessions.all_changes(@before.sessions, (id, was, is_now) => {
    if has_lost_less(@before, @after, id) and not has_lost_enough(@after, id, @now) { return false }
    lost = is_now?.makes_up else return true
    was?.is_live(@now) == true or has_lost_enough(@after, lost, @now)
  })
}

pub fn Change.only_ends_unowed_make_ups(self) -> Bool {
  @after.sessions.all_changes(@before.sessions, (id, was, is_now) => {
    (lost, session) = (was?.makes_up else return true, is_now else return true)
    session.makes_up is not none
      or (has_lost_less(@before, @after, lost)
        and @after.notices.all_with_key(it => it.ended_make_up, id).under(session.team).count()
          == 1)
  })
}

fn lost_minutes(state: State, id: Str) -> Int { state.sessions.get(id)?.lost_minutes else 0 }

fn has_lost_less(before: State, after: State, id: Str) -> Bool {
  lost_minutes(after, id) < lost_minutes(before, id)
}

fn has_lost_enough(state: State, id: Str, now: Int) -> Bool {
  state.live_make_ups(id, now).sum(make_up => make_up.minutes) <= lost_minutes(state, id)
}

// ## Warning

// Nobody is moved to a time without the warning, or booked there by anyone but their own team.
pub fn Change.gives_warning(self) -> Bool {
  @after.sessions.all_changes(@before.sessions, (_, was, is_now) => {
    session = is_now else return true
    slot = session.slot() else return true
    was?.slot() == slot
      or has_warning(@after.policy, slot, @now)
      or (was?.slot() is none and @before.researchers.has((session.team, @user)))
  })
}

fn has_warning(policy: Policy, slot: Span, now: Int) -> Bool {
  slot.start > now and slot.start >= now + policy.warning_hours * 60
}

// A new slot is dated, unless the team took it by itself. The date then stays while the slot does.
pub fn Change.dates_given_slots(self) -> Bool {
  @after.sessions.all_changes(@before.sessions, (_, was, is_now) => {
    session = is_now else return true
    slot = session.slot() else return true
    if was?.slot() == slot { return session.given_at == was?.given_at }
    if session.given_at is some(given) { return given == @now }
    was?.slot() is none and @before.researchers.has((session.team, @user))
  })
}

// `gives_warning` and `dates_given_slots` can't tell a retry from a booking that the team's own
// cancellation set off.
pub fn Change.warns_and_dates_offers(self) -> Bool {
  @after.notices.all_changes(@before.notices, (_, _, added) => {
    notice = added else return true
    :booked(slot) = notice.event else return true
    has_warning(@after.policy, slot, @now) and @after.sessions.get(notice.session)?.given_at == @now
  })
}

// ## Use

// Either a session or an outage may be what changed.
pub fn Change.leaves_out_lost_minutes(self) -> Bool {
  @after.sessions.all_changes(@before.sessions, (_, _, changed) => {
    if changed is some(session) { counts_working_minutes(@after, session) } else { true }
  })
    and @after.outages.all_changes(@before.outages, (_, was, is_now) => {
      is_counted_rightly(@after, was) and is_counted_rightly(@after, is_now)
    })
}

fn is_counted_rightly(state: State, outage: Outage?) -> Bool {
  span = outage?.span else return true
  state.bookings_in(span).all(booking => counts_working_minutes(state, booking.session))
    and state.canceled_late_in(span).all(id => counts_working_minutes(state, state.session(id)))
}

fn counts_working_minutes(state: State, session: Session) -> Bool {
  if session.canceled_late is some(late) {
    // These may overlap by the thousand, so going minute by minute would be too slow.
    down = spans.covered_minutes(late.slot, state.outages_in(late.slot))
    return session.counted_minutes() == min(late.first_charge, (session.minutes - down) / 2)
  }

  slot = session.slot() else return session.counted_minutes() == 0
  outages = state.outages_in(slot)
  var working = 0
  for minute in slot.start..slot.end {
    if not outages.any(outage => outage.start <= minute < outage.end) { working += 1 }
  }

  session.counted_minutes() == working
}

pub fn Change.team_use_adds_up(self) -> Bool {
  @after.sessions.totals_match(
    @before.sessions,
    key: session => (session.team, session.counted_day()),
    amount: session => session.counted_minutes(),
    totals: @after.team_minutes,
    totals_before: @before.team_minutes,
    total: minutes => minutes,
  )
}

pub fn Change.institution_use_adds_up(self) -> Bool {
  @after.sessions.totals_match(
    @before.sessions,
    key: session => (session.team.institution, session.counted_day()),
    amount: session => session.counted_minutes(),
    totals: @after.institution_minutes,
    totals_before: @before.institution_minutes,
    total: minutes => minutes,
  )
}

// ## Quotas

pub fn Change.limits_institutions(self) -> Bool { @after.institutions.size() <= 100 }

pub fn Change.limits_teams(self) -> Bool {
  @after.teams.all_changes(@before.teams, (team, _, _) => {
    @after.teams.count_by(it => it.institution, team.institution) <= 200
  })
}

pub fn Change.limits_researchers(self) -> Bool {
  @after.researchers.all_changes(@before.researchers, ((team, _), _, _) => {
    @after.researchers.count_under(team) <= 1_000
  })
}

// This and the next are for whole institutions, since splitting a team would double a team's quota.
pub fn Change.limits_open_requests(self) -> Bool {
  @after.sessions.all_new_values(
    @before.sessions,
    session => session.team.institution,
    name => {
      @after.sessions.all_by(it => it.open_until).under(name).after((name, @now)).count() <= 1_000
    },
  )
}

pub fn Change.limits_daily_requests(self) -> Bool {
  @after.sessions.all_new_values(
    @before.sessions,
    session => session.team.institution,
    name => {
      @after.sessions.count_by(it => it.day_requested, (name, @now.floor_div(day))) <= 2_000
    },
  )
}
