// When a booking may be displaced, and what its team is told.
part of guards

pub fn Change.spares_make_ups(self) -> Bool {
  @after.sessions.all_changes(@before.sessions, (_, was, is_now) => {
    was?.makes_up is none or bumped_from(was, is_now) is none
  })
}

pub fn Change.counts_bumps(self) -> Bool {
  @after.sessions.all_changes(@before.sessions, (_, was, is_now) => {
    (earlier, bumps) = (was?.bumps else 0, is_now?.bumps else 0)
    if bumped_from(was, is_now) is none {
      bumps == earlier
    } else {
      bumps == earlier + 1 <= @before.policy.max_bumps
    }
  })
}

// If the limit is 2 or more, one bump is for the request's own institution. The rest are for
// others.
pub fn Change.divides_bumps(self) -> Bool {
  own_part = if @before.policy.max_bumps >= 2 { 1 } else { 0 }
  @after.sessions.all_changes(@before.sessions, (_, was, is_now) => {
    session = is_now else return true
    stays_within(was?.internal_bumps else 0, session.internal_bumps, own_part)
      and stays_within(
        was?.outside_bumps() else 0,
        session.outside_bumps(),
        @before.policy.max_bumps - own_part,
      )
  })
}

// A count may be over its part already, if the limit was lowered.
fn stays_within(was: Int, is_now: Int, part: Int) -> Bool { is_now == was or was < is_now <= part }

pub fn Change.tells_of_bumps(self) -> Bool {
  @after.notices.all_old_rows(@before.notices, _ => false)
    and @after.sessions.all_changes(@before.sessions, (id, _, session) => {
      @after.notices.count_by(it => it.bumped_session, id) == session?.bumps
    })
}

pub fn Change.only_bumps_by_margin(self) -> Bool {
  @after.sessions.all_changes(@before.sessions, (_, was, is_now) => {
    (holder, slot) = (was?.team else return true, bumped_from(was, is_now) else return true)
    newcomers(@before, @after, slot).any(winner => {
      is_won(
        contest_between(@before, winner, holder, @now),
        percent_needed(@before.policy, slot, @now),
      )
    })
  })
}

// The sessions that this change booked in some of the slot, and that had no booking before.
fn newcomers(before: State, after: State, slot: Span) -> List<Booking> {
  after.bookings_in(slot).filter(booking => before.sessions.get(booking.id)?.slot() is none)
}

// The standings before the change, where the winner's counts the time that it won, or all that it
// displaced if that's more.
fn contest_between(before: State, winner: Booking, holder: TeamId, now: Int) -> Contest {
  is_internal = winner.session.team.institution == holder.institution
  displaced = before.bookings_in(winner.slot).sum(booking => booking.session.counted_minutes())
  var challenger = standing_of(before, winner.session.team, is_internal, now)
  challenger.use += max(winner.session.minutes, displaced) * full_weight
  Contest { is_internal, challenger, holder: standing_of(before, holder, is_internal, now) }
}

fn standing_of(state: State, team: TeamId, is_internal: Bool, now: Int) -> Standing {
  if is_internal {
    team_standing(state, team, now)
  } else {
    institution_standing(state, team.institution, now)
  }
}

fn percent_needed(policy: Policy, slot: Span, now: Int) -> Int {
  (near, far) = (policy.near_advantage_percent, policy.far_advantage_percent)
  far + (near - far) * policy.protected_hours * 60 / max(slot.start - now, 1)
}

fn is_won(sides: Contest, percent: Int) -> Bool {
  i128(sides.holder.use) * sides.challenger.shares * 100
    >= i128(sides.challenger.use) * sides.holder.shares * percent
}

pub fn Change.gives_true_reasons(self) -> Bool {
  @after.notices.all_changes(@before.notices, ((team, _), _, added) => {
    notice = added else return true
    :bumped(bump) = notice.event else return true
    was = @before.sessions.get(notice.session)
    was?.team == team
      and bumped_from(was, @after.sessions.get(notice.session)) == bump.from
      and newcomers(@before, @after, bump.from)
        .any(winner => is_explained(@before, bump, winner, team, @now))
  })
}

// The notice may give less use for the holder, since it leaves out the other bookings that were
// lost.
fn is_explained(
  before: State,
  bump: Displacement,
  winner: Booking,
  holder: TeamId,
  now: Int,
) -> Bool {
  (told, real) = (bump.reason.contest, contest_between(before, winner, holder, now))
  bump.by == winner.session.team
    and told.is_internal == real.is_internal
    and told.challenger == real.challenger
    and told.holder.shares == real.holder.shares
    and told.holder.use <= real.holder.use
    and bump.reason.needed == percent_needed(before.policy, bump.from, now)
    and is_won(told, bump.reason.needed)
}

pub fn Change.counts_bumps_by_side(self) -> Bool {
  @after.notices.all_changes(@before.notices, ((team, _), _, added) => {
    notice = added else return true
    :bumped(bump) = notice.event else return true
    (was, is_now) = (@before.sessions.get(notice.session), @after.sessions.get(notice.session))
    (is_now?.internal_bumps != was?.internal_bumps) == (bump.by.institution == team.institution)
  })
}

pub fn Change.only_researchers_displace(self) -> Bool {
  @after.notices.all_changes(@before.notices, (_, _, notice) => {
    if notice?.event is some(:bumped(bump)) {
      @before.researchers.has((bump.by, @user))
    } else {
      true
    }
  })
}
