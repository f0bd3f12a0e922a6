// Decides whether a request that has no free time may take other teams' bookings, and which.
import ./fairness { Standing }
import ./policy { Advantage, Policy }
import ./spans { Span, hour }
import ./state { Length }
import ./usage { full_weight }

pub fn is_protected(policy: Policy, slot: Span, now: Int) -> Bool {
  slot.start - now <= policy.protected_hours * hour
}

// The advantage that it takes to displace a booking that's `lead` minutes away. What's needed above
// the far advantage doubles each time the lead halves.
fn needed_advantage(policy: Policy, lead: Int) -> Advantage {
  require lead >= policy.protected_hours * hour

  extra = policy.near_advantage_percent - policy.far_advantage_percent
  policy.far_advantage_percent + extra * policy.protected_hours * hour / lead
}

pub proof fn nearer_is_never_easier(policy: Policy, near: Int, far: Int) {
  require policy.protected_hours * hour <= near <= far
  claim needed_advantage(policy, near) >= needed_advantage(policy, far)
}

pub data Contender { institution: Str, institution_standing: Standing, team_standing: Standing }

// The two standings that are compared. An internal contest is between teams of one institution.
pub data Contest { is_internal: Bool, challenger: Standing, holder: Standing }

pub fn contest(challenger: Contender, holder: Contender) -> Contest {
  // How either institution is divided into teams makes no difference between them.
  claim if challenger.institution != holder.institution {
    result.challenger == challenger.institution_standing
      and result.holder == holder.institution_standing
  }

  if challenger.institution == holder.institution {
    Contest {
      is_internal: true,
      challenger: challenger.team_standing,
      holder: holder.team_standing,
    }
  } else {
    Contest {
      is_internal: false,
      challenger: challenger.institution_standing,
      holder: holder.institution_standing,
    }
  }
}

// A booking in the request's window. `contest` is a position in `Challenge.contests`, which all the
// bookings of one rival share.
pub data Held { slot: Span, counted_minutes: Size, bumps: Size, contest: Size }

// `held` is in order of time.
pub data Challenge {
  policy: Policy,
  now: Int,
  window: Span,
  minutes: Length,
  held: List<Held>,
  contests: List<Contest>,
  outages: List<Span> = [],
}

// Why a booking is displaced. Each side's standing is what it would be if that side had the time.
pub data Reason { contest: Contest, needed: Advantage }

// `booking` is a position in `Challenge.held`.
pub data Bump { booking: Size, reason: Reason }

pub data Plan { slot: Span, bumps: List<Bump> }

// What has to be true of any booking that's displaced. It's outside the protected period, it has a
// bump left, and its holder has had more for each share than the challenger will have with the
// slot.
spec fn is_fair(challenge: Challenge, bump: Bump) -> Bool {
  held = challenge.held.get(bump.booking) else return false
  sides = challenge.contests.get(held.contest) else return false
  held.slot.start > challenge.now + challenge.policy.protected_hours * 60
    and held.bumps + 1 <= challenge.policy.max_bumps
    and (sides.challenger.use + challenge.minutes * full_weight) * sides.holder.shares
      < sides.holder.use * sides.challenger.shares
}

// Finds the slot that displaces the fewest bookings, and the earliest of those.
pub fn Challenge.best_plan(self) -> Plan? {
  claim if result is some(plan) {
    every bump in plan.bumps { is_fair(self, bump) }
  }

  var best: Plan? = none
  for slot in @slots_to_try() {
    first = @held.partition_point(held => held.slot.end <= slot.start)
    end = @held.partition_point(held => held.slot.start < slot.end)
    if best is some(plan) and plan.bumps.size <= end - first { continue }
    if @bump_all(first, end) is some(bumps) { best = Plan { slot, bumps } }
  }

  best
}

// Sliding a slot earlier adds no booking to those it overlaps until it passes the end of one. So
// it's enough to try the slots that start a stretch of movable time, or start as a booking ends.
fn Challenge.slots_to_try(self) -> List<Span> {
  fixed = @held.filter(held => @reason_to_bump(held, also_lost: 0) is none).map(held => held.slot)
  var slots = List<Span>()
  for gap in spans.gaps(@window, fixed + @outages) {
    var start = gap.start, next = @held.partition_point(held => held.slot.end <= gap.start)
    while start + @minutes <= gap.end {
      slots.push(Span { start, end: start + @minutes })
      start = (@held.get(next) else break).slot.end
      next += 1
    }
  }

  slots
}

// Returns none unless every booking from `first` up to `end` may be displaced together.
fn Challenge.bump_all(self, first: Size, end: Size) -> List<Bump>? {
  claim if result is some(bumps) {
    every bump in bumps { is_fair(self, bump) }
  }

  var at_stake = List.filled(@contests.size, 0)
  for held in @held[first..end] { at_stake[held.contest] += held.counted_minutes }

  var bumps = List<Bump>()
  for booking in first..end {
    held = @held[booking]
    reason = try @reason_to_bump(held, also_lost: at_stake[held.contest] - held.counted_minutes)
    bumps.push(Bump { booking, reason })
  }

  bumps
}

// `also_lost` is the minutes that the same rival would lose along with this booking. They don't
// count against it, or it could lose several bookings and at once be able to take one back.
fn Challenge.reason_to_bump(self, held: Held, also_lost: Size) -> Reason? {
  var sides = @contests[held.contest]

  // The last bump is kept for other institutions. Otherwise an institution could split a team, and
  // have the halves bump each other until their bookings were safe from everyone.
  bump_limit = if sides.is_internal { @policy.max_bumps - 1 } else { @policy.max_bumps }
  if held.bumps >= bump_limit or is_protected(@policy, held.slot, @now) { return none }

  sides.challenger.use += @minutes * full_weight
  sides.holder.use -= also_lost * full_weight
  needed = needed_advantage(@policy, held.slot.start - @now)
  if has_advantage(sides, needed) { Reason { contest: sides, needed } } else { none }
}

fn has_advantage(sides: Contest, percent: Advantage) -> Bool {
  i128(sides.holder.use) * sides.challenger.shares * 100
    >= i128(sides.challenger.use) * sides.holder.shares * percent
}
