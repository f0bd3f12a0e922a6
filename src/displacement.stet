// Decides whether a request that has no free time may take other teams' bookings, and which.
part displacement_rules, proofs/displacement

import ./fairness { Standing }
import ./policy { Advantage, Policy }
import ./spans { Span, hour }
import ./state { Length }
import ./usage { full_weight }

pub fn is_protected(policy: Policy, slot: Span, now: Int) -> Bool {
  slot.start - now <= policy.protected_hours * hour
}

// The advantage that it takes to displace a booking that's `lead` minutes away. What's needed above
// the far advantage doubles each time the lead halves.
fn needed_advantage(policy: Policy, lead: Int) -> Advantage {
  require lead >= policy.protected_hours * hour
  claim result == margin(policy, lead)

  extra = policy.near_advantage_percent - policy.far_advantage_percent
  policy.far_advantage_percent + extra * policy.protected_hours * hour / lead
}

pub data Contender { institution: Str, institution_standing: Standing, team_standing: Standing }

// The two standings that are compared. An internal contest is between teams of one institution.
pub data Contest { is_internal: Bool, challenger: Standing, holder: Standing }

pub fn contest(challenger: Contender, holder: Contender) -> Contest {
  // How either institution is divided into teams makes no difference between them.
  claim if challenger.institution != holder.institution {
    result.challenger == challenger.institution_standing
      and result.holder == holder.institution_standing
  }

  if challenger.institution == holder.institution {
    Contest {
      is_internal: true,
      challenger: challenger.team_standing,
      holder: holder.team_standing,
    }
  } else {
    Contest {
      is_internal: false,
      challenger: challenger.institution_standing,
      holder: holder.institution_standing,
    }
  }
}

// A booking in the request's window. `contest` is a position in `Challenge.contests`, which all the
// bookings of one rival share.
pub data Held {
  slot: Span,
  counted_minutes: Size,
  bumps: Size,
  internal_bumps: Size,
  contest: Size,
  is_make_up: Bool,
}

// `held` is in order of time.
pub data Challenge {
  policy: Policy,
  now: Int,
  window: Span,
  minutes: Length,
  held: List<Held>,
  contests: List<Contest>,
  outages: List<Span> = [],
}

// Why a booking is displaced. Each side's standing is what it would be if that side had the time.
// For the challenger, that's all the time that it displaces, if it asks for less.
pub data Reason { contest: Contest, needed: Advantage }

// `booking` is a position in `Challenge.held`.
pub data Bump { booking: Size, reason: Reason }

pub data Plan { slot: Span, bumps: List<Bump> }

// Finds the slot that displaces the fewest bookings, and the earliest of those.
pub fn Challenge.best_plan(self) -> Plan? {
  // Unlike the other claims, this holds even if the bookings aren't in order.
  claim if result is some(plan) { @are_allowed(plan.bumps) }

  // The slot is what was asked for. Just the bookings in its way are bumped, each by the full
  // margin.
  claim if @is_in_order() and result is some(plan) {
    @suits(plan.slot) and @may_clear(plan.slot) and @bumps_those_in_way(plan)
  }

  // If any slot may be cleared, then one is, and no other has fewer in its way or is as good and
  // earlier.
  claim every slot: Span {
    if @is_in_order() and @suits(slot) and @may_clear(slot) {
      result is some(plan) and @is_as_good(plan.slot, slot)
    }
  }

  var best: Plan? = none
  slots = @slots_to_try()
  for at, slot in slots {
    invariant if best is some(plan) { @are_allowed(plan.bumps) }
    invariant if @is_in_order() and best is some(plan) {
      slots[..at].has(plan.slot)
        and @suits(plan.slot)
        and @may_clear(plan.slot)
        and @bumps_those_in_way(plan)
        and plan.bumps.size == @count_in_way(plan.slot)
    }

    invariant every i in 0..at {
      if @is_in_order() and @may_clear(slots[i]) {
        best is some(plan) and @is_as_good(plan.slot, slots[i])
      }
    }

    (first, end) = @in_way(slot)
    proof if @is_in_order() { stakes_are_in_range(self, slot, first, end) }
    if best is some(plan) and plan.bumps.size <= end - first { continue }
    if @bump_all(first, end) is some(bumps) { best = Plan { slot, bumps } }
  }

  prove every slot: Span {
    if @is_in_order() and @suits(slot) and @may_clear(slot) {
      best is some(plan) and @is_as_good(plan.slot, slot)
    }
  } by {
    // Each booking in the slot's way would give way alone, so the slot is in movable time.
    prove every held in @held {
      if held.slot.overlaps(slot) { @gives_way_alone(held) }
    } by {
      // Displacing it alone never takes more than displacing them all.
      alone_is_easier(self, slot, held)
    }

    // So it slides back to one that was tried.
    prove any tried in slots { @slides_to(slot, tried) }
    prove every tried in slots {
      if @slides_to(slot, tried) { @may_clear(tried) and @is_as_good(tried, slot) }
    } by {
      sliding_is_no_worse(self, slot, tried)
    }
  }

  best
}

// The positions of the first booking that overlaps the slot, and of the one after the last.
fn Challenge.in_way(self, slot: Span) -> (Size, Size) {
  claim if @is_in_order() { @is_range_in_way(slot, result.0, result.1) }

  first = @held.partition_point(held => held.slot.end <= slot.start)
  (first, @held.partition_point(held => held.slot.start < slot.end))
}

// Sliding a slot earlier adds no booking to those it overlaps until it passes the end of one. So
// it's enough to try the slots that start a stretch of movable time, or start as a booking ends.
fn Challenge.slots_to_try(self) -> List<Span> {
  claim if @is_in_order() {
    (every slot in result { @suits(slot) }) and are_rising(result)
  }

  claim every slot: Span {
    if @is_in_order() and @is_movable(slot) {
      any tried in result { @slides_to(slot, tried) }
    }
  }

  fixed = @held
    .filter(held => @reason_to_bump(held, also_lost: 0, displaced: held.counted_minutes) is none)
    .map(held => held.slot)
  gaps = spans.gaps(@window, fixed + @outages)
  prove every slot: Span {
    if @is_movable(slot) {
      any gap in gaps { gap.contains(slot) }
    }
  }

  var slots = List<Span>()
  for at, gap in gaps {
    invariant if @is_in_order() {
      every slot in slots { at > 0 and slot.end <= gaps[at - 1].end }
    }

    invariant every slot: Span {
      every i in 0..at {
        if @is_in_order() and @suits(slot) and gaps[i].contains(slot) {
          any tried in slots { @slides_to(slot, tried) }
        }
      }
    }

    slots.append(@slots_in(gap))
  }

  slots
}

fn Challenge.slots_in(self, gap: Span) -> List<Span> {
  claim if @is_in_order() {
    are_rising(result)
      and every slot in result { gap.contains(slot) and slot.start + @minutes == slot.end }
  }

  claim every slot: Span {
    if @is_in_order() and @suits(slot) and gap.contains(slot) {
      any tried in result { @slides_to(slot, tried) }
    }
  }

  var slots = List<Span>()
  var start = gap.start, next = @held.partition_point(held => held.slot.end <= gap.start)
  while start + @minutes <= gap.end {
    invariant if @is_in_order() {
      gap.start <= start
        and (every at, held in @held { (held.slot.end <= start) == (at < next) })
        and are_rising(slots)
        and every slot in slots {
          gap.contains(slot) and slot.start + @minutes == slot.end and slot.start <= start
        }
    }

    slots.push(Span { start, end: start + @minutes })
    start = (@held.get(next) else break).slot.end
    next += 1
  }

  slots
}

// Returns none unless every booking from `first` up to `end` may be displaced together.
fn Challenge.bump_all(self, first: Size, end: Size) -> List<Bump>? {
  claim if result is some(bumps) {
    bumps.size == end - first and every at, bump in bumps { bump.booking == first + at }
  }

  claim (result is not none) == every at in first..end {
    @gives_way(
      @held[at],
      stake_of(@held[first..end], @held[at].contest) - @held[at].counted_minutes,
      @held[first..end].sum(held => held.counted_minutes),
    )
  }

  in_way = @held[first..end]
  var at_stake = List.filled(@contests.size, 0)
  for at, held in in_way {
    invariant every contest, minutes in at_stake { minutes == stake_of(in_way[..at], contest) }

    at_stake[held.contest] += held.counted_minutes
  }

  displaced = in_way.sum(held => held.counted_minutes)
  var bumps = List<Bump>()
  for booking in first..end {
    held = @held[booking]
    also_lost = at_stake[held.contest] - held.counted_minutes
    reason = try @reason_to_bump(held, also_lost, displaced)
    bumps.push(Bump { booking, reason })
  }

  bumps
}

// `also_lost` is the minutes that the same rival would lose along with this booking. They don't
// count against it, or it could lose several bookings and at once be able to take one back.
//
// `displaced` is the minutes that all the holders would lose. They count against the challenger,
// which could otherwise ask for a few of them, and then take the rest as free time.
fn Challenge.reason_to_bump(self, held: Held, also_lost: Size, displaced: Size) -> Reason? {
  claim (result is not none) == @gives_way(held, also_lost, displaced)

  var sides = @contests[held.contest]
  if held.is_make_up or is_protected(@policy, held.slot, @now) { return none }
  if not has_bump_left(@policy, held, sides.is_internal) { return none }

  sides.challenger.use += max(@minutes, displaced) * full_weight
  sides.holder.use -= also_lost * full_weight
  needed = needed_advantage(@policy, held.slot.start - @now)
  if has_advantage(sides, needed) { Reason { contest: sides, needed } } else { none }
}

// The limit is divided in advance. Otherwise an institution could split a team, and have the halves
// bump each other until their bookings were safe from everyone.
fn has_bump_left(policy: Policy, held: Held, is_internal: Bool) -> Bool {
  own_part = if policy.max_bumps >= 2 { 1 } else { 0 }
  held.bumps < policy.max_bumps
    and if is_internal {
      held.internal_bumps < own_part
    } else {
      held.bumps - held.internal_bumps < policy.max_bumps - own_part
    }
}

fn has_advantage(sides: Contest, percent: Advantage) -> Bool {
  i128(sides.holder.use) * sides.challenger.shares * 100
    >= i128(sides.challenger.use) * sides.holder.shares * percent
}
