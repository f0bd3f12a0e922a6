// README.md's rules on displacement, in the terms that the claims use. None of this runs.
part of displacement

// How many more times a request may be bumped by its own institution, or else by others.
pub spec fn bumps_left(policy: Policy, bumps: Int, internal_bumps: Int, is_internal: Bool) -> Int {
  own_part = if policy.max_bumps >= 2 { 1 } else { 0 }
  in_part = if is_internal {
    own_part - internal_bumps
  } else {
    (policy.max_bumps - own_part) - (bumps - internal_bumps)
  }

  max(0, min(in_part, policy.max_bumps - bumps))
}

// While the limit stays the same, nothing that an institution does to its own request makes that
// safer from the others, and nothing that they do takes away its own bump.
pub proof fn sides_take_nothing_from_each_other(policy: Policy, bumps: Size, internal_bumps: Size) {
  claim if bumps_left(policy, bumps, internal_bumps, true) > 0 {
    bumps_left(policy, bumps + 1, internal_bumps + 1, false)
      == bumps_left(policy, bumps, internal_bumps, false)
  }

  claim if bumps_left(policy, bumps, internal_bumps, false) > 0 {
    bumps_left(policy, bumps + 1, internal_bumps, true)
      == bumps_left(policy, bumps, internal_bumps, true)
  }
}

// The percentage that's needed against a booking that's `lead` minutes away.
pub spec fn margin(policy: Policy, lead: Int) -> Int {
  (near, far) = (policy.near_advantage_percent, policy.far_advantage_percent)
  far + (near - far) * policy.protected_hours * 60 / max(lead, 1)
}

// This follows from no two bookings overlapping.
pub spec fn Challenge.is_in_order(self) -> Bool {
  every later in 0..@held.size {
    every earlier in 0..later { @held[earlier].slot.end <= @held[later].slot.start }
  }
}

// Whether the slot is what was asked for, and is clear of outages.
pub spec fn Challenge.suits(self, slot: Span) -> Bool {
  @window.contains(slot) and slot.start + @minutes == slot.end and spans.is_clear(slot, @outages)
}

// Whether a booking may be displaced, if its holder would also lose that many other minutes, and
// `displaced` minutes would be lost in all.
pub spec fn Challenge.gives_way(self, held: Held, also_lost: Int, displaced: Int) -> Bool {
  sides = @contests.get(held.contest) else return false
  lead = held.slot.start - @now
  lead > @policy.protected_hours * 60
    and not held.is_make_up
    and bumps_left(@policy, held.bumps, held.internal_bumps, sides.is_internal) > 0
    and (sides.holder.use - also_lost * full_weight) * sides.challenger.shares * 100
      >= (sides.challenger.use + max(@minutes, displaced) * full_weight) * sides.holder.shares
        * margin(@policy, lead)
}

// Whether a booking could be displaced if it were the only one in the way.
spec fn Challenge.gives_way_alone(self, held: Held) -> Bool {
  @gives_way(held, 0, held.counted_minutes)
}

spec fn Challenge.are_allowed(self, bumps: [Bump]) -> Bool {
  every bump in bumps {
    @held.get(bump.booking) is some(held) and @gives_way_alone(held)
  }
}

// Whatever the margin comes to, a booking only gives way if its holder has had more for each share
// than the challenger will have with the slot.
pub proof fn only_the_better_served_give_way(challenge: Challenge, held: Held) {
  require challenge.gives_way_alone(held)
  claim challenge.contests.get(held.contest) is some(sides)
    and (sides.challenger.use + challenge.minutes * full_weight) * sides.holder.shares
      < sides.holder.use * sides.challenger.shares
}

// The minutes that one rival would lose to this slot.
spec fn Challenge.at_stake(self, slot: Span, contest: Int) -> Int {
  @held.sum(held => if held.slot.overlaps(slot) and held.contest == contest {
    held.counted_minutes
  } else {
    0
  })
}

spec fn Challenge.also_lost(self, slot: Span, held: Held) -> Int {
  @at_stake(slot, held.contest) - held.counted_minutes
}

// The minutes that all the rivals would lose to this slot.
pub spec fn Challenge.displaced(self, slot: Span) -> Int {
  @held.sum(held => if held.slot.overlaps(slot) { held.counted_minutes } else { 0 })
}

pub spec fn Challenge.may_clear(self, slot: Span) -> Bool {
  every held in @held {
    if held.slot.overlaps(slot) { @gives_way(held, @also_lost(slot, held), @displaced(slot)) }
  }
}

// Whether the plan bumps each booking that's in its way once, and no others.
pub spec fn Challenge.bumps_those_in_way(self, plan: Plan) -> Bool {
  first = plan.bumps.first()?.booking else 0
  first + plan.bumps.size <= @held.size
    and (every at, bump in plan.bumps { bump.booking == first + at })
    and every at, held in @held {
      held.slot.overlaps(plan.slot) == (first <= at < first + plan.bumps.size)
    }
}

spec fn Challenge.count_in_way(self, slot: Span) -> Int {
  @held.count(held => held.slot.overlaps(slot))
}

// Whether the slot has fewer bookings in its way, or has as many and is no later.
spec fn Challenge.is_as_good(self, slot: Span, other: Span) -> Bool {
  @count_in_way(slot) < @count_in_way(other)
    or (@count_in_way(slot) == @count_in_way(other) and slot.start <= other.start)
}

pub proof fn nearer_is_never_easier(policy: Policy, near: Int, far: Int) {
  require policy.protected_hours * hour <= near <= far
  claim needed_advantage(policy, near) >= needed_advantage(policy, far)
}

// Whoever can displace a booking now could have done so at any earlier time, on the same standings.
pub proof fn waiting_never_helps(challenge: Challenge, earlier: Int) {
  require challenge.is_in_order() and earlier <= challenge.now

  spec sooner = Challenge { ..challenge, now: earlier }
  claim if challenge.best_plan() returns some(_) and sooner.best_plan() returns plan {
    plan is not none
  }

  if challenge.best_plan() returns some(plan) { prove sooner.may_clear(plan.slot) }
}
