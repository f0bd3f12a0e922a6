// Why it's enough for `best_plan` to try only some slots.
part of displacement

spec fn Challenge.is_range_in_way(self, slot: Span, first: Int, end: Int) -> Bool {
  0 <= first <= end <= @held.size
    and every at, held in @held { held.slot.overlaps(slot) == (first <= at < end) }
}

spec fn stake_of(bookings: [Held], contest: Int) -> Int {
  bookings.sum(held => if held.contest == contest { held.counted_minutes } else { 0 })
}

proof fn stakes_are_in_range(challenge: Challenge, slot: Span, first: Int, end: Int) {
  require challenge.is_range_in_way(slot, first, end)
  claim challenge.count_in_way(slot) == end - first
  claim challenge.displaced(slot) == challenge.held[first..end].sum(held => held.counted_minutes)
  claim every contest: Int {
    challenge.at_stake(slot, contest) == stake_of(challenge.held[first..end], contest)
  }
}

// Whether each booking in the slot's way could be displaced if it were the only one.
spec fn Challenge.is_movable(self, slot: Span) -> Bool {
  @suits(slot) and every held in @held {
    if held.slot.overlaps(slot) { @gives_way_alone(held) }
  }
}

pub proof fn alone_is_easier(challenge: Challenge, slot: Span, held: Held) {
  require challenge.held.has(held) and held.slot.overlaps(slot) and challenge.may_clear(slot)
  claim challenge.gives_way(held, 0, challenge.displaced(slot)) and challenge.gives_way_alone(held)
}

// Whether the slot can slide back to `earlier` without passing the end of a booking.
spec fn Challenge.slides_to(self, slot: Span, earlier: Span) -> Bool {
  earlier.start <= slot.start
    and earlier.start + @minutes == earlier.end
    and every held in @held { not (earlier.start < held.slot.end <= slot.start) }
}

proof fn sliding_is_no_worse(challenge: Challenge, slot: Span, earlier: Span) {
  require challenge.suits(slot) and challenge.may_clear(slot) and challenge.slides_to(slot, earlier)
  claim challenge.may_clear(earlier) and challenge.is_as_good(earlier, slot)

  // No booking comes into its way, so no rival has more at stake, and no more is displaced.
  prove every held in challenge.held {
    if held.slot.overlaps(earlier) { held.slot.overlaps(slot) }
  }
}

spec fn are_rising(slots: [Span]) -> Bool {
  every j in 0..slots.size {
    every i in 0..j { slots[i].start <= slots[j].start }
  }
}
