// Stretches of machine time. All times are whole minutes since the start of 1970, in UTC.

pub const hour = 60
pub const day = 24 * hour

// The minutes from `start` up to `end`, not including `end`.
pub data Span { start: Int, end: Int } where start < end

pub fn Span.minutes(self) -> Int { @end - @start }

pub fn Span.first_day(self) -> Int { @start.floor_div(day) }
pub fn Span.last_day(self) -> Int { (@end - 1).floor_div(day) }

pub fn Span.overlaps(self, other: Span) -> Bool {
  // They have a minute in common.
  claim result == (max(@start, other.start) < min(@end, other.end))

  @start < other.end and other.start < @end
}

pub fn Span.contains(self, other: Span) -> Bool { @start <= other.start and other.end <= @end }

// Returns none if no time is left between the two.
pub fn between(start: Int, end: Int) -> Span? {
  if start < end { Span { start, end } } else { none }
}

pub fn Span.shared_with(self, other: Span) -> Span? {
  between(max(@start, other.start), min(@end, other.end))
}

// The shortest span that contains all of these.
pub fn hull(first: Span, others: [Span]) -> Span {
  var whole = first
  for span in others {
    whole = Span { start: min(whole.start, span.start), end: max(whole.end, span.end) }
  }

  whole
}

// Whether each of these ends before the next one starts, or as it does.
pub spec fn are_in_order(spans: [Span]) -> Bool {
  every later in 0..spans.size {
    every earlier in 0..later { spans[earlier].end <= spans[later].start }
  }
}

pub spec fn is_clear(slot: Span, taken: [Span]) -> Bool {
  every span in taken { not slot.overlaps(span) }
}

// Returns the parts of `range` that nothing in `taken` covers, in order. Those may overlap.
pub fn gaps(range: Span, taken: [Span]) -> List<Span> {
  claim every gap in result { range.contains(gap) }
  claim every gap in result {
    every span in taken { not gap.overlaps(span) }
  }

  claim are_in_order(result)

  // No free time is missed, or cut in two.
  claim every slot: Span {
    if range.contains(slot) and is_clear(slot, taken) {
      any gap in result { gap.contains(slot) }
    }
  }

  var found = List<Span>(), from = range.start
  in_order = taken.sorted_by(span => span.start)
  for at, span in in_order {
    invariant every earlier in in_order[..at] { earlier.end <= from }

    // Each new gap starts at `from`, so it comes after the others.
    invariant are_in_order(found) and every gap in found { gap.end <= from }

    if between(from, min(span.start, range.end)) is some(gap) { found.push(gap) }
    from = max(from, span.end)
  }

  if between(from, range.end) is some(gap) { found.push(gap) }
  found
}

// How much of `range` is inside any of `taken`. A minute that several of them cover counts once.
pub fn covered_minutes(range: Span, taken: [Span]) -> Int {
  claim result == count_covered(range.start, range.end, taken)

  in_order = taken.sorted_by(span => span.start)
  var covered = 0, done = range.start
  for at, span in in_order {
    invariant range.start <= done <= range.end
      and covered == count_covered(range.start, done, taken)
    invariant done == range.end or every earlier in in_order[..at] { earlier.end <= done }

    start = span.start.clamp(done, range.end)
    end = span.end.clamp(start, range.end)
    proof count_none(range.start, done, start, taken)
    proof count_all(range.start, start, end, taken)
    covered += end - start
    done = end
  }

  covered
}

// The same, one minute at a time.
spec fn count_covered(start: Int, end: Int, taken: [Span]) -> Int {
  decreases end - start

  if end <= start { return 0 }
  is_covered = any span in taken { span.start <= end - 1 < span.end }
  count_covered(start, end - 1, taken) + if is_covered { 1 } else { 0 }
}

proof fn count_none(start: Int, from: Int, to: Int, taken: [Span]) {
  require start <= from <= to
  require from == to or every span in taken { span.end <= from or to <= span.start }
  claim count_covered(start, to, taken) == count_covered(start, from, taken)
  decreases to - from

  if from < to { count_none(start, from, to - 1, taken) }
}

proof fn count_all(start: Int, from: Int, to: Int, taken: [Span]) {
  require start <= from <= to
  require from == to or any span in taken { span.start <= from and to <= span.end }
  claim count_covered(start, to, taken) == count_covered(start, from, taken) + to - from
  decreases to - from

  if from < to { count_all(start, from, to - 1, taken) }
}

// The time that's still free, for handing out to one request after another.
pub type FreeTime { gaps: List<Span> }
  claim are_in_order(@gaps)

pub spec fn FreeTime.is_free(self, slot: Span) -> Bool {
  any gap in @gaps { gap.contains(slot) }
}

pub spec fn FreeTime.fits(self, window: Span, minutes: Int) -> Bool {
  any gap in @gaps {
    max(gap.start, window.start) + minutes <= min(gap.end, window.end)
  }
}

pub fn FreeTime.new(range: Span, taken: [Span]) -> FreeTime {
  claim every slot: Span {
    if result.is_free(slot) { range.contains(slot) and is_clear(slot, taken) }
  }

  FreeTime { gaps: gaps(range, taken) }
}

pub fn FreeTime.empty() -> FreeTime {
  claim every slot: Span { not result.is_free(slot) }

  FreeTime { gaps: [] }
}

// Forgets each stretch of free time that overlaps none of these.
pub fn FreeTime.keep_around(edit self, wanted: [Span]) {
  claim every slot: Span {
    if @is_free(slot) { (old self).is_free(slot) }
  }

  @gaps.retain(gap => wanted.any(span => span.overlaps(gap)))
}

pub fn FreeTime.has_room(self, window: Span, minutes: Int) -> Bool {
  claim result == @fits(window, minutes)

  @first_slot(window, minutes) is not none
}

// Takes the earliest free slot of that length in the window, if there is one.
pub fn FreeTime.take_slot(edit self, window: Span, minutes: Int) -> Span? {
  claim (result is not none) == (old self).fits(window, minutes)
  claim if result is some(slot) {
    (old self).is_free(slot) and window.contains(slot) and slot.start + minutes == slot.end
  }

  // No time is handed out twice, and free time only shrinks.
  claim every other: Span {
    if @is_free(other) {
      (old self).is_free(other) and if result is some(slot) { not other.overlaps(slot) }
    }
  }

  claim every other: Span {
    every length: Int {
      if @fits(other, length) { (old self).fits(other, length) }
    }
  }

  (at, slot) = try @first_slot(window, minutes)
  gap = @gaps.remove(at)
  if between(slot.end, gap.end) is some(rest) { @gaps.insert(at, rest) }
  if between(gap.start, slot.start) is some(rest) { @gaps.insert(at, rest) }

  slot
}

// Returns the slot, after the position of the gap that it's in.
fn FreeTime.first_slot(self, window: Span, minutes: Int) -> (Size, Span)? {
  require minutes > 0
  claim (result is not none) == @fits(window, minutes)
  claim if result is some((at, slot)) {
    at < @gaps.size
      and @gaps[at].contains(slot)
      and window.contains(slot)
      and slot.start + minutes == slot.end
  }

  for at in @gaps.partition_point(gap => gap.end <= window.start)..@gaps.size {
    start = max(@gaps[at].start, window.start)
    if start + minutes > window.end { break }
    if start + minutes <= @gaps[at].end { return (at, Span { start, end: start + minutes }) }
  }

  none
}
