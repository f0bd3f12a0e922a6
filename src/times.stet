// Converts between the clock's or the API's times, and the whole minutes that are scheduled.
import json { Json }
import time { Timestamp }
import ./spans { Span }

// The minute that this moment is in.
pub fn minute_of(moment: Moment) -> Int {
  claim result * 60_000_000 <= moment.micros() < (result + 1) * 60_000_000

  moment.micros().floor_div(60_000_000)
}

// The first minute that starts at this moment or later.
pub fn minute_from(moment: Moment) -> Int { minute_of(moment.round_up(1m)) }

pub fn timestamp(minute: Int) -> Timestamp { Timestamp.of(Moment.from_seconds(minute * 60)) }

pub data SpanView is Json { start: Timestamp, end: Timestamp }

pub fn span_view(span: Span) -> SpanView {
  SpanView { start: timestamp(span.start), end: timestamp(span.end) }
}
