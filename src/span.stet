// A stretch of time on the wall clock. It's empty unless its end is after its start.
pub data Span { start: Moment, end: Moment }

pub fn Span.length(self) -> Duration { max(@end - @start, 0s) }

pub fn Span.overlap(self, other: Span) -> Span {
  Span { start: max(@start, other.start), end: min(@end, other.end) }
}

pub fn Span.covers(self, other: Span) -> Bool {
  other.end <= other.start or (@start <= other.start and other.end <= @end)
}

// A negative margin narrows it.
pub fn Span.widened(self, margin: Duration) -> Span {
  Span { start: @start - margin, end: @end + margin }
}
