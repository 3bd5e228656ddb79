// A stretch of time on the wall clock. It's empty unless its end is after its start.
pub data Span { start: Moment, end: Moment }

pub fn Span.length(self) -> Duration { max(@end - @start, 0s) }
