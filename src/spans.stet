// Stretches of time. One that ends as another starts doesn't overlap it.
import json { Json }

pub data Span { start: Moment, end: Moment } where start < end
pub Span is Json

pub fn Span.length(self) -> Duration { @end - @start }

pub fn Span.overlaps(self, other: Span) -> Bool {
  claim result == (max(@start, other.start) < min(@end, other.end))

  @start < other.end and other.start < @end
}
