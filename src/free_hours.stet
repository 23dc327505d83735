// When a student is free to count.
import ./diaries { can_start_slot, slot_length, slot_step }
import ./spans { Span }

// This bounds the planner's search.
const max_free_time = 200h

pub data FreeHours { spans: List<Span> }

// Sorts the spans and joins those that touch. Returns none if they come to too many hours.
pub fn FreeHours.from_spans(spans: [Span]) -> FreeHours? {
  var joined = List<Span>(), total = 0s
  for span in spans.sorted_by(span => span.start) {
    if edit joined.last() is some(last) and span.start <= last.end {
      last.end = max(last.end, span.end)
    } else {
      joined.push(span)
    }
  }

  for span in joined { total += span.length() }
  if total <= max_free_time { FreeHours { spans: joined } } else { none }
}

// The starts of the slots that fit wholly inside the free hours, in order.
pub fn FreeHours.starts_from(self, earliest: Moment) -> List<Moment> {
  claim every start in result {
    start >= earliest and can_start_slot(start) and @has_slot(start)
  }

  var starts = List<Moment>()
  for span in @spans {
    var start = max(span.start, earliest).round_up(slot_step)
    while span.end - start >= slot_length {
      starts.push(start)
      start += slot_step
    }
  }

  starts
}

pub spec fn FreeHours.has_slot(self, start: Moment) -> Bool {
  any span in @spans { span.start <= start and span.end - start >= 10m }
}
