import ./helpers { minute }

fn span(start: Int, end: Int) -> Span { Span { start: minute(start), end: minute(end) } }

fn starts(spans: [Span], earliest: Int = 0) -> List<Int> {
  hours = FreeHours.from_spans(spans) else panic("that's too many hours")
  hours.starts_from(minute(earliest)).map(start => start.seconds() / 60)
}

test "a slot has to fit wholly inside the free hours" {
  expect starts([]) == []
  expect starts([span(1, 55)]) == [15, 30, 45]
  expect starts([span(1, 54)], earliest: 16) == [30]
}

test "spans may touch, overlap or be out of order" {
  expect starts([span(60, 70), span(5, 25), span(0, 5), span(6, 7)]) == [0, 15, 60]
}

test "there are at most 200 free hours, each counted once" {
  expect FreeHours.from_spans([span(0, 12_000), span(0, 60)]) is not none
  expect FreeHours.from_spans([span(0, 12_000), span(13_000, 13_001)]) is none
}
