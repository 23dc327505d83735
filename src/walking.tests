// Whether `seconds` between two visits is enough, which mustn't depend on their order.
fn is_enough(seconds: Int, from: Place, to: Place) -> Bool {
  leaving = Moment.epoch()
  arriving = leaving + seconds * 1s
  first = Visit { place: from, time: Span { start: leaving - 10m, end: leaving } }
  second = Visit { place: to, time: Span { start: arriving, end: arriving + 10m } }
  expect can_make_both(first, second) == can_make_both(second, first)
  can_make_both(first, second)
}

test "staying put takes no time, but visits can't overlap" {
  here = place_at(52.0, 4.0)
  expect is_enough(0, here, here)
  expect not is_enough(-1, here, here)
}

test "900 meters take 1,000 seconds, anywhere on Earth" {
  degrees = 900.0 / 111_195.0
  (from, to) = each(
    (place_at(52.0, 4.0), place_at(52.0 + degrees, 4.0)),
    (place_at(-60.0, 4.0), place_at(-60.0, 4.0 + 2.0 * degrees)),
    (place_at(0.0, 180.0 - degrees / 2.0), place_at(0.0, -180.0 + degrees / 2.0)),
    (place_at(90.0, 0.0), place_at(90.0 - degrees, 77.0)),
  )

  expect is_enough(1_003, from, to)
  expect not is_enough(997, from, to)
}

test "the other side of the world is within reach in a thousand years" {
  expect is_enough(1_000 * 365 * 86_400, place_at(90.0, 0.0), place_at(-90.0, 0.0))
  expect not is_enough(86_400, place_at(90.0, 0.0), place_at(-90.0, 0.0))
}
