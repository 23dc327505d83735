import ./helpers { minute, network_of, seen }

test "a chain connects streets that were counted at different hours" {
  network = network_of(5, [seen(0, 0), seen(1, 0), seen(1, 360), seen(2, 360), seen(3, 720)])
  expect network.connects(0, 2)
  expect not network.connects(0, each(3, 4))
  expect network.group_sizes() == [3, 3, 3, 1, 1]
}

test "a late count links with the later round, and not with its own" {
  network = network_of(3, [seen(0, 0), seen(1, 12), seen(2, 15)])
  expect network.links == [Link { a: 1, b: 2 }]
  expect not network.connects(0, 1)
}

test "a link takes a whole minute of overlap" {
  expect network_of(2, [seen(0, 0), seen(1, 9)]).connects(0, 1)
  expect not network_of(2, [seen(0, 0, length: 10m - 1us), seen(1, 9)]).connects(0, 1)
  expect not network_of(2, [seen(0, 0), seen(1, 10)]).connects(0, 1)
}

test "a long count links with each short one inside it" {
  network = network_of(3, [seen(0, 0, length: 1h), seen(1, 5, length: 1m), seen(2, 50)])
  expect network.links == [Link { a: 0, b: 1 }, Link { a: 0, b: 2 }]
}

test "the nearest count may be before or after" {
  network = network_of(3, [seen(0, 0), seen(1, 60), seen(2, 90)])
  (time, street) = each((-15, 0), (30, 0), (31, 1), (60, 1), (80, 2), (999, 2))
  expect network.nearest_to(minute(time))?.street == street
  expect network_of(3, []).nearest_to(minute(time)) is none
}

type StreetNumber = Int where 0 <= it < 6
type Minutes = Int where 1 <= it <= 12

test "groups agree with a search, minute by minute" (counts: List<(StreetNumber, u8, Minutes)>) {
  var reached = Set.of([0])
  for _ in 0..6 {
    for now in 0..270 {
      running = counts.filter(((_, start, length)) => start <= now < Int(start) + length)
      if running.any(count => reached.has(count.0)) {
        for count in running { _ = reached.add(count.0) }
      }
    }
  }

  observations = counts.map(((street, start, length)) => seen(street, start, length: length * 1m))
  network = network_of(6, observations)
  for street in 0..6 { expect network.connects(0, street) == reached.has(street) }
}

test "a direct link since a time agrees with a search, minute by minute" (
  counts: List<(StreetNumber, u8, Minutes)>,
  since: u8,
) {
  // Three streets, in a quarter of the time, make more overlaps.
  spans = counts.map(((street, start, length)) => (street % 3, Int(start) / 4, length))
  recent = spans.filter(((_, start, _)) => start >= since / 8)
  is_linked = any now in 0..80 {
    running = recent.filter(((_, start, length)) => start <= now < start + length)
    running.any(count => count.0 == 0) and running.any(count => count.0 == 1)
  }

  network =
    network_of(3, spans.map(((street, start, length)) => seen(street, start, length: length * 1m)))
  expect are_linked_since(network.observations, 0, 1, minute(since / 8)) == is_linked
}

test "both counts of a link have to begin at or after the time" {
  counts = [seen(0, 0, length: 1h), seen(0, 5, length: 1m), seen(1, 30)]
  (a, b) = each((0, 1), (1, 0))
  expect are_linked_since(counts, a, b, minute(0))
  expect not are_linked_since(counts, a, b, minute(0) + 1us)
}
