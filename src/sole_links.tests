import random
import ./helpers { network_of, seen }

// The street, `pairs` and `parted_from` of each sole link.
fn found(network: Network) -> List<(Size, Size, List<Size>)> {
  find(network).sorted_by(sole => sole.observation).map(sole => {
    (network.observations[sole.observation].street, sole.pairs, sole.parted_from.sorted())
  })
}

test "a count that's alone, or only with its own street, parts nothing" {
  expect found(network_of(0, [])) == []
  expect found(network_of(2, [seen(0, 0), seen(0, 0), seen(1, 60)])) == []
}

test "a street's only count is a sole link, however many it was made with" {
  rounds = [seen(0, 0), seen(1, 0), seen(2, 0), seen(1, 60), seen(2, 60)]
  expect found(network_of(3, rounds)) == [(0, 2, [1, 2])]
}

test "a long count is a sole link, though it links twice with the same street" {
  counts = [seen(0, 0, length: 1h), seen(1, 5), seen(1, 30)]
  expect found(network_of(2, counts)) == [(0, 1, [1])]
}

test "a count isn't parted from a partner that its street has another way to" {
  counts = [seen(1, 0), seen(0, 6), seen(2, 12), seen(0, 60), seen(1, 60)]
  expect found(network_of(3, counts)) == [(0, 2, [2]), (2, 2, [0])]
}

// Rule 9 in NOTES.md, tried on every count with no links dropped.
fn by_setting_each_aside(network: Network) -> List<(Size, Size, List<Size>)> {
  streets = List<Size>.filled_by(network.group_of.size, street => street)
  var listed = List<(Size, Size, List<Size>)>()
  for at, own in network.observations {
    others = network.observations[..at] + network.observations[at + 1..]
    without = Network(streets.size, others)
    pairs = streets.sum(a => {
      streets[..a].count(b => network.connects(a, b) and not without.connects(a, b))
    })

    parted_from = streets.filter(street => {
      not without.connects(own.street, street) and others.any(other => {
        other.street == street and links.shared_time(own.count, other.count) >= 1m
      })
    })

    if pairs > 0 { listed.push((own.street, pairs, parted_from)) }
  }

  listed
}

type StreetNumber = Int where 0 <= it < 6
type Minutes = Int where 1 <= it <= 30

test "sole links agree with setting each count aside" (counts: List<(StreetNumber, u8, Minutes)>) {
  observations = counts.map(((street, start, length)) => seen(street, start, length: length * 1m))
  network = network_of(6, observations)
  expect found(network) == by_setting_each_aside(network)
}

test "sole links agree with setting each count aside in larger surveys, with partial overlaps" {
  var rng = random.new(u64(each(0..40)))
  observations = List.filled_by(60, _ => {
    seen(rng.below(25), rng.below(600), length: (1 + rng.below(30)) * 1m)
  })

  network = network_of(25, observations)
  expect not found(network).is_empty() and found(network) == by_setting_each_aside(network)
}
