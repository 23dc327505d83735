import random
import ./fits { padded }
import ./helpers { fieldwork, is_near, network_of, quiet_and_busy, sample, seen, true_traffic }
import ./links { Observation }

// The suspects of each disagreement, by their positions among observations that are in order.
fn suspects_in(observations: [Observation]) -> List<List<Size>> {
  findings = find(network_of(50, observations))
  findings.disagreements.map(each => each.suspects.map(suspect => suspect.observation).sorted())
}

// Rounds in which `width` equally busy streets all see 100 pedestrians.
fn rounds(count: Size, width: Size) -> List<Observation> {
  List.filled_by(count * width, at => seen(at % width, at / width * 15))
}

test "counts that agree, or that nothing can check, aren't listed" {
  expect suspects_in([]) == []
  expect suspects_in(rounds(4, 3)) == []
  expect suspects_in([seen(0, 0, 100_000), seen(1, 0, 0), seen(1, 15, 9_000), seen(2, 15, 3)]) == []
}

test "one bad count is listed, and its honest partners aren't" {
  var observations = rounds(4, 3)
  observations[4].count.pedestrians = each(5, 100_000)
  expect suspects_in(observations) == [[4]]

  suspect = find(network_of(3, observations)).disagreements[0].suspects[0]
  expect is_near(suspect.factor, (F64(observations[4].count.pedestrians) + 0.5) / 100.5)
}

test "a count of 0 among counts of 30 is listed" {
  var observations = rounds(4, 3)
  for edit observation in observations { observation.count.pedestrians = 30 }
  observations[4].count.pedestrians = each(1, 0)
  expect suspects_in(observations) == [[4]]
}

// Whether that count is a suspect, among rounds in which every other count saw `usual`.
fn is_listed(pedestrians: Int, usual: Int, width: Size) -> Bool {
  var observations = rounds(5, width)
  for edit observation in observations { observation.count.pedestrians = usual }
  observations[0].count.pedestrians = pedestrians
  suspects_in(observations).any(suspects => suspects.has(0))
}

test "a count that's further from the rest than a listed one is listed too" {
  (usual, width) = (each(1..=100), Size(each(2..=4)))
  lower = List.filled_by(12, step => usual >> step)
  higher = List.filled_by(9, step => usual << step)
  for numbers in [lower, higher] {
    listed = numbers.map(pedestrians => is_listed(pedestrians, usual, width))
    expect listed.is_sorted() and not listed[0]

    // Where 15 usually pass, chance gives an empty street about once in a million counts.
    if usual >= 15 { expect listed.last() == true }
  }
}

test "when only two students counted, either may be wrong" {
  var observations = rounds(4, 2)
  observations[2].count.pedestrians = 1_000
  expect suspects_in(observations) == [[2, 3]]
}

test "a single loop that doesn't close casts doubt on all of its counts" {
  chain = [seen(0, 0), seen(1, 0), seen(1, 15), seen(2, 15)]
  expect suspects_in(chain + [seen(2, 30), seen(0, 30, 5_000)]) == [[0, 1, 2, 3, 4, 5]]
}

test "two counts of one street at one time check each other" {
  expect suspects_in([seen(0, 0, 100), seen(0, 2, 900)]) == [[0, 1]]
}

test "separate faults of the same size are listed apart, up to the limit" {
  var observations = rounds(8, 4)
  for at in [1, 14] { observations[at].count.pedestrians = 900 }
  expect suspects_in(observations).sorted() == [[1], [14]]

  network = network_of(4, observations)
  expect find(network, limit: 1).has_more and not find(network, limit: 2).has_more
}

test "in noisy fieldwork, slips are found and false alarms are rare" {
  var false_alarms = 0
  for seed in 0..10 {
    var observations = fieldwork(u64(seed))
    false_alarms += suspects_in(observations).size

    for at in [17, 140, 263] {
      observations[at].count.pedestrians = observations[at].count.pedestrians * 10 + 50
    }

    expect suspects_in(observations).first_items(3).sorted() == [[17], [140], [263]]
  }

  // Three standard errors are passed by chance in 8 of 3,000 counts.
  expect false_alarms <= 16
}

test "honest counts of quiet streets are rarely listed, even beside a wild one" {
  (mean, has_slip) = (each(1.0, 2.0, 3.0, 5.0, 10.0), each(false, true))
  var false_alarms = 0
  for seed in 0..50 {
    var observations = quiet_and_busy(u64(seed), mean)
    if has_slip { observations[0].count.pedestrians = 100_000 }
    false_alarms += suspects_in(observations).count(suspects => not (has_slip and suspects == [0]))
  }

  // Three standard errors are passed by chance in 4 of 1,500 counts.
  expect false_alarms <= 8
}

test "allowing for a fault is the same as fitting again without that count" {
  var observations = fieldwork(1)
  observations[40].count.pedestrians = 50_000
  observations[41].count.pedestrians = 9_000
  both = find(network_of(50, observations)).disagreements
  expect both[0].suspects[0].observation == 40

  _ = observations.remove(40)
  refitted = find(network_of(50, observations)).disagreements[0].suspects[0]
  expect is_near(both[1].suspects[0].factor, refitted.factor)
  expect is_near(both[1].suspects[0].standard_errors, refitted.standard_errors)
}

// In how many of sixty surveys one slip is listed.
fn slips_found(slip: fn(Int) -> Int) -> Size {
  var found = 0
  for turn in 0..60 {
    var observations = fieldwork(u64(turn))
    at = turn * 5 + turn % 5
    observations[at].count.pedestrians = slip(observations[at].count.pedestrians)
    if suspects_in(observations).any(suspects => suspects.has(at)) { found += 1 }
  }

  found
}

test "a single slip is nearly always found, whether it's too high, too low or 0" {
  expect slips_found(number => number * 10) == 60
  expect slips_found(number => number * 3) >= 58
  expect slips_found(number => number / 10) == 60
  expect slips_found(_ => 0) == 60
}

type Busy = Int where 300 <= it <= 1_000
type Cell = Size where it < 49

table Mistake | tenths: Int {
  digit_lost  | 1
  tripled     | 30
  one_more_0  | 100
  two_more_0s | 1_000
}

// Seven rounds of seven streets, so the three slips are never most of a street or of a round.
test "each slip has the figures that it would have if the others were set aside" (
  usual: [Busy; 7],
  slips: [(Cell, Mistake); 3],
) {
  mistakes = Map.of_pairs(slips)
  var observations = rounds(7, 7)
  for at, edit each in observations {
    each.count.pedestrians = usual[each.street] * (mistakes.get(at)?.tenths else 10) / 10
  }

  listed = find(network_of(7, observations)).disagreements.flat_map(each => each.suspects)
  expect listed.map(suspect => suspect.observation).sorted() == mistakes.keys().sorted()
  for suspect in listed {
    slip = observations[suspect.observation]
    expect is_near(suspect.factor, padded(slip.count) / (F64(usual[slip.street]) + 0.5))

    var rest = List<Observation>()
    for at, each in observations {
      if at == suspect.observation or not mistakes.has(at) { rest.push(each) }
    }

    alone = find(network_of(7, rest)).disagreements[0].suspects[0]
    expect is_near(suspect.standard_errors, alone.standard_errors)
  }
}

// Each round has a count of each of the first few streets.
fn rounds_of(numbers: [List<Int>]) -> List<Observation> {
  width = numbers[0].size
  List.filled_by(numbers.size * width, at => {
    seen(at % width, at / width * 15, numbers[at / width][at % width])
  })
}

// Each of these counts is the only suspect of a disagreement, and there's no other.
fn expect_only_suspects(numbers: [List<Int>], wrong: [Size]) {
  listed = suspects_in(rounds_of(numbers))
  expect listed.flat_map(suspects => suspects).sorted() == wrong
  expect listed.size == wrong.size
}

type Usual = Int where 2 <= it <= 1_000
type ExtraZeros = Int where 1 <= it <= 2
type Slips = List<ExtraZeros> where 1 <= it.size <= 4
type Majority = Size where 1 <= it <= 3

test "fewer slips are blamed, and not more honest counts, however quiet those are" (
  usual: [Usual; 11],
  slips: Slips,
  majority: Majority,
  share_a_street: Bool,
) {
  length = 2 * slips.size + majority
  (count, width) = if share_a_street { (length, 3) } else { (3, length) }
  var numbers = List.filled(count, usual[..width].map(number => Int(number))), wrong = List<Size>()
  for i, zeros in slips {
    (round, street) = if share_a_street { (i, 0) } else { (0, i) }
    numbers[round][street] *= 10.pow(zeros)
    wrong.push(round * width + street)
  }

  expect_only_suspects(numbers, wrong)
}

test "fewer slips are blamed when they're too low, too" {
  (slips, (usual, slip)) = (Size(each(2..=4)), each((30, 0), (50, 5), (500, 5), (100_000, 0)))
  numbers = List<List<Int>>.filled_by(2 * slips + 1, round => {
    [600, 300, if round < slips { slip } else { usual }]
  })

  expect_only_suspects(numbers, List<Size>.filled_by(slips, round => 3 * round + 2))
}

test "in noisy counts of a quiet street, three honest ones are rarely blamed for two slips" {
  mean = each(5.0, 10.0, 30.0)
  var found = 0, misled = 0
  for seed in 0..200 {
    var observations = copy quiet_and_busy(u64(seed), mean)[..15]
    for at in [0, 3] { observations[at].count.pedestrians *= 10 }
    suspects = suspects_in(observations).flat_map(each => each)
    if suspects.has(0) and suspects.has(3) { found += 1 }
    if suspects.any(at => at is 6 | 9 | 12) and not suspects.any(at => at is 0 | 3) { misled += 1 }
  }

  // Ten times a count of 0 or 1 is no slip that could be seen.
  expect found >= 170 and misled <= 2
}

// A number is drawn by how many times 1,000 is halved, so that small ones are common.
type Halvings = Int where 0 <= it <= 11
type Width = Size where 2 <= it <= 4
type Hours = List<Halvings> where it.size <= 12
type Rounds = List<[Halvings; 3]> where it.size <= 6

test "counts that are as near to their streets' ratios as whole numbers can be are never listed" (
  streets: [Halvings; 4],
  hours: Hours,
  width: Width,
) {
  numbers = ([0] + hours).map(hour => {
    streets[..width].map(street => ((2_000 >> (street + hour)) + 1) / 2)
  })

  expect suspects_in(rounds_of(numbers)) == []
}

test "no count of a round in which nobody passed is a suspect" (others: Rounds) {
  numbers = others.map(round => round[..].map(halvings => 1_000 >> halvings))
  expect suspects_in(rounds_of([[0, 0, 0]] + numbers)).all(suspects => suspects.all(at => at >= 3))
}

test "an empty street's 0s aren't listed beside a slip, however busy their rounds are" {
  (busy, late) = (Size(each(1..=3)), Size(each(1..=3)))
  numbers = List<List<Int>>.filled(busy + 1, [600, 300, 0]) + List.filled(late, [20, 10, 0])
  expect_only_suspects([[600, 300, each(50, 500)]] + numbers, [2])
}

test "an empty street's 0 in a busy round isn't listed, as if its late 0s showed that some pass" {
  numbers = List<List<Int>>.filled(3, [20, 10, 0]) + [[600, 300, 0], [600, 300, 500]]
  expect_only_suspects(numbers, [14])
}

test "honest counts are rarely listed, even if every fourth round is nearly empty" {
  (mean, night) = (each(0.2, 2.0, 10.0), each(0.1, 0.03, 0.01))
  var rng = random.new(1), false_alarms = 0
  for _ in 0..100 {
    numbers = List.filled_by(12, round => {
      bustle = if round % 4 == 3 { night } else { 1.0 }
      [600.0, 300.0, mean].map(usual => sample(edit rng, 0, bustle * usual / true_traffic(0)))
    })

    false_alarms += suspects_in(rounds_of(numbers)).size
  }

  // Three standard errors are passed by chance in 10 of 3,600 counts.
  expect false_alarms <= 15
}

// Street 0 hangs on one minute between two 0s. The second is in a huge crowd, and its street's
// level is set by an hour that's busier still.
test "a street whose only link is between two 0s that say nothing doesn't upset the fit" {
  var observations: List<Observation> = [
    seen(0, 0, 0, length: 1h),
    seen(1, 59, 0, length: 1h),
    seen(1, 200, 0, length: 1h),
    seen(2, 200, 100_000, length: 1m),
  ]

  for street in 2..12 {
    for start in 60..119 { observations.push(seen(street, start, 100, length: 1m)) }
  }

  expect suspects_in(observations) == []

  // It's the first of the crowd, which starts after the two 0s.
  observations[4].count.pedestrians = 1_000
  expect suspects_in(observations) == [[2]]
}
