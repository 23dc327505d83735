// What several modules' tests share.
import random
import ./diaries { Count }
import ./links { Network, Observation }
import ./spans { Span }
import ./state { State }
import ./walking { Place, Visit }

pub fn minute(n: Int) -> Moment { Moment.epoch() + n * 1m }

pub fn place_of(state: State, street: Str) -> Place {
  (state.streets.get(street) else panic("there's no such street")).place()
}

// Stores a slot with none of a route's checks, at its street's place unless it's given another.
// Returns false if the person has no time to walk there.
pub fn book(
  edit state: State,
  person: Str,
  id: Str,
  street: Str,
  time: Span,
  place: Place? = none,
) -> Bool {
  var diary = state.diary(person)
  is_booked = diary.book(id, street, Visit { place: place else place_of(state, street), time })
  if is_booked { state.diaries.put(person, diary) }
  is_booked
}

// Stores a slot's count in the same way. Returns false if it overlaps another of that person's.
pub fn report(edit state: State, person: Str, id: Str, count: Count) -> Bool {
  var diary = state.diary(person)
  is_reported = diary.report(diary.find(id) else panic("there's no such slot"), count)
  if is_reported { state.diaries.put(person, diary) }
  is_reported
}

// A count of a street, which starts at that minute.
pub fn seen(
  street: Size,
  start: Int,
  pedestrians: Int = 100,
  length: Duration = 10m,
) -> Observation {
  time = Span { start: minute(start), end: minute(start) + length }
  Observation { street, count: Count { time, pedestrians } }
}

pub fn network_of(street_count: Size, observations: [Observation]) -> Network {
  Network(street_count, observations.sorted_by(each => each.count.time.start))
}

// Whether two numbers differ by at most that share of the second.
pub fn is_near(value: F64, expected: F64, share: F64 = 1e-9) -> Bool {
  (value - expected).abs() <= share * expected.abs()
}

// A made-up town, whose streets' traffic ranges over a factor of about 50.
pub fn true_traffic(street: Size) -> F64 { 10.0 * (F64(street * 7 % 50) / 12.5).exp() }

// What a student would count there, when the town is `bustle` times as busy as usual. That's
// Poisson's arrivals, at a rate that strays by about 15%.
pub fn sample(edit rng: random.Rng, street: Size, bustle: F64) -> Int {
  var stray = -6.0
  for _ in 0..12 { stray += rng.float() }

  var time_left = true_traffic(street) * bustle * (0.15 * stray).exp(), arrivals = 0
  loop {
    time_left += (1.0 - rng.float()).ln()
    if time_left < 0.0 { return arrivals }
    arrivals += 1
  }
}

// Sixty rounds in that town, each of five of its 50 streets.
pub fn fieldwork(seed: u64) -> List<Observation> {
  var rng = random.new(seed), observations = List<Observation>()
  var streets = List<Size>.filled_by(50, street => street)
  for round in 0..60 {
    if round % 10 == 0 { rng.shuffle(edit streets) }
    bustle = 0.5 + 3.0 * rng.float()
    for street in streets[round % 10 * 5..][..5] {
      observations.push(seen(street, round * 15, sample(edit rng, street, bustle)))
    }
  }

  observations
}

// Ten rounds of streets 0, 1 and 2, which a count finds `mean`, 100 and 100 pedestrians in on
// average.
pub fn quiet_and_busy(seed: u64, mean: F64) -> List<Observation> {
  var rng = random.new(seed), observations = List<Observation>()
  for round in 0..10 {
    for street, usual in [mean, 100.0, 100.0] {
      pedestrians = sample(edit rng, street, usual / true_traffic(street))
      observations.push(seen(street, round * 15, pedestrians))
    }
  }

  observations
}
