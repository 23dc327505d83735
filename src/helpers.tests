// What several modules' tests share.
import ./diaries { Count }
import ./links { Network, Observation }
import ./spans { Span }

pub fn minute(n: Int) -> Moment { Moment.epoch() + n * 1m }

// A count of a street, which starts at that minute.
pub fn seen(
  street: Size,
  start: Int,
  pedestrians: Int = 100,
  length: Duration = 10m,
) -> Observation {
  time = Span { start: minute(start), end: minute(start) + length }
  Observation { street, count: Count { time, pedestrians } }
}

pub fn network_of(street_count: Size, observations: [Observation]) -> Network {
  Network(street_count, observations.sorted_by(each => each.count.time.start))
}
