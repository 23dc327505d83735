// How much each count may say against the others.
//
// A fit goes by a count's padded number. Where hardly anyone is expected, that's mostly padding, so
// a 0 or a 1 would seem far too high, and its partners too low. These functions allow for that, by
// `deviations`, which say how far above the vote each padded number is.
import ./diaries { Count }
import ./fits { Fit, crowd_sums, padded }
import ./links { Network }

// A count is trusted as if it had seen this many more, or a 0 would be too vague to disagree with
// much. It's then listed where about seven usually pass, which is as rare as three standard errors.
// The numbers that the estimates expect won't do here, since a wild count distorts them.
const extra_weight = 1.0

// A count with fewer pedestrians than this may be many times too high by mere chance.
const few = 10

// By Poisson's law, a count that's too high is no more surprising than twice its pedestrians times
// its log factor. This much of that keeps false alarms as rare as three standard errors should be.
const surprise_per_pedestrian = 1.5

// A count that says nothing still has to give its street a level.
const min_number = 0.01

// For each observation, the number of pedestrians that it's trusted as much as.
pub fn trusted_numbers(network: Network, deviations: [F64]) -> List<F64> {
  counts = network.observations.map(each => each.count)
  passed = crowd_sums(network, counts.map(count => F64(count.pedestrians)))
  List.filled_by(counts.size, at => {
    // A round in which nobody passed suits any ratio.
    number = if passed[at] == 0.0 { 0.0 } else { trusted_number(counts[at], deviations[at]) }
    max(number, min_number)
  })
}

fn trusted_number(count: Count, deviation: F64) -> F64 {
  own = padded(count) + extra_weight
  if deviation <= 0.0 or count.pedestrians >= few { return own }

  // The fewer are expected, the less a 0 shows. It can't be ignored, since it may be all that shows
  // another count to be too high.
  if count.pedestrians == 0 { return own / deviation.exp() }

  min(own, surprise_per_pedestrian * F64(count.pedestrians) / deviation)
}

// The fit's log rates, except that no 0 is padded to more than the vote expects.
pub fn capped_log_rates(fit: Fit, deviations: [F64]) -> List<F64> {
  var rates = fit.log_rates()
  for at, each in fit.network.observations {
    if each.count.pedestrians == 0 { rates[at] -= max(deviations[at], 0.0) }
  }

  rates
}
