// How the search for disagreements treats a count of 0, or of very few.
//
// A fit works on logarithms, so it pads each count with half a pedestrian. Where hardly anyone is
// expected, a padded 0 or 1 is many times too high, and makes its partners look too low. But a 0
// can't be ignored, since it's wrong where many were expected, and it may be all that shows another
// count to be too high. So each stage of the search allows for the padding:
//
// 1. In the vote, the padding doesn't count as pedestrians who were seen (`votes_of`). The vote
//    gives each count a deviation, which is above 0 if its padded number looks too high.
// 2. The inquiry trusts a small count less, the further it is above the vote (`precisions`).
// 3. The inquiry pads no 0 to more than the vote expects (`capped_log_rates`).
// 4. A disagreement that still says that a 0 is too high is left out (`blames_padding`).
//
// The first two stages can take a count's precision down to nothing, and a street with only such
// counts would have no level. So each has a floor, in its own unit: `min_ballot_precision` and
// `min_trusted_number`. A link weighs by the product of two precisions, which can still be lost in
// rounding, so fits.stet has a third floor, `min_link_weight`, under the links of every fit.
import ./diaries { Count }
import ./fits { Fit, crowd_sums, padded, precision_of }
import ./links { Network }

// In the vote, each count starts with a precision of 1.
pub const min_ballot_precision = 0.001

// In the inquiry, no count is trusted less than one of this many pedestrians.
const min_trusted_number = 0.01

// A count is trusted as if it had seen this many more, or a 0 would be too vague to disagree with
// much. It's then listed where about seven usually pass, which is as rare as three standard errors.
// The numbers that the estimates expect won't do here, since a wild count distorts them.
const extra_pedestrians = 1.0

// A count with fewer pedestrians than this may be many times too high by mere chance.
const few = 10

// By Poisson's law, a count that's too high is no more surprising than twice its pedestrians times
// its deviation. This much of that keeps false alarms as rare as three standard errors should be.
const surprise_per_pedestrian = 1.5

// How much of a vote a count has in a ballot. Its padding has no vote for more pedestrians, so a 0
// can only pull the fit down.
//
// A tie would leave the fit anywhere between its two sides, and a street's 0s could then seem to
// show that some pedestrians pass. So a tiebreak goes to the lower side.
pub fn votes_of(count: Count, deviation: F64, is_tiebreak: Bool) -> F64 {
  if deviation <= 0.0 { return 1.0 }
  votes = F64(count.pedestrians) / padded(count)
  if is_tiebreak { votes / max(deviation, 1.0) } else { votes }
}

// For each observation, how much the inquiry trusts it.
pub fn precisions(network: Network, deviations: [F64]) -> List<F64> {
  counts = network.observations.map(each => each.count)
  passed = crowd_sums(network, counts.map(count => F64(count.pedestrians)))
  List.filled_by(counts.size, at => {
    // A round in which nobody passed suits any ratio.
    number = if passed[at] == 0.0 { 0.0 } else { trusted_number(counts[at], deviations[at]) }
    precision_of(max(number, min_trusted_number))
  })
}

// The count is trusted as much as one of this many pedestrians.
fn trusted_number(count: Count, deviation: F64) -> F64 {
  own = padded(count) + extra_pedestrians
  if deviation <= 0.0 or count.pedestrians >= few { return own }

  // The fewer are expected, the less a 0 shows.
  if count.pedestrians == 0 { return own / deviation.exp() }

  min(own, surprise_per_pedestrian * F64(count.pedestrians) / deviation)
}

// The fit's log rates, except that no 0 is padded to more than the vote expects.
pub fn capped_log_rates(fit: Fit, deviations: [F64]) -> List<F64> {
  var rates = fit.log_rates()
  for at, each in fit.network.observations {
    if each.count.pedestrians == 0 { rates[at] -= max(deviations[at], 0.0) }
  }

  rates
}

// Whether that factor says that a 0 is too high, which only its padding can be. That still happens
// if the blame ends up far from the vote.
pub fn blames_padding(count: Count, factor: F64) -> Bool { count.pedestrians == 0 and factor > 1.0 }
