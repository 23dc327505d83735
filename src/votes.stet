// Finds what most of the counts agree on.
//
// A least-squares fit takes a kind of mean, in which large counts weigh the most, so two slips on a
// quiet street can pull it nearer to them than to three honest counts. This takes a kind of median
// instead. It fits again and again, and trusts each count less the further it was from the last
// fit, so that each pulls equally hard however large or wrong it is.
import ./diaries { Count }
import ./fits { Fit, crowd_sums, padded }
import ./links { Network }

// Each takes the fit only part of the way. These are enough for five counts to outvote four.
const ballots = 12

// A tie would leave the fit anywhere between its two sides, and a street's 0s could then seem to
// show that some pedestrians pass. So in a few more ballots, it goes to the lower side.
const tiebreaks = 4

// A count within about 10% of the fit agrees with it, and is trusted no more for being nearer.
const agreement = 0.1

// A street whose counts weren't trusted at all would have no level.
const min_trust = 0.001

// An observation's *deviation* is the logarithm of how many times its padded number is above what
// most of the counts imply. It's negative for one that's below.
pub fn deviations(take network: Network) -> List<F64> {
  var precisions = List.filled(network.observations.size, 1.0)
  var fit = Fit.with_precisions(network, precisions)
  for ballot in 0..ballots + tiebreaks {
    for at, deviation in deviations_in(fit, precisions) {
      votes =
        votes_of(fit.network.observations[at].count, deviation, is_tiebreak: ballot >= ballots)
      precisions[at] = max(votes / max(deviation.abs(), agreement), min_trust)
    }

    fit = Fit.with_precisions(fit.network, precisions)
  }

  deviations_in(fit, precisions)
}

// A count's padding has no vote for more pedestrians, so a 0 can only pull the fit down.
fn votes_of(count: Count, deviation: F64, is_tiebreak: Bool) -> F64 {
  if deviation <= 0.0 { return 1.0 }
  votes = F64(count.pedestrians) / padded(count)
  if is_tiebreak { votes / max(deviation, 1.0) } else { votes }
}

// Compares how busy each observation found its hour with what its whole crowd found.
fn deviations_in(fit: Fit, precisions: [F64]) -> List<F64> {
  hours = fit.hours()
  totals = crowd_sums(fit.network, List.filled_by(hours.size, at => precisions[at] * hours[at]))
  crowds = crowd_sums(fit.network, precisions)
  List.filled_by(hours.size, at => hours[at] - totals[at] / crowds[at])
}
