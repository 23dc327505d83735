// Finds what most of the counts agree on.
//
// A least-squares fit takes a kind of mean, in which large counts weigh the most, so two slips on a
// quiet street can pull it nearer to them than to three honest counts. This takes a kind of median
// instead. It fits again and again, and trusts each count less the further it was from the last
// fit, so that each pulls equally hard however large or wrong it is.
import ./fits { Fit, crowd_sums }
import ./links { Network }
import ./zeros

// Each takes the fit only part of the way. These are enough for five counts to outvote four.
const ballots = 12

// A few more ballots settle any tie, as `zeros.votes_of` says.
const tiebreaks = 4

// A count within about 10% of the fit agrees with it, and is trusted no more for being nearer.
const agreement = 0.1

// An observation's *deviation* is the logarithm of how many times its padded number is above what
// most of the counts imply. It's negative for one that's below.
pub fn deviations(take network: Network) -> List<F64> {
  var precisions = List.filled(network.observations.size, 1.0)
  var fit = Fit.with_precisions(network, precisions)
  for ballot in 0..ballots + tiebreaks {
    for at, deviation in deviations_in(fit, precisions) {
      count = fit.network.observations[at].count
      votes = zeros.votes_of(count, deviation, is_tiebreak: ballot >= ballots)
      precisions[at] = max(votes / max(deviation.abs(), agreement), zeros.min_ballot_precision)
    }

    fit = Fit.with_precisions(fit.network, precisions)
  }

  deviations_in(fit, precisions)
}

// Compares how busy each observation found its hour with what its whole crowd found.
fn deviations_in(fit: Fit, precisions: [F64]) -> List<F64> {
  hours = fit.hours()
  totals = crowd_sums(fit.network, List.filled_by(hours.size, at => precisions[at] * hours[at]))
  crowds = crowd_sums(fit.network, precisions)
  List.filled_by(hours.size, at => hours[at] - totals[at] / crowds[at])
}
