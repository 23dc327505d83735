// Finds what most of the counts agree on.
//
// A least-squares fit takes a kind of mean, in which large counts weigh the most, so two slips on a
// quiet street can pull it nearer to them than to three honest counts. This takes a kind of median
// instead. It fits again and again, and trusts each count less the further it was from the last
// fit, so that each pulls equally hard however large or wrong it is.
import ./fits { Fit, crowd_sums }
import ./links { Network }

// Each takes the fit only part of the way. These are enough for five counts to outvote four.
const ballots = 12

// A count within about 10% of the fit agrees with it, and is trusted no more for being nearer.
const agreement = 0.1

// For each observation, the logarithm of how many times its padded number is above what most of the
// counts imply.
pub fn log_factors(take network: Network) -> List<F64> {
  var trusts = List.filled(network.observations.size, 1.0)
  var fit = Fit.trusting(network, trusts)
  for _ in 0..ballots {
    trusts = log_factors_in(fit, trusts).map(factor => 1.0 / max(factor.abs(), agreement))
    fit = Fit.trusting(fit.network, trusts)
  }

  log_factors_in(fit, trusts)
}

// Compares how busy each observation found its hour with what its whole crowd found.
fn log_factors_in(fit: Fit, trusts: [F64]) -> List<F64> {
  hours = fit.hours()
  totals = crowd_sums(fit.network, List.filled_by(hours.size, at => trusts[at] * hours[at]))
  crowds = crowd_sums(fit.network, trusts)
  List.filled_by(hours.size, at => hours[at] - totals[at] / crowds[at])
}
