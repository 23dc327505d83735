// Finds what most of the counts agree on.
//
// A least-squares fit takes a kind of mean, in which large counts weigh the most, so two slips on a
// quiet street can pull it nearer to them than to three honest counts. This takes a kind of median
// instead. It fits again and again, and trusts each count less the further it was from the last
// fit, so that each pulls equally hard however large or wrong it is.
import ./diaries { Count }
import ./fits { Fit, crowd_sums, padded }
import ./links { Network }

// Each takes the fit only part of the way. These are enough for five counts to outvote four.
const ballots = 12

// A tie would leave the fit anywhere between its two sides, and a street's 0s could then seem to
// show that some pedestrians pass. So in a few more ballots, it goes to the lower side.
const tiebreaks = 4

// A count within about 10% of the fit agrees with it, and is trusted no more for being nearer.
const agreement = 0.1

// A street whose counts weren't trusted at all would have no level.
const min_trust = 0.001

// For each observation, the logarithm of how many times its padded number is above what most of the
// counts imply.
pub fn log_factors(take network: Network) -> List<F64> {
  var trusts = List.filled(network.observations.size, 1.0)
  var fit = Fit.trusting(network, trusts)
  for ballot in 0..ballots + tiebreaks {
    for at, factor in log_factors_in(fit, trusts) {
      votes = votes_of(fit.network.observations[at].count, factor, is_tiebreak: ballot >= ballots)
      trusts[at] = max(votes / max(factor.abs(), agreement), min_trust)
    }

    fit = Fit.trusting(fit.network, trusts)
  }

  log_factors_in(fit, trusts)
}

// A count's padding has no vote for more pedestrians, so a 0 can only pull the fit down.
fn votes_of(count: Count, log_factor: F64, is_tiebreak: Bool) -> F64 {
  if log_factor <= 0.0 { return 1.0 }
  votes = F64(count.pedestrians) / padded(count)
  if is_tiebreak { votes / max(log_factor, 1.0) } else { votes }
}

// Compares how busy each observation found its hour with what its whole crowd found.
fn log_factors_in(fit: Fit, trusts: [F64]) -> List<F64> {
  hours = fit.hours()
  totals = crowd_sums(fit.network, List.filled_by(hours.size, at => trusts[at] * hours[at]))
  crowds = crowd_sums(fit.network, trusts)
  List.filled_by(hours.size, at => hours[at] - totals[at] / crowds[at])
}
