// Finds the counts that disagree with the rest.
//
// Each count is given the chance to be wrong by a factor of its own. If that improves the fit by
// more than chance would, the count disagrees. One bad count also makes its honest partners look
// wrong, so the worst is allowed for first, and the others are then judged again.
import ./fits { Fit, padded }
import ./links { Network }

const max_disagreements = 100

// Three standard errors, squared, as all of the surprises below are.
const surprise_limit = 9.0

// A count whose surprise is within this of the worst explains the data about as well.
const surprise_tie = 4.0

// A count with less support than this can't be checked, as when it's in the only link between two
// sets of streets. Its true support is then 0, and the rest is rounding.
const min_support = 0.01

// A count is trusted as if it had seen this many more, or a 0 would be too vague to disagree with
// much. It's then listed where about seven usually pass, which is as rare as three standard errors.
// The numbers that the estimates expect won't do here, since a wild count distorts them.
const extra_weight = 1.0

// An observation that saw `factor` times as many pedestrians as the others imply.
pub data Suspect { observation: Size, factor: F64, standard_errors: F64 }

// A fault in any one of these counts would explain it, and the data can't say which.
pub data Disagreement { suspects: List<Suspect> }

// The worst comes first.
pub data Findings { disagreements: List<Disagreement>, has_more: Bool }

// What the other counts say about one. They put its log rate `misfit / support` too high, with a
// variance of `1 / support`.
data Check { misfit: F64, support: F64 }

fn Check.surprise(self) -> F64 {
  if @support < min_support { 0.0 } else { @misfit * @misfit / @support }
}

pub fn find(take network: Network, limit: Size = max_disagreements) -> Findings {
  numbers = network.observations.map(each => padded(each.count) + extra_weight)
  fit = Fit.weighed_by(network, numbers)
  var checks = first_checks(fit), effects = List<List<F64>>(), disagreements = List<Disagreement>()
  loop {
    worst = checks.find_max_by(check => check.surprise()) else break
    if checks[worst].surprise() <= surprise_limit { break }
    if disagreements.size == limit { return Findings { disagreements, has_more: true } }

    effect = effect_of(fit, worst, checks[worst], effects)
    later = allowing_for(checks, checks[worst], effect)
    disagreements.push(Disagreement { suspects: suspects_among(checks, later, checks[worst]) })
    checks = later
    effects.push(effect)
  }

  Findings { disagreements, has_more: false }
}

// A count's support is the weight of its links, less the part that goes into setting the levels.
fn first_checks(fit: Fit) -> List<Check> {
  observations = fit.network.observations
  var totals = List.filled(observations.size, 0.0)
  var pulls = List.filled(observations.size, List.filled(fit.network.group_of.size, 0.0))
  for at, link in fit.network.links {
    for (own, other) in [(link.a, link.b), (link.b, link.a)] {
      totals[own] += fit.weights[at]
      pulls[own][observations[own].street] += fit.weights[at]
      pulls[own][observations[other].street] -= fit.weights[at]
    }
  }

  misfits = fit.misfits(fit.log_rates())
  List.filled_by(observations.size, at => {
    Check { misfit: misfits[at], support: totals[at] - fit.covariance.quadratic_form(pulls[at]) }
  })
}

// How a fault in one count shows in every count's misfit, for each standard error of its size, once
// the earlier faults are allowed for. This is a step of Gram-Schmidt, which saves fitting again.
fn effect_of(fit: Fit, faulty: Size, check: Check, earlier_effects: [List<F64>]) -> List<F64> {
  var fault = List.filled(fit.network.observations.size, 0.0)
  fault[faulty] = 1.0

  var effect = fit.misfits(fault)
  for earlier in earlier_effects {
    for at, share in earlier { effect[at] -= share * earlier[faulty] }
  }

  effect.map(share => share / check.support.sqrt())
}

fn allowing_for(checks: [Check], faulty: Check, effect: [F64]) -> List<Check> {
  standard_errors = faulty.misfit / faulty.support.sqrt()
  List.filled_by(checks.size, at => Check {
    misfit: checks[at].misfit - effect[at] * standard_errors,
    support: checks[at].support - effect[at] * effect[at],
  })
}

// The counts that looked about as bad as the worst, and are cleared by allowing for it.
fn suspects_among(checks: [Check], later: [Check], worst: Check) -> List<Suspect> {
  var suspects = List<Suspect>()
  for observation, check in checks {
    surprise = check.surprise()
    if surprise >= worst.surprise() - surprise_tie
        and later[observation].surprise() < surprise / 2.0 {
      factor = (check.misfit / check.support).exp()
      suspects.push(Suspect { observation, factor, standard_errors: surprise.sqrt() })
    }
  }

  suspects.sorted_by(suspect => -suspect.standard_errors)
}
