// Checks each count against the others, while some are blamed.
//
// A count that's blamed is free to be wrong by a factor of its own, which is the same as fitting
// again without it. The fit is linear, so that takes only a correction to each count's check.
import math
import ./fits { Fit }
import ./matrices { Matrix }

// A count with less support than this can't be checked, as when it's in the only link between two
// sets of streets, or is blamed already. Its true support is then 0, and the rest is rounding.
const min_support = 0.01

// What the other counts say about one. They put its log rate `misfit / support` too high, with a
// variance of `1 / support`.
pub data Check { misfit: F64, support: F64 }

pub fn Check.is_possible(self) -> Bool { @support >= min_support }

// The square of how many standard errors the count is from what the others imply.
pub fn Check.surprise(self) -> F64 {
  if @is_possible() { @misfit * @misfit / @support } else { 0.0 }
}

pub type Inquiry {
  pub readonly fit: Fit,
  pub readonly checks: List<Check>,  // For each observation, with the blamed ones left out.
  pub readonly blamed: List<Size> = [],
  misfits: List<F64>,  // For each observation, with none left out.
  pulls: List<List<F64>>,  // For each observation, how it pulls on each street's level.
  effects: List<List<F64>> = [],  // For each blamed one, how its fault shows in the misfits.
  covariance: Matrix = Matrix.zeros(0),  // Of the sizes of those faults.
}

// A count's support is the weight of its links, less the part that goes into setting the levels.
pub fn Inquiry.new(take fit: Fit, log_rates: [F64]) -> Inquiry {
  observations = fit.network.observations
  var totals = List.filled(observations.size, 0.0)
  var pulls = List.filled(observations.size, List.filled(fit.network.group_of.size, 0.0))
  for at, link in fit.network.links {
    for (own, other) in [(link.a, link.b), (link.b, link.a)] {
      totals[own] += fit.weights[at]
      pulls[own][observations[own].street] += fit.weights[at]
      pulls[own][observations[other].street] -= fit.weights[at]
    }
  }

  misfits = fit.misfits(log_rates)
  checks = List.filled_by(observations.size, at => {
    Check { misfit: misfits[at], support: totals[at] - fit.covariance.quadratic_form(pulls[at]) }
  })

  Inquiry { fit, checks, misfits, pulls }
}

pub fn Inquiry.blame(edit self, observation: Size) {
  require observation < @checks.size and @checks[observation].is_possible()

  @blamed.push(observation)
  @effects.push(@effect_of(observation))
  @update_covariance()
  @checks = @checks_after(:blaming, @blamed.size - 1)
}

// The misfits that there would be if this count's log rate were 1, and all of the others' were 0.
// `Fit.misfits` would give the same, but takes several times as long.
fn Inquiry.effect_of(self, faulty: Size) -> List<F64> {
  levels = @fit.covariance.times(@pulls[faulty])
  var effect = @pulls.map(pull => -math.dot(pull, levels))
  for at, link in @fit.network.links {
    if not link.has(faulty) { continue }
    effect[faulty] += @fit.weights[at]
    effect[if link.a == faulty { link.b } else { link.a }] -= @fit.weights[at]
  }

  effect
}

pub fn Inquiry.clear(edit self, observation: Size) {
  at = @position_of(observation)
  @checks = @checks_after(:clearing, at)
  _ = @blamed.remove(at)
  _ = @effects.remove(at)
  @update_covariance()
}

// The checks as they would be if this count were cleared, and the others were still blamed.
pub fn Inquiry.checks_if_cleared(self, observation: Size) -> List<Check> {
  @checks_after(:clearing, @position_of(observation))
}

fn Inquiry.position_of(self, observation: Size) -> Size {
  @blamed.find(observation) else panic("that count isn't blamed")
}

fn Inquiry.update_covariance(edit self) {
  @covariance = Matrix { rows: @effects.map(effect => @blamed.map(other => effect[other])) }
  @covariance.invert()
}

type Change = blaming | clearing

// Blaming a count takes from the checks what its fault explains and the other faults can't, and
// clearing it puts that back. `fault` is its position in `blamed`.
fn Inquiry.checks_after(self, change: Change, fault: Size) -> List<Check> {
  sign = match change {
    :blaming => -1.0
    :clearing => 1.0
  }

  shares = @covariance.rows[fault]
  var effect = List.filled(@checks.size, 0.0), size = 0.0
  for other, share in shares {
    size += share * @misfits[@blamed[other]]
    for at, each in @effects[other] { effect[at] += share * each }
  }

  List.filled_by(@checks.size, at => Check {
    misfit: @checks[at].misfit + sign * effect[at] * size / shares[fault],
    support: @checks[at].support + sign * effect[at] * effect[at] / shares[fault],
  })
}
