// Finds the counts that disagree with the rest.
//
// Each count is given the chance to be wrong by a factor of its own. If that improves the fit by
// more than chance would, the count is blamed. One bad count also makes honest ones look wrong, and
// distorts how wrong another looks, so each is judged with all of the other blamed ones left out.
// A few bad counts can even look better than more honest ones, so the blame starts with a vote.
import ./evidence
import ./fits { Fit, precision_of }
import ./inquiries { Check, Inquiry }
import ./links { Network, Observation }
import ./votes

const max_disagreements = 100

// Three standard errors, squared, as all of the surprises below are.
const surprise_limit = 9.0

// A count whose surprise is within this of the worst explains the data about as well.
const surprise_tie = 4.0

// Surprises that are this near differ only by rounding, which mustn't pass the blame to and fro.
const surprise_rounding = 0.001

// The blame nearly always settles in one or two.
const max_reviews = 4

// An observation that saw `factor` times as many pedestrians as the others imply.
pub data Suspect { observation: Size, factor: F64, standard_errors: F64 }

// A fault in any one of these counts would explain it, and the data can't say which. The one with
// the most standard errors comes first.
pub data Disagreement { suspects: List<Suspect> } where not suspects.is_empty()

fn Disagreement.standard_errors(self) -> F64 { @suspects[0].standard_errors }

// Whether it would say that a count of 0 is too high.
fn Disagreement.blames_padding(self, observations: [Observation]) -> Bool {
  @suspects.any(each => observations[each.observation].count.pedestrians == 0 and each.factor > 1.0)
}

pub data Findings { disagreements: List<Disagreement>, has_more: Bool }

pub fn find(network: Network, limit: Size = max_disagreements) -> Findings {
  // A count of 0 is never said to be too high.
  claim every each in result.disagreements {
    every suspect in each.suspects {
      network.observations.get(suspect.observation) is some(seen)
        and not (seen.count.pedestrians == 0 and suspect.factor > 1.0)
    }
  }

  // The worst comes first.
  claim every i in 1..result.disagreements.size {
    not (result.disagreements[i - 1].standard_errors() < result.disagreements[i].standard_errors())
  }

  // Blaming one more than the limit shows whether there are more.
  inquiry = inquire(network, limit + 1)
  found = inquiry.blamed.filter_map(observation => disagreement_over(inquiry, observation))

  // A 0 can still look too high if the blame ends up far from the vote. Only its padding is at
  // fault then, so its partners aren't listed either.
  real = found.filter(each => not each.blames_padding(network.observations))
  var disagreements = real.sorted_by(each => -each.standard_errors())
  disagreements.truncate(limit)
  Findings { disagreements, has_more: inquiry.blamed.size > limit }
}

// Blames the counts that disagree, or the worst `most` of them.
fn inquire(network: Network, most: Int) -> Inquiry {
  deviations = votes.deviations(network)
  precisions = evidence.trusted_numbers(network, deviations).map(number => precision_of(number))
  fit = Fit.with_precisions(network, precisions)
  log_rates = evidence.capped_log_rates(fit, deviations)
  var inquiry = Inquiry(fit, log_rates)
  for at in outvoted(deviations, precisions) {
    if inquiry.blamed.size < most and inquiry.checks[at].is_possible() { inquiry.blame(at) }
  }

  for _ in 0..max_reviews {
    while inquiry.blamed.size < most and worst_of(inquiry.checks) is some(worst) {
      inquiry.blame(worst)
    }

    if not review(edit inquiry) { break }
  }

  inquiry
}

// The counts that are surprisingly far from what most imply, with the worst first. That takes the
// vote as exact, so a review may clear some.
fn outvoted(deviations: [F64], precisions: [F64]) -> List<Size> {
  surprises = List.filled_by(precisions.size, at => deviations[at].powi(2) * precisions[at])
  observations = List<Size>.filled_by(precisions.size, at => at)
  observations.filter(at => surprises[at] > surprise_limit).sorted_by(at => -surprises[at])
}

// The most surprising count, if it's more so than chance allows.
fn worst_of(checks: [Check]) -> Size? {
  worst = try checks.find_max_by(check => check.surprise())
  if checks[worst].surprise() > surprise_limit { worst } else { none }
}

// Clears each count that the other blamed ones explain, or passes its blame to a worse count.
// Returns whether that changed anything.
fn review(edit inquiry: Inquiry) -> Bool {
  var has_changed = false
  for observation in copy inquiry.blamed {
    checks = inquiry.checks_if_cleared(observation)
    worst = worst_of(checks)
    own = checks[observation].surprise()
    if worst is some(at) and checks[at].surprise() < own + surprise_rounding { continue }

    inquiry.clear(observation)
    if worst is some(at) { inquiry.blame(at) }
    has_changed = true
  }

  has_changed
}

// If the last review changed something, a count that's blamed may no longer disagree.
fn disagreement_over(inquiry: Inquiry, blamed: Size) -> Disagreement? {
  checks = inquiry.checks_if_cleared(blamed)
  if checks[blamed].surprise() <= surprise_limit { return none }
  Disagreement { suspects: suspects_among(checks, inquiry.checks, checks[blamed]) }
}

// The counts that look about as bad as the blamed one, and are cleared by blaming it.
fn suspects_among(checks: [Check], later: [Check], blamed: Check) -> List<Suspect> {
  var suspects = List<Suspect>()
  for observation, check in checks {
    surprise = check.surprise()
    if surprise >= blamed.surprise() - surprise_tie
        and later[observation].surprise() < surprise / 2.0 {
      factor = (check.misfit / check.support).exp()
      suspects.push(Suspect { observation, factor, standard_errors: surprise.sqrt() })
    }
  }

  suspects.sorted_by(suspect => -suspect.standard_errors)
}
