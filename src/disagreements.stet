// Finds the counts that disagree with the rest.
//
// Each count is given the chance to be wrong by a factor of its own. If that improves the fit by
// more than chance would, the count is blamed. One bad count also makes honest ones look wrong, and
// distorts how wrong another looks, so each is judged with all of the other blamed ones left out.
// A few bad counts can even look better than more honest ones, so the blame starts with a vote.
// Counts of 0 need care at each stage, and zeros.stet has all of that.
import ./fits { Fit }
import ./inquiries { Check, Inquiry }
import ./links { Network }
import ./votes
import ./zeros

const max_disagreements = 100

// Three standard errors, squared, as all of the surprises below are.
const surprise_limit = 9.0

// A count whose surprise is within this of the worst explains the data about as well.
const surprise_tie = 4.0

// Blaming a count takes nearly all of the surprise from one that looked wrong for the same fault,
// and hardly any from one with a fault of its own. This share of it is halfway between the two.
const surprise_left_if_explained = 0.5

// Surprises that are this near differ only by rounding, which mustn't pass the blame to and fro.
const surprise_rounding = 0.001

// The blame nearly always settles in one or two.
const max_reviews = 4

// An observation that saw `factor` times as many pedestrians as the others imply.
pub data Suspect { observation: Size, factor: F64, standard_errors: F64 }

// A fault in any one of these counts would explain it, and the data can't say which. The one with
// the most standard errors comes first.
pub data Disagreement { suspects: List<Suspect> } where not suspects.is_empty()

fn Disagreement.standard_errors(self) -> F64 { @suspects[0].standard_errors }

pub data Findings { disagreements: List<Disagreement>, has_more: Bool }

pub fn find(network: Network, limit: Size = max_disagreements) -> Findings {
  // A count of 0 is never said to be too high.
  claim every each in result.disagreements {
    every suspect in each.suspects {
      network.observations.get(suspect.observation) is some(seen)
        and not (seen.count.pedestrians == 0 and suspect.factor > 1.0)
    }
  }

  // The worst comes first.
  claim every i in 1..result.disagreements.size {
    not (result.disagreements[i - 1].standard_errors() < result.disagreements[i].standard_errors())
  }

  // Blaming one more than the limit shows whether there are more.
  inquiry = inquire(network, limit + 1)
  found = inquiry.blamed.filter_map(observation => disagreement_over(inquiry, observation))

  // If one suspect is only a 0's padding, its partners aren't at fault either.
  real = found.filter(each => not each.suspects.any(suspect => {
    zeros.blames_padding(network.observations[suspect.observation].count, suspect.factor)
  }))

  var disagreements = real.sorted_by(each => -each.standard_errors())
  disagreements.truncate(limit)
  Findings { disagreements, has_more: inquiry.blamed.size > limit }
}

// Blames the counts that disagree, or the worst `most` of them.
fn inquire(network: Network, most: Int) -> Inquiry {
  // The vote says roughly how far off each count is, without being swayed by the wrong ones.
  deviations = votes.deviations(network)

  // The inquiry gives exact figures, but it needs the vote to tell it what a small count shows.
  precisions = zeros.precisions(network, deviations)
  fit = Fit.with_precisions(network, precisions)
  log_rates = zeros.capped_log_rates(fit, deviations)
  var inquiry = Inquiry(fit, log_rates)

  // The counts that lost the vote are blamed first, so that they can't make honest ones look wrong.
  for at in outvoted(deviations, precisions) {
    if inquiry.blamed.size < most and inquiry.checks[at].is_possible() { inquiry.blame(at) }
  }

  // Then any that still disagree are blamed, and the blame is reviewed until it settles.
  for _ in 0..max_reviews {
    while inquiry.blamed.size < most and worst_of(inquiry.checks) is some(worst) {
      inquiry.blame(worst)
    }

    if not review(edit inquiry) { break }
  }

  inquiry
}

// The counts that are surprisingly far from what most imply, with the worst first. That takes the
// vote as exact, so a review may clear some.
fn outvoted(deviations: [F64], precisions: [F64]) -> List<Size> {
  surprises = List.filled_by(precisions.size, at => deviations[at].powi(2) * precisions[at])
  observations = List<Size>.filled_by(precisions.size, at => at)
  observations.filter(at => surprises[at] > surprise_limit).sorted_by(at => -surprises[at])
}

// The most surprising count, if it's more so than chance allows.
fn worst_of(checks: [Check]) -> Size? {
  worst = try checks.find_max_by(check => check.surprise())
  if checks[worst].surprise() > surprise_limit { worst } else { none }
}

// Clears each count that the other blamed ones explain, or passes its blame to a worse count.
// Returns whether that changed anything.
fn review(edit inquiry: Inquiry) -> Bool {
  var has_changed = false
  for observation in copy inquiry.blamed {
    checks = inquiry.checks_if_cleared(observation)
    worst = worst_of(checks)
    own = checks[observation].surprise()
    if worst is some(at) and checks[at].surprise() < own + surprise_rounding { continue }

    inquiry.clear(observation)
    if worst is some(at) { inquiry.blame(at) }
    has_changed = true
  }

  has_changed
}

// If the last review changed something, a count that's blamed may no longer disagree.
fn disagreement_over(inquiry: Inquiry, blamed: Size) -> Disagreement? {
  checks = inquiry.checks_if_cleared(blamed)
  if checks[blamed].surprise() <= surprise_limit { return none }
  suspects = suspects_among(before: checks, after: inquiry.checks, blamed: checks[blamed])
  Disagreement { suspects }
}

// The counts that look about as bad as the blamed one, and are explained by blaming it. The two
// lists have every count's check, from before and after that one is blamed.
fn suspects_among(before: [Check], after: [Check], blamed: Check) -> List<Suspect> {
  var suspects = List<Suspect>()
  for observation, check in before {
    surprise = check.surprise()
    if surprise >= blamed.surprise() - surprise_tie
        and after[observation].surprise() < surprise * surprise_left_if_explained {
      factor = (check.misfit / check.support).exp()
      suspects.push(Suspect { observation, factor, standard_errors: surprise.sqrt() })
    }
  }

  suspects.sorted_by(suspect => -suspect.standard_errors)
}
