import ./helpers { fieldwork, network_of }
import ./links { Observation }

fn inquiry_into(observations: [Observation]) -> Inquiry {
  precisions = observations.map(each => fits.precision_of(fits.padded(each.count)))
  fit = Fit.with_precisions(network_of(50, observations), precisions)
  Inquiry(fit, fit.log_rates())
}

// Counts 0 to 9 are the first two rounds. At most three steps can't leave either with a lone count.
type Early = Size where it < 10

test "after any blaming and clearing, the checks are those of a fit without the blamed" (
  steps: [Early; 3],
) {
  observations = fieldwork(1)
  var inquiry = inquiry_into(observations)
  for at in steps {
    if inquiry.blamed.has(at) { inquiry.clear(at) } else { inquiry.blame(at) }
  }

  kept = List<Size>.filled_by(observations.size, at => at).filter(at => not inquiry.blamed.has(at))
  for i, expected in inquiry_into(kept.map(at => observations[at])).checks {
    expect (inquiry.checks[kept[i]].misfit - expected.misfit).abs() < 1e-9
    expect (inquiry.checks[kept[i]].support - expected.support).abs() < 1e-9
  }

  expect inquiry.blamed.all(at => not inquiry.checks[at].is_possible())
}
