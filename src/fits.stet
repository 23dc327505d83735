// Estimates each street's traffic, relative to the others in its group.
//
// A count's rate is taken to be its street's traffic times a factor for the hour, which all streets
// share. That factor cancels in the ratio of two simultaneous counts. So each link measures the
// difference between two streets' *levels*, the logarithms of their traffic, and the levels are
// those that suit all of the links best, by weighted least squares.
import json { Json }
import ./diaries { Count }
import ./links { Network, is_chained, shared_time }
import ./matrices { Matrix }

// How far a street's rate strays from the town's daily rhythm, over and above chance. Without this,
// any two large counts would seem to disagree.
const local_variation = 0.15

// Half a pedestrian is added to each count, so that an empty street has a logarithm.
const padding = 0.5

// After one, a quiet street's interval is still too narrow. A third changes little.
const refits = 2

// A lighter link would be lost in rounding, and could leave a street with no level. Only the search
// for disagreements trusts counts little enough to reach this, as zeros.stet explains.
const min_link_weight = 1e-10

// A 95% interval reaches this many standard errors each way.
const interval_width = 1.96

pub type Fit {
  pub readonly network: Network,
  pub readonly weights: List<F64>,   // For each link, how much it's trusted.
  pub readonly covariance: Matrix,   // Of the levels.
  levels: List<F64>,                 // They add up to 0 in each group.
  precisions_per_minute: List<F64>,  // For each observation.
}

// A ratio, and its 95% interval.
pub data Ratio { value: F64, low: F64, high: F64 }
pub Ratio is Json

// If each count were trusted by its own number, a quiet street's high counts would outweigh its low
// ones, and it would look too busy. So that's only a start, and the counts are then trusted by the
// numbers that the last fit expects.
pub fn Fit.new(take network: Network) -> Fit {
  claim identical(result.network, old network)

  own = network.observations.map(each => precision_of(padded(each.count)))
  var fit = Fit.with_precisions(network, own)
  for _ in 0..refits {
    expected = fit.expected_numbers().map(number => precision_of(number))
    fit = Fit.with_precisions(fit.network, expected)
  }

  fit
}

// An observation's *precision* is how much it's trusted, and is spread evenly over its minutes.
// `precision_of` gives that of a number of pedestrians.
pub fn Fit.with_precisions(take network: Network, precisions: [F64]) -> Fit {
  claim identical(result.network, old network)

  precisions_per_minute = List.filled_by(
    precisions.size,
    at => precisions[at] / minutes(network.observations[at].count.time.length()),
  )

  weights = link_weights(network, precisions_per_minute)
  covariance = covariance_of(network, weights)
  var fit = Fit { network, weights, covariance, levels: [], precisions_per_minute }
  fit.levels = fit.levels_for(fit.log_rates())
  fit
}

// For each observation, how busy it found the hour: its log rate, less its street's level.
pub fn Fit.hours(self) -> List<F64> {
  log_rates = @log_rates()
  List.filled_by(log_rates.size, at => log_rates[at] - @levels[@network.observations[at].street])
}

// How many times as busy street `a` is as street `b`.
pub fn Fit.compare(self, a: Size, b: Size) -> Ratio? {
  require a < @network.group_of.size, b < @network.group_of.size
  claim if result is not none { is_chained(@network.observations, a, b) }
  claim (result is not none) == @network.connects(a, b)

  if not @network.connects(a, b) { return none }
  ratio_of(@levels[a] - @levels[b], @variance_between(a, b))
}

// How many times as busy a street is as the geometric mean of its group.
pub fn Fit.relative_traffic(self, street: Size) -> Ratio {
  ratio_of(@levels[street], @covariance.rows[street][street])
}

// The streets have to be of one group. This goes by levels, since several may have a relative
// traffic that's too large for a float.
pub fn Fit.busiest_of(self, group: [Size]) -> Size? { group.max_by(street => @levels[street]) }

// How uncertain the difference between two levels is. It means something only within a group.
pub fn Fit.variance_between(self, a: Size, b: Size) -> F64 {
  @covariance.rows[a][a] + @covariance.rows[b][b] - 2.0 * @covariance.rows[a][b]
}

// For each observation, the logarithm of its pedestrians per minute.
pub fn Fit.log_rates(self) -> List<F64> {
  @network.observations.map(each => (padded(each.count) / minutes(each.count.time.length())).ln())
}

// For each observation, how many pedestrians it would have seen by its street's level, and by how
// busy it and those that it's linked with found the hour.
fn Fit.expected_numbers(self) -> List<F64> {
  observations = @network.observations
  hours = @hours()
  weighted = List.filled_by(observations.size, at => @precisions_per_minute[at] * hours[at])
  totals = crowd_sums(@network, weighted)
  crowds = crowd_sums(@network, @precisions_per_minute)
  List.filled_by(observations.size, at => {
    rate = (@levels[observations[at].street] + totals[at] / crowds[at]).exp()

    // Wild counts can take the rate down to 0, and then a link would have no weight at all.
    max(rate * minutes(observations[at].count.time.length()), padding)
  })
}

// For each observation, how far it's above those that it's linked with, beyond what the best levels
// for these log rates explain. It's weighted, and linear in the rates.
pub fn Fit.misfits(self, log_rates: [F64]) -> List<F64> {
  levels = @levels_for(log_rates)
  @excesses(
    List.filled_by(log_rates.size, at => log_rates[at] - levels[@network.observations[at].street])
  )
}

// The levels that would suit the links best, if the observations had these log rates.
fn Fit.levels_for(self, log_rates: [F64]) -> List<F64> {
  var by_street = List.filled(@network.group_of.size, 0.0)
  for at, excess in @excesses(log_rates) { by_street[@network.observations[at].street] += excess }
  @covariance.times(by_street)
}

// For each observation, the weighted sum of how far its value is above those that it's linked with.
fn Fit.excesses(self, values: [F64]) -> List<F64> {
  var excesses = List.filled(values.size, 0.0)
  for at, link in @network.links {
    excess = @weights[at] * (values[link.a] - values[link.b])
    excesses[link.a] += excess
    excesses[link.b] -= excess
  }

  excesses
}

fn ratio_of(level: F64, variance: F64) -> Ratio {
  margin = interval_width * variance.abs().sqrt()  // Rounding can leave a zero just below 0.
  Ratio { value: level.exp(), low: (level - margin).exp(), high: (level + margin).exp() }
}

pub fn padded(count: Count) -> F64 { F64(count.pedestrians) + padding }

fn minutes(length: Duration) -> F64 { length.float_seconds() / 60.0 }

// The reciprocal of the variance of the log rate of a count of that many.
pub fn precision_of(pedestrians: F64) -> F64 {
  1.0 / (1.0 / pedestrians + local_variation * local_variation)
}

// For each observation, its own value plus those of the observations that it's linked with.
pub fn crowd_sums(network: Network, values: [F64]) -> List<F64> {
  var sums = copy values
  for link in network.links {
    sums[link.a] += values[link.b]
    sums[link.b] += values[link.a]
  }

  sums
}

// A link weighs only as much as the minutes that its counts shared. And ten counts made together
// have 45 links but aren't 45 measurements, so each link is divided by its crowd's precision.
// That's exact for counts that coincide, and cautious for those that partly overlap.
fn link_weights(network: Network, per_minute: [F64]) -> List<F64> {
  crowds = crowd_sums(network, per_minute)
  network.links.map(link => {
    shared = shared_time(network.observations[link.a].count, network.observations[link.b].count)
    crowd = max(crowds[link.a], crowds[link.b])
    max(minutes(shared) * per_minute[link.a] * per_minute[link.b] / crowd, min_link_weight)
  })
}

// The pseudo-inverse of the links' Laplacian. Links say nothing about a group's mean level, so the
// Laplacian is singular. Adding the matrix that takes each group's mean makes it invertible, and
// the same matrix then comes off the inverse.
fn covariance_of(network: Network, weights: [F64]) -> Matrix {
  var matrix = Matrix.zeros(network.group_of.size)
  for at, link in network.links {
    (a, b) = (network.observations[link.a].street, network.observations[link.b].street)
    matrix.rows[a][a] += weights[at]
    matrix.rows[b][b] += weights[at]
    matrix.rows[a][b] -= weights[at]
    matrix.rows[b][a] -= weights[at]
  }

  add_group_means(edit matrix, network, 1.0)
  matrix.invert()
  add_group_means(edit matrix, network, -1.0)
  matrix
}

fn add_group_means(edit matrix: Matrix, network: Network, factor: F64) {
  for a, size in network.group_sizes() {
    for b in 0..network.group_of.size {
      if network.connects(a, b) { matrix.rows[a][b] += factor / F64(size) }
    }
  }
}
