// The distributions behind the tests and the bounds.

// A count of degrees of freedom.
pub type Freedom = Int where it >= 1

// The chance that an F statistic is at least `f`, which is a test's p-value.
pub fn f_tail(f: F64, numerator: Freedom, denominator: Freedom) -> F64 {
  require f >= 0.0

  x = F64(denominator) / (F64(denominator) + F64(numerator) * f)
  incomplete_beta(x, F64(denominator) / 2.0, F64(numerator) / 2.0)
}

// The chance that a chi-square statistic is at least `x`. For whole degrees of freedom, that's a
// finite sum (Abramowitz and Stegun, 26.4.4 and 26.4.5).
pub fn chi_square_tail(x: F64, freedom: Freedom) -> F64 {
  require x >= 0.0

  half = x / 2.0
  var total = if freedom % 2 == 0 { (-half).exp() } else { half.sqrt().erfc() }
  for term in 1..=(freedom - 1) / 2 {
    power = F64(freedom) / 2.0 - F64(term)
    total += (power * half.ln() - half - (power + 1.0).ln_gamma()).exp()
  }

  total
}

// The value that t stays below with the given probability.
pub fn t_quantile(probability: F64, freedom: Freedom) -> F64 {
  require 0.5 < probability < 1.0

  bisect(t => t_tail(t, freedom) > 1.0 - probability)
}

// The value that a standard normal variable stays below with the given probability.
pub fn normal_quantile(probability: F64) -> F64 {
  require 0.5 < probability < 1.0

  bisect(z => normal_excess(z, probability) < 0.0)
}

// The same for (Z + noncentrality) / S, where Z is standard normal, and S is the ratio of an
// estimated scatter to the true one. The chance that it's below t is the mean, over S, of the
// chance that Z is below t S - noncentrality.
pub fn noncentral_t_quantile(probability: F64, freedom: Freedom, noncentrality: F64) -> F64 {
  require 0.5 < probability < 1.0, noncentrality >= 0.0

  nodes = scatter_nodes(freedom, noncentrality, negligible: (1.0 - probability) * 1e-12)
  bisect(t => {
    nodes.sum(node => node.weight * normal_excess(t * node.ratio - noncentrality, probability))
      < 0.0
  })
}

// A value of S, and a weight that's in proportion to its chance.
data Node { ratio: F64, weight: F64 }

// The nodes are evenly spaced in ln S, where the density is smooth and dies away on both sides. The
// trapezoid rule is then good to about 12 digits, if a step is half the width of the sharpest
// feature: the density's peak, the normal's rise, or the cliff that both have when they're broad.
fn scatter_nodes(freedom: Freedom, noncentrality: F64, negligible: F64) -> List<Node> {
  step = 0.5 / (2.0 * F64(freedom) + noncentrality * noncentrality + 16.0).sqrt()
  var nodes: List<Node> = [Node { ratio: 1.0, weight: 1.0 }]
  for stride in [-step, step] {
    var log_ratio = stride
    loop {
      weight = (F64(freedom) * (log_ratio - (2.0 * log_ratio).expm1() / 2.0)).exp()
      if weight < negligible { break }
      nodes.push(Node { ratio: log_ratio.exp(), weight })
      log_ratio += stride
    }
  }

  nodes
}

// The chance that a standard normal variable is below `z`, less `probability`. Both are measured
// from the middle or from the tail, whichever is nearer, so that no digits are lost.
fn normal_excess(z: F64, probability: F64) -> F64 {
  scaled = z / 2.0.sqrt()
  if probability < 0.75 {
    scaled.erf() / 2.0 - (probability - 0.5)
  } else {
    (1.0 - probability) - scaled.erfc() / 2.0
  }
}

// The least positive number that isn't too low.
fn bisect(is_too_low: fn(F64) -> Bool) -> F64 {
  var low = 0.0, high = 1.0
  while is_too_low(high) { high *= 2.0 }
  loop {
    middle = (low + high) / 2.0
    if middle == low or middle == high { return high }
    if is_too_low(middle) { low = middle } else { high = middle }
  }
}

// The square of t has an F distribution, whose tail holds both of t's.
fn t_tail(t: F64, freedom: Freedom) -> F64 { f_tail(t * t, 1, freedom) / 2.0 }

// The regularized incomplete beta function, by DLMF 8.17.22. That converges quickly only for an x
// below the mean, so a larger x is reflected.
fn incomplete_beta(x: F64, a: F64, b: F64) -> F64 {
  log_beta = a.ln_gamma() + b.ln_gamma() - (a + b).ln_gamma()
  front = (a * x.ln() + b * (-x).log1p() - log_beta).exp()
  if x < (a + 1.0) / (a + b + 2.0) {
    front / (a * continued_fraction(x, a, b))
  } else {
    1.0 - front / (b * continued_fraction(1.0 - x, b, a))
  }
}

// Evaluates 1 + d1 / (1 + d2 / (1 + …)) from the front, by Lentz's method.
fn continued_fraction(x: F64, a: F64, b: F64) -> F64 {
  var value = 1.0, numerator_ratio = 1.0, denominator_ratio = 0.0
  for index in 1..100_000 {
    m = F64(index / 2)
    factor = if index % 2 == 0 { m * (b - m) } else { -(a + m) * (a + b + m) }
    term = factor * x / ((a + F64(index - 1)) * (a + F64(index)))
    numerator_ratio = away_from_zero(1.0 + term / numerator_ratio)
    denominator_ratio = 1.0 / away_from_zero(1.0 + term * denominator_ratio)
    change = numerator_ratio * denominator_ratio
    value *= change
    if (change - 1.0).abs() < 1e-15 { return value }
  }

  panic("the fraction converges in about the square root of a + b steps")
}

// In Lentz's method, a tiny stand-in for a zero divisor cancels at the next step.
fn away_from_zero(x: F64) -> F64 {
  if x.abs() < 1e-150 { 1e-150 } else { x }
}
