// Decides what the lots may share, by analysis of covariance: first a slope, and then a whole line.
// Both tests need one scatter, so lots that can't share that share nothing.
import ./distributions { Freedom }
import ./scatter { ScatterTest }
import ./significance { Alpha, Significance }
import ./study { Study }
import ./trend { Fit, Model }

// The significance level of each test. The scatter is only tested on request.
pub data Levels { scatter: Alpha? = none, slope: Alpha, intercept: Alpha }

// An F test of whether the lots differ.
pub data Comparison { f: F64, numerator: Freedom, denominator: Freedom, significance: Significance }

// Whether this is the test of the simpler model against the fuller one, both fitted to this study.
spec fn Comparison.is_between(self, study: Study, simpler: Model, fuller: Model) -> Bool {
  trend.fit(study, simpler) returns simpler_fit
    and trend.fit(study, fuller) returns fuller_fit
    and identical(self, compare(simpler_fit, fuller_fit, @significance.level))
}

// Whether the test was held to this level, and its p-value gives this answer.
spec fn Comparison.answers(self, level: Alpha, can_share: Bool) -> Bool {
  @significance.level == level and (@significance.p > level) == can_share
}

// A decision holds the F tests that led to it.
pub type Decision =
  | single_lot
  | alone  // Each lot has its own scatter, as well as its own line.
  | separate(slopes: Comparison)
  | parallel(slopes: Comparison, intercepts: Comparison)
  | pooled(slopes: Comparison, intercepts: Comparison)

pub fn Decision.model(self) -> Model {
  claim (result == :pooled) == (self is :pooled(_, _))
  claim (result == :parallel) == (self is :parallel(_, _))

  match self {
    :single_lot | :alone | :separate(_) => :separate
    :parallel(_, _) => :parallel
    :pooled(_, _) => :pooled
  }
}

// The lots share all that their p-values allow, and no more.
pub spec fn Decision.follows(self, levels: Levels) -> Bool {
  match self {
    :single_lot | :alone => true
    :separate(slopes) => slopes.answers(levels.slope, can_share: false)
    :parallel(slopes, intercepts) => slopes.answers(levels.slope, can_share: true)
      and intercepts.answers(levels.intercept, can_share: false)
    :pooled(slopes, intercepts) => slopes.answers(levels.slope, can_share: true)
      and intercepts.answers(levels.intercept, can_share: true)
  }
}

// The slopes' test is of parallel lines against separate ones, and the intercepts' is of one line
// against parallel ones.
pub spec fn Decision.is_about(self, study: Study) -> Bool {
  match self {
    :single_lot => study.lots.size == 1
    :alone => study.lots.size > 1
    :separate(slopes) => slopes.is_between(study, :parallel, :separate)
    :parallel(slopes, intercepts) | :pooled(slopes, intercepts) => slopes.is_between(
      study, :parallel, :separate,
    ) and intercepts.is_between(study, :pooled, :parallel)
  }
}

pub fn decide(study: Study, levels: Levels, scatter_test: ScatterTest? = none) -> Decision {
  claim if succeeds { result.is_about(study) and result.follows(levels) }
  claim if succeeds { (result is :single_lot) == (study.lots.size == 1) }
  claim if succeeds {
    (result is :alone) == (study.lots.size > 1 and not scatter.can_share(scatter_test))
  }

  claim if trend.can_fit(study) { succeeds }

  if study.lots.size == 1 { return :single_lot }
  if not scatter.can_share(scatter_test) { return :alone }
  separate = trend.fit(study, :separate)
  parallel = trend.fit(study, :parallel)
  slopes = compare(parallel, separate, levels.slope)
  if not slopes.significance.allows_sharing() { return :separate(slopes) }
  intercepts = compare(trend.fit(study, :pooled), parallel, levels.intercept)
  if intercepts.significance.allows_sharing() {
    :pooled(slopes, intercepts)
  } else {
    :parallel(slopes, intercepts)
  }
}

// Tests whether the fuller model fits better than the simpler one by more than chance.
fn compare(simpler: Fit, fuller: Fit, level: Alpha) -> Comparison {
  // The p-value is that of the statistic and the degrees of freedom that are printed beside it.
  claim result.numerator == simpler.freedom - fuller.freedom
    and result.denominator == fuller.freedom
  claim identical(
    result.significance.p,
    distributions.f_tail(result.f, result.numerator, result.denominator),
  )

  numerator = simpler.freedom - fuller.freedom

  // If the two fit equally well, rounding can leave the difference just under zero.
  gain = max(simpler.squared_error - fuller.squared_error, 0.0)
  f = gain / F64(numerator) / fuller.variance()
  p = distributions.f_tail(f, numerator, fuller.freedom)
  Comparison { f, numerator, denominator: fuller.freedom, significance: Significance { p, level } }
}
