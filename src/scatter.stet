// Asks whether the lots can share one estimate of scatter, by Bartlett's test.
import ./distributions { Freedom }
import ./significance { Alpha, Significance }
import ./study { Lot, Study }
import ./trend { Fit, Unfit }

pub data ScatterTest { chi_square: F64, freedom: Freedom, significance: Significance }

// Lots share a scatter unless it was tested and they failed.
pub fn can_share(test: ScatterTest?) -> Bool {
  claim result
    == if test is some(made) { made.significance.p > made.significance.level } else { true }

  test?.significance.allows_sharing() else true
}

pub type NoOwnScatter = two_measurements(lot: Text) | exact_line(lot: Text)

pub NoOwnScatter is Shown {
  fn text(self) -> Text {
    match self {
      :two_measurements(lot) => "lot {lot} has only two measurements, so it has no scatter to test"
      :exact_line(lot) => "lot {lot} lies exactly on a straight line, so it has no scatter to test"
    }
  }
}

// The fit that a lot would have as the only one in the file.
pub fn own_fit(lot: Lot) -> Fit {
  claim succeeds == (trend.fit(lot.alone(), :separate) returns _)
  claim if succeeds { identical(result, trend.fit(lot.alone(), :separate)) }

  trend.fit(lot.alone(), :separate) catch e {
    match e {
      :one_month(_) => fail e
      :too_few => fail NoOwnScatter.two_measurements(lot: lot.name)
      :no_scatter => fail NoOwnScatter.exact_line(lot: lot.name)
    }
  }
}

pub spec fn can_fit_each(study: Study) -> Bool {
  every lot in study.lots { trend.fit(lot.alone(), :separate) returns _ }
}

pub fn bartlett(study: Study, level: Alpha) -> ScatterTest {
  require study.lots.size > 1

  claim succeeds == (can_fit_each(study) and trend.fit(study, :separate) returns _)

  // The p-value is that of the statistic and the degrees of freedom that are printed beside it.
  claim if succeeds {
    result.significance.level == level
      and result.freedom == study.lots.size - 1
      and identical(
        result.significance.p,
        distributions.chi_square_tail(result.chi_square, result.freedom),
      )
  }

  own = study.lots.map(lot => own_fit(lot))
  shared = trend.fit(study, :separate)
  freedom = study.lots.size - 1

  // The ratio of two variances could overflow, so their logarithms are subtracted.
  spread = own.sum(fit => F64(fit.freedom) * (shared.variance().ln() - fit.variance().ln()))
  reciprocals = own.sum(fit => 1.0 / F64(fit.freedom)) - 1.0 / F64(shared.freedom)
  correction = 1.0 + reciprocals / (3.0 * F64(freedom))

  // If the scatters are equal, rounding can leave the spread just under zero.
  chi_square = max(spread, 0.0) / correction
  p = distributions.chi_square_tail(chi_square, freedom)
  ScatterTest { chi_square, freedom, significance: Significance { p, level } }
}
