// Least-squares trend lines, and the confidence bands around them.
import math
import ./crossing { horizon_months }
import ./distributions { Freedom }
import ./study { Lot, Measurement, Study }
import ./tolerance { Coverage, FactorTable, Tolerance }

// What the lots share: nothing, a slope, or a whole line.
pub type Model = separate | parallel | pooled

// A line through the mean of `count` measurements.
pub data Line {
  count: Int,
  mean_month: F64,
  mean_value: F64,
  slope: F64,
  month_spread: F64,  // The sum of squared deviations of all the months that the slope rests on.
}

pub fn Line.at(self, month: F64) -> F64 { @mean_value + @slope * (month - @mean_month) }

pub fn Line.residual(self, taken: Measurement) -> F64 { taken.value - @at(F64(taken.month)) }

// The standard error of the line's value at a month, divided by the scatter.
pub fn Line.relative_error(self, month: F64) -> F64 {
  distance = month - @mean_month
  (1.0 / F64(@count) + distance * distance / @month_spread).sqrt()
}

// There's a line for each lot, in the study's order. If the lots are pooled, all are the same.
pub data Fit { lines: List<Line>, squared_error: F64, freedom: Freedom }

pub fn Fit.variance(self) -> F64 { @squared_error / F64(@freedom) }

// The standard deviation of the measurements around their lines.
pub fn Fit.scatter(self) -> F64 { @variance().sqrt() }

pub type Unfit = one_month(lot: Text) | too_few | no_scatter

pub Unfit is Shown {
  fn text(self) -> Text {
    match self {
      :one_month(lot) => "lot {lot} was measured at only one month, so it has no trend"
      :too_few => "two measurements for each lot leave none to estimate the scatter from"
      :no_scatter => "the values lie exactly on straight lines, so they give no confidence bound"
    }
  }
}

// Scatter below this fraction of the values is only the arithmetic's own rounding.
const rounding_noise = 1e-12

spec fn has_one_month(lot: Lot) -> Bool {
  every taken in lot.measurements { taken.month == lot.measurements[0].month }
}

// Each intercept and each slope uses up one measurement.
spec fn spare_measurements(study: Study, model: Model) -> Int {
  intercepts = if model == :pooled { 1 } else { study.lots.size }
  slopes = if model == :separate { study.lots.size } else { 1 }
  study.lots.sum(lot => lot.measurements.size) - intercepts - slopes
}

pub fn fit(study: Study, model: Model) -> Fit {
  // A study is refused exactly when it can't give a band, and for the first reason that applies.
  claim if any lot in study.lots { has_one_month(lot) } {
    fails Unfit.one_month(name)
      and (any lot in study.lots { lot.name == name and has_one_month(lot) })
  } else if spare_measurements(study, model) < 1 {
    fails Unfit.too_few
  } else if squared_error_around(best_lines(study, model), study)
      <= rounding_error(study.measurements()) {
    fails Unfit.no_scatter
  } else {
    succeeds
  }

  claim if succeeds { result.lines.size == study.lots.size }

  // A line rests on its own lot's measurements, or on those of all the lots if they're pooled.
  claim if succeeds and model != :pooled {
    every i, lot in study.lots { result.lines[i].count == lot.measurements.size }
  }

  claim if succeeds and model == :pooled {
    every line in result.lines { line.count == study.measurements().size }
  }

  // The lots share what the model says, and each keeps the rest of the line that it has alone.
  claim if succeeds {
    first = result.lines[0]
    every i, line in result.lines {
      match model {
        :separate => identical(line, line_through(study.lots[i].measurements))
        :parallel => identical(line, Line {
          ..line_through(study.lots[i].measurements),
          slope: first.slope,
          month_spread: first.month_spread,
        })
        :pooled => identical(line, line_through(study.measurements()))
      }
    }
  }

  // The scatter is that of the measurements around these very lines.
  claim if succeeds {
    identical(result.squared_error, squared_error_around(result.lines, study))
  }

  claim if succeeds { result.freedom == spare_measurements(study, model) }

  for lot in study.lots {
    span = lot.span()
    if span.first == span.last { fail Unfit.one_month(lot: lot.name) }
  }

  measurements = study.measurements()
  freedom =
    Freedom.of(measurements.size - parameter_count(model, study.lots.size)) else fail Unfit.too_few
  lines = best_lines(study, model)
  squared_error = squared_error_around(lines, study)
  if squared_error <= rounding_error(measurements) { fail Unfit.no_scatter }
  Fit { lines, squared_error, freedom }
}

pub spec fn can_fit(study: Study) -> Bool {
  fit(study, :separate) returns _
    and fit(study, :parallel) returns _
    and fit(study, :pooled) returns _
}

fn squared_error_around(lines: [Line], study: Study) -> F64 {
  var total = 0.0
  for index, lot in study.lots {
    total += lot.measurements.sum(taken => lines[index].residual(taken).powi(2))
  }

  total
}

// The most squared error that rounding alone could leave.
fn rounding_error(measurements: [Measurement]) -> F64 {
  measurements.sum(taken => (taken.value * rounding_noise).powi(2))
}

fn parameter_count(model: Model, lot_count: Size) -> Int {
  match model {
    :separate => 2 * lot_count
    :parallel => lot_count + 1
    :pooled => 2
  }
}

fn best_lines(study: Study, model: Model) -> List<Line> {
  claim result.size == study.lots.size

  match model {
    :separate => own_lines(study)
    :parallel => with_shared_slope(own_lines(study))
    :pooled => List.filled(study.lots.size, line_through(study.measurements()))
  }
}

fn own_lines(study: Study) -> List<Line> { study.lots.map(lot => line_through(lot.measurements)) }

fn line_through(measurements: [Measurement]) -> Line {
  count = measurements.size
  mean_month = mean(measurements.map(taken => F64(taken.month)))
  mean_value = mean(measurements.map(taken => taken.value))
  months = measurements.map(taken => F64(taken.month) - mean_month)
  values = measurements.map(taken => taken.value - mean_value)
  month_spread = math.exact_dot(months, months)
  slope = math.exact_dot(months, values) / month_spread
  Line { count, mean_month, mean_value, slope, month_spread }
}

fn mean(numbers: [F64]) -> F64 { math.exact_sum(numbers) / F64(numbers.size) }

fn with_shared_slope(lines: [Line]) -> List<Line> {
  month_spread = lines.sum(line => line.month_spread)
  slope = lines.sum(line => line.slope * line.month_spread) / month_spread
  lines.map(line => Line { ..line, slope, month_spread })
}

pub type Confidence = F64 where 0.5 < it < 1.0, "must be above 0.5 and below 1"

// Each edge of a band is a one-sided confidence bound for the mean. With a coverage, `factors`
// gives a tolerance bound too.
pub data Band {
  line: Line,
  scatter: F64,
  freedom: Freedom,
  t_times_scatter: F64,
  factors: FactorTable? = none,
}

pub fn Fit.bands(self, confidence: Confidence, coverage: Coverage? = none) -> List<Band> {
  // Each band is around its own lot's line, and is as wide as this confidence and this fit make it.
  claim result.size == @lines.size
  claim every i, band in result { identical(band.line, @lines[i]) }
  claim every band in result {
    identical(band.scatter, @scatter()) and band.freedom == @freedom
  }

  claim every band in result {
    identical(band.t_times_scatter, distributions.t_quantile(confidence, @freedom) * @scatter())
  }

  // There's a tolerance bound exactly when a coverage is given, and it's for that coverage.
  claim every band in result {
    if coverage is some(share) {
      band.factors is some(factors) and identical(factors.tolerance, Tolerance {
        confidence,
        coverage: share,
        freedom: @freedom,
      })
    } else {
      band.factors is none
    }
  }

  t_times_scatter = distributions.t_quantile(confidence, @freedom) * @scatter()
  @lines.map(line => Band {
    line,
    scatter: @scatter(),
    freedom: @freedom,
    t_times_scatter,
    factors: coverage.map(share => {
      line.tabulate(Tolerance { confidence, coverage: share, freedom: @freedom })
    }),
  })
}

// Covers the search for a crossing, whose horizon is further from the mean month than month 0 is.
fn Line.tabulate(self, tolerance: Tolerance) -> FactorTable {
  tolerance.tabulate(@relative_error(@mean_month), @relative_error(F64(horizon_months)))
}

pub fn Band.lower(self, month: F64) -> F64 { @line.at(month) - @half_width(month) }

pub fn Band.upper(self, month: F64) -> F64 { @line.at(month) + @half_width(month) }

fn Band.half_width(self, month: F64) -> F64 { @t_times_scatter * @line.relative_error(month) }

// How far the tolerance bound is from the line, if there is one.
pub inline fn Band.tolerance_width(self, month: F64) -> F64? {
  @factors.map(factors => factors.at(@line.relative_error(month)) * @scatter)
}
