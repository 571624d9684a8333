// Regression as a textbook gives it, with a design matrix. It shares no arithmetic with trend.stet.
import ./distributions { noncentral_t_quantile, normal_quantile }
import ./study { Study }
import ./trend { Model }

pub data Regression {
  model: Model,
  lot_count: Int,
  coefficients: List<F64>,
  inverse: List<List<F64>>,  // Of X'X.
  squared_error: F64,
  freedom: Int,
}

fn design_row(model: Model, lot_count: Int, lot: Int, month: F64) -> List<F64> {
  indicators = List.filled_by(lot_count, index => if index == lot { 1.0 } else { 0.0 })
  match model {
    :separate => indicators + indicators.map(x => x * month)
    :parallel => indicators + [month]
    :pooled => [1.0, month]
  }
}

fn dot(a: [F64], b: [F64]) -> F64 { List.filled_by(a.size, i => a[i] * b[i]).sum() }

// Gauss-Jordan elimination. X'X is positive definite, so it needs no pivoting.
fn invert(matrix: [List<F64>]) -> List<List<F64>> {
  size = matrix.size
  var rows =
    List.filled_by(size, i => matrix[i] + List.filled_by(size, j => if i == j { 1.0 } else { 0.0 }))
  for pivot in 0..size {
    scaled = rows[pivot].map(x => x / rows[pivot][pivot])
    rows = rows.map(row => List.filled_by(2 * size, j => row[j] - row[pivot] * scaled[j]))
    rows[pivot] = scaled
  }

  rows.map(row => copy row[size..])
}

pub fn regress(study: Study, model: Model) -> Regression {
  lot_count = study.lots.size
  var rows = List<List<F64>>(), values = List<F64>()
  for index, lot in study.lots {
    for taken in lot.measurements {
      rows.push(design_row(model, lot_count, index, F64(taken.month)))
      values.push(taken.value)
    }
  }

  columns = List.filled_by(rows[0].size, j => rows.map(row => row[j]))
  inverse = invert(columns.map(a => columns.map(b => dot(a, b))))
  moments = columns.map(column => dot(column, values))
  coefficients = inverse.map(row => dot(row, moments))
  errors = List.filled_by(rows.size, i => values[i] - dot(rows[i], coefficients))
  freedom = rows.size - columns.size
  Regression {
    model,
    lot_count,
    coefficients,
    inverse,
    squared_error: dot(errors, errors),
    freedom,
  }
}

pub fn Regression.mean(self, lot: Int, month: F64) -> F64 {
  dot(design_row(@model, @lot_count, lot, month), @coefficients)
}

pub fn Regression.standard_error(self, lot: Int, month: F64) -> F64 {
  x = design_row(@model, @lot_count, lot, month)
  (dot(x, @inverse.map(row => dot(row, x))) * @squared_error / F64(@freedom)).sqrt()
}

// k times the scatter. It's solved for at this very month, with no table.
pub fn Regression.tolerance_width(
  self,
  lot: Int,
  month: F64,
  confidence: F64,
  coverage: F64,
) -> F64 {
  error = @standard_error(lot, month)
  d = error / (@squared_error / F64(@freedom)).sqrt()
  error * noncentral_t_quantile(confidence, @freedom, normal_quantile(coverage) / d)
}

// Bartlett's statistic, as the NIST handbook has it, with two fewer degrees of freedom than points.
pub fn bartlett(study: Study) -> F64 {
  fits = study.lots.map(lot => regress(Study { lots: [lot] }, :separate))
  total = fits.sum(fit => F64(fit.freedom))
  pooled = fits.sum(fit => fit.squared_error) / total
  logs = fits.sum(fit => F64(fit.freedom) * (fit.squared_error / F64(fit.freedom)).ln())
  (total * pooled.ln() - logs)
    / (1.0 + (fits.sum(fit => 1.0 / F64(fit.freedom)) - 1.0 / total) / F64(3 * (fits.size - 1)))
}
