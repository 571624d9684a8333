// The factor k of a one-sided tolerance bound, which lies k times the scatter from a fitted value.
// It depends on d, the fitted value's standard error divided by the scatter.
import ./distributions { Freedom, noncentral_t_quantile, normal_quantile }
import ./trend { Confidence }

// The share of packages that must pass.
pub type Coverage = F64 where 0.5 < it <= 0.9999, "must be above 0.5 and at most 0.9999"

pub data Tolerance { confidence: Confidence, coverage: Coverage, freedom: Freedom }

pub fn Tolerance.factor(self, d: F64) -> F64 {
  d * noncentral_t_quantile(@confidence, @freedom, normal_quantile(@coverage) / d)
}

// The search for a crossing needs k at up to 240,001 months for each lot, which is too many to
// solve for. But k is smooth in ln d, so a polynomial through the nearest few entries of a table
// gives it to eight digits.
pub data FactorTable { tolerance: Tolerance, first_log: F64, entries: List<F64> }

const spacing = 0.0625  // In ln d.
const entries_used = 6

// How far those entries reach back from a d in their middle gap.
const lead = 2.0

pub fn Tolerance.tabulate(self, least_d: F64, most_d: F64) -> FactorTable {
  claim identical(result.tolerance, self)

  gaps = ((most_d / least_d).ln() / spacing).ceil().to_int() else panic("d is finite and above 0")

  // Half a gap to spare keeps rounding from putting `least_d` outside.
  first_log = least_d.ln() - (lead + 0.5) * spacing
  entries = List.filled_by(gaps + entries_used, i => @factor((first_log + F64(i) * spacing).exp()))
  FactorTable { tolerance: self, first_log, entries }
}

// A d that's outside the table is solved for.
pub fn FactorTable.at(self, d: F64) -> F64 {
  place = (d.ln() - @first_log) / spacing
  first = (place - lead).floor().to_int() else panic("d is finite and above 0")
  if first < 0 or first > @entries.size - entries_used { return @tolerance.factor(d) }

  // This is Neville's algorithm.
  var values = [0.0; entries_used]
  for i in 0..entries_used { values[i] = @entries[first + i] }
  for degree in 1..entries_used {
    for i in 0..entries_used - degree {
      values[i] += (values[i + 1] - values[i]) * ((place - F64(first + i)) / F64(degree))
    }
  }

  values[0]
}
