// Finds where a confidence bound, or a tolerance bound, first crosses the acceptance limit.
import ./study { Span, max_month }
import ./trend { Band }

// A lower limit is the least that's acceptable, and an upper limit is the most.
pub table Side | outside: Str {
  lower        | "below"
  upper        | "above"
}

pub data Limit { side: Side, value: F64 }

pub fn Limit.accepts(self, value: F64) -> Bool {
  match @side {
    :lower => value >= @value
    :upper => value <= @value
  }
}

// The edge of the band that faces the limit.
pub fn Limit.edge(self, band: Band, month: F64) -> F64 {
  match @side {
    :lower => band.lower(month)
    :upper => band.upper(month)
  }
}

// The bound that has to stay within the limit: the tolerance bound if there is one, or else the
// band's edge. In exact arithmetic a tolerance bound is always beyond that edge. It's held there,
// so that a last digit can't let a coverage just above 0.5 lengthen a shelf life. Unless this is
// inlined, the search is four times slower without a coverage.
pub inline fn Limit.bound(self, band: Band, month: F64) -> F64 {
  edge = @edge(band, month)
  width = band.tolerance_width(month) else return edge
  match @side {
    :lower => min(band.line.at(month) - width, edge)
    :upper => max(band.line.at(month) + width, edge)
  }
}

// The search tries every hundredth of a month, as far as any extension could reach. Unlike solving
// for a root, that has no special case for a flat or rising trend, and can't land past the limit.
pub const steps_per_month = 100
pub const horizon_months = 2 * max_month
const last_step = horizon_months * steps_per_month

pub type Step = Int where 0 <= it <= last_step

pub fn month_at(step: Int) -> F64 { F64(step) / F64(steps_per_month) }

claim every step: Step { month_at(step) == F64(step) / 100.0 }

pub spec fn is_within(band: Band, limit: Limit, step: Int) -> Bool {
  is_mean_within(band, limit, step) and is_tolerance_within(band, limit, step)
}

pub spec fn is_tolerance_within(band: Band, limit: Limit, step: Int) -> Bool {
  factors = band.factors else return true
  k = factors.at(band.line.relative_error(month_at(step)))
  match limit.side {
    :lower => band.line.at(month_at(step)) - k * band.scatter >= limit.value
    :upper => band.line.at(month_at(step)) + k * band.scatter <= limit.value
  }
}

pub spec fn is_mean_within(band: Band, limit: Limit, step: Int) -> Bool {
  match limit.side {
    :lower => band.lower(month_at(step)) >= limit.value
    :upper => band.upper(month_at(step)) <= limit.value
  }
}

// `after` holds the last step before the bound leaves the limit, so it's rounded down.
pub type Crossing = at_start | after(Step) | not_found

// This doesn't use `safe_steps`, so that it also pins the step that's printed.
pub spec fn Crossing.is_first_of(self, band: Band, limit: Limit) -> Bool {
  match self {
    :at_start => not is_within(band, limit, 0)
    :after(last) => (every step in 0..=last { is_within(band, limit, step) })
      and not is_within(band, limit, last + 1)
    :not_found => every step in 0..=200 * 12 * steps_per_month { is_within(band, limit, step) }
  }
}

pub fn Crossing.month(self) -> F64? {
  claim (result is none) == (self is :not_found)
  claim if result is some(month) { month == month_at(max(@safe_steps() - 1, 0)) }

  match self {
    :at_start => 0.0
    :after(step) => month_at(step)
    :not_found => none
  }
}

// The number of steps, from month 0, at which the bound is within the limit.
pub fn Crossing.safe_steps(self) -> Int {
  match self {
    :at_start => 0
    :after(step) => step + 1
    :not_found => last_step + 1
  }
}

// Whether the band's bound goes from within the limit to outside it during these months.
pub fn Crossing.is_during(self, months: Span, band: Band, limit: Limit) -> Bool {
  :after(step) = self else return false

  // The crossing is rounded down, so the months may end between its step and the next.
  latest = min(month_at(step + 1), F64(months.last))
  F64(months.first) <= month_at(step) < latest and not limit.accepts(limit.bound(band, latest))
}

pub fn first_crossing(band: Band, limit: Limit) -> Crossing {
  claim result.is_first_of(band, limit)
  claim every step in 0..result.safe_steps() { is_within(band, limit, step) }
  claim result is :not_found or not is_within(band, limit, result.safe_steps())

  for step in 0..last_step + 1 {
    if not limit.accepts(limit.bound(band, month_at(step))) {
      return if step == 0 { :at_start } else { :after(step - 1) }
    }
  }

  :not_found
}
