// An axis with round tick values, and its mapping to the page.

// `start` and `end` are where `low` and `high` are on the page.
pub data Axis { low: F64, high: F64, start: F64, end: F64, ticks: List<F64> }

pub fn Axis.position(self, value: F64) -> F64 {
  @start + (value - @low) / (@high - @low) * (@end - @start)
}

// An axis with at most `max_gaps` gaps between ticks, which are 1, 2 or 5 times a power of ten
// wide.
pub fn Axis.for_values(low: F64, high: F64, max_gaps: Int, start: F64, end: F64) -> Axis {
  require low < high

  least_gap = (high - low) / F64(max_gaps)
  exponent = whole(least_gap.log10().floor())
  digit = [1, 2, 5].first_where(digit => F64.from_decimal(digit, exponent) >= least_gap) else 10
  gap = F64.from_decimal(digit, exponent)
  var ticks = List<F64>()
  for count in whole((low / gap).ceil())..=whole((high / gap).floor()) {
    // Multiplying the gap would give ticks such as 0.30000000000000004.
    ticks.push(F64.from_decimal(count * digit, exponent))
  }

  Axis { low, high, start, end, ticks }
}

const month_gaps = [1, 3, 6, 12, 24, 60, 120, 240, 600]
const max_month_gaps = 16

// An axis from month 0 to the first tick after `last`, in months, quarters or years.
pub fn Axis.for_months(last: F64, start: F64, end: F64) -> Axis {
  gap = month_gaps.first_where(gap => last < F64(gap * max_month_gaps))
    else panic("nothing is plotted beyond the search's horizon")
  gaps = whole(last.floor()) / gap + 1
  Axis {
    low: 0.0,
    high: F64(gaps * gap),
    start,
    end,
    ticks: List.filled_by(gaps + 1, i => F64(i * gap)),
  }
}

fn whole(number: F64) -> Int {
  number.to_int() else panic("an axis is wider than rounding noise")
}

expect Axis.for_values(-0.05, 0.42, 5, 0.0, 1.0).ticks == [0.0, 0.1, 0.2, 0.3, 0.4]
expect Axis.for_values(130.0, 470.0, 4, 0.0, 1.0).ticks == [200.0, 300.0, 400.0]
expect Axis.for_values(1.0, 3.0, 4, 500.0, 100.0).position(2.5) == 200.0
expect Axis.for_months(18.0, 0.0, 1.0).ticks == [0.0, 3.0, 6.0, 9.0, 12.0, 15.0, 18.0, 21.0]
expect Axis.for_months(0.5, 0.0, 1.0).ticks == [0.0, 1.0]
