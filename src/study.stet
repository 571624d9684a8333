// The measurements of an aging study.

// A hundred years. A larger month is surely something else, such as a year or a date.
pub const max_month = 1200

// Months are exact, so that rounding one down never depends on a float's last digit.
pub type Months = Decimal(4)
pub type Age = Months where 0 <= it <= max_month, "must be from 0 to 1200"

pub data Measurement { month: Age, value: F64 }

// The months from a first measurement to a last one.
pub data Span { first: Age, last: Age }

pub spec fn Span.is_range_of(self, measurements: [Measurement]) -> Bool {
  (every taken in measurements { @first <= taken.month <= @last })
    and (any taken in measurements { taken.month == @first })
    and (any taken in measurements { taken.month == @last })
}

pub fn Span.overlap(self, other: Span) -> Span {
  claim every month: Age {
    (result.first <= month <= result.last)
      == (@first <= month <= @last and other.first <= month <= other.last)
  }

  Span { first: max(@first, other.first), last: min(@last, other.last) }
}

pub data Lot { name: Text, measurements: List<Measurement> } where measurements.size > 0

// The lots are in the order in which the file first names them.
pub data Study { lots: List<Lot> } where lots.size > 0

pub fn span_of(measurements: [Measurement]) -> Span {
  require measurements.size > 0

  claim result.is_range_of(measurements)

  first = measurements.min_by(taken => taken.month) else panic("there's a measurement")
  last = measurements.max_by(taken => taken.month) else panic("there's a measurement")
  Span { first: first.month, last: last.month }
}

pub fn Lot.span(self) -> Span {
  claim result.is_range_of(@measurements)

  span_of(@measurements)
}

// The study that a file with only this lot would give.
pub fn Lot.alone(self) -> Study {
  claim result.lots.size == 1 and identical(result.lots[0], self)

  Study { lots: [self] }
}

pub fn Study.measurements(self) -> List<Measurement> {
  // None is left out, and none is added.
  claim result.size == @lots.sum(lot => lot.measurements.size)
  claim every lot in @lots {
    every taken in lot.measurements {
      any kept in result { identical(kept, taken) }
    }
  }

  claim every kept in result {
    any lot in @lots {
      any taken in lot.measurements { identical(kept, taken) }
    }
  }

  @lots.flat_map(lot => lot.measurements)
}
