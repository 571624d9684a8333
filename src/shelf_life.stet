// Turns the lots' bounds and the allowed extension into whole months.
import ./crossing { Crossing, Limit, first_crossing, is_within, month_at, steps_per_month }
import ./study { Age, Months }
import ./trend { Band }

pub type Ratio = Decimal(4)
pub type Factor = Ratio where 1 <= it <= 1000, "must be from 1 to 1000"

// A shelf life may be at most `months` longer than the data, and at most `factor` times as long.
pub data Extension { months: Age, factor: Factor }

pub spec fn Extension.allows(self, whole_months: Int, data_end: Age) -> Bool {
  whole_months * 10_000 <= data_end.units + @months.units
    and whole_months * 10_000 * 10_000 <= data_end.units * @factor.units
}

// Whether `cap` is the tighter of the two limits, cut to four decimal places.
pub spec fn Extension.ends_at(self, cap: Months, data_end: Age) -> Bool {
  cap.units == min(data_end.units + @months.units, data_end.units * @factor.units / 10_000)
}

// The furthest month that may be claimed from data that ends at `data_end`.
fn Extension.cap(self, data_end: Age) -> Months {
  claim @ends_at(result, data_end)
  claim data_end <= result <= data_end + @months
  claim @allows(result.to_int(:floor), data_end)
  claim not @allows(result.to_int(:floor) + 1, data_end)

  scaled = data_end.mul(@factor, :floor) else panic("both have small ranges")
  min(data_end + @months, scaled)
}

pub type LimitedBy = bound | extension

pub data ShelfLife {
  months: Int,
  limited_by: LimitedBy,
  cap: Months,
  crossings: List<Crossing>,  // One for each lot.
  worst: Size,                // The lot whose bound crosses first.
}

pub fn ShelfLife.first_crossing(self) -> Crossing { @crossings[@worst] }

pub spec fn ShelfLife.has_crossings_of(self, bands: [Band], limit: Limit) -> Bool {
  @crossings.size == bands.size
    and @worst < bands.size
    and (every i, band in bands { @crossings[i].is_first_of(band, limit) })
}

// The bound is named if it crosses by the next whole month, even when the cap is in that month too.
pub spec fn ShelfLife.names_its_reason(self) -> Bool {
  crosses_by_next_month = match @first_crossing() {
    :at_start => @months == 0
    :after(step) => @months == step / steps_per_month
    :not_found => false
  }

  match @limited_by {
    :bound => crosses_by_next_month
    :extension => not crosses_by_next_month and @months == @cap.to_int(:floor)
  }
}

// `bands` has one for each lot.
pub fn longest_supported(
  bands: [Band],
  limit: Limit,
  data_end: Age,
  extension: Extension,
) -> ShelfLife {
  require bands.size > 0

  // No lot's bound is outside the limit during the shelf life.
  claim result.months >= 0
  claim if result.months > 0 {
    every band in bands {
      every step in 0..=result.months * steps_per_month { is_within(band, limit, step) }
    }
  }

  claim extension.allows(result.months, data_end)

  // One more month would break the rule that's given as the reason.
  claim match result.limited_by {
    :extension => not extension.allows(result.months + 1, data_end)
    :bound => result.first_crossing().safe_steps() <= (result.months + 1) * steps_per_month
      and not is_within(bands[result.worst], limit, result.first_crossing().safe_steps())
  }

  // No lot crosses before the one that's called the worst.
  claim every band in bands {
    every step in 0..result.first_crossing().safe_steps() { is_within(band, limit, step) }
  }

  claim result.has_crossings_of(bands, limit)
  claim breaks_ties(result.worst, bands, result.crossings, limit)
  claim extension.ends_at(result.cap, data_end)
  claim result.names_its_reason()

  crossings = bands.map(band => first_crossing(band, limit))
  worst = worst_lot(bands, crossings, limit)
  cap = extension.cap(data_end)
  allowed = cap.to_int(:floor)
  if whole_months_before(crossings[worst]) is some(months) and months <= allowed {
    ShelfLife { months, limited_by: :bound, cap, crossings, worst }
  } else {
    ShelfLife { months: allowed, limited_by: :extension, cap, crossings, worst }
  }
}

fn whole_months_before(crossing: Crossing) -> Int? {
  match crossing {
    :at_start => 0
    :after(step) => step / steps_per_month
    :not_found => none
  }
}

// Of lots that cross at the same step, the worst is the one that's furthest outside the limit. A
// bound that's NaN can't be ranked, so then this says nothing.
pub spec fn breaks_ties(worst: Size, bands: [Band], crossings: [Crossing], limit: Limit) -> Bool {
  steps = crossings[worst].safe_steps()
  month = month_at(steps)
  (any i, other in crossings { limit.bound(bands[i], month_at(other.safe_steps())).is_nan() })
    or (every i, other in crossings {
      other.safe_steps() != steps or match limit.side {
        :lower => limit.bound(bands[worst], month) <= limit.bound(bands[i], month)
        :upper => limit.bound(bands[worst], month) >= limit.bound(bands[i], month)
      }
    })
}

fn worst_lot(bands: [Band], crossings: [Crossing], limit: Limit) -> Size {
  require crossings.size > 0, crossings.size == bands.size

  claim result < crossings.size
  claim every other in crossings { crossings[result].safe_steps() <= other.safe_steps() }
  claim breaks_ties(result, bands, crossings, limit)

  var worst: Size = 0
  for index, candidate in crossings {
    invariant every i in 0..index { crossings[worst].safe_steps() <= crossings[i].safe_steps() }

    // Ties are already settled among the lots so far, which include the first from the start.
    invariant breaks_ties(worst, bands, crossings[..max(index, 1)], limit)

    steps = candidate.safe_steps()
    fewest = crossings[worst].safe_steps()
    to_beat = Limit { ..limit, value: limit.bound(bands[worst], month_at(steps)) }
    is_further_out = not to_beat.accepts(limit.bound(bands[index], month_at(steps)))
    if steps < fewest or (steps == fewest and is_further_out) { worst = index }
  }

  worst
}
