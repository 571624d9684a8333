// What the analysis is asked, and what it finds. The report and the figure only present that.
import ./crossing { Limit }
import ./pooling { Decision, Levels }
import ./pulls { Window }
import ./reach { DataEnd }
import ./scatter { ScatterTest }
import ./shelf_life { Extension, ShelfLife }
import ./study { Lot, Measurement, Span, Study }
import ./tolerance { Coverage }
import ./trend { Band, Confidence }

// What the user decides before the analysis.
pub data Criteria {
  limit: Limit,
  confidence: Confidence,
  coverage: Coverage? = none,  // Without one, the bound is for the mean.
  levels: Levels,
  extension: Extension,
  pull_window: Window? = none,  // Without one, every month is used as it was logged.
}

pub data Evidence {
  study: Study,  // With each measurement at the month that it counts for.
  moved: Int,    // How many the pull window moved.
  criteria: Criteria,
  scatter_test: ScatterTest?,
  decision: Decision,
  bands: List<Band>,     // One for each lot.
  measured: List<Span>,  // The months over which each lot's line isn't a projection.
  data_end: DataEnd,
  shelf_life: ShelfLife,
  crosses_while_measured: Bool,  // Whether the worst bound leaves the limit in its measured months.
}

pub fn Evidence.is_pooled(self) -> Bool { @decision.model() == :pooled }

// Whether a lot stands out from the others by crossing the limit first.
pub fn Evidence.is_worst(self, lot: Size) -> Bool {
  claim if result { lot == @shelf_life.worst and not @is_pooled() }

  is_compared = @decision is :alone | :separate(_) | :parallel(_, _)
  is_compared and lot == @shelf_life.worst and @shelf_life.first_crossing() is not :not_found
}

pub fn Evidence.worst_lot(self) -> read Lot { @study.lots[@shelf_life.worst] }

pub fn Evidence.youngest_lot(self) -> read Lot { @study.lots[@data_end.lot] }

pub fn Evidence.outside_limit(self) -> List<Measurement> {
  @study.measurements().filter(taken => not @criteria.limit.accepts(taken.value))
}
