// The whole analysis of a study, from its measurements to its shelf life.
part theorems

import ./banding { choose_bands }
import ./crossing { is_within, steps_per_month }
import ./evidence { Criteria, Evidence }
import ./pulls
import ./reach
import ./shelf_life { Extension, ShelfLife, breaks_ties, longest_supported }
import ./study { Months, Study, span_of }
import ./trend { Band }

pub fn analyze(logged: Study, criteria: Criteria) -> Evidence {
  spec scheduled = pulls.on_schedule(logged, criteria.pull_window)

  // The tests and the bands are those of the scheduled months, and nothing else refuses a study.
  claim if choose_bands(
    scheduled, criteria.levels, criteria.confidence, criteria.coverage,
  ) returns chosen {
    succeeds
      and identical(result.scatter_test, chosen.scatter_test)
      and identical(result.decision, chosen.decision)
      and identical(result.bands, chosen.bands)
  } else {
    fails
  }

  claim if succeeds {
    identical(result.study, scheduled) and identical(result.criteria, criteria)
  }

  claim if succeeds and criteria.pull_window is none { result.moved == 0 }

  // The shelf life is the most whole months that every lot supports, however its months are
  // counted.
  claim if succeeds {
    result.shelf_life.months >= 0 and result.shelf_life.names_its_reason()
  }

  claim if succeeds {
    is_supported(result.shelf_life.months, scheduled, result.bands, criteria)
      and is_allowed(result.shelf_life.months, logged, criteria.extension)
  }

  claim if succeeds {
    not is_supported(result.shelf_life.months + 1, scheduled, result.bands, criteria)
      or not is_allowed(result.shelf_life.months + 1, logged, criteria.extension)
  }

  // No lot crosses before the one that's called the worst.
  claim if succeeds {
    steps = result.shelf_life.first_crossing().safe_steps()
    every band in result.bands {
      every step in 0..steps { is_within(band, criteria.limit, step) }
    }
  }

  claim if succeeds and result.shelf_life.first_crossing() is not :not_found {
    steps = result.shelf_life.first_crossing().safe_steps()
    not is_within(result.bands[result.shelf_life.worst], criteria.limit, steps)
  }

  // That's the lot whose name the sentences are given.
  claim if succeeds {
    result.worst_lot().name == scheduled.lots[result.shelf_life.worst].name
  }

  // Each lot's crossing is that of its own band.
  claim if succeeds {
    result.shelf_life.has_crossings_of(result.bands, criteria.limit)
  }

  claim if succeeds {
    breaks_ties(result.shelf_life.worst, result.bands, result.shelf_life.crossings, criteria.limit)
  }

  // The cap counts from the lot whose data ends first, and the sentences are given its name.
  claim if succeeds {
    result.data_end.is_earliest_of(logged, scheduled)
      and criteria.extension.ends_at(result.shelf_life.cap, result.data_end.month)
  }

  claim if succeeds {
    result.youngest_lot().name == scheduled.lots[result.data_end.lot].name
  }

  // Whatever sets the result, the cap is within what every lot allows, as logged and as counted.
  claim if succeeds {
    is_cap_allowed(result.shelf_life.cap, logged, criteria.extension)
      and is_cap_allowed(result.shelf_life.cap, scheduled, criteria.extension)
  }

  // A line is measured just where its logged months and its counted ones overlap.
  claim if succeeds { result.measured.size == logged.lots.size }
  claim if succeeds and not result.is_pooled() {
    every lot, span in result.measured {
      span == scheduled.lots[lot].span().overlap(logged.lots[lot].span())
    }
  }

  claim if succeeds and result.is_pooled() {
    both_ways = span_of(scheduled.measurements()).overlap(span_of(logged.measurements()))
    every span in result.measured { span == both_ways }
  }

  counted = pulls.on_schedule(logged, criteria.pull_window)
  chosen = choose_bands(counted, criteria.levels, criteria.confidence, criteria.coverage)
  measured = reach.measured_months(logged, counted, chosen.decision.model() == :pooled)
  data_end = reach.earliest_end(logged, counted)
  life = longest_supported(chosen.bands, criteria.limit, data_end.month, criteria.extension)
  crosses_while_measured =
    life.first_crossing().is_during(measured[life.worst], chosen.bands[life.worst], criteria.limit)
  Evidence {
    study: counted,
    moved: pulls.count_moved(logged, criteria.pull_window),
    criteria,
    scatter_test: chosen.scatter_test,
    decision: chosen.decision,
    bands: chosen.bands,
    measured,
    data_end,
    shelf_life: life,
    crosses_while_measured,
  }
}

spec fn is_allowed(months: Int, study: Study, extension: Extension) -> Bool {
  every lot in study.lots { extension.allows(months, lot.span().last) }
}

spec fn is_cap_allowed(cap: Months, study: Study, extension: Extension) -> Bool {
  every lot in study.lots {
    cap.units <= lot.span().last.units + extension.months.units
      and cap.units * 10_000 <= lot.span().last.units * extension.factor.units
  }
}

// A shelf life of 0 promises nothing, so it needs no bound to be within the limit.
spec fn is_supported(months: Int, study: Study, bands: [Band], criteria: Criteria) -> Bool {
  is_allowed(months, study, criteria.extension)
    and (months == 0 or every band in bands {
      every step in 0..=months * steps_per_month { is_within(band, criteria.limit, step) }
    })
}
