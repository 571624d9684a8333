// The whole analysis of a study, from its measurements to its shelf life.
part theorems

import ./crossing { is_within, steps_per_month }
import ./distributions
import ./evidence { Criteria, Evidence }
import ./pooling { Decision }
import ./pulls
import ./scatter { ScatterTest }
import ./shelf_life { Extension, ShelfLife, breaks_ties, estimate }
import ./study { Age, Months, Span, Study, span_of }
import ./trend { Band, Confidence }

pub fn analyze(logged: Study, criteria: Criteria) -> Evidence {
  spec scheduled = pulls.on_schedule(logged, criteria.pull_window)

  // It's what the scheduled months would give if they were typed in, held to the logged ones.
  claim if evaluate(scheduled, criteria) returns retyped {
    succeeds and is_held_to(result, logged, retyped)
  } else {
    fails
  }

  claim if criteria.pull_window is none and evaluate(logged, criteria) returns as_logged {
    succeeds and identical(result, as_logged)
  }

  // The shelf life is the most whole months that every lot supports, however its months are
  // counted.
  claim if succeeds {
    result.shelf_life.months >= 0 and result.shelf_life.names_its_reason()
  }

  claim if succeeds {
    is_supported(result.shelf_life.months, scheduled, result.bands, criteria)
      and is_allowed(result.shelf_life.months, logged, criteria.extension)
  }

  claim if succeeds {
    not is_supported(result.shelf_life.months + 1, scheduled, result.bands, criteria)
      or not is_allowed(result.shelf_life.months + 1, logged, criteria.extension)
  }

  // Whatever sets the result, the cap is within what every lot allows, as logged and as counted.
  claim if succeeds {
    is_cap_allowed(result.shelf_life.cap, logged, criteria.extension)
      and is_cap_allowed(result.shelf_life.cap, scheduled, criteria.extension)
  }

  // A line is measured just where its logged months and its counted ones overlap.
  claim if succeeds { result.measured.size == logged.lots.size }
  claim if succeeds and not result.is_pooled() {
    every lot, span in result.measured {
      span == scheduled.lots[lot].span().overlap(logged.lots[lot].span())
    }
  }

  claim if succeeds and result.is_pooled() {
    both_ways = span_of(scheduled.measurements()).overlap(span_of(logged.measurements()))
    every span in result.measured { span == both_ways }
  }

  var found = evaluate(pulls.on_schedule(logged, criteria.pull_window), criteria)
  found.moved = pulls.count_moved(logged, criteria.pull_window)
  spec counted = found.measured
  found.measured = measured_both_ways(found.bands, logged, found.is_pooled())
  prove if criteria.pull_window is none {
    every lot, span in counted { found.measured[lot] == span }
  }

  prove if criteria.pull_window is none { identical(found.measured, counted) }

  // A last pull that was tested early mustn't gain any extension from being moved.
  (youngest, data_end) = first_to_end(logged)
  proof cap_suits_later_ends(found.shelf_life.cap, found.data_end, scheduled, criteria.extension)
  proof cap_suits_later_ends(found.shelf_life.cap, found.data_end, logged, criteria.extension)
  if data_end >= found.data_end { return found }
  shorter = found.shelf_life.cut_short(data_end, criteria.extension)
  prove shorter.cap <= found.shelf_life.cap
  proof cap_suits_later_ends(shorter.cap, data_end, scheduled, criteria.extension)
  proof cap_suits_later_ends(shorter.cap, data_end, logged, criteria.extension)
  Evidence { ..found, youngest, data_end, shelf_life: shorter }
}

// A line is fitted to the counted months, but a pull may count at an age that no package reached.
fn measured_both_ways(bands: [Band], logged: Study, is_pooled: Bool) -> List<Span> {
  all_lots = span_of(logged.measurements())
  List.filled_by(bands.size, lot => {
    bands[lot].line.span.overlap(if is_pooled { all_lots } else { logged.lots[lot].span() })
  })
}

// The logged months set the cap if they end sooner, and cut the shelf life only if it would pass
// that cap. Nothing else differs, except the measured months.
spec fn is_held_to(found: Evidence, logged: Study, retyped: Evidence) -> Bool {
  if every lot in logged.lots { retyped.data_end <= lot.span().last } {
    return identical(found, Evidence { ..retyped, moved: found.moved, measured: found.measured })
  }

  extension = retyped.criteria.extension
  capped = ShelfLife { ..retyped.shelf_life, cap: found.shelf_life.cap }
  life = if is_allowed(retyped.shelf_life.months, logged, extension) {
    capped
  } else {
    ShelfLife { ..capped, months: found.shelf_life.months, limited_by: :extension }
  }

  identical(found, Evidence {
    ..retyped,
    moved: found.moved,
    measured: found.measured,
    youngest: found.youngest,
    data_end: found.data_end,
    shelf_life: life,
  })
    and ends_first(logged, found.youngest, found.data_end)
    and extension.ends_at(life.cap, found.data_end)
}

// Takes every month as it's given.
fn evaluate(study: Study, criteria: Criteria) -> Evidence {
  // Only a fit refuses a study, and pooling never rescues lots that couldn't be fitted apart.
  spec tests_scatter = criteria.levels.scatter is not none and study.lots.size > 1
  claim if trend.can_fit(study) and (not tests_scatter or scatter.can_fit_each(study)) { succeeds }
  claim if succeeds { trend.fit(study, :separate) returns _ }
  claim if succeeds and tests_scatter { scatter.can_fit_each(study) }

  claim if succeeds {
    identical(result.study, study) and identical(result.criteria, criteria)
  }

  // Each lot has a band, from the model that the tests of this study allow.
  claim if succeeds {
    result.decision.is_about(study) and result.decision.follows(criteria.levels)
  }

  claim if succeeds { (result.decision is :single_lot) == (study.lots.size == 1) }
  claim if succeeds and result.decision is not :alone {
    identical(
      result.bands,
      trend.fit(study, result.decision.model()).bands(criteria.confidence, criteria.coverage),
    )
  }

  // On request, several lots share a scatter exactly when this study's test allows it.
  claim if succeeds and not tests_scatter {
    result.scatter_test is none and result.decision is not :alone
  }

  claim if succeeds and criteria.levels.scatter is some(level) and study.lots.size > 1 {
    result.scatter_test is some(test)
      and identical(test, scatter.bartlett(study, level))
      and (result.decision is not :alone) == (test.p > level)
  }

  claim if succeeds and result.decision is :alone {
    every i, lot in study.lots {
      identical(
        result.bands[i],
        trend.fit(lot.alone(), :separate).bands(criteria.confidence, criteria.coverage)[0],
      )
    }
  }

  claim if succeeds { result.bands.size == study.lots.size }

  // Each line is measured from the first of its measurements to the last.
  claim if succeeds { result.measured.size == study.lots.size }
  claim if succeeds {
    every lot, span in result.measured { span == result.bands[lot].line.span }
  }

  claim if succeeds and not result.is_pooled() {
    every lot, band in result.bands { band.line.span == study.lots[lot].span() }
  }

  claim if succeeds and result.is_pooled() {
    all_lots = span_of(study.measurements())
    every band in result.bands { band.line.span == all_lots }
  }

  // A coverage adds a tolerance bound to every band, and leaves its edges as they are.
  claim if succeeds {
    every band in result.bands { (band.factors is none) == (criteria.coverage is none) }
  }

  claim if succeeds {
    every i, band in result.bands {
      has_edges_of(band, study, result.decision, i, criteria.confidence)
    }
  }

  // The shelf life is the most whole months that every lot supports.
  claim if succeeds { result.shelf_life.months >= 0 }
  claim if succeeds {
    is_supported(result.shelf_life.months, study, result.bands, criteria)
  }

  claim if succeeds {
    not is_supported(result.shelf_life.months + 1, study, result.bands, criteria)
  }

  // No lot crosses before the one that's called the worst.
  claim if succeeds {
    steps = result.shelf_life.first_crossing().safe_steps()
    every band in result.bands {
      every step in 0..steps { is_within(band, criteria.limit, step) }
    }
  }

  claim if succeeds and result.shelf_life.first_crossing() is not :not_found {
    steps = result.shelf_life.first_crossing().safe_steps()
    not is_within(result.bands[result.shelf_life.worst], criteria.limit, steps)
  }

  // That's the lot whose name the sentences are given.
  claim if succeeds {
    result.worst_lot().name == study.lots[result.shelf_life.worst].name
  }

  // Each lot's crossing is that of its own band.
  claim if succeeds {
    result.shelf_life.has_crossings_of(result.bands, criteria.limit)
  }

  claim if succeeds {
    breaks_ties(result.shelf_life.worst, result.bands, result.shelf_life.crossings, criteria.limit)
  }

  // No lot's data ends before that of the one that's called the youngest, and the cap counts from
  // it.
  claim if succeeds { ends_first(study, result.youngest, result.data_end) }
  claim if succeeds {
    result.data_end == result.youngest_lot().span().last and result.moved == 0
  }

  claim if succeeds {
    criteria.extension.ends_at(result.shelf_life.cap, result.youngest_lot().span().last)
  }

  claim if succeeds { result.shelf_life.names_its_reason() }

  scatter_test: ScatterTest? = if criteria.levels.scatter is some(level) and study.lots.size > 1 {
    scatter.bartlett(study, level)
  } else {
    none
  }

  decision = pooling.decide(study, criteria.levels, scatter_test)
  bands = if decision is :alone {
    own_bands(study, criteria)
  } else {
    trend.fit(study, decision.model()).bands(criteria.confidence, criteria.coverage)
  }

  measured = bands.map(band => band.line.span)
  (youngest, data_end) = first_to_end(study)
  life = estimate(bands, criteria.limit, data_end, criteria.extension)
  Evidence {
    study,
    moved: 0,
    criteria,
    scatter_test,
    decision,
    bands,
    measured,
    youngest,
    data_end,
    shelf_life: life,
  }
}

fn own_bands(study: Study, criteria: Criteria) -> List<Band> {
  claim succeeds == scatter.can_fit_each(study)
  claim if succeeds { result.size == study.lots.size }
  claim if succeeds {
    every i, lot in study.lots {
      identical(
        result[i],
        trend.fit(lot.alone(), :separate).bands(criteria.confidence, criteria.coverage)[0],
      )
    }
  }

  claim if succeeds {
    every i, band in result {
      has_edges_of(band, study, :alone, i, criteria.confidence)
        and (band.factors is none) == (criteria.coverage is none)
    }
  }

  study.lots.map(lot => scatter.own_fit(lot).bands(criteria.confidence, criteria.coverage)[0])
}

// The lot whose data ends first, and its last month. Of lots that tie, it's the file's first.
fn first_to_end(study: Study) -> (Size, Age) {
  claim ends_first(study, result.0, result.1)

  youngest = study.lots.find_min_by(lot => lot.span().last) else panic("a study has a lot")
  (youngest, study.lots[youngest].span().last)
}

spec fn has_edges_of(
  band: Band,
  study: Study,
  decision: Decision,
  lot: Int,
  confidence: Confidence,
) -> Bool {
  (fitted, place) = if decision is :alone { (study.lots[lot].alone(), 0) } else { (study, lot) }
  trend.fit(fitted, decision.model()) returns fit
    and identical(band.line, fit.lines[place])
    and identical(
      band.t_times_scatter,
      distributions.t_quantile(confidence, fit.freedom) * fit.scatter(),
    )
}

spec fn ends_first(study: Study, youngest: Size, end: Age) -> Bool {
  youngest < study.lots.size
    and study.lots[youngest].span().last == end
    and (every lot in study.lots { end <= lot.span().last })
    and (every earlier in 0..youngest { end < study.lots[earlier].span().last })
}

spec fn is_allowed(months: Int, study: Study, extension: Extension) -> Bool {
  every lot in study.lots { extension.allows(months, lot.span().last) }
}

spec fn is_cap_allowed(cap: Months, study: Study, extension: Extension) -> Bool {
  every lot in study.lots {
    cap.units <= lot.span().last.units + extension.months.units
      and cap.units * 10_000 <= lot.span().last.units * extension.factor.units
  }
}

proof fn cap_suits_later_ends(cap: Months, end: Age, study: Study, extension: Extension) {
  require extension.ends_at(cap, end)

  claim if every lot in study.lots { end <= lot.span().last } {
    is_cap_allowed(cap, study, extension)
  }
}

// A shelf life of 0 promises nothing, so it needs no bound to be within the limit.
spec fn is_supported(months: Int, study: Study, bands: [Band], criteria: Criteria) -> Bool {
  is_allowed(months, study, criteria.extension)
    and (months == 0 or every band in bands {
      every step in 0..=months * steps_per_month { is_within(band, criteria.limit, step) }
    })
}
