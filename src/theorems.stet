// Rules that compare two analyses.
part of analysis

// A pull window gives what its months would give if they were typed in, held to the logged ones.
// That both are refused in the same cases is `analyze`'s first claim.
pub proof fn window_is_as_retyping(logged: Study, criteria: Criteria) {
  spec scheduled = pulls.on_schedule(logged, criteria.pull_window)
  spec no_window = Criteria { ..criteria, pull_window: none }

  claim if analyze(logged, criteria) returns found
      and analyze(scheduled, no_window) returns retyped {
    has_same_bounds(found, retyped)
  }

  // The logged months set the cap only if they end sooner.
  claim if analyze(logged, criteria) returns found
      and analyze(scheduled, no_window) returns retyped
      and (every lot in logged.lots { retyped.data_end.month <= lot.span().last }) {
    identical(found.data_end, retyped.data_end) and identical(found.shelf_life, retyped.shelf_life)
  }

  // They cut the shelf life only if it would pass that cap.
  claim if analyze(logged, criteria) returns found
      and analyze(scheduled, no_window) returns retyped {
    (life, uncut) = (found.shelf_life, retyped.shelf_life)
    if is_allowed(uncut.months, logged, criteria.extension) {
      life.months == uncut.months and life.limited_by == uncut.limited_by
    } else {
      life.limited_by == :extension
    }
  }

  if analyze(logged, criteria) returns found and analyze(scheduled, no_window) returns retyped {
    // Both have the same first crossing, so only their caps can set them apart.
    (life, uncut) = (found.shelf_life, retyped.shelf_life)
    prove life.first_crossing() == uncut.first_crossing()
    prove found.data_end.month <= retyped.data_end.month
    prove is_allowed(uncut.months, logged, criteria.extension)
      == criteria.extension.allows(uncut.months, found.data_end.month)
  }
}

spec fn has_same_bounds(found: Evidence, other: Evidence) -> Bool {
  identical(found.study, other.study)
    and identical(found.scatter_test, other.scatter_test)
    and identical(found.decision, other.decision)
    and identical(found.bands, other.bands)
    and identical(found.shelf_life.crossings, other.shelf_life.crossings)
    and found.shelf_life.worst == other.shelf_life.worst
}

// Asking for a coverage leaves the pooling alone, and can only shorten the shelf life.
pub proof fn coverage_never_lengthens(study: Study, criteria: Criteria) {
  claim if analyze(study, criteria) returns found
      and analyze(study, Criteria { ..criteria, coverage: none }) returns for_mean {
    identical(found.scatter_test, for_mean.scatter_test)
      and identical(found.decision, for_mean.decision)
      and found.shelf_life.months <= for_mean.shelf_life.months
  }

  if analyze(study, criteria) returns found
      and analyze(study, Criteria { ..criteria, coverage: none }) returns for_mean {
    // The pooling is the same, so each lot has the same band for its mean both times.
    prove identical(found.decision, for_mean.decision)
    prove every i, band in for_mean.bands { is_mean_part(band, found.bands[i]) }

    // If the coverage gave longer, the bands for the mean would support one more month than they
    // do.
    prove for_mean.shelf_life.months >= 0
    if found.shelf_life.months > for_mean.shelf_life.months {
      mean_supports_as_much(
        found.shelf_life.months,
        for_mean.shelf_life.months + 1,
        found.study,
        found.bands,
        for_mean.bands,
        criteria,
      )
    }
  }
}

// Whether `part` is `whole` without its tolerance bound.
spec fn is_mean_part(part: Band, whole: Band) -> Bool {
  identical(part.line, whole.line)
    and identical(part.t_times_scatter, whole.t_times_scatter)
    and part.factors is none
}

// Months that are supported still are if there are fewer, and the tolerance bounds are left out.
proof fn mean_supports_as_much(
  months: Int,
  fewer: Int,
  study: Study,
  bands: [Band],
  means: [Band],
  criteria: Criteria,
) {
  require 0 < fewer <= months <= crossing.horizon_months,
    is_supported(months, study, bands, criteria)
  require means.size == bands.size, every i, band in means { is_mean_part(band, bands[i]) }

  claim is_supported(fewer, study, means, criteria)
}

// A lot that stands alone has the very band and bound that it gets as the only lot in the file.
pub proof fn alone_is_as_the_only_lot(study: Study, criteria: Criteria, lot: Size) {
  require lot < study.lots.size

  claim if analyze(study, criteria) returns found
      and found.decision is :alone
      and analyze(study.lots[lot].alone(), criteria) returns only {
    identical(found.bands[lot], only.bands[0])
  }
}
