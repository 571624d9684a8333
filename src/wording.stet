// Explains the evidence in sentences, which the report and the figure share.
import ./crossing
import ./evidence { Evidence }
import ./numerals { significant }
import ./pooling { Comparison }
import ./scatter { ScatterTest }
import ./significance { Significance }

// One step of an explanation.
pub data Finding { summary: Text, detail: Text }

pub data Section { heading: Text, findings: List<Finding> }

pub fn headline(evidence: Evidence) -> Text {
  months = evidence.shelf_life.months
  if months == 0 { return "No shelf life is supported" }
  "Shelf life: {months.with_noun("month", "months")}"
}

pub fn crossing_summary(evidence: Evidence) -> Text {
  match evidence.shelf_life.first_crossing() {
    :at_start => "First crossing: at the start"
    :after(step) => "First crossing: {numerals.crossing_months(step)}"
    :not_found => "First crossing: none within {crossing.horizon_months / 12} years"
  }
}

pub fn cap_summary(evidence: Evidence) -> Text {
  "Extension cap: {numerals.months(evidence.shelf_life.cap)}"
}

// Says in one sentence what set the result.
pub fn reason(evidence: Evidence) -> Text {
  if evidence.shelf_life.limited_by == :extension {
    return "Set by the allowed extension beyond the data."
  }

  name = evidence.worst_lot().name
  kind = if evidence.criteria.coverage is none { "confidence" } else { "tolerance" }
  match evidence.decision {
    :single_lot => "Set by the {kind} bound of lot {name}."
    :pooled(_, _) => "Set by the {kind} bound of the pooled lots."
    :alone | :separate(_) | :parallel(_, _) =>
      "The lots cannot be pooled, so it is set by the worst lot, {name}."
  }
}

pub fn with_unit(number: Str, unit: Str?) -> Text {
  if unit is some(name) { "{number} {name}" } else { number }
}

pub fn axis_title(quantity: Str, unit: Str?) -> Text {
  if unit is some(name) { "{quantity} ({name})" } else { quantity }
}

pub fn sections(evidence: Evidence, unit: Str?) -> List<Section> {
  [
    Section { heading: "Pooling decision", findings: pooling_findings(evidence) },
    Section {
      heading: "From bound to shelf life",
      findings: [crossing_finding(evidence, unit), cap_finding(evidence), result_finding(evidence)],
    },
  ]
}

fn pooling_findings(evidence: Evidence) -> List<Finding> {
  var findings: List<Finding> = match evidence.decision {
    :single_lot => [Finding { summary: "Nothing to pool", detail: "There is only one lot." }]
    :alone => [
      Finding {
        summary: "Can the lots share a slope or a whole line? Not tested",
        detail: "Both tests need one scatter for all the lots.",
      },
      Finding {
        summary: "Not pooled: each lot alone",
        detail: "Each lot keeps its own line and scatter, and the worst lot counts.",
      },
    ]
    :separate(slopes) => [
      test_finding("a slope", slopes),
      Finding {
        summary: "Can the lots share a whole line? Not tested",
        detail: "Lots whose slopes differ cannot share a line.",
      },
      Finding {
        summary: "Not pooled: separate lines",
        detail: "Each lot keeps its own slope and intercept, and the worst lot counts.",
      },
    ]
    :parallel(slopes, intercepts) => [
      test_finding("a slope", slopes),
      test_finding("a whole line", intercepts),
      Finding {
        summary: "Not pooled: parallel lines",
        detail: "The lots age alike but start at different levels, so the worst lot counts.",
      },
    ]
    :pooled(slopes, intercepts) => [
      test_finding("a slope", slopes),
      test_finding("a whole line", intercepts),
      Finding {
        summary: "Pooled: one line",
        detail: "Neither test found a difference, so one line is fitted to all the lots.",
      },
    ]
  }

  if evidence.scatter_test is some(test) { findings.insert(0, scatter_finding(test)) }
  findings
}

fn scatter_finding(test: ScatterTest) -> Finding {
  statistic = "Bartlett's chi-square({test.freedom}) = {test.chi_square.to_fixed(2)}"
  sharing_finding("a scatter", statistic, test.significance)
}

fn test_finding(shared: Str, test: Comparison) -> Finding {
  statistic = "F({test.numerator}, {test.denominator}) = {test.f.to_fixed(2)}"
  sharing_finding(shared, statistic, test.significance)
}

fn sharing_finding(shared: Str, statistic: Str, significance: Significance) -> Finding {
  (answer, relation) = if significance.allows_sharing() {
    ("Yes", "above")
  } else {
    ("No", "not above")
  }

  p = numerals.p_value(significance.p, significance.level)
  Finding {
    summary: "Can the lots share {shared}? {answer}",
    detail: "{statistic} and {p}, which is {relation} the threshold of {significance.level}.",
  }
}

fn crossing_finding(evidence: Evidence, unit: Str?) -> Finding {
  side = evidence.criteria.limit.side
  confidence = numerals.percent(evidence.criteria.confidence)
  kind = if evidence.criteria.coverage is some(share) {
    "tolerance bound for {numerals.percent(share)} of the packages"
  } else {
    "confidence bound for the mean"
  }

  bound = "The one-sided {confidence} {side.name} {kind}"
  owner = if evidence.is_pooled() { "the pooled lots" } else { "lot {evidence.worst_lot().name}" }
  limit = "the limit of {with_unit("{evidence.criteria.limit.value}", unit)}"
  placing = if evidence.crosses_while_measured {
    "within the measured months"
  } else {
    "in a projected stretch"
  }

  detail = match evidence.shelf_life.first_crossing() {
    :at_start => "{bound} of {owner} is already {side.outside} {limit} at month 0."
    :after(_) => "{bound} of {owner} goes {side.outside} {limit}, {placing}."
    :not_found => "{bound} stays within {limit} for every lot."
  }

  Finding { summary: crossing_summary(evidence), detail }
}

fn cap_finding(evidence: Evidence) -> Finding {
  name = evidence.youngest_lot().name
  end = F64(evidence.data_end.month)
  ending = match evidence.data_end.ending {
    :all_together => "The data ends at month {end}."
    :shortest_record => "The shortest record, for lot {name}, ends at month {end}."
    :tested_early => "The last pull of lot {name} was tested early, at month {end}."
  }

  extension = evidence.criteria.extension
  Finding {
    summary: cap_summary(evidence),
    detail: "{ending} The shelf life may go at most "
      + "{numerals.months(extension.months)} beyond that, and be at most "
      + "{F64(extension.factor)} times as long.",
  }
}

fn result_finding(evidence: Evidence) -> Finding {
  Finding {
    summary: headline(evidence),
    detail: "The earlier of the two is rounded down to whole months.",
  }
}

// What a reader should know that the result doesn't show.
pub fn cautions(evidence: Evidence) -> List<Text> {
  var found = List<Text>()
  outside = evidence.outside_limit()
  if outside.min_by(taken => taken.month) is some(earliest) {
    var caution = "{outside.size.with_noun("measurement is", "measurements are")} "
      + "{evidence.criteria.limit.side.outside} the limit, starting at month {F64(earliest.month)}."
    if evidence.criteria.coverage is none {
      caution += " The bound is for the mean, and does not cover single packages."
    }

    found.push(caution)
  }

  if evidence.study.lots.size == 1 { found.push("One lot cannot show how much lots vary.") }
  found
}

// The paragraphs under the table.
pub fn footnotes(evidence: Evidence, unit: Str?) -> List<Text> {
  var notes: List<Text> = [scatter_note(evidence, unit)]
  if evidence.criteria.pull_window is some(window) {
    moved = evidence.moved.with_noun("measurement", "measurements")
    notes.push("The pull window of {numerals.months(window)} moved {moved}.")
  }

  notes
}

fn scatter_note(evidence: Evidence, unit: Str?) -> Text {
  if evidence.decision is :alone {
    return "Least-squares lines. Each lot's bands use its own residual standard deviation, with "
      + "two fewer degrees of freedom than it has points."
  }

  band = evidence.bands[0]
  scatter = with_unit(significant(band.scatter, 4), unit)
  "Least-squares lines. The bands use one residual standard deviation from all the data: "
    + "{scatter}, with {band.freedom.with_noun("degree", "degrees")} of freedom."
}
