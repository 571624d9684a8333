import ./crossing { Limit }
import ./distributions
import ./analysis { analyze }
import ./evidence { Criteria }
import ./pooling { Levels }
import ./samples { Plan, at_least, lot_a, study_of }
import ./shelf_life { Extension }

fn summaries(evidence: Evidence) -> List<Text> {
  sections(evidence, none).flat_map(section => section.findings.map(finding => finding.summary))
}

test "each pooling decision is explained" {
  (lot_b, slope, line, outcome) = each(
    ("B,0,9 B,0,11 B,4,7 B,4,9", "Yes", "Yes", "Pooled: one line"),
    ("B,0,13 B,0,15 B,4,11 B,4,13", "Yes", "No", "Not pooled: parallel lines"),
    ("B,0,7 B,0,9 B,4,9 B,4,11", "No", "Not tested", "Not pooled: separate lines"),
  )
  found = summaries(analyze(study_of("{lot_a} {lot_b}"), at_least(5.0)))
  expect found[0] == "Can the lots share a slope? {slope}"
  expect found[1] == "Can the lots share a whole line? {line}"
  expect found[2] == outcome
}

test "a bound that starts outside the limit supports no shelf life" {
  found = analyze(study_of(lot_a), at_least(8.0))
  expect summaries(found) == [
    "Nothing to pool",
    "First crossing: at the start",
    "Extension cap: 8 months",
    "No shelf life is supported",
  ]
  expect cautions(found)[0].starts_with("1 measurement is below the limit, starting at month 4.")
  expect cautions(found)[1] == "One lot cannot show how much lots vary."
}

test "a crossing is called measured only inside the data" {
  (least, ending) = each((5.1, "within the measured months."), (5.08, "in a projected stretch."))
  expect crossing_finding(analyze(study_of(lot_a), at_least(least)), none).detail.ends_with(ending)
}

test "a crossing in the same hundredth as the last pull is called measured only if it comes first" {
  (last, crossing) = (each(4.0, 4.002, 4.005, 4.008, 4.01), each(4.001, 4.004, 4.006, 4.009))
  study = study_of("A,0,9 A,0,11 A,{last},7 A,{last},9")
  criteria = Criteria { ..at_least(5.0), coverage: if each(false, true) { 0.9 } else { none } }
  value = criteria.limit.bound(analyze(study, criteria).bands[0], crossing)
  found = analyze(study, Criteria { ..criteria, limit: Limit { side: :lower, value } })
  finding = crossing_finding(found, none)
  expect finding.summary == "First crossing: 4.00 months"
  expect finding.detail.ends_with("within the measured months.") == (crossing < last)
}

test "with a pull window, a crossing is called measured only where it was both ways" (plan: Plan) {
  // Each limit makes a lot's bound cross close to its first pull or its last.
  (end, offset) = (each(0, 1), each(-0.195, -0.055, 0.055, 0.195))
  for lot, band in analyze(plan.study(), at_least(20.0)).bands {
    span = plan.study().lots[lot].span()
    least = band.lower(F64([span.first, span.last][end]) + offset)
    found = analyze(plan.logged(), Criteria { ..at_least(least), pull_window: 0.25 })
    :after(step) = found.shelf_life.first_crossing() else continue
    (first, last) = samples.measured_months(
      plan.logged(),
      plan.study(),
      found.shelf_life.worst,
      found.is_pooled(),
    )
    expect crossing_finding(found, none).detail.ends_with("within the measured months.")
      == (first <= F64(step) / 100.0 < last)
  }
}

test "a crossing that no package reached is called projected, though a pull counts beyond it" {
  criteria = Criteria { ..at_least(2.15), pull_window: 0.45 }
  finding = crossing_finding(analyze(study_of(samples.inward_pulls), criteria), none)
  expect finding.summary == "First crossing: 2.91 months"
  expect finding.detail.ends_with("in a projected stretch.")
}

test "the lot that limits the extension is named" {
  found = analyze(study_of("A,0,10 A,12,13.1 A,24,16 B,0,10 B,4,11"), at_least(5.0))
  expect reason(found) == "Set by the allowed extension beyond the data."
  expect crossing_finding(found, none).summary == "First crossing: none within 200 years"
  expect cap_finding(found).detail.starts_with("The shortest record, for lot B, ends at month 4.")
  expect cautions(found).is_empty()
}

test "each test is explained with its own statistic and threshold" {
  // The slopes are equal. Pooling adds 8 × (1/2)² to an error of 8, with 5 degrees of freedom.
  p = distributions.f_tail(1.25, 1, 5)
  (intercept, answer, relation) =
    each((0.3, "Yes", "above"), (0.4, "No", "not above"), (p, "No", "not above"))
  criteria = Criteria { ..at_least(5.0), levels: Levels { slope: 0.1, intercept } }
  found = pooling_findings(analyze(study_of("{lot_a} B,0,10 B,0,12 B,4,8 B,4,10"), criteria))
  expect found[0].detail == "F(1, 4) = 0.00 and p = 1.000, which is above the threshold of 0.1."
  expect found[1].summary == "Can the lots share a whole line? {answer}"
  expect found[1].detail.starts_with("F(1, 5) = 1.25 and p = 0.314")
  expect found[1].detail.ends_with("which is {relation} the threshold of {intercept}.")
}

test "the reason and the crossing name whose bound it is" {
  (lot_b, sentence, owner) = each(
    ("", "Set by the confidence bound of lot A.", "lot A"),
    (
      "B,0,9 B,0,11 B,4,7 B,4,9",
      "Set by the confidence bound of the pooled lots.",
      "the pooled lots",
    ),
    (
      "B,0,13 B,0,15 B,4,11 B,4,13",
      "The lots cannot be pooled, so it is set by the worst lot, B.",
      "lot B",
    ),
  )
  limit = Limit { side: :upper, value: 10.0 }
  found = analyze(study_of("{lot_a} {lot_b}"), Criteria { ..at_least(0.0), limit, confidence: 0.9 })
  expect reason(found) == sentence
  expect crossing_finding(found, "N").detail
    == "The one-sided 90% upper confidence bound for the "
      + "mean of {owner} is already above the limit of 10 N at month 0."
}

test "a crossing is called projected by its own lot's months, even if another lot covers it" {
  // Lot B's mean reaches the limit at month 6, which is before its data or after it.
  lot_b = each("B,12,4 B,24,-2", "B,0,10 B,4,8")
  found = analyze(study_of("A,0,10 A,0,10.1 A,24,10 A,24,10.1 {lot_b}"), at_least(7.0))
  expect found.shelf_life.months == 5
  expect crossing_finding(found, none).detail
    .ends_with("lot B goes below the limit of 7, in a projected stretch.")
}

test "the caution counts what's outside the limit, from the earliest month" {
  found = analyze(study_of("A,9,6 A,0,8 A,6,7 B,3,7.5 B,0,9"), at_least(8.0))
  expect cautions(found) is [caution]
    and caution.starts_with("3 measurements are below the limit, starting at month 3.")
}

test "the cap is explained with the extension that was given" {
  criteria = Criteria { ..at_least(5.0), extension: Extension { months: 1.5, factor: 3 } }
  expect cap_finding(analyze(study_of(lot_a), criteria)) == Finding {
    summary: "Extension cap: 5.5 months",
    detail: "The data ends at month 4. The shelf life may go at most 1.5 months beyond that, and "
      + "be at most 3 times as long.",
  }
}

test "a last pull that was tested early is named, even if the bound sets the result" {
  study = study_of("A,0,10 A,0,10.2 A,12.1,9 A,12.1,9.2 B,0,10 B,0,10.2 B,11.8,9 B,11.8,9.2")
  least = each(1.0, 7.8, 7.9)
  found = analyze(study, Criteria { ..at_least(least), pull_window: 0.25 })
  opening = "The last pull of lot B was tested early, at month 11.8."
  expect found.shelf_life.months == 23
  expect cap_finding(found).summary == "Extension cap: 23.6 months"
  expect cap_finding(found).detail.starts_with("{opening} The shelf life may go at most 12 months")
  expect (reason(found) == "Set by the allowed extension beyond the data.") == (least < 7.9)
}

// With a window of 0.25.
table LastPull | logged: F64 | counted: F64 {
  too_early    | 11.7        | 11.7
  earliest     | 11.75       | 12.0
  early        | 11.9        | 12.0
  on_time      | 12.0        | 12.0
  late         | 12.2        | 12.0
  early_for_18 | 17.75       | 18.0
}

test "the cap counts from the earliest last month, and names the first lot with it" (
  pulls: [LastPull; 3],
) {
  rows = List.filled_by(3, lot => "L{lot},0,10 L{lot},0,10.2 L{lot},{pulls[lot].logged},9")
  criteria = Criteria { ..at_least(each(1.0, 9.5, 20.0)), pull_window: 0.25 }
  finding = cap_finding(analyze(study_of(rows.join(" ")), criteria))

  ends = pulls.map(pull => min(pull.logged, pull.counted))
  end = ends.sorted()[0]
  first = ends.find(end) else panic("it's one of them")
  opening = if pulls.all(pull => end < pull.counted) {
    "The last pull of lot L{first} was tested early, at month {end}."
  } else if pulls.all(pull => end == pull.counted) {
    "The data ends at month {end}."
  } else {
    "The shortest record, for lot L{first}, ends at month {end}."
  }

  expect finding.summary == "Extension cap: {min(end + 12.0, end * 2.0)} months"
  expect finding.detail.starts_with(opening)
}
