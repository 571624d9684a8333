import ./evidence { analyze }
import ./samples { at_least, study_of }

const lot_a = "A,0,9 A,0,11 A,4,7 A,4,9"

fn summaries(evidence: Evidence) -> List<Text> {
  sections(evidence, none).flat_map(section => section.findings.map(finding => finding.summary))
}

test "each pooling decision is explained" {
  (lot_b, slope, line, outcome) = each(
    ("B,0,9 B,0,11 B,4,7 B,4,9", "Yes", "Yes", "Pooled: one line"),
    ("B,0,13 B,0,15 B,4,11 B,4,13", "Yes", "No", "Not pooled: parallel lines"),
    ("B,0,7 B,0,9 B,4,9 B,4,11", "No", "Not tested", "Not pooled: separate lines"),
  )
  found = summaries(analyze(study_of("{lot_a} {lot_b}"), at_least(5.0)))
  expect found[0] == "Can the lots share a slope? {slope}"
  expect found[1] == "Can the lots share a whole line? {line}"
  expect found[2] == outcome
}

test "a bound that starts outside the limit supports no shelf life" {
  found = analyze(study_of(lot_a), at_least(8.0))
  expect summaries(found) == [
    "Nothing to pool",
    "First crossing: at the start",
    "Extension cap: 8 months",
    "No shelf life is supported",
  ]
  expect cautions(found)[0].starts_with("1 measurement is below the limit, starting at month 4.")
  expect cautions(found)[1] == "One lot cannot show how much lots vary."
}

test "a crossing is called measured only inside the data" {
  (least, ending) = each((5.1, "within the measured months."), (5.08, "in a projected stretch."))
  expect crossing_finding(analyze(study_of(lot_a), at_least(least)), none).detail.ends_with(ending)
}

test "the lot that limits the extension is named" {
  found = analyze(study_of("A,0,10 A,12,13.1 A,24,16 B,0,10 B,4,11"), at_least(5.0))
  expect reason(found) == "Set by the allowed extension beyond the data."
  expect crossing_finding(found, none).summary == "First crossing: none within 200 years"
  expect cap_finding(found).detail.starts_with("The shortest record, for lot B, ends at month 4.")
  expect cautions(found).is_empty()
}
