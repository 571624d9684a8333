import ./evidence { analyze }
import ./samples { at_least, study_of }

test "pooled lots share a line in the table, but keep their own points and months" {
  // Both lots scatter evenly around 10 + 2x.
  study = study_of("A,0,9 A,0,11 A,4,17 A,4,19 B,1.5,13 B,6,21 B,6,23")
  (least, crossing) = each((5.0, "none"), (10.0, "at the start"))
  found = analyze(study, at_least(least))
  expect found.is_pooled()
  expect lot_table(found)[1..].map(row => row.join(" | "))
    == ["A | 4 | 0 to 4 | 10 | 2 | {crossing}", "B | 3 | 1.5 to 6 | 10 | 2 | {crossing}"]
}
