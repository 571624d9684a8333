import ./analysis { analyze }
import ./samples { at_least, study_of }
import ./trend { Line }

test "pooled lots share a line in the table, but keep their own points and months" {
  // Both lots scatter evenly around 10 + 2x.
  study = study_of("A,0,9 A,0,11 A,4,17 A,4,19 B,1.5,13 B,6,21 B,6,23")
  (least, crossing) = each((5.0, "none"), (10.0, "at the start"))
  found = analyze(study, at_least(least))
  expect found.is_pooled()
  expect lot_table(found)[1..].map(row => row.join(" | "))
    == ["A | 4 | 0 to 4 | 10 | 2 | {crossing}", "B | 3 | 1.5 to 6 | 10 | 2 | {crossing}"]
}

type Digits = Int where 1 <= it <= 99
type Exponent = Int where -90 <= it <= 90

test "at any scale, a line that's flat or through 0 is shown so" (
  size: Digits,
  scatters: [Digits; 3],
  exponent: Exponent,
) {
  (intercept, slope) = each((size, 0), (-size, 0), (0, size), (0, -size), (0, 0))
  var rows = ""
  for index, month in [3, 6, 12] {
    for error in [-scatters[index], scatters[index]] {
      rows += "A,{month},{intercept + slope * month + error}e{exponent} "
    }
  }

  shown = lot_table(analyze(study_of(rows), at_least(1e100)))[1][3..5]
  expect shown == [intercept, slope].map(digits => "{F64.from_decimal(digits, exponent)}")
}

test "only what's under a trillionth of a lot's own largest value, over its own months, is 0" {
  // Lot A's largest value is 4 in size, over 2 months. Lot B's is 40, over 100 months.
  var found = analyze(study_of("A,10,-4 A,10,1 A,12,1 B,0,40 B,0,-39 B,100,1"), at_least(50.0))
  expect found.is_pooled()

  (intercept, slope, column, in_a, in_b) = each(
    (3.9e-12, 0.0, 3, "0", "0"),
    (-4e-12, 0.0, 3, "-4e-12", "0"),
    (4.1e-11, 0.0, 3, "4.1e-11", "4.1e-11"),
    (1.0, 3.9e-13, 4, "0", "0"),
    (1.0, 1.9e-12, 4, "0", "1.9e-12"),
    (1.0, -2e-12, 4, "-2e-12", "-2e-12"),
  )
  for edit band in found.bands {
    band.line = Line { ..band.line, mean_month: 0.0, mean_value: intercept, slope }
  }

  expect lot_table(found)[1..].map(row => row[column]) == [in_a, in_b]
}
