import random
import ./samples { Plan, lot_a, study_of }
import ./textbook

test "Bartlett's test, worked by hand" {
  // The variances are 2 and 18, with 2 degrees of freedom each, so the correction is 1 + 1/4.
  found = bartlett(study_of("{lot_a} B,0,7 B,0,13 B,4,1 B,4,7"), 0.05)
  expect found.chi_square.is_near((4.0 * 10.0.ln() - 2.0 * 36.0.ln()) / 1.25, 1e-12)
  expect found.freedom == 1 and found.significance.p.to_fixed(3) == "0.201"
}

test "equal scatters have a p of 1, whatever the lots' lines" {
  found = bartlett(study_of("{lot_a} B,0,0 B,0,2 B,4,50 B,4,52 C,0,3 C,0,5 C,8,3 C,8,5"), 0.05)
  expect found.chi_square == 0.0 and found.significance.p == 1.0
}

test "the statistic matches the textbook's" (plan: Plan) {
  study = plan.study()
  if study.lots.size == 1 { return }
  expect bartlett(study, 0.05).chi_square.is_near(textbook.bartlett(study), 1e-5)
}

test "a p-value that equals the level doesn't allow sharing" {
  study = study_of("{lot_a} B,0,7 B,0,13 B,4,1 B,4,7")
  p = bartlett(study, 0.05).significance.p
  expect not bartlett(study, p).significance.allows_sharing()
    and bartlett(study, p - 1e-9).significance.allows_sharing()
}

test "the most unequal scatters give a finite statistic" {
  found = bartlett(study_of("A,0,0 A,1,1e-100 A,2,0 B,0,0 B,1,1e100 B,2,0"), 0.05)
  expect found.chi_square.is_finite() and not found.significance.allows_sharing()
}

test "a lot that has no scatter of its own is refused by name" {
  expect bartlett(study_of("{lot_a} B,0,3 B,4,2"), 0.05) fails NoOwnScatter.two_measurements("B")
  expect bartlett(study_of("B,0,3 B,4,2 C,0,3 C,4,1"), 0.05) fails NoOwnScatter.two_measurements(
    "B"
  )
  expect bartlett(study_of("{lot_a} B,0,0.3 B,1,0.2 B,2,0.1"), 0.05) fails NoOwnScatter.exact_line(
    "B"
  )
  expect bartlett(study_of("{lot_a} B,3,1 B,3,2 B,3,4"), 0.05) fails Unfit.one_month("B")
}

test "at a level of 0.05, one study in twenty is wrongly split" {
  var rng = random.new(1), split = 0
  for _ in 0..2000 {
    var rows = ""
    for lot in 0..3 {
      for month in 0..5 + 2 * lot { rows.add("{lot},{month},{F64(lot * month) + rng.normal()} ") }
    }

    if not bartlett(study_of(rows), 0.05).significance.allows_sharing() { split += 1 }
  }

  expect 70 <= split <= 130  // That's 100, give or take three standard deviations.
}
