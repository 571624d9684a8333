import ./samples { Plan, lot_a, study_of }
import ./textbook { Regression }

const usual = Levels { slope: 0.25, intercept: 0.25 }

expect decide(study_of(lot_a), usual) is :single_lot

test "identical lots are pooled" {
  decision = decide(study_of("{lot_a} B,0,9 B,0,11 B,4,7 B,4,9"), usual)
  expect decision is :pooled(slopes, intercepts)
    and slopes.significance.p == 1.0
    and intercepts.significance.p == 1.0
}

test "a lot that's only shifted shares the slope" {
  // Pooling adds 8 × 2² to an error of 8, which has 5 degrees of freedom.
  decision = decide(study_of("{lot_a} B,0,13 B,0,15 B,4,11 B,4,13"), usual)
  expect decision is :parallel(_, intercepts) and intercepts.f == 20.0
}

test "lots that cross stay separate, though their means are equal" {
  decision = decide(study_of("{lot_a} B,0,7 B,0,9 B,4,9 B,4,11"), usual)
  expect decision is :separate(slopes) and slopes.f == 4.0
}

test "a p-value that equals the level doesn't allow sharing" {
  study = study_of("{lot_a} B,0,7 B,0,9 B,4,9 B,4,11")
  p = distributions.f_tail(4.0, 1, 4)
  expect decide(study, Levels { ..usual, slope: p }).model() == :separate
  expect decide(study, Levels { ..usual, slope: p - 1e-9 }).model() == :pooled
}

fn expect_matches(found: Comparison, simpler: Regression, fuller: Regression) {
  expect found.numerator == simpler.freedom - fuller.freedom and found.denominator == fuller.freedom
  ratio = simpler.squared_error / fuller.squared_error
  expect (found.f - (ratio - 1.0) * F64(found.denominator) / F64(found.numerator)).abs()
    < 1e-6 * ratio
  expect found.significance.p == distributions.f_tail(found.f, found.numerator, found.denominator)
}

test "both F tests match the textbook's" (plan: Plan) {
  study = plan.study()
  separate = textbook.regress(study, :separate)
  parallel = textbook.regress(study, :parallel)
  match decide(study, usual) {
    :single_lot => expect study.lots.size == 1
    :alone => panic("the scatter wasn't tested")
    :separate(slopes) => expect_matches(slopes, parallel, separate)
    :parallel(slopes, intercepts) | :pooled(slopes, intercepts) => {
      expect_matches(slopes, parallel, separate)
      expect_matches(intercepts, textbook.regress(study, :pooled), parallel)
    }
  }
}
