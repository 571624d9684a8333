import ./samples { Plan, lot_a, study_of }
import ./textbook

test "a line and its band, worked by hand" {
  // The line is 10 - x / 2, and each value is 1 away from it.
  fitted = fit(study_of(lot_a), :separate)
  expect fitted.lines[0].at(0.0) == 10.0 and fitted.lines[0].slope == -0.5
  expect fitted.squared_error == 4.0 and fitted.freedom == 2

  // At month 4, the standard error is the root of 2 × (1/4 + 4/16), and t is 2.92.
  band = fitted.bands(0.95)[0]
  expect band.lower(4.0).to_fixed(2) == "5.08" and band.upper(4.0).to_fixed(2) == "10.92"
}

test "every model's bands match the textbook's" (plan: Plan, model: Model, month: u8) {
  study = plan.study()
  fitted = fit(study, model)
  expected = textbook.regress(study, model)
  expect fitted.freedom == expected.freedom
  expect (fitted.squared_error - expected.squared_error).abs() < 1e-8

  t = distributions.t_quantile(0.9, expected.freedom)
  for lot, band in fitted.bands(0.9) {
    middle = expected.mean(lot, F64(month))
    reach = t * expected.standard_error(lot, F64(month))
    expect (band.lower(F64(month)) - (middle - reach)).abs() < 1e-8
    expect (band.upper(F64(month)) - (middle + reach)).abs() < 1e-8
  }
}

test "a large offset doesn't swamp the scatter" {
  study = study_of("A,0,1000000009 A,0,1000000011 A,4,1000000007 A,4,1000000009")
  expect fit(study, :separate).squared_error == 4.0
}

test "scatter in the eleventh digit is still scatter" {
  expect fit(study_of("A,0,1 A,1,1.00000000001 A,2,1"), :separate) succeeds
}

test "data that can't give a band is refused" {
  expect fit(study_of("A,0,3 A,3,2 A,6,2 B,3,1 B,3,2"), :separate) fails Unfit.one_month(lot: "B")
  expect fit(study_of("A,0,3 A,3,2 B,0,4 B,3,2"), :separate) fails :too_few
  expect fit(study_of("A,0,0.3 A,1,0.2 A,2,0.1"), :separate) fails :no_scatter
  expect fit(study_of("A,0,0 A,1,0 A,2,0"), :separate) fails :no_scatter
}
