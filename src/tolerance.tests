test "the statistician's example" {
  tolerance = Tolerance { confidence: 0.95, coverage: 0.99, freedom: 9 }
  expect tolerance.tabulate(0.1, 10.0).at(0.1.sqrt()).to_fixed(5) == "3.98112"
}

// These were worked out to 30 digits with mpmath, by a different integral: over the normal
// variable, with the chi-square's distribution function inside.
test "k is right to eight digits, at the extremes too" {
  (d_squared, freedom, confidence, coverage, expected) = each(
    (0.1, 9, 0.95, 0.99, 3.9811178453),
    (1.0 / 3.0, 1, 0.9999, 0.9999, 29673.458268),
    (1e6, 1, 0.9999, 0.51, 3183198.7686),
    (0.25, 2, 0.9999, 0.9999, 375.23765799),
    (4.0, 3, 0.51, 0.51, 0.081637075539),
    (1.0 / 540.0, 538, 0.95, 0.99, 2.4696162658),
    (1e-4, 9998, 0.9999, 0.9999, 3.8260260039),
    (50.0, 9980, 0.9999, 0.9, 27.58968476),
    (1e14, 4, 0.9, 0.9999, 15332067.726),
    (0.5, 5, 0.500000000001, 0.500000000001, 4.4969413417e-12),
    (0.2, 3, 0.999999999999, 0.99, 26836.884609),
  )
  tolerance = Tolerance { confidence, coverage, freedom }
  d = d_squared.sqrt()
  expect (tolerance.factor(d) / expected).is_near(1.0, 1e-9)
  expect (tolerance.tabulate(d, d).at(d) / expected).is_near(1.0, 1e-8)
}

test "the table agrees with the solver, inside its range and outside" {
  freedom = each(1, 2, 9, 100, 100_000)
  tolerance = Tolerance {
    confidence: each(0.5000001, 0.95, 0.9999),
    coverage: each(0.5000001, 0.9, 0.9999),
    freedom,
  }

  // No line rests on more measurements than this, so no d is smaller.
  least_d = 1.0 / F64(freedom + 2).sqrt()
  factors = tolerance.tabulate(least_d, 30.0)
  for i in -3..100 {
    d = least_d * 1.11.powi(i)
    expect (factors.at(d) / tolerance.factor(d)).is_near(1.0, 1e-8)
  }
}

test "the whole range is read from the table, and so is quick" (low: u16, width: u8) {
  least_d = 0.001 * F64(Int(low) + 1)
  most_d = least_d * (1.0 + F64(width) / 100.0)
  factors = Tolerance { confidence: 0.95, coverage: 0.99, freedom: 30 }.tabulate(least_d, most_d)
  blanked = FactorTable { ..factors, entries: factors.entries.map(_ => 0.0) }
  expect blanked.at(least_d) == 0.0 and blanked.at(most_d) == 0.0
}
