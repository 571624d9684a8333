import ./samples { band_of }

fn lower_limit(value: F64) -> Limit { Limit { side: :lower, value } }

test "a bound that touches the limit is still within it" {
  expect first_crossing(band_of(10.0, -0.25), lower_limit(4.0)) == :after(2400)
  expect first_crossing(band_of(10.0, -0.25), lower_limit(4.000001)) == :after(2399)
}

test "an upper limit is met by the upper edge" {
  // The band reaches 5 from its line at month 4, since 3² + 4² = 5².
  expect first_crossing(band_of(0.0, 1.0, flare: 1.0), Limit { side: :upper, value: 9.001 })
    == :after(400)
}

test "a flat trend crosses when its band has widened enough" {
  expect first_crossing(band_of(10.0, 0.0, flare: 1.0), lower_limit(4.999)) == :after(400)
}

test "a bound that starts outside has crossed, even if it recovers" {
  expect first_crossing(band_of(3.0, 1.0), lower_limit(4.0)) == :at_start
}

test "a bound that moves away from the limit never crosses" {
  expect first_crossing(band_of(10.0, 2.0, flare: 1.0), lower_limit(4.0)) == :not_found
}
