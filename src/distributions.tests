import math { pi }

test "t quantiles match the printed tables" {
  (probability, freedom, printed) = each(
    (0.95, 1, 6.3138),
    (0.95, 2, 2.9200),
    (0.95, 10, 1.8125),
    (0.95, 30, 1.6973),
    (0.975, 5, 2.5706),
    (0.99, 20, 2.5280),
    (0.9995, 1, 636.6192),
    (0.75, 10, 0.6998),
    (0.975, 10_000_000, 1.9600),
  )
  expect (t_quantile(probability, freedom) - printed).abs() < 0.00005
}

test "normal quantiles match the printed tables" {
  (probability, printed) =
    each((0.6, 0.253347103), (0.95, 1.644853627), (0.99, 2.326347874), (0.9999, 3.719016485))
  expect normal_quantile(probability).is_near(printed, 1e-9)
}

test "noncentral t quantiles give the printed one-sided tolerance factors" {
  (count, confidence, coverage, printed) = each(
    (2, 0.95, 0.9, 20.581),
    (2, 0.95, 0.99, 37.094),
    (5, 0.95, 0.95, 4.203),
    (10, 0.95, 0.99, 3.981),
    (10, 0.99, 0.99, 5.074),
    (20, 0.9, 0.9, 1.765),
    (100, 0.95, 0.95, 1.927),
  )
  root = F64(count).sqrt()
  t = noncentral_t_quantile(confidence, count - 1, normal_quantile(coverage) * root)
  expect (t / root).is_near(printed, 0.0005)
}

test "with no noncentrality, it's Student's t" (freedom: SmallFreedom) {
  probability = each(0.51, 0.74, 0.95, 0.9999, 0.9999999999999999)
  expect (
    noncentral_t_quantile(probability, freedom, 0.0) / t_quantile(probability, freedom)
  ).is_near(1.0, 1e-9)
}

test "with two degrees of freedom, the noncentral t has a closed form" (hundredths: u16) {
  probability = each(0.6, 0.95, 0.9999)
  shift = F64(hundredths % 1000) / 100.0
  t = noncentral_t_quantile(probability, 2, shift)
  cosine = t / (t * t + 2.0).sqrt()
  below = (shift / 2.0.sqrt()).erfc() / 2.0
    + cosine * (-shift * shift / (t * t + 2.0)).exp() * (-shift * cosine / 2.0.sqrt()).erfc() / 2.0
  expect ((1.0 - below) / (1.0 - probability)).is_near(1.0, 1e-9)
}

test "F tails match the printed tables" {
  (f, numerator, denominator, printed) = each(
    (4.1028, 2, 10, 0.05),
    (2.7109, 5, 20, 0.05),
    (4.5097, 3, 30, 0.01),
    (5.8284, 1, 1, 0.25),
    (1.0, 100_000, 100_000, 0.5),
  )
  expect (f_tail(f, numerator, denominator) - printed).abs() < 0.00001
}

test "chi-square tails match the printed tables" {
  (x, freedom, printed) = each(
    (3.8415, 1, 0.05),
    (9.2103, 2, 0.01),
    (7.8147, 3, 0.05),
    (0.7107, 4, 0.95),
    (27.877, 9, 0.001),
    (124.342, 100, 0.05),
    (9999.3333, 10_000, 0.5),
  )
  expect (chi_square_tail(x, freedom) - printed).abs() < 0.00001
}

test "chi-square is F with an endless denominator" (hundredths: u16, freedom: SmallFreedom) {
  x = F64(hundredths) / 100.0
  expect chi_square_tail(x, freedom).is_near(f_tail(x / F64(freedom), freedom, 100_000_000), 1e-5)
}

expect f_tail(0.0, 2, 10) == 1.0
expect f_tail(F64.infinity(), 2, 10) == 0.0

// With tan² of an angle in place of F, the density is a product of powers of its sine and cosine.
// This integrates that from `start` to a right angle, by Simpson's rule.
fn area_from(start: F64, numerator: Int, denominator: Int) -> F64 {
  steps = 2000
  width = (pi / 2.0 - start) / F64(steps)
  var total = 0.0
  for step in 0..=steps {
    angle = start + F64(step) * width
    weight = if step == 0 or step == steps { 1.0 } else if step % 2 == 1 { 4.0 } else { 2.0 }
    total += weight * angle.sin().powi(numerator - 1) * angle.cos().powi(denominator - 1)
  }

  total * width / 3.0
}

type SmallFreedom = Int where 1 <= it <= 200

test "an F tail is the area under the density" (
  thousandths: u16,
  numerator: SmallFreedom,
  denominator: SmallFreedom,
) {
  f = F64(thousandths) / 1000.0
  angle = (f * F64(numerator) / F64(denominator)).sqrt().atan()
  area = area_from(angle, numerator, denominator) / area_from(0.0, numerator, denominator)
  expect (f_tail(f, numerator, denominator) - area).abs() < 1e-8
}
