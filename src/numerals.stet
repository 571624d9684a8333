// How numbers are written for people.
import ./crossing { Step, month_at }
import ./study { Months }

// Rounds to `count` significant digits, and drops trailing zeros.
pub fn significant(number: F64, count: Int) -> Text {
  if number == 0.0 { return "0" }
  magnitude = number.abs().log10().floor().to_int() else panic("the number is finite")
  exponent = magnitude - count + 1
  digits =
    (number / F64.from_decimal(1, exponent)).round().to_int() else panic("there are few digits")
  "{F64.from_decimal(digits, exponent)}"
}

// Moves the decimal point, since multiplying by 100 would print 0.57 as 56.99999999999999%.
pub fn percent(fraction: F64) -> Text {
  (digits, exponent) = fraction.decimal_digits() else panic("the fraction is finite")
  "{F64.from_decimal(digits, exponent + 2)}%"
}

// Shows more than three places where that's needed to tell on which side of its level p lies.
pub fn p_value(p: F64, level: F64) -> Text {
  if p < 0.001 and level >= 0.001 { return "p < 0.001" }
  for places in 3..=15 {
    rounded = p.round_to(places)
    if rounded > 0.0 and rounded != level and (rounded > level) == (p > level) {
      return "p = {rounded.to_fixed(places)}"
    }
  }

  "p = {p}"
}

pub fn months(count: Months) -> Text {
  if count == 1 { "1 month" } else { "{F64(count)} months" }
}

pub fn crossing_months(step: Step) -> Text { "{month_at(step).to_fixed(2)} months" }

expect significant(-0.0312549, 4) == "-0.03125" and significant(99996.0, 4) == "100000"
expect significant(1.23456e-50, 3) == "1.23e-50" and significant(-0.0, 3) == "0"
expect percent(0.57) == "57%" and percent(0.975) == "97.5%"
expect p_value(0.4321, 0.25) == "p = 0.432" and p_value(0.00002, 0.25) == "p < 0.001"
expect p_value(0.25004, 0.25) == "p = 0.25004" and p_value(0.2499, 0.25) == "p = 0.2499"
expect p_value(0.00002, 0.00001) == "p = 0.00002" and p_value(0.25, 0.25) == "p = 0.25"
expect months(1) == "1 month" and months(18.5) == "18.5 months"
expect crossing_months(2399) == "23.99 months"
