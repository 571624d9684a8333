// The range of a measured value or a limit, and how one is read.

// Within these sizes, a fit's sums of squares can't overflow or vanish.
const smallest_value = 1e-100
const largest_value = 1e100

// What a message says that a value must be.
pub const expected = "a number that's 0, or from 1e-100 to 1e100 in size"

// This spells out the range, so that a slip in the constants can't change the claims too.
pub spec fn is_in_range(value: F64) -> Bool { value == 0.0 or 1e-100 <= value.abs() <= 1e100 }

pub fn parse_value(text: Str) -> F64? {
  claim if result is some(value) { is_in_range(value) }
  claim if text.to_float() is some(number) and number != 0.0 and is_in_range(number) {
    result == number
  }

  value = try parse_number(text)
  if value == 0.0 or smallest_value <= value.abs() <= largest_value { value } else { none }
}

// A number that's too small for a float becomes the smallest one, so that it can't pass for 0.
pub fn parse_number(text: Str) -> F64? {
  number = try text.to_float()
  lowered = text.lower_ascii()
  (digits, _) = lowered.cut('e')
  if number != 0.0 or not digits.chars.any(c => c is '1'..='9') { return number }
  if text.starts_with("-") { -5e-324 } else { 5e-324 }
}
