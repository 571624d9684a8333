// Divides the months into those that measurements cover and those that are projected.
import ./study { Months, Span }

// Dashes tell the two apart even in a black and white copy.
pub table Basis | dashes: Str | shade: F64 {
  measured      | "none"      | 1.0
  projected     | "7 5"       | 0.4
}

claim Basis.measured.dashes != Basis.projected.dashes
claim 0.0 < Basis.projected.shade < Basis.measured.shade

pub data Stretch { from: Months, to: Months, basis: Basis }

// Covers month 0 to `end`. Going back before the first measurement is a projection too.
pub fn stretches(measured: Span, end: Months) -> List<Stretch> {
  require measured.first <= measured.last

  claim every part in result { 0 <= part.from < part.to <= end }
  claim every part in result {
    match part.basis {
      :measured => measured.first <= part.from and part.to <= measured.last
      :projected => part.to <= measured.first or measured.last <= part.from
    }
  }

  // They run from month 0 to the end in order, with no gap and no overlap.
  claim if end > 0 {
    result.size > 0 and result[0].from == 0 and result[result.size - 1].to == end
  }

  claim every i in 1..result.size { result[i - 1].to == result[i].from }

  [
    Stretch { from: 0, to: min(measured.first, end), basis: :projected },
    Stretch { from: measured.first, to: min(measured.last, end), basis: :measured },
    Stretch { from: measured.last, to: end, basis: :projected },
  ].filter(part => part.from < part.to)
}

test "the stretches leave no gap" {
  (first, end, expected) = each(
    (0, 30, "0 measured 12, 12 projected 30"),
    (3, 30, "0 projected 3, 3 measured 12, 12 projected 30"),
    (0, 12, "0 measured 12"),
    (3, 8, "0 projected 3, 3 measured 8"),
    (3, 2, "0 projected 2"),
    (0, 0, ""),
  )
  parts = stretches(Span { first: Months(first), last: 12 }, Months(end))
  expect parts.map(part => "{F64(part.from)} {part.basis.name} {F64(part.to)}").join(", ")
    == expected
}
