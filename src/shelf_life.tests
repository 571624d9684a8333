import ./samples { band_of }

const lower_limit = Limit { side: :lower, value: 0.0 }
const usual = Extension { months: 12, factor: 2 }

// The shelf life of lots whose bounds reach the limit at these months.
fn crossing_at(months: [F64], data_end: Age, extension: Extension = usual) -> ShelfLife {
  longest_supported(months.map(month => band_of(month, -1.0)), lower_limit, data_end, extension)
}

test "the shelf life is rounded down" {
  (month, whole) = each((23.999999, 23), (24.0, 24), (24.999, 24), (0.9, 0), (-1.0, 0))
  expect crossing_at([month], 24) is ShelfLife { months, limited_by: :bound, .. }
    and months == whole
}

test "the worst lot sets the result, wherever it's listed" {
  expect crossing_at([30.0, 17.5, 9000.0], 24) is ShelfLife { months: 17, worst: 1, .. }
  expect crossing_at([17.9, 17.5, 17.2], 24) is ShelfLife { months: 17, worst: 2, .. }
  expect crossing_at([-1.0, -3.0, -2.0], 24) is ShelfLife { months: 0, worst: 1, .. }
}

test "the tighter part of the extension applies" {
  far = each(100.0, 9000.0)
  expect crossing_at([far], 24) is ShelfLife { months: 36, limited_by: :extension, .. }
  expect crossing_at([far], 6) is ShelfLife { months: 12, limited_by: :extension, .. }
  expect crossing_at([far], 5.9999).months == 11
  expect crossing_at([far], 18.5, Extension { ..usual, months: 0 }).months == 18
}

test "the extension is exact where floats would lose a month" {
  expect 25.0 * 1.16 < 29.0
  expect crossing_at([100.0], 25, Extension { ..usual, factor: 1.16 }).months == 29
}

test "the search reaches as far as the longest extension" {
  longest = Extension { months: 1200, factor: 1000 }
  expect crossing_at([2399.995], 1200, longest).months == 2399
  expect crossing_at([2400.0], 1200, longest).months == 2400
}
