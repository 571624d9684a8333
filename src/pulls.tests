import ./samples { study_of }

test "a month within the window becomes the whole month, and the edge is included" {
  (logged, counted, moved) = each(
    ("6.25", "6", 1),
    ("6.2501", "6.2501", 0),
    ("5.75", "6", 1),
    ("5.7499", "5.7499", 0),
    ("6", "6", 0),
    ("0.25", "0", 1),
    ("1199.75", "1200", 1),
    // A month is first cut to four decimal places.
    ("6.25009", "6", 1),
    ("5.74999", "5.7499", 0),
    ("6.00009", "6", 0),
  )
  study = study_of("A,{logged},1")
  expect on_schedule(study, 0.25) == study_of("A,{counted},1")
  expect count_moved(study, 0.25) == moved
}

test "every window includes both its edges as they're written in a file, and nothing beyond" {
  whole = each(1, 6, 1199)
  for units in 1..5000 {
    window = Window.of(Months.units(units)) else panic("it's in range")
    study = study_of(
      [-units - 1, -units, units, units + 1]
        .map(offset => "A,{Months.units(whole * 10_000 + offset)},1")
        .join(" ")
    )
    expect on_schedule(study, window)
        .measurements()
        .map(taken => taken.month.units - whole * 10_000)
      == [-units - 1, 0, 0, units + 1]
  }
}

test "each measurement keeps its lot, its place and its value" {
  study = study_of("B,6.1,2 A,0,3.5 B,5.9,-4 A,1.5,3 B,6.1,2 A,11.8,1")
  expect on_schedule(study, 0.2) == study_of("B,6,2 A,0,3.5 B,6,-4 A,1.5,3 B,6,2 A,12,1")
  expect count_moved(study, 0.2) == 4
  expect on_schedule(study, none) == study and count_moved(study, none) == 0
}
