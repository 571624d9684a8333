const small = Font { size: 10.0 }

expect small.wrap("000 000 000", 50.0) == ["000 000", "000"]
expect small.wrap("0123456789 0", 26.0) == ["0123", "4567", "89", "0"]

test "blocks stack from the top" {
  stacked = stack([gap(5.0), paragraph(0.0, 50.0, "000 000 000", small), gap(1.0)])
  expect stacked.height == 34.0
  expect stacked.content.text().starts_with("<g transform='translate(0 5)'>")
}

test "text can't become markup" {
  drawn = document("</title>", 500.0, paragraph(0.0, 500.0, "<b> & \u{1}", small))
  expect drawn.contains("<title>&lt;/title&gt;</title>")
  expect drawn.contains(">&lt;b&gt; &amp; \u{fffd}</text>")
}
