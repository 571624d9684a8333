// These tests read the finished SVG, and measure its shapes against its own labeled axes.
import ./crossing { Limit, Side }
import ./readback { is_inside, page_of, pixel_error }
import ./analysis { analyze }
import ./evidence { Criteria }
import ./panel { lot_color }
import ./samples { Plan, at_least, lot_a, study_of, testing_scatter }
import ./svg { Area }
import ./textbook

// At month 0, a marker may hang over the axis, but not as far as the labels.
fn is_in_view(point: Point, area: Area) -> Bool {
  is_inside(point, Area { ..area, left: area.left - 4.0 })
}

test "every measurement and residual is drawn where the axes say, in its lot's color" (plan: Plan) {
  found = analyze(plan.study(), at_least(8.5))
  expected = textbook.regress(found.study, found.decision.model())
  page = page_of(found)
  plot = each("trend-plot", "residual-plot")
  ruler = page.ruler(plot)
  var markers = page.find(plot, "path")
  area = page.area(plot)
  expect area.left == left and area.right == right
  expect markers.all(drawn => is_in_view(drawn.points[0], area))
  for index, lot in found.study.lots {
    for taken in lot.measurements {
      drawn = markers.remove(0)
      base = if plot == "residual-plot" { expected.mean(index, F64(taken.month)) } else { 0.0 }
      is_shared =
        found.study.lots.count(other => other.measurements.any(m => m.month == taken.month)) > 1
      slack = if is_shared { 10.0 } else { pixel_error }
      expect (drawn.points[0].x - ruler.x(F64(taken.month))).abs() < slack
      expect (drawn.points[0].y - ruler.y(taken.value - base)).abs() < pixel_error
      expect drawn.get("fill") == lot_color(index)
    }
  }

  expect markers.is_empty()
}

test "lots that share a month stand side by side, within 10 pixels of it" {
  count = each(2, 3, 4, 10, 40)
  rows = List.filled_by(count, lot => "L{lot},0,9 L{lot},0,11 L{lot},4,7 L{lot},4,9")
  page = page_of(analyze(study_of(rows.join(" ")), at_least(5.0)))
  plot = each("trend-plot", "residual-plot")
  (first_row, month) = each((0, 0.0), (2, 4.0))
  xs = page.find(plot, "path").map(drawn => drawn.points[0].x)
  columns = List.filled_by(count, lot => xs[4 * lot + first_row])
  expect columns == List.filled_by(count, lot => xs[4 * lot + first_row + 1])
  expect columns.all(x => (x - page.ruler(plot).x(month)).abs() < 10.0)
  for lot in 1..count {
    expect columns[lot] - columns[lot - 1] > min(9.0, 13.0 / F64(count - 1))
  }
}

test "a pull window gives the figure of the retyped months, with one more line at its foot" {
  // Each lot's logged months cover its counted ones.
  logged = study_of("A,0.1,9 A,0,11 A,3.9,7 A,8,3 B,0,10 B,0,12 B,4.2,8 B,6.5,4 B,8.2,6")
  retyped = study_of("A,0,9 A,0,11 A,4,7 A,8,3 B,0,10 B,0,12 B,4,8 B,6.5,4 B,8,6")
  criteria = each(at_least(5.0), testing_scatter(Criteria { ..at_least(1.0), coverage: 0.9 }, 0.99))
  var shown = page_of(analyze(logged, Criteria { ..criteria, pull_window: 0.2 })).elements
  note = shown.pop() else panic("the page has elements")
  expect note.words == "The pull window of 0.2 months moved 4 measurements."
  expect note.points[0].y > shown[shown.size - 1].points[0].y + 12.0

  // The first three elements are the page, its title and its background, and the page is taller.
  expect shown[3..] == page_of(analyze(retyped, criteria)).elements[3..]
}

test "an early last pull keeps its counted month in the markers and the leftover errors" {
  rows = "A,0,9 A,0,11 A,4,7 A,8,3 B,0,10 B,0,12 B,4,8 B,6.5,4 B,8,6"
  var criteria =
    each(at_least(5.0), testing_scatter(Criteria { ..at_least(1.0), coverage: 0.9 }, 0.99))
  criteria.extension.months = 4.5  // Both caps are then in month 12, and get the same axis.
  logged = study_of(rows.replace(",8,", ",7.8,"))
  shown = page_of(analyze(logged, Criteria { ..criteria, pull_window: 0.2 }))
  retyped = page_of(analyze(study_of(rows), criteria))
  for class in ["measurements", "residual-plot"] {
    expect shown.elements.filter(drawn => drawn.classes.has(class))
      == retyped.elements.filter(drawn => drawn.classes.has(class))
  }
}

test "the marks are at their months, and the crossing is on the limit" (plan: Plan, side: Side) {
  limit = Limit { side, value: if side == :lower { 8.5 } else { 13.5 } }
  found = analyze(plan.study(), Criteria { ..at_least(0.0), limit })
  life = found.shelf_life
  page = page_of(found)
  ruler = page.ruler("trend-plot")
  shelf_life_x = page.find("shelf-life", "polyline")[0].points[0].x
  limit_start = page.find("limit", "polyline")[0].points[0]
  expect (shelf_life_x - ruler.x(F64(life.months))).abs() < pixel_error
  expect (page.find("cap", "polyline")[0].points[0].x - ruler.x(F64(life.cap))).abs() < pixel_error
  expect ruler.shows(limit_start, 0.0, limit.value)

  // No line or bound is drawn on the failing side before the shelf life ends.
  for point in page.find("trend", "polyline").flat_map(line => line.points) {
    excess = if side == :lower { point.y - limit_start.y } else { limit_start.y - point.y }
    expect point.x >= shelf_life_x or excess <= 0.0
  }

  if life.first_crossing() is :after(step) and ruler.x(F64(step) / 100.0) <= right {
    ring = page.find("crossing", "circle")[0].points[0]
    expect (ring.x - ruler.x(F64(step) / 100.0)).abs() < pixel_error
    expect (ring.y - limit_start.y).abs() < 1.0  // The crossing's month is rounded down.
  }
}

test "the cap's mark counts from an early last pull, even if the bound sets the result" {
  criteria = Criteria { ..at_least(2.15), pull_window: 0.45 }
  page = page_of(analyze(study_of(samples.inward_pulls), criteria))
  pole = page.find("cap", "polyline")[0].points[0]
  expect (pole.x - page.ruler("trend-plot").x(5.2)).abs() < pixel_error
  expect page.find("milestones", "text")[2].words == "Extension cap: 5.2 months"
}

test "a distant crossing is named, and doesn't squeeze the data" {
  page = page_of(analyze(study_of(lot_a), at_least(-500.0)))
  expect page.find("crossing", "circle").is_empty()
  expect page.find("milestones", "text").map(label => label.words) == [
    "Shelf life: 8 months",
    "Extension cap: 8 months",
    "First crossing: 334.16 months, off the plot →",
  ]
}

test "the figure says all that the report does" (plan: Plan) {
  with_options = testing_scatter(Criteria { ..at_least(8.5), coverage: 0.9 })
  found = analyze(plan.study(), each(at_least(8.5), with_options))
  shown = page_of(found).elements.map(drawn => drawn.words).join(" ").words().list().join(" ")
  for line in report.render(found, none).lines() {
    expect shown.contains(line.words().list().join(" "))
  }
}

test "the legend names a worst lot only if the lots aren't pooled" {
  (lot_b, label) = each(
    ("B,0,9 B,0,11 B,4,1 B,4,3", "B (worst lot)"),
    ("B,0,5 B,0,7 B,4,3 B,4,5", "B (worst lot)"),
    ("B,0,9 B,0,11 B,4,7 B,4,9", "B"),
  )
  page = page_of(analyze(study_of("{lot_a} {lot_b}"), at_least(1.0)))
  expect page.find("legend", "text")[..2].map(drawn => drawn.words) == ["A", label]
}

test "every part of the page names the same worst lot, wherever the file lists it" {
  var lots: List<Text> = [lot_a, "B,0,10 B,0,12 B,4,8 B,4,10"]
  lots.insert(each(0..=2), each("W,0,9 W,0,11 W,4,1 W,4,3", "W,0,4 W,0,6 W,4,2 W,4,4"))
  page = page_of(analyze(study_of(lots.join(" ")), at_least(2.0)))
  shown = page.elements.map(drawn => drawn.words).join(" ")
  expect shown.contains("set by the worst lot, W.") and shown.contains("mean of lot W goes below")
  expect shown.contains("W (worst lot)") and shown.count("(worst lot)") == 1

  bold = page.elements.filter(drawn => drawn.tag.get("font-weight") == "bold")
  expect bold.map(drawn => drawn.words).filter(words => words is "A" | "B" | "W") == ["W"]
}

test "no lot is called the worst if none crosses" {
  found = analyze(study_of("A,0,9 A,0,11 A,4,29 B,0,9 B,0,11 B,4,49"), at_least(-9.0))
  expect found.decision is :separate(_) and found.shelf_life.first_crossing() is :not_found
  expect page_of(found).find("legend", "text")[..2].map(drawn => drawn.words) == ["A", "B"]
}

test "a lot has the same marker in both plots, the legend and the table" (plan: Plan) {
  found = analyze(plan.study(), at_least(8.5))
  page = page_of(found)
  keys = page.find("legend", "path").map(drawn => drawn.tag)
  expect keys.size == found.study.lots.size
  expect keys.all(key => keys.count(other => other.get("d") == key.get("d")) == 1)

  plotted = List
    .filled_by(keys.size, lot => List.filled(found.study.lots[lot].measurements.size, keys[lot]))
    .flat_map(markers => markers)
  expect page.elements.map(drawn => drawn.tag).filter(tag => tag.name == "path")
    == plotted + keys + plotted + keys
}

test "the legend's band has its bound on the limit's side" (side: Side) {
  criteria = Criteria { ..at_least(0.0), limit: Limit { side, value: 5.0 }, confidence: 0.975 }
  page = page_of(analyze(study_of(lot_a), criteria))
  heights = page.find("legend", "polygon")[0].points.map(corner => corner.y)
  edge = if side == :lower { heights.max() } else { heights.min() }
  expect edge == page.find("legend", "polyline")[2].points[0].y
  expect page.find("legend", "text")[3].words.ends_with("one-sided 97.5% {side.name} bound")
}

test "the leftover errors have two standard deviations shaded, over the measured months" {
  // Each value is 1 from the line, with 2 degrees of freedom, so the variance is 2.
  page = page_of(analyze(study_of("A,1,9 A,1,11 A,4,7 A,4,9"), at_least(1.0)))
  ruler = page.ruler("residual-plot")
  corners = page.find("residual-plot", "polygon")[0].points
  reach = 2.0 * 2.0.sqrt()
  expect ruler.shows(corners[0], 1.0, reach) and ruler.shows(corners[2], 4.0, -reach)
}

test "a lot that stands alone has its own two standard deviations shaded, over its own months" {
  // Lot A's variance is 2, and lot B's is 200.
  study = study_of("A,1,9 A,1,11 A,4,7 A,4,9 B,0,0 B,0,20 B,6,0 B,6,20")
  page = page_of(analyze(study, testing_scatter(at_least(1.0))))
  ruler = page.ruler("residual-plot")
  shades = page.find("residual-plot", "polygon")
  expect shades.map(shade => copy shade.get("fill")) == [lot_color(0), lot_color(1)]

  (lot, first, last, variance) = each((0, 1.0, 4.0, 2.0), (1, 0.0, 6.0, 200.0))
  corners = shades[lot].points
  reach = 2.0 * variance.sqrt()
  expect ruler.shows(corners[0], first, reach) and ruler.shows(corners[2], last, -reach)
  expect corners.all(corner => is_inside(corner, page.area("residual-plot")))

  edges = page.find("own-scatter", "polyline").filter(edge => edge.get("stroke") == lot_color(lot))
  expect edges.flat_map(edge => edge.points) == [corners[0], corners[1], corners[3], corners[2]]
}

test "an outlier, and a lot that outlasts the cap, stay in view" {
  outlier = each(1, 19)
  rows = "A,0,10 A,36,10 ".repeat(12) + "A,18,{outlier} B,0,6 B,0,6 B,3,5 B,3,5"
  page = page_of(analyze(study_of(rows), at_least(5.0)))
  plot = each("trend-plot", "residual-plot")
  area = page.area(plot)
  expect page.find(plot, "path").count(drawn => is_in_view(drawn.points[0], area)) == 29
}

table OddMonth | text: Str {
  start        | "0"
  instant      | "0.0001"
  year         | "12"
  almost       | "1199.9999"
  century      | "1200"
}

table OddValue  | number: F64 {
  zero          | 0.0
  tiny          | 1e-100
  one           | 1.0
  barely_more   | 1.00000000001
  huge          | 1e100
  huge_negative | -1e100
}

table OddConfidence | level: F64 {
  least             | 0.5000000000000001
  usual             | 0.95
  most              | 0.9999999999999999
}

table OddCoverage | share: F64 {
  least           | 0.5000000000000001
  most            | 0.9999
}

fn expect_refused_or_finite(rows: [Text], criteria: Criteria) {
  study = study_of(rows.join(" "))
  found = analyze(study, criteria) catch _ { return }
  page = page_of(found)
  expect page.find("measurements", "path").size == 2 * rows.size
  expect page.elements.all(drawn => not drawn.words.contains("NaN"))
}

test "extreme input is refused, or drawn with finite coordinates" (
  cells: [(OddMonth, OddValue); 6],
  side: Side,
  limit: OddValue,
  confidence: OddConfidence,
  coverage: OddCoverage,
  tests_scatter: Bool,
) {
  plain = Criteria {
    ..at_least(0.0),
    limit: Limit { side, value: limit.number },
    confidence: confidence.level,
  }

  var with_options = Criteria { ..plain, coverage: coverage.share }
  if tests_scatter { with_options = testing_scatter(with_options) }

  // The first three rows are one lot's, and any more are another's.
  rows = List.filled_by(6, i => "L{i / 3},{cells[i].0.text},{cells[i].1.number}")
  in_two_months = List.filled_by(6, i => "L{i / 3},{cells[i % 2].0.text},{cells[i].1.number}")
  expect_refused_or_finite(rows[..3], plain)
  expect_refused_or_finite(rows[..5], plain)
  expect_refused_or_finite(in_two_months, with_options)
}
