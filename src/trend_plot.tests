// These tests set the lines, bounds and bands in the finished SVG beside the textbook's.
import ./crossing { Limit, Side }
import ./distributions
import ./analysis { analyze }
import ./evidence { Criteria }
import ./readback { Drawn, Page, Ruler, is_inside, page_of, pixel_error }
import ./samples { Plan, at_least, lot_a, study_of, testing_scatter }
import ./shelf_life { Extension }
import ./textbook

// The three shapes of one stretch.
data Shapes { band: Drawn, bound: Drawn, line: Drawn }

// A lot's stretches, from left to right. They're found by their color, as a reader would.
fn shapes_of(page: Page, found: Evidence, lot: Size) -> List<Shapes> {
  color = if found.is_pooled() { svg.ink } else { lot_color(lot) }
  bands = page.find("trend", "polygon").filter(band => band.get("fill") == color)
  lines = page.find("trend", "polyline").filter(line => line.get("stroke") == color)
  expect bands.size > 0 and lines.size == 2 * bands.size
  List.filled_by(bands.size, i => Shapes {
    band: bands[i],
    bound: lines[2 * i],
    line: lines[2 * i + 1],
  })
}

fn tolerance_lines(page: Page, found: Evidence, lot: Size) -> List<Drawn> {
  color = if found.is_pooled() { svg.ink } else { lot_color(lot) }
  page.find("tolerance", "polyline").filter(line => line.get("stroke") == color)
}

// An outline runs to the right along its upper edge, and back along its lower one.
fn edges_of(outline: [Point]) -> (List<Point>, List<Point>) {
  turn = outline.find_max_by(point => point.x) else panic("an outline has corners")
  (outline[..turn + 1], outline[turn + 1..].reversed())
}

fn ends_of(points: [Point]) -> (F64, F64) { (points[0].x, points[points.size - 1].x) }

fn opacity_of(shape: Drawn) -> F64 {
  shape.get("fill-opacity").to_float() else panic("not a number")
}

// A pattern such as "7 0" would draw a solid line.
fn is_dashed(line: Drawn) -> Bool {
  lengths = line.get("stroke-dasharray").words().map(word => word.to_float() else 0.0)
  lengths.size == 2 and lengths.all(length => 2.0 <= length <= 12.0)
}

const unseen = 0.35  // In pixels. It's half the width of the thinnest bound.

fn criteria_for(side: Side) -> Criteria {
  limit = Limit { side, value: if side == :lower { 8.5 } else { 13.5 } }
  Criteria { ..at_least(0.0), limit, confidence: 0.975 }
}

fn analyze_plan(plan: Plan, side: Side) -> Evidence { analyze(plan.study(), criteria_for(side)) }

fn expect_traces(ruler: Ruler, points: [Point], value_at: fn(F64) -> F64) {
  expect points.map(point => point.x).is_sorted()
  for point in points { expect ruler.is_on(point, value_at) }

  // A curve that's drawn with too few points has them all in the right place.
  for i in 1..points.size {
    (a, b) = (points[i - 1], points[i])
    expect ruler.is_on(Point { x: (a.x + b.x) / 2.0, y: (a.y + b.y) / 2.0 }, value_at, unseen)
  }
}

// The textbook's regression for a lot, and the lot's place in it.
fn regression_of(found: Evidence, lot: Size) -> (textbook.Regression, Size) {
  if found.decision is :alone {
    (textbook.regress(found.study.lots[lot].alone(), :separate), 0)
  } else {
    (textbook.regress(found.study, found.decision.model()), lot)
  }
}

fn expect_textbook_shapes(found: Evidence) {
  page = page_of(found)
  ruler = page.ruler("trend-plot")
  for index in 0..found.study.lots.size {
    (expected, lot) = regression_of(found, index)
    t = distributions.t_quantile(found.criteria.confidence, expected.freedom)
    var reached = ruler.x(0.0)
    for shapes in shapes_of(page, found, index) {
      (upper, lower) = edges_of(shapes.band.points)
      expect_traces(ruler, shapes.line.points, x => expected.mean(lot, x))
      expect_traces(ruler, upper, x => expected.mean(lot, x) + t * expected.standard_error(lot, x))
      expect_traces(ruler, lower, x => expected.mean(lot, x) - t * expected.standard_error(lot, x))
      expect shapes.bound.points == if found.criteria.limit.side == :lower { lower } else { upper }

      // Each stretch starts where the last one ended, and together they cross the whole plot.
      (from, to) = ends_of(shapes.line.points)
      expect from == reached and ends_of(upper) == (from, to) and ends_of(lower) == (from, to)
      reached = to
    }

    expect reached == ruler.months[ruler.months.size - 1].0
  }
}

test "each lot's line, band and bound are drawn where the textbook puts them" (
  plan: Plan,
  side: Side,
) {
  expect_textbook_shapes(analyze_plan(plan, side))
}

// A lot's lines are solid from month `first` to `last`. Over the rest of the plot's width they're
// dashed, and its band is paler.
fn expect_solid_between(page: Page, found: Evidence, lot: Size, first: F64, last: F64) {
  ruler = page.ruler("trend-plot")
  parts = shapes_of(page, found, lot)
  solid = if first == 0.0 { 0 } else { 1 }
  area = page.area("trend-plot")
  var borders: List<F64> = [ruler.x(first), ruler.x(last), area.right]
  if solid == 1 { borders.insert(0, area.left) }
  expect parts.size == borders.size - 1

  for index, part in parts {
    (from, to) = ends_of(part.band.points.sorted_by(point => point.x))
    expect (from - borders[index]).abs() < pixel_error
      and (to - borders[index + 1]).abs() < pixel_error

    var lines: List<Drawn> = [part.line, part.bound]
    if found.criteria.coverage is not none { lines.push(tolerance_lines(page, found, lot)[index]) }
    expect lines.all(line => ends_of(line.points) == (from, to))
    if index == solid {
      expect lines.all(line => line.get("stroke-dasharray") == "none")
    } else {
      expect lines.all(is_dashed)
      expect 0.0 < opacity_of(part.band) <= opacity_of(parts[solid].band) / 2.0
    }
  }
}

test "a line is solid only where it was measured, both as logged and as counted" (
  plan: Plan,
  side: Side,
) {
  with_options = testing_scatter(Criteria { ..at_least(7.0), coverage: 0.9 })
  (logged, criteria) = each(
    (plan.study(), at_least(8.5)),
    (plan.study(), criteria_for(side)),
    (plan.logged(), Criteria { ..at_least(8.5), pull_window: 0.25 }),
    (plan.logged(), Criteria { ..with_options, pull_window: 0.25 }),
  )
  found = analyze(logged, criteria)
  page = page_of(found)
  for lot in 0..logged.lots.size {
    (first, last) = samples.measured_months(logged, plan.study(), lot, found.is_pooled())
    expect_solid_between(page, found, lot, first, last)
  }
}

test "months that no package reached are dashed, though a pull counts there" {
  found = analyze(study_of(samples.inward_pulls), Criteria { ..at_least(2.15), pull_window: 0.45 })
  expect_solid_between(page_of(found), found, 0, 0.4, 2.6)
}

test "the legend's two lines are the plot's" {
  found = analyze(study_of(lot_a), at_least(5.0))
  page = page_of(found)
  labels = page.find("legend", "text").map(label => label.words)
  expect labels[1..3] == ["Trend over measured months", "Projected, with no measurements"]
  expect page.find("legend", "polyline")[..2].map(line => line.get("stroke-dasharray"))
    == shapes_of(page, found, 0).map(shapes => shapes.line.get("stroke-dasharray"))
}

// The height of a drawn line, which is straight between its points.
fn height_at(points: [Point], x: F64) -> F64 {
  next = points.find_where(point => point.x > x) else points.size - 1
  (a, b) = (points[next - 1], points[next])
  a.y + (x - a.x) / (b.x - a.x) * (b.y - a.y)
}

fn expect_ring_on_bound(found: Evidence) {
  page = page_of(found)
  ruler = page.ruler("trend-plot")
  rings = page.find("crossing", "circle").map(ring => ring.points[0])
  bound = if found.criteria.coverage is none {
    shapes_of(page, found, found.shelf_life.worst).flat_map(shapes => shapes.bound.points)
  } else {
    tolerance_lines(page, found, found.shelf_life.worst).flat_map(line => line.points)
  }

  (left, right) = ends_of(bound)
  x = ruler.x(found.shelf_life.first_crossing().month() else F64.infinity())
  expect rings.size == if x <= right { 1 } else { 0 }
  for ring in rings {
    heights =
      [max(x - pixel_error, left), x + pixel_error].map(near => height_at(bound, near)).sorted()
    expect (ring.x - x).abs() < pixel_error and heights[0] - unseen < ring.y < heights[1] + unseen
    expect ends_of(page.find("crossing", "polyline")[0].points) == (ring.x, ring.x)
    expect is_inside(ring, page.area("trend-plot"))
  }
}

test "the worst lot's drawn bound passes through the crossing's ring" (plan: Plan, side: Side) {
  expect_ring_on_bound(analyze_plan(plan, side))
}

test "the axis grows to three times the cap to show a crossing" {
  (least, label, rings) =
    each((-24.0, "23.47 months", 1), (-25.0, "24.12 months, off the plot →", 0))
  page = page_of(analyze(study_of(lot_a), at_least(least)))
  expect page.find("milestones", "text")[2].words == "First crossing: {label}"
  expect page.find("crossing", "circle").size == rings
}

test "the worst lot is drawn on top, and pooled lots only once" (plan: Plan) {
  found = analyze_plan(plan, :lower)
  fills = page_of(found).find("measured", "polygon").map(band => copy band.get("fill"))
  if found.is_pooled() {
    expect fills == [svg.ink]
  } else {
    expect fills.size == found.study.lots.size
      and fills[fills.size - 1] == lot_color(found.shelf_life.worst)
  }
}

test "the trends are clipped to the grid" {
  found = analyze(study_of(lot_a), at_least(5.0))
  source = draw(found, month_axis(found, 100.0, 900.0), "", none).content.text()
  expect source.contains("<clipPath id='plot'><polygon")
  expect source.contains("<g clip-path='url(#plot)'>\n<g class='trend'>")

  page = page_of(found)
  [from, _, to, _] = page.find("trend-plot", "polygon")[0].points else panic("not a rectangle")
  expect page.area("trend-plot") == Area { left: from.x, top: from.y, right: to.x, bottom: to.y }
}

test "the tint is on the side of the limit that fails" (plan: Plan, side: Side) {
  page = page_of(analyze_plan(plan, side))
  limit_y = page.find("limit", "polyline")[0].points[0].y
  heights = page.find("limit", "polygon")[0].points.map(point => point.y).sorted()
  (edge, label) = if side == :lower { (0, "Lower limit: 8.5") } else { (3, "Upper limit: 13.5") }
  expect heights[0] < heights[3] and heights[edge] == limit_y
  expect page.find("limit", "text")[0].words == label
}

test "a band that bends sharply on a long axis is still drawn true" {
  (rows, least, extension) = each(
    (
      "A,0,10 A,30,10.1 A,60,10 B,0,10 B,0,10.1 B,1,9.9 B,1,9.8",
      9.5,
      Extension { months: 12, factor: 2 },
    ),
    ("A,0,9 A,0,11 A,4,10 A,4,12", 5.0, Extension { months: 1200, factor: 1000 }),
    ("A,0,9 A,0,11 A,4,13.1 A,4,15.1", 5.0, Extension { months: 240, factor: 100 }),
    ("A,35,9 A,35,11 A,36,7 A,36,9", -200.0, Extension { months: 12, factor: 2 }),
  )
  found = analyze(study_of(rows), Criteria { ..at_least(least), extension })
  expect_ring_on_bound(found)
  expect_textbook_shapes(found)
}

fn analyze_packages(plan: Plan, side: Side) -> Evidence {
  limit = Limit { side, value: if side == :lower { 7.0 } else { 15.0 } }
  analyze(plan.study(), testing_scatter(Criteria { ..at_least(0.0), limit, coverage: 0.9 }, 0.2))
}

test "with both options, the bands are for the mean, and the ring is on the tolerance bound" (
  plan: Plan,
  side: Side,
) {
  found = analyze_packages(plan, side)
  expect_textbook_shapes(found)
  expect_ring_on_bound(found)
}

test "each tolerance bound is where the textbook puts it, and dashed where its line is" (
  plan: Plan,
  side: Side,
) {
  found = analyze_packages(plan, side)
  page = page_of(found)
  ruler = page.ruler("trend-plot")
  outward = if side == :lower { -1.0 } else { 1.0 }
  for index in 0..found.study.lots.size {
    (expected, lot) = regression_of(found, index)
    trends = shapes_of(page, found, index)
    bounds = tolerance_lines(page, found, index)
    expect bounds.map(bound => ends_of(bound.points)) == trends.map(it => ends_of(it.line.points))
    expect bounds.map(is_dashed) == trends.map(shapes => is_dashed(shapes.line))
    expect bounds.count(is_dashed) == bounds.size - 1

    // The textbook's k is slow, so this tries each stretch's ends and its middle.
    for points in bounds.map(bound => copy bound.points) {
      for point in [points[0], points[points.size / 2], points[points.size - 1]] {
        expect ruler.is_on(point, x => {
          expected.mean(lot, x) + outward * expected.tolerance_width(lot, x, 0.95, 0.9)
        })
      }
    }
  }
}

test "only with a coverage is there a double line, and the legend names it" {
  study = study_of(lot_a)
  expect page_of(analyze(study, at_least(0.0))).find("tolerance", "polyline").is_empty()

  page = page_of(analyze(study, Criteria { ..at_least(0.0), coverage: 0.975 }))
  [outer, inner, ..] = page.find("tolerance", "polyline") else panic("no double line")
  expect outer.points == inner.points and inner.get("stroke") == svg.paper
  widths = [outer, inner].map(line => copy line.get("stroke-width"))
  expect widths == ["5", "2"]
  expect page.find("legend", "polyline")[3..].map(line => copy line.get("stroke-width")) == widths
  expect page.find("legend", "text")[3..].map(label => label.words) == [
    "Confidence band, edged by its one-sided 95% lower bound for the mean",
    "The one-sided 95% lower tolerance bound for 97.5% of the packages",
  ]
}

test "a tolerance bound is drawn true beyond the search's horizon" {
  extension = Extension { months: 1200, factor: 2 }
  study = study_of("A,0,9 A,0,11 A,1200,7 A,1200,9")
  found = analyze(study, Criteria { ..at_least(-30.0), coverage: 0.9, extension })
  expected = textbook.regress(study, :separate)
  page = page_of(found)
  expect_traces(page.ruler("trend-plot"), tolerance_lines(page, found, 0)[1].points, x => {
    expected.mean(0, x) - expected.tolerance_width(0, x, 0.95, 0.9)
  })
}
