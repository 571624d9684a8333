// These tests read the finished SVG, and measure its shapes against its own labeled axes.
import html
import ./crossing { Limit, Side }
import ./evidence { Criteria, analyze }
import ./panel { lot_color }
import ./samples { Plan, at_least, study_of }
import ./svg { Point }
import ./textbook

// An element, with the classes of the groups around it, and its points on the page.
data Drawn { tag: html.Tag, classes: List<Text>, points: List<Point>, words: Text = "" }

fn Drawn.get(self, name: Str) -> Str { @tag.get(name) else panic("no such attribute") }

fn point_of(pair: Str, separator: Str) -> Point {
  numbers =
    pair.split_text(separator).map(part => part.to_float() else panic("not a finite number"))
  Point { x: numbers[0], y: numbers[1] }
}

fn plus(a: Point, b: Point) -> Point { Point { x: a.x + b.x, y: a.y + b.y } }

data Page { elements: List<Drawn> }

fn page_of(evidence: Evidence) -> Page {
  source = render(evidence, Labels { title: "Test", quantity: "Strength", unit: none })
  var elements = List<Drawn>()
  var classes = List<Text>()
  var origins: List<Point> = [Point { x: 0.0, y: 0.0 }]
  for token in html.tokens(source) {
    origin = origins[origins.size - 1]
    match token {
      :start(tag) if tag.name == "g" => {
        shift = (tag.get("transform") else "").strip_prefix("translate(") else "0 0)"
        origins.push(plus(origin, point_of(shift.trim_suffix(")"), " ")))
        classes.push(tag.get("class") else "")
      }
      :end(name) if name == "g" => {
        _ = origins.pop()
        _ = classes.pop()
      }
      :start(tag) => {
        own = "{tag.get("x") else "0"},{tag.get("y") else "0"}"
        points = (tag.get("points") else own).words().map(pair => plus(origin, point_of(pair, ",")))
        elements.push(Drawn { tag, classes, points })
      }
      :text(words) => elements[elements.size - 1].words += words.trim()
      :end(_) | :comment(_) => {}
    }
  }

  Page { elements }
}

fn Page.find(self, class: Str, name: Str) -> List<Drawn> {
  @elements.filter(drawn => drawn.tag.name == name and drawn.classes.any(each => each == class))
}

// A frame's grid lines, as (place on the page, label).
data Ruler { months: List<(F64, F64)> = [], values: List<(F64, F64)> = [] }

fn Page.ruler(self, plot: Str) -> Ruler {
  frame = Page { elements: @elements.filter(drawn => drawn.classes.any(each => each == plot)) }
  lines = frame.find("frame", "polyline")
  var ruler = Ruler {}
  for index, label in frame.find("frame", "text") {
    number = label.words.to_float() else continue
    ends = lines[index].points
    if ends[0].x == ends[1].x {
      ruler.months.push((ends[0].x, number))
    } else {
      ruler.values.push((ends[0].y, number))
    }
  }

  ruler
}

fn place_of(ticks: [(F64, F64)], number: F64) -> F64 {
  (start, low) = ticks[0]
  (end, high) = ticks[ticks.size - 1]
  start + (number - low) / (high - low) * (end - start)
}

const tolerance = 0.05  // In pixels. Coordinates are written to a hundredth of one.

fn Ruler.x(self, month: F64) -> F64 { place_of(@months, month) }

fn Ruler.shows(self, point: Point, month: F64, value: F64) -> Bool {
  (point.x - @x(month)).abs() < tolerance and (point.y - place_of(@values, value)).abs() < tolerance
}

test "every measurement and residual is drawn where the axes say, in its lot's color" (plan: Plan) {
  found = analyze(plan.study(), at_least(8.5))
  expected = textbook.regress(found.study, found.decision.model())
  page = page_of(found)
  plot = each("trend-plot", "residual-plot")
  ruler = page.ruler(plot)
  var markers = page.find(plot, "path")
  for index, lot in found.study.lots {
    for taken in lot.measurements {
      drawn = markers.remove(0)
      base = if plot == "residual-plot" { expected.mean(index, F64(taken.month)) } else { 0.0 }
      expect ruler.shows(drawn.points[0], F64(taken.month), taken.value - base)
      expect drawn.get("fill") == lot_color(index)
    }
  }

  expect markers.is_empty()
}

test "a line is solid where it was measured, and dashed everywhere else" (plan: Plan) {
  found = analyze(plan.study(), at_least(8.5))
  page = page_of(found)
  ruler = page.ruler("trend-plot")
  for index, lot in found.study.lots {
    color = if found.is_pooled() { svg.ink } else { lot_color(index) }
    basis = if found.is_pooled() { found.study.measurements() } else { lot.measurements }
    measured = basis.map(taken => ruler.x(F64(taken.month))).sorted()
    (first, last) = (measured[0], measured[measured.size - 1])
    var length = 0.0
    for line in page.find("trend", "polyline").filter(line => line.get("stroke") == color) {
      (from, to) = (line.points[0].x, line.points[line.points.size - 1].x)
      length += to - from
      if line.get("stroke-dasharray") == "none" {
        expect first - tolerance < from and to < last + tolerance
      } else {
        expect to < first + tolerance or last - tolerance < from
      }
    }

    // The trend and its bound each run the whole width.
    expect (length - 2.0 * (right - left)).abs() < tolerance
  }
}

test "the marks are at their months, and the crossing is on the limit" (plan: Plan, side: Side) {
  limit = Limit { side, value: if side == :lower { 8.5 } else { 13.5 } }
  found = analyze(plan.study(), Criteria { ..at_least(0.0), limit })
  life = found.shelf_life
  page = page_of(found)
  ruler = page.ruler("trend-plot")
  shelf_life_x = page.find("shelf-life", "polyline")[0].points[0].x
  limit_start = page.find("limit", "polyline")[0].points[0]
  expect (shelf_life_x - ruler.x(F64(life.months))).abs() < tolerance
  expect (page.find("cap", "polyline")[0].points[0].x - ruler.x(F64(life.cap))).abs() < tolerance
  expect ruler.shows(limit_start, 0.0, limit.value)

  // No line or bound is drawn on the failing side before the shelf life ends.
  for point in page.find("trend", "polyline").flat_map(line => line.points) {
    excess = if side == :lower { point.y - limit_start.y } else { limit_start.y - point.y }
    expect point.x >= shelf_life_x or excess <= 0.0
  }

  if life.first_crossing() is :after(step) and ruler.x(F64(step) / 100.0) <= right {
    ring = page.find("crossing", "circle")[0].points[0]
    expect (ring.x - ruler.x(F64(step) / 100.0)).abs() < tolerance
    expect (ring.y - limit_start.y).abs() < 1.0  // The crossing's month is rounded down.
  }
}

test "a distant crossing is named, and doesn't squeeze the data" {
  page = page_of(analyze(study_of("A,0,9 A,0,11 A,4,7 A,4,9"), at_least(-500.0)))
  expect page.find("crossing", "circle").is_empty()
  expect page.find("milestones", "text").map(label => label.words) == [
    "Shelf life: 8 months",
    "Extension cap: 8 months",
    "First crossing: 334.16 months, off the plot →",
  ]
}

test "the figure says all that the report does" (plan: Plan) {
  found = analyze(plan.study(), at_least(8.5))
  shown = page_of(found).elements.map(drawn => drawn.words).join(" ").words().list().join(" ")
  for line in report.render(found, none).lines() {
    expect shown.contains(line.words().list().join(" "))
  }
}

test "the legend names a worst lot only if the lots aren't pooled" {
  (lot_b, label) =
    each(("B,0,5 B,0,7 B,4,3 B,4,5", "B (worst lot)"), ("B,0,9 B,0,11 B,4,7 B,4,9", "B"))
  page = page_of(analyze(study_of("A,0,9 A,0,11 A,4,7 A,4,9 {lot_b}"), at_least(1.0)))
  expect page.find("legend", "text")[..2].map(drawn => drawn.words) == ["A", label]
}

table OddMonth | text: Str {
  start        | "0"
  instant      | "0.0001"
  year         | "12"
  almost       | "1199.9999"
  century      | "1200"
}

table OddValue  | number: F64 {
  zero          | 0.0
  tiny          | 1e-100
  one           | 1.0
  barely_more   | 1.00000000001
  huge          | 1e100
  huge_negative | -1e100
}

table OddConfidence | level: F64 {
  least             | 0.5000000000000001
  usual             | 0.95
  most              | 0.9999999999999999
}

test "extreme input is refused, or drawn with finite coordinates" (
  first: [(OddMonth, OddValue); 3],
  second: [(OddMonth, OddValue); 2]?,
  side: Side,
  limit: OddValue,
  confidence: OddConfidence,
) {
  var rows = first.map(((month, value)) => "A,{month.text},{value.number}")
  if second is some(more) {
    rows += more.map(((month, value)) => "B,{month.text},{value.number}")
  }

  study = study_of(rows.join(" "))
  criteria = Criteria {
    ..at_least(0.0),
    limit: Limit { side, value: limit.number },
    confidence: confidence.level,
  }

  found = analyze(study, criteria) catch _ { return }
  page = page_of(found)
  expect page.find("measurements", "path").size == 2 * rows.size
  expect page.elements.all(drawn => not drawn.words.contains("NaN"))
}
