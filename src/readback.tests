// Reads the finished SVG, so that tests can measure its shapes against its own labeled axes.
import html
import ./evidence { Evidence }
import ./figure { Labels }
import ./svg { Area, Point }

// An element, with the classes of the groups around it, and its points on the page.
pub data Drawn { tag: html.Tag, classes: List<Text>, points: List<Point>, words: Text = "" }

pub fn Drawn.get(self, name: Str) -> Str { @tag.get(name) else panic("no such attribute") }

fn point_of(pair: Str, separator: Str) -> Point {
  numbers =
    pair.split_text(separator).map(part => part.to_float() else panic("not a finite number"))
  Point { x: numbers[0], y: numbers[1] }
}

fn plus(a: Point, b: Point) -> Point { Point { x: a.x + b.x, y: a.y + b.y } }

pub data Page { elements: List<Drawn> }

pub fn page_of(evidence: Evidence) -> Page {
  source = figure.render(evidence, Labels { title: "Test", quantity: "Strength", unit: none })
  var elements = List<Drawn>()
  var classes = List<Text>()
  var origins: List<Point> = [Point { x: 0.0, y: 0.0 }]
  for token in html.tokens(source) {
    origin = origins[origins.size - 1]
    match token {
      :start(tag) if tag.name == "g" => {
        shift = (tag.get("transform") else "").strip_prefix("translate(") else "0 0)"
        origins.push(plus(origin, point_of(shift.trim_suffix(")"), " ")))
        classes.push(tag.get("class") else "")
      }
      :end(name) if name == "g" => {
        _ = origins.pop()
        _ = classes.pop()
      }
      :start(tag) => {
        own = "{tag.get("x") else "0"},{tag.get("y") else "0"}"
        points = (tag.get("points") else own).words().map(pair => plus(origin, point_of(pair, ",")))
        elements.push(Drawn { tag, classes, points })
      }
      :text(words) => elements[elements.size - 1].words += words.trim()
      :end(_) | :comment(_) => {}
    }
  }

  Page { elements }
}

pub fn Page.find(self, class: Str, name: Str) -> List<Drawn> {
  @elements.filter(drawn => drawn.tag.name == name and drawn.classes.any(each => each == class))
}

// A frame's grid lines, as (place on the page, label).
pub data Ruler { months: List<(F64, F64)> = [], values: List<(F64, F64)> = [] }

pub fn Page.ruler(self, plot: Str) -> Ruler {
  frame = Page { elements: @elements.filter(drawn => drawn.classes.any(each => each == plot)) }
  lines = frame.find("frame", "polyline")
  var ruler = Ruler {}
  for index, label in frame.find("frame", "text") {
    number = label.words.to_float() else continue
    ends = lines[index].points
    if ends[0].x == ends[1].x {
      ruler.months.push((ends[0].x, number))
    } else {
      ruler.values.push((ends[0].y, number))
    }
  }

  ruler
}

// What a plot's grid covers.
pub fn Page.area(self, plot: Str) -> Area {
  grid = Page { elements: @find(plot, "polyline") }.find("frame", "polyline")
  ends = grid.flat_map(line => line.points)
  (xs, ys) = (ends.map(end => end.x).sorted(), ends.map(end => end.y).sorted())
  Area { left: xs[0], top: ys[0], right: xs[xs.size - 1], bottom: ys[ys.size - 1] }
}

pub fn is_inside(point: Point, area: Area) -> Bool {
  area.left <= point.x <= area.right and area.top < point.y < area.bottom
}

fn place_of(ticks: [(F64, F64)], number: F64) -> F64 {
  (start, low) = ticks[0]
  (end, high) = ticks[ticks.size - 1]
  start + (number - low) / (high - low) * (end - start)
}

pub const pixel_error = 0.05  // Coordinates are written to a hundredth of a pixel.

pub fn Ruler.x(self, month: F64) -> F64 { place_of(@months, month) }

pub fn Ruler.shows(self, point: Point, month: F64, value: F64) -> Bool {
  (point.x - @x(month)).abs() < pixel_error
    and (point.y - place_of(@values, value)).abs() < pixel_error
}

pub fn Ruler.y(self, value: F64) -> F64 { place_of(@values, value) }

fn Ruler.month_at(self, x: F64) -> F64 { (x - @x(0.0)) / (@x(1.0) - @x(0.0)) }

// Whether a point is within `slack` pixels above or below a curve. Rounding its x matters where the
// curve is steep, and the ticks' own rounding grows with the distance beyond them.
pub fn Ruler.is_on(self, point: Point, value_at: fn(F64) -> F64, slack: F64 = 0.0) -> Bool {
  heights =
    [point.x - pixel_error, point.x + pixel_error].map(x => @y(value_at(@month_at(x)))).sorted()
  (bottom, top) = (@values[0].0, @values[@values.size - 1].0)
  reach = slack + pixel_error * max(1.0, ((point.y - bottom) / (top - bottom)).abs())
  heights[0] - reach < point.y < heights[1] + reach
}
