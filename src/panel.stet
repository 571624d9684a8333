// A plotting area with two axes, and the marker that stands for each lot.
import markup
import ./axis { Axis }
import ./study { Age, Measurement, Study }
import ./svg { Area, Font, Point, Stroke }

pub data Panel { x: Axis, y: Axis }

pub fn Panel.area(self) -> Area {
  Area { left: @x.start, top: @y.end, right: @x.end, bottom: @y.start }
}

pub fn Panel.point(self, month: F64, value: F64) -> Point {
  Point { x: @x.position(month), y: @y.position(value) }
}

// The height of the month labels below a panel.
pub const labels_height = 46.0

const tick_font = Font { size: 12.0, color: svg.muted, anchor: :middle }
const title_font = Font { anchor: :middle }
const title_baseline = 34.0

// The grid, and the labels of both axes.
pub fn Panel.frame(self, value_title: Str) -> Html {
  area = @area()
  grid = Stroke { color: svg.faint }
  var parts = List<Html>()
  for month in @x.ticks {
    x = @x.position(month)
    parts.push(svg.line(x, area.top, x, area.bottom, grid))
    parts.push(svg.text(x, area.bottom + 18.0, "{month}", tick_font))
  }

  // Long numbers get a smaller font, to keep clear of the title.
  room = area.left - title_baseline - 12.0
  widest = @y.ticks.map(value => tick_font.width("{value}")).max() else panic("an axis has ticks")
  value_font = Font {
    ..tick_font,
    size: (tick_font.size * min(room / widest, 1.0)).round_to(1),
    anchor: :end,
  }

  for value in @y.ticks {
    y = @y.position(value)
    parts.push(svg.line(area.left, y, area.right, y, grid))
    parts.push(svg.text(area.left - 8.0, y + 4.0, "{value}", value_font))
  }

  edge = Stroke { color: svg.muted }
  turned: Html = "<g transform='rotate(-90)'>{svg.text(0.0, 0.0, value_title, title_font)}</g>"
  parts.append([
    svg.line(area.left, area.top, area.left, area.bottom, edge),
    svg.line(area.left, area.bottom, area.right, area.bottom, edge),
    svg.text((area.left + area.right) / 2.0, area.bottom + 38.0, "Months in storage", title_font),
    svg.moved(title_baseline, (area.top + area.bottom) / 2.0, turned),
  ])
  svg.group("frame", parts)
}

// A marker for each measurement, at the height that `value_of` gives for it and its lot.
pub fn Panel.markers(self, study: Study, value_of: fn(Size, Measurement) -> F64) -> Html {
  var lots_at = Map<Age, Set<Size>>()
  for index, lot in study.lots {
    for taken in lot.measurements { lots_at.get_or_insert(taken.month, Set()).add(index) }
  }

  var places = Map<(Age, Size), F64>()
  for month, lots in lots_at {
    xs = side_by_side(lots.size, @x.position(F64(month)), @x.start)
    for rank, lot in lots.keys() { places[(month, lot)] = xs[rank] }
  }

  var markers = List<Html>()
  for index, lot in study.lots {
    for taken in lot.measurements {
      x = places.get((taken.month, index)) else panic("each lot has a place at each of its months")
      markers.push(marker(index, Point { x, y: @y.position(value_of(index, taken)) }))
    }
  }

  svg.group("measurements", markers)
}

// In pixels. A marker is about as wide as the pitch, and the values' labels are beyond the
// overhang.
const marker_pitch = 9.5
const max_shift = 9.5
const max_overhang = 4.0

// Places `count` lots around the `x` of the month that they share. Many have to close up.
fn side_by_side(count: Int, x: F64, left_edge: F64) -> List<F64> {
  if count == 1 { return [x] }
  leftmost = max(x - max_shift, left_edge - max_overhang)
  gaps = F64(count - 1)
  width = min(marker_pitch * gaps, x + max_shift - leftmost)
  start = max(x - width / 2.0, leftmost)
  List.filled_by(count, rank => start + width * F64(rank) / gaps)
}

expect side_by_side(2, 300.0, 100.0) == [295.25, 304.75]
expect side_by_side(3, 300.0, 100.0) == [290.5, 300.0, 309.5]
expect side_by_side(3, 100.0, 100.0) == [96.0, 102.75, 109.5]

pub const limit_color = "#c0262d"

// There's no red, which is kept for the limit. With five shapes, 35 lots all look different.
const colors = ["#0072b2", "#009e73", "#c77400", "#8a4fb0", "#3fa0d8", "#c2609c", "#6b6b1f"]

pub fn lot_color(lot: Size) -> Str { colors[lot % colors.size] }

table Shape | path: Str {
  circle    | "M-4,0a4,4 0 1,0 8,0a4,4 0 1,0 -8,0z"
  square    | "M-3.6,-3.6h7.2v7.2h-7.2z"
  triangle  | "M0,-5.4l4.9,8.4h-9.8z"
  diamond   | "M0,-5l5,5l-5,5l-5,-5z"
  wedge     | "M0,5.4l4.9,-8.4h-9.8z"
}

pub fn marker(lot: Size, at: Point) -> Html {
  path = Shape.all[lot % Shape.all.size].path
  svg.moved(
    at.x,
    at.y,
    "<path d='{path}' fill='{lot_color(lot)}' stroke='{svg.paper}' stroke-width='0.7'/>",
  )
}
