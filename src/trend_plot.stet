// The main plot: measurements, trend lines, confidence bands, tolerance bounds and the limit.
import markup
import ./axis { Axis }
import ./evidence { Evidence }
import ./milestones
import ./panel { Panel, labels_height, limit_color, lot_color }
import ./stretch { Stretch, stretches }
import ./study { Months, Span, span_of }
import ./svg { Area, Block, Font, Point, Stroke }
import ./wording

const plot_top = milestones.headroom
const plot_height = 400.0
const segments_per_curve = 48
const curve_precision = 0.1  // In pixels.

// A crossing may lengthen the axis this many times. A later one would squeeze the data too much.
const max_lengthening = 3.0

pub fn month_axis(evidence: Evidence, left: F64, right: F64) -> Axis {
  var last = F64(max(span_of(evidence.study.measurements()).last, evidence.shelf_life.cap))
  if evidence.shelf_life.first_crossing().month() is some(month)
      and month <= last * max_lengthening {
    last = max(last, month)
  }

  Axis.for_months(last, left, right)
}

// Covers the data, the limit, and the worst band and bound as far as their crossing. The rest may
// be clipped.
fn value_axis(evidence: Evidence, months: Axis) -> Axis {
  limit = evidence.criteria.limit
  band = evidence.bands[evidence.shelf_life.worst]
  var values = evidence.study.measurements().map(taken => taken.value) + [limit.value]
  for month in [
    0.0,
    min(evidence.shelf_life.first_crossing().month() else months.high, months.high),
  ] {
    values.append([band.lower(month), band.upper(month), limit.bound(band, month)])
  }

  values.sort()
  low = values[0]
  high = values[values.size - 1]
  margin = (high - low) * 0.08
  (below, above) = match limit.side {
    :lower => (3.0 * margin, margin)
    :upper => (margin, 3.0 * margin)
  }

  Axis.for_values(low - below, high + above, 10, plot_top + plot_height, plot_top)
}

pub fn draw(evidence: Evidence, months: Axis, quantity: Str, unit: Str?) -> Block {
  plot = Panel { x: months, y: value_axis(evidence, months) }
  area = plot.area()
  lots = drawing_order(evidence)
  var trends = lots.map(lot => trend(plot, evidence, lot))
  if evidence.criteria.coverage is not none {
    trends += lots.map(lot => tolerance_bound(plot, evidence, lot))
  }

  markers = plot.markers(evidence.study, (_, taken) => taken.value)
  content: Html = """
    <clipPath id='plot'>{svg.rectangle(area, svg.paper)}</clipPath>
    {plot.frame(wording.axis_title(quantity, unit))}<g clip-path='url(#plot)'>
    {trends}</g>
    {limit_line(plot, evidence, unit)}{milestones.draw(plot, evidence)}{markers}
    """
  Block { height: area.bottom + labels_height, content: svg.group("trend-plot", [content]) }
}

// The worst lot goes on top. Pooled lots have just one line.
fn drawing_order(evidence: Evidence) -> List<Size> {
  worst = evidence.shelf_life.worst
  var lots = List<Size>()
  for lot in 0..evidence.bands.size {
    if lot != worst and not evidence.is_pooled() { lots.push(lot) }
  }

  lots + [worst]
}

fn line_color(evidence: Evidence, lot: Size) -> Str {
  if evidence.is_pooled() { svg.ink } else { lot_color(lot) }
}

fn stretches_across(plot: Panel, measured: Span) -> List<Stretch> {
  end = Months.from_float(plot.x.high, :floor) else panic("the axis ends at a whole month")
  stretches(measured, end)
}

fn trend(plot: Panel, evidence: Evidence, lot: Size) -> Html {
  band = evidence.bands[lot]
  color = line_color(evidence, lot)
  (opacity, line_width, bound_width) = if lot == evidence.shelf_life.worst {
    (0.22, 2.6, 1.4)
  } else {
    (0.12, 1.6, 0.7)
  }

  parts = stretches_across(plot, evidence.measured[lot]).map(part => {
    outline = curve(plot, part, month => band.upper(month))
      + curve(plot, part, month => band.lower(month)).reversed()
    bound = curve(plot, part, month => evidence.criteria.limit.edge(band, month))
    line = [F64(part.from), F64(part.to)].map(month => plot.point(month, band.line.at(month)))
    svg.group(part.basis.name, [
      svg.polygon(outline, color, opacity * part.basis.shade),
      svg.polyline(bound, Stroke { color, width: bound_width, dashes: part.basis.dashes }),
      svg.polyline(line, Stroke { color, width: line_width, dashes: part.basis.dashes }),
    ])
  })

  svg.group("trend", parts)
}

// A double line can't be taken for a trend or a band's edge, even in a black and white copy.
fn tolerance_bound(plot: Panel, evidence: Evidence, lot: Size) -> Html {
  band = evidence.bands[lot]
  width = if lot == evidence.shelf_life.worst { 5.0 } else { 3.5 }
  parts = stretches_across(plot, evidence.measured[lot]).map(part => {
    bound = curve(plot, part, month => evidence.criteria.limit.bound(band, month))
    stroke = Stroke { color: line_color(evidence, lot), width, dashes: part.basis.dashes }
    svg.group(part.basis.name, [svg.double_line(bound, stroke)])
  })

  svg.group("tolerance", parts)
}

fn curve(plot: Panel, part: Stretch, value_at: fn(F64) -> F64) -> List<Point> {
  months = List.filled_by(segments_per_curve + 1, index => {
    F64(part.from) + F64(part.to - part.from) * F64(index) / F64(segments_per_curve)
  })

  var points: List<Point> = [plot.point(months[0], value_at(months[0]))]
  for i in 1..months.size {
    extend_curve(edit points, plot, months[i - 1], months[i], value_at)
  }

  points
}

// Continues a curve that has reached month `from`. A short record's band bends too sharply for even
// segments on a long axis, so a segment is halved for as long as it would cut the corner.
fn extend_curve(
  edit points: List<Point>,
  plot: Panel,
  from: F64,
  to: F64,
  value_at: fn(F64) -> F64,
) {
  start = points[points.size - 1]
  end = plot.point(to, value_at(to))
  middle = (from + to) / 2.0
  stray = (plot.y.position(value_at(middle)) - (start.y + end.y) / 2.0).abs()
  if stray > curve_precision and end.x - start.x > curve_precision {
    extend_curve(edit points, plot, from, middle, value_at)
    extend_curve(edit points, plot, middle, to, value_at)
  } else {
    points.push(end)
  }
}

// The limit, with its label in the tinted side that fails.
fn limit_line(plot: Panel, evidence: Evidence, unit: Str?) -> Html {
  limit = evidence.criteria.limit
  area = plot.area()
  y = plot.y.position(limit.value)
  (failing, baseline, name) = match limit.side {
    :lower => (Area { ..area, top: y }, y + 18.0, "Lower limit")
    :upper => (Area { ..area, bottom: y }, y - 9.0, "Upper limit")
  }

  label = "{name}: {wording.with_unit("{limit.value}", unit)}"
  svg.group("limit", [
    svg.rectangle(failing, limit_color, 0.05),
    svg.line(area.left, y, area.right, y, Stroke { color: limit_color, width: 1.6 }),
    svg.text(area.left + 14.0, baseline, label, Font { color: limit_color, weight: :bold }),
  ])
}
