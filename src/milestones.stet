// Marks the shelf life, the first crossing and the extension cap on the main plot.
import markup
import ./evidence { Evidence }
import ./panel { Panel, limit_color }
import ./svg { Area, Font, Point, Stroke }
import ./wording

// The room that the labels need above the plot.
pub const headroom = 42.0
const label_gap = 12.0

// A flag without a month has no pole, and its label goes at the right edge.
data Flag { class: Str, month: F64?, label: Text, stroke: Stroke }

fn Flag.font(self) -> Font {
  Font { color: @stroke.color, weight: :bold, anchor: :middle }
}

pub fn draw(plot: Panel, evidence: Evidence) -> Html {
  life = evidence.shelf_life
  area = plot.area()
  flags = [
    Flag {
      class: "shelf-life",
      month: F64(life.months),
      label: wording.headline(evidence),
      stroke: Stroke { color: svg.ink, width: 2.4 },
    },
    crossing_flag(plot, evidence),
    Flag {
      class: "cap",
      month: F64(life.cap),
      label: wording.cap_summary(evidence),
      stroke: Stroke { color: svg.muted },
    },
  ].sorted_by(flag => flag.month else plot.x.high)
  poles = flags.map(flag => plot.x.position(flag.month else plot.x.high))
  widths = flags.map(flag => flag.font().width(flag.label))
  centers = spread(poles, widths, area.left, area.right)

  var parts = List<Html>()
  for index, flag in flags {
    parts.push(svg.text(centers[index], area.top - 26.0, flag.label, flag.font()))
    if flag.month is none { continue }
    pole = [
      Point { x: poles[index], y: area.bottom },
      Point { x: poles[index], y: area.top - 4.0 },
      Point { x: centers[index], y: area.top - 20.0 },
    ]
    parts.push(svg.group(flag.class, [svg.polyline(pole, flag.stroke)]))
  }

  if visible_crossing(plot, evidence) is some(month) {
    bound = evidence.criteria.limit.bound(evidence.bands[life.worst], month)
    parts.push(svg.group("crossing", [ring(plot.point(month, bound))]))
  }

  svg.group("milestones", parts)
}

fn visible_crossing(plot: Panel, evidence: Evidence) -> F64? {
  month = try evidence.shelf_life.first_crossing().month()
  if month <= plot.x.high { month } else { none }
}

fn crossing_flag(plot: Panel, evidence: Evidence) -> Flag {
  month = visible_crossing(plot, evidence)
  var label = wording.crossing_summary(evidence)
  if month is none and evidence.shelf_life.first_crossing() is not :not_found {
    label += ", off the plot →"
  }

  Flag { class: "crossing", month, label, stroke: Stroke { color: limit_color } }
}

fn ring(at: Point) -> Html {
  svg.moved(at.x, at.y, "<circle r='7' fill='none' stroke='{limit_color}' stroke-width='2.4'/>")
}

// Moves labels from the centers that they want, which are in order, until none overlap.
fn spread(wanted: [F64], widths: [F64], left: F64, right: F64) -> List<F64> {
  var centers = List<F64>(), edge = left
  for index, width in widths {
    centers.push(max(wanted[index], edge + width / 2.0))
    edge = centers[index] + width / 2.0 + label_gap
  }

  edge = right
  for index, width in reverse widths {
    centers[index] = min(centers[index], edge - width / 2.0)
    edge = centers[index] - width / 2.0 - label_gap
  }

  centers
}

expect spread([100.0, 300.0], [80.0, 80.0], 0.0, 500.0) == [100.0, 300.0]
expect spread([0.0, 0.0], [80.0, 80.0], 0.0, 500.0) == [40.0, 132.0]
expect spread([490.0, 500.0], [80.0, 80.0], 0.0, 500.0) == [368.0, 460.0]
