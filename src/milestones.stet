// Marks the shelf life, the first crossing and the extension cap on the main plot.
import markup
import ./evidence { Evidence }
import ./panel { Panel, limit_color }
import ./svg { Anchor, Font, Point, Stroke }
import ./wording

// The room that the labels need above the plot.
pub const headroom = 3.0 * row_height + 4.0
const row_height = 18.0
const label_gap = 7.0

// A flag without a month has no pole, and its label goes at the right edge.
data Flag { class: Str, month: F64?, label: Text, stroke: Stroke }

fn Flag.font(self) -> Font { Font { color: @stroke.color, weight: :bold } }

pub fn draw(plot: Panel, evidence: Evidence) -> Html {
  life = evidence.shelf_life
  area = plot.area()
  flags = [
    Flag {
      class: "shelf-life",
      month: F64(life.months),
      label: wording.headline(evidence),
      stroke: Stroke { color: svg.ink, width: 2.4 },
    },
    crossing_flag(plot, evidence),
    Flag {
      class: "cap",
      month: F64(life.cap),
      label: wording.cap_summary(evidence),
      stroke: Stroke { color: svg.muted },
    },
  ].sorted_by(flag => flag.month else plot.x.high)
  poles = flags.map(flag => plot.x.position(flag.month else plot.x.high))
  places = stagger(poles, flags.map(flag => flag.font().width(flag.label) + label_gap), area.left)

  var parts = List<Html>()
  for index, flag in flags {
    (row, anchor) = places[index]
    x = poles[index]
    top = area.top - F64(row + 1) * row_height
    offset = if anchor == :start { label_gap } else { -label_gap }
    parts.push(svg.text(x + offset, top + 10.0, flag.label, Font { ..flag.font(), anchor }))
    if flag.month is not none {
      parts.push(svg.group(flag.class, [svg.line(x, area.bottom, x, top, flag.stroke)]))
    }
  }

  if visible_crossing(plot, evidence) is some(month) {
    bound = evidence.criteria.limit.bound(evidence.bands[life.worst], month)
    parts.push(svg.group("crossing", [ring(plot.point(month, bound))]))
  }

  svg.group("milestones", parts)
}

fn visible_crossing(plot: Panel, evidence: Evidence) -> F64? {
  month = try evidence.shelf_life.first_crossing().month()
  if month <= plot.x.high { month } else { none }
}

fn crossing_flag(plot: Panel, evidence: Evidence) -> Flag {
  month = visible_crossing(plot, evidence)
  var label = wording.crossing_summary(evidence)
  if month is none and evidence.shelf_life.first_crossing() is not :not_found {
    label += ", off the plot →"
  }

  Flag { class: "crossing", month, label, stroke: Stroke { color: limit_color } }
}

fn ring(at: Point) -> Html {
  svg.moved(at.x, at.y, "<circle r='7' fill='none' stroke='{limit_color}' stroke-width='2.4'/>")
}

// Gives each label a row, counted upward, and a side of its pole, so that it passes over no other
// pole. The poles are in order. A label goes on the left if there's room.
fn stagger(poles: [F64], widths: [F64], left: F64) -> List<(Int, Anchor)> {
  var facing_right = 0, wall = left
  for index, pole in poles {
    if pole - widths[index] < wall {
      facing_right = index + 1
      wall = pole
    }
  }

  List.filled_by(poles.size, index => {
    if index < facing_right {
      (poles.size - 1 - index, Anchor.start)
    } else {
      (index - facing_right, Anchor.end)
    }
  })
}

test "a label is above each pole that it reaches past" {
  widths = [200.0, 200.0, 200.0]
  expect stagger([500.0, 500.0, 510.0], widths, 0.0) == [(0, :end), (1, :end), (2, :end)]
  expect stagger([0.0, 10.0, 205.0], widths, 0.0) == [(2, :start), (1, :start), (0, :start)]
  expect stagger([50.0, 400.0, 410.0], widths, 0.0) == [(2, :start), (0, :end), (1, :end)]
}
