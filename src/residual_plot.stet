// The leftover errors: how far each measurement is from its line.
import markup
import ./axis { Axis }
import ./evidence { Evidence }
import ./panel { Panel, labels_height, lot_color }
import ./study { Span, span_of }
import ./svg { Area, Block, Font, Stroke }
import ./wording

const plot_height = 130.0

pub fn draw(evidence: Evidence, months: Axis, unit: Str?) -> Block {
  bands = evidence.bands
  var reach = 0.0
  for index, lot in evidence.study.lots {
    reach = max(reach, 2.0 * bands[index].scatter)
    for taken in lot.measurements { reach = max(reach, bands[index].line.residual(taken).abs()) }
  }

  plot = Panel { x: months, y: Axis.for_values(-1.2 * reach, 1.2 * reach, 6, plot_height, 0.0) }
  zero = plot.y.position(0.0)
  content = svg.group("residual-plot", [
    plot.frame(wording.axis_title("Residual", unit)),
    shading(plot, evidence),
    svg.line(months.start, zero, months.end, zero, Stroke { color: svg.muted }),
    plot.markers(evidence.study, (lot, taken) => bands[lot].line.residual(taken)),
  ])
  width = months.end - months.start
  svg.stack([
    svg.paragraph(months.start, width, "Leftover errors", svg.heading),
    svg.paragraph(months.start, width, caption(evidence), Font { color: svg.muted }),
    svg.gap(12.0),
    Block { height: plot_height + labels_height, content },
  ])
}

fn caption(evidence: Evidence) -> Text {
  shaded = if evidence.decision is :alone {
    "each lot's own two standard deviations shaded in its color"
  } else {
    "two standard deviations shaded"
  }

  "Measured minus fitted, with {shaded}. A curve or a funnel here means that the model fits poorly."
}

fn shading(plot: Panel, evidence: Evidence) -> Html {
  if evidence.decision is not :alone {
    span = span_of(evidence.study.measurements())
    return svg.rectangle(two_deviations(plot, span, evidence.bands[0].scatter), svg.muted, 0.1)
  }

  // The lots' shades overlap, so each has edges too.
  Html.join(List.filled_by(evidence.bands.size, lot => {
    area = two_deviations(plot, evidence.study.lots[lot].span(), evidence.bands[lot].scatter)
    color = lot_color(lot)
    svg.group("own-scatter", [
      svg.rectangle(area, color, 0.07),
      svg.line(area.left, area.top, area.right, area.top, Stroke { color }),
      svg.line(area.left, area.bottom, area.right, area.bottom, Stroke { color }),
    ])
  }))
}

fn two_deviations(plot: Panel, span: Span, scatter: F64) -> Area {
  from = plot.point(F64(span.first), 2.0 * scatter)
  to = plot.point(F64(span.last), -2.0 * scatter)
  Area { left: from.x, top: from.y, right: to.x, bottom: to.y }
}
