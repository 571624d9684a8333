// The leftover errors: how far each measurement is from its line.
import ./axis { Axis }
import ./evidence { Evidence }
import ./panel { Panel, labels_height }
import ./study { span_of }
import ./svg { Area, Block, Font, Stroke }
import ./wording

const plot_height = 130.0

const caption: Text = "Measured minus fitted, with two standard deviations shaded. "
  + "A curve or a funnel here means that the model fits poorly."

pub fn draw(evidence: Evidence, months: Axis, unit: Str?) -> Block {
  lines = evidence.bands.map(band => band.line)
  usual = 2.0 * evidence.bands[0].scatter
  var reach = usual
  for index, lot in evidence.study.lots {
    for taken in lot.measurements { reach = max(reach, lines[index].residual(taken).abs()) }
  }

  plot = Panel { x: months, y: Axis.for_values(-1.2 * reach, 1.2 * reach, 6, plot_height, 0.0) }
  span = span_of(evidence.study.measurements())
  from = plot.point(F64(span.first), usual)
  to = plot.point(F64(span.last), -usual)
  zero = plot.y.position(0.0)
  content = svg.group("residual-plot", [
    plot.frame(wording.axis_title("Residual", unit)),
    svg.rectangle(Area { left: from.x, top: from.y, right: to.x, bottom: to.y }, svg.muted, 0.1),
    svg.line(months.start, zero, months.end, zero, Stroke { color: svg.muted }),
    plot.markers(evidence.study, (lot, taken) => lines[lot].residual(taken)),
  ])
  width = months.end - months.start
  svg.stack([
    svg.paragraph(months.start, width, "Leftover errors", svg.heading),
    svg.paragraph(months.start, width, caption, Font { color: svg.muted }),
    svg.gap(12.0),
    Block { height: plot_height + labels_height, content },
  ])
}
