// Lays out the whole SVG page.
import ./evidence { Evidence }
import ./panel { limit_color }
import ./residual_plot
import ./svg { Block, Font }
import ./trend_plot
import ./wording

pub data Labels { title: Text, quantity: Text, unit: Text? }

const page_width = 1100.0
const left = 100.0
const right = 1050.0

pub fn render(evidence: Evidence, labels: Labels) -> Text {
  months = trend_plot.month_axis(evidence, left, right)
  page = svg.stack([
    svg.gap(30.0),
    header(evidence, labels.title),
    svg.gap(16.0),
    trend_plot.draw(evidence, months, labels.quantity, labels.unit),
    svg.gap(8.0),
    residual_plot.draw(evidence, months, labels.unit),
    svg.gap(30.0),
  ])
  svg.document("{labels.title}. {wording.headline(evidence)}", page_width, page)
}

fn header(evidence: Evidence, title: Str) -> Block {
  var blocks: List<Block> = [
    full_width(title, Font { size: 15.0, color: svg.muted }),
    full_width(wording.headline(evidence), Font { size: 30.0, weight: :bold }),
    full_width(wording.reason(evidence), Font { size: 15.0 }),
  ]
  for caution in wording.cautions(evidence) {
    blocks.append([svg.gap(4.0), full_width("Caution: {caution}", Font { color: limit_color })])
  }

  svg.stack(blocks)
}

fn full_width(words: Str, font: Font) -> Block { svg.paragraph(left, right - left, words, font) }
