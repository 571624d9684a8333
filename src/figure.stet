// Lays out the whole SVG page.
import ./evidence { Evidence }
import ./legend
import ./panel { limit_color, marker }
import ./report
import ./residual_plot
import ./svg { Block, Font, Point, Stroke }
import ./trend_plot
import ./wording { Section }

pub data Labels { title: Text, quantity: Text, unit: Text? }

const page_width = 1100.0
const left = 100.0
const right = 1050.0

pub fn render(evidence: Evidence, labels: Labels) -> Text {
  months = trend_plot.month_axis(evidence, left, right)
  var blocks: List<Block> = [
    svg.gap(30.0),
    header(evidence, labels.title),
    svg.gap(12.0),
    trend_plot.draw(evidence, months, labels.quantity, labels.unit),
    legend.draw(evidence, left, right),
    svg.gap(20.0),
    residual_plot.draw(evidence, months, labels.unit),
    svg.gap(18.0),
    explanation(wording.sections(evidence, labels.unit)),
    svg.gap(14.0),
    lot_table(evidence),
    svg.gap(4.0),
  ]
  for note in wording.footnotes(evidence, labels.unit) {
    blocks.push(full_width(note, Font { size: 12.0, color: svg.muted }))
  }

  page = svg.stack(blocks + [svg.gap(30.0)])
  svg.document("{labels.title}. {wording.headline(evidence)}", page_width, page)
}

fn header(evidence: Evidence, title: Str) -> Block {
  var blocks: List<Block> = [
    full_width(title, Font { size: 15.0, color: svg.muted }),
    full_width(wording.headline(evidence), Font { size: 30.0, weight: :bold }),
    full_width(wording.reason(evidence), Font { size: 15.0 }),
  ]
  for caution in wording.cautions(evidence) {
    blocks.append([svg.gap(4.0), full_width("Caution: {caution}", Font { color: limit_color })])
  }

  svg.stack(blocks)
}

fn full_width(words: Str, font: Font) -> Block { svg.paragraph(left, right - left, words, font) }

// The sections go side by side.
fn explanation(sections: [Section]) -> Block {
  gutter = 40.0
  pitch = (right - left + gutter) / F64(sections.size)
  svg.beside(List.filled_by(sections.size, index => {
    section_column(sections[index], left + F64(index) * pitch, pitch - gutter)
  }))
}

fn section_column(section: Section, x: F64, width: F64) -> Block {
  var blocks: List<Block> = [
    svg.paragraph(x, width, section.heading, svg.heading),
    divider(x, x + width, svg.rule),
  ]
  for finding in section.findings {
    blocks.append([
      svg.paragraph(x, width, finding.summary, Font { weight: :bold }),
      svg.paragraph(x, width, finding.detail, Font { color: svg.muted }),
      svg.gap(9.0),
    ])
  }

  svg.stack(blocks)
}

fn lot_table(evidence: Evidence) -> Block {
  rows = report.lot_table(evidence)

  // With one more column, they have to be narrower to leave room for the name.
  column_width = if report.has_scatter_column(evidence) { 125.0 } else { 140.0 }
  var blocks: List<Block> = [
    table_row(rows[0], column_width, Font { color: svg.muted }),
    divider(left, right, svg.rule),
  ]
  for lot, cells in rows[1..] {
    symbol = Block { height: 0.0, content: marker(lot, Point { x: left + 6.0, y: 8.5 }) }
    font = Font { weight: if evidence.is_worst(lot) { :bold } else { :normal } }
    row = table_row(cells, column_width, font)
    blocks.append([svg.beside([symbol, row]), divider(left, right, svg.faint)])
  }

  svg.stack(blocks)
}

// The first cell is a name, which may wrap. The rest are aligned at their right.
fn table_row(cells: [Text], column_width: F64, font: Font) -> Block {
  name_start = left + 22.0
  name_end = right - F64(cells.size - 1) * column_width
  var row = svg.paragraph(name_start, name_end - name_start, cells[0], font)
  for column in 1..cells.size {
    x = name_end + F64(column) * column_width
    row.content.add(svg.text(x, font.size, cells[column], Font { ..font, anchor: :end }))
  }

  row
}

fn divider(from: F64, to: F64, color: Str) -> Block {
  Block { height: 10.0, content: svg.line(from, 4.0, to, 4.0, Stroke { color }) }
}
