// The evidence as plain text.
import unicode
import unicode/wrapping
import ./evidence { Evidence }
import ./numerals { significant }
import ./study { Lot }
import ./wording

const line_width = 80.0

pub fn render(evidence: Evidence, unit: Str?) -> Text {
  var text = paragraph(wording.headline(evidence)) + paragraph(wording.reason(evidence))
  for caution in wording.cautions(evidence) { text += paragraph("Caution: {caution}") }
  for section in wording.sections(evidence, unit) {
    text += "\n{section.heading}\n"
    for finding in section.findings {
      text += paragraph(finding.summary, indent: "  ") + paragraph(finding.detail, indent: "    ")
    }
  }

  rows = lot_table(evidence)
  lots =
    unicode.format_table(rows, [unicode.Align.left] + rows[0][1..].map(_ => unicode.Align.right))
  notes = wording.footnotes(evidence, unit).map(note => paragraph(note))
  "{text}\n{lots}\n{notes.join("")}"
}

// Lots that share a scatter have it in a footnote.
pub fn has_scatter_column(evidence: Evidence) -> Bool { evidence.decision is :alone }

// A row of headings, and then a row for each lot.
pub fn lot_table(evidence: Evidence) -> List<List<Text>> {
  var headings: List<Text> = ["Lot", "Points", "Months", "Intercept", "Slope/month"]
  if has_scatter_column(evidence) { headings.push("Scatter") }
  var rows: List<List<Text>> = [headings + ["First crossing"]]
  for index, lot in evidence.study.lots {
    line = evidence.bands[index].line
    span = lot.span()
    intercept = if is_noise(line.at(0.0), lot) { 0.0 } else { line.at(0.0) }
    slope = if is_noise(line.slope * F64(span.last - span.first), lot) { 0.0 } else { line.slope }
    crossing = match evidence.shelf_life.crossings[index] {
      :at_start => "at the start"
      :after(step) => numerals.crossing_months(step)
      :not_found => "none"
    }

    var cells: List<Text> = [
      lot.name,
      "{lot.measurements.size}",
      "{F64(span.first)} to {F64(span.last)}",
      significant(intercept, 5),
      significant(slope, 4),
    ]
    if has_scatter_column(evidence) { cells.push(significant(evidence.bands[index].scatter, 4)) }
    rows.push(cells + [crossing])
  }

  rows
}

// Under a trillionth of a lot's largest value, an amount is only the arithmetic's own rounding.
fn is_noise(amount: F64, lot: Lot) -> Bool {
  lot.measurements.any(taken => amount.abs() < taken.value.abs() / 1e12)
}

fn paragraph(text: Str, indent: Str = "") -> Text {
  lines = wrapping.at_spaces(
    text,
    line_width - F64(indent.size),
    word => F64(unicode.display_width(word)),
  )
  lines.map(line => "{indent}{line}\n").join("")
}
