// The key to the main plot.
import markup
import unicode
import ./evidence { Evidence }
import ./numerals
import ./panel { marker }
import ./stretch { Basis }
import ./svg { Area, Block, Font, Point, Stroke }

const font = Font { size: 12.0 }
const symbol_width = 31.0
const row_height = 22.0

// The table of lots gives a longer name in full.
const max_name_columns = 32

// The symbol is drawn from x = 0, around y = 0.
data Entry { symbol: Html, label: Text }

pub fn draw(evidence: Evidence, left: F64, right: F64) -> Block {
  svg.stack([flow(lot_entries(evidence), left, right), flow(line_entries(evidence), left, right)])
}

fn lot_entries(evidence: Evidence) -> List<Entry> {
  List.filled_by(evidence.study.lots.size, lot => {
    var label = unicode.truncate(evidence.study.lots[lot].name, max_name_columns)
    if evidence.is_worst(lot) { label += " (worst lot)" }
    Entry { symbol: marker(lot, Point { x: symbol_width / 2.0, y: 0.0 }), label }
  })
}

fn line_entries(evidence: Evidence) -> List<Entry> {
  confidence = numerals.percent(evidence.criteria.confidence)
  side = evidence.criteria.limit.side
  band = Area { left: 0.0, top: -6.0, right: symbol_width, bottom: 6.0 }
  edge = if side == :lower { band.bottom } else { band.top }
  bound = "one-sided {confidence} {side.name}"
  subject = if evidence.criteria.coverage is none { "" } else { " for the mean" }
  var entries: List<Entry> = [
    Entry { symbol: line_symbol(:measured), label: "Trend over measured months" },
    Entry { symbol: line_symbol(:projected), label: "Projected, with no measurements" },
    Entry {
      symbol: Html.join([
        svg.rectangle(band, svg.ink, 0.2),
        svg.line(0.0, edge, symbol_width, edge, Stroke { color: svg.ink, width: 1.4 }),
      ]),
      label: "Confidence band, edged by its {bound} bound{subject}",
    },
  ]
  if evidence.criteria.coverage is some(share) {
    ends = [Point { x: 0.0, y: 0.0 }, Point { x: symbol_width, y: 0.0 }]
    entries.push(Entry {
      symbol: svg.double_line(ends, Stroke { color: svg.ink, width: 5.0 }),
      label: "The {bound} tolerance bound for {numerals.percent(share)} of the packages",
    })
  }

  entries
}

fn line_symbol(basis: Basis) -> Html {
  svg.line(0.0, 0.0, symbol_width, 0.0, Stroke { color: svg.ink, width: 2.6, dashes: basis.dashes })
}

// Fills rows from left to right.
fn flow(entries: [Entry], left: F64, right: F64) -> Block {
  var x = left, y = row_height / 2.0, parts = List<Html>()
  indent = symbol_width + 6.0
  for entry in entries {
    width = indent + font.width(entry.label)
    if x > left and x + width > right {
      x = left
      y += row_height
    }

    parts.append([svg.moved(x, y, entry.symbol), svg.text(x + indent, y + 4.0, entry.label, font)])
    x += width + 18.0
  }

  Block { height: y + row_height / 2.0, content: svg.group("legend", parts) }
}
