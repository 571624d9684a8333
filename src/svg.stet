// Shapes and text in SVG, and blocks that stack down a page.
import markup
import unicode
import unicode/wrapping

pub const ink = "#1c2530"
pub const muted = "#56616e"
pub const rule = "#c5ccd4"
pub const faint = "#e9ecf0"
pub const paper = "#ffffff"

pub data Point { x: F64, y: F64 }
pub data Area { left: F64, top: F64, right: F64, bottom: F64 }
pub data Stroke { color: Str, width: F64 = 1.0, dashes: Str = "none" }

pub type Anchor = start | middle | end
pub type Weight = normal | bold

pub data Font {
  size: F64 = 13.0,
  color: Str = ink,
  weight: Weight = :normal,
  anchor: Anchor = :start,
}

pub const heading = Font { size: 16.0, weight: :bold }

// A part of a page, drawn with its top at 0.
pub data Block { height: F64, content: Html }

pub fn gap(height: F64) -> Block { Block { height, content: "" } }

pub fn stack(blocks: [Block]) -> Block {
  var height = 0.0, parts = List<Html>()
  for block in blocks {
    if not block.content.text().is_empty() { parts.push(moved(0.0, height, block.content)) }
    height += block.height
  }

  Block { height, content: Html.join(parts) }
}

// Joins blocks whose tops are level.
pub fn beside(blocks: [Block]) -> Block {
  height = blocks.map(block => block.height).max() else 0.0
  Block { height, content: Html.join(blocks.map(block => block.content)) }
}

pub fn document(title: Str, width: F64, page: Block) -> Text {
  height = page.height.ceil()
  background = rectangle(Area { left: 0.0, top: 0.0, right: width, bottom: height }, paper)
  whole: Html = """
    <svg xmlns="http://www.w3.org/2000/svg" width="{width}" height="{height}" viewBox="0 0 {width} {height}" font-family="Helvetica, Arial, sans-serif">
    <title>{title}</title>
    {background}{page.content}</svg>\n
    """
  whole.xml()
}

fn px(length: F64) -> F64 { length.round_to(2) }

pub fn group(class: Str, parts: [Html]) -> Html { "<g class='{class}'>\n{Html.join(parts)}</g>\n" }

pub fn moved(x: F64, y: F64, content: Html) -> Html {
  "<g transform='translate({px(x)} {px(y)})'>{content}</g>\n"
}

pub fn line(x1: F64, y1: F64, x2: F64, y2: F64, stroke: Stroke) -> Html {
  polyline([Point { x: x1, y: y1 }, Point { x: x2, y: y2 }], stroke)
}

pub fn polyline(points: [Point], stroke: Stroke) -> Html {
  """
    <polyline points='{listed(points)}' fill='none' stroke='{stroke.color}' stroke-width='{stroke.width}' stroke-dasharray='{stroke.dashes}'/>\n
    """
}

// Two thin lines side by side, which are the stroke with its middle painted out.
pub fn double_line(points: [Point], stroke: Stroke) -> Html {
  middle = Stroke { ..stroke, color: paper, width: px(stroke.width * 0.4) }
  Html.join([polyline(points, stroke), polyline(points, middle)])
}

pub fn polygon(points: [Point], fill: Str, opacity: F64 = 1.0) -> Html {
  "<polygon points='{listed(points)}' fill='{fill}' fill-opacity='{opacity.round_to(3)}'/>\n"
}

pub fn rectangle(area: Area, fill: Str, opacity: F64 = 1.0) -> Html {
  corners = [
    (area.left, area.top),
    (area.right, area.top),
    (area.right, area.bottom),
    (area.left, area.bottom),
  ]
  polygon(corners.map(((x, y)) => Point { x, y }), fill, opacity)
}

fn listed(points: [Point]) -> Text { points.map(point => "{px(point.x)},{px(point.y)}").join(" ") }

pub fn text(x: F64, baseline: F64, words: Str, font: Font) -> Html {
  """
    <text x='{px(x)}' y='{px(baseline)}' font-size='{font.size}' font-weight='{font.weight.name}' text-anchor='{font.anchor.name}' fill='{font.color}'>{words}</text>\n
    """
}

pub fn paragraph(x: F64, width: F64, words: Str, font: Font) -> Block {
  leading = font.size * 1.4
  rows = font.wrap(words, width)
  lines = List.filled_by(rows.size, row => text(x, font.size + F64(row) * leading, rows[row], font))
  Block { height: F64(rows.size) * leading, content: Html.join(lines) }
}

// The viewer chooses the typeface, so this is an estimate that allows for a wide one.
pub fn Font.width(self, words: Str) -> F64 {
  words.char_list().sum(em_width) * @size * if @weight == :bold { 1.13 } else { 1.0 }
}

fn em_width(c: Char) -> F64 {
  match c {
    ' ' | '.' | ',' | ':' | 'i' | 'j' | 'l' => 0.32
    'f' | 'r' | 't' | '-' | '(' | ')' => 0.41
    'm' | 'w' | 'M' | 'W' | '%' => 0.98
    'a'..='z' | '0'..='9' => 0.63
    else => 0.75 * F64(unicode.char_width(c))
  }
}

// Breaks rows at spaces, and inside a word only if it's too long for a row of its own.
fn Font.wrap(self, words: Str, width: F64) -> List<Text> {
  var rows = List<Text>()
  for whole in wrapping.at_spaces(words, width, word => @width(word)) {
    var row = ""
    for letter in unicode.graphemes(whole) {
      if not row.is_empty() and @width(row) + @width(letter) > width + 1.0 {
        rows.push(replace(edit row, ""))
      }

      row += letter
    }

    rows.push(row)
  }

  rows
}
