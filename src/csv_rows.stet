// Reads CSV in which each row is one line. If a quoted cell could have several, two stray quotes,
// such as ditto marks, would hide the rows between them.
import csv
import unicode

pub data OpenQuote { line: Int }

pub OpenQuote is Shown {
  fn text(self) -> Text { "line {@line}: a quote must close on its own line" }
}

pub type Rows { unread: Str, reader: csv.LineReader }

pub fn Rows.new(text: Str, separator: csv.Separator) -> Rows {
  var reader = csv.line_reader(separator)
  reader.max_row_bytes = Size.largest()  // The whole text is in memory already.
  Rows { unread: text, reader }
}

// Moves to the next row that isn't blank, if there is one. A spreadsheet writes a blank row as a
// run of separators.
pub fn Rows.next_filled(edit self) -> Bool {
  while not @unread.is_empty() {
    end = first_line_size(@unread)
    outcome = @reader.add_line(@unread[..end])
    @unread = @unread[end..]
    match outcome {
      :row => if @reader.row.any(cell => not as_seen(cell).is_empty()) { return true }
      :need_input => if @reader.is_mid_row() { fail OpenQuote { line: @line() } }
      :invalid(kind) => fail @error(kind)
    }
  }

  false
}

pub fn Rows.cells(self) -> [Text] { @reader.row }

pub fn Rows.line(self) -> Int { @reader.line }

pub fn Rows.error(self, kind: csv.ErrorKind) -> csv.ParseError {
  csv.ParseError { line: @line(), kind }
}

const line_breaks = ascii_set("\r\n")

// This includes the line's ending. A bare CR counts as one, so that it can't hide a row in quotes.
fn first_line_size(text: Str) -> Size {
  end = text.find_in(line_breaks) else return text.size
  if text[end..].starts_with("\r\n") { end + 2 } else { end + 1 }
}

// Drops the differences that the figure wouldn't show: invisible characters, the kind and number of
// spaces, and how an accent is encoded.
pub fn as_seen(cell: Str) -> Text {
  visible = unicode.split_where(cell, unicode.is_default_ignorable).join("")
  unicode.nfc(unicode.words(visible).join(" "))
}
