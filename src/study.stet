// The measurements of an aging study, and how they're read from CSV.
import csv
import unicode
import ./values { parse_number, parse_value }

// A hundred years. A larger month is surely something else, such as a year or a date.
pub const max_month = 1200

// Months are exact, so that rounding one down never depends on a float's last digit.
pub type Months = Decimal(4)
pub type Age = Months where 0 <= it <= max_month, "must be from 0 to 1200"

pub data Measurement { month: Age, value: F64 }

// The months from a first measurement to a last one.
pub data Span { first: Age, last: Age }

pub spec fn Span.is_range_of(self, measurements: [Measurement]) -> Bool {
  (every taken in measurements { @first <= taken.month <= @last })
    and (any taken in measurements { taken.month == @first })
    and (any taken in measurements { taken.month == @last })
}

pub fn Span.overlap(self, other: Span) -> Span {
  claim every month: Age {
    (result.first <= month <= result.last)
      == (@first <= month <= @last and other.first <= month <= other.last)
  }

  Span { first: max(@first, other.first), last: min(@last, other.last) }
}

pub data Lot { name: Text, measurements: List<Measurement> } where measurements.size > 0

// The lots are in the order in which the file first names them.
pub data Study { lots: List<Lot> } where lots.size > 0

pub fn span_of(measurements: [Measurement]) -> Span {
  require measurements.size > 0

  claim result.is_range_of(measurements)

  first = measurements.min_by(taken => taken.month) else panic("there's a measurement")
  last = measurements.max_by(taken => taken.month) else panic("there's a measurement")
  Span { first: first.month, last: last.month }
}

pub fn Lot.span(self) -> Span {
  claim result.is_range_of(@measurements)

  span_of(@measurements)
}

// The study that a file with only this lot would give.
pub fn Lot.alone(self) -> Study {
  claim result.lots.size == 1 and identical(result.lots[0], self)

  Study { lots: [self] }
}

pub fn Study.measurements(self) -> List<Measurement> {
  // None is left out, and none is added.
  claim result.size == @lots.sum(lot => lot.measurements.size)
  claim every lot in @lots {
    every taken in lot.measurements {
      any kept in result { identical(kept, taken) }
    }
  }

  claim every kept in result {
    any lot in @lots {
      any taken in lot.measurements { identical(kept, taken) }
    }
  }

  @lots.flat_map(lot => lot.measurements)
}

pub table Column | expected: Str {
  lot            | "named, without control characters"
  month          | "a number from 0 to 1200"
  value          | values.expected
}

pub type ReadError =
  | missing_column(Column)
  | open_quote(line: Int)
  | bad_cell(line: Int, column: Column)
  | no_measurements

pub ReadError is Shown {
  fn text(self) -> Text {
    match self {
      :missing_column(column) => "the first row has no column called {column.name}"
      :open_quote(line) => "line {line}: a quote must close on its own line"
      :bad_cell(line, column) => "line {line}: the {column.name} must be {column.expected}"
      :no_measurements => "there are no measurements"
    }
  }
}

// Reads the columns lot, month and value, in any order and case, and ignores any others.
pub fn Study.from_csv(text: Str) -> Study {
  var rows = Rows(text, separator_of(text))
  headings = read_headings(edit rows)
  for column in Column.all {
    count = headings.count(heading => heading == column.name)
    if count == 0 { fail ReadError.missing_column(column) }
    if count > 1 { fail rows.error(:duplicate_column) }
  }

  var by_lot = Map<Text, List<Measurement>>()
  while rows.next_filled() {
    if rows.reader.row.size != headings.size { fail rows.error(:wrong_cell_count) }
    name = read_cell(rows, headings, :lot, parse_name)
    month = read_cell(rows, headings, :month, parse_month)
    value = read_cell(rows, headings, :value, parse_value)
    by_lot.get_or_insert(name, []).push(Measurement { month, value })
  }

  if by_lot.is_empty() { fail ReadError.no_measurements }
  Study { lots: by_lot.map((name, measurements) => Lot { name, measurements }) }
}

const separators: [csv.Separator; 4] = [',', ';', '\t', '|']

// The separator with which the header names the most columns. Only the header is asked, since notes
// and blank rows can mislead a guess from the rows.
fn separator_of(text: Str) -> csv.Separator {
  counts = separators.map(separator => count_columns(text, separator))
  separators[counts.find_min_by(count => -count) else panic("there are some")]
}

fn count_columns(text: Str, separator: csv.Separator) -> Int {
  var rows = Rows(text, separator)

  // A header's quotes may be valid only with its own separator. An open one is valid with none.
  headings = read_headings(edit rows) catch csv.ParseError(_) { return 0 }
  Column.all.count(column => headings.has(column.name))
}

fn read_headings(edit rows: Rows) -> List<Text> {
  if not rows.next_filled() { return [] }
  rows.reader.row.map(cell => as_seen(cell).lower_ascii())
}

// Reads CSV in which each row is one line. If a quoted cell could have several, two stray quotes,
// such as ditto marks, would hide the rows between them.
type Rows { unread: Str, reader: csv.LineReader }

fn Rows.new(text: Str, separator: csv.Separator) -> Rows {
  var reader = csv.line_reader(separator)
  reader.max_row_bytes = Size.largest()  // The whole text is in memory already.
  Rows { unread: text, reader }
}

// A spreadsheet writes a blank row as a run of separators.
fn Rows.next_filled(edit self) -> Bool {
  while not @unread.is_empty() {
    end = first_line_size(@unread)
    outcome = @reader.add_line(@unread[..end])
    @unread = @unread[end..]
    match outcome {
      :row => if @reader.row.any(cell => not as_seen(cell).is_empty()) { return true }
      :need_input => if @reader.is_mid_row() { fail ReadError.open_quote(line: @reader.line) }
      :invalid(kind) => fail @error(kind)
    }
  }

  false
}

fn Rows.error(self, kind: csv.ErrorKind) -> csv.ParseError {
  csv.ParseError { line: @reader.line, kind }
}

const line_breaks = ascii_set("\r\n")

// This includes the line's ending. A bare CR counts as one, so that it can't hide a row in quotes.
fn first_line_size(text: Str) -> Size {
  end = text.find_in(line_breaks) else return text.size
  if text[end..].starts_with("\r\n") { end + 2 } else { end + 1 }
}

fn read_cell<T>(rows: Rows, headings: [Text], column: Column, parse: fn(Str) -> T?) -> T {
  place = headings.find(column.name) else panic("the header was checked")
  cell = unicode.trim(rows.reader.row[place])
  parse(cell) else fail ReadError.bad_cell(line: rows.reader.line, column: column)
}

fn parse_name(cell: Str) -> Text? {
  name = as_seen(cell)
  if name.is_empty() or cell.chars.any(c => c.is_unsafe_to_print()) { none } else { name }
}

// Drops the differences that the figure wouldn't show: invisible characters, the kind and number of
// spaces, and how an accent is encoded.
fn as_seen(cell: Str) -> Text {
  visible = unicode.split_where(cell, unicode.is_default_ignorable).join("")
  unicode.nfc(unicode.words(visible).join(" "))
}

// A spreadsheet that works out months from dates gives more places than a Months has.
fn parse_month(cell: Str) -> Age? {
  Age.of(try Months.from_float(try parse_number(cell), :floor))
}
