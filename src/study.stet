// The measurements of an aging study, and how they're read from CSV.
import csv
import unicode

// A hundred years. A larger month is surely something else, such as a year or a date.
pub const max_month = 1200

// Within these sizes, a fit's sums of squares can't overflow or vanish.
const smallest_value = 1e-100
const largest_value = 1e100

// Months are exact, so that rounding one down never depends on a float's last digit.
pub type Months = Decimal(4)
pub type Age = Months where 0 <= it <= max_month, "must be from 0 to 1200"

pub data Measurement { month: Age, value: F64 }

// The months from a first measurement to a last one.
pub data Span { first: Age, last: Age }

pub spec fn Span.is_range_of(self, measurements: [Measurement]) -> Bool {
  (every taken in measurements { @first <= taken.month <= @last })
    and (any taken in measurements { taken.month == @first })
    and (any taken in measurements { taken.month == @last })
}

pub data Lot { name: Text, measurements: List<Measurement> } where measurements.size > 0

// The lots are in the order in which the file first names them.
pub data Study { lots: List<Lot> } where lots.size > 0

pub fn span_of(measurements: [Measurement]) -> Span {
  require measurements.size > 0

  claim result.is_range_of(measurements)

  first = measurements.min_by(taken => taken.month) else panic("there's a measurement")
  last = measurements.max_by(taken => taken.month) else panic("there's a measurement")
  Span { first: first.month, last: last.month }
}

pub fn Lot.span(self) -> Span {
  claim result.is_range_of(@measurements)

  span_of(@measurements)
}

// The study that a file with only this lot would give.
pub fn Lot.alone(self) -> Study {
  claim result.lots.size == 1 and identical(result.lots[0], self)

  Study { lots: [self] }
}

pub fn Study.measurements(self) -> List<Measurement> {
  // None is left out, and none is added.
  claim result.size == @lots.sum(lot => lot.measurements.size)
  claim every lot in @lots {
    every taken in lot.measurements {
      any kept in result { identical(kept, taken) }
    }
  }

  claim every kept in result {
    any lot in @lots {
      any taken in lot.measurements { identical(kept, taken) }
    }
  }

  @lots.flat_map(lot => lot.measurements)
}

pub table Column | expected: Str {
  lot            | "named, without control characters"
  month          | "a number from 0 to 1200"
  value          | "a number that's 0, or from 1e-100 to 1e100 in size"
}

pub type ReadError =
  | missing_column(Column)
  | joined_rows(line: Int)
  | bad_cell(line: Int, column: Column)
  | no_measurements

pub ReadError is Shown {
  fn text(self) -> Text {
    match self {
      :missing_column(column) => "the first row has no column called {column.name}"
      :joined_rows(line) => "line {line}: a quote joins lines that look like separate rows"
      :bad_cell(line, column) => "line {line}: the {column.name} must be {column.expected}"
      :no_measurements => "there are no measurements"
    }
  }
}

// Reads the columns lot, month and value, in any order and case, and ignores any others.
pub fn Study.from_csv(text: Str) -> Study {
  separator = separator_of(text)
  var reader = csv.reader(text, separator)
  headings = read_headings(edit reader)
  for column in Column.all {
    count = headings.count(heading => heading == column.name)
    if count == 0 { fail ReadError.missing_column(column) }
    if count > 1 {
      fail csv.ParseError { line: reader.line, kind: :duplicate_column }
    }
  }

  check_row(reader, headings, separator)

  var by_lot = Map<Text, List<Measurement>>()
  while next_filled_row(edit reader) {
    check_row(reader, headings, separator)
    name = read_cell(reader, headings, :lot, parse_name)
    month = read_cell(reader, headings, :month, parse_month)
    value = read_cell(reader, headings, :value, parse_value)
    by_lot.get_or_insert(name, []).push(Measurement { month, value })
  }

  if by_lot.is_empty() { fail ReadError.no_measurements }
  Study { lots: by_lot.map((name, measurements) => Lot { name, measurements }) }
}

const separators: [csv.Separator; 4] = [',', ';', '\t', '|']

// The separator with which the header names the most columns. Only the header is asked, since notes
// and blank rows can mislead a guess from the rows.
fn separator_of(text: Str) -> csv.Separator {
  separators.min_by(separator => -count_columns(text, separator)) else panic("there are some")
}

fn count_columns(text: Str, separator: csv.Separator) -> Int {
  var reader = csv.reader(text, separator)

  // A header's quotes may be valid only with its own separator.
  headings = read_headings(edit reader) catch _ { return 0 }
  Column.all.count(column => headings.has(column.name))
}

fn read_headings(edit reader: csv.Reader) -> List<Text> {
  if not next_filled_row(edit reader) { return [] }
  reader.row.map(cell => as_seen(cell).lower_ascii())
}

// A spreadsheet writes a blank row as a run of separators.
fn next_filled_row(edit reader: csv.Reader) -> Bool {
  while reader.next() {
    if reader.row.any(cell => not as_seen(cell).is_empty()) { return true }
  }

  false
}

// Refuses a row whose cells may not be the ones that were meant.
fn check_row(reader: csv.Reader, headings: [Text], separator: csv.Separator) {
  if reader.row.size != headings.size {
    fail csv.ParseError { line: reader.line, kind: :wrong_cell_count }
  }

  if joins_rows(reader.row, separator) { fail ReadError.joined_rows(line: reader.line) }
}

// Two stray quotes, such as ditto marks, turn the rows between them into one cell. A note may also
// have several lines, but they're seldom both as wide as a row and hold a number or a heading.
fn joins_rows(row: [Text], separator: csv.Separator) -> Bool {
  row.join("{Char(separator)}").lines().count(line => {
    cells = line.split(separator).map(cell => as_seen(cell).lower_ascii())
    cells.size >= row.size
      and cells.any(cell => cell.to_float() is not none or Column.from_name(cell) is not none)
  }) > 1
}

fn read_cell<T>(reader: csv.Reader, headings: [Text], column: Column, parse: fn(Str) -> T?) -> T {
  place = headings.find(column.name) else panic("the header was checked")
  cell = unicode.trim(reader.row[place])
  parse(cell) else fail ReadError.bad_cell(line: reader.line, column: column)
}

fn parse_name(cell: Str) -> Text? {
  name = as_seen(cell)
  if name.is_empty() or cell.chars.any(c => c.is_unsafe_to_print()) { none } else { name }
}

// Drops the differences that the figure wouldn't show: invisible characters, the kind and number of
// spaces, and how an accent is encoded.
fn as_seen(cell: Str) -> Text {
  visible = unicode.split_where(cell, unicode.is_default_ignorable).join("")
  unicode.nfc(unicode.words(visible).join(" "))
}

// A spreadsheet that works out months from dates gives more places than a Months has.
fn parse_month(cell: Str) -> Age? {
  Age.of(try Months.from_float(try parse_number(cell), :floor))
}

// This spells out the range, so that a slip in the constants can't change the claims too.
pub spec fn is_in_range(value: F64) -> Bool { value == 0.0 or 1e-100 <= value.abs() <= 1e100 }

// Reads a measurement or a limit.
pub fn parse_value(text: Str) -> F64? {
  claim if result is some(value) { is_in_range(value) }
  claim if text.to_float() is some(number) and number != 0.0 and is_in_range(number) {
    result == number
  }

  value = try parse_number(text)
  if value == 0.0 or smallest_value <= value.abs() <= largest_value { value } else { none }
}

// A number that's too small for a float becomes the smallest one, so that it can't pass for 0.
fn parse_number(text: Str) -> F64? {
  number = try text.to_float()
  lowered = text.lower_ascii()
  (digits, _) = lowered.cut('e')
  if number != 0.0 or not digits.chars.any(c => c is '1'..='9') { return number }
  if text.starts_with("-") { -5e-324 } else { 5e-324 }
}
