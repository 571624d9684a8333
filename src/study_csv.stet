// Reads a study from CSV.
import csv
import unicode
import ./csv_rows { OpenQuote, Rows, as_seen }
import ./study { Age, Lot, Measurement, Months, Study }
import ./values { parse_number, parse_value }

pub table Column | expected: Str {
  lot            | "named, without control characters"
  month          | "a number from 0 to 1200"
  value          | values.expected
}

pub type ReadError = missing_column(Column) | bad_cell(line: Int, column: Column) | no_measurements

pub ReadError is Shown {
  fn text(self) -> Text {
    match self {
      :missing_column(column) => "the first row has no column called {column.name}"
      :bad_cell(line, column) => "line {line}: the {column.name} must be {column.expected}"
      :no_measurements => "there are no measurements"
    }
  }
}

// Reads the columns lot, month and value, in any order and case, and ignores any others.
pub fn read_study(text: Str) -> Study {
  var rows = Rows(text, separator_of(text))
  headings = read_headings(edit rows)
  for column in Column.all {
    count = headings.count(heading => heading == column.name)
    if count == 0 { fail ReadError.missing_column(column) }
    if count > 1 { fail rows.error(:duplicate_column) }
  }

  var by_lot = Map<Text, List<Measurement>>()
  while rows.next_filled() {
    if rows.cells().size != headings.size { fail rows.error(:wrong_cell_count) }
    name = read_cell(rows, headings, :lot, parse_name)
    month = read_cell(rows, headings, :month, parse_month)
    value = read_cell(rows, headings, :value, parse_value)
    by_lot.get_or_insert(name, []).push(Measurement { month, value })
  }

  if by_lot.is_empty() { fail ReadError.no_measurements }
  Study { lots: by_lot.map((name, measurements) => Lot { name, measurements }) }
}

const separators: [csv.Separator; 4] = [',', ';', '\t', '|']

// The separator with which the header names the most columns. Only the header is asked, since notes
// and blank rows can mislead a guess from the rows.
fn separator_of(text: Str) -> csv.Separator {
  counts = separators.map(separator => count_columns(text, separator))
  separators[counts.find_min_by(count => -count) else panic("there are some")]
}

fn count_columns(text: Str, separator: csv.Separator) -> Int {
  var rows = Rows(text, separator)
  headings = read_headings(edit rows) catch e {
    match e {
      // The header's quotes may be out of place only because this is the wrong separator.
      csv.ParseError(_) => return 0

      // No separator can close a quote. Trying the others would only lose the reason.
      OpenQuote(open) => fail open
    }
  }

  Column.all.count(column => headings.has(column.name))
}

fn read_headings(edit rows: Rows) -> List<Text> {
  if not rows.next_filled() { return [] }
  rows.cells().map(cell => as_seen(cell).lower_ascii())
}

fn read_cell<T>(rows: Rows, headings: [Text], column: Column, parse: fn(Str) -> T?) -> T {
  place = headings.find(column.name) else panic("the header was checked")
  cell = unicode.trim(rows.cells()[place])
  parse(cell) else fail ReadError.bad_cell(line: rows.line(), column: column)
}

fn parse_name(cell: Str) -> Text? {
  name = as_seen(cell)
  if name.is_empty() or cell.chars.any(c => c.is_unsafe_to_print()) { none } else { name }
}

// A spreadsheet that works out months from dates gives more places than a Months has.
fn parse_month(cell: Str) -> Age? {
  Age.of(try Months.from_float(try parse_number(cell), :floor))
}
