import ./study { Span }

fn rows(study: Study) -> List<Text> {
  study.lots.flat_map(lot => lot.measurements.map(m => "{lot.name} {F64(m.month)} {m.value}"))
}

fn refusal(text: Str) -> Text? {
  _ = read_study(text) catch e { return "{e}" }
  none
}

test "rows are grouped by lot, and replicates are kept" {
  study = read_study("lot,month,value\nB,6,2\nA,0,3.5\nB,0,-4\nB,6,2\n")
  expect rows(study) == ["B 6 2", "B 0 -4", "B 6 2", "A 0 3.5"]
  expect study.lots[0].span() == Span { first: 0, last: 6 }
}

test "a spreadsheet's export is read" {
  text = "\u{feff}Value;Tester; LOT ;Month\r\n 2.5 ;Ann;\"A; east\";2.9589041\r\n\r\n"
  expect rows(read_study(text)) == ["A; east 2.9589 2.5"]
}

expect rows(read_study("lot,month,value\nA,0,1\n, ,\nA,3,2\n")) == ["A 0 1", "A 3 2"]
expect rows(read_study("lot,month,value\nA,0,1\n \n")) == ["A 0 1"]
expect rows(read_study("lot,month,Unit,value,Unit\nA,0,months,1,N\n")) == ["A 0 1"]

test "names are the same lot if they differ only in spaces or in how an accent is encoded" {
  study = read_study("lot,month,value\n\u{e9},0,1\n\u{a0}e\u{301} ,3,2\na,0,3\nA,0,4\n")
  expect study.lots.map(lot => "{lot.name} {lot.measurements.size}") == ["\u{e9} 2", "a 1", "A 1"]
}

// Every character of a kind, apart from those that a name is refused for.
fn characters_where(is_wanted: fn(Char) -> Bool) -> List<Char> {
  var found = List<Char>()
  for code in 0..=0x10ffff {
    if Char.of(u32(code)) is some(c) and is_wanted(c) and not c.is_unsafe_to_print() {
      found.push(c)
    }
  }

  found
}

test "no invisible character makes another lot or another column" {
  for c in characters_where(unicode.is_default_ignorable) {
    study = read_study("lot{c},mon{c}th,{c} value\n\u{e9},0,1\n{c} e{c}\u{301} {c},3,2\n")
    expect rows(study) == ["\u{e9} 0 1", "\u{e9} 3 2"] and study.lots.size == 1
    expect read_study("lot,month,value\n{c},0,1\n") fails ReadError.bad_cell(line: 2, column: :lot)
  }
}

test "no kind or number of spaces makes another lot or another column" {
  for c in characters_where(c => c.is_space()) {
    study = read_study("lot,{c}month,value{c}\nA 1,0,1\nA{c}1,3,2\nA {c}1,6,3\nA1,0,4\n")
    expect study.lots.map(lot => "{lot.name}: {lot.measurements.size}") == ["A 1: 3", "A1: 1"]
  }
}

// Rounding up could add a month to the cap, and a float's 4.35 is just under 4.35.
expect parse_month("11.99999") == 11.9999 and parse_month("4.35") == 4.35

test "a bad cell is refused with its line and column" {
  (row, column) = each(
    (",0,1", Column.lot),
    (",,1", Column.lot),
    (",0,", Column.lot),
    ("A,,", Column.month),
    ("A\u{1b},0,1", Column.lot),
    ("A\u{200e},0,1", Column.lot),
    ("A,,1", Column.month),
    ("A,-0.00001,1", Column.month),
    ("A,1201,1", Column.month),
    ("A,0,", Column.value),
    ("A,0,<1.5", Column.value),
    ("A,0,NaN", Column.value),
    ("A,0,1e101", Column.value),
    ("A,0,1e-101", Column.value),
    ("A,0,1e-400", Column.value),
  )
  expect read_study("lot,month,value\nA,0,1\n{row}\n") fails ReadError.bad_cell(
    line: 3,
    column: column,
  )
}

expect read_study("lot,value\nA,1\n") fails ReadError.missing_column(:month)
expect read_study(each("", " \n,,\n")) fails ReadError.missing_column(:lot)
expect read_study("lot,month,value\n") fails ReadError.no_measurements

// A decimal comma mustn't be read as the value 2 and a spare cell.
expect read_study("lot,month,value\nA,0,2,5\n") fails csv.ParseError { line: 2, .. }

test "a file in which measurements could go unread is refused" {
  (text, expected) = each(
    ("lot,month,value,Value\nA,0,1,2\n", csv.ErrorKind.duplicate_column),
    ("lot,month,value\nA,0,1\nA,3\nA,6,2\n", csv.ErrorKind.wrong_cell_count),
  )
  expect read_study(text) fails csv.ParseError { kind, .. } and kind == expected
}

expect read_study("lot,month,value,note\nA,0,1,\"torn\nA,3,2,\n") fails OpenQuote { line: 2 }

test "a row may be of any length" {
  expect rows(read_study("lot,month,value,note\nA,0,1,{"x".repeat(1_100_000)}")) == ["A 0 1"]
}

type Name = a | b | c

test "every row reaches its own lot" (written: List<(Name, u8, i16)>) {
  if written.is_empty() { return }
  lines = written.map(((lot, month, value)) => "{lot.name},{month},{value}\n")
  study = read_study(("lot,month,value\n" + lines.join("")).replace(",", each(",", ";", "\t")))
  expect rows(study).sorted()
    == written.map(((lot, month, value)) => "{lot.name} {month} {value}").sorted()
}

table Note | text: Str {
  plain    | "ok"
  ditto    | `"`
  opening  | `"torn`
  closing  | `1"`
  quoted   | `"torn, 1"" wide"`
  wrapped  | "\"torn\nat the top, left, right, bottom, middle, seam\""
}

type Place = Int where 0 <= it <= 3

// A line of CSV, with one more cell at `place`.
fn line_with(take cells: List<Text>, place: Place, extra: Str, separator: Str) -> Text {
  cells.insert(place, extra)
  "{cells.join(separator)}\n"
}

test "whatever quotes the notes have, every row is read or the file is refused" {
  (place, separator) = (each(0..=3), each(",", ";", "\t"))
  for heading in Note.all {
    for first in Note.all {
      for last in Note.all {
        text = line_with(["lot", "month", "value"], place, heading.text, separator)
          + line_with(["A", "0", "1"], place, first.text, separator)
          + line_with(["B", "3", "2"], place, "", separator)
          + line_with(["C", "6", "3"], place, last.text, separator)
        study = read_study(text) catch _ {
          expect [heading, first, last].any(note => note is not :plain | :quoted)
          continue
        }

        expect rows(study) == ["A 0 1", "B 3 2", "C 6 3"]
      }
    }
  }
}

table Break | text: Str {
  lf        | "\n"
  cr_lf     | "\r\n"
  cr        | "\r"
}

test "a quoted cell with a line break is refused at its row, whatever follows the break" (
  line_break: Break,
  after: List<Note>,
  is_closed: Bool,
) {
  grid: List<List<Text>> = [
    ["", "", ""],
    ["lot", "month", "value"],
    ["A", "0", "1"],
    ["", "", ""],
    ["B", "3", "2"],
  ]
  (broken_row, place) = (each(0..5), each(0..=3))
  for separator in [",", ";", "\t", "|"] {
    var cell = "\"{line_break.text}{after.map(note => note.text).join(separator)}"
    if is_closed { cell += `"` }
    var text = "\n"
    for row, cells in grid {
      text += line_with(cells, place, if row == broken_row { cell } else { `""` }, separator)
    }

    expect refusal(text) == "line {broken_row + 2}: a quote must close on its own line"
  }
}

table Blank | text: Str {
  empty     | ""
  space     | " "
  no_break  | "\u{a0}"
  unseen    | "\u{200b}"
  quoted    | `""`
}

test "blank rows change nothing, wherever they are" (blanks: List<(Place, List<Blank>)>) {
  separator = each(",", ";", "\t")
  var text = ""
  for index, line in ["lot,month,value\n", "A,0,1\n", "B,3,2\n", ""] {
    for (place, cells) in blanks {
      if place == index { text += "{cells.map(cell => cell.text).join(separator)}\n" }
    }

    text += line.replace(",", separator)
  }

  expect rows(read_study(text)) == ["A 0 1", "B 3 2"]
}

table Heading | text: Str {
  note        | "note"
  capitals    | "NOTE"
  empty       | ""
  space       | " "
  similar     | "value 2"
  listing     | `"lot, month; value|site"`
}

test "other columns change nothing, but one that's read can't come twice" (
  others: List<(Place, Heading)>,
  repeated: Column,
) {
  separator = each(",", ";", "\t", "|")
  var header: List<Text> = [`"lot"`, "month", "value"], row: List<Text> = ["A", "0", "1"]
  for (place, heading) in others {
    header.insert(place, heading.text)
    row.insert(place, "7")
  }

  expect rows(read_study("{header.join(separator)}\n{row.join(separator)}\n")) == ["A 0 1"]

  doubled = line_with(header, 3, repeated.name, separator) + line_with(row, 3, "7", separator)
  expect read_study(doubled) fails csv.ParseError { line: 1, kind: :duplicate_column }
}
