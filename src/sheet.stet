// Reads the user's CSV files as records, and says where a mistake is.
import csv

// The name of a run, a breaker or an installation method.
pub type Name = Text where is_printable(it), "can't be blank or hold a control character"

fn is_printable(text: Str) -> Bool {
  not text.is_empty() and not text.chars.any(char => char.is_unsafe_to_print())
}

// A cell that has names with semicolons between them. They're read into order, and each is kept
// once, so that nothing can depend on how the list was written.
pub data NameList { names: List<Name> }

pub NameList is Shown {
  fn text(self) -> Text { @names.join(";") }
}

pub NameList is FromText {
  misfit = "can't have a name that's blank or holds a control character"

  fn read(text: Str) -> NameList? {
    var names = List<Name>()
    for part in text.split(';') { names.push(try Name.of(part.trim())) }
    names.sort()
    names.dedup()
    NameList { names }
  }
}

pub data Sheet { name: Text, text: Text }
pub data Row<T> { line: Int, cells: T }
pub data Mistake { file: Text, line: Int, message: Text }

pub fn Sheet.mistake(self, line: Int, message: Str) -> Mistake {
  Mistake { file: @name, line, message }
}

// Blank lines may come before the header.
pub fn Sheet.header_line(self) -> Int {
  var header = csv.reader(@text, ',')
  _ = header.next() catch bad { fail @mistake(bad.line, "{bad.kind.message()}") }
  header.line
}

// Columns are found by name, in any order and any case, and other columns are ignored. An
// `optional` column may be missing, and its cells then count as blank.
pub fn Sheet.rows<T: csv.Csv + Owned>(self, optional: [Str] = []) -> List<Row<T>> {
  decode_rows<T>(self, optional) catch e {
    fail match e {
      csv.ParseError(bad) => @mistake(bad.line, "{bad.kind.message()}")
      csv.RecordError(bad) => @mistake(bad.line, "{bad.column}: {bad.message}")
      Mistake(mistake) => mistake
    }
  }
}

fn decode_rows<T: csv.Csv + Owned>(sheet: Sheet, optional: [Str]) -> List<Row<T>> {
  columns = csv.column_names<T>()
  text = with_numbered_headings(sheet, columns, optional)
  var reader = csv.named_reader(text, ',')
  reader.rename_columns(numbered => {
    name = column_name(numbered.cut(':').1 else panic("it was just numbered"))
    if columns.has(name) { name } else { numbered }
  })

  var rows = List<Row<T>>()
  while reader.next() {
    check_no_row_is_quoted(sheet, reader, reader.names.size)

    // Spreadsheets write an empty row as a line of commas.
    if reader.row.all(cell => cell.is_blank()) { continue }
    cells = reader.decode<T>(csv.RecordOptions { allow_missing: optional, trim_cells: true })
    rows.push(Row { line: reader.line, cells })
  }

  rows
}

// Two stray quotes, such as ditto marks, make one cell of everything between them. More marks can
// share a row out among several such cells, so those are also taken together.
fn check_no_row_is_quoted(sheet: Sheet, reader: csv.Reader, column_count: Size) {
  between_marks = reader.row.filter(cell => is_between_ditto_marks(cell)).join("")
  if reader.row.any(cell => holds_a_row(cell, column_count))
      or holds_a_row(between_marks, column_count) {
    fail sheet.mistake(reader.line, "a quoted cell seems to hold a whole row")
  }
}

fn holds_a_row(text: Str, column_count: Size) -> Bool {
  (text.has('\n') or text.has('\r')) and text.count(",") >= column_count - 1
}

// A ditto mark stands alone in its column, so it has a comma or a line break on each side.
fn is_between_ditto_marks(cell: [u8]) -> Bool {
  [cell.first(), cell.last()].all(end => end is some(',' | '\n' | '\r'))
}

fn column_name(heading: Str) -> Text { heading.trim().lower_ascii() }

// Checks the header. The library refuses any heading that's repeated, so each gets its position in
// front. Nothing is taken out of the text, and so every row keeps its line number.
fn with_numbered_headings(sheet: Sheet, columns: [Text], optional: [Str]) -> Text {
  var header = csv.reader(sheet.text, ',')
  _ = header.next()
  check_no_row_is_quoted(sheet, header, header.row.size)
  names = header.row.map(heading => column_name(heading))
  for column in columns {
    if not names.has(column) and not optional.has(column) {
      fail sheet.mistake(header.line, "there's no column called {column}")
    }
  }

  changes = List<csv.Change>.filled_by(names.size, at => {
    :set(header.row_number, at, "{at}:{header.row[at]}")
  })

  csv.with_changes(sheet.text, csv.Writer.for_programs(','), changes) catch csv.MissingRow(_) {
    panic("the header was just read")
  }
}
