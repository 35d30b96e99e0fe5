// Reads the user's CSV files as records, and says where a mistake is.
import csv

// The name of a run, a breaker or an installation method.
pub type Name = Text where is_printable(it), "can't be blank or hold a control character"

fn is_printable(text: Str) -> Bool {
  not text.is_empty() and not text.chars.any(char => char.is_unsafe_to_print())
}

// A cell that has names with semicolons between them. They're read into order, and each is kept
// once, so that nothing can depend on how the list was written.
pub data NameList { names: List<Name> }

pub NameList is Shown {
  fn text(self) -> Text { @names.join(";") }
}

pub NameList is FromText {
  misfit = "can't have a name that's blank or holds a control character"

  fn read(text: Str) -> NameList? {
    var names = List<Name>()
    for part in text.split(';') { names.push(try Name.of(part.trim())) }
    names.sort()
    names.dedup()
    NameList { names }
  }
}

pub data Sheet { name: Text, text: Text }
pub data Row<T> { line: Int, cells: T }
pub data Mistake { file: Text, line: Int, message: Text }

pub fn Sheet.mistake(self, line: Int, message: Str) -> Mistake {
  Mistake { file: @name, line, message }
}

// The first row that isn't a blank line. `row_number` is how the csv library refers to it.
pub data Header { line: Int, row_number: Size, headings: List<Text> }

// Fails if the header isn't valid CSV, or seems to have taken in a row.
pub fn Sheet.header(self) -> Header {
  var reader = csv.reader(@text, ',')
  _ = reader.next() catch bad { fail @mistake(bad.line, "{bad.kind.message()}") }
  check_no_row_is_quoted(self, reader, reader.row.size)
  Header { line: reader.line, row_number: reader.row_number, headings: reader.row }
}

// Columns are found by name, in any order and any case, and other columns are ignored. An
// `optional` column may be missing, and its cells then count as blank.
pub fn Sheet.rows<T: csv.Csv + Owned>(self, optional: [Str] = []) -> List<Row<T>> {
  decode_rows<T>(self, optional) catch e {
    fail match e {
      csv.ParseError(bad) => @mistake(bad.line, "{bad.kind.message()}")
      csv.RecordError(bad) => @mistake(bad.line, "{bad.column}: {bad.message}")
      Mistake(mistake) => mistake
    }
  }
}

fn decode_rows<T: csv.Csv + Owned>(sheet: Sheet, optional: [Str]) -> List<Row<T>> {
  columns = csv.column_names<T>()
  header = sheet.header()
  check_has_columns(sheet, header, columns.filter(column => not optional.has(column)))

  var rows = List<Row<T>>()
  for_each_row(sheet, header, columns, reader => {
    check_no_row_is_quoted(sheet, reader, header.headings.size)

    // Spreadsheets write an empty row as a line of commas.
    if reader.row.all(cell => cell.is_blank()) { return }
    cells = reader.decode<T>(csv.RecordOptions { allow_missing: optional, trim_cells: true })
    rows.push(Row { line: reader.line, cells })
  })

  rows
}

fn check_has_columns(sheet: Sheet, header: Header, required: [Text]) {
  names = header.headings.map(heading => column_name(heading))
  if required.first_where(column => not names.has(column)) is some(missing) {
    fail sheet.mistake(header.line, "there's no column called {missing}")
  }
}

fn column_name(heading: Str) -> Text { heading.trim().lower_ascii() }

// Visits each row below the header, with a reader that knows `columns` by name. Only other columns
// may share a heading.
fn for_each_row<E>(sheet: Sheet, header: Header, columns: [Text], visit: fn(csv.Reader) fails E) {
  // The library refuses any heading that's repeated. So each gets its position in front, and then
  // just `columns` get their names back. No line break is taken out, so rows keep their lines.
  numbering = List<csv.Change>.filled_by(header.headings.size, at => {
    :set(header.row_number, at, "{at}:{header.headings[at]}")
  })

  writer = csv.Writer.for_programs(',')
  text = csv.with_changes(sheet.text, writer, numbering) catch csv.MissingRow(_) {
    panic("the header is from this text")
  }

  var reader = csv.named_reader(text, ',')
  reader.rename_columns(numbered => {
    name = column_name(numbered.cut(':').1 else panic("it was just numbered"))
    if columns.has(name) { name } else { numbered }
  })

  while reader.next() { visit(reader) }
}

// Two stray quotes, such as ditto marks, make one cell of everything between them. More marks can
// share a row out among several such cells, so those are also taken together.
fn check_no_row_is_quoted(sheet: Sheet, reader: csv.Reader, column_count: Size) {
  between_marks = reader.row.filter(cell => is_between_ditto_marks(cell)).join("")
  if reader.row.any(cell => holds_a_row(cell, column_count))
      or holds_a_row(between_marks, column_count) {
    fail sheet.mistake(reader.line, "a quoted cell seems to hold a whole row")
  }
}

fn holds_a_row(text: Str, column_count: Size) -> Bool {
  (text.has('\n') or text.has('\r')) and text.count(",") >= column_count - 1
}

// A ditto mark stands alone in its column, so it has a comma or a line break on each side.
fn is_between_ditto_marks(cell: [u8]) -> Bool {
  [cell.first(), cell.last()].all(end => end is some(',' | '\n' | '\r'))
}
