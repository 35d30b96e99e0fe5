// Reads the user's CSV files as records, and says where a mistake is.
import csv

// The name of a run, a breaker or an installation method.
pub type Name = Text where is_printable(it), "can't be blank or hold a control character"

fn is_printable(text: Str) -> Bool {
  not text.is_empty() and not text.chars.any(char => char.is_unsafe_to_print())
}

pub data Sheet { name: Text, text: Text }
pub data Row<T> { line: Int, cells: T }
pub data Mistake { file: Text, line: Int, message: Text }

pub fn Sheet.mistake(self, line: Int, message: Str) -> Mistake {
  Mistake { file: @name, line, message }
}

// Columns are found by name, in any order and any case, and other columns are ignored.
pub fn Sheet.rows<T: csv.Csv + Owned>(self) -> List<Row<T>> {
  decode_rows<T>(self) catch e {
    fail match e {
      csv.ParseError(bad) => @mistake(bad.line, "{bad.kind.message()}")
      csv.RecordError(bad) => @mistake(bad.line, "{bad.column}: {bad.message}")
      Mistake(mistake) => mistake
    }
  }
}

fn decode_rows<T: csv.Csv + Owned>(sheet: Sheet) -> List<Row<T>> {
  var reader = csv.named_reader(sheet.text, ',')
  reader.rename_columns(name => name.trim().lower_ascii())
  for column in csv.column_names<T>() {
    if not reader.names.has(column) { fail sheet.mistake(1, "there's no column called {column}") }
  }

  var rows = List<Row<T>>()
  while reader.next() {
    // Spreadsheets write an empty row as a line of commas.
    if reader.row.all(cell => cell.is_blank()) { continue }
    cells = reader.decode<T>(csv.RecordOptions { trim_cells: true })
    rows.push(Row { line: reader.line, cells })
  }

  rows
}
