// The rows of the runs file, each on its own.
import csv
import ./restrictions { Restrictions }
import ./sheet { Name, NameList, Row, Sheet }
import ./units { Amount, Number, Positive }

// What `fed_from` says for a run at the top of the tree.
pub const supply = "supply"

pub data RunCells {
  run: Name,
  fed_from: Name,
  length_m: Amount,
  load_a: Amount?,
  method: Name,
  ambient_c: Number,
  bundled_with: Size,
  fixed_size_mm2: Positive?,
  min_size_mm2: Positive?,
  max_size_mm2: Positive?,
  allowed_breakers: NameList?,
}

RunCells is csv.Csv

pub const optional_columns: [Str] = [
  "fixed_size_mm2", "min_size_mm2", "max_size_mm2", "allowed_breakers",
]

pub fn RunCells.restrictions(self) -> Restrictions {
  Restrictions {
    fixed_size: @fixed_size_mm2,
    min_size: @min_size_mm2,
    max_size: @max_size_mm2,
    breakers: @allowed_breakers,
  }
}

// Fails if there are no rows, or if a row's sizes contradict each other.
pub fn read(file: Sheet) -> List<Row<RunCells>> {
  claim if succeeds { identical(result, file.rows<RunCells>(optional_columns)) }

  rows = file.rows<RunCells>(optional_columns)
  if rows.is_empty() { fail file.mistake(file.header().line, "there are no runs") }
  for row in rows {
    if row.cells.restrictions().contradiction() is some(message) {
      fail file.mistake(row.line, message)
    }
  }

  rows
}
