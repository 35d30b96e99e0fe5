// The derating tables for heat and for bundling. A factor is only ever looked up, and is never
// interpolated or borrowed from a nearby row.
import csv
import ./sheet { Name, Row, Sheet }
import ./units { Factor, Number }

// What a row has for its method if it applies to all of them.
const every_method = "*"

// A row's factor applies from `low` to `high`, including both.
pub data Band<T> { method: Name, low: T, high: T, factor: Factor }

pub type Lookup = found(Factor) | missing | conflicting

pub spec fn covers<T: Ordered>(band: Band<T>, method: Str, value: T) -> Bool {
  (band.method == method or band.method == "*") and band.low <= value and value <= band.high
}

// Says that the table has this factor for the method and the value, and has no other.
pub spec fn gives<T: Ordered>(bands: [Band<T>], method: Str, value: T, factor: Factor) -> Bool {
  (any band in bands { covers(band, method, value) }) and every band in bands {
    if covers(band, method, value) { band.factor == factor }
  }
}

pub fn look_up<T: Ordered>(bands: [Band<T>], method: Str, value: T) -> Lookup {
  claim if result is :found(factor) { gives(bands, method, value, factor) }
  claim (result is :missing) == not any band in bands { covers(band, method, value) }
  claim if result is :conflicting {
    every factor: Factor { not gives(bands, method, value, factor) }
  }

  var found: Factor? = none
  for band in bands {
    if band.method != method and band.method != every_method { continue }
    if value < band.low or band.high < value { continue }
    if found is some(earlier) and earlier != band.factor { return :conflicting }
    found = band.factor
  }

  if found is some(factor) { :found(factor) } else { :missing }
}

pub data TemperatureCells { method: Name, from_c: Number, to_c: Number, factor: Factor? }
pub data GroupingCells { method: Name, from_bundled: Size, to_bundled: Size, factor: Factor? }

TemperatureCells is csv.Csv
GroupingCells is csv.Csv

// There's a band exactly where the file has a row with a factor, and it has that row's cells.
pub spec fn has_heat_bands_of(bands: [Band<Number>], rows: [Row<TemperatureCells>]) -> Bool {
  every band: Band<Number> {
    bands.has(band) == any row in rows {
      row.cells.method == band.method
        and row.cells.from_c == band.low
        and row.cells.to_c == band.high
        and row.cells.factor == band.factor
    }
  }
}

pub spec fn has_grouping_bands_of(bands: [Band<Int>], rows: [Row<GroupingCells>]) -> Bool {
  every band: Band<Int> {
    bands.has(band) == any row in rows {
      row.cells.method == band.method
        and row.cells.from_bundled == band.low
        and row.cells.to_bundled == band.high
        and row.cells.factor == band.factor
    }
  }
}

// In both tables a blank factor is a value that the table lacks, which only matters to a run that
// needs it.
pub fn read_temperature(file: Sheet) -> List<Band<Number>> {
  claim if succeeds { has_heat_bands_of(result, file.rows<TemperatureCells>()) }

  rows = file.rows<TemperatureCells>()
  var bands = List<Band<Number>>()
  for at, row in rows {
    invariant has_heat_bands_of(bands, rows[..at])

    cells = row.cells
    if cells.from_c > cells.to_c { fail file.mistake(row.line, "from_c is above to_c") }
    factor = cells.factor else continue
    bands.push(Band { method: cells.method, low: cells.from_c, high: cells.to_c, factor })
  }

  bands
}

pub fn read_grouping(file: Sheet) -> List<Band<Int>> {
  claim if succeeds { has_grouping_bands_of(result, file.rows<GroupingCells>()) }

  rows = file.rows<GroupingCells>()
  var bands = List<Band<Int>>()
  for at, row in rows {
    invariant has_grouping_bands_of(bands, rows[..at])

    cells = row.cells
    if cells.from_bundled > cells.to_bundled {
      fail file.mistake(row.line, "from_bundled is above to_bundled")
    }

    factor = cells.factor else continue
    if factor > 1 {
      fail file.mistake(row.line, "factor: must be at most 1 for bundled cables")
    }

    bands.push(Band {
      method: cells.method,
      low: cells.from_bundled,
      high: cells.to_bundled,
      factor,
    })
  }

  bands
}
