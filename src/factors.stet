// The derating tables for heat and for bundling. A factor is only ever looked up, and is never
// interpolated or borrowed from a nearby row.
import csv
import ./sheet { Name, Row, Sheet }
import ./units { Factor, Number }

// What a row has for its method if it applies to all of them.
pub const every_method = "*"

// A row's factor applies from `low` to `high`, including both. A blank one stands for a printed
// table's dash: there's no factor in that range, whatever other rows give.
pub data Band<T> { method: Name, low: T, high: T, factor: Factor?, line: Int }

pub type Lookup = found(Factor) | missing | conflicting

pub spec fn covers<T: Ordered>(band: Band<T>, method: Str, value: T) -> Bool {
  (band.method == method or band.method == "*") and band.low <= value and value <= band.high
}

// Says that the table has this factor for the method and the value, and no other, nor a blank.
pub spec fn gives<T: Ordered>(bands: [Band<T>], method: Str, value: T, factor: Factor) -> Bool {
  (any band in bands { covers(band, method, value) }) and every band in bands {
    if covers(band, method, value) { band.factor == factor }
  }
}

// Says that no row covers the method and the value, or that one that does is blank.
spec fn lacks<T: Ordered>(bands: [Band<T>], method: Str, value: T) -> Bool {
  (not any band in bands { covers(band, method, value) })
    or any band in bands { covers(band, method, value) and band.factor is none }
}

pub fn look_up<T: Ordered>(bands: [Band<T>], method: Str, value: T) -> Lookup {
  claim if result is :found(factor) { gives(bands, method, value, factor) }
  claim (result is :missing) == lacks(bands, method, value)
  claim if result is :conflicting {
    every factor: Factor { not gives(bands, method, value, factor) }
  }

  var found: Factor? = none, has_conflict = false
  for band in bands {
    // The prover can find this by itself, but takes several times as long.
    invariant every factor: Factor {
      if gives(bands, method, value, factor) { not has_conflict and (found else factor) == factor }
    }

    if band.method != method and band.method != every_method { continue }
    if value < band.low or band.high < value { continue }
    factor = band.factor else return :missing
    if found is some(earlier) and earlier != factor { has_conflict = true }
    found = factor
  }

  // A conflict waits until here, since a blank in a later row outranks it.
  if has_conflict { return :conflicting }
  if found is some(factor) { :found(factor) } else { :missing }
}

pub data TemperatureCells { method: Name, from_c: Number, to_c: Number, factor: Factor? }
pub data GroupingCells { method: Name, from_bundled: Size, to_bundled: Size, factor: Factor? }

TemperatureCells is csv.Csv
GroupingCells is csv.Csv

// There's a band exactly where the file has a row, and it has that row's cells and line.
pub spec fn has_heat_bands_of(bands: [Band<Number>], rows: [Row<TemperatureCells>]) -> Bool {
  every band: Band<Number> {
    bands.has(band) == any row in rows {
      row.cells.method == band.method
        and row.cells.from_c == band.low
        and row.cells.to_c == band.high
        and row.cells.factor == band.factor
        and row.line == band.line
    }
  }
}

pub spec fn has_grouping_bands_of(bands: [Band<Int>], rows: [Row<GroupingCells>]) -> Bool {
  every band: Band<Int> {
    bands.has(band) == any row in rows {
      row.cells.method == band.method
        and row.cells.from_bundled == band.low
        and row.cells.to_bundled == band.high
        and row.cells.factor == band.factor
        and row.line == band.line
    }
  }
}

pub spec fn are_for<T: Ordered>(bands: [Band<T>], methods: Set<Text>) -> Bool {
  every band in bands { band.method == "*" or methods.has(band.method) }
}

// A row for a method that nothing else names could never apply, so it's taken to be misspelled.
fn check_method(file: Sheet, line: Int, method: Str, methods: Set<Text>) {
  if method != every_method and not methods.has(method) {
    fail file.mistake(line, "there's no method called {method} in cables.csv or the runs file")
  }
}

pub fn read_temperature(file: Sheet, methods: Set<Text>) -> List<Band<Number>> {
  claim if succeeds { has_heat_bands_of(result, file.rows<TemperatureCells>()) }
  claim if succeeds { are_for(result, methods) }

  rows = file.rows<TemperatureCells>()
  var bands = List<Band<Number>>()
  for at, row in rows {
    invariant has_heat_bands_of(bands, rows[..at])

    cells = row.cells
    if cells.from_c > cells.to_c { fail file.mistake(row.line, "from_c is above to_c") }
    check_method(file, row.line, cells.method, methods)
    bands.push(Band {
      method: cells.method,
      low: cells.from_c,
      high: cells.to_c,
      factor: cells.factor,
      line: row.line,
    })
  }

  bands
}

pub fn read_grouping(file: Sheet, methods: Set<Text>) -> List<Band<Int>> {
  claim if succeeds { has_grouping_bands_of(result, file.rows<GroupingCells>()) }
  claim if succeeds { are_for(result, methods) }

  rows = file.rows<GroupingCells>()
  var bands = List<Band<Int>>()
  for at, row in rows {
    invariant has_grouping_bands_of(bands, rows[..at])

    cells = row.cells
    if cells.from_bundled > cells.to_bundled {
      fail file.mistake(row.line, "from_bundled is above to_bundled")
    }

    if cells.factor is some(factor) and factor > 1 {
      fail file.mistake(row.line, "factor: must be at most 1 for bundled cables")
    }

    check_method(file, row.line, cells.method, methods)
    bands.push(Band {
      method: cells.method,
      low: cells.from_bundled,
      high: cells.to_bundled,
      factor: cells.factor,
      line: row.line,
    })
  }

  bands
}
