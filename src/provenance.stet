// A Schedule's rules are about the tables in memory. This joins them to the readers' claims, so
// that they're about the rows of the user's files.
import ./blank_loads
import ./factors { Band, GroupingCells, TemperatureCells }
import ./restrictions { rules_out_size }
import ./run_rows { RunCells }
import ./schedule { Schedule }
import ./sheet { Row, Sheet }
import ./tables { BreakerCells, CableCells, PairCells, Sheets }
import ./units { Factor, Positive }
import ./wiring { Run }

pub proof fn lines_are_from_the_files(schedule: Schedule, sheets: Sheets, at: Size) {
  require tables.read(sheets, schedule.job.wiring.runs) returns as_read
    and identical(as_read, schedule.job.tables)
  require at < schedule.lines.size

  spec run = schedule.job.wiring.runs[at]
  spec line = schedule.lines[at]
  spec breakers = schedule.job.tables.breakers
  spec breaker = breakers[line.breaker]
  claim tables.lists_cable(sheets.cables.rows<CableCells>(), run.method, line.cable)
  claim every size: Positive {
    if tables.lists_blank(sheets.cables.rows<CableCells>(), run.method, size) {
      rules_out_size(run.restrictions, size)
    }
  }

  claim tables.lists_breaker(sheets.breakers.rows<BreakerCells>(), breaker.name, breaker.rating)
  claim if run.feeder is some(feeder) {
    tables.lists_pair(
      sheets.coordination.rows<PairCells>(),
      breakers[schedule.lines[feeder].breaker].name,
      breaker.name,
    )
  }

  claim every factor: Factor {
    lists_heat(sheets.temperature.rows<TemperatureCells>(), run, factor) == (factor == line.heat)
  }

  claim every factor: Factor {
    lists_grouping(sheets.grouping.rows<GroupingCells>(), run, factor) == (factor == line.grouping)
  }

  // No row that covers the run leaves its factor blank.
  claim not lists_heat(sheets.temperature.rows<TemperatureCells>(), run, none)
  claim not lists_grouping(sheets.grouping.rows<GroupingCells>(), run, none)

  spec temperature = schedule.job.tables.temperature
  prove every band in temperature {
    if factors.covers(band, run.method, run.ambient) {
      lists_heat(sheets.temperature.rows<TemperatureCells>(), run, band.factor)
    }
  } by {
    prove temperature.has(band)
  }

  prove every row in sheets.temperature.rows<TemperatureCells>() {
    temperature.has(Band {
      method: row.cells.method,
      low: row.cells.from_c,
      high: row.cells.to_c,
      factor: row.cells.factor,
      line: row.line,
    })
  }

  spec grouping = schedule.job.tables.grouping
  prove every band in grouping {
    if factors.covers(band, run.method, run.bundled_with) {
      lists_grouping(sheets.grouping.rows<GroupingCells>(), run, band.factor)
    }
  } by {
    prove grouping.has(band)
  }

  prove every row in sheets.grouping.rows<GroupingCells>() {
    grouping.has(Band<Int> {
      method: row.cells.method,
      low: row.cells.from_bundled,
      high: row.cells.to_bundled,
      factor: row.cells.factor,
      line: row.line,
    })
  }
}

// The harm that restrictions are there to prevent: the schedule changes what the engineer
// specified. This is worded from the cells, and shares nothing with the schedule's own rule.
pub proof fn lines_keep_to_their_rows(
  schedule: Schedule,
  file: Sheet,
  at: Size,
  row: Row<RunCells>,
) {
  require wiring.read(file) returns as_read and identical(as_read, schedule.job.wiring)
  require at < schedule.lines.size
  require file.rows<RunCells>(run_rows.optional_columns).has(row)
  require row.cells.run == schedule.job.wiring.runs[at].name

  spec size = schedule.lines[at].cable.size
  spec breaker = schedule.job.tables.breakers[schedule.lines[at].breaker]
  claim if row.cells.fixed_size_mm2 is some(fixed) { size == fixed }
  claim if row.cells.min_size_mm2 is some(low) { size >= low }
  claim if row.cells.max_size_mm2 is some(high) { size <= high }
  claim if row.cells.allowed_breakers is some(list) { list.names.has(breaker.name) }
}

// The harm that adding up is there to prevent: a feeder is sized for less than it has to carry.
pub proof fn breakers_cover_their_rows(
  schedule: Schedule,
  file: Sheet,
  at: Size,
  row: Row<RunCells>,
) {
  require wiring.read(file) returns as_read and identical(as_read, schedule.job.wiring)
  require at < schedule.lines.size
  require file.rows<RunCells>(run_rows.optional_columns).has(row)
  require row.cells.run == schedule.job.wiring.runs[at].name

  spec rating = schedule.job.tables.breakers[schedule.lines[at].breaker].rating
  claim if row.cells.load_a is some(written) {
    rating >= written
  } else {
    rating.units >= blank_loads.branch_total(schedule.job.wiring.runs, at)
  }
}

spec fn lists_heat(rows: [Row<TemperatureCells>], run: Run, factor: Factor?) -> Bool {
  any row in rows {
    (row.cells.method == run.method or row.cells.method == "*")
      and row.cells.from_c <= run.ambient <= row.cells.to_c
      and row.cells.factor == factor
  }
}

spec fn lists_grouping(rows: [Row<GroupingCells>], run: Run, factor: Factor?) -> Bool {
  any row in rows {
    (row.cells.method == run.method or row.cells.method == "*")
      and row.cells.from_bundled <= run.bundled_with <= row.cells.to_bundled
      and row.cells.factor == factor
  }
}
