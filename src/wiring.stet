// The building's wiring: a tree of runs from the supply to the outlets.
import csv
import ./sheet { Name, Row, Sheet }
import ./units { Amount, Number, number_text }

// What `fed_from` says for a run at the top of the tree.
pub const supply = "supply"

pub data Run {
  name: Name,
  feeder: Size?,  // The position of the run above, or none for the supply.
  length: Amount,
  load: Amount,
  method: Name,
  ambient: Number,
  bundled_with: Size,
}

pub type Wiring { pub readonly runs: List<Run> }
  // A feeder comes before its branches, so there are no loops, and one pass can walk the tree.
  claim every at, run in @runs {
    if run.feeder is some(feeder) { feeder < at }
  }

data RunCells {
  run: Name,
  fed_from: Name,
  length_m: Amount,
  load_a: Amount,
  method: Name,
  ambient_c: Number,
  bundled_with: Size,
}

RunCells is csv.Csv

// The rows may come in any order. In the result, each run is followed by all that it feeds, and
// the branches of a run keep the file's order.
pub fn read(file: Sheet) -> Wiring {
  rows = file.rows<RunCells>()
  if rows.is_empty() { fail file.mistake(1, "there are no runs") }

  var from_supply = List<Size>(), branches = List.filled(rows.size, List<Size>())
  for row, feeder_row in feeder_rows(file, rows) {
    if feeder_row is some(above) { branches[above].push(row) } else { from_supply.push(row) }
  }

  var wiring = Wiring { runs: [] }, is_reached = List.filled(rows.size, false)
  var waiting = List<(Size, Size?)>()
  for row in reverse from_supply { waiting.push((row, none)) }
  while waiting.pop() is some((row, feeder)) {
    is_reached[row] = true
    for branch in reverse branches[row] { waiting.push((branch, wiring.runs.size)) }
    wiring.add(rows[row].cells, feeder)
  }

  if is_reached.find(false) is some(row) {
    fail file.mistake(
      rows[row].line,
      "run {rows[row].cells.run} never reaches the supply, since its feeders form a loop",
    )
  }

  wiring
}

// Returns, for each row, the row that feeds it.
fn feeder_rows(file: Sheet, rows: [Row<RunCells>]) -> List<Size?> {
  var by_name = Map<Text, Size>()
  for at, row in rows {
    name = row.cells.run
    if name == supply {
      fail file.mistake(row.line, "a run can't be called {supply}")
    }

    if by_name.get(name) is some(first) {
      fail file.mistake(row.line, "run {name} is already on line {rows[first].line}")
    }

    by_name[name] = at
  }

  var feeders = List<Size?>()
  for row in rows {
    fed_from = row.cells.fed_from
    if fed_from != supply and not by_name.has(fed_from) {
      fail file.mistake(
        row.line,
        "run {row.cells.run} is fed from {fed_from}, which is neither a run nor \"{supply}\"",
      )
    }

    feeders.push(by_name.get(fed_from))
  }

  feeders
}

fn Wiring.add(edit self, cells: RunCells, feeder: Size?) {
  require if feeder is some(above) { above < @runs.size }

  @runs.push(Run {
    name: cells.run,
    feeder,
    length: cells.length_m,
    load: cells.load_a,
    method: cells.method,
    ambient: cells.ambient_c,
    bundled_with: cells.bundled_with,
  })
}

// Returns, for each run, the runs that it feeds directly. An outlet is a run that has none.
pub fn Wiring.branches(self) -> List<List<Size>> {
  var branches = List.filled(@runs.size, List<Size>())
  for at, run in @runs {
    if run.feeder is some(feeder) { branches[feeder].push(at) }
  }

  branches
}

// Loads aren't added up, so a feeder whose load was left too low would be sized too small.
// Diversity can put a feeder below the sum of its branches, but hardly below one of them alone.
pub fn Wiring.warnings(self) -> List<Text> {
  var warnings = List<Text>()
  for at, branches in @branches() {
    feeder = @runs[at]
    heaviest = @runs[branches.max_by(branch => @runs[branch].load) else continue]
    if heaviest.load <= feeder.load { continue }
    warnings.push(
      "run {feeder.name} has a load of {number_text(feeder.load)} A, "
        + "but its branch {heaviest.name} alone draws {number_text(heaviest.load)} A"
    )
  }

  warnings
}
