// The building's wiring: a tree of runs from the supply to the outlets.
import csv
import ./restrictions { Restrictions }
import ./sheet { Name, NameList, Row, Sheet }
import ./units { Amount, Number, Positive, number_text }

// What `fed_from` says for a run at the top of the tree.
pub const supply = "supply"

pub data Run {
  name: Name,
  feeder: Size?,  // The position of the run above, or none for the supply.
  length: Amount,
  load: Amount,  // As written, or else the sum of its branches' loads.
  method: Name,
  ambient: Number,
  bundled_with: Size,
  restrictions: Restrictions,
}

pub type Wiring { pub readonly runs: List<Run> }
  // A feeder comes before its branches, so there are no loops, and one pass can walk the tree.
  claim every at, run in @runs {
    if run.feeder is some(feeder) { feeder < at }
  }

pub data RunCells {
  run: Name,
  fed_from: Name,
  length_m: Amount,
  load_a: Amount?,
  method: Name,
  ambient_c: Number,
  bundled_with: Size,
  fixed_size_mm2: Positive?,
  min_size_mm2: Positive?,
  max_size_mm2: Positive?,
  allowed_breakers: NameList?,
}

RunCells is csv.Csv

pub const optional_columns: [Str] = [
  "fixed_size_mm2", "min_size_mm2", "max_size_mm2", "allowed_breakers",
]

fn RunCells.restrictions(self) -> Restrictions {
  Restrictions {
    fixed_size: @fixed_size_mm2,
    min_size: @min_size_mm2,
    max_size: @max_size_mm2,
    breakers: @allowed_breakers,
  }
}

spec fn is_fed_from(runs: [Run], feeder: Size?, name: Str) -> Bool {
  if feeder is some(above) {
    above < runs.size and runs[above].name == name
  } else {
    name == "supply"
  }
}

spec fn has_cells(run: Run, cells: RunCells) -> Bool {
  run.name == cells.run
    and run.length == cells.length_m
    and (cells.load_a is none or run.load == cells.load_a)
    and run.method == cells.method
    and run.ambient == cells.ambient_c
    and run.bundled_with == cells.bundled_with
    and run.restrictions.fixed_size == cells.fixed_size_mm2
    and run.restrictions.min_size == cells.min_size_mm2
    and run.restrictions.max_size == cells.max_size_mm2
    and run.restrictions.breakers == cells.allowed_breakers
}

pub spec fn is_run_for(runs: [Run], run: Run, cells: RunCells) -> Bool {
  has_cells(run, cells) and is_fed_from(runs, run.feeder, cells.fed_from)
}

// No run was made up, changed, lost or moved to another feeder.
pub spec fn has_runs_of(runs: [Run], rows: [Row<RunCells>]) -> Bool {
  (every run in runs {
    any row in rows { is_run_for(runs, run, row.cells) }
  })
    and every row in rows {
      any run in runs { is_run_for(runs, run, row.cells) }
    }
}

pub spec fn names_each_once(rows: [Row<RunCells>]) -> Bool {
  every later in 0..rows.size {
    every earlier in 0..later { rows[earlier].cells.run != rows[later].cells.run }
  }
}

// The loads of the runs that are fed directly from the one at `feeder`, in ten-thousandths.
pub spec fn branch_total(runs: [Run], feeder: Int) -> Int {
  runs.sum(run => if run.feeder == feeder { run.load.units } else { 0 })
}

// Each run whose row leaves the load blank has the total of its branches.
spec fn blanks_add_up(runs: [Run], rows: [Row<RunCells>]) -> Bool {
  every at, run in runs {
    every row in rows {
      if row.cells.run == run.name and row.cells.load_a is none {
        run.load.units == branch_total(runs, at)
      }
    }
  }
}

// A run that was repeated would count twice in its feeder's total.
spec fn has_each_once(runs: [Run]) -> Bool {
  every later in 0..runs.size {
    every earlier in 0..later { runs[earlier].name != runs[later].name }
  }
}

spec fn only_feeders_are_blank(rows: [Row<RunCells>]) -> Bool {
  every row in rows {
    if row.cells.load_a is none {
      any branch in rows { branch.cells.fed_from == row.cells.run }
    }
  }
}

// The rows may come in any order. In the result, each run is followed by all that it feeds, and
// the branches of a run keep the file's order.
pub fn read(file: Sheet) -> Wiring {
  claim if succeeds {
    has_runs_of(result.runs, file.rows<RunCells>(optional_columns))
  }

  claim if succeeds { names_each_once(file.rows<RunCells>(optional_columns)) }
  claim if succeeds { has_each_once(result.runs) }
  claim if succeeds {
    only_feeders_are_blank(file.rows<RunCells>(optional_columns))
  }

  claim if succeeds {
    blanks_add_up(result.runs, file.rows<RunCells>(optional_columns))
  }

  rows = file.rows<RunCells>(optional_columns)
  if rows.is_empty() { fail file.mistake(file.header_line(), "there are no runs") }
  for row in rows {
    if row.cells.restrictions().contradiction() is some(message) {
      fail file.mistake(row.line, message)
    }
  }

  (from_supply, branches) = branch_rows(file, rows)
  places = tree_order(file, rows, from_supply, branches)
  check_outlets_have_loads(file, rows, branches)
  loads = added_loads(rows, places)
  check_loads_fit(file, rows, places, loads)
  runs = List.filled_by(places.size, at => {
    rows[places[at].row].cells.as_run(places[at].feeder, Amount(loads[at]))
  })

  prove every at in 0..runs.size { branch_total(runs, at) == drawn(rows, places, at, at + 1) } by {
    drawn_is_branch_total(rows, places, runs, at, 0)
  }

  Wiring { runs }
}

// Where a row goes in the tree. `feeder` is a position among the places, as it is among the runs.
data Place { row: Size, feeder: Size? }

// The place is a row's, and has the feeder that the row names, among the first `count` places.
spec fn is_placed(place: Place, places: [Place], count: Int, rows: [Row<RunCells>]) -> Bool {
  row = rows.get(place.row) else return false
  feeder = place.feeder else return row.cells.fed_from == "supply"
  feeder < count
    and places.get(feeder) is some(above)
    and rows.get(above.row) is some(named)
    and named.cells.run == row.cells.fed_from
}

spec fn places_each_once(places: [Place]) -> Bool {
  every later in 0..places.size {
    every earlier in 0..later { places[earlier].row != places[later].row }
  }
}

fn tree_order(
  file: Sheet,
  rows: [Row<RunCells>],
  from_supply: [Size],
  branches: [List<Size>],
) -> List<Place> {
  proved require all_name(from_supply, rows, "supply") and branches.size == rows.size
  proved require every at, row in rows { all_name(branches[at], rows, row.cells.run) }
  proved require names_each_once(rows) and every row in rows { row.cells.run != "supply" }
  claim if succeeds { places_each_once(result) }
  claim if succeeds {
    every at, place in result { is_placed(place, result, at, rows) }
  }

  claim if succeeds {
    every row in 0..rows.size {
      any place in result { place.row == row }
    }
  }

  var places = List<Place>(), is_reached = List.filled(rows.size, false)
  var waiting = List<Place>()
  for row in reverse from_supply { waiting.push(Place { row, feeder: none }) }

  while waiting.pop() is some(place) {
    invariant places_each_once(places) and places_each_once(waiting)
    invariant every item in waiting {
      every other in places { item.row != other.row }
    }

    invariant every item in waiting { is_placed(item, places, places.size, rows) }
    invariant every at, item in places { is_placed(item, places, at, rows) }
    invariant every row in 0..rows.size {
      if is_reached[row] {
        any item in places { item.row == row }
      }
    }

    is_reached[place.row] = true
    places.push(place)
    for row in reverse branches[place.row] { waiting.push(Place { row, feeder: places.size - 1 }) }
  }

  if is_reached.find(false) is some(row) {
    fail file.mistake(
      rows[row].line,
      "run {rows[row].cells.run} never reaches the supply, since its feeders form a loop",
    )
  }

  places
}

// An outlet has nothing to add up. Taking its blank for 0 would undersize it and its feeders.
fn check_outlets_have_loads(file: Sheet, rows: [Row<RunCells>], branches: [List<Size>]) {
  proved require branches.size == rows.size
  proved require every at, row in rows { all_name(branches[at], rows, row.cells.run) }
  claim if succeeds { only_feeders_are_blank(rows) }

  for at, row in rows {
    if row.cells.load_a is none and branches[at].is_empty() {
      fail file.mistake(
        row.line,
        "load_a: is empty, but must be a number, since run {row.cells.run} feeds no other run",
      )
    }
  }
}

// What the places from `start` on draw from the one at `feeder`, in ten-thousandths.
spec fn drawn(rows: [Row<RunCells>], places: [Place], feeder: Int, start: Int) -> Int {
  decreases max(places.size - start, 0)

  place = places.get(start) else return 0
  rest = drawn(rows, places, feeder, start + 1)
  if place.feeder != feeder { return rest }
  rest + (written_at(rows, places, start) else drawn(rows, places, start, start + 1))
}

spec fn written_at(rows: [Row<RunCells>], places: [Place], at: Int) -> Int? {
  place = try places.get(at)
  row = try rows.get(place.row)
  (try row.cells.load_a).units
}

spec fn load_at(rows: [Row<RunCells>], places: [Place], at: Int) -> Int {
  written_at(rows, places, at) else drawn(rows, places, at, at + 1)
}

proof fn drawn_is_branch_total(
  rows: [Row<RunCells>],
  places: [Place],
  runs: [Run],
  feeder: Int,
  start: Int,
) {
  require 0 <= start <= runs.size, runs.size == places.size, feeder >= 0
  require every at, run in runs {
    run.feeder == places[at].feeder
      and (run.feeder else -1) < at
      and run.load.units == load_at(rows, places, at)
  }

  decreases runs.size - start
  claim branch_total(runs[start..], feeder) == drawn(rows, places, feeder, max(start, feeder + 1))

  if start < runs.size { drawn_is_branch_total(rows, places, runs, feeder, start + 1) }
}

// Returns the load at each place. Going backwards, a feeder is reached after all its branches.
fn added_loads(rows: [Row<RunCells>], places: [Place]) -> List<Number> {
  proved require every at, place in places { is_placed(place, places, at, rows) }
  claim result.size == places.size
  claim every at, load in result { load.units == load_at(rows, places, at) }

  var loads = List<Number>.filled(places.size, 0)
  for at, place in reverse places {
    // A place that's been passed has its final load. The others have their sums so far.
    invariant every done in at..places.size { loads[done].units == load_at(rows, places, done) }
    invariant every ahead in 0..at { loads[ahead].units == drawn(rows, places, ahead, at) }

    if rows[place.row].cells.load_a is some(written) { loads[at] = written }
    if place.feeder is some(feeder) { loads[feeder] += loads[at] }
  }

  loads
}

// A sum that's too large is refused as if it had been written in, so at the first such row.
fn check_loads_fit(file: Sheet, rows: [Row<RunCells>], places: [Place], loads: [Number]) {
  too_large = List.filled_by(loads.size, at => at).filter(at => Amount.of(loads[at]) is none)
  first = too_large.min_by(at => places[at].row) else return
  row = rows[places[first].row]
  fail file.mistake(
    row.line,
    "load_a: must be from 0 to 1,000,000, but the branches of run {row.cells.run} "
      + "add up to {number_text(loads[first])} A",
  )
}

// The positions are of rows that name this feeder, in the file's order and with no repeats.
spec fn all_name(positions: [Size], rows: [Row<RunCells>], feeder: Str) -> Bool {
  (every at in positions { at < rows.size and rows[at].cells.fed_from == feeder })
    and every later in 0..positions.size {
      every earlier in 0..later { positions[earlier] < positions[later] }
    }
}

// Returns the rows that the supply feeds, and for each row, the rows that it feeds.
fn branch_rows(file: Sheet, rows: [Row<RunCells>]) -> (List<Size>, List<List<Size>>) {
  claim if succeeds {
    all_name(result.0, rows, "supply")
      and result.1.size == rows.size
      and every at, row in rows { all_name(result.1[at], rows, row.cells.run) }
  }

  claim if succeeds { names_each_once(rows) }
  claim if succeeds {
    every row in rows { row.cells.run != "supply" }
  }

  var by_name = Map<Text, Size>()
  for at, row in rows {
    invariant every done in 0..at {
      rows[done].cells.run != "supply" and by_name.has(rows[done].cells.run)
    }

    invariant every known, position in by_name {
      position < at and rows[position].cells.run == known
    }

    name = row.cells.run
    if name == supply {
      fail file.mistake(row.line, "a run can't be called {supply}")
    }

    if by_name.get(name) is some(first) {
      fail file.mistake(row.line, "run {name} is already on line {rows[first].line}")
    }

    by_name[name] = at
  }

  var from_supply = List<Size>(), branches = List.filled(rows.size, List<Size>())
  for at, row in rows {
    invariant branches.size == rows.size

    fed_from = row.cells.fed_from
    if fed_from != supply and not by_name.has(fed_from) {
      fail file.mistake(
        row.line,
        "run {row.cells.run} is fed from {fed_from}, which is neither a run nor \"{supply}\"",
      )
    }

    if by_name.get(fed_from) is some(above) {
      branches[above].push(at)
    } else {
      from_supply.push(at)
    }
  }

  (from_supply, branches)
}

fn RunCells.as_run(self, feeder: Size?, load: Amount) -> Run {
  Run {
    name: @run,
    feeder,
    length: @length_m,
    load,
    method: @method,
    ambient: @ambient_c,
    bundled_with: @bundled_with,
    restrictions: @restrictions(),
  }
}

// Returns, for each run, the runs that it feeds directly. An outlet is a run that has none.
pub fn Wiring.branches(self) -> List<List<Size>> {
  var branches = List.filled(@runs.size, List<Size>())
  for at, run in @runs {
    if run.feeder is some(feeder) { branches[feeder].push(at) }
  }

  branches
}

pub fn Wiring.has_restrictions(self) -> Bool {
  @runs.any(run => run.restrictions != Restrictions {})
}

// A written load stands, so a feeder whose load was left too low would be sized too small.
// Diversity can put a feeder below the sum of its branches, but hardly below one of them alone.
pub fn Wiring.warnings(self) -> List<Text> {
  var warnings = List<Text>()
  for at, branches in @branches() {
    feeder = @runs[at]
    heaviest = @runs[branches.max_by(branch => @runs[branch].load) else continue]
    if heaviest.load <= feeder.load { continue }
    warnings.push(
      "run {feeder.name} has a load of {number_text(feeder.load)} A, "
        + "but its branch {heaviest.name} alone draws {number_text(heaviest.load)} A"
    )
  }

  warnings
}
