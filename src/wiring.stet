// The building's wiring: a tree of runs from the supply to the outlets.
import ./blank_loads { blanks_add_up, branch_total, drawn, only_feeders_are_blank }
import ./restrictions { Restrictions }
import ./run_rows { RunCells, optional_columns }
import ./sheet { Name, Row, Sheet }
import ./tree { names_each_once }
import ./units { Amount, Number }

pub data Run {
  name: Name,
  feeder: Size?,  // The position of the run above, or none for the supply.
  length: Amount,
  load: Amount,  // As written, or else the sum of its branches' loads.
  method: Name,
  ambient: Number,
  bundled_with: Size,
  restrictions: Restrictions,
}

pub type Wiring { pub readonly runs: List<Run> }
  // A feeder comes before its branches, so there are no loops, and one pass can walk the tree.
  claim every at, run in @runs {
    if run.feeder is some(feeder) { feeder < at }
  }

// Returns, for each run, the runs that it feeds directly. An outlet is a run that has none.
pub fn Wiring.branches(self) -> List<List<Size>> {
  var branches = List.filled(@runs.size, List<Size>())
  for at, run in @runs {
    if run.feeder is some(feeder) { branches[feeder].push(at) }
  }

  branches
}

pub fn Wiring.has_restrictions(self) -> Bool {
  @runs.any(run => run.restrictions != Restrictions {})
}

// The rows may come in any order. In the result, each run is followed by all that it feeds, and
// the branches of a run keep the file's order.
pub fn read(file: Sheet) -> Wiring {
  claim if succeeds {
    has_runs_of(result.runs, file.rows<RunCells>(optional_columns))
  }

  claim if succeeds { names_each_once(file.rows<RunCells>(optional_columns)) }
  claim if succeeds { has_each_once(result.runs) }
  claim if succeeds {
    only_feeders_are_blank(file.rows<RunCells>(optional_columns))
  }

  claim if succeeds {
    blanks_add_up(result.runs, file.rows<RunCells>(optional_columns))
  }

  rows = run_rows.read(file)
  by_name = tree.index_unique_names(file, rows)
  (from_supply, branches) = tree.resolve_feeders(file, rows, by_name)
  places = tree.walk_from_supply(file, rows, from_supply, branches)
  blank_loads.check_outlets_have_loads(file, rows, branches)
  loads = blank_loads.added_loads(rows, places)
  blank_loads.check_loads_fit(file, rows, places, loads)
  runs = List.filled_by(places.size, at => {
    run_from(rows[places[at].row].cells, places[at].feeder, Amount(loads[at]))
  })

  prove every at in 0..runs.size { branch_total(runs, at) == drawn(rows, places, at, at + 1) } by {
    blank_loads.drawn_is_branch_total(rows, places, runs, at, 0)
  }

  Wiring { runs }
}

fn run_from(cells: RunCells, feeder: Size?, load: Amount) -> Run {
  Run {
    name: cells.run,
    feeder,
    length: cells.length_m,
    load,
    method: cells.method,
    ambient: cells.ambient_c,
    bundled_with: cells.bundled_with,
    restrictions: cells.restrictions(),
  }
}

// ## What the claims mean

// No run was made up, changed, lost or moved to another feeder.
pub spec fn has_runs_of(runs: [Run], rows: [Row<RunCells>]) -> Bool {
  (every run in runs {
    any row in rows { is_run_for(runs, run, row.cells) }
  })
    and every row in rows {
      any run in runs { is_run_for(runs, run, row.cells) }
    }
}

pub spec fn is_run_for(runs: [Run], run: Run, cells: RunCells) -> Bool {
  has_cells(run, cells) and is_fed_from(runs, run.feeder, cells.fed_from)
}

spec fn has_cells(run: Run, cells: RunCells) -> Bool {
  run.name == cells.run
    and run.length == cells.length_m
    and (cells.load_a is none or run.load == cells.load_a)
    and run.method == cells.method
    and run.ambient == cells.ambient_c
    and run.bundled_with == cells.bundled_with
    and run.restrictions.fixed_size == cells.fixed_size_mm2
    and run.restrictions.min_size == cells.min_size_mm2
    and run.restrictions.max_size == cells.max_size_mm2
    and run.restrictions.breakers == cells.allowed_breakers
}

spec fn is_fed_from(runs: [Run], feeder: Size?, name: Str) -> Bool {
  if feeder is some(above) {
    above < runs.size and runs[above].name == name
  } else {
    name == "supply"
  }
}

// A run that was repeated would count twice in its feeder's total.
spec fn has_each_once(runs: [Run]) -> Bool {
  every later in 0..runs.size {
    every earlier in 0..later { runs[earlier].name != runs[later].name }
  }
}
