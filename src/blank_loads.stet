// Adds up the loads that are left blank, and refuses those that can't be added up.
import ./run_rows { RunCells }
import ./sheet { Row, Sheet }
import ./tree { Place, all_name, is_placed }
import ./units { Amount, Number, number_text }
import ./wiring { Run }

// An outlet has nothing to add up. Taking its blank for 0 would undersize it and its feeders.
pub fn check_outlets_have_loads(file: Sheet, rows: [Row<RunCells>], branches: [List<Size>]) {
  proved require branches.size == rows.size
  proved require every at, row in rows { all_name(branches[at], rows, row.cells.run) }
  claim if succeeds { only_feeders_are_blank(rows) }

  for at, row in rows {
    if row.cells.load_a is none and branches[at].is_empty() {
      fail file.mistake(
        row.line,
        "load_a: is empty, but must be a number, since run {row.cells.run} feeds no other run",
      )
    }
  }
}

// Returns the load at each place. Going backwards, a feeder is reached after all its branches.
pub fn added_loads(rows: [Row<RunCells>], places: [Place]) -> List<Number> {
  proved require every at, place in places { is_placed(place, places, at, rows) }
  claim result.size == places.size
  claim every at, load in result { load.units == load_at(rows, places, at) }

  var loads = List<Number>.filled(places.size, 0)
  for at, place in reverse places {
    // A place that's been passed has its final load. The others have their sums so far.
    invariant every done in at..places.size { loads[done].units == load_at(rows, places, done) }
    invariant every ahead in 0..at { loads[ahead].units == drawn(rows, places, ahead, at) }

    if rows[place.row].cells.load_a is some(written) { loads[at] = written }
    if place.feeder is some(feeder) { loads[feeder] += loads[at] }
  }

  loads
}

// A sum that's too large is refused as if it had been written in, so at the first such row.
pub fn check_loads_fit(file: Sheet, rows: [Row<RunCells>], places: [Place], loads: [Number]) {
  too_large = List.filled_by(loads.size, at => at).filter(at => Amount.of(loads[at]) is none)
  first = too_large.min_by(at => places[at].row) else return
  row = rows[places[first].row]
  fail file.mistake(
    row.line,
    "load_a: must be from 0 to 1,000,000, but the branches of run {row.cells.run} "
      + "add up to {number_text(loads[first])} A",
  )
}

// ## What the claims mean

pub spec fn only_feeders_are_blank(rows: [Row<RunCells>]) -> Bool {
  every row in rows {
    if row.cells.load_a is none {
      any branch in rows { branch.cells.fed_from == row.cells.run }
    }
  }
}

// Each run whose row leaves the load blank has the total of its branches.
pub spec fn blanks_add_up(runs: [Run], rows: [Row<RunCells>]) -> Bool {
  every at, run in runs {
    every row in rows {
      if row.cells.run == run.name and row.cells.load_a is none {
        run.load.units == branch_total(runs, at)
      }
    }
  }
}

// The loads of the runs that are fed directly from the one at `feeder`, in ten-thousandths.
pub spec fn branch_total(runs: [Run], feeder: Int) -> Int {
  runs.sum(run => if run.feeder == feeder { run.load.units } else { 0 })
}

// ## The proof of the sums
// `branch_total` states the rule, but it's about finished runs, and there are none until the loads
// are known. So `added_loads` is proved against `drawn`, which is the same sum in terms of the
// rows, and can also describe one that's only partly added up. `drawn_is_branch_total` joins the
// two.

// What the places from `start` on draw from the one at `feeder`, in ten-thousandths.
pub spec fn drawn(rows: [Row<RunCells>], places: [Place], feeder: Int, start: Int) -> Int {
  decreases max(places.size - start, 0)

  place = places.get(start) else return 0
  rest = drawn(rows, places, feeder, start + 1)
  if place.feeder != feeder { return rest }
  rest + (written_at(rows, places, start) else drawn(rows, places, start, start + 1))
}

spec fn written_at(rows: [Row<RunCells>], places: [Place], at: Int) -> Int? {
  place = try places.get(at)
  row = try rows.get(place.row)
  (try row.cells.load_a).units
}

spec fn load_at(rows: [Row<RunCells>], places: [Place], at: Int) -> Int {
  written_at(rows, places, at) else drawn(rows, places, at, at + 1)
}

pub proof fn drawn_is_branch_total(
  rows: [Row<RunCells>],
  places: [Place],
  runs: [Run],
  feeder: Int,
  start: Int,
) {
  require 0 <= start <= runs.size, runs.size == places.size, feeder >= 0
  require every at, run in runs {
    run.feeder == places[at].feeder
      and (run.feeder else -1) < at
      and run.load.units == load_at(rows, places, at)
  }

  decreases runs.size - start
  claim branch_total(runs[start..], feeder) == drawn(rows, places, feeder, max(start, feeder + 1))

  if start < runs.size { drawn_is_branch_total(rows, places, runs, feeder, start + 1) }
}
