// Arranges the rows of the runs file as a tree, and refuses rows that don't form one.
import ./run_rows { RunCells, supply }
import ./sheet { Row, Sheet }

// Where a row goes in the tree. `feeder` is a position among the places, as it is among the runs.
pub data Place { row: Size, feeder: Size? }

// Returns each row's position by its run's name. Fails if a name is repeated, or is the supply's.
pub fn index_unique_names(file: Sheet, rows: [Row<RunCells>]) -> Map<Text, Size> {
  claim if succeeds { is_index_of(result, rows) }
  claim if succeeds { names_each_once(rows) }
  claim if succeeds {
    every row in rows { row.cells.run != "supply" }
  }

  var by_name = Map<Text, Size>()
  for at, row in rows {
    invariant every done in 0..at {
      rows[done].cells.run != "supply" and by_name.has(rows[done].cells.run)
    }

    name = row.cells.run
    if name == supply {
      fail file.mistake(row.line, "a run can't be called {supply}")
    }

    if by_name.get(name) is some(first) {
      fail file.mistake(row.line, "run {name} is already on line {rows[first].line}")
    }

    by_name[name] = at
  }

  by_name
}

// Returns the rows that the supply feeds, and for each row, the rows that it feeds. Fails if a row
// names an unknown feeder.
pub fn resolve_feeders(
  file: Sheet,
  rows: [Row<RunCells>],
  by_name: Map<Text, Size>,
) -> (List<Size>, List<List<Size>>) {
  proved require is_index_of(by_name, rows)
  claim if succeeds {
    all_name(result.0, rows, "supply")
      and result.1.size == rows.size
      and every at, row in rows { all_name(result.1[at], rows, row.cells.run) }
  }

  var from_supply = List<Size>(), branches = List.filled(rows.size, List<Size>())
  for at, row in rows {
    invariant branches.size == rows.size

    fed_from = row.cells.fed_from
    if fed_from != supply and not by_name.has(fed_from) {
      fail file.mistake(
        row.line,
        "run {row.cells.run} is fed from {fed_from}, which is neither a run nor \"{supply}\"",
      )
    }

    if by_name.get(fed_from) is some(above) {
      branches[above].push(at)
    } else {
      from_supply.push(at)
    }
  }

  (from_supply, branches)
}

// Returns a place for each row, with each followed by all that it feeds. Fails if the walk doesn't
// reach a row, which means that its feeders form a loop.
pub fn walk_from_supply(
  file: Sheet,
  rows: [Row<RunCells>],
  from_supply: [Size],
  branches: [List<Size>],
) -> List<Place> {
  proved require all_name(from_supply, rows, "supply") and branches.size == rows.size
  proved require every at, row in rows { all_name(branches[at], rows, row.cells.run) }
  proved require names_each_once(rows) and every row in rows { row.cells.run != "supply" }
  claim if succeeds { places_each_once(result) }
  claim if succeeds {
    every at, place in result { is_placed(place, result, at, rows) }
  }

  claim if succeeds {
    every row in 0..rows.size {
      any place in result { place.row == row }
    }
  }

  var places = List<Place>(), is_reached = List.filled(rows.size, false)
  var waiting = List<Place>()
  for row in reverse from_supply { waiting.push(Place { row, feeder: none }) }

  while waiting.pop() is some(place) {
    invariant places_each_once(places) and places_each_once(waiting)
    invariant every item in waiting {
      every other in places { item.row != other.row }
    }

    invariant every item in waiting { is_placed(item, places, places.size, rows) }
    invariant every at, item in places { is_placed(item, places, at, rows) }
    invariant every row in 0..rows.size {
      if is_reached[row] {
        any item in places { item.row == row }
      }
    }

    is_reached[place.row] = true
    places.push(place)
    for row in reverse branches[place.row] { waiting.push(Place { row, feeder: places.size - 1 }) }
  }

  if is_reached.find(false) is some(row) {
    fail file.mistake(
      rows[row].line,
      "run {rows[row].cells.run} never reaches the supply, since its feeders form a loop",
    )
  }

  places
}

// ## What the claims mean

pub spec fn names_each_once(rows: [Row<RunCells>]) -> Bool {
  every later in 0..rows.size {
    every earlier in 0..later { rows[earlier].cells.run != rows[later].cells.run }
  }
}

spec fn is_index_of(by_name: Map<Text, Size>, rows: [Row<RunCells>]) -> Bool {
  every name, at in by_name { at < rows.size and rows[at].cells.run == name }
}

// The positions are of rows that name this feeder, in the file's order and with no repeats.
pub spec fn all_name(positions: [Size], rows: [Row<RunCells>], feeder: Str) -> Bool {
  (every at in positions { at < rows.size and rows[at].cells.fed_from == feeder })
    and every later in 0..positions.size {
      every earlier in 0..later { positions[earlier] < positions[later] }
    }
}

// The place is a row's, and has the feeder that the row names, among the first `count` places.
pub spec fn is_placed(place: Place, places: [Place], count: Int, rows: [Row<RunCells>]) -> Bool {
  row = rows.get(place.row) else return false
  feeder = place.feeder else return row.cells.fed_from == "supply"
  feeder < count
    and places.get(feeder) is some(above)
    and rows.get(above.row) is some(named)
    and named.cells.run == row.cells.fed_from
}

spec fn places_each_once(places: [Place]) -> Bool {
  every later in 0..places.size {
    every earlier in 0..later { places[earlier].row != places[later].row }
  }
}
