// The user's five tables.
import csv
import ./factors { Band }
import ./sheet { Name, Row, Sheet }
import ./units { Number, Positive }
import ./wiring { Run }

// One conductor size, as installed by one method, and its line in cables.csv.
pub data Cable { size: Positive, capacity: Positive, mv_per_amp_metre: Positive, line: Int }

// A cell that was left empty in the table of cables.
pub data Blank { size: Positive, column: Text }

pub data Breaker {
  name: Name,
  rating: Positive,
  downstream: Set<Size>,  // The positions of the breakers that coordinate below this one.
}

pub type Tables {
  pub readonly cables: Map<Text, List<Cable>>,  // By method, smallest first.
  pub readonly blanks: Map<Text, List<Blank>>,  // By method, in the file's order.
  pub readonly temperature: List<Band<Number>>,
  pub readonly grouping: List<Band<Int>>,
  pub readonly breakers: List<Breaker>,  // Lowest rating first, and then in the file's order.
}
  claim has_upright_pairs(@breakers)

// No breaker coordinates above one that's rated higher.
spec fn has_upright_pairs(breakers: [Breaker]) -> Bool {
  every above in 0..breakers.size {
    every below in 0..breakers.size {
      if breakers[above].downstream.has(below) { breakers[below].rating <= breakers[above].rating }
    }
  }
}

pub data Sheets {
  cables: Sheet,
  temperature: Sheet,
  grouping: Sheet,
  breakers: Sheet,
  coordination: Sheet,
}

pub data CableCells {
  method: Name,
  size_mm2: Positive,
  capacity_a: Positive?,
  mv_per_a_m: Positive?,
}

pub data BreakerCells { breaker: Name, rating_a: Positive }
pub data PairCells { upstream: Name, downstream: Name }

CableCells is csv.Csv
BreakerCells is csv.Csv
PairCells is csv.Csv

pub spec fn lists_cable(rows: [Row<CableCells>], method: Str, cable: Cable) -> Bool {
  any row in rows {
    row.line == cable.line and is_row_for(row.cells, method, cable)
  }
}

spec fn is_row_for(cells: CableCells, method: Str, cable: Cable) -> Bool {
  cells.method == method
    and cells.size_mm2 == cable.size
    and cells.capacity_a == cable.capacity
    and cells.mv_per_a_m == cable.mv_per_amp_metre
}

// A method has a cable exactly if a row gives it all three of that cable's figures.
pub spec fn has_cables_of(cables: Map<Text, List<Cable>>, rows: [Row<CableCells>]) -> Bool {
  every method: Text {
    every cable: Cable {
      (cables.get(method) is some(sizes) and sizes.has(cable)) == lists_cable(rows, method, cable)
    }
  }
}

pub spec fn lists_blank(rows: [Row<CableCells>], method: Str, size: Positive) -> Bool {
  any row in rows {
    row.cells.method == method
      and row.cells.size_mm2 == size
      and (row.cells.capacity_a is none or row.cells.mv_per_a_m is none)
  }
}

pub spec fn has_blank(blanks: Map<Text, List<Blank>>, method: Str, size: Positive) -> Bool {
  blanks.get(method) is some(found) and any blank in found { blank.size == size }
}

pub spec fn has_blanks_of(blanks: Map<Text, List<Blank>>, rows: [Row<CableCells>]) -> Bool {
  every method: Text {
    every size: Positive {
      has_blank(blanks, method, size) == lists_blank(rows, method, size)
    }
  }
}

pub spec fn lists_breaker(rows: [Row<BreakerCells>], name: Str, rating: Number) -> Bool {
  any row in rows { row.cells.breaker == name and row.cells.rating_a == rating }
}

pub spec fn lists_pair(rows: [Row<PairCells>], upstream: Str, downstream: Str) -> Bool {
  any row in rows {
    row.cells.upstream == upstream and row.cells.downstream == downstream
  }
}

spec fn has_breaker(breakers: [Breaker], name: Str, rating: Number) -> Bool {
  any breaker in breakers { breaker.name == name and breaker.rating == rating }
}

// No breaker was made up, changed or lost.
pub spec fn has_breakers_of(breakers: [Breaker], rows: [Row<BreakerCells>]) -> Bool {
  (every breaker in breakers { lists_breaker(rows, breaker.name, breaker.rating) })
    and every row in rows { has_breaker(breakers, row.cells.breaker, row.cells.rating_a) }
}

pub spec fn has_distinct_names(breakers: [Breaker]) -> Bool {
  every one in 0..breakers.size {
    every other in 0..breakers.size {
      if one != other { breakers[one].name != breakers[other].name }
    }
  }
}

// One breaker may be above another exactly if a row names the two, that way round.
pub spec fn has_pairs_of(breakers: [Breaker], rows: [Row<PairCells>]) -> Bool {
  every above in 0..breakers.size {
    every below in 0..breakers.size {
      breakers[above].downstream.has(below)
        == lists_pair(rows, breakers[above].name, breakers[below].name)
    }
  }
}

// No row of factors is for a method that neither a row of cables nor a run has.
pub spec fn has_only_known_methods(tables: Tables, runs: [Run]) -> Bool {
  (every band in tables.temperature { is_known(tables, runs, band.method) })
    and every band in tables.grouping { is_known(tables, runs, band.method) }
}

spec fn is_known(tables: Tables, runs: [Run], method: Str) -> Bool {
  method == "*"
    or (tables.cables.get(method) is some(sizes) and not sizes.is_empty())
    or (tables.blanks.get(method) is some(blanks) and not blanks.is_empty())
    or any run in runs { run.method == method }
}

pub fn read(sheets: Sheets, runs: [Run]) -> Tables {
  claim if succeeds {
    has_cables_of(result.cables, sheets.cables.rows<CableCells>())
      and has_blanks_of(result.blanks, sheets.cables.rows<CableCells>())
  }

  claim if succeeds {
    factors.has_heat_bands_of(
      result.temperature,
      sheets.temperature.rows<factors.TemperatureCells>(),
    )
      and factors.has_grouping_bands_of(
        result.grouping,
        sheets.grouping.rows<factors.GroupingCells>(),
      )
  }

  claim if succeeds {
    has_breakers_of(result.breakers, sheets.breakers.rows<BreakerCells>())
      and has_distinct_names(result.breakers)
      and has_pairs_of(result.breakers, sheets.coordination.rows<PairCells>())
  }

  claim if succeeds { has_only_known_methods(result, runs) }

  (cables, blanks) = read_cables(sheets.cables)
  methods = Set.of(cables.keys() + blanks.keys() + runs.map(run => copy run.method))
  temperature = factors.read_temperature(sheets.temperature, methods)
  grouping = factors.read_grouping(sheets.grouping, methods)
  var breakers = read_breakers(sheets.breakers)
  add_pairs(edit breakers, sheets.coordination)
  Tables { cables, blanks, temperature, grouping, breakers }
}

fn read_cables(file: Sheet) -> (Map<Text, List<Cable>>, Map<Text, List<Blank>>) {
  claim if succeeds { has_cables_of(result.0, file.rows<CableCells>()) }
  claim if succeeds { has_blanks_of(result.1, file.rows<CableCells>()) }
  claim if succeeds {
    every _, sizes in result.0 { not sizes.is_empty() }
  }

  claim if succeeds {
    every _, found in result.1 { not found.is_empty() }
  }

  rows = file.rows<CableCells>()
  var cables = Map<Text, List<Cable>>(), blanks = Map<Text, List<Blank>>()
  var lines = Map<(Text, Number), Int>()
  for at, row in rows {
    invariant has_cables_of(cables, rows[..at])

    method = row.cells.method
    size = row.cells.size_mm2
    first = lines.get_or_insert((method, size), row.line)
    if first != row.line {
      fail file.mistake(
        row.line,
        "{units.number_text(size)} mm² by method {method} is already on line {first}",
      )
    }

    if (row.cells.capacity_a, row.cells.mv_per_a_m) is (some(capacity), some(mv_per_amp_metre)) {
      cable = Cable { size, capacity, mv_per_amp_metre, line: row.line }
      cables.get_or_insert(method, []).push(cable)
    } else {
      column = if row.cells.capacity_a is none { "capacity_a" } else { "mv_per_a_m" }
      blanks.get_or_insert(method, []).push(Blank { size, column })
    }
  }

  for _, edit sizes in cables {
    invariant has_cables_of(cables, rows)

    sizes.sort_by(cable => cable.size)
  }

  (cables, blanks)
}

fn read_breakers(file: Sheet) -> List<Breaker> {
  claim if succeeds { has_breakers_of(result, file.rows<BreakerCells>()) }
  claim if succeeds { has_distinct_names(result) }
  claim if succeeds {
    every breaker in result { breaker.downstream.is_empty() }
  }

  rows = file.rows<BreakerCells>()
  var breakers = List<Breaker>(), lines = Map<Text, Int>()
  for at, row in rows {
    invariant breakers.size == at and has_distinct_names(breakers)
    invariant every done, breaker in breakers {
      breaker.name == rows[done].cells.breaker
        and breaker.rating == rows[done].cells.rating_a
        and lines.has(breaker.name)
        and breaker.downstream.is_empty()
    }

    name = row.cells.breaker
    if lines.get(name) is some(first) {
      fail file.mistake(row.line, "breaker {name} is already on line {first}")
    }

    lines[name] = row.line
    breakers.push(Breaker { name, rating: row.cells.rating_a, downstream: Set() })
  }

  prove every breaker in breakers { lists_breaker(rows, breaker.name, breaker.rating) }
  breakers.sort_by(breaker => breaker.rating)
  breakers
}

fn add_pairs(edit breakers: List<Breaker>, file: Sheet) {
  proved require every breaker in breakers { breaker.downstream.is_empty() }
  proved require has_distinct_names(breakers)
  claim differ_only_in_pairs(breakers, old breakers)
  claim if succeeds { has_pairs_of(breakers, file.rows<PairCells>()) }
  claim if succeeds { has_upright_pairs(breakers) }

  var positions = Map<Text, Size>()
  for at, breaker in breakers {
    invariant every name, position in positions {
      position < at and breakers[position].name == name
    }

    positions[breaker.name] = at
  }

  rows = file.rows<PairCells>()
  for at, row in rows {
    invariant has_pairs_of(breakers, rows[..at])

    upstream = positions.get(row.cells.upstream)
      else fail file.mistake(row.line, "there's no breaker called {row.cells.upstream}")
    downstream = positions.get(row.cells.downstream)
      else fail file.mistake(row.line, "there's no breaker called {row.cells.downstream}")
    if breakers[downstream].rating > breakers[upstream].rating {
      fail file.mistake(
        row.line,
        "downstream breaker {breakers[downstream].label()} is rated higher than "
          + "upstream breaker {breakers[upstream].label()}",
      )
    }

    breakers[upstream].downstream.add(downstream)
  }
}

fn Breaker.label(self) -> Text { "{@name} ({units.number_text(@rating)} A)" }

spec fn differ_only_in_pairs(these: [Breaker], those: [Breaker]) -> Bool {
  these.size == those.size and every at in 0..these.size {
    these[at].name == those[at].name and these[at].rating == those[at].rating
  }
}

pub fn Tables.cables_for(self, method: Str) -> [Cable] {
  if @cables.get(method) is some(cables) { cables } else { [] }
}

// The first row with a blank whose size the run could otherwise have.
pub fn Tables.blank_for(self, run: Run) -> read Blank? {
  blanks = try @blanks.get(run.method)
  blanks.first_where(blank => run.restrictions.allows_size(blank.size))
}

// A size is in the table even if its row has a blank.
pub fn Tables.has_size_below(self, method: Str, size: Positive) -> Bool {
  @cables_for(method).any(cable => cable.size < size)
    or (@blanks.get(method) is some(blanks) and blanks.any(blank => blank.size < size))
}
