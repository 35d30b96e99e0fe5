// The user's five tables.
import csv
import ./factors { Band }
import ./sheet { Name, Sheet }
import ./units { Number, Positive }

// One conductor size, as installed by one method.
pub data Cable { size: Positive, capacity: Positive, mv_per_amp_metre: Positive }

// A cell that was left empty in the table of cables.
pub data Blank { size: Positive, column: Text }

pub data Breaker {
  name: Name,
  rating: Positive,
  downstream: Set<Size>,  // The positions of the breakers that coordinate below this one.
}

pub data Tables {
  cables: Map<Text, List<Cable>>,  // By method, smallest first.
  blanks: Map<Text, Blank>,        // By method, the first one only.
  temperature: List<Band<Number>>,
  grouping: List<Band<Int>>,
  breakers: List<Breaker>,  // Lowest rating first, and then in the file's order.
}

pub data Sheets {
  cables: Sheet,
  temperature: Sheet,
  grouping: Sheet,
  breakers: Sheet,
  coordination: Sheet,
}

data CableCells { method: Name, size_mm2: Positive, capacity_a: Positive?, mv_per_a_m: Positive? }
data BreakerCells { breaker: Name, rating_a: Positive }
data PairCells { upstream: Name, downstream: Name }

CableCells is csv.Csv
BreakerCells is csv.Csv
PairCells is csv.Csv

pub fn read(sheets: Sheets) -> Tables {
  (cables, blanks) = read_cables(sheets.cables)
  temperature = factors.read_temperature(sheets.temperature)
  grouping = factors.read_grouping(sheets.grouping)
  var breakers = read_breakers(sheets.breakers)
  add_pairs(edit breakers, sheets.coordination)
  Tables { cables, blanks, temperature, grouping, breakers }
}

fn read_cables(file: Sheet) -> (Map<Text, List<Cable>>, Map<Text, Blank>) {
  var cables = Map<Text, List<Cable>>(), blanks = Map<Text, Blank>()
  var lines = Map<(Text, Number), Int>()
  for row in file.rows<CableCells>() {
    method = row.cells.method
    size = row.cells.size_mm2
    first = lines.get_or_insert((method, size), row.line)
    if first != row.line {
      fail file.mistake(
        row.line,
        "{units.number_text(size)} mm² by method {method} is already on line {first}",
      )
    }

    if (row.cells.capacity_a, row.cells.mv_per_a_m) is (some(capacity), some(mv_per_amp_metre)) {
      cables.get_or_insert(method, []).push(Cable { size, capacity, mv_per_amp_metre })
    } else if not blanks.has(method) {
      column = if row.cells.capacity_a is none { "capacity_a" } else { "mv_per_a_m" }
      blanks[method] = Blank { size, column }
    }
  }

  for _, edit sizes in cables { sizes.sort_by(cable => cable.size) }

  (cables, blanks)
}

fn read_breakers(file: Sheet) -> List<Breaker> {
  var breakers = List<Breaker>(), lines = Map<Text, Int>()
  for row in file.rows<BreakerCells>() {
    name = row.cells.breaker
    first = lines.get_or_insert(name, row.line)
    if first != row.line {
      fail file.mistake(row.line, "breaker {name} is already on line {first}")
    }

    breakers.push(Breaker { name, rating: row.cells.rating_a, downstream: Set() })
  }

  breakers.sort_by(breaker => breaker.rating)
  breakers
}

fn add_pairs(edit breakers: List<Breaker>, file: Sheet) {
  var positions = Map<Text, Size>()
  for at, breaker in breakers { positions[breaker.name] = at }

  for row in file.rows<PairCells>() {
    upstream = positions.get(row.cells.upstream)
      else fail file.mistake(row.line, "there's no breaker called {row.cells.upstream}")
    downstream = positions.get(row.cells.downstream)
      else fail file.mistake(row.line, "there's no breaker called {row.cells.downstream}")
    breakers[upstream].downstream.add(downstream)
  }
}

pub fn Tables.cables_for(self, method: Str) -> [Cable] {
  if @cables.get(method) is some(cables) { cables } else { [] }
}
