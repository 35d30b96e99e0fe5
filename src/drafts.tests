// Drafts the files of small random buildings, for the model to judge. Every quantity is held in
// ten-thousandths, so that the model needs nothing but whole numbers.
import random { Rng }
import ./limit
import ./samples { TableRows, restricted_sheet, runs_sheet }
import ./schedule { Job }
import ./sheet { Sheet }
import ./units { Number, Positive }
import ./wiring

pub const one = 10_000
const cable_sizes = [15_000, 25_000, 4 * one, 10 * one]

pub data CableRow { method: Text, size: Int, capacity: Int?, millivolts: Int? }
pub data FactorRow { method: Text, low: Int, high: Int, factor: Int? }
pub data BreakerRow { name: Text, rating: Int }

pub data RunRow {
  name: Text,
  fed_from: Text,
  length: Int,
  load: Int,
  method: Text,
  ambient: Int,
  bundled_with: Int,
  fixed_size: Int? = none,
  min_size: Int? = none,
  max_size: Int? = none,
  allowed_breakers: List<Text> = [],
  is_load_blank: Bool = false,  // If so, the file leaves `load` for the program to work out.
}

// Each list is in its file's order, which is a random one.
pub data Draft {
  cables: List<CableRow>,
  temperature: List<FactorRow>,
  grouping: List<FactorRow>,
  breakers: List<BreakerRow>,
  pairs: List<(Text, Text)>,
  runs: List<RunRow>,
  limit: Int,  // In percent if there's a voltage, and otherwise in volts.
  voltage: Int?,
  has_optional_columns: Bool = false,
}

// Whole numbers often land exactly on a limit, and fractions need rounding when they're printed.
// In a draft that has gaps, a cell may be blank, and a run may be outside the tables.
type Dice { rng: Rng, has_fractions: Bool, has_gaps: Bool }

fn Dice.below(edit self, count: Int) -> Int { @rng.below(count) }

fn Dice.one_of<T: Copy>(edit self, choices: [T]) -> T { choices[@below(choices.size)] }

fn Dice.quantity(edit self, low: Int, high: Int) -> Int {
  @rng.between(low, high) * one + if @has_fractions { @below(one) } else { 0 }
}

fn Dice.is_gap(edit self) -> Bool { @has_gaps and @below(16) == 0 }

fn Dice.or_blank(edit self, cell: Int) -> Int? {
  if @is_gap() { none } else { cell }
}

fn Dice.shuffled<T: Owned>(edit self, take rows: List<T>) -> List<T> {
  @rng.shuffle(edit rows)
  rows
}

pub fn Draft.new(seed: Int) -> Draft {
  var rng = random.new(seed)
  has_fractions = rng.below(2) == 0
  has_gaps = rng.below(5) == 0
  var dice = Dice { rng, has_fractions, has_gaps }
  breakers = dice.breakers()
  millivolts = 1 + dice.below(300)
  voltage: Int? = if dice.below(2) == 0 { dice.quantity(10, 10) } else { none }
  Draft {
    cables: dice.cables(),
    temperature: dice.factors([-10 * one, 5000, 30 * one, 45 * one], [one, one, 12_000, 7500]),
    grouping: dice.factors([0, 1, 3, 6], [one, one, 8000, 5000]),
    pairs: dice.pairs(breakers),
    breakers,
    runs: dice.runs(),
    limit: millivolts * if voltage is none { 10 } else { 100 },
    voltage,
  }
}

// A building in which the choice of breakers is hard: few pairs coordinate, feeders can take any
// breaker, and a cable that carries a higher breaker drops more.
pub fn Draft.for_coordination(seed: Int) -> Draft {
  var draft = Draft(seed)
  var dice = Dice { rng: random.stream(seed, 1), has_fractions: false, has_gaps: false }
  for edit cable in draft.cables {
    amps = dice.quantity(2, if cable.method == "B" { 7 } else { 16 })
    cable = CableRow { ..cable, capacity: amps, millivolts: amps }
  }

  // The two highest breakers take turns down the list, so each is better for some branches.
  by_rating = draft.breakers.sorted_by(breaker => -breaker.rating)
  first = dice.below(2)
  draft.pairs =
    List.filled_by(by_rating.size, at => upright_pair(by_rating[(first + at) % 2], by_rating[at]))
  for at in 0..dice.below(3) {
    draft.pairs.push(upright_pair(draft.breakers[at], dice.one_of(draft.breakers)))
  }

  for edit row in draft.temperature { row.factor = one }
  for edit row in draft.grouping { row.factor = one }
  for edit run in draft.runs {
    if run.name != "r0" and dice.below(4) > 0 { run.fed_from = "r0" }
    if run.name == "r0" { run.method = "C" }
    run.load = if run.name == "r0" { one } else { dice.quantity(1, 6) }
  }

  draft
}

fn upright_pair(first: BreakerRow, second: BreakerRow) -> (Text, Text) {
  if first.rating < second.rating { (second.name, first.name) } else { (first.name, second.name) }
}

// The same building, with some of its runs restricted, and sometimes one more blank cell.
pub fn Draft.restricted(self, seed: Int) -> Draft {
  var draft = Draft { ..self, has_optional_columns: true }
  var dice = Dice { rng: random.stream(seed, 3), has_fractions: false, has_gaps: false }
  for edit run in draft.runs {
    if dice.below(3) == 0 { dice.restrict_size(edit run) }
    if dice.below(4) == 0 { run.allowed_breakers = dice.breaker_names(draft.breakers) }
  }

  if dice.below(8) == 0 { draft.cables[0].capacity = none }
  draft
}

// Fills any of the three cells, without contradicting itself.
fn Dice.restrict_size(edit self, edit run: RunRow) {
  sizes = List.filled_by(3, _ => @one_of(cable_sizes) + @one_of([0, 0, 0, 0, 0, 0, -1, 1])).sorted()
  if @below(2) == 0 { run.min_size = sizes[0] }
  if @below(3) == 0 { run.fixed_size = sizes[1] }
  if @below(2) == 0 { run.max_size = sizes[2] }
}

// A name may be repeated, or be one that the table lacks.
fn Dice.breaker_names(edit self, breakers: [BreakerRow]) -> List<Text> {
  List.filled_by(1 + @below(5), _ => {
    if @below(40) == 0 { @one_of<Text>(["k", "Z"]) } else { @one_of(breakers).name }
  })
}

// The same building, with most feeders' loads left blank. Loads are halved, so that sums often fit.
pub fn Draft.with_blank_loads(self, seed: Int) -> Draft {
  var runs = @runs, rng = random.stream(seed, 4)
  for edit run in runs {
    run.load /= 2
    run.is_load_blank = @runs.any(other => other.fed_from == run.name) and rng.below(4) > 0
  }

  Draft { ..self, runs: runs.map(run => RunRow { ..run, load: load_of(runs, run) }) }
}

fn load_of(runs: [RunRow], run: RunRow) -> Int {
  if not run.is_load_blank { return run.load }
  runs.filter(other => other.fed_from == run.name).sum(branch => load_of(runs, branch))
}

pub fn Draft.with_loads_written(self) -> Draft {
  Draft { ..self, runs: @runs.map(run => RunRow { ..run, is_load_blank: false }) }
}

// A building whose tables may be refused, for an unknown method or an upside-down pair in any row.
pub fn Draft.for_table_mistakes(seed: Int) -> Draft {
  var draft = Draft(seed)
  var dice = Dice { rng: random.stream(seed, 2), has_fractions: false, has_gaps: false }
  dice.add_stray_factors(edit draft.temperature)
  dice.add_stray_factors(edit draft.grouping)
  for edit pair in draft.pairs {
    if dice.below(5) == 0 { pair = (pair.1, pair.0) }
  }

  if dice.below(2) == 0 { draft.runs[0].method = "c" }
  if dice.below(2) == 0 {
    draft.cables.push(CableRow {
      method: "D",
      size: one,
      capacity: dice.one_of<Int?>([none, one]),
      millivolts: dice.one_of<Int?>([none, one]),
    })
  }

  draft
}

// A building whose tables have more rows, which no run uses and which are often out of order.
// They have so few figures that ties, blanks, and ranges that touch or overlap are common.
pub fn Draft.for_table_slips(seed: Int) -> Draft {
  var draft = Draft(seed)
  var dice = Dice { rng: random.stream(seed, 5), has_fractions: false, has_gaps: true }
  for method in ["A", "D", "*"] {
    for size in cable_sizes {
      capacity = dice.or_blank(one + dice.below(3))
      millivolts = dice.or_blank(one + dice.below(3))
      draft.cables.push(CableRow { method, size, capacity, millivolts })
    }
  }

  Draft {
    ..draft,
    cables: dice.shuffled(draft.cables),
    temperature: dice.shuffled(draft.temperature + dice.factors_from(-50 * one)),
    grouping: dice.shuffled(draft.grouping + dice.factors_from(10)),
  }
}

fn Dice.factors_from(edit self, start: Int) -> List<FactorRow> {
  List.filled_by(@below(10), _ => {
    low = start + @below(5)
    FactorRow {
      method: @one_of<Text>(["*", "A", "D"]),
      low,
      high: low + @below(3),
      factor: @or_blank(one - @below(3)),
    }
  })
}

// Only a run can have method c, and only a cable can have method D.
fn Dice.add_stray_factors(edit self, edit rows: List<FactorRow>) {
  for _ in 0..@below(3) {
    low = @one_of([0, 99 * one])
    row = FactorRow {
      method: @one_of<Text>(["*", "B", "c", "D", "b", "**"]),
      low,
      high: low + 1,
      factor: @one_of<Int?>([none, one]),
    }

    rows.insert(@below(rows.size + 1), row)
  }
}

// In half of the tables a larger size is always better, and in half it needn't be.
fn Dice.cables(edit self) -> List<CableRow> {
  is_regular = @below(2) == 0
  var rows = List<CableRow>()
  for method in ["B", "C"] {
    for at, size in cable_sizes {
      (capacity, millivolts) = if is_regular {
        (@quantity(4 + 6 * at, 9 + 6 * at), @quantity(10 - 3 * at, 12 - 3 * at))
      } else {
        (@quantity(1, 30), @quantity(1, 12))
      }

      if method == "B" and @below(8) == 0 and at > 0 { continue }
      rows.push(CableRow {
        method,
        size,
        capacity: @or_blank(capacity),
        millivolts: @or_blank(millivolts),
      })
    }
  }

  @shuffled(rows)
}

// Each range starts at one of `starts`, and has a row for all methods or a row for each.
fn Dice.factors(edit self, starts: [Int], factors: [Int]) -> List<FactorRow> {
  var rows = List<FactorRow>()
  for at in 1..starts.size {
    methods: List<Text> = if @below(2) == 0 { ["*"] } else { ["B", "C"] }
    for method in methods {
      factor = @one_of(factors) - if @has_fractions and @below(2) == 0 { @below(500) } else { 0 }
      row = FactorRow {
        method,
        low: starts[at - 1],
        high: starts[at] - 1,
        factor: @or_blank(factor),
      }

      if not @is_gap() { rows.push(row) }

      // A row that overlaps this one may agree with it, differ from it or be blank.
      if @is_gap() {
        rows.push(FactorRow { ..row, method: "C", factor: @one_of(factors) })
      }

      if @is_gap() {
        rows.push(FactorRow { ..row, method: @one_of<Text>(["*", "B", "C"]), factor: none })
      }
    }
  }

  @shuffled(rows)
}

// A breaker's name and its row say nothing about its rating.
fn Dice.breakers(edit self) -> List<BreakerRow> {
  names = @shuffled<Text>(["K", "L", "M", "N"])
  var rows = List<BreakerRow>()
  for at, name in names {
    rows.push(BreakerRow { name, rating: @quantity(2 + 2 * at, 5 + 2 * at) })
  }

  @shuffled(rows)
}

fn Dice.pairs(edit self, breakers: [BreakerRow]) -> List<(Text, Text)> {
  var pairs = List<(Text, Text)>()
  for upstream in breakers {
    for downstream in breakers {
      if downstream.rating > upstream.rating { continue }
      if @below(5) < 3 { pairs.push((upstream.name, downstream.name)) }
    }
  }

  @shuffled(pairs)
}

fn Dice.runs(edit self) -> List<RunRow> {
  ambients = [-10 * one, 4999, 5000, 20 * one, 30 * one - 1, 30 * one, 45 * one - 1]
  var rows = List<RunRow>()
  for at in 0..1 + @below(5) {
    rows.push(RunRow {
      name: "r{at}",
      fed_from: if at == 0 or @below(8) == 0 { "supply" } else { "r{@below(at)}" },
      length: @quantity(0, 5),
      load: if @is_gap() { @quantity(8, 12) } else { @quantity(0, 8) },
      method: if @is_gap() { "c" } else { @one_of<Text>(["B", "C"]) },
      ambient: if @is_gap() { @one_of([-10 * one - 1, 45 * one]) } else { @one_of(ambients) },
      bundled_with: if @is_gap() { 6 } else { @below(6) },
    })
  }

  @shuffled(rows)
}

// Writes a quantity as a person would.
pub fn written(cell: Int?) -> Text {
  quantity = cell else return ""
  sign = if quantity < 0 { "-" } else { "" }
  "{sign}{quantity.abs() / one}.{(quantity.abs() % one).zero_pad(4)}".without_trailing_zeros()
}

fn file_of<T: Any>(rows: [T], cells: fn(T) -> Text) -> Text { rows.map(cells).join("\n") }

pub fn Draft.table_rows(self) -> TableRows {
  TableRows {
    cables: file_of(@cables, row => {
      "{row.method},{written(row.size)},{written(row.capacity)},{written(row.millivolts)}"
    }),
    temperature: file_of(@temperature, row => {
      "{row.method},{written(row.low)},{written(row.high)},{written(row.factor)}"
    }),
    grouping: file_of(@grouping, row => "{row.method},{row.low},{row.high},{written(row.factor)}"),
    breakers: file_of(@breakers, row => "{row.name},{written(row.rating)}"),
    coordination: file_of(@pairs, ((upstream, downstream)) => "{upstream},{downstream}"),
  }
}

pub fn Draft.runs_file(self) -> Sheet {
  if not @has_optional_columns {
    return runs_sheet([file_of(@runs, row => row.usual_cells())])
  }

  restricted_sheet([file_of(@runs, row => "{row.usual_cells()},{row.optional_cells()}")])
}

fn RunRow.usual_cells(self) -> Text {
  load = if @is_load_blank { "" } else { written(@load) }
  "{@name},{@fed_from},{written(@length)},{load},{@method},{written(@ambient)},{@bundled_with}"
}

fn RunRow.optional_cells(self) -> Text {
  "{written(@fixed_size)},{written(@min_size)},{written(@max_size)},{@allowed_breakers.join("; ")}"
}

pub fn Draft.limit_option(self) -> Text {
  written(@limit) + if @voltage is none { "V" } else { "%" }
}

// Reads the files with the program's own code.
pub fn Draft.job(self) -> Job {
  voltage = @voltage.map(volts => Positive(Number.units(volts)))
  building = wiring.read(@runs_file())
  Job {
    wiring: building,
    tables: @table_rows().read(building.runs),
    max_drop: limit.read(@limit_option(), voltage),
  }
}
