// A model that tries every cable and every breaker on every run of a small building. It follows
// SPEC.md, README.md and NOTES.md in whole numbers, and starts from the rows of a draft.
//
// It mustn't call the program's readers or rules, so it imports only the types that its answers are
// given in. The tests that compare the two are in comparison.tests.
import ./drafts { BreakerRow, CableRow, Draft, FactorRow, RunRow, one, written }
import ./problems { Cause, Gap, Problem }
import ./sheet { Mistake }
import ./tables { Blank }
import ./units { Number, Positive }

pub data Wire { size: Int, capacity: Int, millivolts: Int }

// A run, with what the tables give it. `cables` has all the rows of its method. Its wires are those
// that it allows, in order of size.
pub data Leg {
  row: RunRow,
  feeder: Int?,
  cables: List<CableRow>,
  wires: List<Wire>,
  heat: Int,
  grouping: Int,
}

// Positions in a leg's wires, and in breakers.csv.
pub data Pick { wire: Int, breaker: Int }

// The legs are in the schedule's order. A drop is in steps of 10^-12 mV.
pub data World {
  legs: List<Leg>,
  breakers: List<BreakerRow>,
  pairs: List<(Text, Text)>,
  max_drop: Int,
}

// The runs mustn't lack anything.
pub fn World.new(draft: Draft) -> World {
  runs = runs_below(draft, "supply")
  legs = runs.map(row => Leg {
    ..leg_for(draft, row),
    feeder: runs.find_where(other => other.name == row.fed_from),
  })

  volts = draft.limit * one * one * 1000
  max_drop = if draft.voltage is some(voltage) { volts / 100 / one * voltage } else { volts }
  World { legs, breakers: draft.breakers, pairs: draft.pairs, max_drop }
}

fn runs_below(draft: Draft, name: Str) -> List<RunRow> {
  draft.runs
    .filter(run => run.fed_from == name)
    .flat_map(run => [run] + runs_below(draft, run.name))
}

fn may_have_size(run: RunRow, size: Int) -> Bool {
  if run.fixed_size is some(fixed) { return size == fixed }
  (run.min_size else 0) <= size <= (run.max_size else Int.max_value())
}

// Leaves out the rows that have a blank.
fn wires_in(rows: [CableRow]) -> List<Wire> {
  rows.filter_map(cable => {
    some(Wire { size: cable.size, capacity: try cable.capacity, millivolts: try cable.millivolts })
  })
}

fn leg_for(draft: Draft, row: RunRow) -> Leg {
  rows = draft.cables.filter(cable => cable.method == row.method)
  wires = wires_in(rows).filter(wire => may_have_size(row, wire.size))
  Leg {
    row,
    feeder: none,
    cables: rows,
    wires: wires.sorted_by(wire => wire.size),
    heat: factors_for(draft.temperature, row.method, row.ambient)[0] else panic("it's blank"),
    grouping: factors_for(draft.grouping, row.method, row.bundled_with)[0] else panic("it's blank"),
  }
}

fn factors_for(rows: [FactorRow], method: Str, value: Int) -> List<Int?> {
  rows
    .filter(row => (row.method == method or row.method == "*") and row.low <= value <= row.high)
    .map(row => row.factor)
}

fn gap_among(factors: [Int?]) -> Gap? {
  if factors.is_empty() or factors.any(factor => factor is none) { return :missing }
  if factors.any(factor => factor != factors[0]) { :conflicting } else { none }
}

fn may_have_breaker(run: RunRow, breaker: BreakerRow) -> Bool {
  run.allowed_breakers.is_empty() or run.allowed_breakers.has(breaker.name)
}

fn lowest_rating(breakers: [BreakerRow], run: RunRow) -> Int? {
  breakers
    .filter(breaker => may_have_breaker(run, breaker) and breaker.rating >= run.load)
    .map(breaker => breaker.rating)
    .min()
}

// The first mistake in the tables. A file's first row is on line 2.
pub fn mistake_in(draft: Draft) -> Mistake? {
  unknown_method(draft, "temperature.csv", draft.temperature)
    else unknown_method(draft, "grouping.csv", draft.grouping)
    else upside_down_pair(draft)
}

fn unknown_method(draft: Draft, file: Str, rows: [FactorRow]) -> Mistake? {
  named = draft.cables.map(cable => cable.method) + draft.runs.map(run => run.method)
  at = try rows.find_where(row => row.method != "*" and not named.has(row.method))
  message = "there's no method called {rows[at].method} in cables.csv or the runs file"
  Mistake { file, line: at + 2, message }
}

fn upside_down_pair(draft: Draft) -> Mistake? {
  ratings = Map.of(draft.breakers, breaker => (breaker.name, breaker.rating))
  at = try draft.pairs.find_where(pair => ratings[pair.0] < ratings[pair.1])
  (above, below) = draft.pairs[at]
  message = "downstream breaker {below} ({written(ratings[below])} A) is rated higher than "
    + "upstream breaker {above} ({written(ratings[above])} A)"
  Mistake { file: "coordination.csv", line: at + 2, message }
}

// The files mustn't have a mistake.
pub fn warnings_in(draft: Draft) -> List<Text> {
  cable_warnings(draft.cables)
    + factor_warnings("temperature.csv", draft.temperature)
    + factor_warnings("grouping.csv", draft.grouping)
    + runs_below(draft, "supply").filter_map(run => load_warning(draft, run))
}

fn cable_warnings(rows: [CableRow]) -> List<Text> {
  var warnings = List<Text>()
  for at, row in rows {
    wire = wires_in([row]).first() else continue
    larger = rows.filter(other => other.method == row.method and other.size > row.size)
    next = wires_in(larger).min_by(other => other.size) else continue
    next_at = rows.find_where(other => other.method == row.method and other.size == next.size)
      else panic("it's from a row")
    start = "cables.csv, line {at + 2}"
    end = "that of the next larger size, on line {next_at + 2}"
    if wire.capacity > next.capacity { warnings.push("{start}: capacity_a is above {end}") }
    if wire.millivolts < next.millivolts { warnings.push("{start}: mv_per_a_m is below {end}") }
  }

  warnings
}

fn factor_warnings(file: Str, rows: [FactorRow]) -> List<Text> {
  var warnings = List<Text>()
  for at, row in rows {
    factor = row.factor else continue
    first = rows.find_where(other => {
      named = Set.of([row.method, other.method].filter(method => method != "*"))
      named.size <= 1 and other.high < row.low and other.factor is some(lower) and lower < factor
    }) else continue

    warnings.push(
      "{file}, line {at + 2}: factor is above that of a lower range, on line {first + 2}"
    )
  }

  warnings
}

fn load_warning(draft: Draft, feeder: RunRow) -> Text? {
  heavier = draft.runs.filter(run => run.fed_from == feeder.name and run.load > feeder.load)
  branch = try heavier.max_by(run => run.load)
  "run {feeder.name} has a load of {written(feeder.load)} A, "
    + "but its branch {branch.name} alone draws {written(branch.load)} A"
}

fn size_cells(run: RunRow) -> List<(Text, Positive)> {
  cells: List<(Text, Int?)> = if run.fixed_size is none {
    [("min_size_mm2", run.min_size), ("max_size_mm2", run.max_size)]
  } else {
    [("fixed_size_mm2", run.fixed_size)]
  }

  cells.filter_map(((column, size)) => some((column, Positive(Number.units(try size)))))
}

fn breaker_lacks(breakers: [BreakerRow], run: RunRow) -> List<Cause> {
  known = Set.of(breakers.map(breaker => breaker.name))
  unknown = Set.of(run.allowed_breakers).difference(known).keys().sorted()
  load = Number.units(run.load)
  if not run.allowed_breakers.is_empty() and unknown.is_empty() {
    return if lowest_rating(breakers, run) is none { [:no_allowed_breaker(load)] } else { [] }
  }

  causes = unknown.map(name => Cause.unknown_breaker(name))
  if breakers.any(breaker => breaker.rating >= run.load) { return causes }
  causes + [:no_breaker(load)]
}

// The first round of problems: all that a run lacks on its own.
fn lacks(draft: Draft, run: RunRow) -> List<Cause> {
  var causes = List<Cause>()
  rows = draft.cables.filter(cable => cable.method == run.method)
  if rows.is_empty() { causes.push(:no_method(run.method)) }
  allowed = rows.filter(row => may_have_size(run, row.size))
  if allowed.first_where(row => row.capacity is none or row.millivolts is none) is some(row) {
    column = if row.capacity is none { "capacity_a" } else { "mv_per_a_m" }
    causes.push(:blank_cell(run.method, Blank { size: Number.units(row.size), column }))
  } else if not rows.is_empty() and allowed.is_empty() {
    causes.push(:no_allowed_size(run.method, size_cells(run)))
  }

  if gap_among(factors_for(draft.temperature, run.method, run.ambient)) is some(gap) {
    causes.push(:no_heat_factor(gap, run.method, Number.units(run.ambient)))
  }

  if gap_among(factors_for(draft.grouping, run.method, run.bundled_with)) is some(gap) {
    causes.push(:no_grouping_factor(gap, run.method, run.bundled_with))
  }

  causes += breaker_lacks(draft.breakers, run)
  if not causes.is_empty() { return causes }

  load = Number.units(run.load)
  rating = lowest_rating(draft.breakers, run) else panic("the run has a breaker")
  leg = leg_for(draft, run)
  best = leg.wires.map(wire => wire.capacity * leg.heat * leg.grouping).max() else panic("a wire")
  if best >= rating * one * one { return [] }
  if size_cells(run).is_empty() { return [:no_cable(load, Number.units(rating), best)] }

  enough = wires_in(rows)
    .filter(wire => wire.capacity * leg.heat * leg.grouping >= rating * one * one)
    .map(wire => Positive(Number.units(wire.size)))
  [:no_allowed_cable(load, Number.units(rating), best, enough.min())]
}

fn Leg.carries(self, wire: Int, amps: Int) -> Bool {
  amps * one * one <= @wires[wire].capacity * @heat * @grouping
}

fn World.drop_to(self, picks: [Pick], at: Int) -> Int {
  leg = @legs[at]
  own = leg.row.load * leg.row.length * leg.wires[picks[at].wire].millivolts
  if leg.feeder is some(feeder) { own + @drop_to(picks, feeder) } else { own }
}

fn World.allows(self, picks: [Pick], at: Int) -> Bool {
  leg = @legs[at]
  breaker = @breakers[picks[at].breaker]
  if not may_have_breaker(leg.row, breaker) { return false }
  if breaker.rating < leg.row.load or not leg.carries(picks[at].wire, breaker.rating) {
    return false
  }

  if leg.feeder is some(feeder) {
    above = @breakers[picks[feeder].breaker]
    if not @pairs.any(pair => pair.0 == above.name and pair.1 == breaker.name) { return false }
  }

  @drop_to(picks, at) <= @max_drop
}

pub fn World.allows_all(self, picks: [Pick]) -> Bool {
  List.filled_by(picks.size, at => @allows(picks, at)).all(is_allowed => is_allowed)
}

// Tries every way to finish `picks`, and returns the first that's allowed and that `wanted`
// accepts.
fn World.can_finish(self, edit picks: List<Pick>, wanted: fn([Pick]) -> Bool) -> Bool {
  if picks.size == @legs.size { return true }
  for wire in 0..@legs[picks.size].wires.size {
    for breaker in 0..@breakers.size {
      picks.push(Pick { wire, breaker })
      if @allows(picks, picks.size - 1) and wanted(picks) and @can_finish(edit picks, wanted) {
        return true
      }

      _ = picks.pop()
    }
  }

  false
}

fn World.has_schedule(self, wanted: fn([Pick]) -> Bool) -> Bool {
  var picks = List<Pick>()
  @can_finish(edit picks, wanted)
}

fn World.copper(self, picks: [Pick]) -> Int {
  List
    .filled_by(picks.size, at => @legs[at].wires[picks[at].wire].size * @legs[at].row.length)
    .sum()
}

pub fn World.pick(self, at: Int, size: Int, breaker: Str) -> Pick {
  Pick {
    wire: @legs[at].wires.find_where(wire => wire.size == size) else panic("no such size"),
    breaker: @breakers.find_where(row => row.name == breaker) else panic("no such breaker"),
  }
}

fn World.positions(self) -> List<Int> { List.filled_by(@legs.size, at => at) }

fn World.branches(self, at: Int) -> List<Int> {
  @positions().filter(other => @legs[other].feeder == at)
}

fn World.is_below(self, at: Int, top: Int) -> Bool {
  at == top or (@legs[at].feeder is some(feeder) and @is_below(feeder, top))
}

fn World.outlets(self, at: Int) -> List<Int> {
  @positions().filter(other => @is_below(other, at) and @branches(other).is_empty())
}

// Says whether a breaker that's rated lower, or the same and listed earlier, would do for a run,
// given the breakers above it. Every cable and every other breaker is free to change.
fn World.has_lower_breaker(self, picks: [Pick], at: Int) -> Bool {
  @has_schedule(other => {
    last = other.size - 1
    (tried, chosen) = (other[last].breaker, picks[last].breaker)
    if last == at {
      (@breakers[tried].rating, tried) < (@breakers[chosen].rating, chosen)
    } else {
      tried == chosen or not @is_below(at, last)
    }
  })
}

// The one thing that "Decided by" may say. Each case has its whole condition, from README.md, and
// exactly one has to hold.
fn World.decided_by(self, picks: [Pick], at: Int) -> Text {
  leg = @legs[at]
  if leg.row.fixed_size is not none { return "fixed size" }
  chosen = leg.wires[picks[at].wire].size
  next_smaller =
    leg.cables.map(row => row.size).filter(size => size < chosen).max() else return "smallest size"
  if leg.row.min_size is some(minimum) and next_smaller < minimum { return "minimum size" }

  var shrunk = copy picks
  shrunk[at].wire -= 1
  wire = shrunk[at].wire
  lowest = lowest_rating(@breakers, leg.row) else panic("the run has a breaker")
  rating = @breakers[picks[at].breaker].rating
  could_carry = leg.wires[wire].capacity * max(leg.heat, one) >= lowest * one
  is_too_small = not leg.carries(wire, lowest) and not could_carry
  is_derated = not leg.carries(wire, lowest) and could_carry

  worst = @outlets(at).min_by(outlet => -@drop_to(shrunk, outlet)) else panic("there's an outlet")

  cases: List<(Text, Bool)> = [
    ("load", is_too_small and not leg.carries(wire, leg.row.load)),
    ("breaker rating", is_too_small and leg.carries(wire, leg.row.load)),
    ("heat", is_derated and leg.heat < one and leg.grouping == one),
    ("grouping", is_derated and leg.heat >= one and leg.grouping < one),
    ("heat and grouping", is_derated and leg.heat < one and leg.grouping < one),
    ("coordination", leg.carries(wire, lowest) and not leg.carries(wire, rating)),
    (
      "voltage drop to {@legs[worst].row.name}",
      leg.carries(wire, rating) and @drop_to(shrunk, worst) > @max_drop,
    ),
  ]

  [(words, _)] = cases.filter(case => case.1) else panic("no constraint holds, or several do")
  words
}

// The row of CSV that a run has to have, once its cable and breaker are known.
fn World.printed_row(self, picks: [Pick], at: Int) -> Text {
  leg = @legs[at]
  wire = leg.wires[picks[at].wire]
  breaker = @breakers[picks[at].breaker]
  hundredths = (wire.capacity * leg.heat * leg.grouping).floor_div(100 * one * one)
  millivolts = @drop_to(picks, at).ceil_div(one * one * one)
  constraint = @decided_by(picks, at)
  has_note = lowest_rating(@breakers, leg.row) != breaker.rating and constraint != "coordination"
  "{leg.row.name},{leg.row.fed_from},{written(wire.size)},{breaker.name},"
    + "{written(leg.row.load)},{written(breaker.rating)},"
    + "{hundredths / 100}.{(hundredths % 100).zero_pad(2)},"
    + "{millivolts / 1000}.{(millivolts % 1000).zero_pad(3)},"
    + constraint
    + if has_note { " (breaker raised to coordinate)" } else { "" }
}

// Judges a schedule as it was printed with --csv.
fn World.check_schedule(self, printed: Str) {
  rows = printed.lines()[1..]
  expect rows.size == @legs.size
  picks = List.filled_by(rows.size, at => {
    cells = rows[at].split(',').list()
    size = @legs[at].wires.first_where(wire => written(wire.size) == cells[2])?.size
    @pick(at, size else panic("no such size"), cells[3])
  })

  expect @allows_all(picks)
  for at, row in rows {
    expect row == @printed_row(picks, at)
    expect not @has_lower_breaker(picks, at)
  }

  // No other cables under the same breakers use less copper.
  expect not @has_schedule(other => {
    other[other.size - 1].breaker == picks[other.size - 1].breaker
      and @copper(other) < @copper(picks)
  })
}

pub fn check_printed(draft: Draft, printed: Str) { World(draft).check_schedule(printed) }

fn own_problems(draft: Draft) -> List<Problem> {
  runs_below(draft, "supply").flat_map(run => {
    lacks(draft, run).map(cause => Problem { run: run.name, cause })
  })
}

// The building with just some of its runs, and no limit on voltage drop.
fn World.part(self, positions: [Int]) -> World {
  legs = positions.map(at => Leg {
    ..@legs[at].with_strongest_wire(),
    feeder: positions.find_where(other => @legs[at].feeder == other),
  })

  World { ..self, legs, max_drop: Int.max_value() }
}

// Where drop doesn't matter, no other wire can do better, and leaving them out saves time.
fn Leg.with_strongest_wire(self) -> Leg {
  Leg { ..self, wires: [@wires.max_by(wire => wire.capacity) else panic("there's a wire")] }
}

// The breakers that the first run has in any schedule, lowest first.
fn World.top_breakers(self) -> List<Text> {
  @breakers
    .sorted_by(breaker => breaker.rating)
    .map(breaker => breaker.name)
    .filter(name => @has_schedule(picks => @breakers[picks[0].breaker].name == name))
}

// A run and all that it feeds, without the branches that are reported themselves.
fn World.sound_part(self, at: Int) -> List<Int> {
  [at]
    + @branches(at).map(branch => @sound_part(branch)).filter(part => @coordinates(part)).join([])
}

fn World.coordinates(self, positions: [Int]) -> Bool { @part(positions).has_schedule(_ => true) }

// The second round: each feeder that can't coordinate with its branches.
fn World.coordination_problems(self) -> List<Problem> {
  var problems = List<Problem>()
  for at, leg in @legs {
    if @coordinates(@sound_part(at)) { continue }
    upstream = @part([at]).top_breakers()
    var causes = List<Cause>()
    for branch in @branches(at) {
      part = @sound_part(branch)
      if @coordinates(part) and not @coordinates([at] + part) {
        causes.push(:no_pair(upstream, @legs[branch].row.name, @part(part).top_breakers()))
      }
    }

    if causes.is_empty() { causes.push(:no_shared_breaker(upstream)) }
    for cause in causes { problems.push(Problem { run: leg.row.name, cause }) }
  }

  problems
}

// The lowest limit that the outlets at or below a run can meet together, in any schedule that keeps
// the other rules everywhere.
fn World.least_limit(self, at: Int) -> Int {
  var world = World { ..self, max_drop: Int.max_value() }
  for other, edit leg in world.legs {
    if @is_below(other, at) or @is_below(at, other) { continue }
    leg = leg.with_strongest_wire()
    leg.row.length = 0
  }

  loop {
    var picks = List<Pick>()
    if not world.can_finish(edit picks, _ => true) { return world.max_drop + 1 }
    worst = @outlets(at).map(outlet => @drop_to(picks, outlet)).max() else panic("an outlet")
    world.max_drop = worst - 1
  }
}

fn World.has_filled_cell(self) -> Bool {
  @legs.any(leg => not size_cells(leg.row).is_empty() or not leg.row.allowed_breakers.is_empty())
}

fn Leg.cost(self) -> Int {
  allowed = @wires.map(wire => wire.millivolts).min() else panic("a wire")
  best = wires_in(@cables).map(wire => wire.millivolts).min() else panic("a wire")
  @row.load * @row.length * (allowed - best)
}

// Along a path, the runs that are nearer to the supply come first.
fn World.costliest(self, outlet: Int) -> Text? {
  path = @positions().filter(at => @is_below(outlet, at) and @legs[at].cost() > 0)
  @legs[try path.min_by(at => (-@legs[at].cost(), at))].row.name
}

// The third round: each run whose outlets can't meet the limit, unless that's so of a branch too.
fn World.drop_problems(self) -> List<Problem> {
  var problems = List<Problem>()
  for at, leg in @legs {
    least = @least_limit(at)
    branches = @branches(at)
    if least <= @max_drop or branches.any(branch => @least_limit(branch) > @max_drop) { continue }
    cause: Cause = match (branches.is_empty(), @has_filled_cell()) {
      (true, true) => :too_much_drop_on_allowed(least, @max_drop, @costliest(at))
      (true, false) => :too_much_drop(least, @max_drop)
      (false, _) => :outlets_conflict(least, @max_drop)
    }

    problems.push(Problem { run: leg.row.name, cause })
  }

  problems
}

// The problems of the first round that has any.
pub fn problems_in(draft: Draft) -> List<Problem> {
  own = own_problems(draft)
  if not own.is_empty() { return own }
  world = World(draft)
  if world.has_schedule(_ => true) { return [] }
  uncoordinated = world.coordination_problems()
  if uncoordinated.is_empty() { world.drop_problems() } else { uncoordinated }
}

// The lowest limit that the building can meet, in ten-thousandths of a volt, if it can meet any.
pub fn tightest_limit(draft: Draft) -> Int? {
  if not own_problems(draft).is_empty() { return none }
  world = World(draft)
  if not world.coordinates(world.positions()) { return none }
  least = try world.positions().map(at => world.least_limit(at)).max()
  least.ceil_div(one * one * 1000)
}
