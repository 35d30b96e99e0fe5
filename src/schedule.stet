// The rules that a schedule has to meet, and the only way to make one. The search for sizes and
// breakers just proposes lines, so a bug there can't put an unsafe schedule in anyone's hands.
import ./factors
import ./restrictions { rules_out_breaker, rules_out_size }
import ./tables { Cable, Tables }
import ./units { Factor, Femtovolts }
import ./wiring { Run, Wiring }

pub data Job { wiring: Wiring, tables: Tables, max_drop: Femtovolts }

// What was chosen for one run. `breaker` is a position in the table of breakers.
pub data Line { cable: Cable, breaker: Size, heat: Factor, grouping: Factor }

// Both lists have an item for each run, in the wiring's order.
pub type Schedule {
  pub readonly job: Job,
  pub readonly lines: List<Line>,
  pub readonly total_drops: List<Femtovolts>,
}
  claim @lines.size == @job.wiring.runs.size and @total_drops.size == @lines.size
  claim every at in 0..@lines.size { meets_the_rules(@job, @lines, at) }
  claim every at in 0..@lines.size { @total_drops[at] == drop_to(@job.wiring.runs, @lines, at) }

// The spec functions below do their own arithmetic, so that they share no bug with the code. A
// number's `units` are ten-thousandths.
spec fn meets_the_rules(job: Job, lines: [Line], at: Int) -> Bool {
  runs = job.wiring.runs
  if not (0 <= at < lines.size and at < runs.size) { return false }
  is_from_tables(job.tables, runs[at], lines[at])
    and is_allowed(job.tables, runs[at], lines[at])
    and is_protected(job.tables, runs[at], lines[at])
    and is_coordinated(job.tables, runs[at], lines, lines[at])
    and drop_to(runs, lines, at) <= job.max_drop
}

spec fn is_from_tables(tables: Tables, run: Run, line: Line) -> Bool {
  tables.cables.get(run.method) is some(cables)
    and cables.has(line.cable)
    and rules_out_blanks(tables, run)
    and factors.gives(tables.temperature, run.method, run.ambient, line.heat)
    and factors.gives(tables.grouping, run.method, run.bundled_with, line.grouping)
}

spec fn rules_out_blanks(tables: Tables, run: Run) -> Bool {
  blanks = tables.blanks.get(run.method) else return true
  every blank in blanks { rules_out_size(run.restrictions, blank.size) }
}

spec fn is_allowed(tables: Tables, run: Run, line: Line) -> Bool {
  not rules_out_size(run.restrictions, line.cable.size)
    and tables.breakers.get(line.breaker) is some(breaker)
    and not rules_out_breaker(run.restrictions, breaker.name)
}

// load <= rating <= capacity × heat × grouping
spec fn is_protected(tables: Tables, run: Run, line: Line) -> Bool {
  tables.breakers.get(line.breaker) is some(breaker)
    and run.load <= breaker.rating
    and breaker.rating.units * 10_000 * 10_000
      <= line.cable.capacity.units * line.heat.units * line.grouping.units
}

spec fn is_coordinated(tables: Tables, run: Run, lines: [Line], line: Line) -> Bool {
  feeder = run.feeder else return true
  lines.get(feeder) is some(above)
    and tables.breakers.get(above.breaker) is some(upstream)
    and upstream.downstream.has(line.breaker)
}

// The drop from the supply to the far end of a run, in femtovolts.
spec fn drop_to(runs: [Run], lines: [Line], at: Int) -> Int {
  decreases max(at, 0)

  if not (0 <= at < runs.size and at < lines.size) { return 0 }
  run = runs[at]
  own = run.load.units * run.length.units * lines[at].cable.mv_per_amp_metre.units
  if run.feeder is some(feeder) and feeder < at { drop_to(runs, lines, feeder) + own } else { own }
}

// The harm that the rules are there to prevent: a current that the breaker is rated to let through,
// the load included, never overheats the cable, whichever rows of the tables apply to the run.
pub proof fn no_cable_overheats(schedule: Schedule, at: Size, heat: Factor, grouping: Factor) {
  require at < schedule.lines.size

  spec tables = schedule.job.tables
  spec run = schedule.job.wiring.runs[at]
  spec line = schedule.lines[at]
  claim if factors.gives(tables.temperature, run.method, run.ambient, heat)
      and factors.gives(tables.grouping, run.method, run.bundled_with, grouping) {
    max(run.load.units, tables.breakers[line.breaker].rating.units) * 100_000_000
      <= line.cable.capacity.units * heat.units * grouping.units
  }
}

// A breaker that's rated higher than the one above it wouldn't trip first.
pub proof fn no_breaker_exceeds_the_one_above(schedule: Schedule, at: Size) {
  require at < schedule.lines.size

  spec breakers = schedule.job.tables.breakers
  claim if schedule.job.wiring.runs[at].feeder is some(feeder) {
    breakers[schedule.lines[at].breaker].rating <= breakers[schedule.lines[feeder].breaker].rating
  }
}

// Returns none if any line breaks a rule.
pub fn certify(job: Job, lines: [Line]) -> Schedule? {
  claim (result is not none)
    == (lines.size == job.wiring.runs.size
      and every at in 0..lines.size { meets_the_rules(job, lines, at) })
  claim if result is some(schedule) { identical(schedule.job, job) and schedule.lines == lines }

  runs = job.wiring.runs
  if lines.size != runs.size { return none }
  drops = total_drops(job.wiring, lines)
  for at, line in lines {
    run = runs[at]
    is_safe = check_source(job.tables, run, line)
      and check_restrictions(job.tables, run, line)
      and check_protection(job.tables, run, line)
      and check_coordination(job.tables, run, lines, line)
      and drops[at] <= job.max_drop
    if not is_safe { return none }
  }

  Schedule { job, lines, total_drops: drops }
}

fn check_source(tables: Tables, run: Run, line: Line) -> Bool {
  claim result == is_from_tables(tables, run, line)

  tables.cables_for(run.method).has(line.cable)
    and tables.blank_for(run) is none
    and factors.look_up(tables.temperature, run.method, run.ambient) == :found(line.heat)
    and factors.look_up(tables.grouping, run.method, run.bundled_with) == :found(line.grouping)
}

fn check_restrictions(tables: Tables, run: Run, line: Line) -> Bool {
  claim result == is_allowed(tables, run, line)

  breaker = tables.breakers.get(line.breaker) else return false
  run.restrictions.allows_size(line.cable.size) and run.restrictions.allows_breaker(breaker.name)
}

fn check_protection(tables: Tables, run: Run, line: Line) -> Bool {
  claim result == is_protected(tables, run, line)

  breaker = tables.breakers.get(line.breaker) else return false
  run.load <= breaker.rating
    and units.picoamps(breaker.rating)
      <= units.derated(line.cable.capacity, line.heat, line.grouping)
}

fn check_coordination(tables: Tables, run: Run, lines: [Line], line: Line) -> Bool {
  claim result == is_coordinated(tables, run, lines, line)

  feeder = run.feeder else return true
  upstream = tables.breakers.get(lines[feeder].breaker) else return false
  upstream.downstream.has(line.breaker)
}

fn total_drops(wiring: Wiring, lines: [Line]) -> List<Femtovolts> {
  require lines.size == wiring.runs.size
  claim result.size == lines.size
  claim every at in 0..lines.size { result[at] == drop_to(wiring.runs, lines, at) }

  var drops = List<Femtovolts>()
  for at, run in wiring.runs {
    invariant drops.size == at

    above: Femtovolts = if run.feeder is some(feeder) { drops[feeder] } else { 0 }
    drops.push(above + units.voltage_drop(run.load, run.length, lines[at].cable.mv_per_amp_metre))
  }

  drops
}
