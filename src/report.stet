// Lays out a schedule, for a terminal or for a spreadsheet.
import csv
import unicode { Align }
import ./run_rows { supply }
import ./sizing { Constraint, Sizing }
import ./units { number_text }
import ./wiring { Run }

table Column         | title: Str     | align: Align {
  run                | "Run"          | :left
  fed_from           | "Fed from"     | :left
  size_mm2           | "Size mm²"     | :right
  breaker            | "Breaker"      | :left
  load_a             | "Load A"       | :right
  rating_a           | "Rating A"     | :right
  derated_capacity_a | "Capacity A"   | :right
  total_drop_v       | "Total drop V" | :right
  decided_by         | "Decided by"   | :left
}

pub fn as_table(sized: Sizing) -> Text {
  header: List<Text> = Column.all.map(column => copy column.title)
  body = unicode.format_table([header] + rows(sized), Column.all.map(column => column.align))
  "{body}\n{summary(sized)}\n"
}

pub fn as_csv(sized: Sizing) -> Text {
  var writer = csv.Writer.for_people(',', line_ending: :lf)
  writer.write_row(Column.all.map(column => copy column.name))
  for row in rows(sized) { writer.write_row(row) }
  writer.take_text()
}

fn rows(sized: Sizing) -> List<List<Text>> {
  List.filled_by(sized.schedule.lines.size, at => Column.all.map(column => cell(sized, at, column)))
}

fn cell(sized: Sizing, at: Size, column: Column) -> Text {
  require at < sized.schedule.lines.size

  spec checked = sized.schedule.lines[at]
  claim if column is :derated_capacity_a {
    units.shows_capacity(
      result,
      checked.cable.capacity.units * checked.heat.units * checked.grouping.units,
    )
  }

  claim if column is :total_drop_v { units.shows_drop(result, sized.schedule.total_drops[at]) }

  runs = sized.schedule.job.wiring.runs
  run = runs[at]
  line = sized.schedule.lines[at]
  breaker = sized.schedule.job.tables.breakers[line.breaker]
  match column {
    :run => run.name
    :fed_from => if run.feeder is some(feeder) { runs[feeder].name } else { supply }
    :size_mm2 => number_text(line.cable.size)
    :breaker => breaker.name
    :load_a => number_text(run.load)
    :rating_a => number_text(breaker.rating)
    :derated_capacity_a =>
      units.capacity_text(units.derated(line.cable.capacity, line.heat, line.grouping))
    :total_drop_v => units.drop_text(sized.schedule.total_drops[at])
    :decided_by => {
      constraint = sized.constraints[at]
      needs_note = sized.is_breaker_raised[at] and constraint is not :coordination
      constraint_text(constraint, runs)
        + if needs_note { " (breaker raised to coordinate)" } else { "" }
    }
  }
}

fn constraint_text(constraint: Constraint, runs: [Run]) -> Text {
  match constraint {
    :fixed_size => "fixed size"
    :minimum_size => "minimum size"
    :smallest_size => "smallest size"
    :load => "load"
    :breaker_rating => "breaker rating"
    :heat => "heat"
    :grouping => "grouping"
    :heat_and_grouping => "heat and grouping"
    :coordination => "coordination"
    :voltage_drop(outlet) => "voltage drop to {runs[outlet].name}"
  }
}

fn summary(sized: Sizing) -> Text {
  job = sized.schedule.job
  drops = sized.schedule.total_drops
  worst = drops.find_max_by(drop => drop) else panic("the wiring has a run")
  "The worst drop is {units.drop_text(drops[worst])} V, at {job.wiring.runs[worst].name}. "
    + "The limit is {units.limit_text(job.max_drop)} V."
}
